// Takes a withdrawn unit back as a latecomer. Its club gives up its places to wait for it, unless
// that would cost somebody a place, which a latecomer never may. For that long it counts as
// excused.

part of lineup

// The lineup from before a withdrawal.
pub data Checkpoint { unit: UnitId, lineup: Lineup }

pub spec fn are_checkpoints(checkpoints: [Checkpoint], size: Size) -> Bool {
  every checkpoint in checkpoints { checkpoint.lineup.remembers_only(size) }
}

// Brings the lineup up to date once a withdrawn unit is waiting again. If the unit has a
// checkpoint, that's used up, and the repair begins there as if it had only been missing.
pub fn Lineup.reinstate(
  edit self,
  edit checkpoints: List<Checkpoint>,
  id: UnitId,
  gate: Gate,
  roll: Roll,
) {
  proved require roll.matches(gate) and id < gate.kinds.size
  proved require @remembers_only(gate.kinds.size) and are_checkpoints(checkpoints, gate.kinds.size)
  claim @accounts_for(gate) and are_checkpoints(checkpoints, gate.kinds.size)
  claim never panics

  var effort = Effort()
  if checkpoints.find_where(checkpoint => checkpoint.unit == id) is some(at) {
    var rewound = checkpoints.remove(at).lineup

    // Later withdrawals now go back as far, so it doesn't matter which is taken back first.
    for edit later in checkpoints[at..] { later.lineup = rewound }
    rewound.repair(edit effort, gate, roll)

    // A place that was given meanwhile is only taken back once every withdrawal has been.
    is_costly = if at < checkpoints.size {
      rewound.costs_a_place(edit effort, self, gate, roll)
    } else {
      gate.stages.has(:withdrawn) and rewound.leaves_out(self, roll, gate.closing())
    }

    if not is_costly {
      self = rewound
      return
    }
  }

  before = copy self
  @repair(edit effort, gate, roll)
  if @costs_a_place(edit effort, before, gate, roll) {
    self = before
    @excused_for_now.push(id)
    @repair(edit effort, gate, roll)
  }
}

// Whether an unexcused unit that had a place `before` has no room now, and not for the closing
// float's sake.
fn Lineup.leaves_out(self, before: Lineup, roll: Roll, closing: UnitId) -> Bool {
  claim never panics

  awaited = before.base.filter(id => not roll.excused.has(id))
  not Set.of(@base + @full).has_all(Set.of(awaited))
    and not gains_closing(before.full, @full, closing)
}

// Whether a unit that had a place `before` has given it up, and somebody else would be first in
// line for it, now or if all the held units came. That doesn't count if it's the closing float.
fn Lineup.costs_a_place(self, edit effort: Effort, before: Lineup, gate: Gate, roll: Roll) -> Bool {
  proved require roll.matches(gate) and @remembers_only(gate.kinds.size)
  claim never panics

  if Set.of(@base).has_all(Set.of(before.base)) { return false }
  is_contested = @held.any(hold => {
    hold.reason is :kept_for(owner) and before.base.has(owner) and not @full.has(hold.unit)
  })

  if is_contested or @leaves_out(before, roll, gate.closing()) { return true }

  order = Repair(gate, roll, @excused_for_now).foreseen(edit effort, self, before.base)
  not Set.of(order).has_all(Set.of(before.base))
    and not gains_closing(before.full, order, gate.closing())
}

// Whether a change to the full order makes room for the closing float. That's the one thing that a
// latecomer may cost others their places for.
fn gains_closing(before: [UnitId], after: [UnitId], closing: UnitId) -> Bool {
  claim never panics

  after.has(closing) and not before.has(closing)
}
