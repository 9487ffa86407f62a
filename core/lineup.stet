// The running order and the holds, which a parade keeps from one call to the next, with all that
// the next repair needs to know of earlier ones.

part comeback

import ./effort { Effort }
import ./gate { Gate }
import ./holds { Hold }
import ./plan { UnitId }
import ./repair { Repair, only }
import ./roll { Roll }

// Each unit that's still to be called is in `order` or `held`.
pub type Lineup {
  pub readonly order: List<UnitId>,
  pub readonly held: List<Hold> = [],
  // Whether anyone is held until the marshals have more news.
  pub readonly awaits_news: Bool = false,
  // The order that the next repair begins from. It has the clubs that are kept back, and no club
  // has gone ahead of its turn in it, so that a mishap that's over before any advice leaves no
  // trace.
  pub readonly base: List<UnitId>,
  // What that becomes once advice has said who's next.
  advised_base: List<UnitId>,
  // The order that there would be if all the held units came.
  pub readonly full: List<UnitId>,
  // The units whose places aren't given to others, unless they're late themselves.
  pub readonly promised: List<UnitId>,
  // The reinstated units whose clubs don't wait for them, since that would cost somebody a place.
  // They aren't in the roll, since they're taken back with the rest of a lineup.
  excused_for_now: List<UnitId> = [],
  // What to go back to when a mishap is over.
  memory: Memory = Memory {},
}

// The orders that one set of waiting units has had, by who was held for news at the time.
data Memory { waiting: List<UnitId> = [], orders: Map<List<UnitId>, List<UnitId>> = Map() }

// The lineup before there's any news.
pub fn Lineup.published(size: Size) -> Lineup {
  order = List<UnitId>.filled_by(size, id => id)
  Lineup { order, base: order, advised_base: order, full: order, promised: order }
}

// Holds later repairs to the club that's now first, since the marshals are about to hear of it.
pub fn Lineup.announce(edit self) { @base = @advised_base }

// Whether each unit that's still to be called is listed, and only such units are held.
pub spec fn Lineup.accounts_for(self, gate: Gate) -> Bool {
  (every id in @order { id < gate.kinds.size })
    and @remembers_only(gate.kinds.size)
    and (every hold in @held { gate.stages.get(hold.unit) == :waiting })
    and every id, stage in gate.stages {
      if stage is :waiting { @order.has(id) or @held.any(hold => hold.unit == id) }
    }
}

// Whether the memory and the excused are only units of a plan of this size.
pub spec fn Lineup.remembers_only(self, size: Size) -> Bool {
  (every id in @excused_for_now { id < size }) and every _, order in @memory.orders {
    every id in order { id < size }
  }
}

// Brings the lineup up to date. `changes_little` says that a unit has only been called in the
// middle of its club, or sent home from in nobody's way.
pub fn Lineup.repair(
  edit self,
  edit effort: Effort,
  gate: Gate,
  roll: Roll,
  changes_little: Bool = false,
) {
  proved require roll.matches(gate)
  proved require @remembers_only(gate.kinds.size)
  claim @accounts_for(gate)
  claim never panics

  // One advice may have hundreds of those, and a full repair for each would take seconds.
  if changes_little and effort.is_spent() and @strike_gone(gate) { return }

  @excused_for_now.retain(id => gate.stages.get(id) == :waiting)
  if @excused_for_now.is_empty() { return @repair_once(edit effort, gate, roll) }

  // Each of those units is waited for again as soon as that costs nobody a place.
  previous = copy self
  @repair_once(edit effort, gate, roll)
  for id in previous.excused_for_now {
    if effort.is_spent() { break }
    var waiting = Lineup {
      ..previous,
      excused_for_now: @excused_for_now.filter(other => other != id),
    }

    waiting.repair_once(edit effort, gate, roll)
    if not waiting.costs_a_place(edit effort, self, gate, roll) { self = waiting }
  }
}

// Repairs the lineup, without asking again who has to be excused for now.
fn Lineup.repair_once(edit self, edit effort: Effort, gate: Gate, roll: Roll) {
  proved require roll.matches(gate)
  proved require @remembers_only(gate.kinds.size)
  claim @accounts_for(gate)
  claim never panics

  repair = Repair(gate, roll, @excused_for_now)
  holds = repair.holds()
  waiting = gate.units_at(:waiting)
  held_for_news = waiting.filter(id => holds.has(id))
  if @memory.waiting != waiting { @memory = Memory { waiting } }
  remembered = @memory.orders.get(held_for_news) else []
  proposal = repair.proposal(edit effort, waiting, holds, self, remembered)

  turn = proposal.turn
  @order = turn.order.filter(id => not holds.has(id))
  @held = repair.held(Set.of(@order), holds, proposal)
  @awaits_news = not holds.is_empty()
  @base = proposal.order.filter(id => not holds.has(id))
  @advised_base = turn.with_kept_back.filter(id => not holds.has(id))
  @promised = repair.promised(turn.full, only(@promised, held_for_news))
  @full = turn.full
  @memory.orders[held_for_news] = proposal.order
}

// Strikes off the units that aren't waiting any more, and returns whether all the others are
// listed.
fn Lineup.strike_gone(edit self, gate: Gate) -> Bool {
  proved require @remembers_only(gate.kinds.size)
  claim never panics
  claim identical(@memory, old @memory)
  claim if result { @accounts_for(gate) }

  waiting = gate.units_at(:waiting)
  @order = only(@order, waiting)
  @held = @held.filter(hold => waiting.has(hold.unit))
  waiting.all(id => @order.has(id) or @held.any(hold => hold.unit == id))
}
