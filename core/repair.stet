// Repairs the running order. This only proposes, and the gate decides whether a call is safe.
// `Repair.proposal` is the outline, and this file also has the helpers that several parts share.

part repair/clubs, repair/improve, repair/placing, repair/precedence, repair/reasons
part repair/room, repair/streets, repair/turn

import ./draft { Draft, Limits }
import ./effort { Effort }
import ./gate { Gate }
import ./holds { Hold, Reason, leads_to }
import ./lineup { Lineup }
import ./plan { Kind, UnitId, clash }
import ./roll { Roll }
import ./search { Block, are_blocks, best_order }
import ./shuffle

// All that one repair goes by.
pub type Repair {
  pub readonly gate: read Gate,
  roll: read Roll,
  // Whether each unit's club waits for it, and room is kept for it. That's so unless it's excused,
  // whether by the marshals or only for now.
  is_awaited: List<Bool>,
  pub readonly limits: Limits,
  // The club that's being called.
  current_club: UnitId?,
}
  claim @roll.clubs.size == @gate.kinds.size and @roll.presence.size == @gate.kinds.size
  claim @is_awaited.size == @gate.kinds.size and @limits.kinds == @gate.kinds

pub fn Repair.new(gate: Gate, roll: Roll, excused_for_now: [UnitId]) -> Repair {
  proved require roll.matches(gate) and every id in excused_for_now { id < gate.kinds.size }
  claim never panics
  claim identical(result.gate, gate)

  var is_awaited = List.filled(gate.kinds.size, true)
  for id in roll.excused + excused_for_now { is_awaited[id] = false }
  Repair {
    gate,
    roll,
    is_awaited,
    limits: Limits.after_calls(gate),
    current_club: roll.current_club(gate),
  }
}

// Returns who is held until the marshals have more news, and why.
pub fn Repair.holds(self) -> Map<UnitId, Reason> {
  claim never panics

  holds.find(@gate, @roll, @is_awaited, @current_club)
}

// What a repair comes up with. Its orders may have the closing float even while that's held.
pub data Proposal {
  // Everybody who has a place, before any club goes out of turn or is kept back.
  order: List<UnitId>,
  turn: Turn,
  displaced: Displaced? = none,
}

pub spec fn Proposal.is_known(self, limits: Limits) -> Bool {
  limits.know(@order) and limits.know(@turn.order)
}

// Returns an order of the `waiting` units that's as close to the previous one as the news allows. A
// unit that hasn't reported yet keeps its place, since most aren't due for hours. `remembered` is
// the order from the last time that just these units were held, if there was one.
pub fn Repair.proposal(
  self,
  edit effort: Effort,
  waiting: [UnitId],
  holds: Map<UnitId, Reason>,
  previous: Lineup,
  remembered: [UnitId],
) -> Proposal {
  proved require @limits.know(waiting) and @limits.know(remembered)
  claim never panics
  claim result.is_known(@limits)

  awaits_news = not holds.is_empty()

  // Room is kept for the closing float even while it's held.
  free = waiting.filter(id => not holds.has(id) or id == @gate.closing())
  var earlier: List<List<UnitId>> = [copy remembered]
  of_all = only(previous.full, free)
  if not awaits_news or @is_complete(of_all, free) { earlier.push(of_all) }
  var order = @improved(edit effort, previous.base, free, awaits_news, earlier)
  if awaits_news {
    return @if_all_came(all_came => @keep_room(edit effort, all_came, order, holds, free, previous))
  }

  // Until somebody has been called, any club may be moved to mend a split.
  if @current_club is none and not @is_complete(order, free) {
    order = shuffle.find(edit effort, @limits, [], @by_club(free)) else order
  }

  order = @by_precedence(edit effort, order, free, previous)
  Proposal { order, turn: Turn.as_planned(order, order) }
}

// Returns those of the line's units that are among the others, in the line's order.
pub fn only(line: [UnitId], units: [UnitId]) -> List<UnitId> {
  claim every id in result { units.has(id) }
  claim never panics

  set = Set.of(units)
  line.filter(id => set.has(id))
}

fn Repair.is_safe(self, order: [UnitId]) -> Bool {
  proved require @limits.know(order)
  claim never panics
  claim result == @limits.allow(order)

  var draft = Draft(@limits)
  draft.place(order)
}

// Whether a new order keeps everybody's place, and has either more units or fewer splits.
fn Repair.is_better(self, new: [UnitId], order: [UnitId]) -> Bool {
  proved require @limits.know(new) and @limits.know(order)
  claim never panics

  Set.of(new).has_all(Set.of(order))
    and (new.size > order.size or @club_starts(new).size < @club_starts(order).size)
}

// Returns `first`, which has to be safe, and then the best order of the blocks.
fn Repair.searched(
  self,
  edit effort: Effort,
  first: [UnitId],
  blocks: [Block],
  owed: Size = 0,
) -> List<UnitId> {
  proved require are_blocks(blocks, @limits)
  proved require @limits.allow(first)
  claim never panics
  claim @limits.allow(result)

  var draft = Draft(@limits)
  if not draft.place(first) { panic("the rest of the current club was found to be safe") }
  best_order(edit effort, draft, blocks, owed)
}

// Returns the waiting units, apart from excused horses and bands that have no place. Those would
// only take up room, unless somebody else can't leave before them.
fn Repair.coming(self, order: [UnitId]) -> List<UnitId> {
  claim never panics
  claim @limits.know(result)

  placed = Set.of(order)
  waiting = @gate.units_at(:waiting)
  wanted = Set.of(waiting.filter(id => @is_awaited[id] or placed.has(id) or id == @gate.closing()))
  @needed_for(wanted, waiting)
}

// Returns the units that are wanted, and any others that are spacers or in the way of those.
fn Repair.needed_for(self, wanted: Set<UnitId>, units: [UnitId]) -> List<UnitId> {
  proved require @limits.know(units)
  claim never panics
  claim @limits.know(result)

  units.filter(id => {
    wanted.has(id)
      or @gate.kinds[id].is_spacer()
      or @behind(id).any(other => wanted.has(other) and other != @gate.closing())
  })
}

fn Repair.is_late(self, id: UnitId) -> Bool {
  proved require id < @gate.kinds.size
  claim never panics

  @roll.presence[id] is :missing | :broken_down
}
