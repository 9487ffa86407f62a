// Repairs the running order. This only proposes, and the gate decides whether a call is safe.

part comeback, repair/clubs, repair/improve, repair/placing, repair/precedence, repair/reasons
part repair/room, repair/streets, repair/turn

import ./draft { Draft, Limits }
import ./effort { Effort }
import ./gate { Gate }
import ./holds { Reason, leads_to }
import ./plan { Kind, UnitId, clash }
import ./roll { Entry }
import ./search { Block, are_blocks, best_order }
import ./shuffle

pub data Hold { unit: UnitId, reason: Reason }

// The orders that one set of waiting units has had, by who was held for news at the time.
data Memory { waiting: List<UnitId> = [], orders: Map<List<UnitId>, List<UnitId>> = Map() }

// Each unit that's still to be called is in `order` or `held`.
pub data Lineup {
  order: List<UnitId>,
  held: List<Hold>,
  // Whether anyone is held until the marshals have more news.
  awaits_news: Bool,
  // The order that the next repair begins from. It has the clubs that are kept back, and no club
  // has gone ahead of its turn in it, so that a mishap that's over before any advice leaves no
  // trace.
  base: List<UnitId>,
  // What that becomes once advice has said who's next.
  advised_base: List<UnitId>,
  // The order that there would be if all the held units came.
  full: List<UnitId>,
  // The units whose places aren't given to others, unless they're late themselves.
  promised: List<UnitId> = [],
  // The reinstated units whose clubs don't wait for them, since that would cost somebody a place.
  excused: List<UnitId> = [],
  // What to go back to when a mishap is over.
  memory: Memory = Memory {},
}

// The lineup before there's any news.
pub fn Lineup.published(size: Size) -> Lineup {
  order = List<UnitId>.filled_by(size, id => id)
  Lineup {
    order,
    held: [],
    awaits_news: false,
    base: order,
    advised_base: order,
    full: order,
    promised: order,
  }
}

// Holds later repairs to the club that's now first, since the marshals are about to hear of it.
pub fn Lineup.announce(edit self) { @base = @advised_base }

// Whether each unit that's still to be called is listed, and only such units are held.
pub spec fn Lineup.accounts_for(self, gate: Gate) -> Bool {
  (every id in @order { id < gate.kinds.size })
    and @remembers_only(gate.kinds.size)
    and (every hold in @held { gate.stages.get(hold.unit) == :waiting })
    and every id, stage in gate.stages {
      if stage is :waiting { @order.has(id) or @held.any(hold => hold.unit == id) }
    }
}

// Whether the memory has only units of a plan of this size.
pub spec fn Lineup.remembers_only(self, size: Size) -> Bool {
  every _, order in @memory.orders {
    every id in order { id < size }
  }
}

// Brings the lineup up to date. `called` is the calls that count for the turn, oldest first.
// `changes_little` says that a unit has only been called in the middle of its club, or sent home
// from in nobody's way.
pub fn Lineup.repair(
  edit self,
  edit effort: Effort,
  gate: Gate,
  roll: [Entry],
  called: [UnitId],
  standing_by: Size,
  changes_little: Bool = false,
) {
  proved require roll.size == gate.kinds.size
  proved require every id in called { id < gate.kinds.size }
  proved require @remembers_only(gate.kinds.size)
  claim @accounts_for(gate)
  claim never panics

  // One advice may have hundreds of those, and a full repair for each would take seconds.
  if changes_little and effort.is_spent() and @strike_gone(gate) { return }

  @excused.retain(id => gate.stages.get(id) == :waiting)
  if @excused.is_empty() {
    return @repair_once(edit effort, gate, roll, called, standing_by)
  }

  // Each of those is waited for again as soon as that costs nobody a place.
  previous = copy self
  @repair_once(edit effort, gate, previous.excusing(roll), called, standing_by)
  for id in previous.excused {
    if effort.is_spent() { break }
    var waiting = Lineup { ..previous, excused: @excused.filter(other => other != id) }
    entries = waiting.excusing(roll)
    waiting.repair_once(edit effort, gate, entries, called, standing_by)
    if not waiting.costs_a_place(edit effort, self, gate, roll, called, standing_by) {
      self = waiting
    }
  }
}

// Repairs the lineup for just the roll that it's given.
fn Lineup.repair_once(
  edit self,
  edit effort: Effort,
  gate: Gate,
  roll: [Entry],
  called: [UnitId],
  standing_by: Size,
) {
  proved require roll.size == gate.kinds.size
  proved require every id in called { id < gate.kinds.size }
  proved require @remembers_only(gate.kinds.size)
  claim @accounts_for(gate)
  claim never panics

  current_club = club_being_called(gate, roll, called)
  limits = Limits.after_calls(gate)
  memory = replace(edit @memory, Memory {})
  excused = replace(edit @excused, [])
  self = Repair { gate, roll, limits, current_club, standing_by }.lineup(edit effort, self, memory)
  @excused = excused
}

fn club_being_called(gate: Gate, roll: [Entry], called: [UnitId]) -> UnitId? {
  called.last_where(id => gate.stages[id] is :moving | :started).map(id => roll[id].club)
}

// Drops the units that aren't waiting any more, and returns whether all the others are listed.
fn Lineup.strike_gone(edit self, gate: Gate) -> Bool {
  proved require @remembers_only(gate.kinds.size)
  claim never panics
  claim identical(@memory, old @memory)
  claim if result { @accounts_for(gate) }

  waiting = gate.units_at(:waiting)
  @order = only(@order, waiting)
  @held = @held.filter(hold => waiting.has(hold.unit))
  waiting.all(id => @order.has(id) or @held.any(hold => hold.unit == id))
}

type Repair {
  gate: read Gate,
  roll: [Entry],
  limits: Limits,
  // The club that's being called.
  current_club: UnitId?,
  // How many units at the head of the order have been told to stand by.
  standing_by: Size,
}
  claim @roll.size == @gate.kinds.size and @limits.kinds == @gate.kinds

// Returns a lineup that's as close to the previous order as the news allows. A unit that hasn't
// reported yet keeps its place, since most aren't due for hours.
fn Repair.lineup(self, edit effort: Effort, previous: Lineup, take memory: Memory) -> Lineup {
  proved require every _, order in memory.orders { @limits.know(order) }
  claim never panics
  claim result.accounts_for(@gate)

  holds = holds.find(@gate, @roll, @current_club)
  awaits_news = not holds.is_empty()
  waiting = @gate.units_at(:waiting)

  if memory.waiting != waiting { memory = Memory { waiting } }
  held = waiting.filter(id => holds.has(id))

  // Room is kept for the closing float even while it's held.
  free = waiting.filter(id => not holds.has(id) or id == @gate.closing())
  var earlier: List<List<UnitId>> = [memory.orders.get(held) else []]
  of_all = only(previous.full, free)
  if not awaits_news or @is_complete(of_all, free) { earlier.push(of_all) }
  var order = @improved(edit effort, previous.base, free, awaits_news, earlier)

  // Until somebody has been called, any club may be moved to mend a split.
  if not awaits_news and @current_club is none and not @is_complete(order, free) {
    order = shuffle.find(edit effort, @limits, [], @by_club(free)) else order
  }

  if not awaits_news { order = @by_precedence(edit effort, order, free, previous) }
  proposal = if awaits_news {
    @keep_room(edit effort, order, holds, free, previous)
  } else {
    Proposal { order, turn: Turn.as_planned(order, order) }
  }

  lineup = @listed(proposal, holds)
  memory.orders[held] = proposal.order
  promised = @promised(proposal.turn.full, only(previous.promised, held))
  Lineup { ..lineup, promised, memory }
}

// Returns those of the line's units that are among the others, in the line's order.
fn only(line: [UnitId], units: [UnitId]) -> List<UnitId> {
  claim every id in result { units.has(id) }
  claim never panics

  set = Set.of(units)
  line.filter(id => set.has(id))
}

fn Repair.is_safe(self, order: [UnitId]) -> Bool {
  proved require @limits.know(order)
  claim never panics
  claim result == @limits.allow(order)

  var draft = Draft(@limits)
  draft.place(order)
}

// Whether a new order keeps everybody's place, and has either more units or fewer splits.
fn Repair.is_better(self, new: [UnitId], order: [UnitId]) -> Bool {
  proved require @limits.know(new) and @limits.know(order)
  claim never panics

  Set.of(new).has_all(Set.of(order))
    and (new.size > order.size or @club_starts(new).size < @club_starts(order).size)
}

// What a repair comes up with. Its orders may have the closing float even while that's held.
data Proposal {
  // Everybody who has a place, before any club goes out of turn or is kept back.
  order: List<UnitId>,
  turn: Turn,
  displaced: Displaced? = none,
}

spec fn Proposal.is_known(self, limits: Limits) -> Bool {
  limits.know(@order) and limits.know(@turn.order)
}

// Sorts the waiting units into those that have a place and those that are held.
fn Repair.listed(self, proposal: Proposal, holds: Map<UnitId, Reason>) -> Lineup {
  proved require proposal.is_known(@limits)
  claim never panics
  claim result.accounts_for(@gate)

  order = proposal.turn.order.filter(id => not holds.has(id))
  Lineup {
    order,
    held: @held(Set.of(order), holds, proposal),
    awaits_news: not holds.is_empty(),
    base: proposal.order.filter(id => not holds.has(id)),
    advised_base: proposal.turn.with_kept_back.filter(id => not holds.has(id)),
    full: proposal.turn.full,
  }
}

// Returns `first`, which has to be safe, and then the best order of the blocks.
fn Repair.searched(
  self,
  edit effort: Effort,
  first: [UnitId],
  blocks: [Block],
  owed: Size = 0,
) -> List<UnitId> {
  proved require are_blocks(blocks, @limits)
  proved require @limits.allow(first)
  claim never panics
  claim @limits.allow(result)

  var draft = Draft(@limits)
  if not draft.place(first) { panic("the rest of the current club was found to be safe") }
  best_order(edit effort, draft, blocks, owed)
}

// Returns the waiting units, apart from excused horses and bands that have no place. Those would
// only take up room, unless somebody else can't leave before them.
fn Repair.coming(self, order: [UnitId]) -> List<UnitId> {
  claim never panics
  claim @limits.know(result)

  placed = Set.of(order)
  waiting = @gate.units_at(:waiting)
  wanted =
    Set.of(waiting.filter(id => @roll[id].is_awaited or placed.has(id) or id == @gate.closing()))
  @needed_for(wanted, waiting)
}

// Returns the units that are wanted, and any others that are spacers or in the way of those.
fn Repair.needed_for(self, wanted: Set<UnitId>, units: [UnitId]) -> List<UnitId> {
  proved require @limits.know(units)
  claim never panics
  claim @limits.know(result)

  units.filter(id => {
    wanted.has(id)
      or @gate.kinds[id].is_spacer()
      or @behind(id).any(other => wanted.has(other) and other != @gate.closing())
  })
}

fn Repair.is_late(self, id: UnitId) -> Bool {
  proved require id < @roll.size
  claim never panics

  @roll[id].presence is :missing | :broken_down
}
