// Repairs the running order. This only proposes, and the gate decides whether a call is safe.

part comeback, repair/clubs, repair/precedence, repair/room, repair/streets

import ./draft { Draft, Limits }
import ./effort { Effort }
import ./gate { Gate }
import ./holds { Reason, break_circles }
import ./plan { Kind, UnitId, clash }
import ./roll { Entry }
import ./search { Block, are_blocks, best_order }
import ./shuffle

pub data Hold { unit: UnitId, reason: Reason }

// The orders that one set of waiting units has had, by who was held for news at the time.
data Memory { waiting: List<UnitId> = [], orders: Map<List<UnitId>, List<UnitId>> = Map() }

// Each unit that's still to be called is in `order` or `held`.
pub data Lineup {
  order: List<UnitId>,
  held: List<Hold>,
  // Whether anyone is held until the marshals have more news.
  awaits_news: Bool,
  // The order that the next repair begins from. It has the clubs that are kept back, and no club
  // has gone ahead of its turn in it, so that a mishap that's over before any advice leaves no
  // trace.
  base: List<UnitId>,
  // What that becomes once advice has said who's next.
  advised_base: List<UnitId>,
  // The order that there would be if all the held units came.
  full: List<UnitId>,
  // The units whose places aren't given to others, unless they're late themselves.
  promised: List<UnitId> = [],
  // The reinstated units whose clubs don't wait for them, since that would cost somebody a place.
  excused: List<UnitId> = [],
  // What to go back to when a mishap is over.
  memory: Memory = Memory {},
}

// The lineup before there's any news.
pub fn Lineup.published(size: Size) -> Lineup {
  order = List<UnitId>.filled_by(size, id => id)
  Lineup {
    order,
    held: [],
    awaits_news: false,
    base: order,
    advised_base: order,
    full: order,
    promised: order,
  }
}

// Holds later repairs to the club that's now first, since the marshals are about to hear of it.
pub fn Lineup.announce(edit self) { @base = @advised_base }

// Whether each unit that's still to be called is listed, and only such units are held.
pub spec fn Lineup.accounts_for(self, gate: Gate) -> Bool {
  (every id in @order { id < gate.kinds.size })
    and @remembers_only(gate.kinds.size)
    and (every hold in @held { gate.stages.get(hold.unit) == :waiting })
    and every id, stage in gate.stages {
      if stage is :waiting { @order.has(id) or @held.any(hold => hold.unit == id) }
    }
}

// Whether the memory has only units of a plan of this size.
pub spec fn Lineup.remembers_only(self, size: Size) -> Bool {
  every _, order in @memory.orders {
    every id in order { id < size }
  }
}

// Brings the lineup up to date. `called` is the calls that count for the turn, oldest first.
// `changes_little` says that a unit has only been called in the middle of its club, or sent home
// from in nobody's way.
pub fn Lineup.repair(
  edit self,
  edit effort: Effort,
  gate: Gate,
  roll: [Entry],
  called: [UnitId],
  standing_by: Size,
  changes_little: Bool = false,
) {
  proved require roll.size == gate.kinds.size
  proved require every id in called { id < gate.kinds.size }
  proved require @remembers_only(gate.kinds.size)
  claim @accounts_for(gate)
  claim never panics

  // One advice may have hundreds of those, and a full repair for each would take seconds.
  if changes_little and effort.is_spent() and @strike_gone(gate) { return }

  @excused.retain(id => gate.stages.get(id) == :waiting)
  if @excused.is_empty() {
    return @repair_once(edit effort, gate, roll, called, standing_by)
  }

  // Each of those is waited for again as soon as that costs nobody a place.
  previous = copy self
  @repair_once(edit effort, gate, previous.excusing(roll), called, standing_by)
  for id in previous.excused {
    if effort.is_spent() { break }
    var waiting = Lineup { ..previous, excused: @excused.filter(other => other != id) }
    entries = waiting.excusing(roll)
    waiting.repair_once(edit effort, gate, entries, called, standing_by)
    if not waiting.costs_a_place(edit effort, self, gate, roll, called, standing_by) {
      self = waiting
    }
  }
}

// Repairs the lineup for just the roll that it's given.
fn Lineup.repair_once(
  edit self,
  edit effort: Effort,
  gate: Gate,
  roll: [Entry],
  called: [UnitId],
  standing_by: Size,
) {
  proved require roll.size == gate.kinds.size
  proved require every id in called { id < gate.kinds.size }
  proved require @remembers_only(gate.kinds.size)
  claim @accounts_for(gate)
  claim never panics

  current_club = club_being_called(gate, roll, called)
  limits = Limits.after_calls(gate)
  memory = replace(edit @memory, Memory {})
  excused = replace(edit @excused, [])
  self = Repair { gate, roll, limits, current_club, standing_by }.lineup(edit effort, self, memory)
  @excused = excused
}

fn club_being_called(gate: Gate, roll: [Entry], called: [UnitId]) -> UnitId? {
  called.last_where(id => gate.stages[id] is :moving | :started).map(id => roll[id].club)
}

// Drops the units that aren't waiting any more, and returns whether all the others are listed.
fn Lineup.strike_gone(edit self, gate: Gate) -> Bool {
  proved require @remembers_only(gate.kinds.size)
  claim never panics
  claim identical(@memory, old @memory)
  claim if result { @accounts_for(gate) }

  waiting = gate.units_at(:waiting)
  @order = only(@order, waiting)
  @held = @held.filter(hold => waiting.has(hold.unit))
  waiting.all(id => @order.has(id) or @held.any(hold => hold.unit == id))
}

type Repair {
  gate: read Gate,
  roll: [Entry],
  limits: Limits,
  // The club that's being called.
  current_club: UnitId?,
  // How many units at the head of the order have been told to stand by.
  standing_by: Size,
}
  claim @roll.size == @gate.kinds.size and @limits.kinds == @gate.kinds

// Returns a lineup that's as close to the previous order as the news allows. A unit that hasn't
// reported yet keeps its place, since most aren't due for hours.
fn Repair.lineup(self, edit effort: Effort, previous: Lineup, take memory: Memory) -> Lineup {
  proved require every _, order in memory.orders { @limits.know(order) }
  claim never panics
  claim result.accounts_for(@gate)

  var holds = holds.find(@gate, @roll, @current_club)
  awaits_news = not holds.is_empty()
  waiting = @gate.units_at(:waiting)

  if memory.waiting != waiting { memory = Memory { waiting } }
  held = waiting.filter(id => holds.has(id))

  // Room is kept for the closing float even while it's held.
  free = waiting.filter(id => not holds.has(id) or id == @gate.closing())
  var earlier: List<List<UnitId>> = [memory.orders.get(held) else []]
  of_all = only(previous.full, free)
  if not awaits_news or @is_complete(of_all, free) { earlier.push(of_all) }
  var order = @improved(edit effort, previous.base, free, awaits_news, earlier)

  // Until somebody has been called, any club may be moved to mend a split.
  if not awaits_news and @current_club is none and not @is_complete(order, free) {
    order = shuffle.find(edit effort, @limits, [], @by_club(free)) else order
  }

  if not awaits_news { order = @by_precedence(edit effort, order, free, previous) }
  turn = if awaits_news {
    @keep_room(edit effort, edit order, edit holds, free, previous)
  } else {
    Turn.as_planned(order, order)
  }

  lineup = @listed(order, turn, holds)
  memory.orders[held] = order
  promised = @promised(turn.full, only(previous.promised, held))
  Lineup { ..lineup, promised, memory }
}

// Returns those of the line's units that are among the others, in the line's order.
fn only(line: [UnitId], units: [UnitId]) -> List<UnitId> {
  claim every id in result { units.has(id) }
  claim never panics

  set = Set.of(units)
  line.filter(id => set.has(id))
}

// Returns an order of as many of the `free` units as there's room for, which is as close to the
// previous one as it can be. It may go back to one of the `earlier` ones.
fn Repair.improved(
  self,
  edit effort: Effort,
  previous: [UnitId],
  free: [UnitId],
  awaits_news: Bool,
  earlier: [List<UnitId>] = [],
) -> List<UnitId> {
  proved require @limits.know(free) and every order in earlier { @limits.know(order) }
  claim never panics
  claim @limits.allow(result)

  closing = @gate.closing()
  var order = @mended(edit effort, only(previous, free))
  if free.has(closing) and not order.has(closing) and @inserted(order, [closing]) is some(closed) {
    order = closed
  }

  while not (effort.is_spent() and @can_wait(order)) {
    effort.spend(free.size)
    if @with_club_joined(edit effort, order, free) is some(joined) {
      order = joined
      continue
    }

    placed = Set.of(order)
    blocks = @blocks_of(edit effort, placed, free.filter(id => not placed.has(id)))
    better = @with_more(edit effort, order, blocks)
      else @with_more(edit effort, order, @without_excused(edit effort, blocks))
      else @with_part(edit effort, order, blocks, awaits_news)
      else @restored(order, free, earlier)
      else @afresh(edit effort, order, free)
      else @with_own_order(order)
      else if awaits_news { none } else { @with_closing_float(edit effort, order) }
    order = better else return order
  }

  @restored(order, free, earlier) else order
}

// Whether the parade has enough to go on with, so that a later repair can improve this order.
// Nobody is sent home meanwhile.
fn Repair.can_wait(self, order: [UnitId]) -> Bool {
  proved require @limits.know(order)
  claim never panics

  not @gate.moving.is_empty() or order.any(id => @roll[id].club != @roll[@gate.closing()].club)
}

// Returns an earlier order of these units, or else their published one, if that's safe and
// better. A mishap that's over may have left changes that no other step undoes.
fn Repair.restored(
  self,
  order: [UnitId],
  free: [UnitId],
  earlier: [List<UnitId>],
) -> List<UnitId>? {
  proved require @limits.know(order) and @limits.know(free)
  proved require every other in earlier { @limits.know(other) }
  claim never panics
  claim if result is some(found) { @limits.allow(found) }

  for other in earlier {
    if @is_safe(other) and @is_better(other, order) { return other }
  }

  published = @current_first(free)
  if @is_safe(published) and @is_better(published, order) { published } else { none }
}

// Returns an order of all the units that begins afresh from the published one, if there is one.
fn Repair.afresh(self, edit effort: Effort, order: [UnitId], free: [UnitId]) -> List<UnitId>? {
  proved require @limits.know(free)
  claim never panics
  claim if result is some(found) { @limits.allow(found) }

  if order.size >= free.size { return none }
  (current, others) = @runs(@current_first(free))
  shuffle.find(edit effort, @limits, current, others)
}

// Returns the order with a club back in its published order, if it needn't differ any more.
fn Repair.with_own_order(self, order: [UnitId]) -> List<UnitId>? {
  proved require @limits.know(order)
  claim never panics
  claim if result is some(found) { @limits.allow(found) }

  var runs = @by_club(order)
  for at in 0..runs.size {
    if runs[at].is_sorted() { continue }
    published = runs[at].sorted()
    changed = replace(edit runs[at], published)
    found = runs.flat_map(run => run)
    if @is_safe(found) { return found }
    runs[at] = changed
  }

  none
}

fn Repair.is_safe(self, order: [UnitId]) -> Bool {
  proved require @limits.know(order)
  claim never panics
  claim result == @limits.allow(order)

  var draft = Draft(@limits)
  draft.place(order)
}

// Whether a new order keeps everybody's place, and has either more units or fewer splits.
fn Repair.is_better(self, new: [UnitId], order: [UnitId]) -> Bool {
  proved require @limits.know(new) and @limits.know(order)
  claim never panics

  Set.of(new).has_all(Set.of(order))
    and (new.size > order.size or @club_starts(new).size < @club_starts(order).size)
}

// Sorts the waiting units into those that have a place and those that are held.
fn Repair.listed(self, order: [UnitId], turn: Turn, holds: Map<UnitId, Reason>) -> Lineup {
  proved require @limits.know(order) and @limits.know(turn.order)
  claim never panics
  claim result.accounts_for(@gate)

  placed = Set.of(turn.order.filter(id => not holds.has(id)))
  kept_back = order.filter(id => not placed.has(id))
  leaving = turn.order + kept_back
  leaving_set = Set.of(leaving)
  left_out = @gate.units_at(:waiting).filter(id => not placed.has(id))
  var reasons = Map.of(left_out, id => {
    reason = if turn.kept_for is some(other) and kept_back.has(id) {
      holds.get(id) else :kept_for(other)
    } else {
      holds.get(id) else @why_left_out(leaving, leaving_set, id)
    }

    (id, reason)
  })

  break_circles(
    edit reasons,
    @gate.closing(),
    left_out.filter(id => holds.has(id) and @roll[id].is_awaited),
  )
  held =
    left_out.map(id => Hold { unit: id, reason: reasons.get(id) else panic("each has a reason") })

  Lineup {
    order: turn.order.filter(id => placed.has(id)),
    held,
    awaits_news: not holds.is_empty(),
    base: order.filter(id => not holds.has(id)),
    advised_base: turn.base.filter(id => not holds.has(id)),
    full: turn.full,
  }
}

// Makes an order safe again after units have dropped out of it. That may leave more of them out.
fn Repair.mended(self, edit effort: Effort, order: [UnitId]) -> List<UnitId> {
  proved require @limits.know(order)
  claim never panics
  claim @limits.allow(result)

  (current, others) = @runs(order)

  // The runs part the closing float from its club, which may have to change its order for it.
  closing = @gate.closing()
  if others == [[closing]] and @roll[closing].club == @current_club {
    whole = best_order(edit effort, Draft(@limits), order.map(id => [id]))
    if whole.size == order.size { return whole }
  }

  rest_of_current = best_order(edit effort, Draft(@limits), current.map(id => [id]))
  blocks = others.flat_map(run => @arranged(edit effort, run))
  best = @searched(edit effort, rest_of_current, blocks)
  if best.size == order.size { return best }
  shuffle.find(edit effort, @limits, current, blocks) else best
}

// Returns a better order in which a club that's in pieces is back together, or none if there's no
// such club. Its `free` units that have no place count as a piece, so this is how they rejoin it.
fn Repair.with_club_joined(
  self,
  edit effort: Effort,
  order: [UnitId],
  free: [UnitId],
) -> List<UnitId>? {
  proved require @limits.allow(order) and @limits.know(free)
  claim never panics
  claim if result is some(found) { @limits.allow(found) }

  placed = Set.of(order)
  starts = @club_starts(order)
  units = free.filter(id => placed.has(id) or @may_rejoin(placed, id))
  for members in units.chunks_by(id => @roll[id].club) {
    club = @roll[members[0]].club
    pieces = starts.count(id => @roll[id].club == club)
      + (if club == @current_club { 1 } else { 0 })
      + (if members.all(id => placed.has(id)) { 0 } else { 1 })

    if pieces < 2 { continue }
    effort.spend(free.size)
    if @joined(edit effort, order, members) is some(found) { return found }

    // A vehicle may fit into its club even though the one behind it doesn't.
    front = members.filter(id => placed.has(id) or @blockers(placed, id).is_empty())
    if front.size < members.size and @joined(edit effort, order, front) is some(found) {
      return found
    }
  }

  none
}

// Whether a unit with no place can get out of its street, and needn't wait for one that can't.
fn Repair.may_rejoin(self, placed: Set<UnitId>, id: UnitId) -> Bool {
  club = @roll[id].club
  not @is_behind_other_club(placed, id)
    and (club == @current_club or @awaited_by(placed, club) is none)
}

// Returns the order with these units of one club in one run, if that makes it better.
fn Repair.joined(self, edit effort: Effort, order: [UnitId], members: [UnitId]) -> List<UnitId>? {
  proved require @limits.know(order) and @limits.know(members)
  claim never panics
  claim if result is some(found) { @limits.allow(found) }

  club = @roll[try members.first()].club
  rest = order.filter(id => not members.has(id))
  joined = if club == @current_club {
    @mended(edit effort, members + rest)
  } else {
    // Nobody else is moved, since a search for each club that stays split would slow every report.
    at = try order.find_where(id => members.has(id))
    if order[at] == @gate.closing() { return none }
    [block] = @arranged(edit effort, members) else return none
    in_place = order[..at] + block + order[at..].filter(id => not members.has(id))
    (current, runs) = @runs(rest)
    if @is_safe(in_place) {
      in_place
    } else {
      @inserted(rest, block)
        else try shuffle.find_in_place(edit effort, @limits, current, runs, block)
    }
  }

  if @is_better(joined, order) { joined } else { none }
}

// Returns the order with more of the blocks in it, or none if there's no room. Nobody that's in it
// is left out for them, unless it's for the closing float.
fn Repair.with_more(self, edit effort: Effort, order: [UnitId], blocks: [Block]) -> List<UnitId>? {
  proved require are_blocks(blocks, @limits)
  proved require @limits.allow(order)
  claim never panics
  claim if result is some(found) { @limits.allow(found) }

  last = blocks.first_where(block => @belongs_at_end(edit effort, order, block))
  others = blocks.filter(block => block != last)
  var longer = copy order
  for block in others {
    effort.spend(order.size)
    if @inserted(longer, block) is some(found) { longer = found }
  }

  if longer.size > order.size { return longer }
  if last is some(block) and @with_closing_club(edit effort, order, block, others) is some(found) {
    return found
  }

  @reordered(edit effort, order, others)
}

// Whether this is the rest of the closing float's club, which could be whole at the end, and which
// any other place would split.
fn Repair.belongs_at_end(self, edit effort: Effort, order: [UnitId], block: [UnitId]) -> Bool {
  proved require @limits.know(order) and not block.is_empty() and @limits.know(block)
  claim never panics

  closing = @gate.closing()
  club = @roll[closing].club
  @roll[block[0]].club == club
    and block[0] != closing
    and @gate.stages[closing] is :waiting
    and not @parts_closing_club()
    and order.all(id => id == closing or @roll[id].club != club)
    and @arranged(edit effort, block + [closing]).size == 1
}

// Returns the order with the club and its closing float at the end, if that leaves nobody out. Any
// of the other blocks may be added too.
fn Repair.with_closing_club(
  self,
  edit effort: Effort,
  order: [UnitId],
  club: [UnitId],
  blocks: [Block],
) -> List<UnitId>? {
  proved require are_blocks(blocks, @limits)
  proved require @limits.know(club)
  proved require @limits.allow(order)
  claim never panics
  claim if result is some(found) { @limits.allow(found) }

  closing = @gate.closing()
  (current, others) = @runs(order[..order.find(closing) else order.size])
  owed = others + [club + [closing]]
  shuffled =
    @searched(edit effort, current, owed + blocks.filter(block => block != [closing]), owed.size)
  if Set.of(shuffled).has_all(Set.of(order + club)) { return shuffled }
  shuffle.find(edit effort, @limits, current, owed)
}

// Returns the order with more of the blocks in it, if moving its clubs or changing their own
// orders makes room for them.
fn Repair.reordered(self, edit effort: Effort, order: [UnitId], blocks: [Block]) -> List<UnitId>? {
  proved require are_blocks(blocks, @limits)
  proved require @limits.allow(order)
  claim never panics
  claim if result is some(found) { @limits.allow(found) }

  if blocks.is_empty() { return none }
  (current, runs) = @runs(order)

  // If the closing float's club is split anyway, its part that has a place may have to go earlier.
  closing = @gate.closing()
  is_split =
    blocks.any(block => block[0] != closing and @roll[block[0]].club == @roll[closing].club)
  others = if is_split { @with_closing_alone(runs) } else { runs }
  shuffled = @searched(edit effort, current, others + blocks, owed: others.size)
  if shuffled != order { return shuffled }

  // This is tried first so that it has effort left, though a place inside its own club is better.
  apart = shuffle.find(edit effort, @limits, current, others, extras: blocks)
  @inside_own_club(edit effort, current, others, blocks) else apart
}

// Returns an order of the runs in which one of the blocks has joined the rest of its club.
fn Repair.inside_own_club(
  self,
  edit effort: Effort,
  current: [UnitId],
  others: [Block],
  blocks: [Block],
) -> List<UnitId>? {
  proved require @limits.know(current)
    and are_blocks(others, @limits)
    and are_blocks(blocks, @limits)
  claim never panics
  claim if result is some(found) { @limits.allow(found) }

  for block in blocks {
    club = @roll[block[0]].club
    var first = copy current, runs = copy others
    if club == @current_club and not block.has(@gate.closing()) {
      first = (first + block).sorted()
    } else {
      at = runs.find_where(run => @roll[run[0]].club == club) else continue
      runs[at].extend(block)
      runs[at].sort()
    }

    if shuffle.find(edit effort, @limits, first, runs) is some(found) { return found }
    if effort.is_spent() { break }
  }

  none
}

// The last resort, for when no block fits whole. Returns the order with a part of one. That's only
// done once waiting can't help: no spacer is still to come, or clubs block one another's way out.
fn Repair.with_part(
  self,
  edit effort: Effort,
  order: [UnitId],
  blocks: [Block],
  awaits_news: Bool,
) -> List<UnitId>? {
  proved require are_blocks(blocks, @limits)
  proved require @limits.allow(order)
  claim never panics
  claim if result is some(found) { @limits.allow(found) }

  placed = Set.of(order)
  var pieces = List<Block>(), is_untried = false
  for block in blocks {
    club = @roll[block[0]].club
    ahead = @clubs_ahead(placed, club)
    for _ in 0..=ahead.size { effort.spend(@roll.size) }
    is_deadlocked = ahead.has(club)
    if not is_deadlocked and (awaits_news or not ahead.is_empty()) {
      if not @belongs_at_end(edit effort, order, block) { pieces.push(block) }
      continue
    }

    if block.size > 1 or @belongs_at_end(edit effort, order, block) { is_untried = true }
    var part = Block()
    for id in block {
      effort.spend(order.size)
      pieces.push([id])
      part.push(id)
      if @inserted(order, part) is none { _ = part.pop() }
    }

    // Only a vehicle that's in another club's way can end a deadlock.
    if part.any(id => not is_deadlocked or @is_ahead_of_other_club(id)) {
      return @inserted(order, part)
    }
  }

  // A unit may still fit with a spacer from further back in its club, or if others are moved.
  if is_untried and not awaits_news { @reordered(edit effort, order, pieces) } else { none }
}

// Returns the order with the closing float in it, and without the last few units that it has to be
// kept from. That may be units of a club that has set off, so it's only done when nothing else
// helps.
fn Repair.with_closing_float(self, edit effort: Effort, order: [UnitId]) -> List<UnitId>? {
  proved require @limits.know(order)
  claim never panics
  claim if result is some(found) { @limits.allow(found) }

  closing = @gate.closing()
  if order.has(closing) or @gate.stages[closing] is not :waiting { return none }

  // A vehicle that's left out would block any spacers behind it, so that's tried last.
  rivals = order.filter(id => clash(@gate.kinds[id], @gate.kinds[closing])).reversed()
  blocking = rivals.filter(id => @blocks_spacer(id))
  var rest = copy order, draft = Draft(@limits)
  for rival in rivals.filter(id => not blocking.has(id)) + blocking {
    invariant @limits.know(rest)

    rest.retain(id => id != rival)
    draft.cut_to(0)
    for id in rest { _ = draft.place([id]) }
    closed = draft.order[..] + [closing]
    if draft.place([closing]) { return closed }
    if effort.is_spent() { continue }
    (current, others) = @runs(closed)
    if shuffle.find(edit effort, @limits, current, others) is some(found) { return found }
  }

  none
}

fn Repair.why_left_out(self, order: [UnitId], placed: Set<UnitId>, id: UnitId) -> Reason {
  proved require @limits.know(order)
  proved require id < @roll.size
  claim never panics

  if @blockers(placed, id).first() is some(vehicle) { return :blocked_by(vehicle) }

  club = @roll[id].club
  awaited = @awaited_by(placed, club) else return :no_safe_place

  // Waiting won't end a deadlock.
  if @inserted(order, [id]) is none and @clubs_ahead(placed, club).has(club) {
    return :no_safe_place
  }

  :waiting_for(awaited)
}

// Returns `first`, which has to be safe, and then the best order of the blocks.
fn Repair.searched(
  self,
  edit effort: Effort,
  first: [UnitId],
  blocks: [Block],
  owed: Size = 0,
) -> List<UnitId> {
  proved require are_blocks(blocks, @limits)
  proved require @limits.allow(first)
  claim never panics
  claim @limits.allow(result)

  var draft = Draft(@limits)
  if not draft.place(first) { panic("the rest of the current club was found to be safe") }
  best_order(edit effort, draft, blocks, owed)
}

// Returns the order with the block in the best place that's safe, without moving anyone else.
fn Repair.inserted(self, order: [UnitId], block: [UnitId]) -> List<UnitId>? {
  proved require @limits.know(order)
  proved require not block.is_empty() and @limits.know(block)
  claim never panics
  claim if result is some(found) { @limits.allow(found) }

  var draft = Draft(@limits)
  for at in @places_for(order, block[0]) {
    // Neighboring places share most of what goes before them, so that stays in the draft.
    draft.cut_to(at)
    if draft.place(order[draft.order.size..at]) and draft.place(block) {
      if draft.place(order[at..]) { return draft.order }
      draft.cut_to(at)
    }
  }

  none
}

// Returns the places where a latecomer could go, best first. The best is beside its own club. Next
// is ahead of those that were published behind it, but behind those who are standing by. After that
// come the later places, and then the earlier ones.
fn Repair.places_for(self, order: [UnitId], late: UnitId) -> List<Size> {
  proved require @limits.know(order)
  proved require late < @roll.size
  claim every at in result { at <= order.size }
  claim never panics

  club = @roll[late].club
  places = List<Size>.filled_by(order.size + 1, at => at).filter(at => {
    // Nothing can follow the closing float, so its club's run ends just before it.
    @is_between_clubs(order, at) or (order[at] == @gate.closing() and @roll[order[at]].club == club)
  })

  beside_club = places.filter(at => {
    @club_before(order, at) == club or (at < order.size and @roll[order[at]].club == club)
  })

  fair = places.find_where(at => at == order.size or (at >= @standing_by and order[at] > late))
    else panic("the end of the order is a place")

  beside_club + places[fair..] + places[..fair].reversed()
}

// Returns the waiting units, apart from excused horses and bands that have no place. Those would
// only take up room, unless somebody else can't leave before them.
fn Repair.coming(self, order: [UnitId]) -> List<UnitId> {
  claim never panics
  claim @limits.know(result)

  placed = Set.of(order)
  waiting = @gate.units_at(:waiting)
  wanted =
    Set.of(waiting.filter(id => @roll[id].is_awaited or placed.has(id) or id == @gate.closing()))
  @needed_for(wanted, waiting)
}

// Returns the units that are wanted, and any others that are spacers or in the way of those.
fn Repair.needed_for(self, wanted: Set<UnitId>, units: [UnitId]) -> List<UnitId> {
  proved require @limits.know(units)
  claim never panics
  claim @limits.know(result)

  units.filter(id => {
    wanted.has(id)
      or @gate.kinds[id].is_spacer()
      or @behind(id).any(other => wanted.has(other) and other != @gate.closing())
  })
}

fn Repair.is_late(self, id: UnitId) -> Bool {
  proved require id < @roll.size
  claim never panics

  @roll[id].presence is :missing | :broken_down
}
