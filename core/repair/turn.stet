// Decides which club goes next while somebody is held. A club only gets the turn once a full order
// has been found that begins with it.

part of repair

// Who goes next.
pub data Turn {
  // The running order, which begins with the club that has the turn.
  order: List<UnitId>,
  // The same with those who are kept back.
  with_kept_back: List<UnitId>,
  // The order that there would be if all the held units came.
  full: List<UnitId>,
  // The held unit that they're kept back for.
  kept_for: UnitId? = none,
}

spec fn Turn.is_known(self, limits: Limits) -> Bool { limits.know(@order) and limits.know(@full) }

// The turn when nobody is kept back.
fn Turn.as_planned(order: [UnitId], full: [UnitId]) -> Turn {
  Turn { order, with_kept_back: order, full }
}

// Gives the turn to the first club that can go without costing anybody a place in the full order.
fn Repair.turn(
  self,
  edit effort: Effort,
  all_came: Repair,
  order: [UnitId],
  full: [UnitId],
  holds: Map<UnitId, Reason>,
) -> Turn {
  proved require all_came.gate.kinds == @gate.kinds and @limits.know(order) and @limits.know(full)
  claim never panics
  claim result.is_known(@limits)

  placed = Set.of(order)
  owed = full.filter(id => @is_awaited[id] and not placed.has(id))
  clubs = @clubs_in_turn(order, holds)
  if owed.is_empty() or clubs.is_empty() { return Turn.as_planned(order, full) }

  choice = Choice { now: self, all_came, order, full, owed, due: clubs[0] }
  for club in @one_of_each(clubs) {
    if choice.turn_for(edit effort, club) is some(turn) { return turn }
  }

  choice.standstill(edit effort, holds)
}

// What the turn is decided from.
type Choice {
  // The parade as it stands, and as it would if all the held units came.
  now: read Repair,
  all_came: read Repair,
  // An order for each of those.
  order: [UnitId],
  full: [UnitId],
  // The units that room is kept for.
  owed: [UnitId],
  // The club that would go next if no room were kept.
  due: [UnitId],
}
  claim @all_came.gate.kinds == @now.gate.kinds and not @due.is_empty()
  claim @now.limits.know(@order) and @now.limits.know(@full)
  claim @now.limits.know(@owed) and @now.limits.know(@due)

// Returns the turn if this club goes next, or none if it can't.
fn Choice.turn_for(self, edit effort: Effort, club: [UnitId]) -> Turn? {
  proved require not club.is_empty() and @now.limits.know(club)
  claim never panics
  claim if result is some(turn) { turn.is_known(@now.limits) }

  is_due = club == @due
  has_set_off = is_due and @now.begins_with_current(club)
  may_search = is_due or not effort.is_spent()
  if @all_came.led_by(edit effort, club, @full, may_search) is some(full) {
    return @turn_at_head(edit effort, club, full, has_set_off)
  }

  // A club that has set off goes on even so, if that only costs its own latecomers their places.
  if not has_set_off { return none }
  Turn.as_planned(@order, try @all_came.without_own_latecomers(edit effort, club, @full))
}

// Returns the turn in which the club goes as it does at the head of this full order. The others
// keep their order behind it, and any that now need a held spacer are kept back. The closing float
// is only made to wait like that for a club that has set off.
fn Choice.turn_at_head(
  self,
  edit effort: Effort,
  club: [UnitId],
  full: [UnitId],
  has_set_off: Bool,
) -> Turn? {
  proved require @now.limits.know(full)
  claim never panics
  claim if result is some(turn) { turn.is_known(@now.limits) }

  head = full.first_items(club.size)
  if @order.starts_with(head) { return Turn.as_planned(@order, full) }

  rest = @order.filter(id => not club.has(id))
  order = @now.followed_by(edit effort, head, rest)
  if order.size == @order.size { return Turn.as_planned(order, full) }

  closing = @now.gate.closing()
  if @order.has(closing) and not order.has(closing) and not has_set_off { return none }
  Turn { order, with_kept_back: head + rest, full, kept_for: @loser(edit effort) }
}

// Returns the turn when no club can go. The closing float's club only waits for the others as long
// as that float is with it.
fn Choice.standstill(self, edit effort: Effort, holds: Map<UnitId, Reason>) -> Turn {
  claim never panics
  claim result.is_known(@now.limits)

  last = @now.followed_by(edit effort, [], @now.closing_run(@order, @due, holds))
  Turn {
    order: if last.has(@now.gate.closing()) { last } else { [] },
    with_kept_back: @order,
    full: @full,
    kept_for: @loser(edit effort),
  }
}

// Returns one of the owed units that would have no place if the club that's due went first. Those
// that have a place now would keep theirs.
fn Choice.loser(self, edit effort: Effort) -> UnitId? {
  claim never panics

  blocks = @all_came.all_runs(@full.filter(id => not @due.has(id)))
  placed = blocks.filter(block => block.any(id => @order.has(id)))
  others = blocks.filter(block => not placed.has(block))
  best = @all_came.best_behind(edit effort, @due, placed, others)

  // A spacer only loses its place along with horses or a band.
  @owed.min_by(id => (@now.gate.kinds[id].is_spacer(), best.has(id)))
}

// Returns the clubs in the order, apart from the closing float's if that waits anyway or has yet to
// set off.
fn Repair.clubs_in_turn(self, order: [UnitId], holds: Map<UnitId, Reason>) -> List<Block> {
  proved require @limits.know(order)
  claim never panics
  claim are_blocks(result, @limits)

  closing = @gate.closing()
  clubs = @by_club(order).filter(club => not club.has(closing))
  is_under_way = @roll.clubs[closing] == @current_club
    and holds.all((id, _) => @roll.clubs.get(id) == @current_club)

  if clubs.is_empty() and (holds.has(closing) or is_under_way) {
    @by_club(order.filter(id => id != closing))
  } else {
    clubs
  }
}

// Leaves out the clubs that can't get out of their streets yet, and any club on foot that's just
// like an earlier one.
fn Repair.one_of_each(self, clubs: [Block]) -> List<Block> {
  proved require are_blocks(clubs, @limits)
  claim never panics
  claim are_blocks(result, @limits)

  var found = List<Block>(), on_foot = Set<List<Kind>>()
  for club in clubs {
    kinds = club.map(id => @gate.kinds[id])
    is_parked_in = club.any(id => @limits.ahead[id] is some(other) and not club.has(other))
    if not is_parked_in and not on_foot.has(kinds) { found.push(club) }
    if not kinds.any(kind => kind.is_vehicle) { on_foot.add(kinds) }
  }

  found
}

// Returns an order of the same units that begins with the club, in its given order if it can.
fn Repair.led_by(
  self,
  edit effort: Effort,
  club: [UnitId],
  full: [UnitId],
  may_search: Bool,
) -> List<UnitId>? {
  proved require not club.is_empty() and @limits.know(club) and @limits.know(full)
  claim never panics
  claim if result is some(found) { @limits.know(found) }

  rest = full.filter(id => not club.has(id))
  if @is_safe(club + rest) { return club + rest }

  // The club that the full order begins with can always go, without any search.
  is_first = full.first_items(club.size).sorted() == club.sorted()
  if not may_search {
    return if is_first { copy full } else { none }
  }

  blocks = @all_runs(rest).flat_map(run => {
    if @roll.clubs[run[0]] == @roll.clubs[club[0]] { @arranged(edit effort, run) } else { [run] }
  })

  found = if is_first { copy full } else { try shuffle.find(edit effort, @limits, club, blocks) }
  if found.starts_with(club) { return found }
  shuffle.find_behind(edit effort, @limits, club, blocks) else found
}

// Returns a full order that begins with the next unit of a club that has set off, and leaves out
// nobody but that club's own late horses and bands.
fn Repair.without_own_latecomers(
  self,
  edit effort: Effort,
  club: [UnitId],
  full: [UnitId],
) -> List<UnitId>? {
  proved require not club.is_empty() and @limits.know(club) and @limits.know(full)
  claim never panics
  claim if result is some(found) { @limits.know(found) }

  wanted = full.filter(id => {
    is_own_latecomer = @roll.clubs[id] == @current_club and @is_late(id)
    not is_own_latecomer or @gate.kinds[id].is_spacer() or id == @gate.closing()
  })

  @led_by(edit effort, club[..1], @needed_for(Set.of(wanted), full), may_search: true)
}

// Returns the club, and as many of the rest as can go behind it.
fn Repair.followed_by(self, edit effort: Effort, club: [UnitId], rest: [UnitId]) -> List<UnitId> {
  proved require @limits.know(club) and @limits.know(rest)
  claim never panics
  claim @limits.allow(result)

  runs = @all_runs(rest)
  best = @best_behind(edit effort, club, runs, [])
  if best.size == club.size + rest.size { return best }
  if shuffle.find_behind(edit effort, @limits, club, runs) is some(found) { return found }
  closed = best + only(rest, [@gate.closing()])
  if @is_safe(closed) { closed } else { best }
}

// Returns the best order that begins with the club, in which `others` give way to the `runs`.
fn Repair.best_behind(
  self,
  edit effort: Effort,
  club: [UnitId],
  runs: [Block],
  others: [Block],
) -> List<UnitId> {
  proved require @limits.know(club) and are_blocks(runs, @limits) and are_blocks(others, @limits)
  claim never panics
  claim @limits.allow(result)

  var draft = Draft(@limits)
  if not draft.place(club) { return [] }

  // The closing float has a place wherever it's listed, and the search is quickest if that's last.
  owed = runs.filter(run => not run.has(@gate.closing()))
  last = runs.filter(run => run.has(@gate.closing()))
  best_order(edit effort, draft, owed + others + last, owed.size)
}

// Returns the end of the order that needn't be kept back with the `first` club, since it waits for
// that club anyway.
fn Repair.closing_run(self, order: [UnitId], first: [UnitId], holds: Map<UnitId, Reason>) -> Block {
  proved require @limits.know(order) and @limits.know(first)
  claim never panics
  claim @limits.know(result)

  closing = @gate.closing()
  run = @by_club(order).first_where(club => club.has(closing)) else return []
  waits = not holds.has(closing) and first.all(id => @roll.clubs[id] != @roll.clubs[closing])
  if waits { run } else { [closing] }
}
