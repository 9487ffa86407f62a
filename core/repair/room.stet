// Keeps room for the units that are held. There's always a full order, in which they have places
// too, and a club only sets off once a full order has been found that begins with it. So however
// often a search gives up, there's a way for everybody to go when they've come.

part of repair

// Returns the gate as it would be if the wrecks had been towed away, and nobody were parked behind
// the closing float.
fn with_streets_clear(take gate: Gate) -> Gate {
  claim result.kinds == (old gate).kinds
  claim never panics

  parked = gate.streets.flat_map(street => street)
  for id in parked.filter(id => id == gate.closing() or gate.stages[id] is :withdrawn) {
    gate.clear(id)
  }

  gate
}

// Takes out of the order those who would have no place if all the held units came, and returns who
// goes next. Those that give way to a held unit are added to the holds.
fn Repair.keep_room(
  self,
  edit effort: Effort,
  edit order: List<UnitId>,
  edit holds: Map<UnitId, Reason>,
  free: [UnitId],
  previous: Lineup,
) -> Turn {
  proved require @limits.know(order) and @limits.know(free)
  claim never panics
  claim @limits.know(order) and @limits.know(result.order)

  gate = with_streets_clear(@gate)
  all_came = Repair { ..self, gate, limits: Limits.after_calls(gate) }
  first_come = all_came.full_order(edit effort, order, previous.full)
  full = all_came.by_precedence(edit effort, first_come, all_came.coming(order), previous)
  saved = full.filter(id => @roll[id].is_awaited and not first_come.has(id))
  offered = copy order

  // Even if everybody came, somebody would have to give way, to those or to the closing float.
  if only(order, full).size < order.size {
    var staying = all_came.staying(free, order, full)

    // A club doesn't give up its places to wait for a unit that has been turned away.
    if not saved.is_empty() { staying = only(free, staying + only(previous.base, full)) }
    order = @improved(edit effort, order, staying, awaits_news: true)
  }

  var turn = @turn(edit effort, all_came, order, full, holds)

  // If the club that's being called can't go on, more may fit than when it had to be first.
  if @begins_with_current(order) and not @begins_with_current(turn.order) {
    staying = only(free, all_came.staying(free, order, full) + order)
    longer = Repair { ..self, current_club: none }.improved(
      edit effort,
      turn.base,
      staying,
      awaits_news: true,
    )
    if longer.size > order.size and @is_better(longer, order) {
      order = longer
      turn = @turn(edit effort, all_came, order, turn.full, holds)
    }
  }

  if saved.first_where(id => not offered.has(id) and not order.has(id)) is some(owner) {
    for id in offered {
      if not order.has(id) and not holds.has(id) { holds[id] = :kept_for(owner) }
    }
  }

  turn
}

// Returns an order with as many of the held units as there's room for. Everybody in `order` keeps
// a place, as they would if the others came, unless that leaves none for the closing float.
fn Repair.full_order(
  self,
  edit effort: Effort,
  order: [UnitId],
  previous: [UnitId],
) -> List<UnitId> {
  proved require @limits.know(order)
  claim never panics
  claim @limits.allow(result)

  coming = @coming(order)
  kept = @current_first(only(previous, coming))
  full = if @is_complete(kept, coming) and @is_safe(kept) {
    kept
  } else {
    @improved(edit effort, kept, coming, awaits_news: false)
  }

  placed = Set.of(order)
  runs = full.chunks_by(id => @roll[id].club).count(run => run.any(id => placed.has(id)))
  if Set.of(full).has_all(placed) and runs <= order.chunks_by(id => @roll[id].club).size {
    return full
  }

  @improved(edit effort, order, coming, awaits_news: false)
}

// Returns the `free` units apart from those that have no place even in the full order. Their clubs
// wait with them, since no club is split while there may be news. That's unless they have set off,
// or are parked on both sides of another, which no news would mend.
fn Repair.staying(self, free: [UnitId], order: [UnitId], full: [UnitId]) -> List<UnitId> {
  proved require @limits.know(free)
  claim never panics
  claim @limits.know(result)

  lost = @coming(order).filter(id => not full.has(id))
  clubs = Set.of(lost.filter(id => @roll[id].is_awaited).map(id => @roll[id].club))
    .filter(club => not @clubs_ahead(Set(), club).has(club))

  free.filter(id => {
    club = @roll[id].club
    waits = clubs.has(club) and club != @current_club and id != @gate.closing()
    not lost.has(id) and not waits
  })
}

// Who goes next.
data Turn {
  // The running order, without anybody who's kept back.
  order: List<UnitId>,
  // The same with them.
  base: List<UnitId>,
  full: List<UnitId>,
  // Who they're kept back for.
  kept_for: UnitId? = none,
}

fn Turn.as_planned(order: [UnitId], full: [UnitId]) -> Turn { Turn { order, base: order, full } }

// Gives the turn to the first club that can go without costing anybody a place in the full order.
fn Repair.turn(
  self,
  edit effort: Effort,
  all_came: Repair,
  order: [UnitId],
  full: [UnitId],
  holds: Map<UnitId, Reason>,
) -> Turn {
  proved require all_came.gate.kinds == @gate.kinds and @limits.know(order) and @limits.know(full)
  claim never panics
  claim @limits.know(result.order)

  closing = @gate.closing()
  placed = Set.of(order)
  owed = full.filter(id => @roll[id].is_awaited and not placed.has(id))
  clubs = @clubs_in_turn(order, holds)
  if owed.is_empty() or clubs.is_empty() { return Turn.as_planned(order, full) }

  first = clubs[0]
  for club in @one_of_each(clubs) {
    has_set_off = club == first and @roll[first[0]].club == @current_club
    may_search = club == first or not effort.is_spent()
    found = all_came.led_by(edit effort, club, full, may_search) else {
      if has_set_off and all_came.going_on(edit effort, club, full) is some(left) {
        return Turn.as_planned(order, left)
      }

      continue
    }

    chosen = found.first_items(club.size)
    if order.starts_with(chosen) { return Turn.as_planned(order, found) }

    // The others keep their order behind it. Any that now need a held spacer are kept back, but the
    // closing float isn't made to depend on one.
    rest = order.filter(id => not club.has(id))
    shown = @followed_by(edit effort, chosen, rest)
    if shown.size == order.size { return Turn.as_planned(shown, found) }
    if has_set_off or shown.has(closing) or not order.has(closing) {
      kept_for = all_came.loser(edit effort, first, order, full, owed)
      return Turn { order: shown, base: chosen + rest, full: found, kept_for }
    }
  }

  // The closing float's club only waits for the others as long as that float is with it.
  last = @followed_by(edit effort, [], @closing_run(order, first, holds))
  Turn {
    order: if last.has(closing) { last } else { [] },
    base: order,
    full,
    kept_for: all_came.loser(edit effort, first, order, full, owed),
  }
}

// Returns a full order that begins with the next unit of a club that has set off, and leaves out
// nobody but that club's own late horses and bands.
fn Repair.going_on(self, edit effort: Effort, club: [UnitId], full: [UnitId]) -> List<UnitId>? {
  proved require not club.is_empty() and @limits.know(club) and @limits.know(full)
  claim never panics

  wanted = full.filter(id => {
    is_own_latecomer = @roll[id].club == @current_club and @is_late(id)
    not is_own_latecomer or @gate.kinds[id].is_spacer() or id == @gate.closing()
  })

  @led_by(edit effort, club[..1], @needed_for(Set.of(wanted), full), may_search: true)
}

// Returns the clubs in the order, apart from the closing float's if that waits anyway or has yet to
// set off.
fn Repair.clubs_in_turn(self, order: [UnitId], holds: Map<UnitId, Reason>) -> List<Block> {
  proved require @limits.know(order)
  claim never panics
  claim are_blocks(result, @limits)

  closing = @gate.closing()
  clubs = @by_club(order).filter(club => not club.has(closing))
  is_under_way = @roll[closing].club == @current_club
    and holds.all((id, _) => @roll.get(id)?.club == @current_club)

  if clubs.is_empty() and (holds.has(closing) or is_under_way) {
    @by_club(order.filter(id => id != closing))
  } else {
    clubs
  }
}

// Leaves out the clubs that can't get out of their streets yet, and any club on foot that's just
// like an earlier one.
fn Repair.one_of_each(self, clubs: [Block]) -> List<Block> {
  proved require are_blocks(clubs, @limits)
  claim never panics
  claim are_blocks(result, @limits)

  var found = List<Block>(), on_foot = Set<List<Kind>>()
  for club in clubs {
    kinds = club.map(id => @gate.kinds[id])
    is_parked_in = club.any(id => @limits.ahead[id] is some(other) and not club.has(other))
    if not is_parked_in and not on_foot.has(kinds) { found.push(club) }
    if not kinds.any(kind => kind.is_vehicle) { on_foot.add(kinds) }
  }

  found
}

// Returns the club, and as many of the rest as can go behind it.
fn Repair.followed_by(self, edit effort: Effort, club: [UnitId], rest: [UnitId]) -> List<UnitId> {
  proved require @limits.know(club) and @limits.know(rest)
  claim never panics
  claim @limits.allow(result)

  runs = @all_runs(rest)
  best = @best_behind(edit effort, club, runs, [])
  if best.size == club.size + rest.size { return best }
  if shuffle.find_behind(edit effort, @limits, club, runs) is some(found) { return found }
  closed = best + only(rest, [@gate.closing()])
  if @is_safe(closed) { closed } else { best }
}

// Returns the best order that begins with the club, in which `others` give way to the `runs`.
fn Repair.best_behind(
  self,
  edit effort: Effort,
  club: [UnitId],
  runs: [Block],
  others: [Block],
) -> List<UnitId> {
  proved require @limits.know(club) and are_blocks(runs, @limits) and are_blocks(others, @limits)
  claim never panics
  claim @limits.allow(result)

  var draft = Draft(@limits)
  if not draft.place(club) { return [] }

  // The closing float has a place wherever it's listed, and the search is quickest if that's last.
  owed = runs.filter(run => not run.has(@gate.closing()))
  last = runs.filter(run => run.has(@gate.closing()))
  best_order(edit effort, draft, owed + others + last, owed.size)
}

// Returns the end of the order that needn't be kept back with the `first` club, since it waits for
// that club anyway.
fn Repair.closing_run(self, order: [UnitId], first: [UnitId], holds: Map<UnitId, Reason>) -> Block {
  proved require @limits.know(order) and @limits.know(first)
  claim never panics
  claim @limits.know(result)

  closing = @gate.closing()
  run = @by_club(order).first_where(club => club.has(closing)) else return []
  waits = not holds.has(closing) and first.all(id => @roll[id].club != @roll[closing].club)
  if waits { run } else { [closing] }
}

// Returns an order of the same units that begins with the club, in its given order if it can.
fn Repair.led_by(
  self,
  edit effort: Effort,
  club: [UnitId],
  full: [UnitId],
  may_search: Bool,
) -> List<UnitId>? {
  proved require not club.is_empty() and @limits.know(club) and @limits.know(full)
  claim never panics
  claim if result is some(found) { @limits.know(found) }

  rest = full.filter(id => not club.has(id))
  if @is_safe(club + rest) { return club + rest }

  // The club that the full order begins with can always go, without any search.
  is_first = full.first_items(club.size).sorted() == club.sorted()
  if not may_search {
    return if is_first { copy full } else { none }
  }

  blocks = @all_runs(rest).flat_map(run => {
    if @roll[run[0]].club == @roll[club[0]].club { @arranged(edit effort, run) } else { [run] }
  })

  found = if is_first { copy full } else { try shuffle.find(edit effort, @limits, club, blocks) }
  if found.starts_with(club) { return found }
  shuffle.find_behind(edit effort, @limits, club, blocks) else found
}

// Returns one of the `owed` units that would have no place if this club went first. Those in
// `order` would keep theirs.
fn Repair.loser(
  self,
  edit effort: Effort,
  club: [UnitId],
  order: [UnitId],
  full: [UnitId],
  owed: [UnitId],
) -> UnitId? {
  proved require @limits.know(club) and @limits.know(full) and @limits.know(owed)
  claim never panics

  blocks = @all_runs(full.filter(id => not club.has(id)))
  placed = blocks.filter(block => block.any(id => order.has(id)))
  best = @best_behind(edit effort, club, placed, blocks.filter(block => not placed.has(block)))

  // A spacer only loses its place along with horses or a band.
  owed.min_by(id => (@gate.kinds[id].is_spacer(), best.has(id)))
}
