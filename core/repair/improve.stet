// Makes an order safe, and then improves it one step at a time. The steps that find places for
// those who have none are in placing.stet.

part of repair

// Returns an order of as many of the `free` units as there's room for, which is as close to the
// previous one as it can be. It may go back to one of the `earlier` ones.
//
// Each pass takes the first step that helps, and then begins again, so that a step is only taken
// when none before it would do:
// - Joining a club comes first, or the next step would place a unit apart from its club.
// - The next three add to the order that the marshals have seen, and each parts a club more than
//   the last: `with_more` adds whole clubs, then clubs without their excused units, and `with_part`
//   splits one.
// - `restored` and `afresh` give that order up, so they come later. `afresh` has to search.
// - `with_own_order` gains no place, so it only tidies an order that can't grow.
// - `with_closing_float` is the one step that takes places away. So it's last, and isn't taken
//   while a spacer may still come.
fn Repair.improved(
  self,
  edit effort: Effort,
  previous: [UnitId],
  free: [UnitId],
  awaits_news: Bool,
  earlier: [List<UnitId>] = [],
) -> List<UnitId> {
  proved require @limits.know(free) and every order in earlier { @limits.know(order) }
  claim never panics
  claim @limits.allow(result)

  closing = @gate.closing()
  var order = @mended(edit effort, only(previous, free))
  if free.has(closing) and not order.has(closing) and @inserted(order, [closing]) is some(closed) {
    order = closed
  }

  while not (effort.is_spent() and @can_wait(order)) {
    effort.spend(free.size)
    if @with_club_joined(edit effort, order, free) is some(joined) {
      order = joined
      continue
    }

    placed = Set.of(order)
    blocks = @blocks_of(edit effort, placed, free.filter(id => not placed.has(id)))
    better = @with_more(edit effort, order, blocks)
      else @with_more(edit effort, order, @without_excused(edit effort, blocks))
      else @with_part(edit effort, order, blocks, awaits_news)
      else @restored(order, free, earlier)
      else @afresh(edit effort, order, free)
      else @with_own_order(order)
      else if awaits_news { none } else { @with_closing_float(edit effort, order) }
    order = better else return order
  }

  @restored(order, free, earlier) else order
}

// Whether the parade has enough to go on with, so that a later repair can improve this order.
// Nobody is sent home meanwhile.
fn Repair.can_wait(self, order: [UnitId]) -> Bool {
  proved require @limits.know(order)
  claim never panics

  not @gate.moving.is_empty() or order.any(id => @roll.clubs[id] != @roll.clubs[@gate.closing()])
}

// Makes an order safe again without the units that are now held or withdrawn. That may leave more
// of them out.
fn Repair.mended(self, edit effort: Effort, order: [UnitId]) -> List<UnitId> {
  proved require @limits.know(order)
  claim never panics
  claim @limits.allow(result)

  (current, others) = @runs(order)

  // The runs part the closing float from its club, which may have to change its order for it.
  closing = @gate.closing()
  if others == [[closing]] and @roll.clubs[closing] == @current_club {
    whole = best_order(edit effort, Draft(@limits), order.map(id => [id]))
    if whole.size == order.size { return whole }
  }

  rest_of_current = best_order(edit effort, Draft(@limits), current.map(id => [id]))
  blocks = others.flat_map(run => @arranged(edit effort, run))
  best = @searched(edit effort, rest_of_current, blocks)
  if best.size == order.size { return best }
  shuffle.find(edit effort, @limits, current, blocks) else best
}

// Returns a better order in which a club that's in pieces is back together, or none if there's no
// such club. Its `free` units that have no place count as a piece, so this is how they rejoin it.
fn Repair.with_club_joined(
  self,
  edit effort: Effort,
  order: [UnitId],
  free: [UnitId],
) -> List<UnitId>? {
  proved require @limits.allow(order) and @limits.know(free)
  claim never panics
  claim if result is some(found) { @limits.allow(found) }

  placed = Set.of(order)
  starts = @club_starts(order)
  units = free.filter(id => placed.has(id) or @may_rejoin(placed, id))
  for members in units.chunks_by(id => @roll.clubs[id]) {
    club = @roll.clubs[members[0]]
    pieces = starts.count(id => @roll.clubs[id] == club)
      + (if club == @current_club { 1 } else { 0 })
      + (if members.all(id => placed.has(id)) { 0 } else { 1 })

    if pieces < 2 { continue }
    effort.spend(free.size)
    if @joined(edit effort, order, members) is some(found) { return found }

    // A vehicle may fit into its club even though the one behind it doesn't.
    front = members.filter(id => placed.has(id) or @blockers(placed, id).is_empty())
    if front.size < members.size and @joined(edit effort, order, front) is some(found) {
      return found
    }
  }

  none
}

// Whether a unit with no place can get out of its street, and needn't wait for one that can't.
fn Repair.may_rejoin(self, placed: Set<UnitId>, id: UnitId) -> Bool {
  club = @roll.clubs[id]
  not @is_behind_other_club(placed, id)
    and (club == @current_club or @awaited_by(placed, club) is none)
}

// Returns the order with these units of one club in one run, if that makes it better.
fn Repair.joined(self, edit effort: Effort, order: [UnitId], members: [UnitId]) -> List<UnitId>? {
  proved require @limits.know(order) and @limits.know(members)
  claim never panics
  claim if result is some(found) { @limits.allow(found) }

  club = @roll.clubs[try members.first()]
  rest = order.filter(id => not members.has(id))
  joined = if club == @current_club {
    @mended(edit effort, members + rest)
  } else {
    // Nobody else is moved, since a search for each club that stays split would slow every report.
    at = try order.find_where(id => members.has(id))
    if order[at] == @gate.closing() { return none }
    [block] = @arranged(edit effort, members) else return none
    in_place = order[..at] + block + order[at..].filter(id => not members.has(id))
    (current, runs) = @runs(rest)
    if @is_safe(in_place) {
      in_place
    } else {
      @inserted(rest, block)
        else try shuffle.find_in_place(edit effort, @limits, current, runs, block)
    }
  }

  if @is_better(joined, order) { joined } else { none }
}

// Returns an earlier order of these units, or else their published one, if that's safe and
// better. A mishap that's over may have left changes that no other step undoes.
fn Repair.restored(
  self,
  order: [UnitId],
  free: [UnitId],
  earlier: [List<UnitId>],
) -> List<UnitId>? {
  proved require @limits.know(order) and @limits.know(free)
  proved require every other in earlier { @limits.know(other) }
  claim never panics
  claim if result is some(found) { @limits.allow(found) }

  for other in earlier {
    if @is_safe(other) and @is_better(other, order) { return other }
  }

  published = @current_first(free)
  if @is_safe(published) and @is_better(published, order) { published } else { none }
}

// Returns an order of all the units that begins afresh from the published one, if there is one.
fn Repair.afresh(self, edit effort: Effort, order: [UnitId], free: [UnitId]) -> List<UnitId>? {
  proved require @limits.know(free)
  claim never panics
  claim if result is some(found) { @limits.allow(found) }

  if order.size >= free.size { return none }
  (current, others) = @runs(@current_first(free))
  shuffle.find(edit effort, @limits, current, others)
}

// Returns the order with a club back in its published order, if it needn't differ any more.
fn Repair.with_own_order(self, order: [UnitId]) -> List<UnitId>? {
  proved require @limits.know(order)
  claim never panics
  claim if result is some(found) { @limits.allow(found) }

  var runs = @by_club(order)
  for at in 0..runs.size {
    if runs[at].is_sorted() { continue }
    published = runs[at].sorted()
    changed = replace(edit runs[at], published)
    found = runs.flat_map(run => run)
    if @is_safe(found) { return found }
    runs[at] = changed
  }

  none
}

// Returns the order with the closing float in it, and without the last few units that it has to be
// kept from. That may be units of a club that has set off, so it's only done when nothing else
// helps.
fn Repair.with_closing_float(self, edit effort: Effort, order: [UnitId]) -> List<UnitId>? {
  proved require @limits.know(order)
  claim never panics
  claim if result is some(found) { @limits.allow(found) }

  closing = @gate.closing()
  if order.has(closing) or @gate.stages[closing] is not :waiting { return none }

  // A vehicle that's left out would block any spacers behind it, so that's tried last.
  rivals = order.filter(id => clash(@gate.kinds[id], @gate.kinds[closing])).reversed()
  blocking = rivals.filter(id => @blocks_spacer(id))
  var rest = copy order, draft = Draft(@limits)
  for rival in rivals.filter(id => not blocking.has(id)) + blocking {
    invariant @limits.know(rest)

    rest.retain(id => id != rival)
    draft.cut_to(0)
    for id in rest { _ = draft.place([id]) }
    closed = draft.order[..] + [closing]
    if draft.place([closing]) { return closed }
    if effort.is_spent() { continue }
    (current, others) = @runs(closed)
    if shuffle.find(edit effort, @limits, current, others) is some(found) { return found }
  }

  none
}
