// Keeps room for the units that are held. There's always a full order, in which they have places
// too, and a club only sets off once a full order has been found that begins with it. So however
// often a search gives up, there's a way for everybody to go when they've come.

part of repair

// Returns the gate as it would be if the wrecks had been towed away, and nobody were parked behind
// the closing float.
fn with_streets_clear(take gate: Gate) -> Gate {
  claim result.kinds == (old gate).kinds
  claim never panics

  parked = gate.streets.flat_map(street => street)
  for id in parked.filter(id => id == gate.closing() or gate.stages[id] is :withdrawn) {
    gate.clear(id)
  }

  gate
}

// Takes out of the order those who would have no place if all the held units came, and returns who
// goes next. Those that give way to a held unit are added to the holds.
fn Repair.keep_room(
  self,
  edit effort: Effort,
  edit order: List<UnitId>,
  edit holds: Map<UnitId, Reason>,
  free: [UnitId],
  previous: Lineup,
) -> Turn {
  proved require @limits.know(order) and @limits.know(free)
  claim never panics
  claim @limits.know(order) and @limits.know(result.order)

  gate = with_streets_clear(@gate)
  all_came = Repair { ..self, gate, limits: Limits.after_calls(gate) }
  first_come = all_came.full_order(edit effort, order, previous.full)
  full = all_came.by_precedence(edit effort, first_come, all_came.coming(order), previous)
  saved = full.filter(id => @roll[id].is_awaited and not first_come.has(id))
  offered = copy order

  // Even if everybody came, somebody would have to give way, to those or to the closing float.
  if only(order, full).size < order.size {
    var staying = all_came.staying(free, order, full)

    // A club doesn't give up its places to wait for a unit that has been turned away.
    if not saved.is_empty() { staying = only(free, staying + only(previous.base, full)) }
    order = @improved(edit effort, order, staying, awaits_news: true)
  }

  var turn = @turn(edit effort, all_came, order, full, holds)

  // If the club that's being called can't go on, more may fit than when it had to be first.
  if @begins_with_current(order) and not @begins_with_current(turn.order) {
    staying = only(free, all_came.staying(free, order, full) + order)
    longer = Repair { ..self, current_club: none }.improved(
      edit effort,
      turn.with_kept_back,
      staying,
      awaits_news: true,
    )
    if longer.size > order.size and @is_better(longer, order) {
      order = longer
      turn = @turn(edit effort, all_came, order, turn.full, holds)
    }
  }

  if saved.first_where(id => not offered.has(id) and not order.has(id)) is some(owner) {
    for id in offered {
      if not order.has(id) and not holds.has(id) { holds[id] = :kept_for(owner) }
    }
  }

  turn
}

// Returns an order with as many of the held units as there's room for. Everybody in `order` keeps
// a place, as they would if the others came, unless that leaves none for the closing float.
fn Repair.full_order(
  self,
  edit effort: Effort,
  order: [UnitId],
  previous: [UnitId],
) -> List<UnitId> {
  proved require @limits.know(order)
  claim never panics
  claim @limits.allow(result)

  coming = @coming(order)
  kept = @current_first(only(previous, coming))
  full = if @is_complete(kept, coming) and @is_safe(kept) {
    kept
  } else {
    @improved(edit effort, kept, coming, awaits_news: false)
  }

  placed = Set.of(order)
  runs = full.chunks_by(id => @roll[id].club).count(run => run.any(id => placed.has(id)))
  if Set.of(full).has_all(placed) and runs <= order.chunks_by(id => @roll[id].club).size {
    return full
  }

  @improved(edit effort, order, coming, awaits_news: false)
}

// Returns the `free` units apart from those that have no place even in the full order. Their clubs
// wait with them, since no club is split while there may be news. That's unless they have set off,
// or are parked on both sides of another, which no news would mend.
fn Repair.staying(self, free: [UnitId], order: [UnitId], full: [UnitId]) -> List<UnitId> {
  proved require @limits.know(free)
  claim never panics
  claim @limits.know(result)

  lost = @coming(order).filter(id => not full.has(id))
  clubs = Set.of(lost.filter(id => @roll[id].is_awaited).map(id => @roll[id].club))
    .filter(club => not @clubs_ahead(Set(), club).has(club))

  free.filter(id => {
    club = @roll[id].club
    waits = clubs.has(club) and club != @current_club and id != @gate.closing()
    not lost.has(id) and not waits
  })
}
