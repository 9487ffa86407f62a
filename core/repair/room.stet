// Keeps room for the units that are held. There's always a full order, in which they have places
// too, and a club only sets off once a full order has been found that begins with it. So however
// often a search gives up, there's a way for everybody to go when they've come.

part of repair

// Begins from the `first_come` order, which has as many of the `free` units as fit, and makes it
// leave room for the held ones. First it settles who has a place, and then who goes next.
fn Repair.keep_room(
  self,
  edit effort: Effort,
  all_came: Repair,
  first_come: [UnitId],
  holds: Map<UnitId, Reason>,
  free: [UnitId],
  previous: Lineup,
) -> Proposal {
  proved require all_came.gate.kinds == @gate.kinds
  proved require @limits.know(first_come) and @limits.know(free)
  claim never panics
  claim result.is_known(@limits)

  room = Room(edit effort, self, all_came, first_come, free, previous)
  var order = room.fitted(edit effort, first_come, previous.base)
  var turn = @turn(edit effort, all_came, order, room.full, holds)
  if room.refilled(edit effort, order, turn) is some(longer) {
    order = longer
    turn = @turn(edit effort, all_came, order, turn.full, holds)
  }

  Proposal { order, turn, displaced: room.displaced(first_come, order) }
}

// Who would have a place if all the held units came.
type Room {
  // The parade as it stands, and as it would then.
  now: read Repair,
  all_came: read Repair,
  free: [UnitId],
  full: List<UnitId>,
  // The unexcused units that are only in the full order because others gave way to them.
  claimants: List<UnitId>,
}
  claim @all_came.gate.kinds == @now.gate.kinds
  claim @now.limits.know(@free) and @now.limits.know(@full)

fn Room.new(
  edit effort: Effort,
  now: Repair,
  all_came: Repair,
  first_come: [UnitId],
  free: [UnitId],
  previous: Lineup,
) -> Room {
  proved require all_came.gate.kinds == now.gate.kinds
  proved require now.limits.know(first_come) and now.limits.know(free)
  claim never panics
  claim identical(result.now, now)

  with_held = all_came.full_order(edit effort, first_come, previous.full)
  full = all_came.by_precedence(edit effort, with_held, all_came.coming(first_come), previous)
  claimants = full.filter(id => now.is_awaited[id] and not with_held.has(id))
  Room { now, all_came, free, full, claimants }
}

// Returns the order without those who have no place in the full one. Even if everybody came, they
// would have to give way, to a claimant or to the closing float.
fn Room.fitted(self, edit effort: Effort, order: [UnitId], previous: [UnitId]) -> List<UnitId> {
  proved require @now.limits.know(order)
  claim never panics
  claim @now.limits.know(result)

  if only(order, @full).size == order.size { return order }
  var units = @without_losers(order)

  // A club doesn't give up its `previous` places to wait for a unit that has been turned away.
  if not @claimants.is_empty() { units = only(@free, units + only(previous, @full)) }
  @now.improved(edit effort, order, units, awaits_news: true)
}

// Returns an order with more units in it, if the club that's being called has lost the turn. Any
// order had to begin with that club, and more may fit now that it needn't.
fn Room.refilled(self, edit effort: Effort, order: [UnitId], turn: Turn) -> List<UnitId>? {
  proved require @now.limits.know(order)
  claim never panics
  claim if result is some(found) { @now.limits.know(found) }

  if not @now.begins_with_current(order) or @now.begins_with_current(turn.order) { return none }
  units = only(@free, @without_losers(order) + order)
  any_club_first = Repair { ..@now, current_club: none }
  longer = any_club_first.improved(edit effort, turn.with_kept_back, units, awaits_news: true)
  if longer.size > order.size and @now.is_better(longer, order) { longer } else { none }
}

// Returns the free units apart from those that have no place even in the full order. Their clubs
// wait with them, since no club is split while there may be news. That's unless they have set off,
// or are parked on both sides of another, which no news would mend.
fn Room.without_losers(self, order: [UnitId]) -> List<UnitId> {
  claim never panics
  claim @now.limits.know(result)

  losers = @all_came.coming(order).filter(id => not @full.has(id))
  clubs = Set.of(losers.filter(id => @now.is_awaited[id]).map(id => @now.roll.clubs[id]))
    .filter(club => not @all_came.clubs_ahead(Set(), club).has(club))

  @free.filter(id => {
    club = @now.roll.clubs[id]
    waits = clubs.has(club) and club != @now.current_club and id != @now.gate.closing()
    not losers.has(id) and not waits
  })
}

// Some units that would have had places, and the claimant that they gave way to.
data Displaced { units: List<UnitId>, claimant: UnitId }

// Returns who has been taken out of the first-come order, if that's for a claimant that can't go
// yet.
fn Room.displaced(self, first_come: [UnitId], order: [UnitId]) -> Displaced? {
  claim never panics

  claimant = try @claimants.first_where(id => not first_come.has(id) and not order.has(id))
  Displaced { units: first_come.filter(id => not order.has(id)), claimant }
}

// Returns an order with as many of the held units as there's room for. Everybody in `order` keeps
// a place, as they would if the others came, unless that leaves none for the closing float.
fn Repair.full_order(
  self,
  edit effort: Effort,
  order: [UnitId],
  previous: [UnitId],
) -> List<UnitId> {
  proved require @limits.know(order)
  claim never panics
  claim @limits.allow(result)

  coming = @coming(order)
  kept = @current_first(only(previous, coming))
  full = if @is_complete(kept, coming) and @is_safe(kept) {
    kept
  } else {
    @improved(edit effort, kept, coming, awaits_news: false)
  }

  placed = Set.of(order)
  runs = full.chunks_by(id => @roll.clubs[id]).count(run => run.any(id => placed.has(id)))
  if Set.of(full).has_all(placed) and runs <= order.chunks_by(id => @roll.clubs[id]).size {
    return full
  }

  @improved(edit effort, order, coming, awaits_news: false)
}

// Returns the order that a lineup would be repaired to if all the held units came. The units that
// `had_places` try for one again, even if they're excused.
pub fn Repair.foreseen(
  self,
  edit effort: Effort,
  lineup: Lineup,
  had_places: [UnitId],
) -> List<UnitId> {
  claim never panics

  @if_all_came(all_came => {
    coming = all_came.coming(had_places + lineup.base)
    earlier = [only(lineup.full, coming)]
    all_came.improved(edit effort, lineup.base, coming, awaits_news: false, earlier)
  })
}

// Does some work on the parade as it would be if all the held units came. That supposes that the
// wrecks have been towed away, and that nobody is parked behind the closing float.
fn Repair.if_all_came<T: Owned>(self, work: fn(Repair) -> T) -> T {
  gate = with_streets_clear(@gate)
  work(Repair { ..self, gate, limits: Limits.after_calls(gate) })
}

fn with_streets_clear(take gate: Gate) -> Gate {
  claim result.kinds == (old gate).kinds
  claim never panics

  parked = gate.streets.flat_map(street => street)
  for id in parked.filter(id => id == gate.closing() or gate.stages[id] is :withdrawn) {
    gate.clear(id)
  }

  gate
}
