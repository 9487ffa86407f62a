// Decides who gives way when there isn't a place for everybody. A repair hands out places to
// whoever is free, and this takes one back if it belongs to a unit that has the better claim.

part of repair

// Returns the full order with any places given back. The best claim is that of a unit which had
// room in the previous full order and isn't late itself, and the worst is an excused unit's.
fn Repair.by_precedence(
  self,
  edit effort: Effort,
  full: [UnitId],
  coming: [UnitId],
  previous: Lineup,
) -> List<UnitId> {
  proved require @limits.allow(full) and @limits.know(coming)
  claim never panics
  claim @limits.allow(result)

  if full.size >= coming.size { return full }
  closing = @gate.closing()
  awaited = coming.filter(id => @is_awaited[id] or id == closing)
  had_room = if coming.any(id => @is_late(id)) { previous.full } else { previous.promised }
  promised = awaited.filter(id => id == closing or (had_room.has(id) and not @is_late(id)))

  // The previous one may have had room for more, behind any units that have stopped on their way.
  stalled = coming.filter(id => @gate.released[id] and not previous.full.has(id))
  kept = stalled + only(previous.full, coming)
  var best = copy full
  if only(promised, kept).size > only(promised, full).size
      and @is_better(kept, full)
      and @is_safe(kept) {
    best = @improved(edit effort, kept, coming, awaits_news: false)
  }

  for favored in [promised, awaited] {
    if @favoring(edit effort, favored, best, coming, kept) is some(found) { best = found }
  }

  best
}

// Returns a full order that has more of the `favored` units and loses none of them, if leaving out
// other horses or bands makes room for that.
fn Repair.favoring(
  self,
  edit effort: Effort,
  favored: [UnitId],
  full: [UnitId],
  coming: [UnitId],
  previous: [UnitId],
) -> List<UnitId>? {
  proved require @limits.know(coming)
  claim never panics
  claim if result is some(found) { @limits.allow(found) }

  placed = only(favored, full)
  needed = @needed_for(Set.of(favored), coming)
  if placed.size == favored.size or only(full, needed).size == full.size { return none }

  for start in [previous, full] {
    order = @improved(edit effort, start, needed, awaits_news: false)
    if only(placed, order).size == placed.size and only(favored, order).size > placed.size {
      return @improved(edit effort, order, coming, awaits_news: false)
    }
  }

  none
}

// Returns the units that have room in the full order. While only wrecks hold anybody up, those
// that are `still_held` keep their claims too, and whoever is free first has the place.
pub fn Repair.promised(self, full: [UnitId], still_held: [UnitId]) -> List<UnitId> {
  claim never panics

  if @gate.units_at(:waiting).any(id => @is_late(id)) { return full }
  full + still_held.filter(id => not full.has(id))
}
