// Keeps an order in which the held units have places too, for when they come.

part of repair

// Returns the gate as it would be if the wrecks had been towed away, and nobody were parked behind
// the closing float.
fn with_streets_clear(take gate: Gate) -> Gate {
  claim result.kinds == (old gate).kinds
  claim never panics

  parked = gate.streets.flat_map(street => street)
  for id in parked.filter(id => id == gate.closing() or gate.stages[id] is :withdrawn) {
    gate.clear(id)
  }

  gate
}

// Returns an order with as many of the held units as there's room for. Everybody in `order` keeps
// a place, as they would if the others came, unless that leaves none for the closing float.
fn Repair.full_order(
  self,
  edit effort: Effort,
  order: [UnitId],
  previous: [UnitId],
) -> List<UnitId> {
  proved require @limits.know(order)
  claim never panics
  claim @limits.allow(result)

  coming = @coming(order)
  kept = @current_first(only(previous, coming))
  full = @improved(edit effort, kept, coming, awaits_news: false)
  placed = Set.of(order)
  runs = full.chunks_by(id => @roll[id].club).count(run => run.any(id => placed.has(id)))
  if Set.of(full).has_all(placed) and runs <= order.chunks_by(id => @roll[id].club).size {
    return full
  }

  @improved(edit effort, order, coming, awaits_news: false)
}

// Returns the waiting units, apart from excused horses and bands that have no place. Those would
// only take up room, unless somebody else can't leave before them.
fn Repair.coming(self, order: [UnitId]) -> List<UnitId> {
  claim never panics
  claim @limits.know(result)

  placed = Set.of(order)
  waiting = @gate.units_at(:waiting)
  wanted =
    Set.of(waiting.filter(id => @roll[id].is_awaited or placed.has(id) or id == @gate.closing()))
  waiting.filter(id => {
    wanted.has(id) or @gate.kinds[id].is_spacer() or @behind(id).any(other => wanted.has(other))
  })
}
