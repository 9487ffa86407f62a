// Answers questions about who is in whose way. `placed` is the units that have a place in an order,
// and so will leave their streets.

part of repair

fn Repair.ahead_of(self, id: UnitId) -> [UnitId] {
  claim never panics
  claim @limits.know(result)

  for street in @gate.streets {
    place = street.find(id) else continue
    return street[..place]
  }

  []
}

// Returns the vehicles that are behind this unit in its street and are still to be called.
fn Repair.behind(self, id: UnitId) -> List<UnitId> {
  claim never panics
  claim @limits.know(result)

  for street in @gate.streets {
    place = street.find(id) else continue
    return street[place + 1..].filter(other => @gate.stages[other] is :waiting)
  }

  []
}

fn Repair.stays(self, placed: Set<UnitId>, vehicle: UnitId) -> Bool {
  @gate.stages[vehicle] is not :moving and not placed.has(vehicle)
}

// Returns the vehicles that are ahead of this unit in its street and have no place in the order.
fn Repair.blockers(self, placed: Set<UnitId>, id: UnitId) -> List<UnitId> {
  @ahead_of(id).filter(other => @stays(placed, other))
}

fn Repair.blocks_spacer(self, id: UnitId) -> Bool {
  claim never panics

  @behind(id).any(other => @gate.kinds[other].is_spacer())
}

fn Repair.is_behind_other_club(self, placed: Set<UnitId>, id: UnitId) -> Bool {
  @ahead_of(id).any(other => @roll.clubs[other] != @roll.clubs[id] and @stays(placed, other))
}

fn Repair.is_ahead_of_other_club(self, id: UnitId) -> Bool {
  proved require id < @gate.kinds.size
  claim never panics

  @behind(id).any(other => @roll.clubs[other] != @roll.clubs[id])
}

// Returns a vehicle that the club has to wait for, because another club's is in its way.
fn Repair.awaited_by(self, placed: Set<UnitId>, club: UnitId) -> UnitId? {
  claim never panics

  var awaited = List<UnitId>()
  for street in @gate.streets {
    place = street.find_where(id => @roll.clubs[id] != club and @stays(placed, id)) else continue
    for id in street[place..] {
      is_left_out = @roll.clubs[id] == club and @gate.stages[id] is :waiting and not placed.has(id)
      if is_left_out and @is_awaited[id] { awaited.push(id) }
    }
  }

  awaited.min()
}

// Whether the unit's club goes without it, because it's excused and can't get out of its street.
fn Repair.is_left_behind(self, placed: Set<UnitId>, id: UnitId) -> Bool {
  not @is_awaited[id]
    and @is_behind_other_club(placed, id)
    and @awaited_by(placed, @roll.clubs[id]) is none
}

// Returns the clubs that have to leave before this one can, directly or through others.
fn Repair.clubs_ahead(self, placed: Set<UnitId>, club: UnitId) -> Set<UnitId> {
  claim never panics

  var ahead = Set<UnitId>(), to_visit: List<UnitId> = [club]
  while to_visit.pop() is some(behind) {
    for id in @left_out_of(placed, behind) {
      if behind == club and @is_left_behind(placed, id) { continue }
      for other in @blockers(placed, id).map(vehicle => @roll.clubs[vehicle]) {
        if other == behind or ahead.has(other) { continue }
        ahead.add(other)
        to_visit.push(other)
      }
    }
  }

  ahead
}

fn Repair.left_out_of(self, placed: Set<UnitId>, club: UnitId) -> List<UnitId> {
  @gate.units_at(:waiting).filter(id => @roll.clubs[id] == club and not placed.has(id))
}
