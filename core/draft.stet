// A running order that's being tried out. It supposes that the moving units will cross the start in
// the order that they were called.

import ./gate { Gate }
import ./plan { Kind, UnitId, clash }

// What an order has to keep to.
pub type Limits {
  pub readonly kinds: [Kind],
  pub readonly horse_gap: Size,
  // For each vehicle, the one that has to leave its street just before it.
  pub readonly ahead: List<UnitId?>,
  // The units that the order follows: those on the route, and then those that are moving.
  pub readonly preceding: List<UnitId>,
}
  claim @kinds.size > 0 and @ahead.size == @kinds.size
  claim every id in @preceding { id < @kinds.size }
  claim every vehicle in @ahead { (vehicle else 0) < @kinds.size }

// The limits behind the units that have been called.
pub fn Limits.after_calls(gate: Gate) -> Limits {
  claim result.kinds == gate.kinds

  ahead = vehicles_ahead(gate, id => gate.stages.get(id) != :moving)
  Limits {
    kinds: gate.kinds,
    horse_gap: gate.horse_gap,
    ahead,
    preceding: gate.route + gate.moving,
  }
}

// The limits in a parade that has no other units than these.
pub fn Limits.of_only(gate: Gate, units: [UnitId]) -> Limits {
  proved require every id in units { id < gate.kinds.size }
  claim result.kinds == gate.kinds

  // Somebody can go first: any unit that isn't parked, or else the first of them in its street.
  claim units.is_empty() or any id in units { result.allow([id]) }

  ahead = vehicles_ahead(gate, id => units.has(id))
  prove units.is_empty() or any id in units { ahead[id] is none } by {
    if units.first() is some(unit)
        and gate.streets.first_where(street => street.has(unit)) is some(street)
        and street.first_where(id => units.has(id)) is some(front) {
      prove ahead[front] is none
    }
  }

  Limits { kinds: gate.kinds, horse_gap: gate.horse_gap, ahead, preceding: [] }
}

fn vehicles_ahead(gate: Gate, is_in_the_way: fn(UnitId) -> Bool) -> List<UnitId?> {
  claim result.size == gate.kinds.size
  claim every vehicle in result { (vehicle else 0) < gate.kinds.size }
  claim every id, vehicle in result {
    if vehicle is some(other) {
      is_in_the_way(other) and any street in gate.streets {
        any place, behind in street { behind == id and street[..place].has(other) }
      }
    }
  }

  var ahead = List<UnitId?>.filled(gate.kinds.size, none)
  for street in gate.streets {
    vehicles = street.filter(is_in_the_way)
    for place in 1..vehicles.size { ahead[vehicles[place]] = vehicles[place - 1] }
  }

  // The closing float keeps its place whatever is ahead of it, since that has to go first anyway.
  ahead[gate.closing()] = none
  ahead
}

pub fn Limits.closing(self) -> UnitId { @kinds.size - 1 }

// Whether this vehicle is parked just behind or just ahead of one of the others.
pub fn Limits.is_queued(self, id: UnitId, others: [UnitId]) -> Bool {
  proved require id < @kinds.size and @know(others)
  claim never panics

  others.any(other => @ahead[id] == other or @ahead[other] == id)
}

// Whether each unit of the order may go behind those before it.
pub spec fn Limits.allow(self, order: [UnitId]) -> Bool {
  every at, id in order { @admit(order[..at], id) }
}

// Whether these are all units of the plan.
pub spec fn Limits.know(self, units: [UnitId]) -> Bool {
  every id in units { id < @kinds.size }
}

spec fn Limits.admit(self, before: [UnitId], id: UnitId) -> Bool {
  id < @kinds.size
    and not before.has(id)
    and not before.has(@kinds.size - 1)
    and (@ahead[id] is none or any other in before { @ahead[id] == other })
    and (every at, other in before { before.size - at > @horse_gap or not @clash(other, id) })
    and every at, other in @preceding {
      @preceding.size + before.size - at > @horse_gap or not @clash(other, id)
    }
}

spec fn Limits.clash(self, a: UnitId, b: UnitId) -> Bool {
  a < @kinds.size and b < @kinds.size and clash(@kinds[a], @kinds[b])
}

pub type Draft {
  pub readonly limits: read Limits,
  pub readonly order: List<UnitId> = [],
  is_placed: List<Bool>,
}
  claim @limits.allow(@order)
  claim @is_placed.size == @limits.kinds.size
  claim every id, is_placed in @is_placed { is_placed == @order.has(id) }
  claim every pub method { identical(@limits, old @limits) }

pub fn Draft.new(limits: Limits) -> Draft {
  claim identical(result.limits, limits) and result.order == []

  Draft { limits, is_placed: List.filled(limits.kinds.size, false) }
}

// Whether the closing float has been placed.
pub fn Draft.is_closed(self) -> Bool { @is_placed[@limits.kinds.size - 1] }

fn Draft.fits(self, id: UnitId) -> Bool {
  claim result == @limits.admit(@order, id)

  if @is_placed[id] or @is_closed() { return false }
  if @limits.ahead[id] is some(vehicle) and not @is_placed[vehicle] { return false }

  gap = @limits.horse_gap
  not @limits.has_clash(@order, gap, id)
    and not @limits.has_clash(@limits.preceding, max(gap - @order.size, 0), id)
}

// Whether a unit has to be kept from any of the last `count` in the line.
fn Limits.has_clash(self, line: [UnitId], count: Size, id: UnitId) -> Bool {
  claim result == any at, other in line { line.size - at <= count and @clash(other, id) }

  any at in max(line.size - count, 0)..line.size { clash(@kinds[line[at]], @kinds[id]) }
}

// Adds all of the units in this order, or else none of them and returns false.
pub fn Draft.place(edit self, units: [UnitId]) -> Bool {
  proved require @limits.know(units)
  claim never panics
  claim result == @limits.allow(old @order + units)
  claim @order == if result { old @order + units } else { old @order }

  size = @order.size
  for count, id in units {
    invariant @order == old @order + units[..count]

    if not @fits(id) {
      @cut_to(size)
      return false
    }

    @is_placed[id] = true
    @order.push(id)
  }

  true
}

// Keeps at most the first `size` units.
pub fn Draft.cut_to(edit self, size: Size) {
  claim never panics
  claim @order == (old @order)[..min(size, (old @order).size)]

  while @order.size > size and @order.pop() is some(id) { @is_placed[id] = false }
}

// How far back in the order the nearest horses and the nearest band are, if they're within the gap.
// That's all that the order of the same units means for those that follow.
pub data Tail { horses: Size?, band: Size? }

pub fn Draft.tail(self) -> Tail {
  claim never panics

  kinds = @limits.kinds
  near = @order.last_items(@limits.horse_gap)
  Tail {
    horses: near.find_last_where(id => kinds[id].has_horses).map(at => near.size - at),
    band: near.find_last_where(id => kinds[id].has_band).map(at => near.size - at),
  }
}
