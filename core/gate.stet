// Keeps track of where each unit is, and decides whether it's safe to call one. The safety rules
// are all here, so they hold whatever running order the rest of the library proposes.

import ./plan { Kind, Plan, UnitId, clash }

pub type Stage = waiting | moving | started | withdrawn

// Horses and a band that have too few units between them on the route.
pub data Pair { ahead: UnitId, behind: UnitId }

pub type Gate {
  // The last unit is the closing float.
  pub readonly kinds: List<Kind>,
  pub readonly horse_gap: Size,
  pub readonly max_moving: Size,
  // 0 means that there's no limit.
  pub readonly max_on_route: Size,
  pub readonly stages: List<Stage>,
  // Whether each unit has had its order to move off.
  pub readonly released: List<Bool>,
  // The units on their way to the start, in the order that they were called.
  pub readonly moving: List<UnitId> = [],
  // The units past the start, in the order that they crossed it.
  pub readonly started: List<UnitId> = [],
  // Those of them that are still in the parade, from the head back. Only they count in the gap.
  pub readonly route: List<UnitId> = [],
  pub readonly finished: List<UnitId> = [],
  pub readonly dropped_out: List<UnitId> = [],
  // The vehicles in each street, beginning at the way out. A withdrawn one stays until it's
  // cleared.
  pub readonly streets: List<List<UnitId>>,
  // Whether each vehicle has left for the start, and hasn't been towed or lined up since.
  pub readonly has_left: List<Bool>,
}
  claim @stages.size == @kinds.size and @released.size == @kinds.size and @kinds.size > 0
  claim @has_left.size == @kinds.size
  claim every id in @moving { id < @kinds.size and @stages[id] is :moving }
  claim every id in @started { id < @kinds.size and @stages[id] is :started }
  claim every id in @route { id < @kinds.size and @stages[id] is :started }
  claim every id in @finished { id < @kinds.size and @stages[id] is :started }
  claim every id in @dropped_out { id < @kinds.size and @stages[id] is :started }
  claim every street in @streets {
    every id in street { id < @kinds.size }
  }
  claim every id, stage in @stages {
    if stage is :moving { @moving.has(id) }
  }
  claim every id, stage in @stages {
    if stage is :started { @started.has(id) }
  }
  // Each unit that has started is on the route, has finished or has dropped out.
  claim every id in @started { @route.has(id) or @finished.has(id) or @dropped_out.has(id) }
  claim every id in @dropped_out { not @route.has(id) and not @finished.has(id) }
  claim every j, id in @route { not @route[..j].has(id) and not @finished.has(id) }
  // **Once.** Nobody crosses the start twice, or unreleased unless that's what was reported.
  claim every j, id in @started { not @started[..j].has(id) }
  claim every id, stage in @stages {
    if stage is :moving { @released[id] }
  }
  claim every pub method except [cross_anyway] {
    every id in @started { @released[id] or (old @started).has(id) }
  }
  // No vehicle stands in two places.
  claim every street in @streets {
    every place, id in street { not street[..place].has(id) }
  }
  claim every at, street in @streets {
    every other in 0..at {
      every id in street { not @streets[other].has(id) }
    }
  }
  claim every street in @streets {
    every id in street { not @has_left[id] }
  }
  // **Way out.** No vehicle stands ahead of one that's been called.
  claim every street in @streets {
    every place in 1..street.size { not @moving.has(street[place]) }
  }
  // **Horses.** Only a mishap on the route breaks the gap, or makes a standing call unsafe.
  claim every pub method except [cross_anyway, drop_out, rejoin] {
    if (old self).has_safe_calls() { @has_safe_calls() }
  }
  claim every pub method except [cross_anyway, drop_out, rejoin] {
    if (old self).has_safe_calls() and (old self).has_safe_route() { @has_safe_route() }
  }
  claim every a in @moving {
    every b in @moving {
      if clash(@kinds[a], @kinds[b]) { @horse_gap == 0 }
    }
  }
  // **Closing float.** It moves only when everyone else is gone, and nobody follows it.
  claim if @stages[@kinds.size - 1] is :moving | :started {
    every id in 0..@kinds.size - 1 { @stages[id] is :started | :withdrawn }
  }
  claim every i, id in @started {
    if id == @kinds.size - 1 { i == @started.size - 1 }
  }
  claim every i, id in @route {
    if id == @kinds.size - 1 { i == @route.size - 1 }
  }
  // **Pace.**
  claim @moving.size <= @max_moving
  // Nothing that has happened is ever undone, apart from a withdrawal.
  claim every pub method {
    @kinds == old @kinds
      and @horse_gap == old @horse_gap
      and @max_moving == old @max_moving
      and @max_on_route == old @max_on_route
  }
  claim every pub method except [call] { @released == old @released }
  claim every pub method except [cross_start, cross_anyway] { @started == old @started }
  claim every pub method except [cross_start, cross_anyway, finish, drop_out, rejoin] {
    @route == old @route
  }
  claim every pub method except [finish] { @finished == old @finished }
  claim every pub method except [drop_out, rejoin] { @dropped_out == old @dropped_out }
  claim every pub method except [clear] {
    every id, has_left in @has_left {
      if has_left { (old @has_left)[id] }
    }
  }
  claim every pub method except [reinstate, cross_anyway] {
    every id, stage in old @stages {
      if stage is :started | :withdrawn { @stages[id] == stage }
    }
  }

// Whether these places on the route have horses and a band, with too few units between them.
pub spec fn Gate.is_too_close(self, i: Int, j: Int) -> Bool {
  0 <= i < j < @route.size
    and clash(@kinds[@route[i]], @kinds[@route[j]])
    and j - i - 1 < @horse_gap
}

pub spec fn Gate.has_safe_route(self) -> Bool {
  every j in 0..@route.size {
    every i in 0..j { not @is_too_close(i, j) }
  }
}

// Whether the unit would be far enough from everybody on the route if it crossed next.
pub spec fn Gate.could_cross(self, id: UnitId) -> Bool {
  id < @kinds.size and every i, ahead in @route {
    if clash(@kinds[ahead], @kinds[id]) { @route.size - i > @horse_gap }
  }
}

pub spec fn Gate.has_safe_calls(self) -> Bool {
  every id in @moving { @could_cross(id) }
}

// Whether these are just the pairs that are too close, in the order of their places.
pub spec fn Gate.are_warnings(self, pairs: [Pair]) -> Bool {
  @are_warnings_before(pairs, @route.size, 0)
}

// The same for the pairs that come before the one at these places.
spec fn Gate.are_warnings_before(self, pairs: [Pair], end_i: Int, end_j: Int) -> Bool {
  (every pair in pairs {
    @is_too_close(@place(pair.ahead), @place(pair.behind))
      and is_before(@place(pair.ahead), @place(pair.behind), end_i, end_j)
  })
    and (every j, behind in @route {
      every i, ahead in @route {
        if @is_too_close(i, j) and is_before(i, j, end_i, end_j) {
          pairs.has(Pair { ahead, behind })
        }
      }
    })
    and every at in 1..pairs.size { @is_before(pairs[at - 1], pairs[at]) }
}

spec fn is_before(i: Int, j: Int, other_i: Int, other_j: Int) -> Bool {
  i < other_i or (i == other_i and j < other_j)
}

spec fn Gate.is_before(self, a: Pair, b: Pair) -> Bool {
  is_before(@place(a.ahead), @place(a.behind), @place(b.ahead), @place(b.behind))
}

spec fn Gate.place(self, id: UnitId) -> Int { @route.find(id) else -1 }

pub fn Gate.new(plan: Plan) -> Gate {
  proved require every at, name in plan.streets { not plan.streets[..at].has(name) }
  proved require plan.has_valid_counts()
  require plan.units.size > 0
  claim result.kinds == plan.units.map(unit => unit.kind)
  claim result.horse_gap == plan.horse_gap and result.max_moving == plan.max_moving
  claim result.max_on_route == plan.max_on_route
  claim plan.is_parked_as(result.streets)
  claim every id, stage in result.stages { stage is :waiting and not result.released[id] }
  claim every has_left in result.has_left { not has_left }
  claim result.route == [] and result.moving == []

  Gate {
    kinds: plan.units.map(unit => unit.kind),
    horse_gap: plan.horse_gap,
    max_moving: plan.max_moving,
    max_on_route: plan.max_on_route,
    stages: List.filled(plan.units.size, Stage.waiting),
    released: List.filled(plan.units.size, false),
    streets: plan.parking(),
    has_left: List.filled(plan.units.size, false),
  }
}

pub fn Gate.closing(self) -> UnitId { @kinds.size - 1 }

pub fn Gate.has_room(self) -> Bool {
  @moving.size < @max_moving and (@max_on_route == 0 or @route.size + @moving.size < @max_on_route)
}

// Whether the unit has crossed the start or been withdrawn.
pub fn Gate.is_done(self, id: UnitId) -> Bool { @stages[id] is :started | :withdrawn }

pub fn Gate.units_at(self, stage: Stage) -> List<UnitId> {
  claim every id in result { id < @stages.size and @stages[id] == stage }
  claim every id in 0..@stages.size {
    if @stages[id] == stage { result.has(id) }
  }

  var ids = List<UnitId>()
  for id in 0..@stages.size {
    if @stages[id] == stage { ids.push(id) }
  }

  ids
}

// Returns the warnings.
pub fn Gate.too_close(self) -> List<Pair> {
  claim never panics
  claim @are_warnings(result)
  claim if @has_safe_route() { result.is_empty() }

  var pairs = List<Pair>()
  for i, ahead in @route {
    if @kinds[ahead].is_spacer() { continue }
    for j in i + 1..min(i + 1 + @horse_gap, @route.size) {
      invariant @are_warnings_before(pairs, i, j)

      behind = @route[j]
      if clash(@kinds[ahead], @kinds[behind]) { pairs.push(Pair { ahead, behind }) }
    }
  }

  pairs
}

// Whether this is a vehicle that's neither in a street nor on the way to the start, so nobody knows
// what's in its way.
pub fn Gate.is_unparked(self, id: UnitId) -> Bool {
  @kinds[id].is_vehicle and not @has_left[id] and not @streets.any(street => street.has(id))
}

// Whether this is a vehicle that `clear` would leave as it is.
pub fn Gate.is_cleared(self, id: UnitId) -> Bool {
  @kinds[id].is_vehicle
    and @has_left[id] == (@stages[id] is :moving)
    and not @streets.any(street => street.has(id))
}

// Whether another vehicle is parked behind this unit.
pub fn Gate.is_in_the_way(self, id: UnitId) -> Bool {
  @streets.any(street => street.has(id) and street.last() != id)
}

fn Gate.has_way_out(self, id: UnitId) -> Bool {
  claim result == every street in @streets {
    every place in 1..street.size { street[place] != id }
  }

  @streets.all(street => street.is_empty() or not street[1..].has(id))
}

// Only units on the route count toward the gap, since one that's moving may still break down or
// be overtaken.
fn Gate.keeps_gap(self, id: UnitId) -> Bool {
  proved require id < @kinds.size
  claim never panics

  if @horse_gap == 0 { return true }
  if @moving.any(other => clash(@kinds[other], @kinds[id])) { return false }
  @is_clear_of_route(id)
}

fn Gate.is_clear_of_route(self, id: UnitId) -> Bool {
  proved require id < @kinds.size
  claim never panics
  claim result == @could_cross(id)

  every i in max(@route.size - @horse_gap, 0)..@route.size {
    not clash(@kinds[@route[i]], @kinds[id])
  }
}

pub fn Gate.may_call(self, id: UnitId) -> Bool {
  @stages[id] is :waiting
    and @has_room()
    and not @is_unparked(id)
    and @has_way_out(id)
    and @keeps_gap(id)
    and not @is_too_soon(id)
}

// Whether this is the closing float, and somebody else has yet to cross or be withdrawn.
fn Gate.is_too_soon(self, id: UnitId) -> Bool {
  id == @closing() and not every other in 0..id { @is_done(other) }
}

// Whether the closing float is on its way or past the start, so that nobody else can go any more.
pub fn Gate.is_closed(self) -> Bool { @stages[@closing()] is :moving | :started }

// Sends a unit to the start.
pub fn Gate.call(edit self, id: UnitId) {
  proved require id < @kinds.size and @may_call(id)
  claim @moving == old @moving + [id] and @streets == old @streets
  claim every other, stage in old @stages {
    @stages[other] == if other == id { :moving } else { stage }
  }

  claim every other, was in old @released { @released[other] == (was or other == id) }

  @stages[id] = :moving
  @released[id] = true
  @moving.push(id)
}

// Records that a moving unit has crossed the start, and so has left its street.
pub fn Gate.cross_start(edit self, id: UnitId) {
  require id < @kinds.size and @stages[id] is :moving
  claim @started == old @started + [id] and @route == old @route + [id]
  claim @streets == (old @streets).map(street => street.filter(other => other != id))

  @join_route(id)
}

// Whether the closing float would still be last if this unit crossed now.
pub fn Gate.may_join(self, id: UnitId) -> Bool {
  @stages[@closing()] is not :started and not @is_too_soon(id)
}

// Records that a unit has crossed the start without a standing call, whatever was in its way, and
// even if it was withdrawn.
pub fn Gate.cross_anyway(edit self, id: UnitId) {
  proved require id < @kinds.size and @stages[id] is :waiting | :withdrawn and @may_join(id)
  claim @started == old @started + [id] and @route == old @route + [id]
  claim every other, stage in old @stages {
    @stages[other] == if other == id { :started } else { stage }
  }

  claim @streets == (old @streets).map(street => street.filter(other => other != id))

  @join_route(id)
}

fn Gate.join_route(edit self, id: UnitId) {
  proved require id < @kinds.size and @stages[id] is not :started and @may_join(id)

  @stages[id] = :started
  @moving.retain(other => other != id)
  @started.push(id)
  @route.push(id)
  @clear(id)
}

// Records that the units up to this place on the route have reached its end.
pub fn Gate.finish(edit self, place: Size) {
  require place < @route.size
  claim @finished == old @finished + (old @route)[..=place] and @route == (old @route)[place + 1..]
  claim @stages == old @stages and @moving == old @moving and @streets == old @streets

  @finished.extend(@route[..=place])
  @route.remove_range(0, place + 1)
}

// Records that the unit at this place has left the route, so that those behind it close up.
pub fn Gate.drop_out(edit self, place: Size) {
  require place < @route.size
  claim @dropped_out == old @dropped_out + [(old @route)[place]]
  claim @route == (old @route)[..place] + (old @route)[place + 1..]
  claim @stages == old @stages and @moving == old @moving and @streets == old @streets

  @dropped_out.push(@route.remove(place))
}

// Records that a unit is now directly behind another on the route.
pub fn Gate.rejoin(edit self, id: UnitId, ahead: UnitId) {
  proved require (@route.has(id) or @dropped_out.has(id)) and @route.has(ahead) and id != ahead
  proved require @keeps_closing_last(id, ahead)
  claim never panics
  claim @dropped_out == (old @dropped_out).filter(other => other != id)
  claim @route.filter(other => other != id) == (old @route).filter(other => other != id)
  claim any place in 1..@route.size { @route[place - 1] == ahead and @route[place] == id }
  claim @stages == old @stages and @moving == old @moving and @streets == old @streets

  @dropped_out.retain(other => other != id)
  @route.retain(other => other != id)
  place = @route.find(ahead) else panic("the unit ahead is on the route")
  prove every i, other in @route {
    if other == @closing() { i == @route.size - 1 }
  }

  prove if id == @closing() { place == @route.size - 1 }
  @route.insert(place + 1, id)
}

// Whether nobody would be behind the closing float if one unit were directly behind the other.
pub fn Gate.keeps_closing_last(self, id: UnitId, ahead: UnitId) -> Bool {
  ahead != @closing() and (id != @closing() or @route.last_where(other => other != id) == ahead)
}

// Takes a moving unit back into waiting. It's taken to be still in its street, unless it has left.
pub fn Gate.halt(edit self, id: UnitId) {
  require id < @kinds.size and @stages[id] is :moving
  claim @stages[id] is :waiting and @streets == old @streets

  @stages[id] = :waiting
  @moving.retain(other => other != id)
}

// Halts the moving units that would be too close if they crossed next, and returns them.
pub fn Gate.halt_unsafe(edit self) -> List<UnitId> {
  claim never panics
  claim result == (old @moving).filter(id => not (old self).could_cross(id))
  claim @moving == (old @moving).filter(id => not result.has(id)) and @has_safe_calls()
  claim @streets == old @streets and @has_left == old @has_left
  claim every id in result {
    id < @kinds.size and (old @stages)[id] is :moving and not @could_cross(id)
  }

  claim every id, stage in old @stages {
    @stages[id] == if result.has(id) { :waiting } else { stage }
  }

  halted = @moving.filter(id => not @is_clear_of_route(id))
  @moving.retain(id => not halted.has(id))
  for id in halted { @stages[id] = :waiting }
  halted
}

// Takes a unit out of the parade. A vehicle still blocks its street.
pub fn Gate.withdraw(edit self, id: UnitId) {
  require id < @kinds.size and @stages[id] is not :started
  claim @stages[id] is :withdrawn and @streets == old @streets

  @stages[id] = :withdrawn
  @moving.retain(other => other != id)
}

// Takes a withdrawn unit back into waiting. A vehicle stays wherever it is.
pub fn Gate.reinstate(edit self, id: UnitId) {
  proved require id < @kinds.size and @stages[id] is :withdrawn and not @is_closed()
  claim every other, stage in old @stages {
    @stages[other] == if other == id { :waiting } else { stage }
  }

  claim @moving == old @moving and @streets == old @streets and @has_left == old @has_left

  @stages[id] = :waiting
}

// Records that a vehicle isn't in any street. If its call stands, it has left for the start.
pub fn Gate.clear(edit self, id: UnitId) {
  require id < @kinds.size
  claim every other, has_left in @has_left {
    has_left == if other == id { @stages[id] is :moving } else { (old @has_left)[other] }
  }

  claim @stages == old @stages and @moving == old @moving
  claim @streets == (old @streets).map(street => street.filter(other => other != id))

  @streets = @streets.map(street => street.filter(other => other != id))
  @has_left[id] = @stages[id] is :moving
}

// Records which vehicles stand in a street, beginning at the way out.
pub fn Gate.line_up(edit self, street: Size, vehicles: [UnitId]) {
  require street < @streets.size
  proved require every place, id in vehicles { id < @kinds.size and not vehicles[..place].has(id) }
  proved require every place in 1..vehicles.size { not @moving.has(vehicles[place]) }
  claim @stages == old @stages and @moving == old @moving
  claim @streets.size == (old @streets).size and @streets[street] == vehicles
  claim every other, parked in old @streets {
    if other != street { @streets[other] == parked.filter(id => not vehicles.has(id)) }
  }

  @has_left = List.filled_by(@kinds.size, id => @has_left[id] and not vehicles.has(id))
  @streets = @streets.map(parked => parked.filter(id => not vehicles.has(id)))
  @streets[street] = vehicles
}
