// The parade as the society published it.

pub table Kind | is_vehicle: Bool | has_horses: Bool | has_band: Bool {
  walkers      | false            | false            | false
  band         | false            | false            | true
  riders       | false            | true             | false
  float        | true             | false            | false
  music_float  | true             | false            | true
  carriage     | true             | true             | false
}

// Whether a unit may go beside both horses and bands.
pub fn Kind.is_spacer(self) -> Bool { not @has_horses and not @has_band }

// A unit's position in the plan, counted from 0.
pub type UnitId = Size

pub data Unit {
  kind: Kind,
  // Units with the same club march together. Leave it empty for a unit that has none.
  club: Text = "",
  // The side street that a vehicle is parked in. It's ignored for other units.
  street: Text = "",
}

// The counts are plain Ints, so that `check` can say which one is out of range.
pub data Plan {
  // The running order, which ends with the closing float. The vehicles in each street are parked in
  // this order too.
  units: List<Unit>,
  streets: List<Text>,
  // How many units have to be between horses and a band.
  horse_gap: Int,
  // How many units may be on their way to the start at once.
  max_moving: Int,
  // How many units are told to stand by.
  stand_by: Int,
  // Nobody is called while this many are on the route or moving. 0 means that there's no limit.
  max_on_route: Int = 0,
}

// A plan's counts, by their names in Go.
pub table Count | field: Str   | least: Int {
  horse_gap     | "HorseGap"   | 0
  max_moving    | "MaxMoving"  | 1
  stand_by      | "StandBy"    | 0
  max_on_route  | "MaxOnRoute" | 0
}

pub type PlanError =
  | no_closing_float
  | nobody_may_move
  | out_of_range(Count)
  | repeated_street(Text)
  | unknown_street(UnitId)
  | club_apart(UnitId)
  | too_close(UnitId, UnitId)

PlanError is Shown {
  fn text(self) -> Text {
    match self {
      :no_closing_float => "the last unit has to be a vehicle, the closing float"
      :nobody_may_move => "at least one unit has to be allowed to move at a time"
      :out_of_range(count) => "{count.field} has to be from {count.least} to {Size.largest()}"
      :repeated_street(name) => "the street {name} is listed twice"
      :unknown_street(id) => "unit {id} isn't parked in one of the plan's streets"
      :club_apart(id) => "unit {id} is apart from the rest of its club"
      :too_close(a, b) => "units {a} and {b} put horses too close to a band"
    }
  }
}

// Whether two units have to be kept apart.
pub fn clash(a: Kind, b: Kind) -> Bool {
  claim result
    == ((a is :riders | :carriage and b is :band | :music_float)
      or (a is :band | :music_float and b is :riders | :carriage))

  (a.has_horses and b.has_band) or (a.has_band and b.has_horses)
}

// Refuses a plan that would break a rule even if everybody came on time.
pub fn Plan.check(self) fails PlanError {
  claim if succeeds {
    @units.size > 0 and every at, name in @streets { not @streets[..at].has(name) }
  }

  claim if succeeds { @has_valid_counts() }

  closing = @units.last() else fail :no_closing_float
  if not closing.kind.is_vehicle { fail :no_closing_float }
  if @max_moving == 0 { fail :nobody_may_move }
  check_range(:horse_gap, @horse_gap)
  check_range(:max_moving, @max_moving)
  check_range(:stand_by, @stand_by)
  check_range(:max_on_route, @max_on_route)

  for at, name in @streets {
    if @streets[..at].has(name) { fail :repeated_street(name) }
  }

  clubs = @clubs()
  for id, unit in @units {
    if unit.kind.is_vehicle and not @streets.has(unit.street) { fail :unknown_street(id) }
    if clubs[id] != id and clubs[id] != clubs[id - 1] { fail :club_apart(id) }
    for ahead in max(id - @horse_gap, 0)..id {
      if clash(@units[ahead].kind, unit.kind) { fail :too_close(ahead, id) }
    }
  }
}

fn check_range(count: Count, value: Int) fails PlanError {
  if not count.least <= value <= Size.largest() { fail :out_of_range(count) }
}

pub spec fn Plan.has_valid_counts(self) -> Bool {
  0 <= @horse_gap <= 1 << 56
    and 1 <= @max_moving <= 1 << 56
    and 0 <= @stand_by <= 1 << 56
    and 0 <= @max_on_route <= 1 << 56
}

// Returns each unit's club, as the id of the club's first unit. A unit with no club is its own.
pub fn Plan.clubs(self) -> List<UnitId> {
  claim result.size == @units.size
  claim every id, club in result { club <= id }

  var leaders = Map<Text, UnitId>(), clubs = List<UnitId>()
  for id, unit in @units {
    clubs.push(if unit.club.is_empty() { id } else { leaders.get_or_insert(unit.club, id) })
  }

  clubs
}

// Returns the vehicles in each street, beginning at the way out.
pub fn Plan.parking(self) -> List<List<UnitId>> {
  claim @is_parked_as(result)

  @streets.map(name => @parked_in(name))
}

// Whether each street has just the vehicles that the plan puts there, in running order.
pub spec fn Plan.is_parked_as(self, streets: [List<UnitId>]) -> Bool {
  streets.size == @streets.size and every at, name in @streets { @is_street(name, streets[at]) }
}

spec fn Plan.is_street(self, name: Str, vehicles: [UnitId]) -> Bool {
  (every id in vehicles { id < @units.size })
    and (every id, unit in @units {
      vehicles.has(id) == (unit.kind.is_vehicle and unit.street == name)
    })
    and (every place in 1..vehicles.size { vehicles[place - 1] < vehicles[place] })
}

fn Plan.parked_in(self, street: Str) -> List<UnitId> {
  claim @is_street(street, result)

  var vehicles = List<UnitId>()
  for id, unit in @units {
    if unit.kind.is_vehicle and unit.street == street { vehicles.push(id) }
  }

  vehicles
}
