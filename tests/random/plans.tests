// Draws the plans for random parades.

import random
import ../../core/plan { Kind, Plan, Unit }
import ../../core/rulebook { are_too_close }
import ../../core/sketch { street_names }

pub fn pick<T: Copy + Owned>(edit rng: random.Rng, items: [T]) -> T { items[rng.below(items.size)] }

// Up to 14 units of every kind.
pub fn mixed_plan(edit rng: random.Rng, horse_gap: Size) -> Plan {
  size = 1 + rng.below(14)
  units = random_units(edit rng, :even, size, horse_gap, street_names)
  max_moving = 1 + rng.below(4)
  Plan { units, streets: street_names, horse_gap, max_moving, stand_by: rng.below(4) }
}

// Most units are floats, so that the streets decide the order.
pub fn parked_plan(edit rng: random.Rng, size: Size) -> Plan {
  horse_gap = rng.below(3)
  units = random_units(edit rng, :mostly_floats, size, horse_gap, street_names)
  Plan { units, streets: street_names, horse_gap, max_moving: 1, stand_by: 2 }
}

// Up to 8 units, with no spacer to spare.
pub fn tight_plan(edit rng: random.Rng) -> Plan {
  size = 4 + rng.below(5)
  horse_gap = 1 + rng.below(3) / 2
  streets = street_names[..2]
  units = random_units(edit rng, :horses_and_bands, size, horse_gap, streets)
  Plan { units, streets, horse_gap, max_moving: 1, stand_by: 2 }
}

// Horses or bands come in long rows, with no spacer to spare. A plain closing float follows them,
// and nobody is parked in the street "spare".
pub fn long_plan(edit rng: random.Rng, size: Size) -> Plan {
  horse_gap = 1 + rng.below(3)
  club_size = 1 + rng.below(3)
  var units = random_units(edit rng, :long_rows, size, horse_gap, street_names, club_size)
  units.push(Unit { kind: :float, club: "closing", street: "0" })
  streets = street_names + ["spare"]
  Plan { units, streets, horse_gap, max_moving: 1 + rng.below(3), stand_by: rng.below(4) }
}

// How the kinds of the units are drawn.
type Mix = even | mostly_floats | horses_and_bands | long_rows

// Returns units that keep the gap, in clubs of about `club_size`. The last one is a vehicle, unless
// they're in long rows.
fn random_units(
  edit rng: random.Rng,
  mix: Mix,
  size: Size,
  horse_gap: Size,
  streets: [Text],
  club_size: Size = 2,
) -> List<Unit> {
  var units = List<Unit>(), club = 0, is_row_of_horses = mix is :long_rows and rng.below(2) == 0
  while units.size < size {
    is_last = units.size == size - 1
    if mix is :long_rows and rng.below(20) == 0 { is_row_of_horses = not is_row_of_horses }
    var kind: Kind = match mix {
      :even => pick(edit rng, Kind.all)
      :mostly_floats if rng.below(3) > 0 or is_last => :float
      :mostly_floats => pick(edit rng, Kind.all)
      :horses_and_bands if is_last => pick(edit rng, [Kind.float, :float, :music_float, :carriage])
      :horses_and_bands =>
        pick(edit rng, [Kind.band, :riders, :band, :riders, :music_float, :carriage])
      :long_rows if is_row_of_horses => pick(edit rng, [Kind.riders, :riders, :carriage])
      :long_rows => pick(edit rng, [Kind.band, :band, :music_float])
    }

    if mix is :even and is_last and not kind.is_vehicle { continue }

    // A unit that would be too close is drawn again, or else a spacer takes its place.
    if units.last_items(horse_gap).any(unit => are_too_close(unit.kind, kind)) {
      kind = match mix {
        :even | :mostly_floats => continue
        :horses_and_bands => if not is_last and rng.below(3) > 0 { :walkers } else { :float }
        :long_rows => pick(edit rng, [Kind.walkers, :float])
      }
    }

    if rng.below(club_size) == 0 { club += 1 }
    units.push(Unit { kind, club: "{club}", street: pick(edit rng, streets) })
  }

  units
}
