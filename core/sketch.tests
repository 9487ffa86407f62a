// A short way to write a plan in a test, and to list its units and clubs.

import ./plan { Kind, Plan, Unit, UnitId }

pub const street_names: List<Text> = ["0", "1", "2"]

table kind_of(letter: u8) -> Kind? {
  'W'  => some(:walkers)
  'B'  => some(:band)
  'R'  => some(:riders)
  'F'  => some(:float)
  'M'  => some(:music_float)
  'C'  => some(:carriage)
  else => none
}

// Each word is a club, and each letter is a unit, by the initial of its kind. A digit after a
// vehicle is its street, which is otherwise street 0. So "WF1 F" is a club of walkers with a float
// in street 1, and then the closing float.
pub fn sketch(text: Str, horse_gap: Size = 1, max_moving: Size = 1, stand_by: Size = 0) -> Plan {
  var units = List<Unit>()
  for club, word in text.words().list() {
    for letter in word.bytes {
      if kind_of(letter) is some(kind) {
        units.push(Unit { kind, club: "club {club}", street: "0" })
      } else {
        units[units.size - 1].street = "{Char(letter)}"
      }
    }
  }

  Plan { units, streets: street_names, horse_gap, max_moving, stand_by }
}

pub fn ids_of(plan: Plan) -> List<UnitId> { List.filled_by(plan.units.size, id => id) }

// Cuts a line of units wherever the club changes.
pub fn runs_of(plan: Plan, line: [UnitId]) -> List<List<UnitId>> {
  line.chunks_by(id => plan.units[id].club).map(run => copy run)
}

pub fn clubs_of(plan: Plan) -> List<List<UnitId>> { runs_of(plan, ids_of(plan)) }

// Returns the clubs that are in more than one run of the line.
pub fn split_clubs(plan: Plan, line: [UnitId]) -> List<Text> {
  clubs = runs_of(plan, line).map(run => plan.units[run[0]].club)
  clubs.filter(club => clubs.count(other => other == club) > 1)
}
