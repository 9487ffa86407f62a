// A short way to write a plan in a test.

import ./plan { Kind, Plan, Unit }

table kind_of(letter: u8) -> Kind? {
  'W'  => some(:walkers)
  'B'  => some(:band)
  'R'  => some(:riders)
  'F'  => some(:float)
  'M'  => some(:music_float)
  'C'  => some(:carriage)
  else => none
}

// Each word is a club, and each letter is a unit, by the initial of its kind. A digit after a
// vehicle is its street, which is otherwise street 0. So "WF1 F" is a club of walkers with a float
// in street 1, and then the closing float.
pub fn sketch(text: Str, horse_gap: Size = 1, max_moving: Size = 1, stand_by: Size = 0) -> Plan {
  var units = List<Unit>()
  for club, word in text.words().list() {
    for letter in word.bytes {
      if kind_of(letter) is some(kind) {
        units.push(Unit { kind, club: "club {club}", street: "0" })
      } else {
        units[units.size - 1].street = "{Char(letter)}"
      }
    }
  }

  Plan { units, streets: ["0", "1", "2"], horse_gap, max_moving, stand_by }
}
