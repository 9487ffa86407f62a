// A running order that's being tried out. It supposes that the moving units will cross the start in
// the order that they were called.

import ./gate { Gate }
import ./plan { Kind, UnitId, clash }

pub type Draft {
  kinds: [Kind],
  horse_gap: Size,
  // For each vehicle, the one that has to leave its street just before it.
  ahead: List<UnitId?>,
  is_placed: List<Bool>,
  line: List<UnitId> = [],
}

// Begins behind the units that have been called.
pub fn Draft.after_calls(gate: Gate) -> Draft {
  var draft = Draft.empty(gate, id => gate.stages[id] is not :moving)
  draft.line = gate.route + gate.moving
  draft
}

// Begins a parade that has no other units than these.
pub fn Draft.of_only(gate: Gate, units: [UnitId]) -> Draft {
  Draft.empty(gate, id => units.has(id))
}

fn Draft.empty(gate: Gate, is_in_the_way: fn(UnitId) -> Bool) -> Draft {
  var ahead = List<UnitId?>.filled(gate.kinds.size, none)
  for street in gate.streets {
    vehicles = street.filter(is_in_the_way)
    for place in 1..vehicles.size { ahead[vehicles[place]] = vehicles[place - 1] }
  }

  // The closing float keeps its place whatever is ahead of it, since that has to go first anyway.
  ahead[gate.closing()] = none

  is_placed = List.filled(gate.kinds.size, false)
  Draft { kinds: gate.kinds, horse_gap: gate.horse_gap, ahead, is_placed }
}

// Whether the closing float has been placed.
pub fn Draft.is_closed(self) -> Bool { @is_placed[@kinds.size - 1] }

fn Draft.fits(self, id: UnitId) -> Bool {
  if @is_closed() { return false }
  if @ahead[id] is some(vehicle) and not @is_placed[vehicle] { return false }
  not @line.last_items(@horse_gap).any(other => clash(@kinds[other], @kinds[id]))
}

// Adds all of the units in this order, or else none of them and returns false.
pub fn Draft.place(edit self, units: [UnitId]) -> Bool {
  for count, id in units {
    if not @fits(id) {
      @take_back(count)
      return false
    }

    @is_placed[id] = true
    @line.push(id)
  }

  true
}

// Removes the last `count` units that were placed.
pub fn Draft.take_back(edit self, count: Size) {
  for id in @line.last_items(count) { @is_placed[id] = false }
  @line.truncate(@line.size - count)
}

// How far back the nearest horses and the nearest band are, if they're within the gap. That's all
// that the order so far means for the units that follow.
pub data Tail { horses: Size?, band: Size? }

pub fn Draft.tail(self) -> Tail {
  near = @line.last_items(@horse_gap)
  Tail {
    horses: near.find_last_where(id => @kinds[id].has_horses).map(at => near.size - at),
    band: near.find_last_where(id => @kinds[id].has_band).map(at => near.size - at),
  }
}
