// What has gone over the radio that the running order depends on, apart from what the gate knows.

import ./gate { Gate }
import ./plan { Plan, UnitId }

// A unit is `expected` until there's news of it.
pub type Presence = expected | ready | missing | broken_down

pub data Roll {
  // Each unit's club, as the id of the club's first unit.
  clubs: List<UnitId>,
  presence: List<Presence>,
  // The units that the marshals have excused, which is never taken back.
  excused: List<UnitId> = [],
  // Every call so far, oldest first, apart from those to units that went on to cross anyway.
  calls: List<UnitId> = [],
  // How many units at the head of the running order the last advice told to stand by.
  standing_by: Size = 0,
}

pub fn Roll.new(plan: Plan) -> Roll {
  Roll { clubs: plan.clubs(), presence: List.filled(plan.units.size, Presence.expected) }
}

// Whether the roll and the gate are about the same units.
pub spec fn Roll.matches(self, gate: Gate) -> Bool {
  @clubs.size == gate.kinds.size
    and @presence.size == gate.kinds.size
    and (every id in @excused { id < gate.kinds.size })
    and every id in @calls { id < gate.kinds.size }
}

// Returns the club that's being called. A call that was stopped or withdrawn doesn't count.
pub fn Roll.current_club(self, gate: Gate) -> UnitId? {
  proved require @matches(gate)
  claim never panics

  @calls.last_where(id => gate.stages[id] is :moving | :started).map(id => @clubs[id])
}
