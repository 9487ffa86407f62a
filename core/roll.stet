// What the radios have said about each unit.

import ./plan { Plan, UnitId }

// A unit is `expected` until there's news of it.
pub type Presence = expected | ready | missing | broken_down

pub data Entry {
  club: UnitId,
  presence: Presence = :expected,
  // Whether its club waits while it's held.
  is_awaited: Bool = true,
}

// Returns an entry for each unit of the plan.
pub fn of_plan(plan: Plan) -> List<Entry> { plan.clubs().map(club => Entry { club }) }
