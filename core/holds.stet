// Works out who can't go until the marshals have more news, and why.

import ./gate { Gate }
import ./plan { UnitId }
import ./roll { Roll }

// Why a unit has no place in the running order.
pub type Reason =
  | missing
  | broken_down
  // The vehicle has been cleared, and not yet lined up in a street again.
  | not_parked
  // This vehicle is ahead of it in its street, and isn't about to leave.
  | blocked_by(UnitId)
  // Its club is waiting for this unit.
  | waiting_for(UnitId)
  // No order was found that would keep horses and bands apart.
  | no_safe_place
  // If it went now, there'd be no safe place left for this held unit.
  | kept_for(UnitId)

pub data Hold { unit: UnitId, reason: Reason }

// Returns the reason for each unit that's held for news. `current_club` is the one that's being
// called, which goes on without its held units, since waiting would stop the parade.
pub fn find(
  gate: Gate,
  roll: Roll,
  is_awaited: [Bool],
  current_club: UnitId?,
) -> Map<UnitId, Reason> {
  proved require roll.clubs.size == gate.kinds.size and roll.presence.size == gate.kinds.size
  proved require is_awaited.size == gate.kinds.size
  claim never panics

  waiting = gate.units_at(:waiting)
  var holds = Map<UnitId, Reason>()
  for id in waiting {
    match roll.presence[id] {
      :missing => holds[id] = :missing
      :broken_down => holds[id] = :broken_down
      :expected | :ready if gate.is_unparked(id) => holds[id] = :not_parked
      :expected | :ready => {}
    }
  }

  // A held vehicle holds those behind it, which hold their clubs, which may have other vehicles.
  loop {
    count = holds.size
    hold_blocked(edit holds, gate)
    hold_clubs(
      edit holds,
      waiting.filter(id => roll.clubs[id] != current_club),
      roll,
      is_awaited,
      gate.closing(),
    )
    if holds.size == count { return holds }
  }
}

fn hold_blocked(edit holds: Map<UnitId, Reason>, gate: Gate) {
  for street in gate.streets {
    place = street.find_where(id => stays_put(id, gate, holds)) else continue
    for id in street[place + 1..] {
      if id == gate.closing() and leads_to(holds, street[place], id) { continue }
      if gate.stages[id] is :waiting and not holds.has(id) {
        holds[id] = :blocked_by(street[place])
      }
    }
  }
}

fn stays_put(vehicle: UnitId, gate: Gate, holds: Map<UnitId, Reason>) -> Bool {
  holds.has(vehicle) or gate.stages[vehicle] is :withdrawn or vehicle == gate.closing()
}

fn hold_clubs(
  edit holds: Map<UnitId, Reason>,
  units: [UnitId],
  roll: Roll,
  is_awaited: [Bool],
  closing: UnitId,
) {
  var awaited = Map<UnitId, UnitId>()
  for id in units {
    if holds.has(id) and is_awaited[id] { _ = awaited.get_or_insert(roll.clubs[id], id) }
  }

  for id in units {
    if awaited.get(roll.clubs[id]) is some(other) and not holds.has(id) and id != closing {
      holds[id] = :waiting_for(other)
    }
  }

  // The closing float doesn't wait for a unit that it holds up itself.
  if holds.has(closing) or not units.has(closing) { return }
  other = units.first_where(id => {
    roll.clubs[id] == roll.clubs[closing]
      and is_awaited[id]
      and holds.has(id)
      and not leads_to(holds, id, closing)
  }) else return

  holds[closing] = :waiting_for(other)
}

// Whether following the causes from one unit's hold comes to the other unit.
pub fn leads_to(holds: Map<UnitId, Reason>, from: UnitId, to: UnitId) -> Bool {
  claim never panics

  var id = from
  for _ in 0..holds.size {
    some(:blocked_by(cause) | :waiting_for(cause) | :kept_for(cause)) = holds.get(id) else break
    if cause == to { return true }
    id = cause
  }

  false
}
