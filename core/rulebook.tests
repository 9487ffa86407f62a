// The rules for an order, written from the spec for tests. Nothing here uses the library's logic.

import ./plan { Kind, Plan, UnitId }

pub fn are_too_close(a: Kind, b: Kind) -> Bool {
  horses = [Kind.riders, Kind.carriage]
  bands = [Kind.band, Kind.music_float]
  (horses.has(a) and bands.has(b)) or (bands.has(a) and horses.has(b))
}

// Whether a unit may go straight after those in the line. The closing float is let off the rule for
// streets, since whatever is ahead of it will have gone or been towed away by its turn.
pub fn may_follow(plan: Plan, streets: [List<UnitId>], line: [UnitId], id: UnitId) -> Bool {
  closing = plan.units.size - 1
  if line.has(id) or line.has(closing) { return false }

  near = line.last_items(plan.horse_gap)
  if near.any(other => are_too_close(plan.units[other].kind, plan.units[id].kind)) { return false }

  id == closing
    or streets.all(street => street[..street.find(id) else 0].all(ahead => line.has(ahead)))
}

// Whether all of the units may follow the line, in this order.
pub fn is_safe(plan: Plan, streets: [List<UnitId>], line: [UnitId], units: [UnitId]) -> Bool {
  every at, id in units { may_follow(plan, streets, line + units[..at], id) }
}

// Whether some safe order has all of the `needed` blocks, with the help of any of the `spare` ones.
pub fn has_order(
  plan: Plan,
  streets: [List<UnitId>],
  line: [UnitId],
  needed: [List<UnitId>],
  spare: [List<UnitId>],
) -> Bool {
  var lines: List<List<UnitId>> = [copy line], seen = Set<(List<UnitId>, List<UnitId>)>()
  while lines.pop() is some(next) {
    if needed.all(block => next.has(block[0])) { return true }
    for block in spare + needed {
      if not is_safe(plan, streets, next, block) { continue }

      // All that matters for the rest is who has gone, and who went last.
      longer = next + block
      key = (longer.sorted(), copy longer.last_items(plan.horse_gap))
      if not seen.has(key) { lines.push(longer) }
      seen.add(key)
    }
  }

  false
}
