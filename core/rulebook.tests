// The rules for an order, written from the spec for tests. Nothing here uses the library's logic.

import ./plan { Kind, Plan, UnitId }

pub fn are_too_close(a: Kind, b: Kind) -> Bool {
  horses = [Kind.riders, Kind.carriage]
  bands = [Kind.band, Kind.music_float]
  (horses.has(a) and bands.has(b)) or (bands.has(a) and horses.has(b))
}

// Whether a unit may go straight after those in the line. The closing float is let off the rule for
// streets, since whatever is ahead of it will have gone or been towed away by its turn.
pub fn may_follow(plan: Plan, streets: [List<UnitId>], line: [UnitId], id: UnitId) -> Bool {
  closing = plan.units.size - 1
  if line.has(id) or line.has(closing) { return false }

  near = line.last_items(plan.horse_gap)
  if near.any(other => are_too_close(plan.units[other].kind, plan.units[id].kind)) { return false }

  id == closing
    or streets.all(street => street[..street.find(id) else 0].all(ahead => line.has(ahead)))
}

// Whether all of the units may follow the line, in this order.
pub fn is_safe(plan: Plan, streets: [List<UnitId>], line: [UnitId], units: [UnitId]) -> Bool {
  every at, id in units { may_follow(plan, streets, line + units[..at], id) }
}

// Whether some safe order goes on with the units of `first`, and has all of the `needed` blocks,
// with the help of any of the `spare` ones. A block goes in one run, but in any order of its own.
pub fn has_order(
  plan: Plan,
  streets: [List<UnitId>],
  line: [UnitId],
  needed: [List<UnitId>],
  spare: [List<UnitId>],
  first: [UnitId] = [],
) -> Bool {
  // Each line comes with what's left of the block that it ends in.
  var lines: List<(List<UnitId>, List<UnitId>)> = [(copy line, copy first)]
  var seen = Set<(List<UnitId>, List<Kind>, List<UnitId>)>()
  while lines.pop() is some((next, open)) {
    if open.is_empty() and needed.all(block => next.has(block[0])) { return true }
    blocks: List<List<UnitId>> = if open.is_empty() { spare + needed } else { [open] }
    for block in reverse blocks {
      for id in reverse block {
        if not may_follow(plan, streets, next, id) { continue }

        // All that matters for the rest is who has gone, and what went last.
        longer = next + [id]
        rest = block.filter(other => other != id)
        tail = longer.last_items(plan.horse_gap).map(other => plan.units[other].kind)
        key = (longer.sorted(), tail, copy rest)
        if not seen.has(key) { lines.push((longer, rest)) }
        seen.add(key)
      }
    }
  }

  false
}
