// Decides the reason that the board gives for each unit that's out of the running order. The first
// of these that applies wins:
// 1. What `holds.find` says: the unit's own trouble, or a wait for one in its street or its club.
// 2. It has given up its place to a held unit with the better claim.
// 3. It has a place, but is kept back so that a held unit keeps its room.
// 4. It has no place, and `why_left_out` says what's in its way.
// Then `break_circles` overrules any of them that would send the marshals round in a circle.

part of repair

// Returns a hold for each waiting unit that isn't `placed` in the running order.
pub fn Repair.held(
  self,
  placed: Set<UnitId>,
  holds: Map<UnitId, Reason>,
  proposal: Proposal,
) -> List<Hold> {
  proved require proposal.is_known(@limits)
  claim never panics
  claim every hold in result { @gate.stages.get(hold.unit) == :waiting }
  claim every id, stage in @gate.stages {
    if stage is :waiting { placed.has(id) or result.any(hold => hold.unit == id) }
  }

  kept_back = proposal.order.filter(id => not placed.has(id))
  leaving = proposal.turn.order + kept_back
  leaving_set = Set.of(leaving)
  left_out = @gate.units_at(:waiting).filter(id => not placed.has(id))
  var reasons = Map.of(left_out, id => {
    reason = holds.get(id)
      else proposal.why_displaced(id)
      else proposal.why_kept_back(id)
      else @why_left_out(leaving, leaving_set, id)

    (id, reason)
  })

  awaited = left_out.filter(id => {
    (holds.has(id) or proposal.why_displaced(id) is not none) and @is_awaited[id]
  })

  break_circles(edit reasons, @gate.closing(), awaited)
  left_out.map(id => Hold { unit: id, reason: reasons.get(id) else panic("each has a reason") })
}

fn Proposal.why_displaced(self, id: UnitId) -> Reason? {
  claim never panics

  if @displaced is some(displaced) and displaced.units.has(id) {
    :kept_for(displaced.claimant)
  } else {
    none
  }
}

fn Proposal.why_kept_back(self, id: UnitId) -> Reason? {
  claim never panics

  if @turn.kept_for is some(other) and @order.has(id) { :kept_for(other) } else { none }
}

fn Repair.why_left_out(self, order: [UnitId], placed: Set<UnitId>, id: UnitId) -> Reason {
  proved require @limits.know(order)
  proved require id < @gate.kinds.size
  claim never panics

  if @blockers(placed, id).first() is some(vehicle) { return :blocked_by(vehicle) }

  club = @roll.clubs[id]
  awaited = @awaited_by(placed, club) else return :no_safe_place

  // Waiting won't end a deadlock.
  if @inserted(order, [id]) is none and @clubs_ahead(placed, club).has(club) {
    return :no_safe_place
  }

  :waiting_for(awaited)
}

// Changes a reason in each circle of causes, which would leave the marshals with nothing to mend.
// The closing float in one has no place as things stand. Any other comes of keeping room for the
// units that are `awaited`, or of a search that gave up.
fn break_circles(edit holds: Map<UnitId, Reason>, closing: UnitId, awaited: [UnitId]) {
  claim never panics
  claim every id, _ in old holds { holds.has(id) }

  if leads_to(holds, closing, closing) { holds[closing] = :no_safe_place }

  // A street has a front, so each circle has one of these. Room that's kept is the least exact.
  kept_back = holds.keys().filter(id => holds.get(id) is some(:kept_for(_)))
  waiting = holds.keys().filter(id => holds.get(id) is some(:waiting_for(_)))
  for id in kept_back + waiting {
    if not leads_to(holds, id, id) { continue }
    outside = awaited.first_where(other => {
      holds.get(other) is not some(:kept_for(_)) and not leads_to(holds, other, id)
    })

    holds[id] = if outside is some(other) { :kept_for(other) } else { :no_safe_place }
  }

  // Room that's kept for a unit which is kept back itself is really for the one behind that.
  for id in kept_back {
    while holds.get(id) is some(:kept_for(other)) and holds.get(other) is some(:kept_for(owner)) {
      holds[id] = :kept_for(owner)
    }
  }
}
