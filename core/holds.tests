import ./sketch { sketch }

// Returns who is held, in the plan's order, when one unit is missing.
fn held(text: Str, missing: UnitId, current_club: UnitId? = none) -> List<(UnitId, Reason)> {
  plan = sketch(text)
  var roll = Roll(plan)
  roll.presence[missing] = :missing
  find(Gate(plan), roll, List.filled(plan.units.size, true), current_club)
    .map((id, reason) => (id, reason))
    .sorted_by(pair => pair.0)
}

test "a club waits for its missing unit" {
  expect held("W WWW F", 2) == [(1, :waiting_for(2)), (2, :missing), (3, :waiting_for(2))]
}

test "the club that's being called doesn't wait" {
  expect held("W WWW F", 2, current_club: 1) == [(2, :missing)]
}

test "a hold spreads along streets and through clubs" {
  expect held("WF0 F0F1 F1 W F2", 0) == [
    (0, :missing),
    (1, :waiting_for(0)),
    (2, :blocked_by(1)),
    (3, :waiting_for(2)),
    (4, :blocked_by(3)),
  ]
}

test "a withdrawn vehicle holds those behind it, but not its club" {
  plan = sketch("WF F F1")
  var gate = Gate(plan)
  gate.withdraw(1)
  expect find(gate, Roll(plan), [true; 4], none) == Map.of_pairs([(2, Reason.blocked_by(1))])
}
