import ./sketch { sketch }

test "a plan ends with a vehicle" {
  expect sketch(each("", "F W")).check() fails :no_closing_float
  sketch(each("F", "W C", "W M")).check()
}

test "a plan has to let somebody move" {
  expect sketch("F", max_moving: 0).check() fails :nobody_may_move
}

test "horses and bands need the whole gap, whichever is first" {
  sketch("R W W B W F C F", horse_gap: 2).check()
  expect sketch(each("R W B F", "B W R F", "C W M F"), horse_gap: 2).check() fails :too_close(0, 2)
  sketch("R B F", horse_gap: 0).check()
  sketch("B B M F", horse_gap: 1 << 56).check()
}

test "only vehicles need a street, and it has to be a listed one" {
  sketch("W7 F").check()
  expect sketch("W F7").check() fails :unknown_street(1)
  expect Plan { ..sketch("F"), streets: ["0", "1", "0"] }.check() fails :repeated_street("0")
}

test "a club is listed in one run, but units with no club go anywhere" {
  var plan = sketch("W WW W F")
  plan.units[3].club = plan.units[0].club
  expect plan.check() fails :club_apart(3)

  for id in [0, 3, 4] { plan.units[id].club = "" }
  plan.check()
  expect plan.clubs() == [0, 1, 1, 3, 4]
}

test "vehicles are parked in running order" {
  expect sketch("F1 W C0 F1 F0").parking() == [[2, 4], [0, 3], []]
}

test "a count that's out of range is named" {
  bad = each(-1, Size.largest() + 1)
  expect Plan { ..sketch("F"), horse_gap: bad }.check() fails :out_of_range(:horse_gap)
  expect Plan { ..sketch("F"), max_moving: bad }.check() fails :out_of_range(:max_moving)
  expect Plan { ..sketch("F"), stand_by: bad }.check() fails :out_of_range(:stand_by)
  expect Plan { ..sketch("F"), max_on_route: bad }.check() fails :out_of_range(:max_on_route)
}
