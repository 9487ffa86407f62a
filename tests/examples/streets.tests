// Vehicles that are towed, moved or parked out of order, and the deadlocks that brings.

import ../../core/holds { Hold }
import ../../core/sketch { sketch }
import ../../parade { News }
import ../causes { causes }
import ../marshals { calls, final_route, lined_up, march, reason }

test "a wreck holds up the closing float until it's towed away" {
  var parade = lined_up(sketch("F F"))
  parade.report(0, :withdrawn)
  expect march(edit parade) == []
  parade.report(0, :cleared)
  expect march(edit parade) == [1]
  expect parade.board().withdrawn == [0] and parade.board().is_over
}

test "a called float that has left its street lets the next one out" {
  var parade = lined_up(sketch("F F F", max_moving: 2))
  expect calls(edit parade) == [0]
  parade.report(0, :cleared)
  expect calls(edit parade) == [1]
}

test "a cleared float isn't called until it's known where it stands" {
  var parade = lined_up(sketch("F F F1"))
  parade.report(0, :cleared)
  parade.report(1, :broken_down)
  expect march(edit parade) == []
    and parade.board().held[0] == Hold { unit: 0, reason: :not_parked }
  parade.line_up("2", [0])
  expect march(edit parade) == [0]
}

test "a late float parks at the back of its street, and goes from there" {
  var parade = lined_up(sketch("WF F F F F1"), absent: [1])
  parade.report(1, :cleared)
  expect march(edit parade, 1) == [2]

  for _ in 0..2 { parade.line_up("0", [3, 4, 1]) }
  parade.report(1, :ready)
  expect march(edit parade) == [3, 4, 0, 1, 5]
}

test "a float that's towed into another street leaves its own" {
  var parade = lined_up(sketch("F0 F0 F1 F2"))
  parade.report(0, :withdrawn)
  parade.line_up("1", [0, 2])
  expect march(edit parade) == [1]
    and parade.board().held == [Hold { unit: 2, reason: :blocked_by(0) }]
}

test "a street that can't be right is refused" {
  var parade = lined_up(sketch("F F F W F1"))
  expect march(edit parade, 1) == [0] and calls(edit parade) == [1]

  expect parade.line_up("Ring", []) fails :unknown_street
  expect parade.line_up("0", [1, 2, 5]) fails :unknown_unit(5)
  expect parade.line_up("0", [1, 2, 3]) fails :not_a_vehicle(3)
  expect parade.line_up("0", [0, 1, 2]) fails :already_started(0)
  expect parade.line_up("0", [2, 1]) fails :called_but_blocked(1)
  expect parade.line_up("0", [1, 2, 2]) fails :listed_twice(2)
  expect parade.line_up("0", [2]) fails :left_out(1)
}

test "a float behind the closing float waits with its club until it's moved" {
  var parade = lined_up(sketch("WF W F"))
  parade.line_up("0", [3, 1])
  expect march(edit parade) == [2]
  parade.line_up("1", [1])
  expect march(edit parade) == [0, 1, 3]
}

test "the closing float doesn't wait for a float that's parked behind it" {
  var parade = lined_up(sketch("WFF"))
  parade.line_up("0", [2, 1])
  expect calls(edit parade) == [] and reason(parade, 1) == :blocked_by(2)
  expect causes(parade.board(), 0)?.last() == 2
  parade.line_up("0", [1, 2])
  expect final_route(edit parade) == [0, 1, 2]
}

test "a float behind one of the closing club's goes between it and the closing float" {
  var parade = lined_up(sketch("F F0F1"))
  parade.line_up("0", [1, 0])
  expect march(edit parade) == [1, 0, 2]
}

test "a club that's parked on both sides of others is split, and they aren't" {
  var parade = lined_up(sketch("FF WF WF F1"))
  parade.line_up("0", [0, 3, 5, 1])
  expect march(edit parade) == [0, 2, 3, 4, 5, 1, 6]
}

test "a club is put together again when the float that parted it is moved" {
  var parade = lined_up(sketch("W FF WF F1"))
  parade.line_up("0", [1, 4, 2])
  parade.line_up("2", [4])
  expect march(edit parade) == [0, 1, 2, 3, 4, 5]
}

test "lining up two streets splits no club that could go whole" {
  var parade = lined_up(sketch("F1F FF1 F F1 F", stand_by: 2))
  streets: List<(Text, List<Int>)> = [("0", [2, 1, 4, 6]), ("1", [3, 5, 0])]
  for at in each([0, 1], [1, 0]) { parade.line_up(streets[at].0, streets[at].1) }
  expect final_route(edit parade) == [2, 3, 5, 0, 1, 4, 6]
}

test "other clubs are moved to keep one whole, whichever street is reported first" {
  var parade = lined_up(sketch("F1 FF1 FFF2 F1F2 F", stand_by: 2))
  streets: List<(Text, List<Int>)> = [("1", [6, 0, 2]), ("2", [7, 5])]
  for at in each([0, 1], [1, 0]) { parade.line_up(streets[at].0, streets[at].1) }
  expect final_route(edit parade) == [6, 7, 0, 1, 2, 3, 4, 5, 8]
}

test "while somebody is missing, a wrong line-up that's put right can split the closing club" {
  var parade = lined_up(sketch("RF M F1RF1 C2RC2F2M2M2", stand_by: 2))
  parade.report(4, :missing)
  parade.line_up("2", [6, 9, 8, 10, 11])
  parade.line_up("2", [6, 8, 9, 10, 11])
  _ = march(edit parade)
  parade.report(4, :ready)
  expect final_route(edit parade) == [6, 7, 8, 9, 0, 1, 2, 3, 4, 5, 10, 11]
}

test "a deadlock between clubs is ended even while others are missing" {
  var parade = lined_up(sketch("W FF F F1"), absent: [0])
  parade.line_up("0", [1, 3, 2])
  expect march(edit parade) == [1, 3, 2]
}

test "a deadlock is ended by a vehicle, and doesn't part walkers from their float" {
  var parade = lined_up(sketch("WM FFF2"))
  parade.line_up("0", [3, 1, 2])
  expect march(edit parade) == [3, 0, 1, 2, 4]
}

test "a club isn't split for a deadlock that its part wouldn't end" {
  var parade = lined_up(sketch("W M FF FC1F1 C"))
  for id in [0, 1] { parade.report(id, :missing) }
  parade.line_up("0", [1, 2, 4, 3, 7])
  parade.report(1, :ready)
  expect march(edit parade) == []
  parade.report(0, :ready)
  expect march(edit parade).filter(id => id != 0) == [1, 2, 4, 5, 6, 3, 7]
}

test "a float that could end a deadlock is called, or its hold leads to the missing spacer" {
  var parade = lined_up(sketch("BFBB MFF W C", horse_gap: 2, max_moving: 2, stand_by: 2))
  parade.line_up("0", [5, 6, 1, 4, 8])
  for (id, news) in [(5, News.crossed_anyway), (7, :missing), (3, :crossed_anyway)] {
    parade.report(id, news)
  }

  expect calls(edit parade).has(6) or causes(parade.board(), 6)?.last() == 7
}

test "no clubs are moved to keep a second one whole, if one has to be split anyway" {
  var parade = lined_up(sketch("WBWF C2 F W CW FMF1", horse_gap: 2))
  parade.line_up("0", [7, 10, 5, 3, 9])
  expect parade.board().running_order == [4, 6, 7, 8, 0, 1, 2, 10, 5, 3, 9, 11]
}

test "a club can be in pieces on the board until one that goes out of turn has been called" {
  var parade = lined_up(sketch("C R F MB W M F R FC", max_moving: 2))
  parade.line_up("0", [3, 9, 10, 7, 6, 0, 2])
  expect parade.board().running_order == [3, 4, 5, 1, 9, 8, 10]
  _ = march(edit parade)
  parade.line_up("1", [7, 6, 0, 2])
  expect final_route(edit parade) == [3, 4, 7, 6, 5, 1, 8, 0, 2, 9, 10]
}
