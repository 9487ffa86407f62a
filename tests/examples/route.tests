// Units that finish, drop out or rejoin, the warnings, and the limit on the route.

import ../../core/plan { Plan }
import ../../core/sketch { sketch }
import ../../parade { News }
import ../marshals { calls, lined_up, march, warnings }

test "a unit finishes with everybody ahead of it, and they still count as started" {
  var parade = lined_up(sketch("W W W F"))
  _ = march(edit parade)
  for id in [1, 1, 0] { parade.report(id, :finished) }
  board = parade.board()
  expect board.finished == [0, 1] and board.route == [2, 3]
  expect board.started == [0, 1, 2, 3] and board.is_over

  parade.report(0, :ready)
  parade.report(0, :past_start)
  expect parade.report(0, each(News.missing, :broken_down, :withdrawn)) fails :already_started(0)
  expect parade.board() == board
}

test "only a unit that has started can finish or drop out" {
  var parade = lined_up(sketch("W W W F"))
  expect calls(edit parade) == [0]
  parade.report(1, :withdrawn)
  id = each(0..3)
  expect parade.report(id, each(News.finished, :dropped_out)) fails :not_on_route(id)
}

test "horses that have finished keep no band waiting" {
  var parade = lined_up(sketch("R W B F"), absent: [1])
  expect march(edit parade) == [0]
  parade.report(0, :finished)
  expect calls(edit parade) == [2]
}

test "every pair that's too close is warned of, until one of them leaves the route" {
  var parade = lined_up(sketch("RR W W B M", horse_gap: 2, stand_by: 2))
  expect march(edit parade).size == 6 and warnings(parade) == []
  parade.report(2, :dropped_out)
  expect warnings(parade) == [(1, 4)]
  parade.report(3, :dropped_out)
  expect warnings(parade) == [(0, 4), (1, 4), (1, 5)]
  parade.report(0, :finished)
  expect warnings(parade) == [(1, 4), (1, 5)]
  parade.report(4, :finished)

  board = parade.board()
  expect board.finished == [0, 1, 4] and board.dropped_out == [2, 3] and board.route == [5]
  expect warnings(parade) == []
  expect parade.report(2, :finished) fails :not_on_route(2)
  expect parade.report(0, :dropped_out) fails :not_on_route(0)
}

test "a warning holds nobody up" {
  var parade = lined_up(sketch("B W R R F"))
  expect march(edit parade, 3) == [0, 1, 2]
  parade.report(1, :dropped_out)
  expect march(edit parade) == [3, 4] and warnings(parade) == [(0, 2)]
}

test "horses that have dropped out keep no band waiting" {
  var parade = lined_up(sketch("R W B F", stand_by: 2), absent: [1])
  expect march(edit parade) == [0]
  parade.report(0, :dropped_out)
  expect calls(edit parade) == [2]
}

test "a spacer that has dropped out doesn't count for the next call" {
  var parade = lined_up(sketch("R W B W F"))
  expect march(edit parade, 2) == [0, 1]
  parade.report(1, :dropped_out)
  expect march(edit parade) == [3, 2, 4] and warnings(parade) == []
}

test "a unit that has dropped out rejoins to mend the gap, even when the parade is over" {
  var parade = lined_up(sketch("R W B F", stand_by: 2))
  expect march(edit parade) == [0, 1, 2, 3] and parade.board().is_over
  parade.report(1, :dropped_out)
  expect parade.board().route == [0, 2, 3] and warnings(parade) == [(0, 2)]
  expect parade.board().is_over
  expect parade.rejoin(1, behind: 3) fails :closing_float_not_last
  expect parade.rejoin(3, behind: 0) fails :closing_float_not_last
  expect parade.rejoin(2, behind: 1) fails :not_on_route(1)

  for _ in 0..2 {
    parade.rejoin(1, behind: 0)
    board = parade.board()
    expect board.route == [0, 1, 2, 3] and board.dropped_out == [] and board.is_over
    expect warnings(parade) == []
  }
}

test "a rejoin that can't be right is refused" {
  var parade = lined_up(sketch("W W W W W F"))
  expect march(edit parade, 3) == [0, 1, 2] and calls(edit parade) == [3]
  parade.report(0, :finished)
  parade.report(5, :withdrawn)

  expect parade.rejoin(-1, behind: 1) fails :unknown_unit(-1)
  expect parade.rejoin(1, behind: 6) fails :unknown_unit(6)
  expect parade.rejoin(1, behind: 1) fails :behind_itself(1)
  off = each(0, 3, 4, 5)
  expect parade.rejoin(off, behind: 1) fails :not_on_route(off)
  expect parade.rejoin(1, behind: off) fails :not_on_route(off)
}

test "a unit on the route moves forward or back, even if that breaks the gap" {
  var parade = lined_up(sketch("R W W B F"))
  _ = march(edit parade)
  parade.rejoin(3, behind: 0)
  expect parade.board().route == [0, 3, 1, 2, 4] and warnings(parade) == [(0, 3)]
  parade.rejoin(0, behind: 2)
  expect parade.board().route == [3, 1, 2, 0, 4] and warnings(parade) == []
  expect parade.board().started == [0, 1, 2, 3, 4]
}

test "the closing float rejoins only at the end" {
  var parade = lined_up(sketch("W W F"))
  _ = march(edit parade)
  parade.report(2, :dropped_out)
  parade.rejoin(0, behind: 1)
  expect parade.rejoin(2, behind: 1) fails :closing_float_not_last
  for _ in 0..2 { parade.rejoin(2, behind: 0) }
  expect parade.board().route == [1, 0, 2]
}

test "nobody is called or missed while the route is full" {
  plan = Plan { ..sketch("W W W W F", max_moving: 2, stand_by: 2), max_on_route: 3 }
  var parade = lined_up(plan, absent: [3])
  expect calls(edit parade) == [0, 1]
  parade.report(0, :past_start)
  expect calls(edit parade) == [2]
  expect march(edit parade) == [1, 2]
  expect parade.board().running_order == [3, 4] and parade.board().held == []
  parade.report(3, :ready)
  expect calls(edit parade) == []

  parade.report(1, :finished)
  expect parade.board().route == [2] and calls(edit parade) == [3]
  expect parade.report(3, :finished) fails :not_on_route(3)
  expect parade.report(0, :dropped_out) fails :not_on_route(0)
}

test "no call is stopped because the route is too full, and a drop-out makes room" {
  var parade = lined_up(Plan { ..sketch("W W W F"), max_on_route: 1 })
  expect calls(edit parade) == [0]
  parade.report(2, :crossed_anyway)
  expect parade.advise().stop == [] and march(edit parade) == [0]
  parade.report(2, :dropped_out)
  expect calls(edit parade) == []
  parade.report(0, :dropped_out)
  expect calls(edit parade) == [1]
}

test "a band is sent home while the route is full, but nobody is missed for its sake" {
  var parade = lined_up(Plan { ..sketch("R W B F"), max_on_route: 1 }, absent: [3])
  expect march(edit parade) == [0]
  parade.report(1, :withdrawn)
  expect parade.advise().withdrawn == [] and parade.board().running_order == [3]
  parade.report(3, :ready)
  advice = parade.advise()
  expect advice.withdrawn == [2] and advice.move_off == []
}
