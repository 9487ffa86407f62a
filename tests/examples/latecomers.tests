// Where a unit goes that isn't ready when its turn comes.

import ../../core/holds { Hold }
import ../../core/sketch { sketch }
import ../../parade { News }
import ../marshals { calls, final_route, hear, lined_up, march }

test "a unit isn't missing until its turn comes" {
  var parade = lined_up(sketch("W W W F", stand_by: 2), absent: [1, 2])
  expect parade.advise().stand_by == [1, 2] and parade.board().held == []
}

test "a club with a missing unit goes later as a whole, behind those who are standing by" {
  var parade = lined_up(sketch("WW W W W W F", stand_by: 2), absent: [1])
  expect calls(edit parade) == [2]
  expect parade.board().held
    == [Hold { unit: 0, reason: :waiting_for(1) }, Hold { unit: 1, reason: :missing }]

  parade.report(1, :ready)
  expect march(edit parade) == [2, 3, 4, 0, 1, 5, 6]
}

test "latecomers keep their published order, and none goes ahead of its own place" {
  var parade = lined_up(sketch("W W W W W W F"), absent: [0, 1])
  parade.report(5, :broken_down)
  expect calls(edit parade) == [2]
  for id in [5, 1, 0] { parade.report(id, :ready) }
  expect march(edit parade) == [2, 0, 1, 3, 4, 5, 6]
}

test "a late band is placed away from the horses, and not inside a club" {
  var parade = lined_up(sketch("B W RW WW W F", horse_gap: 1, stand_by: 0), absent: [0])
  expect march(edit parade, 2) == [1, 2]
  parade.report(0, :ready)
  expect march(edit parade) == [3, 0, 4, 5, 6, 7]
}

test "a band drops back when the group that kept it from the horses is missing" {
  var parade = lined_up(sketch("R W B W F"), absent: [1])
  expect march(edit parade) == [0, 3, 2]
}

test "others are moved to make room for a latecomer" {
  var parade = lined_up(sketch("B W R W R F"), absent: [0])
  expect march(edit parade, 1) == [1] and calls(edit parade) == [2]
  parade.report(0, :ready)
  expect march(edit parade) == [2, 4, 3, 0, 5]
}

test "a latecomer that can't go later goes no earlier than it has to" {
  var parade = lined_up(sketch("W W B W R F"))
  parade.report(2, :missing)
  parade.report(3, :withdrawn)
  parade.report(2, :ready)
  expect march(edit parade) == [0, 2, 1, 4, 5]
}

test "a latecomer doesn't take the place of a unit that was on time" {
  var parade = lined_up(sketch("BB W W R F"), absent: [0, 1])
  for id in [0, 1] { parade.report(id, :excused) }
  parade.report(3, :withdrawn)
  expect calls(edit parade) == [2]
  for id in [0, 1] { parade.report(id, :ready) }
  expect parade.board().running_order == [4, 5]
}

test "a late music float doesn't take back the place that riders were given, even before advice" {
  var parade = lined_up(sketch("M1 W R F"))
  parade.report(0, :missing)
  parade.report(1, :withdrawn)
  expect parade.board().running_order == [2, 3]
  parade.report(0, :ready)
  expect parade.board().running_order == [2, 3]
}

test "a club that's waiting for a latecomer gives way if a spacer is withdrawn meanwhile" {
  var parade = lined_up(sketch("CW BBF1", stand_by: 2))
  for (id, news) in [(3, News.missing), (1, :withdrawn), (3, :ready)] { parade.report(id, news) }
  expect final_route(edit parade) == [0, 4] and parade.board().withdrawn == [1, 2, 3]
}

test "a unit that goes missing after its club has set off can lose its place" {
  var parade = lined_up(sketch("RRW B F", stand_by: 2))
  expect calls(edit parade) == [0]
  for (id, news) in [(1, News.missing), (0, :past_start), (1, :ready)] {
    _ = hear(edit parade, id, news)
  }

  expect final_route(edit parade) == [0, 2, 3, 4]
}
