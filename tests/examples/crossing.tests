// Units that cross the start without a standing call.

import ../../core/holds { Hold }
import ../../core/plan { Plan }
import ../../core/sketch { sketch }
import ../../parade { Call, News }
import ../marshals { calls, final_route, hear, lined_up, march, reason, warnings }

test "horses that cross anyway stop the band that's on its way" {
  var parade = lined_up(sketch("R W B W F", stand_by: 2))
  expect calls(edit parade) == [0]
  parade.report(0, :missing)
  expect march(edit parade, 1) == [1] and calls(edit parade) == [2]
  expect parade.report(0, :past_start) fails :not_called(0)
  parade.report(0, :crossed_anyway)
  advice = parade.advise()
  expect advice.stop == [2] and advice.move_off == [Call { unit: 3, is_resumed: false }]
  _ = march(edit parade)
  expect parade.board().route == [1, 0, 3, 2, 4]
}

test "a unit that crosses anyway is never called, and its club gains no turn" {
  var parade = lined_up(sketch("WW W FW F", stand_by: 2))
  expect calls(edit parade) == [0]
  expect parade.report(5, :crossed_anyway) fails :closing_float_not_last
  for _ in 0..2 {
    parade.report(3, :crossed_anyway)
    expect calls(edit parade) == []
  }

  expect march(edit parade) == [0, 1, 2, 4, 5] and parade.board().route == [3, 0, 1, 2, 4, 5]
}

test "a club gains no turn by a unit that crosses after its call was stopped" {
  var parade = lined_up(sketch("WW W W F", stand_by: 2))
  expect calls(edit parade) == [0]
  parade.report(0, :broken_down)
  expect parade.board().running_order == [2, 3, 4]
  parade.report(0, :crossed_anyway)
  expect march(edit parade) == [2, 3, 1, 4]
}

test "a vehicle that crosses anyway leaves its street, whatever held it" {
  var parade = lined_up(sketch("F F F F1"))
  parade.report(0, :broken_down)
  parade.report(1, each(News.ready, :missing, :broken_down, :cleared))
  parade.report(1, :crossed_anyway)
  expect march(edit parade) == []
    and parade.board().held[1] == Hold { unit: 2, reason: :blocked_by(0) }
  parade.report(0, :ready)
  expect march(edit parade) == [0, 2, 3]
}

test "crossing anyway means past the start for a unit that's moving or has started" {
  var parade = lined_up(sketch("WW W F"))
  expect calls(edit parade) == [0]
  var usual = copy parade
  usual.report(0, :past_start)
  parade.report(0, :crossed_anyway)
  expect parade == usual

  parade.report(0, each(News.finished, :dropped_out))
  parade.report(0, :crossed_anyway)
  expect parade.board().route == [] and parade.board().started == [0]
}

test "the closing float may cross anyway once the others have gone, even beside horses" {
  var parade = lined_up(sketch("R W M"))
  expect calls(edit parade) == [0]
  parade.report(1, :withdrawn)
  expect parade.report(2, :crossed_anyway) fails :closing_float_not_last
  parade.report(0, :past_start)
  parade.report(2, :crossed_anyway)
  expect parade.board().is_over and warnings(parade) == [(0, 2)]
}

test "horses that were sent home and ride on behind a band are warned of" {
  var parade = lined_up(sketch("B W R F", stand_by: 2))
  expect march(edit parade, 1) == [0] and calls(edit parade) == [1]
  expect hear(edit parade, 1, :withdrawn) == [Call { unit: 3, is_resumed: false }]
  expect parade.board().withdrawn == [1, 2]

  expect hear(edit parade, 2, :crossed_anyway) == [] and warnings(parade) == [(0, 2)]
  board = parade.board()
  expect board.route == [0, 2] and board.withdrawn == [1] and board.moving == [3]

  parade.report(3, :past_start)
  before = copy parade
  expect parade.report(1, :crossed_anyway) fails :closing_float_not_last
  expect parade == before
}

test "withdrawn horses that cross anyway stop the closing music float" {
  var parade = lined_up(sketch("W R W M", stand_by: 2))
  parade.report(1, :withdrawn)
  expect march(edit parade, 2) == [0, 2] and calls(edit parade) == [3]
  parade.report(1, :crossed_anyway)
  expect parade.board().route == [0, 2, 1]
  expect parade.advise().stop == [3] and reason(parade, 3) == :no_safe_place

  parade.rejoin(1, behind: 0)
  expect parade.advise().move_off == [Call { unit: 3, is_resumed: true }]
  expect final_route(edit parade) == [0, 1, 2, 3]
  expect parade.board().withdrawn == [] and warnings(parade) == []
}

test "a withdrawn vehicle that crosses anyway leaves its street" {
  var parade = lined_up(sketch("F F F1"))
  expect hear(edit parade, 0, :withdrawn) == [] and reason(parade, 1) == :blocked_by(0)
  parade.report(0, :crossed_anyway)
  expect final_route(edit parade) == [0, 1, 2]
}

test "a withdrawn closing float may cross anyway only once the others have gone" {
  var parade = lined_up(sketch("W W F"))
  for id in [1, 2] { parade.report(id, :withdrawn) }
  expect parade.report(2, :crossed_anyway) fails :closing_float_not_last
  expect march(edit parade) == [0] and parade.board().is_over
  for id in [1, 2] { parade.report(id, :crossed_anyway) }
  expect parade.board().route == [0, 1, 2] and parade.board().is_over
}

test "a withdrawn unit that crosses anyway counts on the route, and is no longer withdrawn" {
  var parade = lined_up(Plan { ..sketch("W W W F", stand_by: 2), max_on_route: 1 })
  parade.report(1, :withdrawn)
  expect calls(edit parade) == [0]
  expect hear(edit parade, 1, :crossed_anyway) == [] and parade.board().moving == [0]

  before = copy parade
  expect parade.report(1, :withdrawn) fails :already_started(1)
  expect hear(edit parade, 1, :reinstated) == [] and parade == before

  expect hear(edit parade, 0, :past_start) == [] and hear(edit parade, 1, :finished) == []
  expect hear(edit parade, 0, :finished) == [Call { unit: 2, is_resumed: false }]
  expect parade.board().finished == [1, 0] and parade.board().withdrawn == []
}
