// Calls that advice stops, because a mishap on the route has made them unsafe.

import ../../core/gate { Pair }
import ../../core/holds { Hold }
import ../../core/sketch { sketch }
import ../../parade { Advice, Call, News }
import ../marshals { calls, closing_up, lined_up, march, warnings }

test "a call that's no longer safe is stopped, and the unit goes later" {
  var parade = closing_up("R W B W F")
  expect parade.board().moving == [2]
  advice = parade.advise()
  expect advice.stop == [2] and advice.move_off == [Call { unit: 3, is_resumed: false }]
  expect parade.report(2, :past_start) fails :not_called(2)

  parade.report(3, :past_start)
  expect parade.advise().move_off == [Call { unit: 2, is_resumed: true }]
  _ = march(edit parade)
  expect parade.board().route == [0, 3, 2, 4] and warnings(parade) == []
}

test "a unit that crosses before it's stopped is warned of" {
  var parade = closing_up("R W B W F")
  parade.report(2, :past_start)
  advice = parade.advise()
  expect advice.stop == [] and advice.too_close == [Pair { ahead: 0, behind: 2 }]
  expect advice.move_off == [Call { unit: 3, is_resumed: false }]
}

test "a stopped unit with no safe place is held until one comes up" {
  var parade = closing_up("R W B F")
  advice = parade.advise()
  expect advice.stop == [2] and advice.move_off == [] and advice.withdrawn == []
  expect parade.advise() == Advice { ..advice, stop: [] }
  expect parade.board().held == [Hold { unit: 2, reason: :no_safe_place }]

  parade.report(0, :finished)
  expect parade.advise().move_off == [Call { unit: 2, is_resumed: true }]
  expect march(edit parade) == [2, 3]
}

test "only the marshals send a stopped unit home, even after it has been called again" {
  var parade = closing_up("R W B W F")
  expect march(edit parade, 1) == [3] and calls(edit parade) == [2]
  parade.report(2, :broken_down)
  parade.report(3, :dropped_out)
  parade.report(2, :ready)
  expect march(edit parade) == [] and parade.board().withdrawn == []
  parade.report(2, :withdrawn)
  expect march(edit parade) == [4]
}

test "several units are stopped in the order of their calls, and a safe one goes on" {
  var parade = lined_up(sketch("R W B B W F", max_moving: 3))
  parade.report(2, :missing)
  expect march(edit parade, 2) == [0, 1] and calls(edit parade) == [3, 4]
  parade.report(2, :ready)
  expect calls(edit parade) == [2]
  parade.report(1, :dropped_out)
  expect parade.advise().stop == [3, 2] and parade.board().moving == [4]
}

test "others are sent home beside a stopped unit, without waiting for anybody to finish" {
  var parade = closing_up("R W B B F")
  advice = parade.advise()
  expect advice.stop == [2] and advice.withdrawn == [3]
}

test "a band isn't sent home while a spacer is stuck behind a stopped music float" {
  var parade = closing_up("R W M B F F1")
  expect march(edit parade) == [] and parade.board().withdrawn == []
  for news in [News.withdrawn, :cleared] { parade.report(2, news) }
  expect march(edit parade) == [4, 3, 5]
}

test "a stopped band doesn't wait for riders that nobody has heard from" {
  var parade = closing_up("R W B W RF", absent: [4])
  parade.report(3, :withdrawn)
  expect parade.advise().stop == [2]
  parade.report(0, :finished)
  expect calls(edit parade) == [2]
}

test "a stopped music float that had left its street needs no lining up" {
  var parade = closing_up("R W M F F1")
  parade.report(2, :cleared)
  expect march(edit parade) == [3, 2, 4]
}

test "the closing float is stopped like any other" {
  var parade = closing_up("R W M")
  expect parade.advise().stop == [2] and not parade.board().is_over
  parade.report(0, :dropped_out)
  expect march(edit parade) == [2]
}

test "a rejoin saves a call before advice, and gives a stopped unit its place after it" {
  var parade = closing_up("R W B F")
  is_stopped = each(false, true)
  if is_stopped { expect parade.advise().stop == [2] }
  parade.rejoin(1, behind: 0)
  advice = parade.advise()
  expect advice.stop == [] and advice.move_off.size == if is_stopped { 1 } else { 0 }
  expect march(edit parade) == [2, 3]
}

test "horses that fall back to the end of the route stop a band" {
  var parade = lined_up(sketch("R W B W F"))
  expect march(edit parade, 2) == [0, 1] and calls(edit parade) == [2]
  parade.rejoin(0, behind: 1)
  expect parade.advise().stop == [2] and march(edit parade) == [3, 2, 4]
}
