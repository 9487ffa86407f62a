// The closing float's claim to the last place, and the club that goes with it.

import ../../core/holds { Hold }
import ../../core/sketch { sketch }
import ../../parade { Call, News }
import ../marshals { calls, lined_up, march, thinned }

test "the closing float is left for the marshals to withdraw" {
  var parade = lined_up(sketch("B W C"))
  expect march(edit parade, 1) == [0]
  parade.report(1, :withdrawn)
  expect march(edit parade) == []
    and parade.board().held == [Hold { unit: 2, reason: :no_safe_place }]
  parade.report(2, :withdrawn)
  expect parade.board().is_over
}

test "the closing float has the last place, and not an uncalled unit of its own club" {
  var parade = lined_up(sketch("WRWM", stand_by: 2))
  expect calls(edit parade) == [0]
  parade.report(2, :withdrawn)
  expect parade.advise().withdrawn == []
  parade.report(0, :past_start)
  advice = parade.advise()
  expect advice.withdrawn == [1] and advice.move_off == [Call { unit: 3, is_resumed: false }]
}

test "the closing float has the last place, whichever club has set off" {
  var parade = lined_up(sketch("WR W M"))
  expect calls(edit parade) == [0]
  parade.report(2, :withdrawn)
  expect march(edit parade) == [0, 3] and parade.board().withdrawn == [1, 2]
}

test "the closing float has the last place, however many units would take it" {
  var parade = thinned(sketch("R ".repeat(30) + "W M"), gone: [30])
  expect march(edit parade) == [31]
}

test "the closing float has the last place even while somebody else is missing" {
  var parade = lined_up(sketch("B WR W M"), absent: [0])
  expect calls(edit parade) == [1]
  parade.report(3, :withdrawn)
  expect march(edit parade) == [1]
  parade.report(0, :ready)
  expect march(edit parade) == [0, 4] and parade.board().withdrawn == [2, 3]
}

test "room is kept for a closing carriage while it's being mended" {
  var parade = lined_up(sketch("B W W C", stand_by: 1), absent: [0])
  parade.report(3, :broken_down)
  expect calls(edit parade) == [1]
  parade.report(0, :ready)
  expect march(edit parade) == [1, 0, 2]
}

test "a club that has set off changes its own order to keep its closing float" {
  var parade = lined_up(sketch("MFM1FC"))
  expect march(edit parade, 1) == [0]
  for news in [News.withdrawn, :cleared] { parade.report(3, news) }
  expect march(edit parade) == [2, 1, 4]
}

test "a club isn't split for the closing float's sake while a wreck is still to be towed" {
  var parade = lined_up(sketch("RF1 RC0 F2F2BM0 W M2", horse_gap: 2))
  expect march(edit parade, 2) == [0, 1]
  for id in [8, 5] { parade.report(id, :withdrawn) }
  expect march(edit parade) == []
  parade.report(5, :cleared)
  _ = march(edit parade)
  parade.report(3, :cleared)
  _ = march(edit parade)
  expect parade.board().started == [0, 1, 4, 6, 7, 9]
}

test "the closing float's club waits for latecomers, so that it stays together" {
  var parade = lined_up(sketch("W W WF"), absent: [0])
  expect march(edit parade) == [1]
  parade.report(0, :ready)
  expect march(edit parade) == [0, 2, 3]
}

test "a late float of the closing club goes between its own floats and the closing float" {
  var parade = lined_up(sketch("W F0F0F1"))
  for news in [News.missing, :excused, :ready] { parade.report(2, news) }
  expect parade.board().running_order == [0, 1, 2, 3]
}

test "other clubs are moved to keep the closing float's club together" {
  var parade = lined_up(sketch("W R W BF"))
  parade.report(3, :missing)
  parade.report(2, :withdrawn)
  parade.report(3, :ready)
  expect march(edit parade) == [1, 0, 3, 4]
}

test "the closing float's club isn't split while a spacer may still come" {
  var parade = lined_up(sketch("FFC W W BF", horse_gap: 2))
  for id in [5, 3, 4] { parade.report(id, :missing) }
  parade.report(5, :ready)
  expect march(edit parade) == [0, 1, 2]
  for id in [3, 4] { parade.report(id, :ready) }
  expect march(edit parade) == [3, 4, 5, 6]
}

test "a club stays whole if the closing float's club is its spacer, and is parked behind it" {
  var parade = lined_up(sketch("CF1 F0M2", horse_gap: 2))
  parade.report(0, :missing)
  parade.report(0, :ready)
  expect parade.board().running_order == [0, 1, 2, 3]
}

test "a float behind the closing club's wreck doesn't let others go in the middle of that club" {
  var parade = lined_up(sketch("W F FWF1", stand_by: 3), absent: [0])
  parade.report(0, :missing)
  parade.line_up("0", [2, 1])
  parade.report(2, :withdrawn)
  parade.report(1, :broken_down)
  _ = parade.advise()
  parade.report(0, :ready)
  expect parade.board().running_order == [0, 3, 4]
}

test "a club keeps its own order if the closing float's club is its spacer" {
  var parade = thinned(sketch("FRFR FM"), gone: [2])
  expect march(edit parade) == [0, 1, 3, 4, 5]
}

test "the closing float's club isn't split to make room for another club's unit" {
  var parade = thinned(sketch("C1C1FM FF"), gone: [2])
  expect march(edit parade) == [0, 1] and parade.board().withdrawn == [2, 3]
  parade.report(3, :cleared)
  expect march(edit parade) == [4, 5]
}

test "the closing float's club isn't parted for a float that can't go between them" {
  var behind = lined_up(sketch("R FW B WC"))
  behind.line_up("0", [5, 1])
  expect behind.board().running_order == [0, 4, 5]

  var wrecked = thinned(sketch("W C1 F MWC2"), gone: [2])
  wrecked.line_up("0", [3, 2])
  wrecked.report(0, :missing)
  expect wrecked.board().running_order == [3, 4, 5]
}

test "a closing club that has to be split keeps what it can beside the closing float" {
  var parade = thinned(sketch("F M1FRF"), gone: [2])
  expect march(edit parade) == [1, 0, 3, 4]
}

test "a closing club that has to be split sends a part ahead, so that all of it can go" {
  var parade = thinned(sketch("W CWMF1"), gone: [2])
  expect march(edit parade) == [1, 0, 3, 4]
}

test "a closing club that can never be whole sends its band ahead while there's a spacer" {
  var parade = thinned(sketch("R W BWC2"), gone: [3])
  parade.report(0, :missing)
  for news in [News.missing, :ready] { parade.report(2, news) }
  expect march(edit parade) == [2, 1]
}
