// Units with no safe place, and how hard the library tries to find them one first.

import ../../core/holds { Hold }
import ../../core/sketch { sketch }
import ../../parade { Call, News }
import ../marshals { calls, final_route, hear, lined_up, march, thinned }

test "a band with no safe place is withdrawn, but only when no spacer can still come" {
  var parade = lined_up(sketch("R W B F"), absent: [1])
  expect march(edit parade) == [0]
  expect parade.board().held
    == [Hold { unit: 1, reason: :missing }, Hold { unit: 2, reason: :no_safe_place }]

  parade.report(1, :withdrawn)
  advice = parade.advise()
  expect advice.withdrawn == [2] and advice.move_off == [Call { unit: 3, is_resumed: false }]
}

test "nobody is sent home while a moving unit may still make room" {
  var parade = thinned(sketch("CW MWMWF", stand_by: 1), gone: [1, 4])
  expect march(edit parade) == [0, 3, 2, 5, 6] and parade.board().withdrawn == [1, 4]
}

test "a band isn't sent home while a spacer is stuck behind a music float that has to go" {
  var parade = lined_up(sketch("R W B M F F1"))
  expect march(edit parade, 1) == [0]
  parade.report(1, :withdrawn)
  expect parade.advise().withdrawn == [3]
  parade.report(3, :cleared)
  expect march(edit parade) == [4, 2, 5]
}

test "a club's music float isn't sent home while the club is waiting for its spacer" {
  var parade = lined_up(sketch("R W M1F0 F1 M0 F2"))
  parade.line_up("0", [5, 3])
  expect march(edit parade, 1) == [0]
  parade.report(1, :withdrawn)
  expect parade.advise().withdrawn == [5]
  parade.report(5, :cleared)
  expect march(edit parade) == [3, 2, 4, 6]
}

test "a music float isn't sent home if it fits together with the float behind it" {
  var parade = thinned(sketch("C1WWM1F1B W W C", horse_gap: 2), gone: [7])
  expect march(edit parade).sorted() == [0, 1, 2, 3, 4, 5, 6, 8] and parade.board().withdrawn == [7]
}

test "a band isn't sent home for riders that nobody has heard from" {
  var parade = lined_up(sketch("B W RF"), absent: [2])
  parade.report(1, :withdrawn)
  expect march(edit parade) == [0] and parade.board().withdrawn == [1]
}

test "a band isn't sent home for a closing carriage that nobody has heard from" {
  var parade = lined_up(sketch("B W C"), absent: [2])
  parade.report(1, :withdrawn)
  expect march(edit parade) == [] and parade.board().withdrawn == [1]
  parade.report(2, :withdrawn)
  expect march(edit parade) == [0]
}

test "riders keep their place while a float that a latecomer displaced is towed away" {
  var parade = lined_up(sketch("C1WF1 M2 MW WF2RRRF2", horse_gap: 2, stand_by: 2))
  expect march(edit parade, 1) == [0] and calls(edit parade) == [1]
  _ = hear(edit parade, 2, :missing)
  for id in 5..=9 { _ = hear(edit parade, id, :withdrawn) }
  for (id, news) in [(7, News.cleared), (1, :past_start), (2, :ready)] {
    _ = hear(edit parade, id, news)
  }

  _ = march(edit parade)
  if parade.board().withdrawn.has(3) { parade.report(3, :cleared) }
  route = final_route(edit parade)
  expect parade.board().is_over and (route.has(10) or (route.has(3) and route.has(4)))
}

test "a dead end close behind a band doesn't rule out the same clubs in another order" {
  plan = sketch("W W BMMW W C F", horse_gap: 2, max_moving: 3, stand_by: 1)
  var parade = thinned(plan, gone: [5])
  expect march(edit parade) == [0, 2, 3, 4, 1, 6, 7, 8] and parade.board().withdrawn == [5]
}

test "an order that's only found after many dead ends lets everybody march" {
  plan = sketch("B F WR WFW MMM F", horse_gap: 2, max_moving: 2, stand_by: 1)
  var parade = thinned(plan, gone: [6, 4])
  expect march(edit parade).sorted() == [0, 1, 2, 3, 5, 7, 8, 9, 10]
  expect parade.board().withdrawn == [4, 6]
}

test "a spacer is fetched from far ahead" {
  var parade = thinned(sketch("B W " + "B ".repeat(20) + "W R F", stand_by: 2), gone: [22])
  expect march(edit parade) == [0] + List.filled_by(20, at => at + 2) + [1, 23, 24]
}

test "a spacer from far behind is fetched once the wreck in its way is gone" {
  var parade = lined_up(
    sketch("M0 M2 F0 F2 " + "R ".repeat(20) + "F0 " + "C0 R ".repeat(20) + "F1", horse_gap: 2)
  )
  for news in [News.withdrawn, :cleared] { parade.report(2, news) }
  expect parade.board().held == []
}
