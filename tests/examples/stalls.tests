// Units that break down or go missing after they were ready, and then get going again.

import ../../core/holds { Hold }
import ../../core/sketch { sketch }
import ../../parade { Call, News }
import ../marshals { calls, final_route, hear, lined_up, march, thinned }

test "a unit that's stopped on its way carries on, and isn't released again" {
  var parade = lined_up(sketch("W F"))
  expect calls(edit parade) == [0]
  parade.report(0, each(News.broken_down, News.missing))
  expect calls(edit parade) == []
  expect parade.report(0, :past_start) fails :not_called(0)

  parade.report(0, :ready)
  expect parade.advise().move_off == [Call { unit: 0, is_resumed: true }]
}

test "other streets go on while a float is stuck" {
  var parade = lined_up(sketch("F0 WF0 F1 W F2"))
  parade.report(0, :broken_down)
  expect march(edit parade) == [3, 4]
  parade.report(0, :ready)
  expect march(edit parade) == [0, 1, 2, 5]
}

test "a club that has set off goes on without a broken float, which follows between two clubs" {
  var parade = lined_up(sketch("WFW WW W F1"))
  expect march(edit parade, 1) == [0]
  parade.report(1, :broken_down)
  expect march(edit parade, 2) == [2, 3]
  parade.report(1, :ready)
  expect march(edit parade) == [4, 1, 5, 6]
}

test "a unit that's mended before the parade opens gets its own place back" {
  var parade = lined_up(sketch("F WF W F", stand_by: 3))
  parade.report(0, :broken_down)
  parade.report(0, :ready)
  expect march(edit parade) == [0, 1, 2, 3, 4]
}

test "a club whose only called unit was stopped hasn't set off" {
  var parade = thinned(sketch("CFBWCF", stand_by: 1), gone: [3, 4])
  expect calls(edit parade) == [0]
  parade.report(0, :broken_down)
  expect calls(edit parade) == []
  parade.report(0, :ready)
  expect march(edit parade) == [0, 1, 2, 5] and parade.board().withdrawn == [3, 4]
}

test "a carriage that stalls for a moment goes back into its club, and isn't sent home" {
  var parade = lined_up(sketch("F1CF1 M2"))
  expect march(edit parade, 1) == [0]
  for news in [News.broken_down, :ready] { parade.report(1, news) }
  expect march(edit parade) == [1, 2, 3]
}

test "a carriage that stalls gets its place back, with the spacers that are parked behind it" {
  var parade = lined_up(sketch("FCW FW M1", horse_gap: 3))
  expect march(edit parade, 1) == [0]
  for news in [News.broken_down, :ready] { parade.report(1, news) }
  expect march(edit parade) == [1, 2, 3, 4, 5]
}

test "a carriage that's mended while its club is being called gets its published place back" {
  var parade = lined_up(sketch("FWCW FW M1", horse_gap: 3))
  expect march(edit parade, 1) == [0]
  parade.report(2, :broken_down)
  expect march(edit parade, 1) == [1]
  parade.report(2, :ready)
  expect march(edit parade) == [2, 3, 4, 5, 6]
}

test "a stall costs no place when a club had changed its own order" {
  var parade = thinned(sketch("FM2BW F2B WFCF2", horse_gap: 2), gone: [6])
  before = parade.board()
  for news in [News.broken_down, :ready] { parade.report(5, news) }
  expect before.held == [] and parade.board() == before
}

test "a stall costs no place when the closing club had been split" {
  var parade = thinned(sketch("CWB F1RF1"), gone: [3])
  before = parade.board()
  for news in [News.broken_down, :ready] { parade.report(0, news) }
  expect before.held == [] and parade.board() == before
}

test "a float that stalls after it has left its street is told to carry on" {
  var parade = lined_up(sketch("F W F1", stand_by: 2))
  expect calls(edit parade) == [0]
  for news in [News.cleared, :broken_down] { parade.report(0, news) }
  expect calls(edit parade) == [1]
  parade.report(0, :ready)
  expect calls(edit parade) == []
  parade.report(1, :past_start)
  expect parade.advise().move_off == [Call { unit: 0, is_resumed: true }]
  expect march(edit parade) == [0, 2]
}

test "a float that's cleared again while it's stopped has to be lined up" {
  var parade = lined_up(sketch("F W F1", stand_by: 2))
  expect calls(edit parade) == [0]
  for news in [News.cleared, :broken_down, :cleared, :ready] { parade.report(0, news) }
  expect march(edit parade) == [1]
    and parade.board().held == [Hold { unit: 0, reason: :not_parked }]
  parade.line_up("0", [0])
  expect march(edit parade) == [0, 2]
}

test "a float that stalls on its way costs those behind it no place" {
  var parade = thinned(sketch("FCR FCFMM"), gone: [5])
  expect calls(edit parade) == [0]
  for news in [News.missing, :ready] { parade.report(0, news) }
  expect march(edit parade, 4) == [0, 1, 2, 3]
}

test "a club that has set off lets a stalled float out first, if its own carriage is behind it" {
  var parade = lined_up(sketch("C W M2 W BF1C2C1 F1 M1", max_moving: 3))
  for news in [News.broken_down, :cleared] { parade.report(0, news) }
  expect calls(edit parade) == [1, 2, 3]
  expect hear(edit parade, 1, :past_start).size == 1
  for (id, news) in [(2, News.broken_down), (3, :past_start), (4, :past_start)] {
    expect hear(edit parade, id, news) == []
  }

  parade.report(2, :ready)
  expect parade.board().running_order == [2, 5, 6, 7, 8, 9]
}

test "a band has a place if it fits once the club that has set off lets another go first" {
  var parade = lined_up(sketch("C2 RC1RW F2 B F2F2", horse_gap: 2, max_moving: 3))
  expect calls(edit parade) == [0, 1, 2]
  for (id, news) in [(0, News.broken_down), (1, :past_start), (2, :broken_down), (3, :past_start)] {
    _ = hear(edit parade, id, news)
  }

  parade.report(0, :ready)
  expect parade.board().running_order == [0, 4, 5, 6, 7, 8]
}

test "a stalled vehicle that's overtaken by its spacer costs a place, unless it's towed away" {
  var parade = lined_up(sketch("MF1 CF2", max_moving: 2, stand_by: 2))
  expect calls(edit parade) == [0, 1]
  for (id, news) in [(0, News.broken_down), (1, :past_start)] { _ = hear(edit parade, id, news) }
  if each(false, true) {
    _ = hear(edit parade, 0, :ready)
    expect final_route(edit parade) == [1, 0, 3] and parade.board().withdrawn == [2]
  } else {
    for news in [News.withdrawn, :cleared] { _ = hear(edit parade, 0, news) }
    expect final_route(edit parade) == [1, 2, 3] and parade.board().withdrawn == [0]
  }
}
