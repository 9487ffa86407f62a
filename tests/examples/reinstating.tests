// Taking back a withdrawal.

import ../../core/holds { Hold }
import ../../core/sketch { sketch }
import ../../parade { Call, News }
import ../marshals { calls, closing_up, final_route, hear, lined_up, march, reason, warnings }

test "a withdrawal that's taken back before the parade opens costs no place" {
  var parade = lined_up(sketch("W W W F", stand_by: 2))
  for news in [News.withdrawn, :reinstated] { parade.report(1, news) }
  board = parade.board()
  expect board.withdrawn == [] and board.running_order == [0, 2, 3]
  expect board.held == [Hold { unit: 1, reason: :missing }]

  parade.report(1, :ready)
  expect final_route(edit parade) == [0, 1, 2, 3]
}

test "a reinstated unit is missing, whatever it had reported" {
  var parade = lined_up(sketch("W F"), absent: [0])
  if each(false, true) { parade.report(0, each(News.ready, :missing, :broken_down)) }
  for news in [News.withdrawn, :reinstated] { parade.report(0, news) }
  expect calls(edit parade) == [] and reason(parade, 0) == :missing
}

test "reinstating a unit that isn't withdrawn changes nothing" {
  var parade = lined_up(sketch("W W W W F", stand_by: 2))
  expect march(edit parade, 1) == [0] and calls(edit parade) == [1]
  before = copy parade
  for id in 0..3 {
    expect hear(edit parade, id, :reinstated) == [] and parade == before
  }

  expect parade.report(5, :reinstated) fails :unknown_unit(5)
  expect parade == before
  expect hear(edit parade, 1, :past_start) == [Call { unit: 2, is_resumed: false }]
}

test "a club waits for its reinstated unit" {
  var parade = lined_up(sketch("W WW W F", stand_by: 2))
  expect calls(edit parade) == [0]
  for news in [News.withdrawn, :reinstated] { expect hear(edit parade, 2, news) == [] }
  expect reason(parade, 2) == :missing and reason(parade, 1) == :waiting_for(2)
  expect hear(edit parade, 0, :past_start) == [Call { unit: 3, is_resumed: false }]
  expect hear(edit parade, 2, :ready) == [] and final_route(edit parade) == [0, 3, 1, 2, 4]
}

test "a club waits for a unit that's reinstated a second time" {
  var parade = lined_up(sketch("W RWB F", stand_by: 2))
  expect calls(edit parade) == [0]
  for news in [News.withdrawn, :reinstated, :ready, :withdrawn, :reinstated] {
    expect hear(edit parade, 2, news) == []
  }

  expect reason(parade, 2) == :missing
  for id in [1, 3] { expect reason(parade, id) == :waiting_for(2) }
  for (id, news) in [(0, News.past_start), (2, :ready)] { _ = hear(edit parade, id, news) }
  expect final_route(edit parade) == [0, 1, 2, 3, 4]
}

test "a club doesn't wait for a reinstated unit that has been excused" {
  var parade = lined_up(sketch("W WW W F", stand_by: 2))
  expect calls(edit parade) == [0]
  for news in each(
    [News.excused, :withdrawn, :reinstated],
    [News.withdrawn, :excused, :reinstated],
  ) {
    expect hear(edit parade, 2, news) == []
  }

  expect parade.board().held == [Hold { unit: 2, reason: :missing }]
  expect hear(edit parade, 0, :past_start) == [Call { unit: 1, is_resumed: false }]
}

test "room is kept for a reinstated unit, unless it has been excused" {
  var parade = lined_up(sketch("B W C", stand_by: 2))
  for news in [News.withdrawn, :reinstated] { parade.report(0, news) }
  expect calls(edit parade) == [] and reason(parade, 1) == :kept_for(0)
  if each(false, true) {
    expect hear(edit parade, 0, :excused) == [Call { unit: 1, is_resumed: false }]
  } else {
    parade.report(0, :ready)
    expect final_route(edit parade) == [0, 1, 2]
  }
}

test "a reinstated vehicle keeps its place in its street, and carries on" {
  var parade = lined_up(sketch("F F W F", stand_by: 2))
  expect calls(edit parade) == [0]
  expect hear(edit parade, 0, :withdrawn) == [Call { unit: 2, is_resumed: false }]
  expect reason(parade, 1) == :blocked_by(0)
  for news in [News.reinstated, :reinstated, :ready] { expect hear(edit parade, 0, news) == [] }
  expect hear(edit parade, 2, :past_start) == [Call { unit: 0, is_resumed: true }]
  expect final_route(edit parade) == [2, 0, 1, 3]
}

test "a reinstated vehicle that was towed away has to be lined up" {
  var parade = lined_up(sketch("W F W F", stand_by: 2))
  expect calls(edit parade) == [0]
  for news in [News.withdrawn, :cleared] { expect hear(edit parade, 1, news) == [] }
  expect hear(edit parade, 0, :past_start) == [Call { unit: 2, is_resumed: false }]
  for news in [News.reinstated, :ready] { expect hear(edit parade, 1, news) == [] }
  expect reason(parade, 1) == :not_parked

  parade.line_up("0", [1, 3])
  expect calls(edit parade) == []
  expect hear(edit parade, 2, :past_start) == [Call { unit: 1, is_resumed: false }]
  expect final_route(edit parade) == [0, 2, 1, 3]
}

test "a reinstated vehicle that had left for the start needs no lining up" {
  var parade = lined_up(sketch("F W W F", stand_by: 2))
  expect calls(edit parade) == [0] and hear(edit parade, 0, :cleared) == []
  expect hear(edit parade, 0, :withdrawn) == [Call { unit: 1, is_resumed: false }]
  for news in [News.reinstated, :ready] { expect hear(edit parade, 0, news) == [] }
  expect hear(edit parade, 1, :past_start) == [Call { unit: 2, is_resumed: false }]
  expect hear(edit parade, 2, :past_start) == [Call { unit: 0, is_resumed: true }]
  expect final_route(edit parade) == [1, 2, 0, 3]
}

test "a vehicle that was moved while it was withdrawn goes from where it stands" {
  var parade = lined_up(sketch("F F F1 F2", stand_by: 2))
  parade.report(0, :withdrawn)
  parade.line_up("1", [2, 0])
  for news in [News.reinstated, :ready] { parade.report(0, news) }
  expect final_route(edit parade) == [1, 2, 0, 3]
}

test "a reinstated unit is sent home again, unless its spacer is back too" {
  var parade = lined_up(sketch("R W M F", stand_by: 2))
  expect march(edit parade, 1) == [0] and calls(edit parade) == [1]
  parade.report(1, :withdrawn)
  expect parade.advise().withdrawn == [2] and reason(parade, 3) == :blocked_by(2)
  expect hear(edit parade, 2, :reinstated) == [] and reason(parade, 2) == :missing
  parade.report(2, :ready)
  expect parade.advise().withdrawn == [2] and parade.board().withdrawn == [1, 2]

  for id in [1, 2] { expect hear(edit parade, id, :reinstated) == [] }
  expect hear(edit parade, 2, :ready) == []
  expect hear(edit parade, 1, :ready) == [Call { unit: 1, is_resumed: true }]
  expect final_route(edit parade) == [0, 1, 2, 3]
  expect parade.board().withdrawn == [] and warnings(parade) == []
}

test "a unit that advice has stopped isn't sent home after it's reinstated" {
  var parade = closing_up("R W B F")
  expect parade.advise().stop == [2]
  for news in [News.withdrawn, :reinstated, :ready] { parade.report(2, news) }
  expect march(edit parade) == [] and reason(parade, 2) == :no_safe_place
}

test "nobody is reinstated once the closing float is on its way, or has gone" {
  var parade = lined_up(sketch("W W F"))
  parade.report(1, :withdrawn)
  expect march(edit parade, 1) == [0] and calls(edit parade) == [2]
  if each(false, true) { parade.report(2, :past_start) }
  if parade.board().is_over { parade.report(2, each(News.ready, :finished, :dropped_out)) }

  before = copy parade
  expect parade.report(1, :reinstated) fails :closing_float_not_last
  for id in [0, 2] { parade.report(id, :reinstated) }
  expect parade == before
}

test "a closing float that has stopped on its way waits for a reinstated unit" {
  var parade = lined_up(sketch("W F"))
  parade.report(0, :withdrawn)
  expect calls(edit parade) == [1] and hear(edit parade, 1, :missing) == []
  expect hear(edit parade, 0, :reinstated) == [] and hear(edit parade, 1, :ready) == []
  expect parade.report(1, :crossed_anyway) fails :closing_float_not_last
  expect hear(edit parade, 0, :ready) == [Call { unit: 0, is_resumed: false }]
  expect hear(edit parade, 0, :past_start) == [Call { unit: 1, is_resumed: true }]
}

test "a parade that ended without its closing float goes on when somebody is reinstated" {
  var parade = lined_up(sketch("W W F"))
  for id in [1, 2] { parade.report(id, :withdrawn) }
  expect march(edit parade) == [0] and parade.board().is_over
  for id in [1, 2] {
    expect hear(edit parade, id, :reinstated) == [] and not parade.board().is_over
    parade.report(id, :ready)
    expect march(edit parade) == [id] and parade.board().is_over
  }
}

test "a unit that's reinstated after the closing float's club set off goes before that float" {
  var parade = lined_up(sketch("W WWF"))
  parade.report(0, :withdrawn)
  expect calls(edit parade) == [1]
  for news in [News.reinstated, :ready] { expect hear(edit parade, 0, news) == [] }
  expect final_route(edit parade) == [1, 2, 0, 3]
}

test "an uncalled unit gives way to a reinstated closing float" {
  var parade = lined_up(sketch("B W C"))
  for id in [1, 2] { parade.report(id, :withdrawn) }
  for news in [News.reinstated, :ready] { parade.report(2, news) }
  expect final_route(edit parade) == [2] and parade.board().withdrawn == [0, 1]
}

test "a reinstated closing float isn't excused for the sake of a unit that has to give way to it" {
  var parade = lined_up(sketch("BWC"))
  for id in [1, 2] { parade.report(id, :withdrawn) }
  expect parade.board().running_order == [0]
  expect hear(edit parade, 2, :reinstated) == [] and reason(parade, 0) == :waiting_for(2)
  expect hear(edit parade, 2, :ready) == [Call { unit: 2, is_resumed: false }]
}

test "two withdrawals that are taken back in time cost no place, in either order" {
  var parade = lined_up(sketch("W RWB F", stand_by: 2))
  expect calls(edit parade) == [0]
  for id in [1, 2] { _ = hear(edit parade, id, :withdrawn) }
  for id in each([1, 2], [2, 1]) { _ = hear(edit parade, id, :reinstated) }
  for (id, news) in [(2, News.ready), (0, :past_start), (1, :ready)] {
    _ = hear(edit parade, id, news)
  }

  expect final_route(edit parade) == [0, 1, 2, 3, 4]
}

test "a withdrawal that's taken back splits no club" {
  var parade = lined_up(sketch("F1 RC1 WBM2", stand_by: 2))
  for news in [News.withdrawn, :reinstated] { parade.report(3, news) }
  _ = march(edit parade)
  parade.report(3, :ready)
  expect final_route(edit parade) == [0, 1, 2, 3, 4, 5]
}

test "a club waits for a reinstated unit if it would have waited for a missing one" {
  var parade = lined_up(sketch("RR W B F"))
  parade.report(2, :withdrawn)
  for news in each([News.missing, :missing], [News.withdrawn, :reinstated]) {
    parade.report(1, news)
  }

  expect calls(edit parade) == [] and reason(parade, 0) == :waiting_for(1)
  parade.report(1, :ready)
  expect final_route(edit parade) == [0, 1, 4]
}

test "a place that was given during a withdrawal is kept while anybody is still withdrawn" {
  var parade = lined_up(sketch("RWB F"))
  for id in [1, 0] { parade.report(id, :withdrawn) }
  for news in [News.reinstated, :ready] { parade.report(0, news) }
  expect final_route(edit parade) == [2, 3]
}

test "a club doesn't wait for a reinstated unit that would take the place of one of its own" {
  var parade = lined_up(sketch("RWB F"))
  for id in [0, 1] { parade.report(id, :withdrawn) }
  parade.report(0, :reinstated)
  expect parade.board().running_order == [2, 3] and reason(parade, 0) == :missing
  parade.report(0, :ready)
  expect final_route(edit parade) == [2, 3] and parade.board().withdrawn == [0, 1]
}

test "a club doesn't wait for a reinstated unit if another would take its place meanwhile" {
  var parade = lined_up(sketch("RR W B F"))
  for id in [1, 2] { parade.report(id, :withdrawn) }
  expect parade.board().running_order == [0, 4] and reason(parade, 3) == :no_safe_place
  parade.report(1, :reinstated)
  expect parade.board().running_order == [0, 4]
  parade.report(1, :ready)
  expect final_route(edit parade) == [0, 1, 4] and parade.board().withdrawn == [2, 3]
}

test "a club waits for a reinstated unit that has no place, if that costs nobody else one" {
  var parade = lined_up(sketch("RWB F"))
  for id in [1, 2] { parade.report(id, :withdrawn) }
  parade.report(2, :reinstated)
  expect calls(edit parade) == [] and reason(parade, 0) == :waiting_for(2)
  parade.report(2, :ready)
  expect final_route(edit parade) == [0, 3]
}

test "a club waits for its reinstated unit as soon as that costs nobody a place" {
  var parade = lined_up(sketch("W RWB F", stand_by: 2))
  for id in [1, 2] { parade.report(id, :withdrawn) }
  expect calls(edit parade) == [0]
  expect hear(edit parade, 1, :reinstated) == [] and parade.board().running_order == [3, 4]
  is_excused = each(false, true)
  if is_excused { parade.report(1, :excused) }
  for news in [News.reinstated, :ready] { parade.report(2, news) }
  expect reason(parade, 3) == if is_excused { none } else { some(:waiting_for(1)) }
}
