// A parade with no mishaps, and reports that are refused or repeated. tests/examples has the rest.

import ./core/sketch { sketch }
import ./tests/marshals { calls, hear, lined_up, march }

test "a parade with no mishaps goes as published" {
  var parade = lined_up(sketch("RWF BF1 WC W MF", max_moving: each(1, 3, 99)))
  expect not parade.board().is_over
  expect march(edit parade) == [0, 1, 2, 3, 4, 5, 6, 7, 8, 9]
  expect parade.board().is_over
}

test "a bad plan makes no parade" { expect Parade(sketch("R B F")) fails :too_close(0, 1) }

test "calls keep pace with the units that cross the start" {
  var parade = lined_up(sketch("W W W W W F", max_moving: 2, stand_by: 2))
  first = parade.advise()
  expect first.move_off.map(call => call.unit) == [0, 1] and first.stand_by == [2, 3]
  expect parade.advise() == Advice { ..first, move_off: [] }

  parade.report(0, :past_start)
  next = parade.advise()
  expect next.move_off == [Call { unit: 2, is_resumed: false }] and next.stand_by == [3, 4]
}

test "a report that can't be right is refused" {
  var parade = lined_up(sketch("W W W F"))
  _ = march(edit parade, 1)
  parade.report(1, :withdrawn)

  expect parade.report(-1, :ready) fails :unknown_unit(-1)
  expect parade.report(4, :ready) fails :unknown_unit(4)
  expect parade.report(0, each(News.broken_down, News.withdrawn)) fails :already_started(0)
  expect parade.report(1, each(News.ready, News.past_start)) fails :already_withdrawn(1)
  expect parade.report(2, :past_start) fails :not_called(2)
  expect parade.report(2, :cleared) fails :not_a_vehicle(2)
}

test "news that's repeated changes nothing" {
  var parade = lined_up(sketch("F F F"))
  _ = parade.advise()
  news = each(News.all)
  if news is :finished | :dropped_out { parade.report(0, :past_start) }
  if news is :reinstated { parade.report(0, :withdrawn) }
  parade.report(0, news)
  once = copy parade
  parade.report(0, news)
  expect parade == once
}

test "a late message that a unit is ready doesn't call it again" {
  var parade = lined_up(sketch("W W F"))
  _ = march(edit parade, 1)
  parade.report(0, :ready)
  expect march(edit parade) == [1, 2]
}

test "the same news, heard twice, calls nobody new" {
  var parade = lined_up(sketch("BWC F1WR RR C", max_moving: 3, stand_by: 2))
  for id in [0, 1] { parade.report(id, :missing) }
  parade.report(2, :withdrawn)
  expect calls(edit parade).has(5)
  _ = hear(edit parade, 5, :missing)
  once = parade.board()
  parade.report(5, :missing)
  expect parade.board() == once and calls(edit parade) == []
}

test "a street that's reported twice leaves the board as it was" {
  var parade = lined_up(sketch("BM1 BM2 M2W B F F2 R F2", horse_gap: 2, max_moving: 3))
  parade.line_up("2", [8, 10, 4, 3])
  once = copy parade
  parade.line_up("2", [8, 10, 4, 3])
  expect parade == once
}

// The repairs of this parade go back and forth between two orders.
test "a repeat about the route or a needless reinstatement changes nothing, where a repair would" {
  plan = Plan { ..sketch("CF1 RCRWM1 F2 WB F", max_moving: 3, stand_by: 2), max_on_route: 3 }
  var parade = lined_up(plan)
  expect calls(edit parade) == [0, 1, 2]
  for id in [2, 0] { parade.report(id, :past_start) }
  parade.report(2, :finished)
  parade.report(0, :dropped_out)
  expect calls(edit parade) == [3, 4]
  parade.report(4, :broken_down)
  expect calls(edit parade) == [5]
  parade.report(10, :missing)
  parade.report(5, :past_start)
  parade.rejoin(0, behind: 5)
  parade.report(5, :dropped_out)

  once = copy parade
  for (id, news) in [(5, News.dropped_out), (2, :finished), (0, :crossed_anyway)] {
    parade.report(id, news)
    expect parade == once
  }

  for id in 0..plan.units.size {
    parade.report(id, :reinstated)
    expect parade == once
  }

  parade.rejoin(5, behind: 0)
  rejoined = copy parade
  parade.rejoin(5, behind: 0)
  expect parade == rejoined
}
