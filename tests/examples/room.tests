// Keeping room for held units, and the clubs that are kept back or go out of turn for it.

import ../../core/holds { Hold }
import ../../core/sketch { sketch }
import ../../parade { News }
import ../marshals { calls, final_route, lined_up, march, reason }

test "nobody is called while the only spacer is kept for latecomers" {
  var parade = lined_up(sketch("R W B F", stand_by: 2), absent: [0, 2])
  expect march(edit parade) == []
  expect parade.board().held[1] == Hold { unit: 1, reason: :kept_for(0) }
  parade.report(2, :ready)
  expect march(edit parade) == [2, 1]
  parade.report(0, :ready)
  expect march(edit parade) == [0, 3]
}

test "spacers are kept for a music float that's stuck behind a latecomer" {
  var parade = lined_up(sketch("F M W W R F1", horse_gap: 2, stand_by: 2), absent: [0])
  expect march(edit parade) == [2, 4, 3]
  parade.report(0, :ready)
  expect march(edit parade) == [0, 1, 5]
}

test "room is kept for a music float that's behind a wreck" {
  var parade = lined_up(sketch("F M W R F1"))
  parade.report(0, :withdrawn)
  expect march(edit parade) == [3, 2]
  parade.report(0, :cleared)
  expect march(edit parade) == [1, 4]
}

test "no room is kept for a unit that's excused or withdrawn" {
  var parade = lined_up(sketch("R W B F", stand_by: 2), absent: [0, 2])
  expect calls(edit parade) == []
  parade.report(0, each(News.excused, News.withdrawn))
  expect calls(edit parade) == [1]
}

test "the board names the latecomer that would lose its place" {
  var parade = lined_up(sketch("R R W B F"), absent: [1, 3])
  expect march(edit parade) == [0]
  expect parade.board().held[1] == Hold { unit: 2, reason: :kept_for(1) }
}

test "a club changes its own order to keep room for a latecomer" {
  var parade = lined_up(sketch("B W WR F"), absent: [0])
  parade.report(1, :withdrawn)
  expect march(edit parade) == [3, 2]
  parade.report(0, :ready)
  expect march(edit parade) == [0, 4]
}

test "riders keep their place while their club waits for a latecomer" {
  var parade = lined_up(sketch("RR W B F"))
  for (id, news) in [(2, News.withdrawn), (1, :missing)] { parade.report(id, news) }
  expect calls(edit parade) == [] and reason(parade, 3) == :kept_for(0)
  parade.report(1, :ready)
  expect final_route(edit parade) == [0, 1, 4]
}

test "a club that was kept back has its turn again if the mishap is over before any advice" {
  var parade = lined_up(sketch("R W B F", stand_by: 2))
  parade.report(0, :missing)
  expect parade.board().running_order == [2, 1, 3]
  parade.report(0, :ready)
  expect march(edit parade) == [0, 1, 2, 3]
}

test "a club that has been told to stand by out of turn keeps that turn" {
  var parade = lined_up(sketch("W R W B F", stand_by: 1), absent: [1])
  expect calls(edit parade) == [0]
  parade.report(1, :missing)
  expect parade.advise().stand_by == [3]
  parade.report(1, :ready)
  expect march(edit parade) == [0, 3, 2, 1, 4]
}

test "no club goes out of turn if the closing float would then need a missing spacer" {
  var parade = lined_up(sketch("R W W M", horse_gap: 2), absent: [2])
  parade.report(2, :missing)
  expect march(edit parade) == []
    and parade.board().held[1] == Hold { unit: 1, reason: :kept_for(0) }
  parade.report(2, :withdrawn)
  expect march(edit parade) == [1, 3]
}

test "the closing club's spacer isn't called while another club is kept back" {
  var parade = lined_up(sketch("BW F WM FM1 M2WWC2", horse_gap: 2, max_moving: 2, stand_by: 2))
  parade.report(0, :missing)
  for id in [5, 9, 1] { parade.report(id, :withdrawn) }
  _ = march(edit parade)
  parade.report(0, :ready)
  expect final_route(edit parade).sorted() == [0, 2, 3, 4, 6, 7, 8, 10]
}

test "a club that has set off goes on, even at the cost of its own latecomer's place" {
  var parade = lined_up(sketch("WBW R F"))
  expect march(edit parade, 1) == [0]
  parade.report(1, :missing)
  expect march(edit parade) == [2, 3]
}

test "a club that has set off keeps back a spacer that the units behind its latecomer need" {
  var parade = lined_up(sketch("RWF1CF2MF1"))
  expect march(edit parade, 1) == [0]
  parade.report(3, :missing)
  expect march(edit parade) == [1, 2] and reason(parade, 4) == :kept_for(3)
  parade.report(3, :ready)
  expect march(edit parade) == [3, 4, 5, 6]
}

test "a club that goes on without a carriage remembers which spacers those behind it need" {
  var parade = lined_up(sketch("F1RCFRCWWB F2 M M", horse_gap: 2))
  expect march(edit parade, 1) == [0] and calls(edit parade) == [1]
  parade.report(2, :missing)
  _ = march(edit parade)
  parade.report(2, :ready)
  expect final_route(edit parade).size == 12
}
