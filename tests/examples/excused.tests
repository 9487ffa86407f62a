// Clubs that go without their excused units, and the places that those have to give up.

import ../../core/holds { Hold }
import ../../core/sketch { sketch }
import ../../parade { News }
import ../marshals { calls, final_route, hear, lined_up, march, reason }

test "a club goes without an excused unit, which follows later" {
  var parade = lined_up(sketch("WWF F W F"), absent: [0])
  parade.report(0, :excused)
  expect march(edit parade, 3) == [1, 2, 3]
  parade.report(0, :ready)
  expect march(edit parade) == [0, 4, 5]
}

test "an excused unit rejoins its club if it comes in time" {
  var parade = lined_up(sketch("W W WW W F", stand_by: 4))
  parade.report(3, :missing)
  parade.report(3, :excused)
  expect march(edit parade, each(1, 2, 3)).size > 0
  parade.report(3, :ready)
  _ = march(edit parade)
  expect parade.board().started[..4].sorted() == [0, 1, 2, 3]
}

test "a unit stays excused after it has been ready" {
  var parade = lined_up(sketch("W WW W F", stand_by: 2))
  for news in [News.missing, :excused, :ready, :missing] { parade.report(2, news) }
  expect march(edit parade) == [0, 1, 3]
  expect parade.board().held == [Hold { unit: 2, reason: :missing }]
  parade.report(2, :ready)
  expect final_route(edit parade) == [0, 1, 3, 2, 4]
}

test "a club is put together again when its excused spacer comes in time" {
  var parade = lined_up(sketch("W W RWB W W F"))
  for news in [News.missing, :excused, :ready] { parade.report(3, news) }
  expect march(edit parade) == [0, 1, 2, 3, 4, 5, 6, 7]
}

test "a club goes without an excused float that's behind a music float with no place" {
  var parade = lined_up(sketch("R WW M WF F1", horse_gap: 2))
  expect march(edit parade, 1) == [0]
  for id in [1, 2] { parade.report(id, :withdrawn) }
  parade.report(5, :excused)
  expect parade.board().running_order == [4, 6]
  expect parade.board().held
    == [Hold { unit: 3, reason: :no_safe_place }, Hold { unit: 5, reason: :blocked_by(3) }]
}

test "a club that's parked on both sides of an excused float is split" {
  var parade = lined_up(sketch("W FF F F1"), absent: [0])
  parade.report(3, :excused)
  parade.line_up("0", [1, 3, 2])
  expect march(edit parade) == [1, 3, 2]
}

test "an excused float stays with its club if another of the club's is parked behind it" {
  var parade = lined_up(sketch("C FFM M1", horse_gap: 2))
  parade.report(2, :excused)
  for news in [News.missing, :ready] { parade.report(0, news) }
  expect parade.board().running_order == [0, 1, 2, 3, 4]
}

test "a club doesn't wait for a place for its excused band" {
  var parade = lined_up(sketch("R WW BW F", horse_gap: 2), absent: [1])
  expect march(edit parade) == [0]
  parade.report(3, :excused)
  expect march(edit parade) == [4]
  parade.report(1, :ready)
  expect march(edit parade) == [1, 2, 3, 5]
}

test "a club that goes without its excused units isn't bound by the order that they needed" {
  var parade = lined_up(sketch("CCF1M2FR W B F1"), absent: [2, 4])
  for id in [0, 1, 3, 4] { parade.report(id, :excused) }
  expect march(edit parade) == [6, 7]
  parade.report(2, :ready)
  expect march(edit parade).sorted() == [0, 1, 2, 3, 5]
}

test "an excused latecomer doesn't take the place of a band that's waiting for a spacer" {
  var parade = lined_up(sketch("R R W W B F", horse_gap: 2, stand_by: 2), absent: [2])
  for news in [News.missing, :excused] { parade.report(1, news) }
  expect march(edit parade) == [0, 3]
  expect hear(edit parade, 1, :ready) == [] and reason(parade, 1) == :kept_for(4)
  if each(false, true) {
    parade.report(2, :ready)
    expect final_route(edit parade) == [0, 3, 2, 4, 5] and parade.board().withdrawn == [1]
  } else {
    parade.report(2, :withdrawn)
    expect final_route(edit parade) == [0, 3, 1, 5] and parade.board().withdrawn == [2, 4]
  }
}

test "an excused latecomer doesn't take the place of riders who wait for their float" {
  var parade = lined_up(sketch("B W RF", stand_by: 2))
  for news in [News.missing, :excused] { parade.report(0, news) }
  expect calls(edit parade) == [1]
  for (id, news) in [(3, News.broken_down), (1, :past_start), (0, :ready)] {
    expect hear(edit parade, id, news) == []
  }

  parade.report(3, :ready)
  expect final_route(edit parade) == [1, 2, 3] and parade.board().withdrawn == [0]
}

test "an excused unit gives way to one that isn't, even if it had the place" {
  var parade = lined_up(sketch("R W B F"))
  for (id, news) in [(1, News.withdrawn), (0, :excused)] { parade.report(id, news) }
  expect final_route(edit parade) == [2, 3]
}

test "an excused vehicle gives way to a unit that isn't excused" {
  var parade = lined_up(sketch("M W R F1", stand_by: 2))
  for (id, news) in [(1, News.withdrawn), (0, :excused)] { parade.report(id, news) }
  expect final_route(edit parade) == [2, 3] and parade.board().withdrawn == [0, 1]
}

test "an excused vehicle doesn't give way if an unexcused one is parked behind it" {
  var parade = lined_up(sketch("M M W R F1", stand_by: 2))
  for (id, news) in [(2, News.withdrawn), (0, :excused)] { parade.report(id, news) }
  expect final_route(edit parade) == [0, 1, 4] and parade.board().withdrawn == [2, 3]
}

test "an excused unit doesn't rejoin its club at the cost of a held unit's place" {
  var parade = lined_up(sketch("R FM W M"))
  for (id, news) in [(0, News.missing), (2, :missing), (2, :excused)] { parade.report(id, news) }
  expect march(edit parade) == [1] and hear(edit parade, 2, :ready) == []
  parade.report(0, :ready)
  expect final_route(edit parade) == [1, 0, 3, 2, 4]
}

test "an excused unit gets a place that's left when others give way to the closing float" {
  var parade = lined_up(sketch("WB W R W C"))
  expect march(edit parade, 1) == [0]
  for (id, news) in [(3, News.excused), (2, :withdrawn), (5, :broken_down), (4, :withdrawn)] {
    parade.report(id, news)
  }

  expect parade.board().running_order == [3]
}
