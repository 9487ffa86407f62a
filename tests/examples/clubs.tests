// Keeping a club together, changing its own order, and splitting it as a last resort.

import ../../core/holds { Hold }
import ../../core/sketch { sketch }
import ../marshals { calls, lined_up, march, thinned }

test "a club changes its own order to stay together" {
  var parade = lined_up(sketch("WRWB W F"))
  parade.report(2, :withdrawn)
  expect march(edit parade) == [1, 0, 3, 4, 5]
}

test "a club changes its own order so that a band doesn't depend on missing spacers" {
  var parade = lined_up(sketch("WWR W W BF", horse_gap: 2))
  for id in [3, 4] { parade.report(id, :missing) }
  expect march(edit parade) == [2, 0, 1]
  for id in [3, 4] { parade.report(id, :withdrawn) }
  expect march(edit parade) == [5, 6]
}

test "a club puts its walkers where they give both of its carriages a place" {
  var parade = lined_up(sketch("WMWCWC W M1"))
  parade.report(0, :missing)
  parade.report(6, :withdrawn)
  parade.report(0, :ready)
  expect parade.board().running_order == [1, 0, 3, 5, 2, 4, 7]
}

test "a carriage goes inside its club, even if the one that's parked behind it has no place" {
  var parade = lined_up(sketch("BMFCFC W M1"))
  parade.report(0, :missing)
  parade.report(6, :withdrawn)
  parade.report(0, :ready)
  expect parade.board().running_order == [0, 1, 2, 3, 4, 7]
}

test "a club that has lost its spacers changes its order, so that others can get out" {
  var parade = thinned(sketch("RWW MM1F2F1 C1RF1", horse_gap: 2), gone: [5])
  parade.report(1, :withdrawn)
  expect parade.board().running_order == [3, 4, 6, 2, 0, 7, 8, 9]
}

test "a club changes its own order to save another club's unit" {
  var parade = thinned(sketch("FR WW MF", horse_gap: 2, stand_by: 2), gone: [3])
  expect march(edit parade) == [1, 0, 2, 4, 5]
}

test "a club changes its own order to keep another club together" {
  var parade = thinned(sketch("F1R FMF1", stand_by: 2), gone: [2])
  expect march(edit parade) == [1, 0, 3, 4]
}

test "a club that has set off changes its own order to save another club's unit" {
  var parade = lined_up(sketch("WFR WW MF", horse_gap: 2))
  expect calls(edit parade) == [0]
  parade.report(4, :withdrawn)
  expect march(edit parade) == [0, 2, 1, 3, 5, 6]
}

test "a club changes its own order however much of the parade is behind it" {
  var parade = thinned(sketch("FR WW " + "M ".repeat(30) + "F", horse_gap: 2), gone: [3])
  expect march(edit parade) == [1, 0, 2] + List.filled_by(31, at => at + 4)
}

test "a club that loses a spacer keeps its turn, if it's safe in another order of its own" {
  var parade = lined_up(sketch("W RWBW W W F", stand_by: 2))
  expect calls(edit parade) == [0]
  parade.report(2, :withdrawn)
  expect march(edit parade) == [0, 1, 4, 3, 5, 6, 7]
}

test "a club keeps its turn in another order, even if its wreck splits another club" {
  var parade = lined_up(sketch("W RFBW W W BFR F1", stand_by: 2))
  parade.report(8, :excused)
  expect calls(edit parade) == [0]
  parade.report(2, :withdrawn)
  expect parade.board().running_order[..3] == [1, 4, 3]
}

test "a club stays together behind a music float that has no place" {
  var parade = lined_up(sketch("R WW M WF F1", horse_gap: 2))
  expect march(edit parade, 1) == [0]
  for id in [1, 2] { parade.report(id, :withdrawn) }
  expect parade.board().held == [
    Hold { unit: 3, reason: :no_safe_place },
    Hold { unit: 4, reason: :waiting_for(5) },
    Hold { unit: 5, reason: :blocked_by(3) },
  ]

  expect march(edit parade) == [] and parade.board().withdrawn == [1, 2, 3]
  parade.report(3, :cleared)
  expect march(edit parade) == [4, 5, 6]
}

test "a club that has set off is put together again when its spacer is back" {
  var parade = lined_up(sketch("RWB W F"))
  expect calls(edit parade) == [0]
  parade.report(1, :missing)
  expect parade.advise().move_off == [] and parade.board().running_order == [3, 2, 4]
  parade.report(1, :ready)
  expect march(edit parade) == [0, 1, 2, 3, 4]
}

test "a club isn't split while a spacer may still come" {
  var parade = lined_up(sketch("B W W WR F", horse_gap: 2), absent: [1, 2])
  expect march(edit parade) == [0]
  parade.report(1, :ready)
  expect march(edit parade) == [1, 3, 4]
}

test "a club that doesn't fit whole is split, so that the rest of it can go" {
  var parade = lined_up(sketch("R W W WB F", horse_gap: 3))
  expect march(edit parade, 1) == [0]
  for id in [1, 2] { parade.report(id, :withdrawn) }
  expect march(edit parade) == [3, 5] and parade.board().withdrawn == [1, 2, 4]
}

test "a club that has to be split keeps its turn for its first part" {
  var parade = lined_up(sketch("W RWB W W F", stand_by: 2))
  expect calls(edit parade) == [0]
  parade.report(2, :withdrawn)
  expect march(edit parade) == [0, 1, 4, 3, 5, 6]
}
