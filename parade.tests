import ./core/holds { Reason }
import ./core/sketch { sketch }

// Returns a parade in which everybody is ready, apart from the given units.
fn lined_up(plan: Plan, absent: [Int] = []) -> Parade {
  var parade = Parade(plan)
  for id in 0..plan.units.size {
    if not absent.has(id) { parade.report(id, :ready) }
  }

  parade
}

fn Parade.calls(edit self) -> List<UnitId> { @advise().move_off.map(call => call.unit) }

// Lets up to `limit` more units cross the start, and returns them.
fn Parade.march(edit self, limit: Int = 1_000_000) -> List<UnitId> {
  var crossed = List<UnitId>()
  while crossed.size < limit {
    _ = @advise()
    id = @gate.moving.first() else break
    @report(id, :past_start)
    crossed.push(id)
  }

  crossed
}

test "a parade with no mishaps goes as published" {
  var parade = lined_up(sketch("RWF BF1 WC W MF", max_moving: each(1, 3, 99)))
  expect not parade.board().is_over
  expect parade.march() == [0, 1, 2, 3, 4, 5, 6, 7, 8, 9]
  expect parade.board().is_over
}

test "a bad plan makes no parade" { expect Parade(sketch("R B F")) fails :too_close(0, 1) }

test "calls keep pace with the units that cross the start" {
  var parade = lined_up(sketch("W W W W W F", max_moving: 2, stand_by: 2))
  first = parade.advise()
  expect first.move_off.map(call => call.unit) == [0, 1] and first.stand_by == [2, 3]
  expect parade.advise() == Advice { ..first, move_off: [] }

  parade.report(0, :past_start)
  next = parade.advise()
  expect next.move_off == [Call { unit: 2, is_resumed: false }] and next.stand_by == [3, 4]
}

test "a unit that's stopped on its way carries on, and isn't released again" {
  var parade = lined_up(sketch("W F"))
  expect parade.calls() == [0]
  parade.report(0, each(News.broken_down, News.missing))
  expect parade.calls() == []
  expect parade.report(0, :past_start) fails :not_called(0)

  parade.report(0, :ready)
  expect parade.advise().move_off == [Call { unit: 0, is_resumed: true }]
}

test "a wreck holds up the closing float until it's towed away" {
  var parade = lined_up(sketch("F F"))
  parade.report(0, :withdrawn)
  expect parade.march() == []
  parade.report(0, :cleared)
  expect parade.march() == [1]
  expect parade.board().withdrawn == [0] and parade.board().is_over
}

test "a report that can't be right is refused" {
  var parade = lined_up(sketch("W W W F"))
  _ = parade.march(1)
  parade.report(1, :withdrawn)

  expect parade.report(-1, :ready) fails :unknown_unit(-1)
  expect parade.report(4, :ready) fails :unknown_unit(4)
  expect parade.report(0, each(News.broken_down, News.withdrawn)) fails :already_started(0)
  expect parade.report(1, each(News.ready, News.past_start)) fails :already_withdrawn(1)
  expect parade.report(2, :past_start) fails :not_called(2)
  expect parade.report(2, :cleared) fails :not_a_vehicle(2)
}

test "news that's repeated changes nothing" {
  var parade = lined_up(sketch("F F F"))
  _ = parade.advise()
  news = each(News.all)
  if news is :finished | :dropped_out { parade.report(0, :past_start) }
  if news is :reinstated { parade.report(0, :withdrawn) }
  parade.report(0, news)
  once = copy parade
  parade.report(0, news)
  expect parade == once
}

test "a late message that a unit is ready doesn't call it again" {
  var parade = lined_up(sketch("W W F"))
  _ = parade.march(1)
  parade.report(0, :ready)
  expect parade.march() == [1, 2]
}

test "a club with a missing unit goes later as a whole, behind those who are standing by" {
  var parade = lined_up(sketch("WW W W W W F", stand_by: 2), absent: [1])
  expect parade.calls() == [2]
  expect parade.board().held
    == [Hold { unit: 0, reason: :waiting_for(1) }, Hold { unit: 1, reason: :missing }]

  parade.report(1, :ready)
  expect parade.march() == [2, 3, 4, 0, 1, 5, 6]
}

test "a unit isn't missing until its turn comes" {
  var parade = lined_up(sketch("W W W F", stand_by: 2), absent: [1, 2])
  expect parade.advise().stand_by == [1, 2] and parade.board().held == []
}

test "latecomers keep their published order, and none goes ahead of its own place" {
  var parade = lined_up(sketch("W W W W W W F"), absent: [0, 1])
  parade.report(5, :broken_down)
  expect parade.calls() == [2]
  for id in [5, 1, 0] { parade.report(id, :ready) }
  expect parade.march() == [2, 0, 1, 3, 4, 5, 6]
}

test "a late band is placed away from the horses, and not inside a club" {
  var parade = lined_up(sketch("B W RW WW W F", horse_gap: 1, stand_by: 0), absent: [0])
  expect parade.march(2) == [1, 2]
  parade.report(0, :ready)
  expect parade.march() == [3, 0, 4, 5, 6, 7]
}

test "a band drops back when the group that kept it from the horses is missing" {
  var parade = lined_up(sketch("R W B W F"), absent: [1])
  expect parade.march() == [0, 3, 2]
}

test "a club changes its own order to stay together" {
  var parade = lined_up(sketch("WRWB W F"))
  parade.report(2, :withdrawn)
  expect parade.march() == [1, 0, 3, 4, 5]
}

test "other streets go on while a float is stuck" {
  var parade = lined_up(sketch("F0 WF0 F1 W F2"))
  parade.report(0, :broken_down)
  expect parade.march() == [3, 4]
  parade.report(0, :ready)
  expect parade.march() == [0, 1, 2, 5]
}

test "a club that has set off goes on without a broken float, which follows between two clubs" {
  var parade = lined_up(sketch("WFW WW W F1"))
  expect parade.march(1) == [0]
  parade.report(1, :broken_down)
  expect parade.march(2) == [2, 3]
  parade.report(1, :ready)
  expect parade.march() == [4, 1, 5, 6]
}

test "others are moved to make room for a latecomer" {
  var parade = lined_up(sketch("B W R W R F"), absent: [0])
  expect parade.march(1) == [1] and parade.calls() == [2]
  parade.report(0, :ready)
  expect parade.march() == [2, 4, 3, 0, 5]
}

test "a latecomer doesn't take the place of a unit that was on time" {
  var parade = lined_up(sketch("BB W W R F"), absent: [0, 1])
  for id in [0, 1] { parade.report(id, :excused) }
  parade.report(3, :withdrawn)
  expect parade.calls() == [2]
  for id in [0, 1] { parade.report(id, :ready) }
  expect parade.board().running_order == [4, 5]
}

test "the closing float's club waits for latecomers, so that it stays together" {
  var parade = lined_up(sketch("W W WF"), absent: [0])
  expect parade.march() == [1]
  parade.report(0, :ready)
  expect parade.march() == [0, 2, 3]
}

test "room is kept for a closing carriage while it's being mended" {
  var parade = lined_up(sketch("B W W C", stand_by: 1), absent: [0])
  parade.report(3, :broken_down)
  expect parade.calls() == [1]
  parade.report(0, :ready)
  expect parade.march() == [1, 0, 2]
}

test "a band with no safe place is withdrawn, but only when no spacer can still come" {
  var parade = lined_up(sketch("R W B F"), absent: [1])
  expect parade.march() == [0]
  expect parade.board().held
    == [Hold { unit: 1, reason: :missing }, Hold { unit: 2, reason: :no_safe_place }]

  parade.report(1, :withdrawn)
  advice = parade.advise()
  expect advice.withdrawn == [2] and advice.move_off == [Call { unit: 3, is_resumed: false }]
}

test "a club that doesn't fit whole is split, so that the rest of it can go" {
  var parade = lined_up(sketch("R W W WB F", horse_gap: 3))
  expect parade.march(1) == [0]
  for id in [1, 2] { parade.report(id, :withdrawn) }
  expect parade.march() == [3, 5] and parade.board().withdrawn == [1, 2, 4]
}

test "a club stays together behind a music float that has no place" {
  var parade = lined_up(sketch("R WW M WF F1", horse_gap: 2))
  expect parade.march(1) == [0]
  for id in [1, 2] { parade.report(id, :withdrawn) }
  expect parade.board().held == [
    Hold { unit: 3, reason: :no_safe_place },
    Hold { unit: 4, reason: :waiting_for(5) },
    Hold { unit: 5, reason: :blocked_by(3) },
  ]

  expect parade.march() == [] and parade.board().withdrawn == [1, 2, 3]
  parade.report(3, :cleared)
  expect parade.march() == [4, 5, 6]
}

test "the closing float is left for the marshals to withdraw" {
  var parade = lined_up(sketch("B W C"))
  expect parade.march(1) == [0]
  parade.report(1, :withdrawn)
  expect parade.march() == [] and parade.board().held == [Hold { unit: 2, reason: :no_safe_place }]
  parade.report(2, :withdrawn)
  expect parade.board().is_over
}

test "a late float parks at the back of its street, and goes from there" {
  var parade = lined_up(sketch("WF F F F F1"), absent: [1])
  parade.report(1, :cleared)
  expect parade.march(1) == [2]

  for _ in 0..2 { parade.line_up("0", [3, 4, 1]) }
  parade.report(1, :ready)
  expect parade.march() == [3, 4, 0, 1, 5]
}

test "a float that's towed into another street leaves its own" {
  var parade = lined_up(sketch("F0 F0 F1 F2"))
  parade.report(0, :withdrawn)
  parade.line_up("1", [0, 2])
  expect parade.march() == [1] and parade.board().held == [Hold { unit: 2, reason: :blocked_by(0) }]
}

test "a club that's parked on both sides of others is split, and they aren't" {
  var parade = lined_up(sketch("FF WF WF F1"))
  parade.line_up("0", [0, 3, 5, 1])
  expect parade.march() == [0, 2, 3, 4, 5, 1, 6]
}

test "a float behind the closing float waits with its club until it's moved" {
  var parade = lined_up(sketch("WF W F"))
  parade.line_up("0", [3, 1])
  expect parade.march() == [2]
  parade.line_up("1", [1])
  expect parade.march() == [0, 1, 3]
}

test "a float behind one of the closing club's goes between it and the closing float" {
  var parade = lined_up(sketch("F F0F1"))
  parade.line_up("0", [1, 0])
  expect parade.march() == [1, 0, 2]
}

test "a street that can't be right is refused" {
  var parade = lined_up(sketch("F F F W F1"))
  expect parade.march(1) == [0] and parade.calls() == [1]

  expect parade.line_up("Ring", []) fails :unknown_street
  expect parade.line_up("0", [1, 2, 5]) fails :unknown_unit(5)
  expect parade.line_up("0", [1, 2, 3]) fails :not_a_vehicle(3)
  expect parade.line_up("0", [0, 1, 2]) fails :already_started(0)
  expect parade.line_up("0", [2, 1]) fails :called_but_blocked(1)
  expect parade.line_up("0", [1, 2, 2]) fails :listed_twice(2)
  expect parade.line_up("0", [2]) fails :left_out(1)
}

test "a cleared float isn't called until it's known where it stands" {
  var parade = lined_up(sketch("F F F1"))
  parade.report(0, :cleared)
  parade.report(1, :broken_down)
  expect parade.march() == [] and parade.board().held[0] == Hold { unit: 0, reason: :not_parked }
  parade.line_up("2", [0])
  expect parade.march() == [0]
}

test "a called float that has left its street lets the next one out" {
  var parade = lined_up(sketch("F F F", max_moving: 2))
  expect parade.calls() == [0]
  parade.report(0, :cleared)
  expect parade.calls() == [1]
}

test "a club goes without an excused unit, which follows later" {
  var parade = lined_up(sketch("WWF F W F"), absent: [0])
  parade.report(0, :excused)
  expect parade.march(3) == [1, 2, 3]
  parade.report(0, :ready)
  expect parade.march() == [0, 4, 5]
}

test "an excused unit rejoins its club if it comes in time" {
  var parade = lined_up(sketch("W W WW W F", stand_by: 4))
  parade.report(3, :missing)
  parade.report(3, :excused)
  expect parade.march(each(1, 2, 3)).size > 0
  parade.report(3, :ready)
  _ = parade.march()
  expect parade.board().started[..4].sorted() == [0, 1, 2, 3]
}

test "a latecomer doesn't take back a place that's gone to another, even before any advice" {
  var parade = lined_up(sketch("M1 W R F"))
  parade.report(0, :missing)
  parade.report(1, :withdrawn)
  expect parade.board().running_order == [2, 3]
  parade.report(0, :ready)
  expect parade.board().running_order == [2, 3]
}

test "a unit that's mended before the parade opens gets its own place back" {
  var parade = lined_up(sketch("F WF W F", stand_by: 3))
  parade.report(0, :broken_down)
  parade.report(0, :ready)
  expect parade.march() == [0, 1, 2, 3, 4]
}

test "a club isn't split while a spacer may still come" {
  var parade = lined_up(sketch("B W W WR F", horse_gap: 2), absent: [1, 2])
  expect parade.march() == [0]
  parade.report(1, :ready)
  expect parade.march() == [1, 3, 4]
}

test "a deadlock between clubs is ended even while others are missing" {
  var parade = lined_up(sketch("W FF F F1"), absent: [0])
  parade.line_up("0", [1, 3, 2])
  expect parade.march() == [1, 3, 2]
}

// Returns a parade in which the given units have been withdrawn and towed away, and the rest are
// ready.
fn thinned(plan: Plan, gone: [Int]) -> Parade {
  var parade = lined_up(plan, absent: gone)
  for id in gone {
    parade.report(id, :withdrawn)
    if plan.units[id].kind.is_vehicle { parade.report(id, :cleared) }
  }

  parade
}

test "nobody is sent home while a moving unit may still make room" {
  var parade = thinned(sketch("CW MWMWF", stand_by: 1), gone: [1, 4])
  expect parade.march() == [0, 3, 2, 5, 6] and parade.board().withdrawn == [1, 4]
}

test "a dead end close behind a band doesn't rule out the same clubs in another order" {
  plan = sketch("W W BMMW W C F", horse_gap: 2, max_moving: 3, stand_by: 1)
  var parade = thinned(plan, gone: [5])
  expect parade.march() == [0, 2, 3, 4, 1, 6, 7, 8] and parade.board().withdrawn == [5]
}

test "an order that's only found after many dead ends lets everybody march" {
  plan = sketch("B F WR WFW MMM F", horse_gap: 2, max_moving: 2, stand_by: 1)
  var parade = thinned(plan, gone: [6, 4])
  expect parade.march().sorted() == [0, 1, 2, 3, 5, 7, 8, 9, 10]
  expect parade.board().withdrawn == [4, 6]
}

test "a club whose only called unit was stopped hasn't set off" {
  var parade = thinned(sketch("CFBWCF", stand_by: 1), gone: [3, 4])
  expect parade.calls() == [0]
  parade.report(0, :broken_down)
  expect parade.calls() == []
  parade.report(0, :ready)
  expect parade.march() == [0, 1, 2, 5] and parade.board().withdrawn == [3, 4]
}

test "a club goes without an excused float that's behind a music float with no place" {
  var parade = lined_up(sketch("R WW M WF F1", horse_gap: 2))
  expect parade.march(1) == [0]
  for id in [1, 2] { parade.report(id, :withdrawn) }
  parade.report(5, :excused)
  expect parade.board().running_order == [4, 6]
  expect parade.board().held
    == [Hold { unit: 3, reason: :no_safe_place }, Hold { unit: 5, reason: :blocked_by(3) }]
}

test "a club that's parked on both sides of an excused float is split" {
  var parade = lined_up(sketch("W FF F F1"), absent: [0])
  parade.report(3, :excused)
  parade.line_up("0", [1, 3, 2])
  expect parade.march() == [1, 3, 2]
}

test "a late float of the closing club goes between its own floats and the closing float" {
  var parade = lined_up(sketch("W F0F0F1"))
  for news in [News.missing, :excused, :ready] { parade.report(2, news) }
  expect parade.board().running_order == [0, 1, 2, 3]
}

test "a band isn't sent home while a spacer is stuck behind a music float that has to go" {
  var parade = lined_up(sketch("R W B M F F1"))
  expect parade.march(1) == [0]
  parade.report(1, :withdrawn)
  expect parade.advise().withdrawn == [3]
  parade.report(3, :cleared)
  expect parade.march() == [4, 2, 5]
}

test "a club's music float isn't sent home while the club is waiting for its spacer" {
  var parade = lined_up(sketch("R W M1F0 F1 M0 F2"))
  parade.line_up("0", [5, 3])
  expect parade.march(1) == [0]
  parade.report(1, :withdrawn)
  expect parade.advise().withdrawn == [5]
  parade.report(5, :cleared)
  expect parade.march() == [3, 2, 4, 6]
}

test "a music float isn't sent home if it fits together with the float behind it" {
  var parade = thinned(sketch("C1WWM1F1B W W C", horse_gap: 2), gone: [7])
  expect parade.march().sorted() == [0, 1, 2, 3, 4, 5, 6, 8] and parade.board().withdrawn == [7]
}

test "other clubs are moved to keep the closing float's club together" {
  var parade = lined_up(sketch("W R W BF"))
  parade.report(3, :missing)
  parade.report(2, :withdrawn)
  parade.report(3, :ready)
  expect parade.march() == [1, 0, 3, 4]
}

test "the closing float's club isn't split while a spacer may still come" {
  var parade = lined_up(sketch("FFC W W BF", horse_gap: 2))
  for id in [5, 3, 4] { parade.report(id, :missing) }
  parade.report(5, :ready)
  expect parade.march() == [0, 1, 2]
  for id in [3, 4] { parade.report(id, :ready) }
  expect parade.march() == [3, 4, 5, 6]
}

test "a club changes its own order so that a band doesn't depend on missing spacers" {
  var parade = lined_up(sketch("WWR W W BF", horse_gap: 2))
  for id in [3, 4] { parade.report(id, :missing) }
  expect parade.march() == [2, 0, 1]
  for id in [3, 4] { parade.report(id, :withdrawn) }
  expect parade.march() == [5, 6]
}

test "a club stays whole if the closing float's club is its spacer, and is parked behind it" {
  var parade = lined_up(sketch("CF1 F0M2", horse_gap: 2))
  parade.report(0, :missing)
  parade.report(0, :ready)
  expect parade.board().running_order == [0, 1, 2, 3]
}

test "a float behind the closing club's wreck doesn't let others go in the middle of that club" {
  var parade = lined_up(sketch("W F FWF1", stand_by: 3), absent: [0])
  parade.report(0, :missing)
  parade.line_up("0", [2, 1])
  parade.report(2, :withdrawn)
  parade.report(1, :broken_down)
  _ = parade.advise()
  parade.report(0, :ready)
  expect parade.board().running_order == [0, 3, 4]
}

test "an excused float stays with its club if another of the club's is parked behind it" {
  var parade = lined_up(sketch("C FFM M1", horse_gap: 2))
  parade.report(2, :excused)
  for news in [News.missing, :ready] { parade.report(0, news) }
  expect parade.board().running_order == [0, 1, 2, 3, 4]
}

test "a club that has set off changes its own order to keep its closing float" {
  var parade = lined_up(sketch("MFM1FC"))
  expect parade.march(1) == [0]
  for news in [News.withdrawn, :cleared] { parade.report(3, news) }
  expect parade.march() == [2, 1, 4]
}

test "a latecomer that can't go later goes no earlier than it has to" {
  var parade = lined_up(sketch("W W B W R F"))
  parade.report(2, :missing)
  parade.report(3, :withdrawn)
  parade.report(2, :ready)
  expect parade.march() == [0, 2, 1, 4, 5]
}

test "a deadlock is ended by a vehicle, and doesn't part walkers from their float" {
  var parade = lined_up(sketch("WM FFF2"))
  parade.line_up("0", [3, 1, 2])
  expect parade.march() == [3, 0, 1, 2, 4]
}

test "a club keeps its own order if the closing float's club is its spacer" {
  var parade = thinned(sketch("FRFR FM"), gone: [2])
  expect parade.march() == [0, 1, 3, 4, 5]
}

test "a closing club that has to be split keeps what it can beside the closing float" {
  var parade = thinned(sketch("F M1FRF"), gone: [2])
  expect parade.march() == [1, 0, 3, 4]
}

test "the closing float's club isn't split to make room for another club's unit" {
  var parade = thinned(sketch("C1C1FM FF"), gone: [2])
  expect parade.march() == [0, 1] and parade.board().withdrawn == [2, 3]
  parade.report(3, :cleared)
  expect parade.march() == [4, 5]
}

test "the closing float's club isn't parted for a float that can't go between them" {
  var behind = lined_up(sketch("R FW B WC"))
  behind.line_up("0", [5, 1])
  expect behind.board().running_order == [0, 4, 5]

  var wrecked = thinned(sketch("W C1 F MWC2"), gone: [2])
  wrecked.line_up("0", [3, 2])
  wrecked.report(0, :missing)
  expect wrecked.board().running_order == [3, 4, 5]
}

test "a club isn't split for a deadlock that its part wouldn't end" {
  var parade = lined_up(sketch("W M FF FC1F1 C"))
  for id in [0, 1] { parade.report(id, :missing) }
  parade.line_up("0", [1, 2, 4, 3, 7])
  parade.report(1, :ready)
  expect parade.march() == []
  parade.report(0, :ready)
  expect parade.march().filter(id => id != 0) == [1, 2, 4, 5, 6, 3, 7]
}

test "a closing club that has to be split sends a part ahead, so that all of it can go" {
  var parade = thinned(sketch("W CWMF1"), gone: [2])
  expect parade.march() == [1, 0, 3, 4]
}

test "a band isn't sent home for riders that nobody has heard from" {
  var parade = lined_up(sketch("B W RF"), absent: [2])
  parade.report(1, :withdrawn)
  expect parade.march() == [0] and parade.board().withdrawn == [1]
}

test "a band isn't sent home for a closing carriage that nobody has heard from" {
  var parade = lined_up(sketch("B W C"), absent: [2])
  parade.report(1, :withdrawn)
  expect parade.march() == [] and parade.board().withdrawn == [1]
  parade.report(2, :withdrawn)
  expect parade.march() == [0]
}

test "a carriage that stalls for a moment goes back into its club, and isn't sent home" {
  var parade = lined_up(sketch("F1CF1 M2"))
  expect parade.march(1) == [0]
  for news in [News.broken_down, :ready] { parade.report(1, news) }
  expect parade.march() == [1, 2, 3]
}

test "a club that has set off is put together again when its spacer is back" {
  var parade = lined_up(sketch("RWB W F"))
  expect parade.calls() == [0]
  parade.report(1, :missing)
  expect parade.advise().move_off == [] and parade.board().running_order == [3, 2, 4]
  parade.report(1, :ready)
  expect parade.march() == [0, 1, 2, 3, 4]
}

test "a club is put together again when its excused spacer comes in time" {
  var parade = lined_up(sketch("W W RWB W W F"))
  for news in [News.missing, :excused, :ready] { parade.report(3, news) }
  expect parade.march() == [0, 1, 2, 3, 4, 5, 6, 7]
}

test "a club is put together again when the float that parted it is moved" {
  var parade = lined_up(sketch("W FF WF F1"))
  parade.line_up("0", [1, 4, 2])
  parade.line_up("2", [4])
  expect parade.march() == [0, 1, 2, 3, 4, 5]
}

test "a carriage goes inside its club, even if the one that's parked behind it has no place" {
  var parade = lined_up(sketch("BMFCFC W M1"))
  parade.report(0, :missing)
  parade.report(6, :withdrawn)
  parade.report(0, :ready)
  expect parade.board().running_order == [0, 1, 2, 3, 4, 7]
}

test "a club puts its walkers where they give both of its carriages a place" {
  var parade = lined_up(sketch("WMWCWC W M1"))
  parade.report(0, :missing)
  parade.report(6, :withdrawn)
  parade.report(0, :ready)
  expect parade.board().running_order == [1, 0, 3, 5, 2, 4, 7]
}

test "a carriage that stalls gets its place back, with the spacers that are parked behind it" {
  var parade = lined_up(sketch("FCW FW M1", horse_gap: 3))
  expect parade.march(1) == [0]
  for news in [News.broken_down, :ready] { parade.report(1, news) }
  expect parade.march() == [1, 2, 3, 4, 5]
}

test "a club that has lost its spacers changes its order, so that others can get out" {
  var parade = thinned(sketch("RWW MM1F2F1 C1RF1", horse_gap: 2), gone: [5])
  parade.report(1, :withdrawn)
  expect parade.board().running_order == [3, 4, 6, 2, 0, 7, 8, 9]
}

test "a club doesn't wait for a place for its excused band" {
  var parade = lined_up(sketch("R WW BW F", horse_gap: 2), absent: [1])
  expect parade.march() == [0]
  parade.report(3, :excused)
  expect parade.march() == [4]
  parade.report(1, :ready)
  expect parade.march() == [1, 2, 3, 5]
}

test "a club that goes without its excused units isn't bound by the order that they needed" {
  var parade = lined_up(sketch("CCF1M2FR W B F1"), absent: [2, 4])
  for id in [0, 1, 3, 4] { parade.report(id, :excused) }
  expect parade.march() == [6, 7]
  parade.report(2, :ready)
  expect parade.march().sorted() == [0, 1, 2, 3, 5]
}

test "a closing club that can never be whole sends its band ahead while there's a spacer" {
  var parade = thinned(sketch("R W BWC2"), gone: [3])
  parade.report(0, :missing)
  for news in [News.missing, :ready] { parade.report(2, news) }
  expect parade.march() == [2, 1]
}

test "a stall costs no place when a club had changed its own order" {
  var parade = thinned(sketch("FM2BW F2B WFCF2", horse_gap: 2), gone: [6])
  before = parade.board()
  for news in [News.broken_down, :ready] { parade.report(5, news) }
  expect before.held == [] and parade.board() == before
}

test "a stall costs no place when the closing club had been split" {
  var parade = thinned(sketch("CWB F1RF1"), gone: [3])
  before = parade.board()
  for news in [News.broken_down, :ready] { parade.report(0, news) }
  expect before.held == [] and parade.board() == before
}

test "a carriage that's mended while its club is being called gets its published place back" {
  var parade = lined_up(sketch("FWCW FW M1", horse_gap: 3))
  expect parade.march(1) == [0]
  parade.report(2, :broken_down)
  expect parade.march(1) == [1]
  parade.report(2, :ready)
  expect parade.march() == [2, 3, 4, 5, 6]
}

test "a club that loses a spacer keeps its turn, if it's safe in another order of its own" {
  var parade = lined_up(sketch("W RWBW W W F", stand_by: 2))
  expect parade.calls() == [0]
  parade.report(2, :withdrawn)
  expect parade.march() == [0, 1, 4, 3, 5, 6, 7]
}

test "a club keeps its turn in another order, even if its wreck splits another club" {
  var parade = lined_up(sketch("W RFBW W W BFR F1", stand_by: 2))
  parade.report(8, :excused)
  expect parade.calls() == [0]
  parade.report(2, :withdrawn)
  expect parade.board().running_order[..3] == [1, 4, 3]
}

test "a club that has to be split keeps its turn for its first part" {
  var parade = lined_up(sketch("W RWB W W F", stand_by: 2))
  expect parade.calls() == [0]
  parade.report(2, :withdrawn)
  expect parade.march() == [0, 1, 4, 3, 5, 6]
}

test "a float that stalls after it has left its street is told to carry on" {
  var parade = lined_up(sketch("F W F1", stand_by: 2))
  expect parade.calls() == [0]
  for news in [News.cleared, :broken_down] { parade.report(0, news) }
  expect parade.calls() == [1]
  parade.report(0, :ready)
  expect parade.calls() == []
  parade.report(1, :past_start)
  expect parade.advise().move_off == [Call { unit: 0, is_resumed: true }]
  expect parade.march() == [0, 2]
}

test "a float that's cleared again while it's stopped has to be lined up" {
  var parade = lined_up(sketch("F W F1", stand_by: 2))
  expect parade.calls() == [0]
  for news in [News.cleared, :broken_down, :cleared, :ready] { parade.report(0, news) }
  expect parade.march() == [1] and parade.board().held == [Hold { unit: 0, reason: :not_parked }]
  parade.line_up("0", [0])
  expect parade.march() == [0, 2]
}

test "the closing float has the last place, and not an uncalled unit of its own club" {
  var parade = lined_up(sketch("WRWM", stand_by: 2))
  expect parade.calls() == [0]
  parade.report(2, :withdrawn)
  expect parade.advise().withdrawn == []
  parade.report(0, :past_start)
  advice = parade.advise()
  expect advice.withdrawn == [1] and advice.move_off == [Call { unit: 3, is_resumed: false }]
}

test "the closing float has the last place, whichever club has set off" {
  var parade = lined_up(sketch("WR W M"))
  expect parade.calls() == [0]
  parade.report(2, :withdrawn)
  expect parade.march() == [0, 3] and parade.board().withdrawn == [1, 2]
}

test "the closing float has the last place, however many units would take it" {
  var parade = thinned(sketch("R ".repeat(30) + "W M"), gone: [30])
  expect parade.march() == [31]
}

test "a club changes its own order to save another club's unit" {
  var parade = thinned(sketch("FR WW MF", horse_gap: 2, stand_by: 2), gone: [3])
  expect parade.march() == [1, 0, 2, 4, 5]
}

test "a club changes its own order to keep another club together" {
  var parade = thinned(sketch("F1R FMF1", stand_by: 2), gone: [2])
  expect parade.march() == [1, 0, 3, 4]
}

test "a club that has set off changes its own order to save another club's unit" {
  var parade = lined_up(sketch("WFR WW MF", horse_gap: 2))
  expect parade.calls() == [0]
  parade.report(4, :withdrawn)
  expect parade.march() == [0, 2, 1, 3, 5, 6]
}

test "a club changes its own order however much of the parade is behind it" {
  var parade = thinned(sketch("FR WW " + "M ".repeat(30) + "F", horse_gap: 2), gone: [3])
  expect parade.march() == [1, 0, 2] + List.filled_by(31, at => at + 4)
}

test "a spacer is fetched from far ahead" {
  var parade = thinned(sketch("B W " + "B ".repeat(20) + "W R F", stand_by: 2), gone: [22])
  expect parade.march() == [0] + List.filled_by(20, at => at + 2) + [1, 23, 24]
}

test "a spacer from far behind is fetched once the wreck in its way is gone" {
  var parade = lined_up(
    sketch("M0 M2 F0 F2 " + "R ".repeat(20) + "F0 " + "C0 R ".repeat(20) + "F1", horse_gap: 2)
  )
  for news in [News.withdrawn, :cleared] { parade.report(2, news) }
  expect parade.board().held == []
}

test "spacers are kept for a music float that's stuck behind a latecomer" {
  var parade = lined_up(sketch("F M W W R F1", horse_gap: 2, stand_by: 2), absent: [0])
  expect parade.march() == [2, 4, 3]
  parade.report(0, :ready)
  expect parade.march() == [0, 1, 5]
}

test "nobody is called while the only spacer is kept for latecomers" {
  var parade = lined_up(sketch("R W B F", stand_by: 2), absent: [0, 2])
  expect parade.march() == []
  expect parade.board().held[1] == Hold { unit: 1, reason: :kept_for(0) }
  parade.report(2, :ready)
  expect parade.march() == [2, 1]
  parade.report(0, :ready)
  expect parade.march() == [0, 3]
}

test "no room is kept for a unit that's excused or withdrawn" {
  var parade = lined_up(sketch("R W B F", stand_by: 2), absent: [0, 2])
  expect parade.calls() == []
  parade.report(0, each(News.excused, News.withdrawn))
  expect parade.calls() == [1]
}

test "a club changes its own order to keep room for a latecomer" {
  var parade = lined_up(sketch("B W WR F"), absent: [0])
  parade.report(1, :withdrawn)
  expect parade.march() == [3, 2]
  parade.report(0, :ready)
  expect parade.march() == [0, 4]
}

test "a club that has set off goes on, even at the cost of its own latecomer's place" {
  var parade = lined_up(sketch("WBW R F"))
  expect parade.march(1) == [0]
  parade.report(1, :missing)
  expect parade.march() == [2, 3]
}

test "the board names the latecomer that would lose its place" {
  var parade = lined_up(sketch("R R W B F"), absent: [1, 3])
  expect parade.march() == [0]
  expect parade.board().held[1] == Hold { unit: 2, reason: :kept_for(1) }
}

test "room is kept for a music float that's behind a wreck" {
  var parade = lined_up(sketch("F M W R F1"))
  parade.report(0, :withdrawn)
  expect parade.march() == [3, 2]
  parade.report(0, :cleared)
  expect parade.march() == [1, 4]
}

test "a club that was kept back has its turn again if the mishap is over before any advice" {
  var parade = lined_up(sketch("R W B F", stand_by: 2))
  parade.report(0, :missing)
  expect parade.board().running_order == [2, 1, 3]
  parade.report(0, :ready)
  expect parade.march() == [0, 1, 2, 3]
}

test "a club that has been told to stand by out of turn keeps that turn" {
  var parade = lined_up(sketch("W R W B F", stand_by: 1), absent: [1])
  expect parade.calls() == [0]
  parade.report(1, :missing)
  expect parade.advise().stand_by == [3]
  parade.report(1, :ready)
  expect parade.march() == [0, 3, 2, 1, 4]
}

test "the closing float has the last place even while somebody else is missing" {
  var parade = lined_up(sketch("B WR W M"), absent: [0])
  expect parade.calls() == [1]
  parade.report(3, :withdrawn)
  expect parade.march() == [1]
  parade.report(0, :ready)
  expect parade.march() == [0, 4] and parade.board().withdrawn == [2, 3]
}

test "no club goes out of turn if the closing float would then need a missing spacer" {
  var parade = lined_up(sketch("R W W M", horse_gap: 2), absent: [2])
  parade.report(2, :missing)
  expect parade.march() == [] and parade.board().held[1] == Hold { unit: 1, reason: :kept_for(0) }
  parade.report(2, :withdrawn)
  expect parade.march() == [1, 3]
}

test "an excused unit gets a place that's left when others give way to the closing float" {
  var parade = lined_up(sketch("WB W R W C"))
  expect parade.march(1) == [0]
  for (id, news) in [(3, News.excused), (2, :withdrawn), (5, :broken_down), (4, :withdrawn)] {
    parade.report(id, news)
  }

  expect parade.board().running_order == [3]
}

test "a club isn't split for the closing float's sake while a wreck is still to be towed" {
  var parade = lined_up(sketch("RF1 RC0 F2F2BM0 W M2", horse_gap: 2))
  expect parade.march(2) == [0, 1]
  for id in [8, 5] { parade.report(id, :withdrawn) }
  expect parade.march() == []
  parade.report(5, :cleared)
  _ = parade.march()
  parade.report(3, :cleared)
  _ = parade.march()
  expect parade.board().started == [0, 1, 4, 6, 7, 9]
}

test "a unit finishes with everybody ahead of it, and they still count as started" {
  var parade = lined_up(sketch("W W W F"))
  _ = parade.march()
  for id in [1, 1, 0] { parade.report(id, :finished) }
  board = parade.board()
  expect board.finished == [0, 1] and board.route == [2, 3]
  expect board.started == [0, 1, 2, 3] and board.is_over

  parade.report(0, :ready)
  parade.report(0, :past_start)
  expect parade.report(0, each(News.missing, :broken_down, :withdrawn)) fails :already_started(0)
  expect parade.board() == board
}

test "only a unit that has started can finish or drop out" {
  var parade = lined_up(sketch("W W W F"))
  expect parade.calls() == [0]
  parade.report(1, :withdrawn)
  id = each(0..3)
  expect parade.report(id, each(News.finished, :dropped_out)) fails :not_on_route(id)
}

test "horses that have finished keep no band waiting" {
  var parade = lined_up(sketch("R W B F"), absent: [1])
  expect parade.march() == [0]
  parade.report(0, :finished)
  expect parade.calls() == [2]
}

// Returns the board's warnings, which advice has to give too.
fn Parade.warnings(self) -> List<(UnitId, UnitId)> {
  var asked = copy self
  expect asked.advise().too_close == @board().too_close
  @board().too_close.map(pair => (pair.ahead, pair.behind))
}

test "every pair that's too close is warned of, until one of them leaves the route" {
  var parade = lined_up(sketch("RR W W B M", horse_gap: 2, stand_by: 2))
  expect parade.march().size == 6 and parade.warnings() == []
  parade.report(2, :dropped_out)
  expect parade.warnings() == [(1, 4)]
  parade.report(3, :dropped_out)
  expect parade.warnings() == [(0, 4), (1, 4), (1, 5)]
  parade.report(0, :finished)
  expect parade.warnings() == [(1, 4), (1, 5)]
  parade.report(4, :finished)

  board = parade.board()
  expect board.finished == [0, 1, 4] and board.dropped_out == [2, 3] and board.route == [5]
  expect parade.warnings() == []
  expect parade.report(2, :finished) fails :not_on_route(2)
  expect parade.report(0, :dropped_out) fails :not_on_route(0)
}

test "a warning holds nobody up" {
  var parade = lined_up(sketch("B W R R F"))
  expect parade.march(3) == [0, 1, 2]
  parade.report(1, :dropped_out)
  expect parade.march() == [3, 4] and parade.warnings() == [(0, 2)]
}

test "horses that have dropped out keep no band waiting" {
  var parade = lined_up(sketch("R W B F", stand_by: 2), absent: [1])
  expect parade.march() == [0]
  parade.report(0, :dropped_out)
  expect parade.calls() == [2]
}

test "a spacer that has dropped out doesn't count for the next call" {
  var parade = lined_up(sketch("R W B W F"))
  expect parade.march(2) == [0, 1]
  parade.report(1, :dropped_out)
  expect parade.march() == [3, 2, 4] and parade.warnings() == []
}

// Returns a parade in which 0 and 1 have crossed, 2 has been called, and then 1 has dropped out.
fn closing_up(text: Str, absent: [Int] = []) -> Parade {
  var parade = lined_up(sketch(text, stand_by: 2), absent)
  expect parade.march(2) == [0, 1] and parade.calls() == [2]
  parade.report(1, :dropped_out)
  parade
}

test "a call that's no longer safe is stopped, and the unit goes later" {
  var parade = closing_up("R W B W F")
  expect parade.board().moving == [2]
  advice = parade.advise()
  expect advice.stop == [2] and advice.move_off == [Call { unit: 3, is_resumed: false }]
  expect parade.report(2, :past_start) fails :not_called(2)

  parade.report(3, :past_start)
  expect parade.advise().move_off == [Call { unit: 2, is_resumed: true }]
  _ = parade.march()
  expect parade.board().route == [0, 3, 2, 4] and parade.warnings() == []
}

test "a unit that crosses before it's stopped is warned of" {
  var parade = closing_up("R W B W F")
  parade.report(2, :past_start)
  advice = parade.advise()
  expect advice.stop == [] and advice.too_close == [Pair { ahead: 0, behind: 2 }]
  expect advice.move_off == [Call { unit: 3, is_resumed: false }]
}

test "a stopped unit with no safe place is held until one comes up" {
  var parade = closing_up("R W B F")
  advice = parade.advise()
  expect advice.stop == [2] and advice.move_off == [] and advice.withdrawn == []
  expect parade.advise() == Advice { ..advice, stop: [] }
  expect parade.board().held == [Hold { unit: 2, reason: :no_safe_place }]

  parade.report(0, :finished)
  expect parade.advise().move_off == [Call { unit: 2, is_resumed: true }]
  expect parade.march() == [2, 3]
}

test "only the marshals send a stopped unit home, even after it has been called again" {
  var parade = closing_up("R W B W F")
  expect parade.march(1) == [3] and parade.calls() == [2]
  parade.report(2, :broken_down)
  parade.report(3, :dropped_out)
  parade.report(2, :ready)
  expect parade.march() == [] and parade.board().withdrawn == []
  parade.report(2, :withdrawn)
  expect parade.march() == [4]
}

test "several units are stopped in the order of their calls, and a safe one goes on" {
  var parade = lined_up(sketch("R W B B W F", max_moving: 3))
  parade.report(2, :missing)
  expect parade.march(2) == [0, 1] and parade.calls() == [3, 4]
  parade.report(2, :ready)
  expect parade.calls() == [2]
  parade.report(1, :dropped_out)
  expect parade.advise().stop == [3, 2] and parade.board().moving == [4]
}

test "others are sent home beside a stopped unit, without waiting for anybody to finish" {
  var parade = closing_up("R W B B F")
  advice = parade.advise()
  expect advice.stop == [2] and advice.withdrawn == [3]
}

test "a band isn't sent home while a spacer is stuck behind a stopped music float" {
  var parade = closing_up("R W M B F F1")
  expect parade.march() == [] and parade.board().withdrawn == []
  for news in [News.withdrawn, :cleared] { parade.report(2, news) }
  expect parade.march() == [4, 3, 5]
}

test "a stopped band doesn't wait for riders that nobody has heard from" {
  var parade = closing_up("R W B W RF", absent: [4])
  parade.report(3, :withdrawn)
  expect parade.advise().stop == [2]
  parade.report(0, :finished)
  expect parade.calls() == [2]
}

test "a stopped music float that had left its street needs no lining up" {
  var parade = closing_up("R W M F F1")
  parade.report(2, :cleared)
  expect parade.march() == [3, 2, 4]
}

test "the closing float is stopped like any other" {
  var parade = closing_up("R W M")
  expect parade.advise().stop == [2] and not parade.board().is_over
  parade.report(0, :dropped_out)
  expect parade.march() == [2]
}

test "a unit that has dropped out rejoins to mend the gap, even when the parade is over" {
  var parade = lined_up(sketch("R W B F", stand_by: 2))
  expect parade.march() == [0, 1, 2, 3] and parade.board().is_over
  parade.report(1, :dropped_out)
  expect parade.board().route == [0, 2, 3] and parade.warnings() == [(0, 2)]
  expect parade.board().is_over
  expect parade.rejoin(1, behind: 3) fails :closing_float_not_last
  expect parade.rejoin(3, behind: 0) fails :closing_float_not_last
  expect parade.rejoin(2, behind: 1) fails :not_on_route(1)

  for _ in 0..2 {
    parade.rejoin(1, behind: 0)
    board = parade.board()
    expect board.route == [0, 1, 2, 3] and board.dropped_out == [] and board.is_over
    expect parade.warnings() == []
  }
}

test "a rejoin that can't be right is refused" {
  var parade = lined_up(sketch("W W W W W F"))
  expect parade.march(3) == [0, 1, 2] and parade.calls() == [3]
  parade.report(0, :finished)
  parade.report(5, :withdrawn)

  expect parade.rejoin(-1, behind: 1) fails :unknown_unit(-1)
  expect parade.rejoin(1, behind: 6) fails :unknown_unit(6)
  expect parade.rejoin(1, behind: 1) fails :behind_itself(1)
  off = each(0, 3, 4, 5)
  expect parade.rejoin(off, behind: 1) fails :not_on_route(off)
  expect parade.rejoin(1, behind: off) fails :not_on_route(off)
}

test "a unit on the route moves forward or back, even if that breaks the gap" {
  var parade = lined_up(sketch("R W W B F"))
  _ = parade.march()
  parade.rejoin(3, behind: 0)
  expect parade.board().route == [0, 3, 1, 2, 4] and parade.warnings() == [(0, 3)]
  parade.rejoin(0, behind: 2)
  expect parade.board().route == [3, 1, 2, 0, 4] and parade.warnings() == []
  expect parade.board().started == [0, 1, 2, 3, 4]
}

test "the closing float rejoins only at the end" {
  var parade = lined_up(sketch("W W F"))
  _ = parade.march()
  parade.report(2, :dropped_out)
  parade.rejoin(0, behind: 1)
  expect parade.rejoin(2, behind: 1) fails :closing_float_not_last
  for _ in 0..2 { parade.rejoin(2, behind: 0) }
  expect parade.board().route == [1, 0, 2]
}

test "a rejoin saves a call before advice, and gives a stopped unit its place after it" {
  var parade = closing_up("R W B F")
  is_stopped = each(false, true)
  if is_stopped { expect parade.advise().stop == [2] }
  parade.rejoin(1, behind: 0)
  advice = parade.advise()
  expect advice.stop == [] and advice.move_off.size == if is_stopped { 1 } else { 0 }
  expect parade.march() == [2, 3]
}

test "horses that fall back to the end of the route stop a band" {
  var parade = lined_up(sketch("R W B W F"))
  expect parade.march(2) == [0, 1] and parade.calls() == [2]
  parade.rejoin(0, behind: 1)
  expect parade.advise().stop == [2] and parade.march() == [3, 2, 4]
}

test "horses that cross anyway stop the band that's on its way" {
  var parade = lined_up(sketch("R W B W F", stand_by: 2))
  expect parade.calls() == [0]
  parade.report(0, :missing)
  expect parade.march(1) == [1] and parade.calls() == [2]
  expect parade.report(0, :past_start) fails :not_called(0)
  parade.report(0, :crossed_anyway)
  advice = parade.advise()
  expect advice.stop == [2] and advice.move_off == [Call { unit: 3, is_resumed: false }]
  _ = parade.march()
  expect parade.board().route == [1, 0, 3, 2, 4]
}

test "a unit that crosses anyway is never called, and its club gains no turn" {
  var parade = lined_up(sketch("WW W FW F", stand_by: 2))
  expect parade.calls() == [0]
  expect parade.report(5, :crossed_anyway) fails :closing_float_not_last
  for _ in 0..2 {
    parade.report(3, :crossed_anyway)
    expect parade.calls() == []
  }

  expect parade.march() == [0, 1, 2, 4, 5] and parade.board().route == [3, 0, 1, 2, 4, 5]
}

test "a club gains no turn by a unit that crosses after its call was stopped" {
  var parade = lined_up(sketch("WW W W F", stand_by: 2))
  expect parade.calls() == [0]
  parade.report(0, :broken_down)
  expect parade.board().running_order == [2, 3, 4]
  parade.report(0, :crossed_anyway)
  expect parade.march() == [2, 3, 1, 4]
}

test "a vehicle that crosses anyway leaves its street, whatever held it" {
  var parade = lined_up(sketch("F F F F1"))
  parade.report(0, :broken_down)
  parade.report(1, each(News.ready, :missing, :broken_down, :cleared))
  parade.report(1, :crossed_anyway)
  expect parade.march() == [] and parade.board().held[1] == Hold { unit: 2, reason: :blocked_by(0) }
  parade.report(0, :ready)
  expect parade.march() == [0, 2, 3]
}

test "crossing anyway means past the start for a unit that's moving or has started" {
  var parade = lined_up(sketch("WW W F"))
  expect parade.calls() == [0]
  var usual = copy parade
  usual.report(0, :past_start)
  parade.report(0, :crossed_anyway)
  expect parade == usual

  parade.report(0, each(News.finished, :dropped_out))
  parade.report(0, :crossed_anyway)
  expect parade.board().route == [] and parade.board().started == [0]
}

test "the closing float may cross anyway once the others have gone, even beside horses" {
  var parade = lined_up(sketch("R W M"))
  expect parade.calls() == [0]
  parade.report(1, :withdrawn)
  expect parade.report(2, :crossed_anyway) fails :closing_float_not_last
  parade.report(0, :past_start)
  parade.report(2, :crossed_anyway)
  expect parade.board().is_over and parade.warnings() == [(0, 2)]
}

test "nobody is called or missed while the route is full" {
  plan = Plan { ..sketch("W W W W F", max_moving: 2, stand_by: 2), max_on_route: 3 }
  var parade = lined_up(plan, absent: [3])
  expect parade.calls() == [0, 1]
  parade.report(0, :past_start)
  expect parade.calls() == [2]
  expect parade.march() == [1, 2]
  expect parade.board().running_order == [3, 4] and parade.board().held == []
  parade.report(3, :ready)
  expect parade.calls() == []

  parade.report(1, :finished)
  expect parade.board().route == [2] and parade.calls() == [3]
  expect parade.report(3, :finished) fails :not_on_route(3)
  expect parade.report(0, :dropped_out) fails :not_on_route(0)
}

test "no call is stopped because the route is too full, and a drop-out makes room" {
  var parade = lined_up(Plan { ..sketch("W W W F"), max_on_route: 1 })
  expect parade.calls() == [0]
  parade.report(2, :crossed_anyway)
  expect parade.advise().stop == [] and parade.march() == [0]
  parade.report(2, :dropped_out)
  expect parade.calls() == []
  parade.report(0, :dropped_out)
  expect parade.calls() == [1]
}

test "a band is sent home while the route is full, but nobody is missed for its sake" {
  var parade = lined_up(Plan { ..sketch("R W B F"), max_on_route: 1 }, absent: [3])
  expect parade.march() == [0]
  parade.report(1, :withdrawn)
  expect parade.advise().withdrawn == [] and parade.board().running_order == [3]
  parade.report(3, :ready)
  advice = parade.advise()
  expect advice.withdrawn == [2] and advice.move_off == []
}

// The repairs of this parade go back and forth between two orders.
test "a repeat about the route or a needless reinstatement changes nothing, where a repair would" {
  plan = Plan { ..sketch("CF1 RCRWM1 F2 WB F", max_moving: 3, stand_by: 2), max_on_route: 3 }
  var parade = lined_up(plan)
  expect parade.calls() == [0, 1, 2]
  for id in [2, 0] { parade.report(id, :past_start) }
  parade.report(2, :finished)
  parade.report(0, :dropped_out)
  expect parade.calls() == [3, 4]
  parade.report(4, :broken_down)
  expect parade.calls() == [5]
  parade.report(10, :missing)
  parade.report(5, :past_start)
  parade.rejoin(0, behind: 5)
  parade.report(5, :dropped_out)

  once = copy parade
  for (id, news) in [(5, News.dropped_out), (2, :finished), (0, :crossed_anyway)] {
    parade.report(id, news)
    expect parade == once
  }

  for id in 0..plan.units.size {
    parade.report(id, :reinstated)
    expect parade == once
  }

  parade.rejoin(5, behind: 0)
  rejoined = copy parade
  parade.rejoin(5, behind: 0)
  expect parade == rejoined
}

// Reports something and asks for advice, as a service does. Returns the calls.
fn Parade.hear(edit self, id: UnitId, news: News) -> List<Call> {
  @report(id, news)
  @advise().move_off
}

fn Parade.reason(self, id: UnitId) -> Reason? {
  @board().held.first_where(hold => hold.unit == id)?.reason
}

// Lets everybody go who can, and returns the route.
fn Parade.final_route(edit self) -> List<UnitId> {
  _ = @march()
  @board().route
}

test "a withdrawal that's taken back before the parade opens costs no place" {
  var parade = lined_up(sketch("W W W F", stand_by: 2))
  for news in [News.withdrawn, :reinstated] { parade.report(1, news) }
  board = parade.board()
  expect board.withdrawn == [] and board.running_order == [0, 2, 3]
  expect board.held == [Hold { unit: 1, reason: :missing }]

  parade.report(1, :ready)
  expect parade.final_route() == [0, 1, 2, 3]
}

test "a reinstated unit is missing, whatever it had reported" {
  var parade = lined_up(sketch("W F"), absent: [0])
  if each(false, true) { parade.report(0, each(News.ready, :missing, :broken_down)) }
  for news in [News.withdrawn, :reinstated] { parade.report(0, news) }
  expect parade.calls() == [] and parade.reason(0) == :missing
}

test "a club waits for its reinstated unit" {
  var parade = lined_up(sketch("W WW W F", stand_by: 2))
  expect parade.calls() == [0]
  for news in [News.withdrawn, :reinstated] { expect parade.hear(2, news) == [] }
  expect parade.reason(2) == :missing and parade.reason(1) == :waiting_for(2)
  expect parade.hear(0, :past_start) == [Call { unit: 3, is_resumed: false }]
  expect parade.hear(2, :ready) == [] and parade.final_route() == [0, 3, 1, 2, 4]
}

test "a club doesn't wait for a reinstated unit that has been excused" {
  var parade = lined_up(sketch("W WW W F", stand_by: 2))
  expect parade.calls() == [0]
  for news in each(
    [News.excused, :withdrawn, :reinstated],
    [News.withdrawn, :excused, :reinstated],
  ) {
    expect parade.hear(2, news) == []
  }

  expect parade.board().held == [Hold { unit: 2, reason: :missing }]
  expect parade.hear(0, :past_start) == [Call { unit: 1, is_resumed: false }]
}

test "a reinstated vehicle keeps its place in its street, and carries on" {
  var parade = lined_up(sketch("F F W F", stand_by: 2))
  expect parade.calls() == [0]
  expect parade.hear(0, :withdrawn) == [Call { unit: 2, is_resumed: false }]
  expect parade.reason(1) == :blocked_by(0)
  for news in [News.reinstated, :reinstated, :ready] { expect parade.hear(0, news) == [] }
  expect parade.hear(2, :past_start) == [Call { unit: 0, is_resumed: true }]
  expect parade.final_route() == [2, 0, 1, 3]
}

test "a reinstated vehicle that was towed away has to be lined up" {
  var parade = lined_up(sketch("W F W F", stand_by: 2))
  expect parade.calls() == [0]
  for news in [News.withdrawn, :cleared] { expect parade.hear(1, news) == [] }
  expect parade.hear(0, :past_start) == [Call { unit: 2, is_resumed: false }]
  for news in [News.reinstated, :ready] { expect parade.hear(1, news) == [] }
  expect parade.reason(1) == :not_parked

  parade.line_up(parade.street_names[0], [1, 3])
  expect parade.calls() == []
  expect parade.hear(2, :past_start) == [Call { unit: 1, is_resumed: false }]
  expect parade.final_route() == [0, 2, 1, 3]
}

test "a reinstated vehicle that had left for the start needs no lining up" {
  var parade = lined_up(sketch("F W W F", stand_by: 2))
  expect parade.calls() == [0] and parade.hear(0, :cleared) == []
  expect parade.hear(0, :withdrawn) == [Call { unit: 1, is_resumed: false }]
  for news in [News.reinstated, :ready] { expect parade.hear(0, news) == [] }
  expect parade.hear(1, :past_start) == [Call { unit: 2, is_resumed: false }]
  expect parade.hear(2, :past_start) == [Call { unit: 0, is_resumed: true }]
  expect parade.final_route() == [1, 2, 0, 3]
}

test "a reinstated unit is sent home again, unless its spacer is back too" {
  var parade = lined_up(sketch("R W M F", stand_by: 2))
  expect parade.march(1) == [0] and parade.calls() == [1]
  parade.report(1, :withdrawn)
  expect parade.advise().withdrawn == [2] and parade.reason(3) == :blocked_by(2)
  expect parade.hear(2, :reinstated) == [] and parade.reason(2) == :missing
  parade.report(2, :ready)
  expect parade.advise().withdrawn == [2] and parade.board().withdrawn == [1, 2]

  for id in [1, 2] { expect parade.hear(id, :reinstated) == [] }
  expect parade.hear(2, :ready) == []
  expect parade.hear(1, :ready) == [Call { unit: 1, is_resumed: true }]
  expect parade.final_route() == [0, 1, 2, 3]
  expect parade.board().withdrawn == [] and parade.warnings() == []
}

test "reinstating a unit that isn't withdrawn changes nothing" {
  var parade = lined_up(sketch("W W W W F", stand_by: 2))
  expect parade.march(1) == [0] and parade.calls() == [1]
  before = copy parade
  for id in 0..3 {
    expect parade.hear(id, :reinstated) == [] and parade == before
  }

  expect parade.report(5, :reinstated) fails :unknown_unit(5)
  expect parade == before
  expect parade.hear(1, :past_start) == [Call { unit: 2, is_resumed: false }]
}

test "room is kept for a reinstated unit, unless it has been excused" {
  var parade = lined_up(sketch("B W C", stand_by: 2))
  for news in [News.withdrawn, :reinstated] { parade.report(0, news) }
  expect parade.calls() == [] and parade.reason(1) == :kept_for(0)
  if each(false, true) {
    expect parade.hear(0, :excused) == [Call { unit: 1, is_resumed: false }]
  } else {
    parade.report(0, :ready)
    expect parade.final_route() == [0, 1, 2]
  }
}

test "nobody is reinstated once the closing float is on its way, or has gone" {
  var parade = lined_up(sketch("W W F"))
  parade.report(1, :withdrawn)
  expect parade.march(1) == [0] and parade.calls() == [2]
  if each(false, true) { parade.report(2, :past_start) }
  if parade.board().is_over { parade.report(2, each(News.ready, :finished, :dropped_out)) }

  before = copy parade
  expect parade.report(1, :reinstated) fails :closing_float_not_last
  for id in [0, 2] { parade.report(id, :reinstated) }
  expect parade == before
}

test "a closing float that has stopped on its way waits for a reinstated unit" {
  var parade = lined_up(sketch("W F"))
  parade.report(0, :withdrawn)
  expect parade.calls() == [1] and parade.hear(1, :missing) == []
  expect parade.hear(0, :reinstated) == [] and parade.hear(1, :ready) == []
  expect parade.report(1, :crossed_anyway) fails :closing_float_not_last
  expect parade.hear(0, :ready) == [Call { unit: 0, is_resumed: false }]
  expect parade.hear(0, :past_start) == [Call { unit: 1, is_resumed: true }]
}

test "a parade that ended without its closing float goes on when somebody is reinstated" {
  var parade = lined_up(sketch("W W F"))
  for id in [1, 2] { parade.report(id, :withdrawn) }
  expect parade.march() == [0] and parade.board().is_over
  for id in [1, 2] {
    expect parade.hear(id, :reinstated) == [] and not parade.board().is_over
    parade.report(id, :ready)
    expect parade.march() == [id] and parade.board().is_over
  }
}

test "a unit that's reinstated after the closing float's club set off goes before that float" {
  var parade = lined_up(sketch("W WWF"))
  parade.report(0, :withdrawn)
  expect parade.calls() == [1]
  for news in [News.reinstated, :ready] { expect parade.hear(0, news) == [] }
  expect parade.final_route() == [1, 2, 0, 3]
}

test "a unit that advice has stopped isn't sent home after it's reinstated" {
  var parade = closing_up("R W B F")
  expect parade.advise().stop == [2]
  for news in [News.withdrawn, :reinstated, :ready] { parade.report(2, news) }
  expect parade.march() == [] and parade.reason(2) == :no_safe_place
}

test "a club doesn't wait for a reinstated unit that would take the place of one of its own" {
  var parade = lined_up(sketch("RWB F"))
  for id in [0, 1] { parade.report(id, :withdrawn) }
  parade.report(0, :reinstated)
  expect parade.board().running_order == [2, 3] and parade.reason(0) == :missing
  parade.report(0, :ready)
  expect parade.final_route() == [2, 3] and parade.board().withdrawn == [0, 1]
}

test "a club doesn't wait for a reinstated unit if another would take its place meanwhile" {
  var parade = lined_up(sketch("RR W B F"))
  for id in [1, 2] { parade.report(id, :withdrawn) }
  expect parade.board().running_order == [0, 4] and parade.reason(3) == :no_safe_place
  parade.report(1, :reinstated)
  expect parade.board().running_order == [0, 4]
  parade.report(1, :ready)
  expect parade.final_route() == [0, 1, 4] and parade.board().withdrawn == [2, 3]
}

test "a club waits for a reinstated unit that has no place, if that costs nobody else one" {
  var parade = lined_up(sketch("RWB F"))
  for id in [1, 2] { parade.report(id, :withdrawn) }
  parade.report(2, :reinstated)
  expect parade.calls() == [] and parade.reason(0) == :waiting_for(2)
  parade.report(2, :ready)
  expect parade.final_route() == [0, 3]
}

test "an uncalled unit gives way to a reinstated closing float" {
  var parade = lined_up(sketch("B W C"))
  for id in [1, 2] { parade.report(id, :withdrawn) }
  for news in [News.reinstated, :ready] { parade.report(2, news) }
  expect parade.final_route() == [2] and parade.board().withdrawn == [0, 1]
}

test "a reinstated closing float isn't excused for the sake of a unit that has to give way to it" {
  var parade = lined_up(sketch("BWC"))
  for id in [1, 2] { parade.report(id, :withdrawn) }
  expect parade.board().running_order == [0]
  expect parade.hear(2, :reinstated) == [] and parade.reason(0) == :waiting_for(2)
  expect parade.hear(2, :ready) == [Call { unit: 2, is_resumed: false }]
}

test "horses that were sent home and ride on behind a band are warned of" {
  var parade = lined_up(sketch("B W R F", stand_by: 2))
  expect parade.march(1) == [0] and parade.calls() == [1]
  expect parade.hear(1, :withdrawn) == [Call { unit: 3, is_resumed: false }]
  expect parade.board().withdrawn == [1, 2]

  expect parade.hear(2, :crossed_anyway) == [] and parade.warnings() == [(0, 2)]
  board = parade.board()
  expect board.route == [0, 2] and board.withdrawn == [1] and board.moving == [3]

  parade.report(3, :past_start)
  before = copy parade
  expect parade.report(1, :crossed_anyway) fails :closing_float_not_last
  expect parade == before
}

test "withdrawn horses that cross anyway stop the closing music float" {
  var parade = lined_up(sketch("W R W M", stand_by: 2))
  parade.report(1, :withdrawn)
  expect parade.march(2) == [0, 2] and parade.calls() == [3]
  parade.report(1, :crossed_anyway)
  expect parade.board().route == [0, 2, 1]
  expect parade.advise().stop == [3] and parade.reason(3) == :no_safe_place

  parade.rejoin(1, behind: 0)
  expect parade.advise().move_off == [Call { unit: 3, is_resumed: true }]
  expect parade.final_route() == [0, 1, 2, 3]
  expect parade.board().withdrawn == [] and parade.warnings() == []
}

test "a withdrawn vehicle that crosses anyway leaves its street" {
  var parade = lined_up(sketch("F F F1"))
  expect parade.hear(0, :withdrawn) == [] and parade.reason(1) == :blocked_by(0)
  parade.report(0, :crossed_anyway)
  expect parade.final_route() == [0, 1, 2]
}

test "a withdrawn closing float may cross anyway only once the others have gone" {
  var parade = lined_up(sketch("W W F"))
  for id in [1, 2] { parade.report(id, :withdrawn) }
  expect parade.report(2, :crossed_anyway) fails :closing_float_not_last
  expect parade.march() == [0] and parade.board().is_over
  for id in [1, 2] { parade.report(id, :crossed_anyway) }
  expect parade.board().route == [0, 1, 2] and parade.board().is_over
}

test "the same news, heard twice, calls nobody new" {
  var parade = lined_up(sketch("BWC F1WR RR C", max_moving: 3, stand_by: 2))
  for id in [0, 1] { parade.report(id, :missing) }
  parade.report(2, :withdrawn)
  expect parade.calls().has(5)
  _ = parade.hear(5, :missing)
  once = parade.board()
  parade.report(5, :missing)
  expect parade.board() == once and parade.calls() == []
}

test "a street that's reported twice leaves the board as it was" {
  var parade = lined_up(sketch("BM1 BM2 M2W B F F2 R F2", horse_gap: 2, max_moving: 3))
  parade.line_up("2", [8, 10, 4, 3])
  once = copy parade
  parade.line_up("2", [8, 10, 4, 3])
  expect parade == once
}

test "lining up two streets splits no club that could go whole" {
  var parade = lined_up(sketch("F1F FF1 F F1 F", stand_by: 2))
  streets: List<(Text, List<Int>)> = [("0", [2, 1, 4, 6]), ("1", [3, 5, 0])]
  for at in each([0, 1], [1, 0]) { parade.line_up(streets[at].0, streets[at].1) }
  expect parade.final_route() == [2, 3, 5, 0, 1, 4, 6]
}

test "other clubs are moved to keep one whole, whichever street is reported first" {
  var parade = lined_up(sketch("F1 FF1 FFF2 F1F2 F", stand_by: 2))
  streets: List<(Text, List<Int>)> = [("1", [6, 0, 2]), ("2", [7, 5])]
  for at in each([0, 1], [1, 0]) { parade.line_up(streets[at].0, streets[at].1) }
  expect parade.final_route() == [6, 7, 0, 1, 2, 3, 4, 5, 8]
}

test "an excused latecomer doesn't take the place of a band that's waiting for a spacer" {
  var parade = lined_up(sketch("R R W W B F", horse_gap: 2, stand_by: 2), absent: [2])
  for news in [News.missing, :excused] { parade.report(1, news) }
  expect parade.march() == [0, 3]
  expect parade.hear(1, :ready) == [] and parade.reason(1) == :kept_for(4)
  if each(false, true) {
    parade.report(2, :ready)
    expect parade.final_route() == [0, 3, 2, 4, 5] and parade.board().withdrawn == [1]
  } else {
    parade.report(2, :withdrawn)
    expect parade.final_route() == [0, 3, 1, 5] and parade.board().withdrawn == [2, 4]
  }
}

test "an excused latecomer doesn't take the place of riders who wait for their float" {
  var parade = lined_up(sketch("B W RF", stand_by: 2))
  for news in [News.missing, :excused] { parade.report(0, news) }
  expect parade.calls() == [1]
  for (id, news) in [(3, News.broken_down), (1, :past_start), (0, :ready)] {
    expect parade.hear(id, news) == []
  }

  parade.report(3, :ready)
  expect parade.final_route() == [1, 2, 3] and parade.board().withdrawn == [0]
}

test "the closing club's spacer isn't called while another club is kept back" {
  var parade = lined_up(sketch("BW F WM FM1 M2WWC2", horse_gap: 2, max_moving: 2, stand_by: 2))
  parade.report(0, :missing)
  for id in [5, 9, 1] { parade.report(id, :withdrawn) }
  _ = parade.march()
  parade.report(0, :ready)
  expect parade.final_route().sorted() == [0, 2, 3, 4, 6, 7, 8, 10]
}

test "riders keep their place while a float that a latecomer displaced is towed away" {
  var parade = lined_up(sketch("C1WF1 M2 MW WF2RRRF2", horse_gap: 2, stand_by: 2))
  expect parade.march(1) == [0] and parade.calls() == [1]
  _ = parade.hear(2, :missing)
  for id in 5..=9 { _ = parade.hear(id, :withdrawn) }
  for (id, news) in [(7, News.cleared), (1, :past_start), (2, :ready)] { _ = parade.hear(id, news) }
  _ = parade.march()
  if parade.board().withdrawn.has(3) { parade.report(3, :cleared) }
  route = parade.final_route()
  expect parade.board().is_over and (route.has(10) or (route.has(3) and route.has(4)))
}

test "an excused unit gives way to one that isn't, even if it had the place" {
  var parade = lined_up(sketch("R W B F"))
  for (id, news) in [(1, News.withdrawn), (0, :excused)] { parade.report(id, news) }
  expect parade.final_route() == [2, 3]
}

test "riders keep their place while their club waits for a latecomer" {
  var parade = lined_up(sketch("RR W B F"))
  for (id, news) in [(2, News.withdrawn), (1, :missing)] { parade.report(id, news) }
  expect parade.calls() == [] and parade.reason(3) == :kept_for(0)
  parade.report(1, :ready)
  expect parade.final_route() == [0, 1, 4]
}

test "a club that has set off keeps back a spacer that the units behind its latecomer need" {
  var parade = lined_up(sketch("RWF1CF2MF1"))
  expect parade.march(1) == [0]
  parade.report(3, :missing)
  expect parade.march() == [1, 2] and parade.reason(4) == :kept_for(3)
  parade.report(3, :ready)
  expect parade.march() == [3, 4, 5, 6]
}

test "an excused unit doesn't rejoin its club at the cost of a held unit's place" {
  var parade = lined_up(sketch("R FM W M"))
  for (id, news) in [(0, News.missing), (2, :missing), (2, :excused)] { parade.report(id, news) }
  expect parade.march() == [1] and parade.hear(2, :ready) == []
  parade.report(0, :ready)
  expect parade.final_route() == [1, 0, 3, 2, 4]
}

test "a float that stalls on its way costs those behind it no place" {
  var parade = thinned(sketch("FCR FCFMM"), gone: [5])
  expect parade.calls() == [0]
  for news in [News.missing, :ready] { parade.report(0, news) }
  expect parade.march(4) == [0, 1, 2, 3]
}

test "a unit that goes missing after its club has set off can lose its place" {
  var parade = lined_up(sketch("RRW B F", stand_by: 2))
  expect parade.calls() == [0]
  for (id, news) in [(1, News.missing), (0, :past_start), (1, :ready)] { _ = parade.hear(id, news) }
  expect parade.final_route() == [0, 2, 3, 4]
}

test "two withdrawals that are taken back in time cost no place, in either order" {
  var parade = lined_up(sketch("W RWB F", stand_by: 2))
  expect parade.calls() == [0]
  for id in [1, 2] { _ = parade.hear(id, :withdrawn) }
  for id in each([1, 2], [2, 1]) { _ = parade.hear(id, :reinstated) }
  for (id, news) in [(2, News.ready), (0, :past_start), (1, :ready)] { _ = parade.hear(id, news) }
  expect parade.final_route() == [0, 1, 2, 3, 4]
}

test "a withdrawal that's taken back splits no club" {
  var parade = lined_up(sketch("F1 RC1 WBM2", stand_by: 2))
  for news in [News.withdrawn, :reinstated] { parade.report(3, news) }
  _ = parade.march()
  parade.report(3, :ready)
  expect parade.final_route() == [0, 1, 2, 3, 4, 5]
}

test "a club waits for its reinstated unit as soon as that costs nobody a place" {
  var parade = lined_up(sketch("W RWB F", stand_by: 2))
  for id in [1, 2] { parade.report(id, :withdrawn) }
  expect parade.calls() == [0]
  expect parade.hear(1, :reinstated) == [] and parade.board().running_order == [3, 4]
  is_excused = each(false, true)
  if is_excused { parade.report(1, :excused) }
  for news in [News.reinstated, :ready] { parade.report(2, news) }
  expect parade.reason(3) == if is_excused { none } else { some(:waiting_for(1)) }
}

test "a club waits for a reinstated unit if it would have waited for a missing one" {
  var parade = lined_up(sketch("RR W B F"))
  parade.report(2, :withdrawn)
  for news in each([News.missing, :missing], [News.withdrawn, :reinstated]) {
    parade.report(1, news)
  }

  expect parade.calls() == [] and parade.reason(0) == :waiting_for(1)
  parade.report(1, :ready)
  expect parade.final_route() == [0, 1, 4]
}

test "a place that was given during a withdrawal is kept while anybody is still withdrawn" {
  var parade = lined_up(sketch("RWB F"))
  for id in [1, 0] { parade.report(id, :withdrawn) }
  for news in [News.reinstated, :ready] { parade.report(0, news) }
  expect parade.final_route() == [2, 3]
}

// Follows the causes from a hold, and returns the unit where they end, or none for a circle.
fn Parade.first_cause(self, id: UnitId) -> UnitId? {
  var cause = id
  for _ in 0..=@board().held.size {
    some(:blocked_by(next) | :waiting_for(next) | :kept_for(next)) =
      @reason(cause) else return cause
    cause = next
  }

  none
}

test "a float that could end a deadlock is called, or its hold leads to the missing spacer" {
  var parade = lined_up(sketch("BFBB MFF W C", horse_gap: 2, max_moving: 2, stand_by: 2))
  parade.line_up("0", [5, 6, 1, 4, 8])
  for (id, news) in [(5, News.crossed_anyway), (7, :missing), (3, :crossed_anyway)] {
    parade.report(id, news)
  }

  expect parade.calls().has(6) or parade.first_cause(6) == 7
}

test "the closing float doesn't wait for a float that's parked behind it" {
  var parade = lined_up(sketch("WFF"))
  parade.line_up("0", [2, 1])
  expect parade.calls() == [] and parade.reason(1) == :blocked_by(2)
  expect parade.first_cause(0) == 2
  parade.line_up("0", [1, 2])
  expect parade.final_route() == [0, 1, 2]
}

test "a club that has set off lets a stalled float out first, if its own carriage is behind it" {
  var parade = lined_up(sketch("C W M2 W BF1C2C1 F1 M1", max_moving: 3))
  for news in [News.broken_down, :cleared] { parade.report(0, news) }
  expect parade.calls() == [1, 2, 3]
  expect parade.hear(1, :past_start).size == 1
  for (id, news) in [(2, News.broken_down), (3, :past_start), (4, :past_start)] {
    expect parade.hear(id, news) == []
  }

  parade.report(2, :ready)
  expect parade.board().running_order == [2, 5, 6, 7, 8, 9]
}

test "a club that goes on without a carriage remembers which spacers those behind it need" {
  var parade = lined_up(sketch("F1RCFRCWWB F2 M M", horse_gap: 2))
  expect parade.march(1) == [0] and parade.calls() == [1]
  parade.report(2, :missing)
  _ = parade.march()
  parade.report(2, :ready)
  expect parade.final_route().size == 12
}

test "a band has a place if it fits once the club that has set off lets another go first" {
  var parade = lined_up(sketch("C2 RC1RW F2 B F2F2", horse_gap: 2, max_moving: 3))
  expect parade.calls() == [0, 1, 2]
  for (id, news) in [(0, News.broken_down), (1, :past_start), (2, :broken_down), (3, :past_start)] {
    _ = parade.hear(id, news)
  }

  parade.report(0, :ready)
  expect parade.board().running_order == [0, 4, 5, 6, 7, 8]
}

test "a stalled vehicle that's overtaken by its spacer costs a place, unless it's towed away" {
  var parade = lined_up(sketch("MF1 CF2", max_moving: 2, stand_by: 2))
  expect parade.calls() == [0, 1]
  for (id, news) in [(0, News.broken_down), (1, :past_start)] { _ = parade.hear(id, news) }
  if each(false, true) {
    _ = parade.hear(0, :ready)
    expect parade.final_route() == [1, 0, 3] and parade.board().withdrawn == [2]
  } else {
    for news in [News.withdrawn, :cleared] { _ = parade.hear(0, news) }
    expect parade.final_route() == [1, 2, 3] and parade.board().withdrawn == [0]
  }
}

test "a club that's waiting for a latecomer gives way if a spacer is withdrawn meanwhile" {
  var parade = lined_up(sketch("CW BBF1", stand_by: 2))
  for (id, news) in [(3, News.missing), (1, :withdrawn), (3, :ready)] { parade.report(id, news) }
  expect parade.final_route() == [0, 4] and parade.board().withdrawn == [1, 2, 3]
}

test "an excused vehicle gives way to a unit that isn't excused" {
  var parade = lined_up(sketch("M W R F1", stand_by: 2))
  for (id, news) in [(1, News.withdrawn), (0, :excused)] { parade.report(id, news) }
  expect parade.final_route() == [2, 3] and parade.board().withdrawn == [0, 1]
}

test "an excused vehicle doesn't give way if an unexcused one is parked behind it" {
  var parade = lined_up(sketch("M M W R F1", stand_by: 2))
  for (id, news) in [(2, News.withdrawn), (0, :excused)] { parade.report(id, news) }
  expect parade.final_route() == [0, 1, 4] and parade.board().withdrawn == [2, 3]
}

test "a unit stays excused after it has been ready" {
  var parade = lined_up(sketch("W WW W F", stand_by: 2))
  for news in [News.missing, :excused, :ready, :missing] { parade.report(2, news) }
  expect parade.march() == [0, 1, 3]
  expect parade.board().held == [Hold { unit: 2, reason: :missing }]
  parade.report(2, :ready)
  expect parade.final_route() == [0, 1, 3, 2, 4]
}

test "a vehicle that was moved while it was withdrawn goes from where it stands" {
  var parade = lined_up(sketch("F F F1 F2", stand_by: 2))
  parade.report(0, :withdrawn)
  parade.line_up("1", [2, 0])
  for news in [News.reinstated, :ready] { parade.report(0, news) }
  expect parade.final_route() == [1, 2, 0, 3]
}

test "a club waits for a unit that's reinstated a second time" {
  var parade = lined_up(sketch("W RWB F", stand_by: 2))
  expect parade.calls() == [0]
  for news in [News.withdrawn, :reinstated, :ready, :withdrawn, :reinstated] {
    expect parade.hear(2, news) == []
  }

  expect parade.reason(2) == :missing
  for id in [1, 3] { expect parade.reason(id) == :waiting_for(2) }
  for (id, news) in [(0, News.past_start), (2, :ready)] { _ = parade.hear(id, news) }
  expect parade.final_route() == [0, 1, 2, 3, 4]
}

test "a withdrawn unit that crosses anyway counts on the route, and is no longer withdrawn" {
  var parade = lined_up(Plan { ..sketch("W W W F", stand_by: 2), max_on_route: 1 })
  parade.report(1, :withdrawn)
  expect parade.calls() == [0]
  expect parade.hear(1, :crossed_anyway) == [] and parade.board().moving == [0]

  before = copy parade
  expect parade.report(1, :withdrawn) fails :already_started(1)
  expect parade.hear(1, :reinstated) == [] and parade == before

  expect parade.hear(0, :past_start) == [] and parade.hear(1, :finished) == []
  expect parade.hear(0, :finished) == [Call { unit: 2, is_resumed: false }]
  expect parade.board().finished == [1, 0] and parade.board().withdrawn == []
}

test "while somebody is missing, a wrong line-up that's put right can split the closing club" {
  var parade = lined_up(sketch("RF M F1RF1 C2RC2F2M2M2", stand_by: 2))
  parade.report(4, :missing)
  parade.line_up("2", [6, 9, 8, 10, 11])
  parade.line_up("2", [6, 8, 9, 10, 11])
  _ = parade.march()
  parade.report(4, :ready)
  expect parade.final_route() == [6, 7, 8, 9, 0, 1, 2, 3, 4, 5, 10, 11]
}
