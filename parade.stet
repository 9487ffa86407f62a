// Calls the units of a carnival parade out of their side streets.

import ./core/effort { Effort }
import ./core/gate { Gate, Pair }
import ./core/holds { Hold }
import ./core/lineup { Checkpoint, Lineup, are_checkpoints }
import ./core/plan { Plan, PlanError, UnitId }
import ./core/roll { Presence, Roll }

// What a marshal can radio in about a unit.
pub type News =
  | ready
  // It isn't at its place. If it had been called, it has to wait for a new order.
  | missing
  // It can't move. If it had been called, it has to wait for a new order.
  | broken_down
  | past_start
  // It won't take part. A vehicle still blocks its street until it's cleared.
  | withdrawn
  // The vehicle isn't in any side street. If its call stands, it has left for the start. Otherwise
  // it has been towed away or hasn't come yet, and can't be called until it's lined up again.
  | cleared
  // Its club needn't wait for it, and no room is kept for it. It may still follow later.
  | excused
  // It has reached the end of the route, and so has everybody ahead of it.
  | finished
  // It has left the route before the end, so it no longer counts in the gap.
  | dropped_out
  // It has crossed the start without a standing call, even if it was withdrawn. If it had a call,
  // this means `past_start`.
  | crossed_anyway
  // It was withdrawn, but takes part after all. It's missing until it reports that it's ready.
  | reinstated

// Why a report can't be right. A report that's refused changes nothing.
pub type Refusal =
  | unknown_unit(Int)
  | not_called(UnitId)
  | already_started(UnitId)
  | already_withdrawn(UnitId)
  | not_a_vehicle(UnitId)
  | unknown_street
  | listed_twice(UnitId)
  | left_out(UnitId)
  | called_but_blocked(UnitId)
  | not_on_route(UnitId)
  | behind_itself(UnitId)
  | closing_float_not_last

Refusal is Shown {
  fn text(self) -> Text {
    match self {
      :unknown_unit(id) => "the plan has no unit {id}"
      :not_called(id) => "unit {id} hasn't been called to the start"
      :already_started(id) => "unit {id} is already past the start"
      :already_withdrawn(id) => "unit {id} has been withdrawn"
      :not_a_vehicle(id) => "unit {id} isn't a vehicle"
      :unknown_street => "the plan has no such street"
      :listed_twice(id) => "unit {id} is listed twice"
      :left_out(id) => "unit {id} is in that street too, unless it's reported as cleared"
      :called_but_blocked(id) => "unit {id} has been called, so report it as stuck first"
      :not_on_route(id) => "unit {id} isn't on the route"
      :behind_itself(id) => "unit {id} can't be behind itself"
      :closing_float_not_last => "nobody may be behind the closing float"
    }
  }
}

// An order to go to the start.
pub data Call {
  unit: UnitId,
  // False when the unit is released. True when it was stopped on its way, and may now carry on.
  is_resumed: Bool,
}

// What to radio out.
pub data Advice {
  // Who has to stop and wait for a new call, because it would now be too close to horses or a band
  // if it crossed next. They're in the order of their calls.
  stop: List<UnitId>,
  // Who should move off now, in this order. A call isn't repeated in later advice.
  move_off: List<Call>,
  // Who is next. This replaces the list in earlier advice.
  stand_by: List<UnitId>,
  // Who has just been withdrawn, because no safe place is left before the closing float.
  withdrawn: List<UnitId>,
  // The horses and bands that are too close on the route, from its head back.
  too_close: List<Pair>,
}

// Where everybody is. Each unit is in one of the first five lists.
pub data Board {
  // Past the start, in the order that they crossed it.
  started: List<UnitId>,
  // On their way to the start.
  moving: List<UnitId>,
  // Still to be called, in this order.
  running_order: List<UnitId>,
  // Out of the running order for now.
  held: List<Hold>,
  withdrawn: List<UnitId>,
  // Each unit that has started is in one of these too. The route is listed from its head back, and
  // the others in the order that they left it.
  route: List<UnitId>,
  finished: List<UnitId>,
  dropped_out: List<UnitId>,
  // The same warnings as in advice.
  too_close: List<Pair>,
  is_over: Bool,
}

pub type Parade {
  gate: Gate,
  roll: Roll,
  street_names: List<Text>,
  stand_by: Size,
  // This is repaired after every change.
  lineup: Lineup,
  // Everybody that advice has ever stopped. It leaves them for the marshals to withdraw.
  stopped: List<UnitId> = [],
  // One for each withdrawal since advice last called, stopped or withdrew anybody, oldest first.
  checkpoints: List<Checkpoint> = [],
}
  claim @roll.matches(@gate) and @street_names.size == @gate.streets.size
  claim @lineup.accounts_for(@gate)
  claim are_checkpoints(@checkpoints, @gate.kinds.size)
  claim every pub method {
    @street_names == old @street_names and @roll.clubs == old @roll.clubs
  }
  // **Once.** Only advice releases a unit.
  claim every pub method except [advise] { @gate.released == old @gate.released }
  claim every pub method except [advise] { @stopped == old @stopped }
  // **Route.** Only what's reported changes it.
  claim every pub method except [report, rejoin] {
    @gate.route == old @gate.route
      and @gate.finished == old @gate.finished
      and @gate.dropped_out == old @gate.dropped_out
  }
  // **Horses.** Nor does anything else make a call unsafe.
  claim every pub method except [report, rejoin] {
    if (old @gate).has_safe_calls() { @gate.has_safe_calls() }
  }
  // **Ready.** Only a report marks a unit as ready.
  claim every pub method except [report] {
    every id, presence in @roll.presence {
      if presence is :ready { (old @roll.presence)[id] is :ready }
    }
  }
  // **Withdrawn.** Only a report takes a withdrawal back.
  claim every pub method except [report] {
    every id, stage in old @gate.stages {
      if stage is :withdrawn { @gate.stages[id] is :withdrawn }
    }
  }
  // **Way out.** Only a report says that a vehicle has left for the start.
  claim every pub method except [report] {
    every id, has_left in @gate.has_left {
      if has_left { (old @gate.has_left)[id] }
    }
  }

export fn Parade.new(plan: Plan) -> Parade fails PlanError {
  claim never panics
  claim if succeeds {
    result.gate.kinds == plan.units.map(unit => unit.kind)
      and result.gate.horse_gap == plan.horse_gap
      and result.gate.max_moving == plan.max_moving
      and result.gate.max_on_route == plan.max_on_route
  }

  // **Way out.** The streets begin as the plan has them.
  claim if succeeds {
    result.street_names == plan.streets and plan.is_parked_as(result.gate.streets)
  }

  // Nobody is ready, released or withdrawn yet.
  claim if succeeds {
    every id, stage in result.gate.stages {
      stage is :waiting and not result.gate.released[id] and result.roll.presence[id] is :expected
    }
  }

  claim if succeeds {
    every has_left in result.gate.has_left { not has_left }
  }

  claim if succeeds {
    result.gate.has_safe_route() and result.gate.has_safe_calls()
  }

  plan.check()
  Parade {
    gate: Gate(plan),
    roll: Roll(plan),
    street_names: plan.streets,
    stand_by: plan.stand_by,
    lineup: Lineup.published(plan.units.size),
  }
}

// Takes in news of a unit. It's harmless to give the same news twice in a row.
export fn Parade.report(edit self, unit: Int, news: News) fails Refusal {
  claim never panics
  claim if fails { identical(self, old self) }
  claim fails == not (old self).accepts(unit, news)
  claim every id in @gate.moving { (old @gate.moving).has(id) }

  // **Repeats.** Whatever a report says is known afterwards, and what's known changes nothing.
  claim if succeeds { @is_repeat(unit, news) }
  claim if succeeds and (old self).is_repeat(unit, news) { identical(self, old self) }

  // A report is about one unit, and leaves the others as they were.
  claim every id, stage in old @gate.stages {
    if id != unit {
      @gate.stages[id] == stage
        and @roll.presence[id] == (old @roll.presence)[id]
        and @roll.excused.has(id) == (old @roll.excused).has(id)
    }
  }

  // **Ready.** A unit is ready from a report that it is, until one that it can't go or is back.
  claim if succeeds and @gate.stages[unit] is not :started {
    (@roll.presence[unit] is :ready) == match news {
      :ready => true
      :missing | :broken_down => false
      :reinstated if (old @gate.stages)[unit] is :withdrawn => false
      else => (old @roll.presence)[unit] is :ready
    }
  }

  claim if succeeds and news is :missing | :broken_down { @gate.stages[unit] is :waiting }

  // **Withdrawn.**
  claim if succeeds {
    (@gate.stages[unit] is :withdrawn)
      == (news is :withdrawn
        or ((old @gate.stages)[unit] is :withdrawn and news is not :reinstated | :crossed_anyway))
  }

  claim if succeeds and news is :reinstated {
    if (old @gate.stages)[unit] is :withdrawn {
      @gate.stages[unit] is :waiting and @roll.presence[unit] is :missing
    } else {
      identical(self, old self)
    }
  }

  // **Horses.** Whoever is reported to have crossed ahead of the closing float is on the route.
  spec closing = (old @gate.kinds).size - 1
  claim if news is :crossed_anyway
      and 0 <= unit < closing
      and not (old @gate.started).has(unit)
      and not (old @gate.started).has(closing) {
    succeeds and @gate.route == old @gate.route + [unit]
  }

  // A unit starts, and a vehicle leaves its street, only when it's reported to.
  claim if succeeds and news is :past_start | :crossed_anyway { @gate.started.has(unit) }
  claim @gate.started == old @gate.started
    or (news is :past_start | :crossed_anyway and @gate.started == old @gate.started + [unit])
  claim @gate.streets == old @gate.streets
    or (news is :past_start | :crossed_anyway | :cleared
      and @gate.streets == (old @gate.streets).map(street => street.filter(id => id != unit)))

  claim if succeeds
      and news is :past_start | :crossed_anyway | :cleared
      and (old @gate.stages)[unit] is not :started {
    every street in @gate.streets { not street.has(unit) }
  }

  // **Way out.** A vehicle has left for the start if its call stood when it was last cleared.
  claim every id, has_left in @gate.has_left {
    if succeeds and id == unit and news is :cleared {
      has_left == ((old @gate.stages)[id] is :moving)
    } else {
      has_left == (old @gate.has_left)[id] or @gate.stages[id] is :started
    }
  }

  // **Route.**
  claim if succeeds { follows_route(old @gate, @gate, unit, news) }

  // **Horses.** While the calls are safe, as they are after advice, only a drop-out or a crossing
  // with no call can change that, or bring a warning. So the moving units may cross in any order.
  spec is_upset = news is :dropped_out
    or (news is :crossed_anyway and (old @gate.stages).get(unit) is some(:waiting | :withdrawn))

  claim if (old @gate).has_safe_calls() and not is_upset {
    @gate.has_safe_calls() and (@gate.has_safe_route() or not (old @gate).has_safe_route())
  }

  claim if (old @gate).has_safe_calls() and not is_upset and news is not :finished {
    every j in 0..@gate.route.size {
      every i in 0..j { @gate.is_too_close(i, j) == (old @gate).is_too_close(i, j) }
    }
  }

  id = @known(unit)
  if @is_repeat(id, news) { return }

  stage = @gate.stages[id]
  match news {
    :ready => note(edit @gate, edit @roll, id, :ready)
    :missing => note(edit @gate, edit @roll, id, :missing)
    :broken_down => note(edit @gate, edit @roll, id, :broken_down)
    :crossed_anyway if stage is :waiting | :withdrawn => {
      if not @gate.may_join(id) { fail :closing_float_not_last }
      @gate.cross_anyway(id)

      // A call that it once had would now give its club the turn.
      @roll.calls.retain(other => other != id)
    }
    :past_start if stage is :waiting => fail :not_called(id)
    :past_start if stage is :withdrawn => fail :already_withdrawn(id)
    :past_start | :crossed_anyway => @gate.cross_start(id)
    :withdrawn if stage is :started => fail :already_started(id)
    :withdrawn => {
      @gate.withdraw(id)
      @checkpoints.push(Checkpoint { unit: id, lineup: @lineup })
    }
    :cleared if not @gate.kinds[id].is_vehicle => fail :not_a_vehicle(id)
    :cleared => @gate.clear(id)
    :excused => @roll.excused.push(id)
    :finished => @gate.finish(@place_on_route(id))
    :dropped_out => @gate.drop_out(@place_on_route(id))
    :reinstated if @gate.is_closed() => fail :closing_float_not_last
    :reinstated => return @reinstate(id)
  }

  var effort = Effort()
  @lineup.repair(edit effort, @gate, @roll)
}

fn Parade.reinstate(edit self, id: UnitId) {
  proved require id < @gate.kinds.size and @gate.stages[id] is :withdrawn and not @gate.is_closed()

  @gate.reinstate(id)
  @roll.presence[id] = :missing
  @lineup.reinstate(edit @checkpoints, id, @gate, @roll)
}

// Whether this news is known already. It then gets no repair, since that may pick another order
// that's just as good.
fn Parade.is_repeat(self, id: UnitId, news: News) -> Bool {
  proved require id < @gate.kinds.size
  claim never panics

  stage = @gate.stages[id]
  presence = @roll.presence[id]
  match news {
    // This may be an old message that was overtaken by the one from the start.
    :ready if stage is :started => true
    :ready => stage is not :withdrawn and presence is :ready
    :missing => stage is :waiting and presence is :missing
    :broken_down => stage is :waiting and presence is :broken_down
    :past_start | :crossed_anyway => stage is :started
    :withdrawn => stage is :withdrawn
    :cleared => @gate.is_cleared(id)
    :excused => @roll.excused.has(id)
    :finished => @gate.finished.has(id)
    :dropped_out => @gate.dropped_out.has(id)
    :reinstated => stage is not :withdrawn
  }
}

// Whether the route, the finished and the dropped out have changed just as a report says.
spec fn follows_route(before: Gate, after: Gate, unit: Int, news: News) -> Bool {
  place = before.route.find_where(id => id == unit)
  if news is :finished and place is some(at) {
    after.route == before.route[at + 1..]
      and after.finished == before.finished + before.route[..=at]
      and after.dropped_out == before.dropped_out
  } else if news is :dropped_out and place is some(at) {
    after.route == before.route[..at] + before.route[at + 1..]
      and after.finished == before.finished
      and after.dropped_out == before.dropped_out + [before.route[at]]
  } else {
    (if after.started == before.started {
      after.route == before.route
    } else {
      after.route == before.route + [unit]
    })
      and after.finished == before.finished
      and after.dropped_out == before.dropped_out
  }
}

// Whether a report could be right.
spec fn Parade.accepts(self, unit: Int, news: News) -> Bool {
  stage = @gate.stages.get(unit) else return false
  match news {
    :ready => stage is not :withdrawn
    :missing | :broken_down => stage is :waiting | :moving
    :past_start => stage is :moving | :started
    :withdrawn => stage is not :started
    :cleared => @gate.kinds[unit] is :float | :music_float | :carriage
    :excused => true
    :finished => @gate.route.has(unit) or @gate.finished.has(unit)
    :dropped_out => @gate.route.has(unit) or @gate.dropped_out.has(unit)
    :crossed_anyway => (stage is :started or @gate.stages[@gate.kinds.size - 1] is not :started)
      and (unit < @gate.kinds.size - 1
        or every other in @gate.stages[..unit] { other is :started | :withdrawn })
    :reinstated =>
      stage is not :withdrawn or @gate.stages[@gate.kinds.size - 1] is :waiting | :withdrawn
  }
}

// Takes in a street's vehicles as they really stand, beginning at the way out, after one has come
// late or been moved. It lists the whole street so that it's harmless to repeat.
export fn Parade.line_up(edit self, street: Str, vehicles: [Int]) fails Refusal {
  claim never panics
  claim if fails { identical(self, old self) }
  claim @gate.started == old @gate.started and @gate.moving == old @gate.moving
  claim fails == not (old self).accepts_street(street, vehicles)
  claim @gate.stages == old @gate.stages and @roll == old @roll

  // **Repeats.**
  claim if @gate.streets == old @gate.streets { identical(self, old self) }

  // **Way out.** The street stands as it was given, and the others only lose those vehicles.
  claim if succeeds and @street_names.find_where(name => name == street) is some(given) {
    every at, before in old @gate.streets {
      if at == given {
        @gate.streets[at] == vehicles and every id in before { vehicles.has(id) }
      } else {
        @gate.streets[at] == before.filter(id => not vehicles.has(id))
      }
    }
  }

  at = @street_names.find_where(name => name == street) else fail :unknown_street
  var ids = List<UnitId>()
  for place, vehicle in vehicles {
    invariant ids == vehicles[..place]

    id = @known(vehicle)
    if not @gate.kinds[id].is_vehicle { fail :not_a_vehicle(id) }
    if @gate.stages[id] is :started { fail :already_started(id) }
    if @gate.stages[id] is :moving and not ids.is_empty() { fail :called_but_blocked(id) }
    if ids.has(id) { fail :listed_twice(id) }
    ids.push(id)
  }

  // A vehicle that was only forgotten would no longer hold back those behind it.
  if @gate.streets[at].first_where(id => not ids.has(id)) is some(id) { fail :left_out(id) }

  // As in `report`, a repeat gets no repair.
  if @gate.streets[at] == ids { return }
  @gate.line_up(at, ids)
  var effort = Effort()
  @lineup.repair(edit effort, @gate, @roll)
}

// Whether a street could really stand like this.
spec fn Parade.accepts_street(self, street: Str, vehicles: [Int]) -> Bool {
  at = @street_names.find_where(name => name == street) else return false
  (every id in @gate.streets[at] { vehicles.has(id) }) and every place, id in vehicles {
    0 <= id < @gate.kinds.size
      and @gate.kinds[id] is :float | :music_float | :carriage
      and @gate.stages[id] is not :started
      and (place == 0 or @gate.stages[id] is not :moving)
      and not vehicles[..place].has(id)
  }
}

// Takes in that a unit, which is on the route or has dropped out, is now directly behind another
// that's on the route. It's harmless to repeat.
export fn Parade.rejoin(edit self, unit: Int, behind: Int) fails Refusal {
  claim never panics
  claim if fails { identical(self, old self) }
  claim fails == not (old self).accepts_rejoin(unit, behind)
  claim @gate.started == old @gate.started and @gate.finished == old @gate.finished
  claim @gate.stages == old @gate.stages and @roll == old @roll
  claim @gate.moving == old @gate.moving and @gate.streets == old @gate.streets

  // The unit is where it was reported to be, and the others keep their order.
  claim if succeeds {
    any place in 1..@gate.route.size {
      @gate.route[place - 1] == behind and @gate.route[place] == unit
    }
  }

  claim @gate.route.filter(id => id != unit) == (old @gate.route).filter(id => id != unit)
  claim if succeeds {
    @gate.dropped_out == (old @gate.dropped_out).filter(id => id != unit)
  }

  id = @known(unit)
  ahead = @known(behind)
  if not @gate.route.has(id) and not @gate.dropped_out.has(id) { fail :not_on_route(id) }
  if not @gate.route.has(ahead) { fail :not_on_route(ahead) }
  if id == ahead { fail :behind_itself(id) }
  if not @gate.keeps_closing_last(id, ahead) { fail :closing_float_not_last }

  // As in `report`, a repeat gets no repair.
  if @place_on_route(ahead) + 1 == @gate.route.find(id) { return }
  @gate.rejoin(id, ahead)
  var effort = Effort()
  @lineup.repair(edit effort, @gate, @roll)
}

// Whether one unit could really be directly behind the other.
spec fn Parade.accepts_rejoin(self, unit: Int, behind: Int) -> Bool {
  closing = @gate.kinds.size - 1
  place = @gate.route.find_where(id => id == behind) else return false
  0 <= unit <= closing
    and (@gate.route.has(unit) or @gate.dropped_out.has(unit))
    and unit != behind
    and behind != closing
    and (unit != closing or every id in @gate.route[place + 1..] { id == closing })
}

fn Parade.known(self, unit: Int) -> UnitId fails Refusal {
  if not 0 <= unit < @gate.kinds.size { fail :unknown_unit(unit) }
  unit
}

fn Parade.place_on_route(self, id: UnitId) -> Size fails Refusal {
  @gate.route.find(id) else fail :not_on_route(id)
}

fn note(edit gate: Gate, edit roll: Roll, id: UnitId, presence: Presence) fails Refusal {
  proved require id < gate.kinds.size and roll.matches(gate)

  match gate.stages[id] {
    :started => fail :already_started(id)
    :withdrawn => fail :already_withdrawn(id)
    :moving if presence is not :ready => gate.halt(id)
    :moving | :waiting => {}
  }

  roll.presence[id] = presence
}

// Stops the calls that aren't safe any more, and calls everybody who can go now. The first advice
// opens the parade, and after that, ask again after every report.
export fn Parade.advise(edit self) -> Advice {
  claim never panics

  // The calls are the ones that the gate allowed, so its rules hold for them.
  claim @gate.moving
    == (old @gate.moving).filter(id => not result.stop.has(id))
      + result.move_off.map(call => call.unit)
  claim @gate.started == old @gate.started and @gate.streets == old @gate.streets

  // **Horses.** Just the unsafe calls are stopped, and none of them is made again at once.
  claim @gate.route == old @gate.route and @gate.are_warnings(result.too_close)
  claim result.stop == (old @gate.moving).filter(id => not (old @gate).could_cross(id))
  claim @gate.has_safe_calls()
  claim every id in result.stop { @gate.stages[id] is :waiting }
  claim if (old @gate).has_safe_calls() { result.stop.is_empty() }
  claim if (old @gate).has_safe_route() { result.too_close.is_empty() }

  // **Once.** A unit is released by its first call, and never again.
  claim every call in result.move_off {
    call.is_resumed == (old @gate.released)[call.unit] and @gate.released[call.unit]
  }

  claim every id, was in old @gate.released {
    if was { @gate.released[id] }
  }

  claim every at, call in result.move_off {
    every earlier in result.move_off[..at] { earlier.unit != call.unit }
  }

  // **Pace.**
  claim if @gate.max_on_route > 0 and not result.move_off.is_empty() {
    @gate.route.size + @gate.moving.size <= @gate.max_on_route
  }

  // **Ready.**
  claim every call in result.move_off { (old @roll.presence)[call.unit] is :ready }

  // **Way out.** A vehicle that's called is the first in its street, or has left it already.
  claim every call in result.move_off {
    if @gate.kinds[call.unit].is_vehicle {
      (old @gate.has_left)[call.unit] or any street in @gate.streets { street.first() == call.unit }
    }
  }

  // **Withdrawn.** The list is just those that this advice withdrew, each once. The closing float
  // is left to the marshals.
  claim every id, stage in @gate.stages {
    result.withdrawn.has(id) == (stage is :withdrawn and (old @gate.stages)[id] is not :withdrawn)
  }

  claim every at, id in result.withdrawn {
    id < @gate.kinds.size - 1
      and (old @gate.stages)[id] is :waiting
      and not result.withdrawn[..at].has(id)
  }

  // So is a unit that advice has ever stopped.
  claim @stopped == old @stopped + result.stop
  claim every id in result.withdrawn { not @stopped.has(id) }

  // While anyone is on their way, there may yet be room.
  claim result.withdrawn.is_empty() or every id in old @gate.moving { result.stop.has(id) }

  var move_off = List<Call>(), withdrawn = List<UnitId>(), effort = Effort()
  stop = @stop_calls(edit effort)
  spec before = @gate
  loop {
    invariant @gate.released.size == before.released.size
      and @roll.presence.size == (old @roll.presence).size
    invariant every id, was in before.released {
      if @gate.stages[id] is :waiting { @gate.released[id] == was }
    }

    invariant every id, presence in @roll.presence {
      if presence is :ready { (old @roll.presence)[id] is :ready }
    }

    invariant every call in move_off {
      call.unit < @roll.presence.size and (old @roll.presence)[call.unit] is :ready
    }

    invariant every id, stage in @gate.stages {
      withdrawn.has(id) == (stage is :withdrawn and before.stages[id] is not :withdrawn)
    }

    invariant every id, stage in @gate.stages {
      if stage is :waiting { before.stages[id] is :waiting }
    }

    invariant every at, id in withdrawn {
      id < @gate.kinds.size - 1 and before.stages[id] is :waiting and not withdrawn[..at].has(id)
    }

    invariant @gate.moving == before.moving + move_off.map(call => call.unit)
    invariant every at, call in move_off {
      @gate.stages[call.unit] is :moving
        and every earlier in move_off[..at] { earlier.unit != call.unit }
    }

    invariant if @gate.max_on_route > 0 and not move_off.is_empty() {
      @gate.route.size + @gate.moving.size <= @gate.max_on_route
    }

    invariant @gate.has_safe_calls()

    @lineup.announce()
    due = @due()
    stranded = @stranded()

    // Nobody is sent home to keep room for a unit that may not be there.
    wanted = if stranded.is_empty() { due } else { @lineup.order }
    var changes_little = false
    if wanted.any(id => @roll.presence[id] is :expected) {
      // While the route is full, it's nobody's turn.
      if not @gate.has_room() { break }

      // Their turn has come, so from now on they're missing.
      for id in wanted {
        if @roll.presence[id] is :expected { @roll.presence[id] = :missing }
      }
    } else if due.first() is some(next)
        and @roll.presence[next] is :ready
        and @gate.may_call(next) {
      changes_little = due.size > 1 and @is_same_club(move_off.last()?.unit, next)
      move_off.push(Call { unit: next, is_resumed: @gate.released[next] })
      @gate.call(next)
      @roll.calls.push(next)
    } else if stranded.first_where(id => not @stopped.has(id)) is some(id) {
      @gate.withdraw(id)
      withdrawn.push(id)
      changes_little = not @gate.is_in_the_way(id)
    } else {
      break
    }

    @lineup.repair(edit effort, @gate, @roll, changes_little)
  }

  if not (stop.is_empty() and move_off.is_empty() and withdrawn.is_empty()) { @checkpoints.clear() }
  @roll.standing_by = min(@stand_by, @lineup.order.size)
  Advice {
    stop,
    move_off,
    stand_by: @lineup.order[..@roll.standing_by],
    withdrawn,
    too_close: @gate.too_close(),
  }
}

// Stops the calls that aren't safe any more, and returns whose they were.
fn Parade.stop_calls(edit self, edit effort: Effort) -> List<UnitId> {
  claim never panics
  claim result == (old @gate.moving).filter(id => not (old @gate).could_cross(id))
  claim @gate.moving == (old @gate.moving).filter(id => not result.has(id))
    and @gate.has_safe_calls()
  claim every id, stage in old @gate.stages {
    @gate.stages[id] == if result.has(id) { :waiting } else { stage }
  }

  claim every id in result { (old @gate.stages).get(id) == :moving }
  claim @stopped == old @stopped + result
  claim every id in result {
    id < @gate.kinds.size and @gate.stages[id] is :waiting and not @gate.could_cross(id)
  }

  stop = @gate.halt_unsafe()
  if stop.is_empty() { return stop }

  // They get their new places just as if they had stalled, and were now ready again.
  var stalled = copy @roll
  for id in stop { stalled.presence[id] = :broken_down }
  @lineup.repair(edit effort, @gate, stalled)
  @lineup.repair(edit effort, @gate, @roll)
  @stopped.extend(stop)
  stop
}

fn Parade.is_same_club(self, one: UnitId?, other: UnitId) -> Bool {
  claim never panics

  id = one else return false
  @roll.clubs.get(id) == @roll.clubs.get(other)
}

// Returns the units of the club whose turn it is, or nothing if it's nobody's turn.
fn Parade.due(self) -> List<UnitId> {
  claim every id in result { id < @gate.kinds.size }

  if not @gate.has_room() { return [] }
  first = @lineup.order.first() else return []
  club = @roll.clubs[first]
  end = @lineup.order.find_where(id => @roll.clubs[id] != club) else @lineup.order.size
  run = @lineup.order[..end]

  // If the closing float's club set off now, a latecomer would have to go in the middle of it.
  if run.has(@gate.closing()) and @lineup.held.any(hold => @roll.clubs[hold.unit] != club) {
    return []
  }

  run
}

// Returns the units with no safe place that are next to be sent home, once nothing is left in the
// streets that could give them one.
fn Parade.stranded(self) -> List<UnitId> {
  claim every id in result { id < @gate.kinds.size - 1 and @gate.stages[id] is :waiting }
  claim result.is_empty() or @gate.moving.is_empty()

  closing = @gate.closing()
  if @lineup.awaits_news or not @gate.moving.is_empty() { return [] }
  if @lineup.order.any(id => @roll.clubs[id] != @roll.clubs[closing]) { return [] }
  unplaced = @lineup.held
    .filter(hold => hold.reason is :no_safe_place and hold.unit != closing)
    .map(hold => hold.unit)

  // One that blocks a street goes first, since those behind it may make room for the rest.
  reasons = Set.of(@lineup.held.map(hold => hold.reason))
  blocking = unplaced.filter(id => reasons.has(:blocked_by(id)))
  if blocking.is_empty() { unplaced } else { blocking }
}

// Shows where everybody is, without calling anyone.
export fn Parade.board(self) -> Board {
  claim never panics
  claim result.started == @gate.started and result.moving == @gate.moving
  claim result.route == @gate.route and result.finished == @gate.finished
  claim result.dropped_out == @gate.dropped_out

  // **Horses.**
  claim @gate.are_warnings(result.too_close)

  // **Nobody is forgotten.**
  claim result.is_over
    == every id in 0..@gate.kinds.size { result.started.has(id) or result.withdrawn.has(id) }

  claim every id in 0..@gate.kinds.size {
    [result.route, result.finished, result.dropped_out].count(list => list.has(id))
      == if result.started.has(id) { 1 } else { 0 }
  }

  claim every id in result.withdrawn { not result.started.has(id) }
  claim every id, stage in @gate.stages { result.withdrawn.has(id) == (stage is :withdrawn) }
  claim every id in 0..@gate.kinds.size {
    result.started.has(id)
      or result.moving.has(id)
      or result.running_order.has(id)
      or result.held.any(hold => hold.unit == id)
      or result.withdrawn.has(id)
  }

  Board {
    started: @gate.started,
    moving: @gate.moving,
    running_order: @lineup.order,
    held: @lineup.held,
    withdrawn: @gate.units_at(:withdrawn),
    route: @gate.route,
    finished: @gate.finished,
    dropped_out: @gate.dropped_out,
    too_close: @gate.too_close(),
    is_over: @gate.stages.all(stage => stage is :started | :withdrawn),
  }
}

// A failure crosses to C as plain data, so these give a host its message.
export fn plan_error_text(error: PlanError) -> Text { "{error}" }
export fn refusal_text(refusal: Refusal) -> Text { "{refusal}" }
