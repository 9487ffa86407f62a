// A slow model of a parade. It keeps its own picture of the streets and the route, made only from
// what was reported and advised, and checks the rules against that after every step. It shares no
// logic with the library, so that one slip can't change both.

import ../../core/gate { Pair }
import ../../core/holds { Hold }
import ../../core/plan { Plan, UnitId }
import ../../core/rulebook { are_too_close, has_order, is_safe }
import ../../core/sketch { ids_of, runs_of }
import ../../parade { Advice, Board, News, Parade }
import ../causes { causes, reason_on }

pub type World {
  pub readonly plan: Plan,
  pub readonly parade: Parade,
  pub readonly streets: List<List<UnitId>>,
  // The last word on whether each unit can go.
  presence: Map<UnitId, News> = Map(),
  excused: Set<UnitId> = Set(),
  pub readonly withdrawn: Set<UnitId> = Set(),
  reinstated: Set<UnitId> = Set(),
  // Those of them that their clubs have been seen to go without, though nobody excused them.
  left_behind: Set<UnitId> = Set(),
  // The vehicles that drove out of their streets under a call, and haven't been put anywhere since.
  driven_out: Set<UnitId> = Set(),
  // Every call so far, oldest first.
  calls: List<UnitId> = [],
  pub readonly moving: List<UnitId> = [],
  pub readonly started: List<UnitId> = [],
  pub readonly route: List<UnitId> = [],
  finished: List<UnitId> = [],
  pub readonly dropped_out: List<UnitId> = [],
  // Those that crossed without a standing call. They don't count as part of their clubs.
  strays: Set<UnitId> = Set(),
  // Everybody that advice has stopped.
  stopped: Set<UnitId> = Set(),
  // Whether there has been a report that can break the gap, ever and since the last advice.
  was_upset: Bool = false,
  is_upset: Bool = false,
  is_open: Bool = false,
  // The clubs that the last board showed as split.
  pub readonly split: List<Text> = [],
  // The clubs that have been split since the last call. A stall may hide that for a while.
  were_split: Set<Text> = Set(),
  // Whether to let off the two needless splits that README.md lists for shuffled streets.
  allows_known_splits: Bool,
}

// Each step is logged, so that a parade that fails can be written out as a plain test.
pub fn World.new(plan: Plan, allows_known_splits: Bool = false) -> World {
  units = plan.units.map(unit => "{unit.club}:{unit.kind}:{unit.street}")
  Log.line("gap {plan.horse_gap}, {plan.max_moving} moving, {plan.stand_by} by: {units}")
  Log.line("at most {plan.max_on_route} on the route")
  vehicles = ids_of(plan).filter(id => plan.units[id].kind.is_vehicle)
  streets = plan.streets.map(name => vehicles.filter(id => plan.units[id].street == name))
  World { plan, parade: Parade(plan), streets, allows_known_splits }
}

pub fn World.is_gone(self, id: UnitId) -> Bool { @started.has(id) or @withdrawn.has(id) }
pub fn World.is_vehicle(self, id: UnitId) -> Bool { @plan.units[id].kind.is_vehicle }
pub fn World.is_spacer(self, id: UnitId) -> Bool { @plan.units[id].kind is :walkers | :float }
fn World.is_stuck(self, id: UnitId) -> Bool { @presence.get(id) is some(:missing | :broken_down) }
pub fn World.club(self, id: UnitId) -> Str { @plan.units[id].club }
pub fn World.closing(self) -> UnitId { @plan.units.size - 1 }

fn World.is_full(self) -> Bool { 0 < @plan.max_on_route <= @route.size + @moving.size }

fn World.is_closed(self) -> Bool { @moving.has(@closing()) or @started.has(@closing()) }

pub fn World.is_unparked(self, id: UnitId) -> Bool {
  @is_vehicle(id) and not @driven_out.has(id) and not @streets.any(street => street.has(id))
}

fn World.is_being_called(self, id: UnitId) -> Bool {
  latest = @calls.last_where(other => {
    @moving.has(other) or (@started.has(other) and not @strays.has(other))
  }) else return false

  @club(latest) == @club(id)
}

fn World.members(self, club: Str) -> List<UnitId> {
  ids_of(@plan).filter(id => @club(id) == club and not @withdrawn.has(id) and not @strays.has(id))
}

// Returns the horses and bands that would have too few units between them in this line.
fn World.too_close(self, line: [UnitId]) -> List<Pair> {
  var pairs = List<Pair>()
  for at, ahead in line {
    for between, behind in line[at + 1..] {
      if between < @plan.horse_gap
          and are_too_close(@plan.units[ahead].kind, @plan.units[behind].kind) {
        pairs.push(Pair { ahead, behind })
      }
    }
  }

  pairs
}

fn World.could_cross(self, id: UnitId) -> Bool { @too_close(@route + [id]) == @too_close(@route) }

// What happens to the parade.

// Reports something that has really happened, so it mustn't be refused.
pub fn World.happen(edit self, id: UnitId, news: News) {
  Log.line("{id} {news}")
  @parade.report(id, news)
  @check_repeat(id, news)

  if news is :crossed_anyway and not @moving.has(id) {
    @strays.add(id)
    (@was_upset, @is_upset) = (true, true)
  }

  if news is :missing | :broken_down | :past_start | :crossed_anyway | :withdrawn {
    @moving.retain(other => other != id)
  }

  match news {
    :ready | :missing | :broken_down => @presence[id] = news
    :withdrawn => @withdrawn.add(id)
    :reinstated => if @withdrawn.has(id) {
      @withdrawn.retain(other => other != id)
      @presence[id] = :missing
      @reinstated.add(id)
    }
    :cleared => {
      @leave_street(id)
      if @moving.has(id) { @driven_out.add(id) }
    }
    :excused => @excused.add(id)
    :past_start | :crossed_anyway => {
      expect @could_cross(id) or @is_upset
      @withdrawn.retain(other => other != id)
      @started.push(id)
      @route.push(id)
      @leave_street(id)
    }
    :finished => while @route.has(id) { @finished.push(@route.remove(0)) }
    :dropped_out => {
      @route.retain(other => other != id)
      @dropped_out.push_unique(id)
      (@was_upset, @is_upset) = (true, true)
    }
  }

  @check_board()
}

// A report that's heard twice changes nothing, whether or not there's advice in between.
fn World.check_repeat(self, id: UnitId, news: News) {
  var once = copy @parade
  for _ in 0..2 {
    var twice = copy once
    twice.report(id, news)
    expect twice == once

    // A unit that's sent home can't report, and a stop gives `cleared` another meaning.
    advice = once.advise()
    if advice.withdrawn.has(id) or (news is :cleared and advice.stop.has(id)) { break }
  }
}

fn World.leave_street(edit self, id: UnitId) {
  for edit street in @streets { street.retain(other => other != id) }
  @driven_out.retain(other => other != id)
}

pub fn World.park(edit self, id: UnitId, street: Size, place: Size) {
  @leave_street(id)
  @streets[street].insert(min(place, @streets[street].size), id)
  Log.line("{@plan.streets[street]} is {@streets[street]}")
  vehicles = @streets[street].map(vehicle => Int(vehicle))
  @parade.line_up(@plan.streets[street], vehicles)
  var twice = copy @parade
  twice.line_up(@plan.streets[street], vehicles)
  expect twice == @parade
  @check_board()
}

pub fn World.rejoin(edit self, id: UnitId, ahead: UnitId) {
  Log.line("{id} rejoins behind {ahead}")
  route = @route
    .filter(other => other != id)
    .flat_map(other => if other == ahead { [ahead, id][..] } else { [other][..] })

  if id == ahead or (route.has(@closing()) and route.last() != @closing()) {
    expect @parade.rejoin(id, ahead) fails _
  } else {
    @parade.rejoin(id, ahead)
    var twice = copy @parade
    twice.rejoin(id, ahead)
    expect twice == @parade
    @route = route
    @dropped_out.retain(other => other != id)
    (@was_upset, @is_upset) = (true, true)
  }

  @check_board()
}

// Has a late unit turn up, which mustn't cost anyone a place.
pub fn World.arrive(edit self, id: UnitId) {
  before = @parade.board().running_order
  @happen(id, :ready)
  after = @parade.board()

  // The exception is when it makes room for a closing float with horses or a band, which had none.
  // The board doesn't show that room while the closing float is held for another reason.
  closing = @closing()
  may_be_for_closing = @plan.units[closing].kind is not :float
    and not before.has(closing)
    and not @is_gone(closing)
    and not after.held.any(hold => hold.unit == closing and hold.reason is :no_safe_place)

  expect before.all(other => after.running_order.has(other) or kept_back(after).has(other))
    or may_be_for_closing
}

pub fn World.slip_across(edit self, id: UnitId) {
  if @started.has(id) { return }
  if @started.has(@closing())
      or (id == @closing() and not ids_of(@plan)[..id].all(other => @is_gone(other))) {
    expect @parade.report(id, :crossed_anyway) fails _
  } else {
    @happen(id, :crossed_anyway)
  }
}

pub fn World.reinstate(edit self, id: UnitId) {
  before = copy @parade
  if not @withdrawn.has(id) {
    @happen(id, :reinstated)
    expect @parade == before
  } else if @is_closed() {
    expect @parade.report(id, :reinstated) fails :closing_float_not_last
  } else {
    @happen(id, :reinstated)
    expect @parade.board().held.has(Hold { unit: id, reason: :missing })
  }
}

pub fn World.follow_advice(edit self) {
  stop = @moving.filter(id => not @could_cross(id))
  var stalled = copy @parade
  for news in [News.broken_down, :ready] {
    for id in stop { stalled.report(id, news) }
  }

  before = stalled.board()
  advice = @parade.advise()
  Log.line("{advice}")
  expect advice.stop == stop and (@was_upset or (stop == [] and advice.too_close == []))
  @moving.retain(id => not stop.has(id))
  @stopped.extend(stop)
  was_full = @is_full()
  (@is_open, @is_upset) = (true, false)

  // A stop is just like a stall that's over, unless that would send the unit home.
  if stop.size == 1 {
    expect stalled.advise() == Advice { ..advice, stop: [] }
      or stalled.board().withdrawn.has(stop[0])
  }

  expect advice.too_close == @too_close(@route)
  for id in advice.withdrawn {
    expect not @is_gone(id) and not @is_spacer(id) and not @stopped.has(id)
    expect before.held.has(Hold { unit: id, reason: :no_safe_place })

    // Nothing may be left that could still make room for it.
    expect @moving.is_empty() and before.held.all(hold => @lacks_only_room(hold, before))
    expect before.running_order.all(other => @club(other) == @club(@closing()))
    expect before.running_order.all(other => @presence.get(other) == :ready)
    expect before.held.any(hold => hold.reason == :blocked_by(id))
      or not before.held.any(hold => hold.reason is :blocked_by(_))
    @withdrawn.add(id)
  }

  for call in advice.move_off {
    id = call.unit
    expect @presence.get(id) == :ready and not @is_gone(id) and not @moving.has(id)
    expect call.is_resumed == @calls.has(id)
    if @is_vehicle(id) {
      expect @driven_out.has(id) or @streets.any(street => street.first() == id)
    }

    if id == @closing() { expect ids_of(@plan)[..id].all(other => @is_gone(other)) }
    expect not @is_full()
    @calls.push(id)
    @were_split = Set.of(@split)
    @moving.push(id)
  }

  expect @moving.size <= @plan.max_moving

  @check_board()
  board = @parade.board()
  expect advice.stand_by == board.running_order.first_items(@plan.stand_by)

  // A service only asks after a report, so one advice has to say everything.
  again = @parade.advise()
  expect again == Advice { ..advice, stop: [], move_off: [], withdrawn: [] }

  // The parade never stands still unless the route is full, or the board says who it's waiting for.
  expect board.is_over or not @moving.is_empty() or not board.held.is_empty() or @is_full()

  // While the route is full, it's nobody's turn to be missed.
  if was_full {
    expect board.held.all(hold => hold.reason is not :missing or before.held.has(hold))
  }
}

// Does what the board asks of the marshals, one thing at a time, until the parade is over.
pub fn World.finish(edit self) {
  closing = @closing()
  for _ in 0..10 * @plan.units.size {
    @follow_advice()
    board = @parade.board()
    if board.is_over { break }

    if @moving.first() is some(id) {
      @happen(id, :past_start)
    } else if @is_full() {
      @happen(@route[0], :finished)
    } else if board.held.first_where(hold => hold.reason is :missing | :broken_down) is some(hold) {
      @arrive(hold.unit)
    } else if board.held.first_where(hold => hold.reason is :not_parked) is some(hold) {
      @park(hold.unit, 0, 0)
    } else if @streets.flat_map(street => street).first_where(id => @withdrawn.has(id))
        is some(id) {
      @happen(id, :cleared)
    } else if board.held.first_where(hold => hold.reason == :blocked_by(closing)) is some(hold) {
      @park(hold.unit, 0, 0)
    } else if board.held.first_where(
      hold => @stopped.has(hold.unit) and hold.reason is :no_safe_place
    ) is some(hold) {
      @happen(hold.unit, :withdrawn)
    } else {
      expect board.held.any(hold => hold.unit == closing and hold.reason is :no_safe_place)
      @happen(closing, :withdrawn)
    }
  }

  expect @parade.board().is_over
  expect (@started + @withdrawn.keys()).sorted() == ids_of(@plan)
}

// What the board has to show.

fn World.check_board(edit self) {
  board = @parade.board()
  Log.line("  order {board.running_order}, held {board.held.map(hold => (hold.unit, hold.reason))}")
  expect board.started == @started
    and board.moving == @moving
    and Set.of(board.withdrawn) == @withdrawn
  expect board.route == @route and board.finished == @finished and board.dropped_out == @dropped_out
  expect board.too_close == @too_close(@route)
  listed =
    @started + @moving + board.running_order + board.held.map(hold => hold.unit) + board.withdrawn
  expect listed.sorted() == ids_of(@plan)

  expect is_safe(@plan, @streets, @route + @moving, board.running_order)
  for id in board.running_order { expect not @is_stuck(id) and not @is_unparked(id) }
  for hold in board.held {
    expect @is_true(hold, board)
    expect causes(board, hold.unit) is not none
  }

  // The library may only excuse a unit for as long as somebody has to lose out.
  for id in @reinstated {
    if @is_stuck(id) and not @is_gone(id) and not @excused.has(id) and @is_left_by_club(id) {
      expect not @could_all_go()
      @left_behind.add(id)
    }
  }

  @check_splits(board)
}

fn World.is_true(self, hold: Hold, board: Board) -> Bool {
  id = hold.unit
  match hold.reason {
    :missing => @presence.get(id) == :missing or (@is_open and not @presence.has(id))
    :broken_down => @presence.get(id) == :broken_down
    // The marshals have to be told of a unit's own trouble before any other.
    _ if @is_stuck(id) => false
    :not_parked => @is_unparked(id)
    _ if @is_unparked(id) => false
    :blocked_by(vehicle) => {
      is_leaving = @moving.has(vehicle) or board.running_order.has(vehicle)
      @streets.any(street => street[..street.find(id) else 0].has(vehicle))
        and (not is_leaving or vehicle == @closing())
    }
    :waiting_for(mate) => @club(mate) == @club(id)
      and board.held.any(other => other.unit == mate)
      and not @excused.has(mate)
    :kept_for(other) => not @excused.has(other)
      and board.held.any(held => held.unit == other and held.reason is not :kept_for(_))
    // It may be behind clubs that are kept back for a vehicle which it holds up itself.
    :no_safe_place
      if id == @closing()
        and not kept_back(board).is_empty()
        and board.held.any(other => other.reason == :blocked_by(id)) =>
          not is_safe(@plan, @streets, @route + @moving, board.running_order + [id])
    :no_safe_place => @plan.horse_gap > 0 and not @has_place(id, board)
  }
}

// Whether a hold comes down to a unit with no safe place. Room that's kept is a cause in itself,
// and so is a vehicle behind the closing float, since only the marshals can move it.
fn World.lacks_only_room(self, hold: Hold, board: Board) -> Bool {
  chain = causes(board, hold.unit) else return false
  reasons = chain.map(id => reason_on(board, id))
  reasons[reasons.size - 1] == :no_safe_place
    and not reasons.any(reason => reason is some(:kept_for(_)) or reason == :blocked_by(@closing()))
}

// Whether a club that hasn't set off is to go without this held unit.
fn World.is_left_by_club(self, id: UnitId) -> Bool {
  not @is_being_called(id)
    and @with_kept_back(@parade.board()).any(other => @club(other) == @club(id))
}

// Returns the running order, with those who are kept back before the closing float's club.
pub fn World.with_kept_back(self, board: Board) -> List<UnitId> {
  order = board.running_order
  end = order.find_last_where(id => @club(id) != @club(@closing())).map(at => at + 1) else 0
  order[..end] + kept_back(board) + order[end..]
}

fn kept_back(board: Board) -> List<UnitId> {
  board.held.filter(hold => hold.reason is :kept_for(_)).map(hold => hold.unit)
}

// Where lateness is the only mishap, the parade waits to keep room only if no club could go.
pub fn World.check_kept_back(self) {
  board = @parade.board()
  if kept_back(board).is_empty() or board.running_order.any(id => @club(id) != @club(@closing())) {
    return
  }

  // A club may also wait so as not to take the place of a closing float with horses or a band.
  for club in runs_of(@plan, kept_back(board)) {
    expect not @could_all_go(first: club) or not @is_spacer(@closing())
  }
}

// When a club may be split.

fn World.check_splits(edit self, board: Board) {
  split = Set.of(@plan.units.map(unit => unit.club)).keys().filter(club => @is_split(club, board))
  if split.filter(club => not @split.has(club)) is [club] and not @were_split.has(club) {
    // No clubs are moved to keep one whole, if another has to be split anyway.
    expect (@allows_known_splits and split.size > 1) or @may_be_split(club, board)
  }

  @were_split.extend(split)
  @split = split

  // A club that goes out of turn, to keep room for a vehicle behind the closing float, can leave
  // another in pieces.
  is_known = @allows_known_splits and board.held.any(hold => hold.reason == :blocked_by(@closing()))
  for club in split { expect is_known or not @could_be_joined(club, board) }
}

fn World.is_split(self, club: Str, board: Board) -> Bool {
  members = @members(club)
  line = @started.filter(id => not @strays.has(id)) + @moving + board.running_order
  runs = runs_of(@plan, line).filter(run => @club(run[0]) == club)
  runs.size > 1 or (runs is [run] and run.size < members.size and run != [@closing()])
}

// Whether NOTES.md allows a club to be split now.
fn World.may_be_split(self, club: Str, board: Board) -> Bool {
  members = @members(club)
  if members.any(id => @calls.has(id) or @excused.has(id) or @left_behind.has(id)) { return true }
  own_streets = @streets.map(street => street.filter(id => members.has(id)))
  if @is_parked_apart(club) or not has_order(@plan, own_streets, [], [members], []) { return true }

  if @gives_way_to_closing(members, board) { return true }

  may_be_deadlocked = @streets.any(street => not street.is_sorted())
  can_wait = board.held.any(hold => not @lacks_only_room(hold, board))
  if can_wait and not may_be_deadlocked { return false }

  not @has_room_for(members, board.running_order.filter(id => not members.has(id)))
}

// Whether a club is in pieces, though it could go in one run, in its published order, without
// anybody else being moved. That's judged after every step, whatever first split the club.
fn World.could_be_joined(self, club: Str, board: Board) -> Bool {
  // The board doesn't show the places of those who are kept back.
  if not kept_back(board).is_empty() { return false }

  var order = copy board.running_order
  if board.held.any(hold => hold.unit == @closing() and hold.reason is not :no_safe_place) {
    order.push(@closing())
  }

  // Until waiting can't help any more, the units that lack room stay with one another.
  can_wait = board.held.any(hold => not @lacks_only_room(hold, board))
  unplaced = board.held
    .filter(hold => if can_wait {
      @lacks_only_room(hold, board)
    } else {
      hold.reason is :no_safe_place
    })
    .map(hold => hold.unit)

  units = @members(club).filter(id => order.has(id) or unplaced.has(id))
  first = units.first() else return false

  // Room is kept for the closing float even while it's waiting for a spacer.
  if can_wait and not order.has(@closing()) and @gives_way_to_closing(units, board) { return false }

  rest = order.filter(id => not units.has(id))
  is_first = @is_being_called(first)

  // The rest of a club that has set off goes later if it would otherwise cost a held unit a place.
  if is_first and can_wait and not @could_all_go(first: units) { return false }

  runs = runs_of(@plan, order)
  is_joined =
    (if is_first { runs.first_items(1) } else { runs[..] }).any(run => run.sorted() == units)

  not is_joined and any at in 0..=rest.size {
    is_place = if at == 0 {
      is_first or rest.first_items(1).all(id => not @is_being_called(id))
    } else {
      not is_first and (at == rest.size or @club(rest[at - 1]) != @club(rest[at]))
    }

    is_place and is_safe(@plan, @streets, @route + @moving, rest[..at] + units + rest[at..])
  }
}

// Whether another club's vehicle has to leave between two of this club's.
fn World.is_parked_apart(self, club: Str) -> Bool {
  @streets.any(street => {
    leaving = (street + [@closing()]).filter(id => not @withdrawn.has(id))
    runs_of(@plan, leaving).count(run => @club(run[0]) == club) > 1
  })
}

// Whether one of the units is left out, and may have had to be for the closing float's sake.
fn World.gives_way_to_closing(self, units: [UnitId], board: Board) -> Bool {
  closing = @plan.units[@closing()].kind
  left_out = units.filter(id => board.held.has(Hold { unit: id, reason: :no_safe_place }))
  left_out.any(id => are_too_close(@plan.units[id].kind, closing)) and not @could_all_go()
}

// Who has a place, by trying every order.

// Whether some order has room for a unit that's held, beside everybody who has a place now. Until
// waiting can't help any more, that has to be with its club, which may leave its excused units.
fn World.has_place(self, id: UnitId, board: Board) -> Bool {
  unplaced = board.held.filter(hold => @lacks_only_room(hold, board)).map(hold => hold.unit)
  club = unplaced.filter(other => @club(other) == @club(id))
  if unplaced.size < board.held.size {
    var block = copy club
    if @members(@club(id)).has(@closing()) and @may_lead_closing(club) {
      block.push_unique(@closing())
    }

    awaited = block.filter(other => not @excused.has(other) or other == @closing())
    order = @with_kept_back(board)
    return @has_room_for(block, order) or (not @excused.has(id) and @has_room_for(awaited, order))
  }

  if id == @closing() and @could_close(board.running_order) { return true }

  // The closing float's club would have to be split to lend its units.
  others = runs_of(
    @plan,
    unplaced.filter(other => not club.has(other) and @club(other) != @club(@closing())),
  )
  @has_room_for([id], board.running_order, spare: club.map(mate => [mate]) + others)
    or @has_room_in_club(id, board.running_order)
}

// Clubs may be moved or put in another order to make room, but not split. The one that's being
// called goes first, and room is kept for the closing float even while it's held.
fn World.has_room_for(self, block: [UnitId], order: [UnitId], spare: [List<UnitId>] = []) -> Bool {
  closing = @closing()
  others = order.filter(id => id != closing)
  current = others[..others.find_where(id => not @is_being_called(id)) else others.size]

  var later = copy others[current.size..]
  if not @is_gone(closing) and not block.has(closing) { later.push(closing) }
  needed = (runs_of(@plan, later) + [copy block]).filter(run => not run.is_empty())
  has_order(@plan, @streets, @route + @moving, needed, spare, current)
}

// Whether a unit could go somewhere in its own club's run.
fn World.has_room_in_club(self, id: UnitId, order: [UnitId]) -> Bool {
  at = order.find_where(other => @club(other) == @club(id)) else return false
  @has_room_for([], order[..at] + [id] + order[at..])
}

// Whether everybody could go, with each club in one run, if they all came and the wrecks were gone.
fn World.could_all_go(self, first: [UnitId] = []) -> Bool {
  waiting = ids_of(@plan).filter(id => not @is_gone(id) and not @moving.has(id))
  streets = @streets.map(street => street.filter(id => waiting.has(id) and id != @closing()))
  current = if first.is_empty() { waiting.filter(id => @is_being_called(id)) } else { copy first }
  others = runs_of(@plan, waiting.filter(id => not current.has(id)))
  has_order(@plan, streets, @route + @moving, others, [], current)
}

// Whether the closing float has a place if any of the clubs in the order go without their horses or
// bands, or don't go at all.
fn World.could_close(self, order: [UnitId]) -> Bool {
  kind = @plan.units[@closing()].kind
  runs = runs_of(@plan, order).flat_map(run => {
    [run, run.filter(id => not are_too_close(@plan.units[id].kind, kind))]
  })

  count = if order.first_items(1).any(id => @is_being_called(id)) { 2 } else { 0 }
  firsts: List<List<UnitId>> = if count == 0 { [[]] } else { copy runs[..count] }
  spare = runs[count..].filter(run => not run.is_empty())
  firsts.any(first => has_order(@plan, @streets, @route + @moving, [[@closing()]], spare, first))
}

// Whether the units could go with the closing float in some order, if nobody else were there.
fn World.may_lead_closing(self, units: [UnitId]) -> Bool {
  streets = @streets.map(street => street.filter(id => units.has(id)))
  has_order(@plan, streets, [], (units + [@closing()]).map(id => [id]), [])
}
