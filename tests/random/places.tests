// Runs short random parades with no spacer to spare, and checks at the end who has taken part.

import random
import ../../core/plan { Plan, UnitId }
import ../../core/sketch { split_clubs }
import ../../parade { News, Parade }
import ./plans { tight_plan }

// A parade in which everybody is ready at first. Once it's open, advice follows each report.
type Day {
  plan: Plan,
  parade: Parade,
  is_open: Bool = false,
  late: List<UnitId> = [],
  // Everybody that advice has called or sent home.
  advised: List<UnitId> = [],
}

fn Day.new(plan: Plan) -> Day {
  Log.line(
    "gap {plan.horse_gap}: {plan.units.map(unit => "{unit.club}:{unit.kind}:{unit.street}")}"
  )
  var parade = Parade(plan)
  for id in 0..plan.units.size { parade.report(id, :ready) }
  Day { plan, parade }
}

fn Day.closing(self) -> UnitId { @plan.units.size - 1 }
fn Day.is_spacer(self, id: UnitId) -> Bool { @plan.units[id].kind is :walkers | :float }

// Returns the units that haven't crossed the start or been withdrawn.
fn Day.remaining(self) -> List<UnitId> {
  board = @parade.board()
  (board.moving + board.running_order + board.held.map(hold => hold.unit)).sorted()
}

fn Day.hear(edit self, id: UnitId, news: News) {
  Log.line("{id} {news}")
  @parade.report(id, news)
  if news is :missing { @late.push_unique(id) }
  if @is_open { @advise() }
}

fn Day.advise(edit self) {
  advice = @parade.advise()
  Log.line("{advice}")
  @advised += advice.move_off.map(call => call.unit) + advice.withdrawn
  @is_open = true
}

// Opens the parade, and lets the next unit cross if there is one.
fn Day.cross(edit self) -> Bool {
  if not @is_open { @advise() }
  @hear(@parade.board().moving.first() else return false, :past_start)
  true
}

fn Day.tow_wrecks(edit self) {
  for id in @parade.board().withdrawn {
    if @plan.units[id].kind.is_vehicle { @hear(id, :cleared) }
  }
}

// Has the latecomers come in any order, and runs the parade to its end. Returns who took part.
fn Day.finish(edit self, edit rng: random.Rng) -> List<UnitId> {
  var late = copy @late
  rng.shuffle(edit late)
  for id in late {
    while rng.below(5) > 0 and @cross() {}
    if @remaining().has(id) { @hear(id, :ready) }
  }

  for _ in 0..2 * @plan.units.size {
    if not @cross() { @tow_wrecks() }
  }

  expect @parade.board().is_over
  @parade.board().started
}

// README.md says what excusing a spacer can cost.
test "excused horses and bands take nobody else's place, however late they all are" (seed: u32) {
  var rng = random.new(seed)
  for _ in 0..30 {
    var day = Day(tight_plan(edit rng)), awaited = List<UnitId>()
    for id in day.remaining() {
      if rng.below(2) == 0 { day.hear(id, :missing) }
      if not day.is_spacer(id) and rng.below(3) == 0 {
        day.hear(id, :excused)
      } else {
        awaited.push(id)
      }
    }

    started = day.finish(edit rng)
    expect awaited.all(id => started.has(id))
  }
}

test "a unit that has a place and is never late takes part, if everybody comes" (seed: u32) {
  var rng = random.new(seed)
  for _ in 0..30 {
    var day = Day(tight_plan(edit rng))
    for id in day.remaining() {
      if rng.below(8) == 0 { day.hear(id, :missing) }
      if id < day.closing() and day.is_spacer(id) and rng.below(2) == 0 { day.hear(id, :withdrawn) }
    }

    day.tow_wrecks()
    placed = day.parade.board().running_order

    // Otherwise somebody might have to make room for the closing float.
    if not placed.has(day.closing()) { continue }
    for _ in 0..rng.below(6) {
      if rng.below(2) == 0 {
        _ = day.cross()
      } else if rng.choice(day.remaining()) is some(id) {
        day.hear(id, :missing)
      }
    }

    started = day.finish(edit rng)
    expect placed.all(id => started.has(id) or day.late.has(id))
  }
}

test "withdrawals that are all taken back in time are no worse than being missing" (seed: u32) {
  var rng = random.new(seed)
  for _ in 0..30 {
    var mistaken = Day(tight_plan(edit rng))
    for id in mistaken.remaining() {
      if rng.below(10) == 0 { mistaken.hear(id, :missing) }
    }

    while rng.below(2) == 0 and mistaken.cross() {}
    var units = mistaken.remaining().filter(_ => rng.below(3) == 0)
    var missed = copy mistaken
    advised = copy mistaken.advised
    rng.shuffle(edit units)
    for id in units {
      mistaken.hear(id, :withdrawn)
      missed.hear(id, :missing)
    }

    rng.shuffle(edit units)
    for id in units {
      if mistaken.advised == advised { mistaken.hear(id, :reinstated) }
    }

    // That's unless advice has called somebody or sent them home meanwhile.
    if mistaken.advised != advised or missed.advised != advised { continue }

    mistaken.late = missed.late
    var same_rng = copy rng
    started = mistaken.finish(edit same_rng)
    usual = missed.finish(edit rng)
    expect usual.all(id => started.has(id))
    expect split_clubs(missed.plan, started).all(club => split_clubs(missed.plan, usual).has(club))
  }
}
