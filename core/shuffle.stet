// Looks for an order that has room for all of some blocks, each in any order of its own. The search
// in search.stet decides who's left out, and this is what's tried before anybody has to be.

import ./draft { Draft, Limits }
import ./effort { Effort }
import ./plan { UnitId }
import ./search { Block, are_blocks, dead_end_steps }
import ./ways { Ends, Wait, Way, all_ways, are_ways, given_way, shorter }

// About as much work as the other search does before it gives up.
const full_search_steps = 600_000

// The effort of making a run.
const run_steps = 20

// Returns a safe order that begins with the units of `first`, and has all of the `blocks`. If there
// are `extras`, it has at least one of them too. It's as close to the given order as was found.
pub fn find(
  edit effort: Effort,
  limits: Limits,
  first: [UnitId],
  blocks: [Block],
  extras: [Block] = [],
) -> List<UnitId>? {
  proved require limits.know(first) and are_blocks(blocks, limits) and are_blocks(extras, limits)
  claim never panics
  claim if result is some(found) { limits.allow(found) }

  Shuffle(edit effort, limits, first, blocks, extras).solved(edit effort, may_change_first: true)
}

// Does the same behind units that have to go just as they're given.
pub fn find_behind(
  edit effort: Effort,
  limits: Limits,
  first: [UnitId],
  blocks: [Block],
) -> List<UnitId>? {
  proved require limits.know(first) and are_blocks(blocks, limits)
  claim never panics
  claim if result is some(found) { limits.allow(found) }

  Shuffle(edit effort, limits, first, blocks, []).solved(edit effort, may_change_first: false)
}

// Does the same for one extra block, without moving any of the others.
pub fn find_in_place(
  edit effort: Effort,
  limits: Limits,
  first: [UnitId],
  blocks: [Block],
  extra: Block,
) -> List<UnitId>? {
  proved require limits.know(first) and are_blocks(blocks, limits) and are_blocks([extra], limits)
  claim never panics
  claim if result is some(found) { limits.allow(found) }

  var shuffle = Shuffle(edit effort, limits, first, blocks, [extra])
  _ = shuffle.add_ways(edit effort, may_change_first: true)
  shuffle.units(try shuffle.nearby(edit effort, may_move: false))
}

// A block, with the orders that it may go in.
data Run {
  units: Block,
  ways: List<Way>,
  // Whether it's parked behind a vehicle that can't go before it. Then it has no ways.
  is_stuck: Bool,
  // The runs that have a vehicle just ahead of one of its own.
  follows: List<Size>,
  has_closing: Bool,
  // What it uses up if it goes when it isn't needed. A run of spacers costs the most, and one that
  // doesn't let a vehicle out even more.
  cost: (Bool, Bool, Size),
}

// Returns the wait behind the run if it goes in the best of its ways, or none if it can't go yet.
fn Run.follow(self, wait: Wait) -> Wait? {
  var best: Wait? = none
  for way in @ways { best = shorter(best, way.ends.follow(wait)) }
  best
}

// A line is a list of runs, by their positions in `runs`. Run 0 goes before every line, and isn't
// listed in it. The runs from `needed` on are the extras.
type Shuffle { limits: read Limits, runs: List<Run>, needed: Size, start: Wait }
  claim 1 <= @needed <= @runs.size
  claim every run in @runs { run.is_valid(@limits, @runs.size) }
  claim every method { identical(@limits, old @limits) }

spec fn Run.is_valid(self, limits: Limits, count: Size) -> Bool {
  are_below(@follows, count) and limits.know(@units) and are_ways(@ways, limits)
}

spec fn are_below(line: [Size], count: Size) -> Bool {
  every at in line { at < count }
}

fn Shuffle.new(
  edit effort: Effort,
  limits: Limits,
  first: [UnitId],
  blocks: [Block],
  extras: [Block],
) -> Shuffle {
  proved require limits.know(first) and are_blocks(blocks, limits) and are_blocks(extras, limits)
  claim never panics
  claim identical(result.limits, limits)

  all: List<Block> = [copy first] + blocks + extras
  var run_of = List<Size?>.filled(limits.kinds.size, none)
  var is_ahead = List.filled(limits.kinds.size, false)
  for at, block in all {
    invariant every run in run_of { (run else 0) < all.size }

    effort.spend(run_steps)
    for id in block {
      invariant every run in run_of { (run else 0) < all.size }

      run_of[id] = at
      if limits.ahead[id] is some(vehicle) { is_ahead[vehicle] = true }
    }
  }

  var runs = List<Run>()
  for at, block in all {
    invariant every run in runs { run.is_valid(limits, all.size) }

    ahead = block.filter_map(id => limits.ahead[id]).map(vehicle => run_of[vehicle])
    is_stuck = ahead.has(none) or (at == 0 and ahead.any(other => other != 0))
    spacers = block.count(id => limits.kinds[id].is_spacer())
    runs.push(Run {
      units: block,
      ways: if is_stuck { [] } else { given_way(limits, block) },
      is_stuck,
      follows: ahead.filter_map(other => other).filter(other => other != at and other != 0),
      has_closing: block.has(limits.closing()),
      cost: (
        spacers == block.size,
        spacers == block.size and not block.any(id => is_ahead[id]),
        spacers,
      ),
    })
  }

  Shuffle { limits, runs, needed: blocks.size + 1, start: Ends.of(limits, limits.preceding).leaves }
}

fn range(from: Size, to: Size) -> List<Size> {
  claim result.size == max(to - from, 0)
  claim every at in result { from <= at < to }

  List.filled_by(max(to - from, 0), at => from + at)
}

// Tries the smallest changes first, and moves a club sooner than it changes one's own order.
fn Shuffle.solved(take self, edit effort: Effort, may_change_first: Bool) -> List<UnitId>? {
  claim never panics
  claim if result is some(found) { (old self).limits.allow(found) }

  may_move = not effort.is_spent()
  if @nearby(edit effort, may_move) is some(line) { return @units(line) }
  if @add_ways(edit effort, may_change_first) and @nearby(edit effort, may_move) is some(line) {
    return @units(line)
  }

  @units(try @far(edit effort))
}

// Lets each run go in any order of its own. Returns false if that's no other than it had.
fn Shuffle.add_ways(edit self, edit effort: Effort, may_change_first: Bool) -> Bool {
  claim never panics

  var has_more = false
  for at in 0..@runs.size {
    if @runs[at].is_stuck or (at == 0 and not may_change_first) { continue }
    ways = all_ways(edit effort, @limits, @runs[at].units)
    if ways.size > @runs[at].ways.size { has_more = true }
    @runs[at].ways = ways
  }

  has_more
}

// Returns the extras that are worth trying alone, which is one of each sort, or just none if no
// extra is wanted.
fn Shuffle.choices(self) -> List<Size?> {
  claim never panics
  claim every choice in result { (choice else 0) < @runs.size }

  if @needed == @runs.size { return [none] }
  var choices = List<Size?>(), sorts = Set<(List<Ends>, List<Size>, Bool)>()
  for at in @needed..@runs.size {
    run = @runs[at]
    if run.ways.is_empty() or run.follows.any(other => other >= @needed) { continue }
    sort = (run.ways.map(way => way.ends), copy run.follows, run.has_closing)
    if not sorts.has(sort) { choices.push(at) }
    sorts.add(sort)
  }

  choices
}

// Returns a line in which at most one run has been moved. This tries every such line, however long
// that takes, unless the call's effort was spent before it began.
fn Shuffle.nearby(self, edit effort: Effort, may_move: Bool) -> List<Size>? {
  claim never panics
  claim if result is some(line) { are_below(line, @runs.size) }

  given = range(1, @needed)
  for extra in @choices() {
    if @can_go(edit effort, given, extra, none) {
      return @with_run(edit effort, given, extra, none)
    }

    if not may_move { continue }

    // Those at the back are tried first, since those at the front are standing by.
    for place, moved in reverse given {
      rest = given[..place] + given[place + 1..]
      if not @can_go(edit effort, rest, extra, moved) { continue }
      return @with_run(edit effort, try @with_run(edit effort, rest, extra, moved), moved, none)
    }
  }

  none
}

// Returns the line with the run in it, if there is one, and still room for the `loose` one. It goes
// at its published place if it can, or else later, or else earlier.
fn Shuffle.with_run(
  self,
  edit effort: Effort,
  line: [Size],
  run: Size?,
  loose: Size?,
) -> List<Size>? {
  proved require are_below(line, @runs.size)
    and (run else 0) < @runs.size
    and (loose else 0) < @runs.size
  claim never panics
  claim if result is some(longer) { are_below(longer, @runs.size) }

  added = run else return copy line
  home = line.find_where(at => @runs[at].units > @runs[added].units) else line.size
  for place in range(home, line.size) + [line.size] + range(0, home).reversed() {
    longer = line[..place] + [added] + line[place..]
    if @can_go(edit effort, longer, loose, none) { return longer }
  }

  none
}

// A set of loose runs has a bit for each of the two. No set has the third bit.
const both: u8 = 3
const not_yet: u8 = 4

// Whether the line can go as it is, with up to two loose runs anywhere in it. It goes along the
// line once, and keeps the shortest wait for each set of loose runs that may have gone by then.
fn Shuffle.can_go(self, edit effort: Effort, line: [Size], one: Size?, other: Size?) -> Bool {
  proved require are_below(line, @runs.size)
    and (one else 0) < @runs.size
    and (other else 0) < @runs.size
  claim never panics

  // For each run, the loose ones that it takes for it to have gone.
  var gone_with = List<u8>.filled(@runs.size, not_yet), first_set = both
  loose = [(u8(1), one), (u8(2), other)]
  for (bit, run) in loose {
    at = run else continue
    gone_with[at] = bit
    first_set &= ~bit
  }

  var waits: [Wait?; 4] = [none; 4]
  waits[first_set] = @runs[0].follow(@start)
  for place in 0..=line.size {
    effort.spend(waits.size)
    for set in 0..both {
      wait = waits[set] else continue
      for (bit, run) in loose {
        at = run else continue
        is_last = place == line.size and (set | bit) == both
        if (set & bit) == 0 and @runs[at].is_free(gone_with, set, is_last) {
          waits[set | bit] = shorter(waits[set | bit], @runs[at].follow(wait))
        }
      }
    }

    at = line.get(place) else break
    for set in 0..=both {
      wait = waits[set] else continue
      is_last = place == line.size - 1 and set == both
      waits[set] = if @runs[at].is_free(gone_with, set, is_last) {
        @runs[at].follow(wait)
      } else {
        none
      }
    }

    if waits.all(wait => wait is none) { return false }
    gone_with[at] = 0
  }

  waits[both] is not none
}

// Whether the run can get out of its streets, and doesn't bring the closing float too soon.
fn Run.is_free(self, gone_with: [u8], set: u8, is_last: Bool) -> Bool {
  proved require are_below(@follows, gone_with.size)
  claim never panics

  (is_last or not @has_closing) and @follows.all(at => (gone_with[at] & ~set) == 0)
}

// Returns a line in which any of the runs may have been moved, unless it has to give up.
fn Shuffle.far(self, edit effort: Effort) -> List<Size>? {
  claim never panics
  claim if result is some(line) { are_below(line, @runs.size) }

  limit = effort.limit(full_search_steps)
  spare = max(@runs.size - @needed - 1, 0)
  if @searched(edit effort, range(1, @runs.size), spare, limit) is some(line) { return line }
  if not effort.has_reached(limit) { return none }

  // That search only gets to change the last ten runs or so. So try saving the spacers for where
  // they're needed, over a longer and longer end of the line.
  for extra in @choices() {
    given = range(1, @needed) + [extra].filter_map(at => at)
    var kept = given.size
    while kept > 0 and not effort.is_spent() {
      kept = max(kept - max(given.size - kept, 16), 0)
      thrifty = given[..kept] + @cheapest_first(given[kept..])
      if @searched(edit effort, thrifty, 0, effort.limit(0)) is some(line) { return line }
    }
  }

  none
}

fn Shuffle.cheapest_first(self, line: [Size]) -> List<Size> {
  proved require are_below(line, @runs.size)
  claim never panics
  claim are_below(result, @runs.size)

  var sorted = List<Size>()
  for run in line {
    place = sorted.find_where(other => @runs[other].cost > @runs[run].cost) else sorted.size
    sorted.insert(place, run)
  }

  sorted
}

// A run that the search has placed: where it was among those that were left, and the wait before
// it.
data Step { run: Size, at: Size, wait: Wait }

// Tries every line that leaves out no more than `spare` extras, beginning with the closest to the
// given one, until the effort reaches the limit.
fn Shuffle.searched(
  self,
  edit effort: Effort,
  given: [Size],
  spare: Size,
  limit: Size,
) -> List<Size>? {
  proved require are_below(given, @runs.size)
  claim never panics
  claim if result is some(line) { are_below(line, @runs.size) }

  var wait = try @runs[0].follow(@start)
  var left = copy given, path = List<Step>(), from = 0
  var dead_ends = Set<(List<Size>, Wait)>()
  while not @may_leave_out(left, spare) {
    invariant left.size + path.size == given.size and are_below(left, @runs.size)
    invariant every depth, step in path { step.run < @runs.size and step.at + depth < given.size }

    if @next(left, from, wait, spare) is some((at, later)) {
      effort.spend(at)
      path.push(Step { run: left.remove(at), at, wait })
      (wait, from) = (later, 0)
      if dead_ends.is_empty() or not dead_ends.has((copy left, wait)) { continue }
    } else {
      dead_ends.add((copy left, wait))
    }

    effort.spend(dead_end_steps)
    effort.spend(left.size)
    if effort.has_reached(limit) { return none }
    step = try path.pop()
    left.insert(step.at, step.run)
    (wait, from) = (step.wait, step.at + 1)
  }

  path.map(step => step.run)
}

fn Shuffle.may_leave_out(self, left: [Size], spare: Size) -> Bool {
  left.size <= spare and left.all(at => at >= @needed)
}

// Returns the place of the first run in `left[from..]` that can go next, and the wait behind it.
fn Shuffle.next(self, left: [Size], from: Int, wait: Wait, spare: Size) -> (Size, Wait)? {
  proved require are_below(left, @runs.size) and from >= 0
  claim never panics
  claim if result is some((at, _)) { at < left.size }

  for at in from..left.size {
    run = @runs[left[at]]
    later = run.follow(wait) else continue
    if run.follows.any(other => left.has(other)) { continue }
    if not run.has_closing or @may_leave_out(left[..at] + left[at + 1..], spare) {
      return (at, later)
    }
  }

  none
}

// Returns the units of a line that can go. Each run goes in the first of its ways that lets the
// rest follow.
fn Shuffle.units(self, line: [Size]) -> List<UnitId>? {
  proved require are_below(line, @runs.size)
  claim never panics
  claim if result is some(found) { @limits.allow(found) }

  all = [0] + line
  var order = List<UnitId>(), wait = @start
  for place, at in all {
    ways = @runs[at].ways
    way = try ways.first_where(way => {
      ways.size == 1 or @lets_follow(way.ends.follow(wait), all[place + 1..])
    })

    order.extend(way.units)
    wait = try way.ends.follow(wait)
  }

  var draft = Draft(@limits)
  if draft.place(order) { order } else { none }
}

fn Shuffle.lets_follow(self, start: Wait?, line: [Size]) -> Bool {
  proved require are_below(line, @runs.size)
  claim never panics

  var wait = start else return false
  for at in line { wait = @runs[at].follow(wait) else return false }
  true
}
