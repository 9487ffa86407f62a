// Looks for an order that has room for all of some blocks, each in any order of its own. The search
// in search.stet decides who's left out, and this is what's tried before anybody has to be.

import ./draft { Draft, Limits }
import ./effort { Effort }
import ./plan { UnitId }
import ./search { Block, are_blocks, dead_end_steps, max_dead_ends }
import ./ways { Ends, Wait, Way, all_ways, shorter }

// Returns a safe order that begins with the units of `first`, and has all of the `blocks`. If there
// are `extras`, it has at least one of them too.
pub fn find(
  edit effort: Effort,
  limits: Limits,
  first: [UnitId],
  blocks: [Block],
  extras: [Block] = [],
) -> List<UnitId>? {
  proved require limits.know(first) and are_blocks(blocks, limits) and are_blocks(extras, limits)
  claim never panics
  claim if result is some(found) { limits.allow(found) }

  shuffle = Shuffle(edit effort, limits, first, blocks, extras)
  line = shuffle.nearby(edit effort) else try shuffle.searched(edit effort)
  shuffle.units(line)
}

// Does the same for one extra block, without moving any of the others.
pub fn find_in_place(
  edit effort: Effort,
  limits: Limits,
  first: [UnitId],
  blocks: [Block],
  extra: Block,
) -> List<UnitId>? {
  proved require limits.know(first) and are_blocks(blocks, limits) and are_blocks([extra], limits)
  claim never panics
  claim if result is some(found) { limits.allow(found) }

  shuffle = Shuffle(edit effort, limits, first, blocks, [extra])
  shuffle.units(try shuffle.nearby(edit effort))
}

// A block, with the orders that it may go in.
data Run {
  ways: List<Way>,
  // The runs that have a vehicle just ahead of one of its own.
  follows: List<Size>,
  // Its first unit, which says where it was published.
  leader: UnitId,
  has_closing: Bool,
}

// Returns the wait behind the run if it goes in the best of its ways, or none if it can't go yet.
fn Run.follow(self, wait: Wait) -> Wait? {
  var best: Wait? = none
  for way in @ways { best = shorter(best, way.ends.follow(wait)) }
  best
}

// A line is a list of runs, by their positions in `runs`. Run 0 goes before every line, and isn't
// listed in it. The runs from `needed` on are the extras.
type Shuffle { limits: read Limits, runs: List<Run>, needed: Size }
  claim 1 <= @needed <= @runs.size
  claim every run in @runs { are_below(run.follows, @runs.size) }

spec fn are_below(line: [Size], count: Size) -> Bool {
  every at in line { at < count }
}

fn Shuffle.new(
  edit effort: Effort,
  limits: Limits,
  first: [UnitId],
  blocks: [Block],
  extras: [Block],
) -> Shuffle {
  proved require limits.know(first) and are_blocks(blocks, limits) and are_blocks(extras, limits)
  claim never panics
  claim identical(result.limits, limits)

  all: List<Block> = [copy first] + blocks + extras
  var run_of = List<Size?>.filled(limits.kinds.size, none)
  for at, block in all {
    for id in block { run_of[id] = at }
  }

  effort.spend(limits.kinds.size)
  var runs = List<Run>()
  for at, block in all {
    ahead = block.filter_map(id => limits.ahead[id]).map(vehicle => run_of[vehicle])
    is_stuck = ahead.has(none) or (at == 0 and ahead.any(other => other != 0))
    runs.push(Run {
      ways: if is_stuck { [] } else { all_ways(edit effort, limits, block) },
      follows: ahead.filter_map(other => other).filter(other => other != at and other != 0),
      leader: block.first() else 0,
      has_closing: block.has(limits.closing()),
    })
  }

  Shuffle { limits, runs, needed: blocks.size + 1 }
}

fn Shuffle.wait_at_start(self) -> Wait { Ends.of(@limits, @limits.called).leaves }

fn range(from: Size, to: Size) -> List<Size> {
  claim result.size == max(to - from, 0)
  claim every at in result { from <= at < to }

  List.filled_by(max(to - from, 0), at => from + at)
}

// Returns the needed runs as they were given, with one of the extras if there are any.
fn Shuffle.nearby(self, edit effort: Effort) -> List<Size>? {
  claim never panics

  line = range(1, @needed)
  if @needed == @runs.size {
    return if @can_go(edit effort, line, none) { line } else { none }
  }

  for extra in @needed..@runs.size {
    if not @can_go(edit effort, line, extra) { continue }
    home = line.find_where(at => @runs[at].leader > @runs[extra].leader) else line.size
    for place in range(home, line.size + 1) + range(0, home).reversed() {
      longer = line[..place] + [extra] + line[place..]
      if @can_go(edit effort, longer, none) { return longer }
    }
  }

  none
}

// Whether the line can go as it is, with the `loose` run somewhere in it.
fn Shuffle.can_go(self, edit effort: Effort, line: [Size], loose: Size?) -> Bool {
  claim never panics

  effort.spend(line.size)
  var is_gone = List.filled(@runs.size, false)

  // The wait so far, while the loose run is still to go and once it has gone.
  var before = @runs[0].follow(@wait_at_start()), after: Wait? = none
  if loose is none { swap(edit before, edit after) }
  for place in 0..=line.size {
    if loose is some(at) and before is some(wait) {
      run = @runs[at]
      if run.follows.all(other => is_gone[other]) and (place == line.size or not run.has_closing) {
        after = shorter(after, run.follow(wait))
      }
    }

    at = line.get(place) else break
    run = @runs[at]
    if run.has_closing and place < line.size - 1 { return false }
    if not run.follows.all(other => is_gone[other] or other == loose) { return false }
    if run.has_closing or run.follows.any(other => other == loose) { before = none }
    if before is some(wait) { before = run.follow(wait) }
    if after is some(wait) { after = run.follow(wait) }
    is_gone[at] = true
  }

  after is not none
}

// A run that the search has placed: where it was among those that were left, and the wait before
// it.
data Step { run: Size, at: Size, wait: Wait }

// Tries every line, beginning with the closest to the given one, until it has to give up.
fn Shuffle.searched(self, edit effort: Effort) -> List<Size>? {
  claim never panics

  limit = effort.limit()
  var wait = try @runs[0].follow(@wait_at_start())
  var left = range(1, @runs.size), path = List<Step>(), from = 0
  var dead_ends = Set<(List<Size>, Wait)>()
  while not @is_enough(left) {
    if @next(left, from, wait) is some((at, later)) {
      path.push(Step { run: left.remove(at), at, wait })
      (wait, from) = (later, 0)
      if dead_ends.is_empty() or not dead_ends.has((copy left, wait)) { continue }
    } else {
      effort.spend(dead_end_steps)
      dead_ends.add((copy left, wait))
    }

    effort.spend(left.size)
    if dead_ends.size >= max_dead_ends or effort.has_reached(limit) { return none }
    step = try path.pop()
    left.insert(step.at, step.run)
    (wait, from) = (step.wait, step.at + 1)
  }

  path.map(step => step.run)
}

// Whether a line may end without these runs.
fn Shuffle.is_enough(self, left: [Size]) -> Bool {
  left.all(at => at >= @needed) and (left.is_empty() or left.size < @runs.size - @needed)
}

// Returns the place of the first run in `left[from..]` that can go next, and the wait behind it.
fn Shuffle.next(self, left: [Size], from: Size, wait: Wait) -> (Size, Wait)? {
  claim never panics

  for at in from..left.size {
    run = @runs[left[at]]
    later = run.follow(wait) else continue
    if run.follows.any(other => left.has(other)) { continue }
    if not run.has_closing or @is_enough(left[..at] + left[at + 1..]) { return (at, later) }
  }

  none
}

// Returns the units of a line that can go. Each run goes in the first of its ways that lets the
// rest follow.
fn Shuffle.units(self, line: [Size]) -> List<UnitId>? {
  claim never panics
  claim if result is some(found) { @limits.allow(found) }

  all = [0] + line
  var order = List<UnitId>(), wait = @wait_at_start()
  for place, at in all {
    ways = @runs[at].ways
    way = try ways.first_where(way => {
      ways.size == 1 or @lets_follow(way.ends.follow(wait), all[place + 1..])
    })

    order.extend(way.units)
    wait = try way.ends.follow(wait)
  }

  var draft = Draft(@limits)
  if draft.place(order) { order } else { none }
}

fn Shuffle.lets_follow(self, start: Wait?, line: [Size]) -> Bool {
  claim never panics

  var wait = start else return false
  for at in line { wait = @runs[at].follow(wait) else return false }
  true
}
