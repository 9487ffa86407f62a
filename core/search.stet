// Searches for a safe order of blocks, which stays as close to the given one as it can.

import ./draft { Draft, Tail }
import ./plan { UnitId }

// Units that go in one run, in this order.
pub type Block = List<UnitId>

// The number of orders grows exponentially, and the marshals need an answer at once. This is enough
// to try every order of the last ten blocks or so. A search that runs out returns its best so far.
const max_dead_ends = 20_000

// Returns the best order that begins with the draft's. Best means that it has the closing float,
// then the most units from the first `owed` blocks, and then the most units. Among equals, it's the
// one that keeps to the given order for longest.
pub fn best_order(take draft: Draft, blocks: [Block], owed: Size = 0) -> List<UnitId> {
  claim draft.limits.allow(result)

  var walk = Walk { draft, blocks, left: List.filled_by(blocks.size, at => at) }
  var best = copy walk.draft.order, best_score = walk.score(owed), from = 0

  while not walk.left.is_empty() {
    if walk.advance(from) {
      from = 0
      continue
    }

    score = walk.score(owed)
    if score > best_score { (best, best_score) = (walk.draft.order, score) }
    if walk.dead_ends.size >= max_dead_ends { return best }
    from = walk.retreat() else return best
  }

  walk.draft.order
}

// A block that has been placed, where it was among those that were left, and where it is now.
data Step { block: Size, at: Size, start: Size }

// A depth-first search. It keeps its own stack, since a host's may be small.
type Walk {
  draft: Draft,
  blocks: [Block],
  left: List<Size>,
  path: List<Step> = [],
  dead_ends: Set<(List<Size>, Tail)> = Set(),
}

// Places the first block of `left[from..]` that fits, and doesn't lead to a known dead end.
fn Walk.advance(edit self, from: Size) -> Bool {
  start = @draft.order.size
  for at in from..@left.size {
    if not @draft.place(@blocks[@left[at]]) { continue }
    @path.push(Step { block: @left.remove(at), at, start })
    if @dead_ends.is_empty() or not @dead_ends.has((copy @left, @draft.tail())) { return true }
    _ = @undo()
  }

  false
}

// Backs out of a dead end, and returns where in `left` to try next, or none if that was everything.
fn Walk.retreat(edit self) -> Size? {
  @dead_ends.add((@left, @draft.tail()))
  (try @undo()).at + 1
}

fn Walk.undo(edit self) -> Step? {
  step = try @path.pop()
  @draft.cut_to(step.start)
  @left.insert(step.at, step.block)
  step
}

// Units that are left out count against an order, since those are the fewer to add up.
fn Walk.score(self, owed: Size) -> (Bool, Int, Int) {
  lost = @left.sum(block => @blocks[block].size)
  lost_owed = @left.sum(block => if block < owed { @blocks[block].size } else { 0 })
  (@draft.is_closed(), -lost_owed, -lost)
}
