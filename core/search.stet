// Searches for a safe order of blocks, which stays as close to the given one as it can.

import ./draft { Draft, Limits, Tail }
import ./effort { Effort }
import ./plan { UnitId }

// Units that go in one run, in this order.
pub type Block = List<UnitId>

// Whether each block has some units, and only ones of the plan.
pub spec fn are_blocks(blocks: [Block], limits: Limits) -> Bool {
  every block in blocks { not block.is_empty() and limits.know(block) }
}

// The number of orders grows exponentially, and the marshals need an answer at once. This is enough
// to try every order of the last ten blocks or so. A search that runs out of these, or of the
// call's effort, returns its best so far.
const max_dead_ends = 20_000

// The effort of remembering a dead end, apart from looking at the blocks that are left.
pub const dead_end_steps = 20

// Returns the best order that begins with the draft's. Best means that it has the closing float,
// then the most units from the first `owed` blocks, and then the most units. Among equals, it's the
// one that keeps to the given order for longest.
pub fn best_order(
  edit effort: Effort,
  take draft: Draft,
  blocks: [Block],
  owed: Size = 0,
) -> List<UnitId> {
  spec can_start = owed == 0
    and (old draft).order.is_empty()
    and any block in blocks { (old draft).limits.allow(block) }

  proved require are_blocks(blocks, draft.limits)
  claim never panics
  claim draft.limits.allow(result)
  claim if can_start { not result.is_empty() }

  limit = effort.limit()
  var walk = Walk { draft, blocks, left: List.filled_by(blocks.size, at => at) }
  var best = copy walk.draft.order, best_score = walk.score(owed), from = 0

  while not walk.left.is_empty() {
    invariant if owed == 0 { best_score.1 == 0 and best_score.2 == best.size }
    invariant if can_start and best.is_empty() {
      not best_score.0
        and walk.dead_ends.is_empty()
        and (not walk.draft.order.is_empty()
          or (from == 0 and walk.left == range_list(0, blocks.size)))
    }

    if walk.advance(from) {
      from = 0
      continue
    }

    score = walk.score(owed)
    if score > best_score { (best, best_score) = (walk.draft.order, score) }

    // Each look at a block goes back over the gap.
    for _ in 0..=min(walk.draft.limits.horse_gap, walk.draft.order.size) / 16 {
      effort.spend(dead_end_steps)
      effort.spend(walk.left.size)
    }

    if walk.dead_ends.size >= max_dead_ends or effort.has_reached(limit) { return best }
    from = walk.retreat() else return best
  }

  walk.draft.order
}

// A block that has been placed, where it was among those that were left, and where it is now.
data Step { block: Size, at: Size, start: Size }

// A depth-first search. It keeps its own stack, since a host's may be small.
type Walk {
  draft: Draft,
  blocks: [Block],
  left: List<Size>,
  path: List<Step> = [],
  dead_ends: Set<(List<Size>, Tail)> = Set(),
}
  claim are_blocks(@blocks, @draft.limits)
  claim @left.size + @path.size == @blocks.size
  claim every block in @left { block < @blocks.size }
  claim every depth, step in @path { step.block < @blocks.size and step.at + depth < @blocks.size }
  claim every method {
    identical(@draft.limits, old @draft.limits) and @blocks == old @blocks
  }

// Places the first block of `left[from..]` that fits, and doesn't lead to a known dead end.
fn Walk.advance(edit self, from: Size) -> Bool {
  claim never panics
  claim identical(@dead_ends, old @dead_ends)
  claim if @dead_ends.is_empty() {
    if result {
      not @draft.order.is_empty()
    } else {
      @draft.order == old @draft.order and @left == old @left and every at in from..@left.size {
        not @draft.limits.allow(@draft.order + @blocks[@left[at]])
      }
    }
  }

  start = @draft.order.size
  for at in from..@left.size {
    if not @draft.place(@blocks[@left[at]]) { continue }
    @path.push(Step { block: @left.remove(at), at, start })
    if @dead_ends.is_empty() or not @dead_ends.has((copy @left, @draft.tail())) { return true }
    _ = @undo()
  }

  false
}

// Backs out of a dead end, and returns where in `left` to try next, or none if that was everything.
fn Walk.retreat(edit self) -> Size? {
  claim never panics

  @dead_ends.add((@left, @draft.tail()))
  (try @undo()).at + 1
}

fn Walk.undo(edit self) -> Step? {
  claim never panics

  step = try @path.pop()
  @draft.cut_to(step.start)
  @left.insert(step.at, step.block)
  step
}

// Owed units that are left out count against an order, since those are the fewer to add up.
fn Walk.score(self, owed: Size) -> (Bool, i128, Int) {
  claim never panics
  claim result.0 == @draft.is_closed()
    and (owed > 0 or result.1 == 0)
    and result.2 == @draft.order.size

  lost_owed = @left.sum(block => i128(if block < owed { @blocks[block].size } else { 0 }))
  (@draft.is_closed(), -lost_owed, @draft.order.size)
}
