import random
import ./draft { Limits }
import ./gate { Gate }
import ./plan { Plan }
import ./rulebook { is_safe }
import ./sketch { clubs_of, sketch }

// Searches a sketch whose words are the blocks.
fn best(text: Str, horse_gap: Size = 1, owed: Size = 0) -> List<UnitId> {
  plan = sketch(text, horse_gap)
  gate = Gate(plan)
  limits = Limits.after_calls(gate)
  var effort = Effort()
  best_order(edit effort, Draft(limits), clubs_of(plan), owed)
}

test "an order that's safe stays as it is" { expect best("RW BF W C F") == [0, 1, 2, 3, 4, 5, 6] }

test "a band drops back until it's clear of the horses" {
  expect best("R B W W W F", horse_gap: 2) == [0, 2, 3, 1, 4, 5]
}

test "a group is held back when it's needed as a spacer" {
  expect best("W W R B F") == [0, 2, 1, 3, 4]
}

test "a vehicle doesn't overtake one that drops back" {
  expect best("R M F F1 F") == [0, 3, 1, 2, 4]
}

test "when not everybody fits, the fewest are left out, unless they're owed a place" {
  expect best("R BB F") == [1, 2, 3]
  expect best("R BB F", owed: 1) == [0, 3]
}

test "nobody is placed at the cost of the closing float" { expect best("BB C", owed: 1) == [2] }

test "a search that can't place everybody ends with its first good order" {
  text = "R B ".repeat(30) + "F"
  expect best(text) == List.filled_by(31, at => 2 * at)
}

// Every group is needed as a spacer, which is the last thing that the search tries.
test "an order is found after more than 10,000 dead ends" {
  text = "W ".repeat(9) + "R B F"
  expect best(text, horse_gap: 9) == [9, 0, 1, 2, 3, 4, 5, 6, 7, 8, 10, 11]
}

// Does what `best_order` says by trying every order, with no limit and no memory of dead ends.
fn best_of_all(plan: Plan, blocks: [Block], owed: [UnitId], line: [UnitId]) -> List<UnitId> {
  var found = copy line
  for block in blocks {
    if not is_safe(plan, plan.parking(), line, block) { continue }
    longer = best_of_all(plan, blocks, owed, line + block)
    if worth(plan, owed, longer) > worth(plan, owed, found) { found = longer }
  }

  found
}

fn worth(plan: Plan, owed: [UnitId], order: [UnitId]) -> (Bool, Int, Int) {
  (order.has(plan.units.size - 1), order.count(id => owed.has(id)), order.size)
}

test "the search finds what trying every order finds" (seed: u32) {
  var rng = random.new(seed)
  letters = ["W", "W", "B", "B", "R", "R", "F0", "F1", "M0", "M1", "C0", "C1"]
  var text = ""
  for _ in 0..2 + rng.below(5) {
    for _ in 0..=rng.below(2) { text.add(letters[rng.below(letters.size)]) }
    text.add(" ")
  }

  text.add(["F", "M", "C"][rng.below(3)])
  horse_gap = 1 + rng.below(3)
  plan = sketch(text, horse_gap)
  blocks = clubs_of(plan)
  owed = rng.below(blocks.size)
  owed_units = blocks[..owed].flat_map(block => block)
  expect best(text, horse_gap, owed) == best_of_all(plan, blocks, owed_units, [])
}
