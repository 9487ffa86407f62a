import random
import ./gate { Gate }
import ./plan { Plan }
import ./rulebook { has_order, is_safe }
import ./sketch { clubs_of, runs_of, sketch }

// Returns a plan whose clubs needn't be safe, and its clubs. The last one has the closing float.
fn random_clubs(edit rng: random.Rng, count: Size, largest: Size) -> (Plan, List<Block>) {
  letters = ["W", "W", "B", "R", "F0", "F1", "M0", "M1", "C0", "C1"]
  var text = ""
  for _ in 0..count {
    text.add(" ")
    for _ in 0..=rng.below(largest) { text.add(letters[rng.below(letters.size)]) }
  }

  text.add(["F", "M", "C", " F", " M"][rng.below(5)])
  plan = sketch(text, horse_gap: 1 + rng.below(2))
  (plan, clubs_of(plan))
}

test "a few clubs get an order if they have one" (seed: u32) {
  var rng = random.new(seed), effort = Effort()
  count = 2 + rng.below(3)
  (plan, clubs) = random_clubs(edit rng, count, largest: 4)
  gate = Gate(plan)
  found = find(edit effort, Limits.after_calls(gate), clubs[0], clubs[1..])
  expect (found is not none) == has_order(plan, gate.streets, [], clubs[1..], [], clubs[0])

  order = found else return
  expect order.size == plan.units.size and is_safe(plan, gate.streets, [], order)
  expect order[..clubs[0].size].sorted() == clubs[0]
  expect runs_of(plan, order).size == clubs.size
}

// Returns every line that has the block somewhere in it.
fn with_block(line: [Block], block: Block) -> List<List<Block>> {
  range(0, line.size + 1).map(at => line[..at] + [block] + line[at..])
}

test "an extra club gets a place if it needs just one other to be moved" (seed: u32) {
  var rng = random.new(seed), effort = Effort()
  for _ in 0..10 {
    (plan, clubs) = random_clubs(edit rng, 5, largest: 2)
    var line = copy clubs
    extra = line.remove(rng.below(line.size))
    gate = Gate(plan)
    has_place = any at, moved in line {
      with_block(line[..at] + line[at + 1..], moved)
        .flat_map(other => with_block(other, extra))
        .any(blocks => is_safe(plan, gate.streets, [], blocks.flat_map(block => block)))
    }

    limits = Limits.after_calls(gate)
    shuffle = Shuffle(edit effort, limits, [], line, [extra])
    found = shuffle.nearby(edit effort, may_move: true)
    expect (found is not none) == has_place
    if found is some(runs) { expect shuffle.units(runs)?.size == plan.units.size }
  }
}

test "many spacers are fetched from far ahead" {
  plan = sketch("W W W " + "B ".repeat(60) + "M C F1", horse_gap: 3)
  gate = Gate(plan)
  var effort = Effort()
  found = find(edit effort, Limits.after_calls(gate), [], range(0, 66).map(id => [id]))
  expect found == range(3, 64) + [0, 1, 2, 64, 65]
}
