import ./gate { Gate }
import ./sketch { sketch }

// Searches a sketch whose words are the blocks.
fn best(text: Str, horse_gap: Size = 1, owed: Size = 0) -> List<UnitId> {
  plan = sketch(text, horse_gap)
  clubs = plan.clubs()
  ids = List<UnitId>.filled_by(clubs.size, id => id)
  blocks: List<Block> = ids.chunks_by(id => clubs[id]).map(run => copy run)
  gate = Gate(plan)
  best_order(Draft.after_calls(gate), blocks, owed)
}

test "an order that's safe stays as it is" { expect best("RW BF W C F") == [0, 1, 2, 3, 4, 5, 6] }

test "a band drops back until it's clear of the horses" {
  expect best("R B W W W F", horse_gap: 2) == [0, 2, 3, 1, 4, 5]
}

test "a group is held back when it's needed as a spacer" {
  expect best("W W R B F") == [0, 2, 1, 3, 4]
}

test "a vehicle doesn't overtake one that drops back" {
  expect best("R M F F1 F") == [0, 3, 1, 2, 4]
}

test "when not everybody fits, the fewest are left out, unless they're owed a place" {
  expect best("R BB F") == [1, 2, 3]
  expect best("R BB F", owed: 1) == [0, 3]
}

test "nobody is placed at the cost of the closing float" { expect best("BB C", owed: 1) == [2] }

test "a search that can't place everybody ends with its first good order" {
  text = "R B ".repeat(30) + "F"
  expect best(text) == List.filled_by(31, at => 2 * at)
}
