import ./sketch { sketch }

fn Gate.callable(self) -> List<UnitId> {
  var ids = List<UnitId>()
  for id in 0..@kinds.size {
    if @may_call(id) { ids.push(id) }
  }

  ids
}

test "a vehicle waits until the one ahead has left the street" {
  var gate = Gate(sketch("F F W F1 F2", max_moving: 9))
  expect gate.callable() == [0, 2, 3]
  gate.call(0)
  expect gate.callable() == [2, 3]
  gate.cross_start(0)
  expect gate.callable() == [1, 2, 3]
}

test "a withdrawn vehicle blocks its street until it's cleared" {
  var gate = Gate(sketch("F F F"))
  gate.withdraw(0)
  expect gate.callable() == []
  gate.clear(0)
  expect gate.callable() == [1]
}

test "only units past the start count between horses and a band" {
  var gate = Gate(sketch("R W W B F", horse_gap: 2, max_moving: 9))
  for id in 0..3 { gate.call(id) }
  for id in 0..3 {
    expect gate.callable() == []
    gate.cross_start(id)
  }

  expect gate.callable() == [3]
}

test "a unit that overtakes the horses doesn't count behind them" {
  var gate = Gate(sketch("R W B F", max_moving: 9))
  for id in [0, 1] { gate.call(id) }
  for id in [1, 0] { gate.cross_start(id) }
  expect gate.callable() == []
}

test "with no gap, horses and a band may move together" {
  var gate = Gate(sketch("R B F", horse_gap: 0, max_moving: 9))
  gate.call(0)
  expect gate.callable() == [1]
}

test "a halted unit frees its turn, and stays released" {
  var gate = Gate(sketch("W W F"))
  gate.call(0)
  expect gate.callable() == []
  gate.halt(0)
  expect gate.callable() == [0, 1] and gate.released == [true, false, false]
}

test "the closing float waits for everyone else" {
  var gate = Gate(sketch("W W F", max_moving: 9))
  gate.call(0)
  gate.withdraw(1)
  expect gate.callable() == []
  gate.cross_start(0)
  expect gate.callable() == [2]
}
