test "a lifted bobbin goes above, and any other goes below" {
  var ledger = Ledger()
  ledger.record(2, 0, true)
  ledger.record(2, 1, false)
  expect ledger.crossings == [Crossing { above: 2, below: 0 }, Crossing { above: 1, below: 2 }]
}

test "crossing the same thread again adds a crossing, and leaves the first as it was" {
  var ledger = Ledger()
  ledger.record(1, 0, true)
  ledger.record(2, 0, true)
  ledger.record(1, 0, false)
  expect ledger.between(0, 1).map(crossing => crossing.above) == [1, 0]
  expect ledger.between(1, 2).is_empty()
}
