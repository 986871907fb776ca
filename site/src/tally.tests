import ./ledger { Crossing }

fn at(y: F64, above: Int, below: Int) -> Placed {
  Placed { at: Point(0.0, y), crossing: Crossing { above, below } }
}

test "each crossing is right, flipped or stray, and each other request is unmade" {
  requests = [at(100.0, 1, 0), at(300.0, 0, 1), at(500.0, 1, 0)]
  made = [at(120.0, 1, 0), at(290.0, 1, 0), at(500.0, 2, 0), at(650.0, 1, 0)]
  expect Tally.of(requests, made) == Tally {
    right: [made[0]],
    flipped: [made[1]],
    stray: [made[2], made[3]],
    unmade: [requests[2]],
  }
}

test "the two crossings at a shared pin can't stand in for each other" {
  requests = [at(190.0, 1, 0), at(210.0, 0, 1)]
  expect Tally.of(requests, [at(190.0, 0, 1), at(210.0, 1, 0)]).flipped.size == 2
  expect Tally.of(requests, [at(10.0, 1, 0), at(200.0, 0, 1)]).unmade == [requests[0]]
}

test "a star is earned for each third that's right" {
  one = at(0.0, 1, 0)
  expect Tally { right: [one, one], flipped: [one] }.stars() == 2
  expect Tally { right: [one], stray: [one], unmade: [one] }.stars() == 1
  expect Tally { right: [one], stray: [one, one, one] }.stars() == 0
}
