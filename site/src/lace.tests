import ./soundness { expect_sound_move }

// Leads the bobbin along a straight line, in small steps.
pub fn drag(edit lace: Lace, x: F64, y: F64, is_lifted: Bool = false) {
  from = copy lace.working().end
  for step in 1..=151 {
    lace.lead(from.blend(Point(x, y), F64(step) / 151.0), is_lifted)
  }
}

// One thread lies straight down x = 0, and a second hangs to the left of it.
pub fn beside_a_thread(take pins: List<Point> = []) -> Lace {
  var lace = Lace(pins)
  lace.hang(Point(0.0, 0.0))
  drag(edit lace, 0.0, 600.0)
  lace.hang(Point(-100.0, 0.0))
  lace
}

test "passing a thread records which is above" (is_lifted: Bool) {
  var lace = beside_a_thread()
  drag(edit lace, -10.0, 100.0, is_lifted: not is_lifted)
  expect lace.ledger.crossings.is_empty()
  drag(edit lace, 100.0, 200.0, is_lifted: is_lifted)
  crossing = if is_lifted {
    Crossing { above: 1, below: 0 }
  } else {
    Crossing { above: 0, below: 1 }
  }

  expect lace.placed() == [Placed { at: Point(0.0, 100.0), crossing }]
}

test "a crossing slides as the thread swings, and keeps its level" {
  var lace = beside_a_thread()
  drag(edit lace, 100.0, 200.0, is_lifted: true)
  drag(edit lace, 100.0, 500.0)
  expect lace.placed()
    == [Placed { at: Point(0.0, 250.0), crossing: Crossing { above: 1, below: 0 } }]
}

test "turning back knots the thread, and makes a second crossing" {
  var lace = beside_a_thread()
  drag(edit lace, 100.0, 200.0, is_lifted: true)
  drag(edit lace, -100.0, 400.0)
  expect lace.placed().map(each => each.crossing.above) == [1, 0]
  expect lace.working().knots.size == 1
  expect lace.working().knots[0].distance_to(Point(0.0, 300.0)) < 2.0
}

test "turning back round a pin needs no knot" {
  var lace = beside_a_thread(pins: [Point(91.0, 200.0)])
  drag(edit lace, 130.0, 210.0, is_lifted: true)
  drag(edit lace, -100.0, 400.0)
  expect lace.placed().map(each => each.at) == [Point(0.0, 100.0), Point(0.0, 300.0)]
  expect lace.working().knots.is_empty()
}

test "a second thread round a pin lies outside the first, and doesn't cross it" {
  var lace = Lace([Point(100.0, 200.0)])
  for x in [0.0, 20.0] {
    lace.hang(Point(x, 0.0))
    drag(edit lace, 150.0, 210.0)
    drag(edit lace, x, 400.0)
  }

  expect lace.threads.map(thread => thread.pivot().x) == [109.0, 112.0]
  expect lace.ledger.crossings.is_empty()
}

test "two threads that cross many times keep each crossing's level" {
  var lace = beside_a_thread()
  for i, is_lifted in [true, false, false, true, true, true, false, true] {
    drag(
      edit lace,
      if i % 2 == 0 { 60.0 } else { -60.0 },
      100.0 + 60.0 * F64(i),
      is_lifted: is_lifted,
    )
  }

  expect lace.placed().map(each => each.crossing.above) == [1, 0, 0, 1, 1, 1, 0, 1]
}

test "a bobbin hangs short of a thread that's just below its start, and then crosses it as usual" {
  var lace = Lace([Point(120.0, 22.0)])
  lace.hang(Point(0.0, 0.0))
  drag(edit lace, 140.0, 20.0)
  drag(edit lace, 140.0, 400.0)
  lace.hang(Point(108.0, 0.0))
  expect course.meetings(lace.working().course(), lace.threads[0].course()).is_empty()
  drag(edit lace, 108.0, 100.0, is_lifted: true)
  expect lace.ledger.crossings == [Crossing { above: 1, below: 0 }]
}

test "a thread that's pushed out round a pin crosses the one that's there twice" {
  var lace = Lace([Point(200.0, 200.0)])
  lace.hang(Point(190.0, 0.0))
  drag(edit lace, 250.0, 210.0)
  drag(edit lace, 190.0, 400.0)
  lace.hang(Point(100.0, 0.0))
  drag(edit lace, 202.0, 199.5)
  was = copy lace
  lace.lead(Point(202.5, 200.5), true)
  expect was.ledger.crossings.is_empty()
  expect lace.placed().map(each => each.crossing.above) == [1, 1]
  expect_sound_move(was, lace)
}

test "the step away from a knot doesn't take the thread through a pin" {
  var lace = beside_a_thread(pins: [Point(-12.0, 302.0)])
  drag(edit lace, 100.0, 200.0, is_lifted: true)
  drag(edit lace, 1.0, 300.0)
  lace.lead(Point(-7.0, 303.0), false)
  expect lace.working().course()[1..] == [Point(1.0, 300.0), Point(-3.0, 302.0), Point(-7.0, 303.0)]
  expect lace.placed().map(each => each.crossing.above) == [1, 0]
}
