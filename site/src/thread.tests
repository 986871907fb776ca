fn peg_at(x: F64, y: F64) -> Peg { Peg { at: Point(x, y), left: 5.0, right: 5.0 } }

// A thread that's swept to the right meets these from the top down, which isn't the list's order.
const pegs = [peg_at(55.0, 200.0), peg_at(15.0, 100.0), peg_at(135.0, 300.0)]

fn hanging() -> Thread { Thread(Point(0.0, 0.0), Point(0.0, 400.0)) }

fn sweep(edit thread: Thread, x: F64, y: F64 = 400.0) {
  from = copy thread.end
  for step in 1..=200 {
    thread.pull(from.blend(Point(x, y), F64(step) / 200.0), pegs)
  }
}

test "a swept thread bends at the near edge of each peg" {
  var thread = hanging()
  sweep(edit thread, 300.0)
  expect thread.course()[1..4] == [Point(10.0, 100.0), Point(50.0, 200.0), Point(130.0, 300.0)]
  expect thread.pivot() == Point(130.0, 300.0)
}

test "swept back, it leaves the pegs in the reverse order" {
  var thread = hanging()
  sweep(edit thread, 300.0)
  sweep(edit thread, 0.0)
  turns = thread.winding.turns.map(turn => match turn {
    :wrapped(wrap) => "+{wrap.peg}"
    :unwrapped(wrap) => "-{wrap.peg}"
  })

  expect turns.join(" ") == "+1 +0 +2 -2 -0 -1"
  expect thread.course() == hanging().course()
}

test "a peg below the end isn't caught" {
  var thread = Thread(Point(0.0, 0.0), Point(0.0, 90.0))
  sweep(edit thread, 300.0, y: 90.0)
  expect thread.winding.turns.is_empty()
}

test "a wrap stays on if the move that would free it catches a lower peg first" {
  close = [peg_at(0.0, 100.0), peg_at(14.0, 200.0)]
  var thread = Thread(Point(0.0, 0.0), Point(10.0, 150.0))
  thread.pull(Point(0.0, 400.0), close)
  thread.pull(Point(22.0, 400.0), close)
  expect thread.course()[1..3] == [Point(5.0, 100.0), Point(9.0, 200.0)]
}

test "a rising end doesn't lift the thread across a peg that it's beneath" {
  side = each(1.0, -1.0)
  var thread = Thread(Point(0.0, 0.0), Point(side * 510.0, 104.0))
  thread.pull(Point(side * 511.0, 99.0), [peg_at(side * 500.0, 100.0)])
  expect thread.pivot() == Point(side * 495.0, 100.0) and thread.end.y > 100.0
}

test "an end rises freely past a peg on the thread's own side" {
  var thread = Thread(Point(0.0, 0.0), Point(490.0, 104.0))
  thread.pull(Point(491.0, 99.0), [peg_at(500.0, 100.0)])
  expect thread.course() == [Point(0.0, 0.0), Point(491.0, 99.0)]
}

test "nothing above a knot moves again" {
  var thread = hanging()
  sweep(edit thread, 300.0)
  above = thread.course()
  thread.knot(Point(0.0, 1.0))
  sweep(edit thread, -300.0, y: 450.0)
  expect thread.course() == above + [Point(-300.0, 450.0)]
}

type Place = Int where -300 <= it <= 300

test "however it's swung on its way down, it never lies inside a peg" (places: List<Place>) {
  var thread = Thread(Point(0.0, 0.0), Point(0.0, 10.0))
  for place in places {
    sweep(edit thread, F64(place), y: thread.end.y + 37.0)
    for peg in pegs.filter(peg => peg.at.y < thread.end.y) {
      expect (course.x_at(thread.course(), peg.at.y) - peg.at.x).abs() > 4.999
    }
  }
}
