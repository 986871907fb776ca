const zigzag = [Point(0.0, 0.0), Point(40.0, 40.0), Point(0.0, 80.0)]

expect x_at(zigzag, 10.0) == 10.0 and x_at(zigzag, 50.0) == 30.0
expect x_at(zigzag[..2], -5.0) == 0.0 and x_at(zigzag[..2], 99.0) == 40.0
expect between(zigzag, 10.0, 50.0) == [Point(10.0, 10.0), Point(40.0, 40.0), Point(30.0, 50.0)]

fn upright(x: F64, bottom: F64) -> List<Point> { [Point(x, 0.0), Point(x, bottom)] }

test "a zigzag meets a line on its way out and on its way back" {
  expect meetings(zigzag, upright(10.0, 80.0)) == [Point(10.0, 10.0), Point(10.0, 70.0)]
  expect meetings(zigzag, upright(50.0, 80.0)).is_empty()
}

test "nothing meets below the end of the shorter course" {
  expect meetings(zigzag, upright(10.0, 60.0)) == [Point(10.0, 10.0)]
}

test "a crossing at a corner is counted once" {
  bent = [Point(60.0, 0.0), Point(40.0, 40.0), Point(-40.0, 80.0)]
  expect meetings(zigzag, bent) == [Point(40.0, 40.0)]
  expect meetings(bent, zigzag) == [Point(40.0, 40.0)]
}

test "a touch isn't a crossing, from either side, at a corner or at an end" {
  line = upright(40.0, each(40.0, 80.0))
  expect meetings(zigzag, line).is_empty() and meetings(line, zigzag).is_empty()
}

test "rounding doesn't move a corner, which would turn a touch into a crossing" {
  expect x_at([Point(700.1, 0.0), Point(0.3, 9.0)], 9.0) == 0.3
}
