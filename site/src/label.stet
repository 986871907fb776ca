// Where a crossing's label stands. That's on its mark, until the bobbin comes near. It then slides
// along its own row, so that it runs into no other label.
import ./pillow
import ./point { Point }

// This is the largest that cues.css draws a label.
const half_width = 48.0
const half_height = 19.0

// Discs of this radius, this far along a bobbin from its neck, cover it and its ring.
const disc_radius = 24.0
const discs = [0.0, 22.0, 44.0, 66.0]

// A label starts to give way early, by this much for each unit that the bobbin comes down.
const slope = 1.5

// Gives each label a row to itself, by moving down any that's too close to the one before.
pub fn spread(marks: [Point]) -> List<Point> {
  var places = List<Point>()
  for mark in marks {
    highest = places.last().map(above => above.y + 2.0 * half_height) else mark.y
    places.push(Point(mark.x, max(mark.y, highest)))
  }

  places
}

// The bobbin hangs from `pivot`, with its neck at `end`.
pub fn place(mark: Point, pivot: Point, end: Point) -> Point {
  along = Point.toward((end - pivot).angle())

  // The label's middle has to stay out of this stretch of its row.
  var left = pillow.width, right = 0.0
  for distance in discs {
    disc = end + along * distance
    gap = max((disc.y - mark.y).abs() - half_height - disc_radius, 0.0)
    reach = half_width + disc_radius - slope * gap
    if reach > 0.0 {
      (left, right) = (min(left, disc.x - reach), max(right, disc.x + reach))
    }
  }

  if not (left < mark.x < right) { return mark }

  // It keeps ahead of the bobbin, unless that would take it off the pillow.
  goes_right = if mark.x > pivot.x { right <= pillow.width - half_width } else { left < half_width }
  Point(if goes_right { right } else { left }, mark.y)
}

test "labels that would overlap are moved apart, and the others stay on their marks" {
  marks = [100.0, 120.0, 140.0, 300.0].map(y => Point(y / 2.0, y))
  expect spread(marks) == [marks[0], Point(60.0, 138.0), Point(70.0, 176.0), marks[3]]
}

test "a label stays on its mark until the bobbin is near, and then keeps ahead of it" {
  (mark, pivot) = (Point(390.0, 162.0), Point(282.0, 58.0))
  expect place(mark, pivot, Point(200.0, 162.0)) == mark
  expect place(mark, Point(282.0, -58.0), Point(282.0, 0.0)) == mark
  expect place(mark, pivot, mark).x > 460.0
  expect place(mark, Point(498.0, 58.0), mark).x < 320.0
}

test "wherever the bobbin is, a label is clear of it, on the pillow and near its mark" (
  across: u8,
  right: i8,
  down: i8,
  tilt: i8,
) {
  mark = Point(half_width + F64(across) / 255.0 * (pillow.width - 2.0 * half_width), 400.0)
  (end, along) = (mark + Point(F64(right), F64(down)), Point.toward(F64(tilt) / 80.0))
  at = place(mark, end - along * 100.0, end)
  expect at.y == mark.y and half_width <= at.x <= pillow.width - half_width
  expect (at.x - mark.x).abs() < 211.0
  for distance in -5..=70 {
    off = end + along * F64(distance) - at
    expect off.x.abs() > half_width + 17.0 or off.y.abs() > half_height + 17.0
  }
}
