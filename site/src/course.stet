// A course is the line that a thread takes, as a list of corners. It only ever runs downhill, so it
// has one x for each y, and two courses cross just where they change sides.
import ./point { Point }

// Beyond its ends, a course is taken to go straight up and straight down.
pub fn x_at(course: [Point], y: F64) -> F64 {
  require not course.is_empty()

  lower = course.find_where(corner => corner.y >= y) else return course[course.size - 1].x
  if lower == 0 or course[lower].y == y { return course[lower].x }
  (from, to) = (course[lower - 1], course[lower])
  from.blend(to, (y - from.y) / (to.y - from.y)).x
}

// Where two courses that begin at the same height cross, from the top down. If they touch and go
// no further, or go back, that isn't a crossing.
pub fn meetings(one: [Point], other: [Point]) -> List<Point> {
  require not one.is_empty() and not other.is_empty()

  bottom = min(one[one.size - 1].y, other[other.size - 1].y)
  heights = (one + other).map(corner => corner.y).filter(y => y <= bottom).sorted()
  gaps = heights.map(y => x_at(one, y) - x_at(other, y))

  var found = List<Point>(), is_left = one[0].x < other[0].x
  for i in 1..heights.size {
    if gaps[i] == 0.0 or (gaps[i] < 0.0) == is_left { continue }
    is_left = not is_left
    y = heights[i - 1] + (heights[i] - heights[i - 1]) * gaps[i - 1] / (gaps[i - 1] - gaps[i])
    found.push(Point(x_at(one, y), y))
  }

  found
}

// The part of a course between two heights.
pub fn between(course: [Point], top: F64, bottom: F64) -> List<Point> {
  require not course.is_empty()

  var part: List<Point> = [Point(x_at(course, top), top)]
  part.append(course.filter(corner => top < corner.y < bottom))
  part.push(Point(x_at(course, bottom), bottom))
  part
}
