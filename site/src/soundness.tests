// What has to be true of a lace's geometry, which the proofs take as they find it.
import ./course
import ./lace { Lace }
import ./pillow
import ./point { Point }
import ./thread { Thread }

// The working thread runs downhill, lies inside no pin, and meets the others just as recorded.
pub fn expect_sound(lace: Lace) { expect_sound_thread(lace, lace.threads.size - 1) }

fn expect_sound_thread(lace: Lace, number: Int) {
  thread = lace.threads[number]
  line = thread.course()
  expect every i in 1..line.size { line[i - 1].y < line[i].y and 0.0 < line[i].x < pillow.width }
  for pin in lace.pins.filter(pin => pin.y < thread.end.y) {
    expect (course.x_at(line, pin.y) - pin.x).abs() > pillow.pin_radius - 0.01
  }

  expect_taut(thread)
  for laid in 0..number {
    expect intersections(line, lace.threads[laid].course())
      == lace.ledger.between(number, laid).size
  }
}

// Each wrap below the newest knot still holds the thread aside, or it should have come off.
fn expect_taut(thread: Thread) {
  line = thread.course()
  for i in thread.winding.locked..thread.winding.wraps.size {
    corner = 1 + thread.knots.size + i
    straight = course.x_at([line[corner - 1], line[corner + 1]], line[corner].y)
    expect thread.winding.wraps[i].side.sign * (line[corner].x - straight) > -0.01
  }
}

// Takes a lace before and after one tick.
pub fn expect_sound_move(was: Lace, now: Lace) {
  moved = was.threads.size - 1
  for number in moved..now.threads.size { expect_sound_thread(now, number) }
  expect was.working().end.distance_to(now.threads[moved].end) < 12.0

  // A thread that jumped a pin, or another thread's knot, would have swept over it.
  swept = was.working().course() + now.threads[moved].course().reversed()
  knots = was.threads[..moved].flat_map(thread => thread.knots)
  expect (was.pins + knots).filter(peg => encloses(swept, peg)).is_empty()

  for laid in 0..moved { expect_crossed_by_the_bobbin(was, now, laid) }
}

// A run also keeps the bobbin out of the pins. If it came down through one, its thread would leap
// to that pin's edge, and cross threads that the bobbin never reached.
pub fn expect_sound_swing(was: Lace, now: Lace) {
  expect_sound_move(was, now)
  path = [was.working().end, now.threads[was.threads.size - 1].end]
  for pin in was.pegs[..was.pins.size].filter(pin => path[0].y <= pin.at.y < path[1].y) {
    expect not (pin.edge(:left).x < course.x_at(path, pin.at.y) < pin.edge(:right).x)
  }
}

// A crossing is known by its place in the order of two threads' meetings. So one that came in above
// an older one would take over its record, and might seem to turn it over.
fn expect_crossed_by_the_bobbin(was: Lace, now: Lace, laid: Int) {
  moved = was.threads.size - 1
  (before, after, line) = (was.threads[moved], now.threads[moved], was.threads[laid].course())
  made = now.ledger.between(moved, laid).size - was.ledger.between(moved, laid).size
  passed = intersections([before.end, after.end], line)
  if made == passed { return }

  // A bobbin that cuts across a corner passes twice, and its crossing slides round that corner. The
  // only way to cross without passing is to be pushed out to the edge of a peg as it's caught.
  has_caught = after.winding.turns[before.winding.turns.size..].any(turn => turn is :wrapped(_))
  expect made == passed - 2 or has_caught

  // A crossing can slide a long way along a thread that's nearly parallel, but not past a corner
  // that stayed where it was.
  still = before.course().last_where(corner => after.course().has(corner)) else panic("no start")
  places = course.meetings(after.course(), line)
  sliding = places.filter(at => at.y >= still.y)
  for i, older in course.meetings(before.course(), line) {
    now_at = if older.y < still.y {
      some(older)
    } else {
      sliding.min_by(at => at.distance_to(older))
    }

    expect now_at == places[i]
  }
}

// A line from a point that's inside a closed outline crosses it an odd number of times.
fn encloses(outline: [Point], at: Point) -> Bool {
  intersections(outline, [at, Point(-1000.0, at.y + 0.123)]) % 2 == 1
}

const triangle = [Point(0.0, 0.0), Point(-9.0, 9.0), Point(9.0, 9.0), Point(0.0, 0.0)]

expect encloses(triangle, Point(4.0, 5.0)) and not encloses(triangle, Point(6.0, 5.0))

// Tries every pair of segments, and so shares nothing with `course.meetings`. Each corner of `line`
// is first drawn back by a hair, so that one which only touches stays on the side that it came
// from.
fn intersections(line: [Point], other: [Point]) -> Int {
  one = List.filled_by(line.size, i => line[i].blend(line[max(i - 1, 0)], 1e-9))
  var count = 0
  for i in 1..one.size {
    for j in 1..other.size {
      (a, b, c, d) = (one[i - 1], one[i], other[j - 1], other[j])
      if is_left(a, b, c) != is_left(a, b, d) and is_left(c, d, a) != is_left(c, d, b) {
        count += 1
      }
    }
  }

  count
}

fn is_left(from: Point, to: Point, at: Point) -> Bool {
  (to.x - from.x) * (at.y - from.y) > (to.y - from.y) * (at.x - from.x)
}
