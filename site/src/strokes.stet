// Turns strands into SVG paths. Each strand is cut in half, and each half lies at the level of the
// crossing that it touches. Painting all that's under, and then all that's over, shows the weave.
import ./ledger { Level }
import ./point { Point }
import ./strands { Strand }

const dyes: [Literal] = ["#fff6e3", "#f6bcc4", "#c4e6cf", "#d9c8f5", "#fbd3ae", "#c3d9f7"]

pub fn dye(thread: Int) -> Literal { dyes[thread % dyes.size] }

pub data Stroke { thread: Int, holds: Bool, path: Text }

pub fn at_level(strands: [Strand], level: Level) -> List<Stroke> {
  var paths = Map<(Int, Bool), Text>()
  for strand in strands {
    (upper, lower) = halves(strand.points)
    for (half, lies) in [(upper, strand.upper), (lower, strand.lower)] {
      if (lies else :under) == level {
        paths.get_or_insert((strand.thread, strand.holds), "").add(path(half))
      }
    }
  }

  paths.map((kind, text) => Stroke { thread: kind.0, holds: kind.1, path: text })
}

// The cut is as far from one end as from the other, however the corners are spaced. If it were
// right beside a crossing, the thread would be painted there at the other crossing's level.
fn halves(points: [Point]) -> (List<Point>, List<Point>) {
  (first, last) = (points[0], points[points.size - 1])

  // This is 0 at the cut, and changes at a steady rate along each segment.
  past = points.map(at => at.distance_to(first).powi(2) - at.distance_to(last).powi(2))
  var half = 1
  while past[half] < 0.0 { half += 1 }
  share = if past[half] == 0.0 { 1.0 } else { past[half - 1] / (past[half - 1] - past[half]) }
  middle = points[half - 1].blend(points[half], share)
  (points[..half] + [middle], [middle] + points[half..])
}

pub fn path(points: [Point]) -> Text {
  "M" + points.map(at => "{at.x.round_to(1)} {at.y.round_to(1)}").join("L")
}

pub fn moved_to(at: Point) -> Text { "translate({at.x.round_to(1)} {at.y.round_to(1)})" }

test "each half of a strand is drawn at the level of its own crossing" {
  points = [Point(0.0, 0.0), Point(10.0, 21.0)]
  strand = Strand { thread: 2, points, upper: :over, lower: :under, holds: true }
  expect at_level([strand], :over) == [Stroke { thread: 2, holds: true, path: "M0 0L5 10.5" }]
  expect at_level([strand], :under) == [Stroke { thread: 2, holds: true, path: "M5 10.5L10 21" }]
}

test "a corner that's just past a crossing doesn't cut that crossing's half short" {
  points = [Point(0.0, 0.0), Point(0.2, 0.2), Point(0.2, 99.8)]
  strand = Strand { thread: 0, points, upper: :under, lower: :over, holds: true }
  expect at_level([strand], :over)[0].path == "M0.2 49.9L0.2 99.8"
}

test "a knot that's just past the middle of a strand doesn't cut its upper half short" {
  points = [Point(0.0, 0.0), Point(0.0, 7.0), Point(0.0, 12.0)]
  strand = Strand { thread: 0, points, upper: :over, lower: :under, holds: true }
  expect at_level([strand], :over)[0].path == "M0 0L0 6"
}

test "however a strand bends, it changes level as far from one crossing as from the other" (
  steps: List<(i8, u8)>,
) {
  var points: List<Point> = [Point {}]
  for (across, down) in steps + [(0, 0)] {
    points.push(points[points.size - 1] + Point(F64(across), F64(down)))
  }

  (upper, lower) = halves(points)
  cut = lower[0]
  expect upper.last() == cut and upper[..upper.size - 1] + lower[1..] == points
  expect cut.distance_to(points[0]).is_near(cut.distance_to(points[points.size - 1]), 0.001)
}

test "a strand is drawn in its own thread, and as loose only if it is" (thread: u8, holds: Bool) {
  points = [Point(0.0, 0.0), Point(0.0, 8.0)]
  strand = Strand { thread, points, upper: :over, lower: none, holds }
  expect at_level([strand], :over) == [Stroke { thread, holds, path: "M0 0L0 4" }]
}
