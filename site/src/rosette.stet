// Bends a strip of lace into a wedge, and repeats that in rings to make a doily. The bend keeps
// every angle, so each ring is just a smaller copy of the one outside it.
import math { tau }
import ./pillow
import ./point { Point }
import ./strands { Strand }

pub const radius = 450.0
const smallest_ring = 0.26

pub data Repeat { degrees: F64, scale: F64 }

// `hole` is the radius that's left empty in the middle.
pub data Rosette { wedge: List<Strand>, repeats: List<Repeat>, hole: F64 }

// The strands have to be cut into short links already, or they won't curve.
pub fn Rosette.of(woven: [Strand], repeats: Int) -> Rosette {
  require repeats > 0
  claim strands.are_only_bent(result.wedge, woven)

  // The wedge turns through this many radians for each unit down the strip.
  curl = tau / F64(repeats) / (pillow.hem - pillow.top)
  xs = woven.flat_map(strand => strand.points.map(at => at.x))
  (left, right) = (xs.min() else 0.0, xs.max() else 0.0)
  wedge =
    woven.map(strand => Strand { ..strand, points: strand.points.map(at => bent(at, right, curl)) })

  shrink = (-curl * max(right - left, 2.0 * pillow.spacing)).exp()
  var placings = List<Repeat>(), scale = 1.0, stagger = 0.0
  while scale > smallest_ring {
    for i in 0..repeats {
      placings.push(Repeat { degrees: (F64(i) + stagger) * 360.0 / F64(repeats), scale })
    }

    scale *= shrink
    stagger = 0.5 - stagger
  }

  Rosette { wedge, repeats: placings, hole: radius * scale }
}

// The strip's right edge becomes the rim. It runs clockwise, or the lace would be mirrored.
fn bent(at: Point, right: F64, curl: F64) -> Point {
  Point.toward(curl * (pillow.top - at.y)) * (radius * (curl * (at.x - right)).exp())
}

// The path of a ring of loops that stand on a circle. Each spans this many of the `count` steps
// round it.
pub fn scallops(circle: F64, count: Int, span: Int) -> Text {
  loops = List.filled_by(count, i => {
    from = Point.toward(tau * F64(i) / F64(count)) * circle
    to = Point.toward(tau * F64(i + span) / F64(count)) * circle
    "M{from.x.round_to(1)} {from.y.round_to(1)}A1 1 0 0 0 {to.x.round_to(1)} {to.y.round_to(1)}"
  })

  loops.join("")
}

test "a thread down the strip's right edge becomes an eighth of the rim" {
  points = [pillow.spot(3.0, 0.0), pillow.spot(3.0, 12.0)]
  made = Rosette.of([Strand { thread: 0, points, upper: none, lower: none, holds: false }], 8)
  expect made.wedge[0].top() == Point(0.0, 450.0)
  expect made.wedge[0].bottom().distance_to(Point(-318.2, 318.2)) < 0.1
  expect made.repeats[7] == Repeat { degrees: 315.0, scale: 1.0 }
}

test "the doily isn't a mirror image of the lace" {
  // The strip's right edge points down the page where the wedge begins. That's a quarter turn
  // clockwise, so the strip runs on to the left.
  points = [pillow.spot(3.0, 0.0), pillow.spot(3.0, 1.0)]
  made = Rosette.of([Strand { thread: 0, points, upper: none, lower: none, holds: false }], 8)
  expect made.wedge[0].bottom().x < made.wedge[0].top().x
}

test "anywhere on the strip, the bend only turns and scales a small shape" (across: u8, down: u8) {
  at = Point(3.0 * F64(across), pillow.top + 2.5 * F64(down))
  points = [at, at + Point(0.01, 0.0), at + Point(0.0, 0.01)]
  made = Rosette.of([Strand { thread: 0, points, upper: none, lower: none, holds: false }], 12)
  corners = made.wedge[0].points
  (rightward, downward) = (corners[1] - corners[0], corners[2] - corners[0])

  // Down is a quarter turn clockwise from right, on the pillow and so on the doily.
  expect downward.distance_to(Point(-rightward.y, rightward.x)) < 0.001 * rightward.length()
}
