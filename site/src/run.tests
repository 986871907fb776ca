import random
import ./course
import ./sag
import ./sampler
import ./strands

fn hung(take pins: List<Point> = []) -> Lace {
  var lace = Lace(pins)
  lace.hang(pillow.spot(0.0, 0.0))
  lace
}

fn finish(edit lace: Lace, eyelet: Point, hand: Hand = Hand {}) {
  var run = Run(eyelet)
  while run.stage != :tied { run.advance(edit lace, hand) }
}

test "left alone, a bobbin drops to the hem, and slides to its eyelet only if that's near" {
  var near = hung(), far = hung()
  finish(edit near, pillow.spot(1.0, 12.0))
  finish(edit far, pillow.spot(4.0, 12.0))
  expect near.working().end.distance_to(pillow.spot(1.0, 12.0)) < 0.02
  expect far.working().end == pillow.spot(0.0, 12.0)
}

test "sliding to the eyelet never makes a crossing that the player didn't" {
  var lace = hung()
  finish(edit lace, pillow.spot(0.0, 12.0))
  lace.hang(pillow.spot(-1.0, 0.0))
  finish(edit lace, pillow.spot(1.0, 12.0))
  expect lace.ledger.crossings.is_empty()
}

test "a bobbin that drops or slides onto the end of another thread doesn't cross it" {
  (side, column, eyelet) = (each(-1.0, 1.0), each(0.0, 1.0), pillow.spot(0.0, 12.0))
  var lace = Lace([])
  for start in [2.0 * side, -column * side] {
    lace.hang(pillow.spot(start, 0.0))
    finish(edit lace, eyelet)
  }

  expect lace.threads.all(thread => thread.end == eyelet)
  expect lace.ledger.crossings.is_empty()
  expect_sound(lace)
}

test "two threads that are steered into one corner end side by side" {
  var lace = hung()
  finish(edit lace, pillow.spot(0.0, 12.0), hand: Hand { steering: :lean(-1.0) })
  lace.hang(pillow.spot(1.0, 0.0))
  finish(edit lace, pillow.spot(1.0, 12.0), hand: Hand { steering: :lean(-1.0) })
  expect lace.threads[1].end.x - lace.threads[0].end.x > 2.0
  expect_sound(lace)
}

test "a bobbin that lands square on a pin slides off it" {
  var lace = hung(pins: [pillow.spot(0.0, 3.0)])
  finish(edit lace, pillow.spot(0.0, 12.0))
  expect lace.working().pivot() == pillow.spot(0.0, 3.0) + Point(pillow.pin_radius, 0.0)
}

test "catching a pin shortens the swing and speeds the turn" {
  var lace = hung(pins: [pillow.spot(1.0, 4.0)]), run = Run(Point {})
  while lace.working().end.y < pillow.top + 150.0 {
    run.advance(edit lace, Hand { steering: :lean(1.0) })
  }

  // The tick that catches the pin is partly a long swing and partly a short one, so it's left out.
  var turns = List<F64>()
  while lace.working().winding.wraps.is_empty() { turns.push(turn_left(edit run, edit lace)) }
  speedup = turn_left(edit run, edit lace) / turns[turns.size - 2]

  (pivot, end) = (lace.working().pivot(), lace.working().end)
  shortening = pillow.spot(0.0, 0.0).distance_to(end) / pivot.distance_to(end)
  expect shortening > 2.0 and speedup.is_near(shortening, 0.2)
}

// Leans left for one tick, and returns the angle that the thread turned through.
fn turn_left(edit run: Run, edit lace: Lace) -> F64 {
  before = (lace.working().end - lace.working().pivot()).angle()
  run.advance(edit lace, Hand { steering: :lean(-1.0) })
  before - (lace.working().end - lace.working().pivot()).angle()
}

test "wild steering breaks no rule" (seed: u32) {
  set_time_limit(120s)
  var rng = random.new(seed)
  pattern = sampler.patterns[rng.below(sampler.patterns.size)]
  var lace = Lace(pattern.pins), hand = Hand {}
  for route in pattern.routes {
    lace.hang(route.start())
    var run = Run(route.finish())
    while run.stage != :tied {
      if rng.below(70) == 0 {
        target = Point(rng.float() * pillow.width, rng.float() * pillow.height)
        hand.steering = if rng.below(2) == 0 {
          :lean(F64(rng.below(3) - 1))
        } else {
          :toward(target)
        }

        hand.is_lifted = rng.below(2) == 0
        expect_sound(lace)
      }

      was = copy lace.working().end
      run.advance(edit lace, hand)
      expect was.distance_to(lace.working().end) < 12.0 and run.seconds < 60.0
    }
  }

  expect_sound(lace)
  hung = sag.hang(strands.of(lace), 1.0)
  expect hung.size == lace.threads.size + 2 * lace.ledger.crossings.size
  expect every strand in hung { strand.points.all(at => at.length().is_finite()) }
}

// The working thread runs downhill, passes through no pin, and meets the others just as recorded.
fn expect_sound(lace: Lace) {
  line = lace.working().course()
  expect every i in 1..line.size { line[i - 1].y < line[i].y and 0.0 < line[i].x < pillow.width }
  for pin in lace.pins.filter(pin => pin.y < lace.working().end.y) {
    expect (course.x_at(line, pin.y) - pin.x).abs() > pillow.pin_radius - 0.01
  }

  newest = lace.threads.size - 1
  for laid in 0..newest {
    expect intersections(line, lace.threads[laid].course())
      == lace.ledger.between(newest, laid).size
  }
}

// Tries every pair of segments, and so shares nothing with `course.meetings`. Each corner of `line`
// is first drawn back by a hair, so that one which only touches stays on the side that it came
// from.
fn intersections(line: [Point], other: [Point]) -> Int {
  one = List.filled_by(line.size, i => line[i].blend(line[max(i - 1, 0)], 1e-9))
  var count = 0
  for i in 1..one.size {
    for j in 1..other.size {
      (a, b, c, d) = (one[i - 1], one[i], other[j - 1], other[j])
      if is_left(a, b, c) != is_left(a, b, d) and is_left(c, d, a) != is_left(c, d, b) {
        count += 1
      }
    }
  }

  count
}

fn is_left(from: Point, to: Point, at: Point) -> Bool {
  (to.x - from.x) * (at.y - from.y) > (to.y - from.y) * (at.x - from.x)
}
