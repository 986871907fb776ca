import ./soundness { expect_sound }

fn hung(take pins: List<Point> = []) -> Lace {
  var lace = Lace(pins)
  lace.hang(pillow.spot(0.0, 0.0))
  lace
}

fn finish(edit lace: Lace, eyelet: Point, hand: Hand = Hand {}) {
  var run = Run(eyelet)
  while run.stage != :tied { run.advance(edit lace, hand) }
}

test "left alone, a bobbin drops to the hem, and slides to its eyelet only if that's near" {
  var near = hung(), far = hung()
  finish(edit near, pillow.spot(1.0, 12.0))
  finish(edit far, pillow.spot(4.0, 12.0))
  expect near.working().end.distance_to(pillow.spot(1.0, 12.0)) < 0.02
  expect far.working().end == pillow.spot(0.0, 12.0)
}

test "sliding to the eyelet never makes a crossing that the player didn't" {
  var lace = hung()
  finish(edit lace, pillow.spot(0.0, 12.0))
  lace.hang(pillow.spot(-1.0, 0.0))
  finish(edit lace, pillow.spot(1.0, 12.0))
  expect lace.ledger.crossings.is_empty()
}

test "a bobbin that drops or slides onto the end of another thread doesn't cross it" {
  (side, column, eyelet) = (each(-1.0, 1.0), each(0.0, 1.0), pillow.spot(0.0, 12.0))
  var lace = Lace([])
  for start in [2.0 * side, -column * side] {
    lace.hang(pillow.spot(start, 0.0))
    finish(edit lace, eyelet)
  }

  expect lace.threads.all(thread => thread.end == eyelet)
  expect lace.ledger.crossings.is_empty()
  expect_sound(lace)
}

test "two threads that are steered into one corner end side by side" {
  var lace = hung()
  finish(edit lace, pillow.spot(0.0, 12.0), hand: Hand { steering: :lean(-1.0) })
  lace.hang(pillow.spot(1.0, 0.0))
  finish(edit lace, pillow.spot(1.0, 12.0), hand: Hand { steering: :lean(-1.0) })
  expect lace.threads[1].end.x - lace.threads[0].end.x > 2.0
  expect_sound(lace)
}

test "a bobbin that lands square on a pin slides off it" {
  var lace = hung(pins: [pillow.spot(0.0, 3.0)])
  finish(edit lace, pillow.spot(0.0, 12.0))
  expect lace.working().pivot() == pillow.spot(0.0, 3.0) + Point(pillow.pin_radius, 0.0)
}

test "a bobbin goes round a pin that's only just below its pivot, and not through it" {
  pin = pillow.spot(0.0, 0.0) + Point(each(-45.0, 45.0), each(10.0, 14.0))
  var lace = hung(pins: [pin]), run = Run(Point {})
  while run.stage != :tied {
    run.advance(edit lace, Hand { steering: :toward(pin) })
    expect lace.working().end.distance_to(pin) > pillow.pin_radius
  }
}

test "catching a pin shortens the swing and speeds the turn" {
  var lace = hung(pins: [pillow.spot(1.0, 4.0)]), run = Run(Point {})
  while lace.working().end.y < pillow.top + 150.0 {
    run.advance(edit lace, Hand { steering: :lean(1.0) })
  }

  // The tick that catches the pin is partly a long swing and partly a short one, so it's left out.
  var turns = List<F64>()
  while lace.working().winding.wraps.is_empty() { turns.push(turn_left(edit run, edit lace)) }
  speedup = turn_left(edit run, edit lace) / turns[turns.size - 2]

  (pivot, end) = (lace.working().pivot(), lace.working().end)
  shortening = pillow.spot(0.0, 0.0).distance_to(end) / pivot.distance_to(end)
  expect shortening > 2.0 and speedup.is_near(shortening, 0.2)
}

// Leans left for one tick, and returns the angle that the thread turned through.
fn turn_left(edit run: Run, edit lace: Lace) -> F64 {
  before = (lace.working().end - lace.working().pivot()).angle()
  run.advance(edit lace, Hand { steering: :lean(-1.0) })
  before - (lace.working().end - lace.working().pivot()).angle()
}
