import random
import ./piece { Piece }
import ./pricked { any_sound_threads }
import ./run { Run }
import ./sampler
import ./track

// Works a whole pattern, and asks for a new hand once in every `ticks`.
pub fn work(pattern: Pattern, ticks: Int, choose: fn(Lace) -> Hand) -> Lace {
  var lace = Lace(pattern.pins)
  for route in pattern.routes {
    lace.hang(route.start())
    var run = Run(route.finish())
    while run.stage != :tied {
      chosen = choose(lace)
      for _ in 0..ticks { run.advance(edit lace, chosen) }
    }
  }

  lace
}

fn faults(pattern: Pattern, lace: Lace) -> (Int, Int, Int) {
  found = Tally.of(pattern.requests, lace.placed())
  (found.flipped.size, found.stray.size, found.unmade.size)
}

test "the guide works every pattern without a fault" {
  pattern = sampler.patterns[each(0..6)]
  expect faults(pattern, work(pattern, 1, lace => hand(pattern, lace))) == (0, 0, 0)
}

// Holds an arrow key all along a diagonal, and taps it on a gentler slope.
fn on_the_keys(pattern: Pattern, lace: Lace) -> Hand {
  guided = hand(pattern, lace)
  :toward(target) = guided.steering else panic("the guide always has a target")
  (pivot, end) = (lace.working().pivot(), lace.working().end)
  (wanted, angle) = ((target - pivot).angle(), (end - pivot).angle())
  is_held = wanted.abs() > 0.7 or (wanted - angle) * wanted > 0.0
  Hand { ..guided, steering: :lean(if is_held { wanted.sign() } else { 0.0 }) }
}

test "every pattern can be worked on the keys, by someone who decides five times a second" {
  pattern = sampler.patterns[each(0..6)]
  expect faults(pattern, work(pattern, 24, lace => on_the_keys(pattern, lace))) == (0, 0, 0)
}

// The player starts late, swings wide or close, and now and then wanders off.
test "however a player steers, one who lifts as the page says never crosses the wrong way up" (
  seed: u32,
) {
  set_time_limit(120s)
  var rng = random.new(seed)
  (count, choice) = (2 + rng.below(5), rng.below(12))
  pattern = sampler.patterns.get(choice) else track.pattern_of(any_sound_threads(edit rng, count))
  var piece = Piece(pattern), detour: Point? = none, room = berth
  while piece.has_thread_to_lay() {
    if piece.phase == :ready or rng.below(80) == 0 {
      room = 16.0 + 45.0 * rng.float()
      anywhere = Point(rng.float() * pillow.width, rng.float() * pillow.height)
      detour = if rng.below(3) == 0 { anywhere } else { none }
    }

    was = copy piece.lace
    target = detour else (next_gate(pattern, was)?.beside(room) else piece.route().finish())
    is_lifted = next_request(pattern, was)?.crossing.pass() == :over
    piece.release()
    piece.advance(Hand { steering: :toward(target), is_lifted })
    for made in piece.lace.ledger.crossings[was.ledger.crossings.size..] {
      if is_too_close_to_call(pattern, was, piece.lace) { continue }
      placed = piece.lace.placed()
      newest = placed.last_where(each => each.crossing == made) else panic("it has a place")
      expect not Tally.of(pattern.requests, placed).flipped.has(newest)
    }
  }
}

// Whether this tick's step was near enough to meet two threads, or to cross one twice, or took the
// bobbin over the edge of a mark's two rows.
fn is_too_close_to_call(pattern: Pattern, was: Lace, now: Lace) -> Bool {
  working = was.threads.size - 1
  (from, to) = (was.working().end, now.threads[working].end)
  gaps = was.threads[..working].map(each => (course.x_at(each.course(), from.y) - from.x).abs())
  gaps.count(gap => gap < 12.0) > 1
    or now.ledger.crossings.size > was.ledger.crossings.size + 1
    or pattern.requests_for(working)
      .any(each => ((from.y - each.at.y).abs() < 108.0) != ((to.y - each.at.y).abs() < 108.0))
}
