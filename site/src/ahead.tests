import random
import ./guide
import ./helpers { work }
import ./piece { Piece }
import ./pricked { any_sound_threads }
import ./run { Hand }
import ./sampler
import ./track

test "along the dots of the six patterns, the page always tells the highest label" {
  pattern = sampler.patterns[each(0..6)]
  _ = work(pattern, 6, lace => {
    told = Ahead.of(pattern, lace)
    expect told.next_request == told.requests.first()
    guide.rehearsed_hand(pattern, lace)
  })
}

test "a label that's been missed goes when the bobbin is two rows below it" {
  var piece = Piece(sampler.patterns[0])
  while piece.working() == 0 or piece.lace.working().end.y < 300.0 {
    y = piece.lace.working().end.y
    if piece.working() == 1 {
      told = Ahead.of(piece.pattern, piece.lace)
      expect told.requests.size == if y < 270.0 { 3 } else { 2 }

      // The next crossing can't answer the second mark, since the first hasn't been made.
      expect told.next_request?.crossing.pass() == :over
    }

    piece.release()
    piece.advance(
      if piece.working() == 0 {
        guide.rehearsed_hand(piece.pattern, piece.lace)
      } else {
        Hand { steering: :lean(-1.0) }
      }
    )
  }
}

// The player starts late, swings wide or close, and now and then wanders off.
test "however a player steers, one who lifts as the page says never crosses the wrong way up" (
  seed: u32,
) {
  set_time_limit(120s)
  var rng = random.new(seed)
  (count, choice) = (2 + rng.below(5), rng.below(12))
  pattern = sampler.patterns.get(choice) else track.pattern_of(any_sound_threads(edit rng, count))
  var piece = Piece(pattern), detour: Point? = none, room = guide.berth
  while piece.has_thread_to_lay() {
    if piece.phase == :ready or rng.below(80) == 0 {
      room = 16.0 + 45.0 * rng.float()
      anywhere = Point(rng.float() * pillow.width, rng.float() * pillow.height)
      detour = if rng.below(3) == 0 { anywhere } else { none }
    }

    was = copy piece.lace
    told = Ahead.of(pattern, was)
    target = detour else (told.next_gate?.beside(room) else piece.route().finish())
    is_lifted = told.next_request?.crossing.pass() == :over
    piece.release()
    piece.advance(Hand { steering: :toward(target), is_lifted })
    for made in piece.lace.ledger.crossings[was.ledger.crossings.size..] {
      placed = piece.lace.placed()
      newest = placed.last_where(each => each.crossing == made) else panic("it has a place")
      if is_within_the_limit(pattern, was, newest) {
        expect not Tally.of(pattern.requests, placed).flipped.has(newest)
      }
    }
  }
}

// This is README.md's limit. A crossing of threads that are nearly in line can slide a long way
// from the bobbin in the very tick that it's made.
fn is_within_the_limit(pattern: Pattern, was: Lace, made: Placed) -> Bool {
  (working, from) = (was.threads.size - 1, was.working().end)
  gaps = was.threads[..working].map(each => (course.x_at(each.course(), from.y) - from.x).abs())
  gaps.count(gap => gap < 12.0) <= 1
    and pattern.requests_for(working)
      .all(each => ((from.y - each.at.y).abs() < 108.0) == ((made.at.y - each.at.y).abs() < 108.0))
}
