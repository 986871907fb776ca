import random
import ./course
import ./guide
import ./helpers
import ./ledger { Level }
import ./pillow
import ./playing { read_path }
import ./point { Point }
import ./pricked { any_sound_threads }
import ./sag
import ./sampler
import ./soundness { expect_sound_swing }
import ./strands
import ./strokes
import ./track

test "a bobbin waits until it's released, and so does the next" {
  var piece = Piece(sampler.patterns[0])
  piece.advance(Hand {})
  expect piece == Piece(sampler.patterns[0])
  piece.release()
  for _ in 0..2000 { piece.advance(Hand {}) }
  expect piece.phase == :ready and piece.working() == 1
}

test "the guide has just the thread that it was handed, but the piece has had help for good" {
  var piece = Piece(sampler.patterns[0])
  expect not piece.was_helped() and not piece.is_guided()
  piece.hand_to_the_guide()
  piece.release()
  expect piece.is_guided()
  for _ in 0..2000 { piece.advance(Hand {}) }
  expect piece.was_helped() and not piece.is_guided()
}

test "the pins stay in until every thread is laid" {
  var early = Piece(sampler.patterns[0]), late = helpers.laid(sampler.patterns[0])
  early.pull_pins()
  late.pull_pins()
  expect (early.phase, late.phase) == (:ready, :unpinned)
}

test "wild steering breaks no rule at any tick" (seed: u32) {
  set_time_limit(120s)
  lace = steered_wildly(seed).lace
  expect_painted_as_recorded(lace)
  hung = sag.hang(strands.of(lace), 1.0)
  expect hung.size == lace.threads.size + 2 * lace.ledger.crossings.size
  expect every strand in hung { strand.points.all(at => at.length().is_finite()) }
}

test "wild steering that once failed still breaks no rule" {
  expect steered_wildly(
    each(10268, 11308, 16064, 21179, 21388, 22922, 31416, 34762, 59392, 1781662963)
  ).phase == :laid
}

test "tracing the laid threads breaks no rule at any tick" (seed: u32) {
  set_time_limit(120s)
  expect_painted_as_recorded(traced(seed).lace)
}

test "tracing that once failed still breaks no rule" { expect traced(each(0, 803)).phase == :laid }

test "wild steering or tracing in a pricked pattern breaks no rule at any tick" (
  seed: u32,
  is_wild: Bool,
) {
  set_time_limit(120s)
  piece = if is_wild { steered_wildly(seed, :pricked) } else { traced(seed, :pricked) }
  expect_painted_as_recorded(piece.lace)
}

test "a piece that's stored in the middle of a run goes on just as it would have" (ticks: u16) {
  var piece = Piece(sampler.patterns[0])
  for _ in 0..ticks % 2500 { follow_the_guide(edit piece) }
  var brought_back = Piece.from_stored(piece.stored()) else panic("it reads back")
  while piece.has_thread_to_lay() {
    follow_the_guide(edit piece)
    follow_the_guide(edit brought_back)
  }

  expect brought_back == piece
}

fn follow_the_guide(edit piece: Piece) {
  piece.release()
  piece.advance(guide.rehearsed_hand(piece.pattern, piece.lace))
}

test "a piece that's full of knots is read back" {
  piece = traced(each(0, 803))
  expect piece.lace.threads.sum(thread => thread.knots.size) > 5
  expect Piece.from_stored(piece.stored()) == piece
}

test "a stored piece that's cut short anywhere, or has a character changed or added, is damaged" {
  whole = helpers.laid(sampler.patterns[0]).stored()
  for at in 0..whole.size {
    other = if whole[at] == 'A' { "B" } else { "A" }
    expect Piece.from_stored(whole[..at]) is none
    expect Piece.from_stored(whole[..at] + other + whole[at + 1..]) is none
  }

  expect Piece.from_stored("{whole}A") is none
}

type Source = sampler | pricked

fn any_pattern(edit rng: random.Rng, source: Source) -> Pattern {
  if source == :sampler { return sampler.patterns[rng.below(sampler.patterns.size)] }
  count = 2 + rng.below(5)
  Pattern { ..track.pattern_of(any_sound_threads(edit rng, count)), is_tight: rng.below(2) == 0 }
}

// Each crossing lies on both of its threads, and each of those is painted there in just one layer.
fn expect_painted_as_recorded(lace: Lace) {
  (placed, woven) = (lace.placed(), strands.of(lace))
  for level in Level.all {
    layer = strokes.at_level(woven, level)
    for number, thread in lace.threads {
      painted =
        layer.filter(stroke => stroke.thread == number).flat_map(stroke => read_path(stroke.path))
      own = placed.filter(each => each.crossing.level_of(number) is not none)
      for each in own {
        expect course.x_at(thread.course(), each.at.y).is_near(each.at.x, 0.001)

        // A path's numbers are rounded, so they can't tell a crossing from another that nearly
        // touches it, or from the thread's tail, which is painted under.
        is_by_tail = level == :under and thread.end.distance_to(each.at) < 0.4
        near = own.filter(other => other.at.distance_to(each.at) < 0.4)
        is_painted = painted.any(at => at.distance_to(each.at) < 0.1)
        if each.crossing.level_of(number) == level { expect is_painted }
        if near.all(other => other.crossing.level_of(number) != level) {
          expect is_by_tail or not is_painted
        }
      }
    }
  }
}

// Some players jitter and some hold a course. Some follow the guide for a while, which takes them
// round the pins that other threads are on.
fn steered_wildly(seed: u32, source: Source = :sampler) -> Piece {
  var rng = random.new(seed)
  pattern = any_pattern(edit rng, source)
  (patience, obedience) = ([10, 70, 250][rng.below(3)], rng.below(3))
  var piece = Piece(pattern), hand = Hand {}, is_following = false, ticks = 0
  while piece.has_thread_to_lay() {
    if rng.below(patience) == 0 {
      target = Point(rng.float() * pillow.width, rng.float() * pillow.height)
      hand.steering = if rng.below(2) == 0 { :lean(F64(rng.below(3) - 1)) } else { :toward(target) }
      hand.is_lifted = rng.below(2) == 0
      is_following = rng.below(3) < obedience
    }

    ticks = if piece.phase is :ready { 1 } else { ticks + 1 }
    if is_following and ticks % 10 == 0 {
      hand.steering = guide.rehearsed_hand(pattern, piece.lace).steering
    }

    advance_soundly(edit piece, hand, ticks)
  }

  piece
}

// The guide lays the first thread, and the player leads each of the others along an earlier one.
// That ties knot after knot, close to the pins and to other knots.
fn traced(seed: u32, source: Source = :sampler) -> Piece {
  var rng = random.new(seed)
  pattern = any_pattern(edit rng, source)
  var piece = Piece(pattern)
  for working in 0..pattern.routes.size {
    (laid, ahead) = (rng.below(max(working, 1)), 40.0 * rng.float())
    var ticks = 0
    while piece.working() == working and piece.has_thread_to_lay() {
      y = piece.lace.working().end.y + ahead
      target = Point(course.x_at(piece.lace.threads[laid].course(), y), y)
      hand = Hand { steering: :toward(target), is_lifted: rng.below(2) == 0 }
      ticks += 1
      advance_soundly(
        edit piece,
        if working == 0 { guide.rehearsed_hand(pattern, piece.lace) } else { hand },
        ticks,
      )
    }
  }

  piece
}

// `ticks` counts from the start of the run, which has to end.
fn advance_soundly(edit piece: Piece, hand: Hand, ticks: Int) {
  was = copy piece.lace
  piece.release()
  piece.advance(hand)
  expect_sound_swing(was, piece.lace)
  expect F64(ticks) * run.tick < 60.0
}
