import ./helpers
import ./sampler

test "a bobbin waits until it's released, and so does the next" {
  var piece = Piece(sampler.patterns[0])
  piece.advance(Hand {})
  expect piece == Piece(sampler.patterns[0])
  piece.release()
  for _ in 0..2000 { piece.advance(Hand {}) }
  expect piece.phase == :ready and piece.working() == 1
}

test "the pins stay in until every thread is laid" {
  var early = Piece(sampler.patterns[0]), late = helpers.laid(sampler.patterns[0])
  early.pull_pins()
  late.pull_pins()
  expect (early.phase, late.phase) == (:ready, :unpinned)
}
