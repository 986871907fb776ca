import ./guide
import ./helpers { laid }
import ./sampler { patterns }
import ./strands

expect Note { step: 3 }.hertz().is_near(440.0, 0.1)
  and Note { step: -2 }.hertz().is_near(220.0, 0.1)

test "the twist plays a note for each pin, a high one for over and a low one for under" {
  var piece = Piece(patterns[0]), steps = List<Int>()
  while piece.has_thread_to_lay() {
    before = Sounding.of(piece)
    piece.release()
    piece.advance(guide.rehearsed_hand(piece.pattern, piece.lace))
    steps.append(since(before, piece).map(note => note.step))
  }

  expect steps == [1, 2, 10, 1, -2, 2, 10]
}

test "the last notes rise only if every strand holds" {
  expect flourish(laid(patterns[0]), 0.0)[5].step > 0
  expect flourish(laid(patterns[0], lifts: "ouu"), 0.0)[5].step < 0
}

test "the last notes fall for lace that holds but comes apart" {
  cords = laid(patterns[4], lifts: "uouo" + "ouooou")
  expect strands.of(cords.lace).all(strand => strand.holds)
  expect flourish(cords, 0.0)[5].step < 0 and flourish(laid(patterns[4]), 0.0)[5].step > 0
}
