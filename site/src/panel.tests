import ./helpers { laid }
import ./point { Point }
import ./sampler { patterns }
import ./strands
import ./tally { Tally }

test "any one wrong crossing in the diamonds is enough to say that it sags" {
  perfect = laid(patterns[2])
  expect advice(unpinned(perfect)).starts_with("It holds!")

  wrong = each(0..9)
  var lifts = ""
  for i, crossing in perfect.lace.ledger.crossings {
    lifts.add(if (crossing.pass() == :over) != (i == wrong) { "o" } else { "u" })
  }

  expect advice(unpinned(laid(patterns[2], lifts: lifts))).starts_with("It sags in places.")
}

// The verdict's first sentence, the count of strands that hold, and the stars.
fn outcome(piece: Piece) -> (Text, Text, Int) {
  woven = strands.of(piece.lace)
  (
    "{advice(unpinned(piece)).cut('.').0}.",
    "{woven.count(strand => strand.holds)} of {woven.size}",
    Tally.of(piece.pattern.requests, piece.lace.placed()).stars(),
  )
}

test "nothing holds if the bobbin is never lifted" {
  never_lifted = "u".repeat(99)
  expect outcome(laid(patterns[1], lifts: never_lifted)) == ("It all falls loose.", "0 of 13", 1)
  expect outcome(laid(patterns[5], lifts: never_lifted)) == ("It all falls loose.", "0 of 42", 1)
}

test "two threads that are caught together hold, though a third only lies beneath them" {
  expect outcome(laid(patterns[1], lifts: "ou" + "uuu")) is ("It sags in places.", "9 of 13", _)
}

test "a thread that's over and under by turns falls, if it only lies between two others" {
  expect outcome(laid(patterns[1], lifts: "uu" + "ooo")) is ("It all falls loose.", "0 of 13", _)
}

test "each pattern holds in one piece if it's worked without a fault" {
  number = each(0..6)
  count = [8, 13, 22, 26, 24, 42][number]
  expect outcome(laid(patterns[number]))
    == ("It holds! Every strand is woven in.", "{count} of {count}", 3)
}

test "two cords that only lie on one another hold, but come apart" {
  cords = laid(patterns[4], lifts: "uouo" + "ouooou")
  expect outcome(cords) == ("It holds, but it comes apart in 2 pieces.", "24 of 24", 2)
}

test "the verdict says that stacked threads aren't caught, just if some crossing doesn't bind" {
  how = "To hold, a strand has to be over at one end and under at the other."
  why = "Threads that only lie on one another aren't caught."
  (number, lifts, said) = each(
    (0, "ouo", "It holds! Every strand is woven in."),
    (0, "ouu", "It sags in places. {how}"),
    (0, "uuu", "It all falls loose. {how} {why}"),
    (1, "ouuuu", "It sags in places. {how} {why}"),
    (4, "uouoouooou", "It holds, but it comes apart in 2 pieces. {why}"),
  )

  expect advice(unpinned(laid(patterns[number], lifts: lifts))) == said
}

test "threads that never cross fall loose, and aren't said to lie on one another" {
  var lace = Lace([])
  for x in [100.0, 200.0] { lace.hang(Point(x, 58.0)) }
  expect verdict(lace)
    == "It all falls loose. To hold, a strand has to be over at one end and under at the other."
}

test "cords that never meet come apart too, and each is counted" {
  var lace = Lace([])
  for x in [100.0, 300.0, 500.0] {
    lace.hang(Point(x, 58.0))
    lace.lead(Point(x, 700.0), false)

    // The second thread of each cord goes over the first, and knots there to come back under it.
    lace.hang(Point(x - 20.0, 58.0))
    lace.lead(Point(x + 5.0, 100.0), true)
    for step in 1..=20 {
      lace.lead(Point(x + 5.0 - F64(step), 100.0 + F64(step)), false)
    }
  }

  expect verdict(lace) == "It holds, but it comes apart in 3 pieces."
}

fn unpinned(take piece: Piece) -> Piece {
  piece.pull_pins()
  piece
}
