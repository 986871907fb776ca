import ./helpers { laid }
import ./sampler { patterns }
import ./tally { Tally }

test "any one wrong crossing in the diamonds is enough to say that it sags" {
  perfect = laid(patterns[2])
  expect advice(unpinned(perfect)).starts_with("It holds!")

  wrong = each(0..9)
  var lifts = ""
  for i, crossing in perfect.lace.ledger.crossings {
    lifts.add(if (crossing.pass() == :over) != (i == wrong) { "o" } else { "u" })
  }

  expect advice(unpinned(laid(patterns[2], lifts: lifts))).starts_with("It sags in places.")
}

// The verdict's first sentence, the count of strands that hold, and the stars.
fn outcome(piece: Piece) -> (Text, Text, Int) {
  woven = strands.of(piece.lace)
  (
    "{advice(unpinned(piece)).cut('.').0}.",
    "{woven.count(strand => strand.holds)} of {woven.size}",
    Tally.of(piece.pattern.requests, piece.lace.placed()).stars(),
  )
}

test "nothing holds if the bobbin is never lifted" {
  never_lifted = "u".repeat(99)
  expect outcome(laid(patterns[1], lifts: never_lifted)) == ("It all falls loose.", "0 of 13", 1)
  expect outcome(laid(patterns[5], lifts: never_lifted)) == ("It all falls loose.", "0 of 42", 1)
}

test "two threads that are caught together hold, though a third only lies beneath them" {
  expect outcome(laid(patterns[1], lifts: "ou" + "uuu")) is ("It sags in places.", "9 of 13", _)
}

test "a thread that's over and under by turns falls, if it only lies between two others" {
  expect outcome(laid(patterns[1], lifts: "uu" + "ooo")) is ("It all falls loose.", "0 of 13", _)
}

test "each pattern holds in one piece if it's worked without a fault" {
  number = each(0..6)
  count = [8, 13, 22, 26, 24, 42][number]
  expect outcome(laid(patterns[number]))
    == ("It holds! Every strand is woven in.", "{count} of {count}", 3)
}

fn unpinned(take piece: Piece) -> Piece {
  piece.pull_pins()
  piece
}
