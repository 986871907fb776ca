import ./helpers { laid }
import ./sampler { patterns }

test "any one wrong crossing in the diamonds is enough to say that it sags" {
  perfect = laid(patterns[2])
  expect advice(unpinned(perfect)).starts_with("It holds!")

  wrong = each(0..9)
  var lifts = ""
  for i, crossing in perfect.lace.ledger.crossings {
    lifts.add(if (crossing.pass() == :over) != (i == wrong) { "o" } else { "u" })
  }

  expect advice(unpinned(laid(patterns[2], lifts: lifts))).starts_with("It sags in places.")
}

fn unpinned(take piece: Piece) -> Piece {
  piece.pull_pins()
  piece
}
