import ./guide
import ./lace { Lace }
import ./pattern { Pattern }
import ./piece { Piece }
import ./run { Hand, Run }

// Lays every thread along its route. `lifts` has an 'o' or a 'u' for each crossing, in the order
// that they're made, and the guide decides any that are left.
pub fn laid(pattern: Pattern, lifts: Str = "") -> Piece {
  var piece = Piece(pattern)
  while piece.has_thread_to_lay() {
    var hand = guide.rehearsed_hand(pattern, piece.lace)
    made = piece.lace.ledger.crossings.size
    if made < lifts.size { hand.is_lifted = lifts[made] == 'o' }
    piece.release()
    piece.advance(hand)
  }

  piece
}

// Works a whole pattern, and asks for a new hand once in every `ticks`.
pub fn work(pattern: Pattern, ticks: Int, choose: fn(Lace) -> Hand) -> Lace {
  var lace = Lace(pattern.pins)
  for route in pattern.routes {
    lace.hang(route.start())
    var run = Run(route.finish())
    while run.stage != :tied {
      chosen = choose(lace)
      for _ in 0..ticks { run.advance(edit lace, chosen) }
    }
  }

  lace
}
