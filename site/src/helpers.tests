import ./guide
import ./pattern { Pattern }
import ./piece { Piece }

// Lays every thread along its route. `lifts` has an 'o' or a 'u' for each crossing, in the order
// that they're made, and the guide decides any that are left.
pub fn laid(pattern: Pattern, lifts: Str = "") -> Piece {
  var piece = Piece(pattern)
  while piece.has_thread_to_lay() {
    var hand = guide.hand(pattern, piece.lace)
    made = piece.lace.ledger.crossings.size
    if made < lifts.size { hand.is_lifted = lifts[made] == 'o' }
    piece.release()
    piece.advance(hand)
  }

  piece
}
