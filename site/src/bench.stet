// Holds the piece that's being worked. Only a var's own file can change it, so no other can put
// back an older copy. They can begin a new piece, or call these methods, which are proved to undo
// nothing.
import ./pattern { Pattern }
import ./piece { Piece }
import ./run { Hand }
import ./sampler

pub var piece = opening_piece()

fn opening_piece() -> Piece { Piece(sampler.patterns[0]) }

pub fn begin(pattern: Pattern) { @piece = Piece(pattern) }
pub fn hand_to_the_guide() { @piece.hand_to_the_guide() }
pub fn release() { @piece.release() }
pub fn advance(hand: Hand) { @piece.advance(hand) }
pub fn pull_pins() { @piece.pull_pins() }
