// Holds the piece that's being worked, and has it kept. Only a var's own file can change it, so no
// other can put back an older copy. They can begin a new piece, take up the stored one, or call
// these methods, which are proved to undo nothing.
import ./cover
import ./pattern { Pattern }
import ./piece { Piece }
import ./run { Hand }
import ./sampler
import ./sitting { Sitting, resting_time }

pub var piece = opening_piece()
pub var sitting = Sitting(@piece)

fn opening_piece() -> Piece { cover.bring_back() else Piece(sampler.patterns[0]) }

fn set_out(take next: Piece) {
  @sitting = Sitting(next)
  @piece = next
}

pub fn begin(pattern: Pattern) {
  set_out(Piece(pattern))
  cover.keep_or_forget(@piece)
}

// The newer piece may have gone while the player was being asked. This one is then set out again.
pub fn take_newer() { set_out(cover.take_newer() else @piece) }

pub fn hand_to_the_guide() {
  @sitting.took_over = @piece.phase is :running(_)
  @piece.hand_to_the_guide()
  cover.keep_or_forget(@piece)
}

// Lets a waiting bobbin go, or a paused one go on.
pub fn release() {
  @sitting.is_paused = false
  if @piece.phase != :ready { return }
  @piece.release()
  keep_the_bobbins_place()
}

pub fn stop_the_bobbin() { @sitting.is_paused = @piece.phase is :running(_) }

pub fn advance(hand: Hand) {
  if @piece.phase is not :running(_) { return }
  before = @piece.lace.ledger.crossings.size
  @piece.advance(hand)
  if @piece.phase is not :running(_) or @piece.lace.ledger.crossings.size > before {
    cover.keep_or_forget(@piece)
  }
}

pub fn pull_pins() {
  @piece.pull_pins()
  cover.keep_or_forget(@piece)
}

// It stops at the same moment whenever the last frame comes, so it always hangs the same way.
pub fn hang_for(seconds: F64) { @sitting.seconds_unpinned = min(seconds, resting_time) }

// If this can't be stored, the older copy will do, since it has every crossing and laid thread.
pub fn keep_the_bobbins_place() { _ = cover.keep(@piece) }
