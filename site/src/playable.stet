// The only way from a card's threads to a pattern that can be played. It's by way of a rehearsal,
// in which the guide works the whole pattern, just as it will for Show me.
import ./fate
import ./flaw { Flaw }
import ./guide
import ./pattern { Pattern }
import ./piece { Piece }
import ./run
import ./tally { Tally }
import ./track { Track }

// A rehearsal is given up if it takes this many seconds of play for each thread. Ten is usual.
const patience = 60.0

pub type Playable { pub readonly threads: List<Track>, pub readonly pattern: Pattern }
pub type Verdict = playable(Playable) | flawed(Flaw)

// The threads have to be trimmed. This can take a few tenths of a second.
pub fn judge(threads: [Track]) -> Verdict {
  claim if result is :playable(found) {
    found.threads == threads
      and identical(found.pattern.routes, track.pattern_of(threads).routes)
      and is_faultless(rehearse(found.pattern))
  }

  if flaw.first_in(threads) is some(found) { return :flawed(found) }
  var pattern = track.pattern_of(threads)
  if not is_faultless(rehearse(pattern)) {
    pattern.is_tight = true
    piece = rehearse(pattern)
    if not is_faultless(piece) { return :flawed(:too_tight(at_fault(piece))) }
  }

  :playable(Playable { threads: copy threads, pattern })
}

fn rehearse(pattern: Pattern) -> Piece {
  var piece = Piece(pattern), seconds = 0.0
  while piece.has_thread_to_lay() and seconds < patience * F64(pattern.routes.size) {
    piece.release()
    piece.advance(guide.rehearsed_hand(piece.pattern, piece.lace))
    seconds += run.tick
  }

  piece
}

fn is_faultless(piece: Piece) -> Bool {
  piece.phase == :laid and score(piece).stars() == 3 and fate.of(piece.lace) == :holds
}

fn score(piece: Piece) -> Tally { Tally.of(piece.pattern.requests, piece.lace.placed()) }

// The threads of the first crossing that went wrong.
fn at_fault(piece: Piece) -> List<Int> {
  tally = score(piece)
  first = (tally.stray + tally.flipped + tally.unmade).min_by(each => each.crossing.later())
    else return [piece.working()]
  [first.crossing.earlier(), first.crossing.later()]
}
