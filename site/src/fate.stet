// What becomes of lace when its pins come out. The verdict, the last tune, the card and the
// rehearsal all go by this.
import ./caught { are_all_caught }
import ./lace { Lace }
import ./ledger { Crossing }
import ./pattern { Pattern }
import ./strands { Strand }

// Lace that sags has some strands that hold, and `threads` are those with one that doesn't.
pub type Fate = holds | comes_apart(pieces: Int) | sags(threads: List<Int>) | falls_loose

pub fn of(lace: Lace) -> Fate {
  claim if result == :holds { are_all_caught(lace.ledger.crossings, lace.threads.size) }

  decide(strands.of(lace), lace.ledger.crossings, lace.threads.size)
}

// The fate of a pattern that's worked without a fault.
pub fn planned(pattern: Pattern) -> Fate {
  decide(strands.planned(pattern), pattern.crossings(), pattern.routes.size)
}

fn decide(woven: [Strand], crossings: [Crossing], threads: Size) -> Fate {
  loose = woven.filter(strand => not strand.holds).map(strand => strand.thread)
  if loose.size == woven.size { return :falls_loose }
  if not loose.is_empty() {
    return :sags(List.filled_by(threads, thread => thread).filter(thread => loose.has(thread)))
  }

  pieces = caught.count_pieces(crossings, threads)
  if pieces == 1 { :holds } else { :comes_apart(pieces) }
}
