// Which threads are caught together. Those that only lie on one another can be lifted apart,
// however often they cross.
import ./ledger { Crossing }

part proofs/caught

// Two threads are caught together if a chain of crossings leads from one to the other, and another
// leads back. A thread counts as caught with itself.
pub spec fn are_caught(crossings: [Crossing], one: Int, other: Int) -> Bool {
  leads(crossings, one, other) and leads(crossings, other, one)
}

pub spec fn binds(crossings: [Crossing], crossing: Crossing) -> Bool {
  are_caught(crossings, crossing.above, crossing.below)
}

pub spec fn are_all_caught(crossings: [Crossing], threads: Int) -> Bool {
  every one in 0..threads {
    every other in 0..threads { are_caught(crossings, one, other) }
  }
}

spec fn leads(crossings: [Crossing], from: Int, to: Int) -> Bool {
  any chain: Chain { chain.joins(crossings, from, to) }
}

spec data Chain { threads: [Int] }

// Each thread of a chain is above the next, at some crossing.
spec fn Chain.joins(self, crossings: [Crossing], from: Int, to: Int) -> Bool {
  @threads.first() == from and @threads.last() == to and every i in 1..@threads.size {
    any crossing in crossings {
      crossing.above == @threads[i - 1] and crossing.below == @threads[i]
    }
  }
}

// The threads that this one is caught together with, and itself.
pub fn piece_of(crossings: [Crossing], thread: Int) -> List<Int> {
  claim every other: Int { result.has(other) == are_caught(crossings, thread, other) }

  beneath(crossings, thread).filter(other => beneath(crossings, other).has(thread))
}

// Every thread that a chain leads down to from this one.
fn beneath(crossings: [Crossing], thread: Int) -> List<Int> {
  claim every other: Int { result.has(other) == leads(crossings, thread, other) }

  var found: List<Int> = [thread]
  proof leads_to_itself(crossings, thread)
  while crossings.first_where(each => found.has(each.above) and not found.has(each.below))
      is some(next) {
    // Only what a chain leads to is found. Once nothing more is, no chain leads anywhere else.
    invariant found.has(thread) and every other in found { leads(crossings, thread, other) }

    proof leads_on(crossings, thread, next)
    found.push(next.below)
  }

  prove every other: Int {
    if leads(crossings, thread, other) { found.has(other) }
  } by {
    stays_among(crossings, found, thread, other)
  }

  found
}

// Whether any crossing fails to bind.
pub fn has_loose_crossing(crossings: [Crossing]) -> Bool {
  claim result == any each in crossings { not binds(crossings, each) }

  crossings.any(each => not piece_of(crossings, each.above).has(each.below))
}

// Each piece is counted at the first of its threads.
pub fn count_pieces(crossings: [Crossing], threads: Size) -> Int {
  claim result == range_list(0, threads).count(thread => is_first_of_its_piece(crossings, thread))

  // Lace is in one piece just if all its threads are caught together.
  claim (result == 1) == (threads > 0 and are_all_caught(crossings, threads))

  var pieces = 0
  for thread in 0..threads {
    invariant (pieces == 0) == (thread == 0) and pieces >= 0
    invariant (pieces <= 1) == are_all_caught(crossings, thread)

    proof stay_all_caught(crossings, thread)
    if not piece_of(crossings, thread).any(other => 0 <= other < thread) { pieces += 1 }
  }

  pieces
}

spec fn is_first_of_its_piece(crossings: [Crossing], thread: Int) -> Bool {
  every earlier in 0..thread { not are_caught(crossings, thread, earlier) }
}
