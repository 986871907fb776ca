// The third rule: whether a strand holds when the pins come out is decided from the recorded
// crossings.
//
// A thread's crossings cut it into strands. Strand 0 runs from the top to the first crossing, and
// the last strand runs from the last crossing to the hem.
import ./ledger { Level }

// Takes how a thread lies at each of its crossings, from the top down, and says of each strand
// whether it holds.
pub fn holding(levels: [Level]) -> List<Bool> {
  claim result.size == levels.size + 1

  // A strand between two crossings holds if it's over at one and under at the other.
  claim every i in 1..levels.size {
    result[i]
      == (levels[i - 1] == :over and levels[i] == :under
        or levels[i - 1] == :under and levels[i] == :over)
  }

  // The strand at each end has only one crossing, and does as its neighbor does.
  claim if levels.size > 0 {
    result[0] == result[1] and result[levels.size] == result[levels.size - 1]
  }

  // Nothing holds in a thread that could be lifted off the others, or slid from beneath them.
  claim if not (levels.has(:over) and levels.has(:under)) {
    every holds in result { not holds }
  }

  // Nothing sags in a thread that goes over and under by turns.
  claim if alternates(levels) {
    every holds in result { holds }
  }

  if levels.size < 2 { return List.filled(levels.size + 1, false) }
  List.filled_by(levels.size + 1, strand => {
    lower = strand.clamp(1, levels.size - 1)
    levels[lower - 1] != levels[lower]
  })
}

spec fn alternates(levels: [Level]) -> Bool {
  levels.size >= 2 and every i in 1..levels.size { levels[i - 1] != levels[i] }
}

expect holding([]) == [false]
expect holding([:over]) == [false, false]
expect holding([:over, :under]) == [true, true, true]
expect holding([:under, :under, :over, :under]) == [false, false, true, true, true]
