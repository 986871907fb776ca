// The third rule: whether a strand holds when the pins come out is decided from the recorded
// crossings.
//
// A thread's crossings cut it into strands. Strand 0 runs from the top to the first crossing, and
// the last strand runs from the last crossing to the hem. A crossing binds only if its two threads
// are caught together.
import ./ledger { Level }

part proofs/grip

// How a thread lies at one of its crossings, and whether that crossing binds.
pub data Grip { level: Level, binds: Bool }

// Takes a thread's crossings from the top down, and says of each strand whether it holds.
pub fn strands_holding(grips: [Grip]) -> List<Bool> {
  claim follow_the_rule(result, grips)

  // A crossing that doesn't bind might as well not be there.
  claim every i, each in grips { each.binds or result[i] == result[i + 1] }

  // Nothing sags in a thread that's bound over and under by turns.
  claim if alternates(grips.filter(each => each.binds).map(each => each.level)) {
    every holds in result { holds }
  }

  lengths = holding(grips.filter(each => each.binds).map(each => each.level))
  List.filled_by(grips.size + 1, strand => lengths[grips[..strand].count(each => each.binds)])
}

// A thread's binding crossings cut it into longer lengths, and each strand does as its length does.
// A length holds if it's over at one end and under at the other. The first and the last do as their
// neighbors do.
pub spec fn follow_the_rule(strands: [Bool], grips: [Grip]) -> Bool {
  binding = grips.filter(each => each.binds)
  strands.size == grips.size + 1 and every i, holds in strands {
    if binding.size < 2 {
      not holds
    } else {
      length = grips[..i].count(each => each.binds).clamp(1, binding.size - 1)
      holds == (binding[length - 1].level != binding[length].level)
    }
  }
}

// Takes how a thread lies at each of its binding crossings, and says of each length whether it
// holds. If they all bind, those lengths are its strands.
fn holding(levels: [Level]) -> List<Bool> {
  claim result.size == levels.size + 1

  // A strand between two crossings holds if it's over at one and under at the other.
  claim every i in 1..levels.size {
    result[i]
      == (levels[i - 1] == :over and levels[i] == :under
        or levels[i - 1] == :under and levels[i] == :over)
  }

  // The strand at each end has only one crossing, and does as its neighbor does.
  claim if levels.size > 0 {
    result[0] == result[1] and result[levels.size] == result[levels.size - 1]
  }

  // Nothing holds in a thread that could be lifted off the others, or slid from beneath them.
  claim if not (levels.has(:over) and levels.has(:under)) {
    every holds in result { not holds }
  }

  // Nothing sags in a thread that goes over and under by turns.
  claim if alternates(levels) {
    every holds in result { holds }
  }

  if levels.size < 2 { return List.filled(levels.size + 1, false) }
  List.filled_by(levels.size + 1, strand => {
    lower = strand.clamp(1, levels.size - 1)
    levels[lower - 1] != levels[lower]
  })
}

spec fn alternates(levels: [Level]) -> Bool {
  levels.size >= 2 and every i in 1..levels.size { levels[i - 1] != levels[i] }
}

expect holding([]) == [false]
expect holding([:over]) == [false, false]
expect holding([:over, :under]) == [true, true, true]
expect holding([:under, :under, :over, :under]) == [false, false, true, true, true]

test "a strand does as the longer length that it's part of does" {
  (over, under) = (Grip { level: :over, binds: true }, Grip { level: :under, binds: true })
  loose = Grip { level: :under, binds: false }
  expect strands_holding([over, loose, over, loose, under])
    == [false, false, false, true, true, true]
  expect strands_holding([loose, over, loose]) == [false, false, false, false]
}
