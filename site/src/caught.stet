// Which threads are caught together. Those that only lie on one another can be lifted apart,
// however often they cross.
import ./ledger { Crossing }

// Two threads are caught together if a chain of crossings leads from one to the other, and another
// leads back. A thread counts as caught with itself.
pub spec fn are_caught(crossings: [Crossing], one: Int, other: Int) -> Bool {
  leads(crossings, one, other) and leads(crossings, other, one)
}

spec fn leads(crossings: [Crossing], from: Int, to: Int) -> Bool {
  any chain: Chain { chain.joins(crossings, from, to) }
}

spec data Chain { threads: [Int] }

// Each thread of a chain is above the next, at some crossing.
spec fn Chain.joins(self, crossings: [Crossing], from: Int, to: Int) -> Bool {
  @threads.first() == from and @threads.last() == to and every i in 1..@threads.size {
    any crossing in crossings { crossing.above == @threads[i - 1] and crossing.below == @threads[i] }
  }
}
