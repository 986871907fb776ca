// How chains of crossings are made, joined and followed.
part of caught

proof fn leads_to_itself(crossings: [Crossing], thread: Int) {
  claim leads(crossings, thread, thread)

  prove Chain { threads: [thread] }.joins(crossings, thread, thread)
}

proof fn leads_on(crossings: [Crossing], from: Int, next: Crossing) {
  require crossings.has(next) and leads(crossings, from, next.above)
  claim leads(crossings, from, next.below)

  prove every chain: Chain {
    if chain.joins(crossings, from, next.above) {
      Chain { threads: chain.threads + [next.below] }.joins(crossings, from, next.below)
    }
  }
}

// If nothing is beneath these threads but each other, no chain leads out of them.
proof fn stays_among(crossings: [Crossing], threads: [Int], from: Int, to: Int) {
  require every each in crossings {
    if threads.has(each.above) { threads.has(each.below) }
  }

  require threads.has(from) and leads(crossings, from, to)
  claim threads.has(to)

  prove every chain: Chain {
    if chain.joins(crossings, from, to) {
      every i in 0..chain.threads.size { threads.has(chain.threads[i]) }
    }
  }
}

// A thread that's caught with another is above at some binding crossing, and below at another.
pub proof fn is_bound_both_ways(crossings: [Crossing], thread: Int, other: Int) {
  require other != thread and are_caught(crossings, thread, other)
  claim any each in crossings { each.above == thread and binds(crossings, each) }
  claim any each in crossings { each.below == thread and binds(crossings, each) }

  prove every chain: Chain {
    if chain.joins(crossings, thread, other) {
      (any each in crossings { each.above == thread and binds(crossings, each) })
    }
  } by {
    rest = Chain { threads: chain.threads[1..] }
    prove rest.joins(crossings, chain.threads[1], other)
    leads_through(crossings, chain.threads[1], other, thread)
    leads_to_itself(crossings, thread)
    prove every each in crossings {
      if each.above == thread { leads(crossings, thread, each.below) }
    } by {
      leads_on(crossings, thread, each)
    }
  }

  prove every chain: Chain {
    if chain.joins(crossings, other, thread) {
      (any each in crossings { each.below == thread and binds(crossings, each) })
    }
  } by {
    last = chain.threads[chain.threads.size - 2]
    rest = Chain { threads: chain.threads[..chain.threads.size - 1] }
    prove rest.joins(crossings, other, last)
    leads_through(crossings, thread, other, last)
    leads_to_itself(crossings, last)
    prove every each in crossings {
      if each.above == last { leads(crossings, last, each.below) }
    } by {
      leads_on(crossings, last, each)
    }
  }
}

proof fn leads_through(crossings: [Crossing], from: Int, middle: Int, to: Int) {
  require leads(crossings, from, middle) and leads(crossings, middle, to)
  claim leads(crossings, from, to)

  prove every first: Chain {
    every second: Chain {
      if first.joins(crossings, from, middle) and second.joins(crossings, middle, to) {
        Chain { threads: first.threads + second.threads[1..] }.joins(crossings, from, to)
      }
    }
  }
}

// One more thread joins a single piece if it's caught with any thread of it.
proof fn stay_all_caught(crossings: [Crossing], thread: Int) {
  require thread >= 0
  claim are_all_caught(crossings, thread + 1)
    == (are_all_caught(crossings, thread)
      and (thread == 0 or not is_first_of_its_piece(crossings, thread)))

  leads_to_itself(crossings, thread)
  prove every middle in 0..thread {
    every other in 0..thread {
      if are_caught(crossings, thread, middle) and are_caught(crossings, middle, other) {
        are_caught(crossings, thread, other)
      }
    }
  } by {
    leads_through(crossings, thread, middle, other)
  }
}
