// Cuts the threads into strands at their recorded crossings, and asks the third rule which hold.
import ./caught { are_caught }
import ./course
import ./grip
import ./lace { Lace, Placed }
import ./ledger { Level }
import ./pattern { Pattern }
import ./point { Point }

// `upper` and `lower` say how the thread lies at each end. They're none at the top and at the hem.
pub data Strand { thread: Int, points: List<Point>, upper: Level?, lower: Level?, holds: Bool }

pub fn Strand.top(self) -> Point { @points[0] }
pub fn Strand.bottom(self) -> Point { @points[@points.size - 1] }

// A picture may bend the strands, but can't lose one, or change which hold or which is above.
pub spec fn are_only_bent(bent: [Strand], woven: [Strand]) -> Bool {
  bent.size == woven.size and every i, strand in bent {
    identical(Strand { ..strand, points: woven[i].points }, woven[i])
  }
}

// Each thread's strands in turn, from the top down.
pub fn of(lace: Lace) -> List<Strand> {
  claim are_decided_by(result, lace.threads.size, lace.placed())

  // A thread has a strand that holds if, and only if, it's caught together with another.
  claim every thread in 0..lace.threads.size {
    result.any(strand => strand.thread == thread and strand.holds) == any other: Int {
      other != thread and are_caught(lace.ledger.crossings, thread, other)
    }
  }

  cut_all(lace.threads.map(thread => thread.course()), lace.placed())
}

// The strands of a pattern that's worked without a fault.
pub fn planned(pattern: Pattern) -> List<Strand> {
  cut_all(pattern.routes.map(route => route.course()), pattern.requests)
}

fn cut_all(lines: [List<Point>], crossings: [Placed]) -> List<Strand> {
  claim are_decided_by(result, lines.size, crossings)

  var strands = List<Strand>()
  for thread, line in lines {
    invariant are_decided_by(strands, thread, crossings)

    own = crossings.filter(each => each.crossing.level_of(thread) is not none)
    strands.append(cut(thread, line, own))
  }

  strands
}

fn cut(thread: Int, line: [Point], crossings: [Placed]) -> List<Strand> {
  // A strand holds by the same two levels that it's drawn at.
  claim every strand in result {
    if strand.upper is some(upper) and strand.lower is some(lower) {
      strand.holds == (upper != lower)
    }
  }

  claim if crossings.all(each => is_on(each, thread)) { are_cut_at(result, thread, crossings) }
  claim hold_by_their_ends(result)
  claim every strand in result { strand.thread == thread }

  levels = crossings.filter_map(each => each.crossing.level_of(thread))
  heights = [line[0].y] + crossings.map(each => each.at.y) + [line[line.size - 1].y]
  holding = grip.holding(levels)
  List.filled_by(holding.size, i => Strand {
    thread,
    points: course.between(line, heights[i], heights[i + 1]),
    upper: levels.get(i - 1),
    lower: levels.get(i),
    holds: holding[i],
  })
}

// The third rule, from the crossings to the verdict on each strand of each thread.
spec fn are_decided_by(strands: [Strand], threads: Int, crossings: [Placed]) -> Bool {
  strands.all(strand => 0 <= strand.thread < threads) and every thread in 0..threads {
    own = strands.filter(strand => strand.thread == thread)
    are_cut_at(own, thread, crossings.filter(each => is_on(each, thread)))
      and hold_by_their_ends(own)
  }
}

spec fn is_on(placed: Placed, thread: Int) -> Bool {
  placed.crossing.above == thread or placed.crossing.below == thread
}

// At each of a thread's crossings one strand ends and the next begins, at the recorded level.
spec fn are_cut_at(strands: [Strand], thread: Int, crossings: [Placed]) -> Bool {
  strands.size == crossings.size + 1
    and strands[0].upper is none
    and strands[crossings.size].lower is none
    and every i, each in crossings {
      level: Level = if each.crossing.above == thread { :over } else { :under }
      strands[i].lower == level
        and strands[i + 1].upper == level
        and identical(strands[i].points.last()?.y, some(each.at.y))
        and identical(strands[i + 1].points.first()?.y, some(each.at.y))
    }
}

// A thread's first and last strands do as their neighbors do.
spec fn hold_by_their_ends(strands: [Strand]) -> Bool {
  every i, strand in strands {
    strand.holds == (strands.size >= 3 and is_over_and_under(strands[i.clamp(1, strands.size - 2)]))
  }
}

spec fn is_over_and_under(strand: Strand) -> Bool {
  (strand.upper == :over and strand.lower == :under)
    or (strand.upper == :under and strand.lower == :over)
}
