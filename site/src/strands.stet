// Cuts the threads into strands at their recorded crossings, and asks the third rule which hold.
import ./caught { are_all_caught, are_caught, binds }
import ./course
import ./grip { Grip }
import ./lace { Lace, Placed }
import ./ledger { Crossing, Level }
import ./pattern { Pattern }
import ./point { Point }

part proofs/strands

// `upper` and `lower` say how the thread lies at each end. They're none at the top and at the hem.
pub data Strand { thread: Int, points: List<Point>, upper: Level?, lower: Level?, holds: Bool }

pub fn Strand.top(self) -> Point { @points[0] }
pub fn Strand.bottom(self) -> Point { @points[@points.size - 1] }

// A picture may bend the strands, but can't lose one, or change which hold or which is above.
pub spec fn are_only_bent(bent: [Strand], woven: [Strand]) -> Bool {
  bent.size == woven.size and every i, strand in bent {
    identical(Strand { ..strand, points: woven[i].points }, woven[i])
  }
}

// Each thread's strands in turn, from the top down.
pub fn of(lace: Lace) -> List<Strand> {
  claim are_decided_by(result, lace.threads.size, lace.placed(), lace.ledger.crossings)

  // A thread has a strand that holds if, and only if, it's caught together with another.
  claim every thread in 0..lace.threads.size {
    result.any(strand => strand.thread == thread and strand.holds) == any other: Int {
      other != thread and are_caught(lace.ledger.crossings, thread, other)
    }
  } by {
    holds_if_caught(result, lace.threads.size, lace.placed(), lace.ledger.crossings, thread)
  }

  // If all the threads are caught together, each strand holds or sags by its own two ends.
  claim every thread in 0..lace.threads.size {
    if are_all_caught(lace.ledger.crossings, lace.threads.size) {
      hold_by_their_ends(result.filter(strand => strand.thread == thread))
    }
  } by {
    all_binding(result, lace.threads.size, lace.placed(), lace.ledger.crossings, thread)
  }

  cut_all(lace.threads.map(thread => thread.course()), lace.placed(), lace.ledger.crossings)
}

// The strands of a pattern that's worked without a fault.
pub fn planned(pattern: Pattern) -> List<Strand> {
  cut_all(pattern.routes.map(route => route.course()), pattern.requests, pattern.crossings())
}

fn cut_all(lines: [List<Point>], crossings: [Placed], recorded: [Crossing]) -> List<Strand> {
  claim are_decided_by(result, lines.size, crossings, recorded)

  var strands = List<Strand>()
  for thread, line in lines {
    invariant are_decided_by(strands, thread, crossings, recorded)

    own = crossings.filter(each => each.crossing.level_of(thread) is not none)
    strands.append(cut(thread, line, own, recorded))
  }

  strands
}

fn cut(thread: Int, line: [Point], crossings: [Placed], recorded: [Crossing]) -> List<Strand> {
  proved require crossings.all(each => is_on(each, thread))

  // A strand between two binding crossings holds by the same two levels that it's drawn at.
  claim every i in 1..crossings.size {
    if binds(recorded, crossings[i - 1].crossing) and binds(recorded, crossings[i].crossing) {
      result[i].holds == is_over_and_under(result[i])
    }
  }

  claim are_cut_at(result, thread, crossings)
  claim hold_by_their_binding(result, thread, crossings, recorded)
  claim every strand in result { strand.thread == thread }

  piece = caught.piece_of(recorded, thread)
  grips = crossings.map(each => Grip {
    level: each.crossing.level_of(thread) else panic("the crossing is on this thread"),
    binds: piece.has(each.crossing.above) and piece.has(each.crossing.below),
  })

  heights = [line[0].y] + crossings.map(each => each.at.y) + [line[line.size - 1].y]
  holding = grip.strands_holding(grips)
  prove grips == grips_of(thread, crossings, recorded)
  prove every i in 1..grips.size {
    if grips[i - 1].binds and grips[i].binds {
      holding[i] == (grips[i - 1].level != grips[i].level)
    }
  } by {
    grip.between_binding(holding, grips, i)
  }

  List.filled_by(holding.size, i => Strand {
    thread,
    points: course.between(line, heights[i], heights[i + 1]),
    upper: grips.get(i - 1)?.level,
    lower: grips.get(i)?.level,
    holds: holding[i],
  })
}

// The third rule, from the crossings to the verdict on each strand of each thread.
spec fn are_decided_by(
  strands: [Strand],
  threads: Int,
  crossings: [Placed],
  recorded: [Crossing],
) -> Bool {
  strands.all(strand => 0 <= strand.thread < threads) and every thread in 0..threads {
    own = strands.filter(strand => strand.thread == thread)
    on_it = crossings.filter(each => is_on(each, thread))
    are_cut_at(own, thread, on_it) and hold_by_their_binding(own, thread, on_it, recorded)
  }
}

spec fn is_on(placed: Placed, thread: Int) -> Bool {
  placed.crossing.above == thread or placed.crossing.below == thread
}

// At each of a thread's crossings one strand ends and the next begins, at the recorded level.
spec fn are_cut_at(strands: [Strand], thread: Int, crossings: [Placed]) -> Bool {
  strands.size == crossings.size + 1
    and strands[0].upper is none
    and strands[crossings.size].lower is none
    and every i, each in crossings {
      level: Level = if each.crossing.above == thread { :over } else { :under }
      strands[i].lower == level
        and strands[i + 1].upper == level
        and identical(strands[i].points.last()?.y, some(each.at.y))
        and identical(strands[i + 1].points.first()?.y, some(each.at.y))
    }
}

spec fn hold_by_their_binding(
  strands: [Strand],
  thread: Int,
  crossings: [Placed],
  recorded: [Crossing],
) -> Bool {
  grip.follow_the_rule(strands.map(strand => strand.holds), grips_of(thread, crossings, recorded))
}

spec fn grips_of(thread: Int, crossings: [Placed], recorded: [Crossing]) -> [Grip] {
  crossings.map(each => Grip {
    level: if each.crossing.above == thread { :over } else { :under },
    binds: binds(recorded, each.crossing),
  })
}

// A thread's first and last strands do as their neighbors do.
spec fn hold_by_their_ends(strands: [Strand]) -> Bool {
  every i, strand in strands {
    strand.holds == (strands.size >= 3 and is_over_and_under(strands[i.clamp(1, strands.size - 2)]))
  }
}

spec fn is_over_and_under(strand: Strand) -> Bool {
  (strand.upper == :over and strand.lower == :under)
    or (strand.upper == :under and strand.lower == :over)
}
