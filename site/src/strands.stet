// Cuts the threads into strands at their recorded crossings, and asks the third rule which hold.
import ./course
import ./grip
import ./lace { Lace, Placed }
import ./ledger { Level }
import ./pattern { Pattern }
import ./point { Point }

// `upper` and `lower` say how the thread lies at each end. They're none at the top and at the hem.
pub data Strand { thread: Int, points: List<Point>, upper: Level?, lower: Level?, holds: Bool }

pub fn Strand.top(self) -> Point { @points[0] }
pub fn Strand.bottom(self) -> Point { @points[@points.size - 1] }

// Each thread's strands in turn, from the top down.
pub fn of(lace: Lace) -> List<Strand> {
  cut_all(lace.threads.map(thread => thread.course()), lace.placed())
}

// The strands of a pattern that's worked without a fault.
pub fn planned(pattern: Pattern) -> List<Strand> {
  cut_all(pattern.routes.map(route => route.course()), pattern.requests)
}

fn cut_all(lines: [List<Point>], crossings: [Placed]) -> List<Strand> {
  var strands = List<Strand>()
  for thread, line in lines {
    own = crossings.filter(each => each.crossing.level_of(thread) is not none)
    strands.append(cut(thread, line, own))
  }

  strands
}

fn cut(thread: Int, line: [Point], crossings: [Placed]) -> List<Strand> {
  // A strand holds by the same two levels that it's drawn at.
  claim every strand in result {
    if strand.upper is some(upper) and strand.lower is some(lower) {
      strand.holds == (upper != lower)
    }
  }

  levels = crossings.filter_map(each => each.crossing.level_of(thread))
  heights = [line[0].y] + crossings.map(each => each.at.y) + [line[line.size - 1].y]
  holding = grip.holding(levels)
  List.filled_by(holding.size, i => Strand {
    thread,
    points: course.between(line, heights[i], heights[i + 1]),
    upper: levels.get(i - 1),
    lower: levels.get(i),
    holds: holding[i],
  })
}
