// A taut thread, which catches on pegs and comes free of them as its end is moved.
import ./course
import ./point { Point }
import ./winding { Side, Winding, Wrap }

// Something that a thread can catch on, and how far it sticks out to each side.
pub data Peg { at: Point, left: F64, right: F64 }

// Where a thread lies when it's pulled against this side of the peg.
pub fn Peg.edge(self, side: Side) -> Point {
  match side {
    :left => Point(@at.x - @left, @at.y)
    :right => Point(@at.x + @right, @at.y)
  }
}

// `corners` has the thread's start, and then a point for each wrap and each knot.
pub type Thread {
  corners: List<Point>,
  pub readonly end: Point,
  pub readonly knots: List<Point>,
  pub readonly winding: Winding,
}
  claim @corners.size == 1 + @winding.wraps.size + @knots.size

pub fn Thread.new(start: Point, end: Point) -> Thread {
  Thread { corners: [start], end, knots: [], winding: Winding() }
}

pub fn Thread.course(self) -> List<Point> { @corners + [@end] }

// The point that the end swings from.
pub fn Thread.pivot(self) -> Point { @corners[@corners.size - 1] }

// Moves the end a short way, to a point that's below the pivot.
pub fn Thread.pull(edit self, to: Point, pegs: [Peg]) {
  trail = @course() + [to]
  @end = to

  while @winding.loosest() is some(wrap) {
    // The same move may catch a lower peg, which then keeps the thread against this one.
    next = @next_catch(trail, pegs).map(lower => pegs[lower.peg].edge(lower.side)) else to
    if pressure(@corners[@corners.size - 2], next, pegs[wrap.peg], wrap.side) > 0.0 { break }
    @winding.unwrap()
    _ = @corners.pop()
  }

  while @next_catch(trail, pegs) is some(wrap) {
    @winding.wrap(wrap)
    @corners.push(pegs[wrap.peg].edge(wrap.side))
  }
}

// Fixes the thread for good where its end is now, and leads it on by `step`.
pub fn Thread.knot(edit self, step: Point) {
  @winding.lock()
  @corners.push(@end)
  @knots.push(@end)
  @end += step
}

// The peg that's most in the way of the free length. A thread can't pass through a peg, so it has
// to stay on the side that `trail` was on.
fn Thread.next_catch(self, trail: [Point], pegs: [Peg]) -> Wrap? {
  var caught: Wrap? = none, hardest = 0.0
  for index, peg in pegs {
    if not (@pivot().y < peg.at.y < @end.y) { continue }
    side: Side = if course.x_at(trail, peg.at.y) < peg.at.x { :left } else { :right }
    force = pressure(@pivot(), @end, peg, side)
    if force > hardest {
      caught = Wrap { peg: index, side }
      hardest = force
    }
  }

  caught
}

// The angle by which a peg turns a thread aside from the straight line between two points. It's
// negative if that line is clear of the peg.
fn pressure(from: Point, to: Point, peg: Peg, side: Side) -> F64 {
  side.sign * ((peg.edge(side) - from).angle() - (to - from).angle())
}
