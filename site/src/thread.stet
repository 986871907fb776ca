// A taut thread, which catches on pegs and comes free of them as its end is moved.
import bytes { Bytes }
import ./course
import ./point { Point }
import ./winding { Side, Winding, Wrap }

// Something that a thread can catch on, and how far it sticks out to each side.
pub data Peg { at: Point, left: F64, right: F64 }

// Where a thread lies when it's pulled against this side of the peg.
pub fn Peg.edge(self, side: Side) -> Point {
  match side {
    :left => Point(@at.x - @left, @at.y)
    :right => Point(@at.x + @right, @at.y)
  }
}

fn Peg.side_of(self, line: [Point]) -> Side {
  if course.x_at(line, @at.y) < @at.x { :left } else { :right }
}

// `corners` has the thread's start, and then a point for each wrap and each knot.
pub type Thread {
  corners: List<Point>,
  pub readonly end: Point,
  pub readonly knots: List<Point>,
  pub readonly winding: Winding,
}
  claim @corners.size == 1 + @winding.wraps.size + @knots.size
  // The fixed part runs down to the newest knot and no further, and has all the others in it.
  claim if @knots.is_empty() { @fixed().size == 1 }
  claim if @knots.size > 0 {
    @fixed()[@fixed().size - 1].is_exactly(@knots[@knots.size - 1])
  }
  claim every knot in @knots {
    any corner in @fixed() { corner.is_exactly(knot) }
  }
  claim every method { @continues(old self) }

pub Thread is Bytes

// The corners from the thread's start down to its newest knot.
spec fn Thread.fixed(self) -> [Point] { @corners[..1 + @winding.locked + @knots.size] }

// This is what may become of a thread. Its history of turns is only added to, so the first rule
// holds over its whole life. No knot comes undone, and nothing above a knot moves or unwraps.
pub spec fn Thread.continues(self, earlier: Thread) -> Bool {
  earlier.winding.turns.is_prefix_of(@winding.turns)
    and earlier.knots.is_prefix_of(@knots)
    and earlier.fixed().is_prefix_of(@fixed())
    and earlier.winding.wraps[..earlier.winding.locked].is_prefix_of(
      @winding.wraps[..@winding.locked]
    )
}

// Below its newest knot, the thread bends at just the pegs that its winding lists, in that order.
pub spec fn Thread.lies_against(self, pegs: [Peg]) -> Bool {
  every i in @winding.locked..@winding.wraps.size {
    pegs.get(@winding.wraps[i].peg) is some(peg)
      and @corners[1 + @knots.size + i].is_exactly(peg.edge(@winding.wraps[i].side))
  }
}

pub fn Thread.new(start: Point, end: Point) -> Thread {
  claim identical(result.course(), [start, end]) and result.winding.turns.is_empty()

  Thread { corners: [start], end, knots: [], winding: Winding() }
}

pub fn Thread.course(self) -> List<Point> {
  claim identical(result, @corners + [@end])

  @corners + [@end]
}

// The point that the end swings from.
pub fn Thread.pivot(self) -> Point { @corners[@corners.size - 1] }

// Moves the end a short way, to a point that's below the pivot.
pub fn Thread.pull(edit self, to: Point, pegs: [Peg]) {
  claim if (old self).lies_against(pegs) { @lies_against(pegs) }
  claim to.y < old @end.y or identical(@end, to)
  claim identical(@knots, old @knots)

  end = @reach(to, pegs)
  trail = @course() + [end]
  @end = end

  while @winding.loosest() is some(wrap) {
    // The same move may catch a lower peg, which then keeps the thread against this one.
    next = @next_catch(trail, pegs).map(lower => pegs[lower.peg].edge(lower.side)) else end
    if pressure(@corners[@corners.size - 2], next, pegs[wrap.peg], wrap.side) > 0.0 { break }
    @winding.unwrap()
    _ = @corners.pop()
  }

  while @next_catch(trail, pegs) is some(wrap) {
    @winding.wrap(wrap)
    @corners.push(pegs[wrap.peg].edge(wrap.side))
  }
}

// How far the end gets on its way to a point. A thread only runs downhill, so one that's hooked
// beneath a peg holds its end just below that.
fn Thread.reach(self, to: Point, pegs: [Peg]) -> Point {
  var reached = to
  for peg in pegs {
    if reached.y <= peg.at.y < @end.y and peg.side_of(@course()) != peg.side_of([to, @end]) {
      y = min(peg.at.y + 0.01, @end.y)
      reached = Point(course.x_at([to, @end], y), y)
    }
  }

  reached
}

// Fixes the thread for good where its end is now, and leads it on by `step`.
pub fn Thread.knot(edit self, step: Point) {
  claim identical(@fixed(), old @corners + [old @end])
  claim @winding.turns == old @winding.turns

  @winding.lock()
  @corners.push(@end)
  @knots.push(@end)
  @end += step
}

// The peg that's most in the way of the free length. A thread can't pass through a peg, so it has
// to stay on the side that `trail` was on.
fn Thread.next_catch(self, trail: [Point], pegs: [Peg]) -> Wrap? {
  var caught: Wrap? = none, hardest = 0.0
  for index, peg in pegs {
    if not (@pivot().y < peg.at.y < @end.y) { continue }
    side = peg.side_of(trail)
    force = pressure(@pivot(), @end, peg, side)
    if force > hardest {
      caught = Wrap { peg: index, side }
      hardest = force
    }
  }

  caught
}

// The angle by which a peg turns a thread aside from the straight line between two points. It's
// negative if that line is clear of the peg.
fn pressure(from: Point, to: Point, peg: Peg, side: Side) -> F64 {
  side.sign * ((peg.edge(side) - from).angle() - (to - from).angle())
}
