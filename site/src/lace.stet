// A piece of lace: its pins, its threads, and the ledger of their crossings. Only the newest thread
// moves, and it's never allowed to slide off a thread that it has crossed. So the nth place where
// two threads meet is always the nth crossing that's recorded between them.
import bytes { Bytes }
import ./course
import ./ledger { Crossing, Ledger }
import ./pillow
import ./point { Point }
import ./thread { Peg, Thread }
import ./winding { Side, Wrap }

const thread_width = 3.0
const first_length = 28.0
const knot_radius = 0.1

pub type Lace {
  pub readonly pins: List<Point>,
  pub readonly threads: List<Thread>,
  pub readonly ledger: Ledger,

  // What the newest thread can catch on: the pins, and then the other threads' knots.
  pub readonly pegs: List<Peg>,
}
  claim every crossing in @ledger.crossings {
    0 <= crossing.earlier() and crossing.later() < @threads.size
  }
  claim if @threads.last() is some(newest) { newest.lies_against(@pegs) }
  claim every method { @continues(old self) }

pub Lace is Bytes

// This is what may become of a lace. Its crossings are only added to, no thread is lost, and none
// moves but the newest, which keeps its history and its knots.
pub spec fn Lace.continues(self, earlier: Lace) -> Bool {
  @ledger.crossings.starts_with(earlier.ledger.crossings)
    and identical(@pins, earlier.pins)
    and @threads.size >= earlier.threads.size
    and every i, thread in earlier.threads {
      if i == earlier.threads.size - 1 {
        @threads[i].continues(thread)
      } else {
        identical(@threads[i], thread)
      }
    }
}

pub fn Lace.new(take pins: List<Point>) -> Lace {
  Lace { pins, threads: [], ledger: Ledger(), pegs: [] }
}

// Hangs a new thread from `start`, and leaves the one before where it lies.
pub fn Lace.hang(edit self, start: Point) {
  claim @threads.size == old @threads.size + 1 and (old @threads).is_prefix_of(@threads)
  claim @ledger == old @ledger

  end = start + Point(0.0, @room_below(start))
  pins = List.filled_by(@pins.size, i => @peg(i, @pins[i], pillow.pin_radius, thread_width))
  knots = @threads.flat_map(thread => thread.knots)
  @pegs =
    pins + List.filled_by(knots.size, i => @peg(pins.size + i, knots[i], knot_radius, knot_radius))
  @threads.push(Thread(start, end))
}

// A laid thread may pass just below another's start. That bobbin then hangs half way to it, since
// it would otherwise lie across it with no crossing recorded.
fn Lace.room_below(self, start: Point) -> F64 {
  drop = [start, start + Point(0.0, first_length)]
  met = @threads.flat_map(thread => course.meetings(drop, thread.course()))
  met.map(at => (at.y - start.y) / 2.0).min() else first_length
}

// Each thread that's round a peg makes it thicker, so that the next lies outside it.
fn Lace.peg(self, index: Int, at: Point, radius: F64, layer: F64) -> Peg {
  Peg {
    at,
    left: radius + layer * @layers(index, :left),
    right: radius + layer * @layers(index, :right),
  }
}

fn Lace.layers(self, peg: Int, side: Side) -> F64 {
  F64(@threads.count(thread => thread.winding.wraps.has(Wrap { peg, side })))
}

pub fn Lace.working(self) -> read Thread {
  require not @threads.is_empty()

  @threads[@threads.size - 1]
}

// Moves the bobbin a short way, and records any thread that it passes. Turning back over a thread
// would undo a crossing, so the working thread knots there instead, and crosses it a second time.
pub fn Lace.lead(edit self, to: Point, is_lifted: Bool) {
  require not @threads.is_empty()
  claim @threads.size == old @threads.size
  claim every i in 0..@threads.size - 1 { identical(@threads[i], old @threads[i]) }
  claim every i in old @ledger.crossings.size..@ledger.crossings.size {
    @ledger.crossings[i].level_of(@threads.size - 1) == if is_lifted { :over } else { :under }
  }

  // Each place where it now meets a laid thread has a crossing, and none is added beyond those.
  claim every laid in 0..@threads.size - 1 { @has_recorded(laid, old @ledger) }

  newest = @threads.size - 1
  var pulled = copy @threads[newest]
  pulled.pull(to, @pegs)
  if @undoes_a_crossing(pulled) {
    edit knotted = @threads[newest]
    knotted.knot(downhill(to - knotted.end))

    // The step away from a knot may catch a peg, as any other may.
    knotted.pull(copy knotted.end, @pegs)
  } else {
    @threads[newest] = pulled
  }

  for laid in 0..newest {
    invariant every done in 0..laid { @has_recorded(done, old @ledger) }
    invariant every rest in laid..newest {
      @ledger.count(newest, rest) == (old @ledger).count(newest, rest)
    }

    spec before = @ledger
    for made in 0..@unrecorded(@threads[newest], laid) {
      invariant every other in 0..newest {
        @ledger.count(newest, other)
          == before.count(newest, other) + if other == laid { made } else { 0 }
      }

      @ledger.record(newest, laid, is_lifted)
    }

    prove @has_recorded(laid, old @ledger)
  }
}

spec fn Lace.has_recorded(self, laid: Int, before: Ledger) -> Bool {
  require 0 <= laid < @threads.size - 1

  newest = @threads.size - 1
  (one, other) = (@threads[newest].course(), @threads[laid].course())
  if one.is_empty() or other.is_empty() { return false }
  @ledger.count(newest, laid) == max(course.meetings(one, other).size, before.count(newest, laid))
}

fn Lace.undoes_a_crossing(self, working: Thread) -> Bool {
  any laid in 0..@threads.size - 1 { @unrecorded(working, laid) < 0 }
}

// How many more times the working thread meets a laid one than the ledger says.
fn Lace.unrecorded(self, working: Thread, laid: Int) -> Int {
  met: Int = course.meetings(working.course(), @threads[laid].course()).size
  met - @ledger.between(@threads.size - 1, laid).size
}

// A swinging bobbin may be rising, but a thread has to leave its knot downhill.
fn downhill(step: Point) -> Point { Point(step.x, max(step.y, 0.1 + step.x.abs() / 3.0)) }

pub data Placed { at: Point, crossing: Crossing }

// Every recorded crossing, with the place where it now lies, from the top down.
pub fn Lace.placed(self) -> List<Placed> {
  // None is lost, repeated, made up or turned over.
  claim is_permutation(result.map(each => each.crossing), @ledger.crossings)

  // Nor do two change places.
  claim every later in 0..@threads.size {
    every earlier in 0..later { @are_in_place(result, later, earlier) }
  }

  claim every i in 1..result.size { not (result[i].at.y < result[i - 1].at.y) }

  var placed = List<Placed>()
  for later, thread in @threads {
    for earlier in 0..later {
      invariant @is_placed_up_to(placed, later, earlier)
      invariant every l in 0..later {
        every e in 0..l { @are_in_place(placed, l, e) }
      }

      invariant every e in 0..earlier { @are_in_place(placed, later, e) }

      places = course.meetings(thread.course(), @threads[earlier].course())
      placed.append(pair_off(@ledger.between(later, earlier), places))
    }
  }

  placed.sorted_by(each => each.at.y)
}

fn pair_off(crossings: [Crossing], places: [Point]) -> List<Placed> {
  claim result.map(each => each.crossing) == crossings
  claim every n, each in result { identical(places.get(n), some(each.at)) }

  List.filled_by(crossings.size, n => Placed { at: places[n], crossing: crossings[n] })
}

// The nth crossing that's recorded between two threads lies at the nth place where they meet.
spec fn Lace.are_in_place(self, placed: [Placed], later: Int, earlier: Int) -> Bool {
  require 0 <= earlier < later < @threads.size

  (one, other) = (@threads[later].course(), @threads[earlier].course())
  if one.is_empty() or other.is_empty() { return false }
  places = course.meetings(one, other)
  every n, crossing in @ledger.between(later, earlier) {
    any each in placed {
      each.crossing == crossing and identical(places.get(n), some(each.at))
    }
  }
}

spec fn Lace.is_placed_up_to(self, placed: [Placed], later: Int, earlier: Int) -> Bool {
  every crossing: Crossing {
    is_done =
      crossing.later() < later or (crossing.later() == later and crossing.earlier() < earlier)
    placed.map(each => each.crossing).count_of(crossing)
      == if is_done { @ledger.crossings.count_of(crossing) } else { 0 }
  }
}
