// One bobbin's trip down the pillow. It's a pendulum whose thread pays out steadily. It keeps its
// speed when the thread catches a pin, so the shorter swing turns it faster.
import bytes { Bytes }
import ./lace { Lace }
import ./pillow
import ./point { Point }

// A run moves in ticks of this many seconds, so that it plays the same at any frame rate.
pub const tick: F64 = 1.0 / 120.0

// Lengths are in the pillow's units, times are in seconds, and angles are in radians.
const payout = 92.0
const launch_time = 0.8
const gravity = 950.0
const friction = 3.2
const widest_swing = 1.4
const nearly_level = 1.55
const shortest_swing = 26.0
const bobbin_radius = 6.0
const longest_slide = 8.0
const edge_margin = 12.0
const eyelet_reach: F64 = 2.5 * pillow.spacing
const settling_speed = 170.0

// A held key leads the bobbin just outside a pattern's diagonals, so it needn't be tapped on those.
const full_lean = 0.94

// How hard a steady hand pulls for each unit that the bobbin is off its line, and of its speed.
const steady_pull = 60.0
const steady_brake = 12.0

// A lean runs from -1, which is hard left, to 1. A steady hand doesn't swing past its target.
pub type Steering = lean(F64) | toward(Point) | steadily(Point)
pub data Hand { steering: Steering = :lean(0.0), is_lifted: Bool = false }

pub type Stage = swinging | settling | tied

pub type Run { eyelet: Point, speed: F64, seconds: F64, pub readonly stage: Stage }
pub Run is Bytes

pub fn Run.new(eyelet: Point) -> Run { Run { eyelet, speed: 0.0, seconds: 0.0, stage: :swinging } }

// Moves the lace's working thread on by one tick.
pub fn Run.advance(edit self, edit lace: Lace, hand: Hand) {
  claim lace.continues(old lace) and lace.threads.size == old lace.threads.size

  @seconds += tick
  match @stage {
    :swinging => {
      to = @swing(lace, hand.steering)
      lace.lead(Point(to.x, min(to.y, pillow.hem)), hand.is_lifted)
      if lace.working().end.y >= pillow.hem { @stage = :settling }
    }
    :settling => if not settle(edit lace, @eyelet) { @stage = :tied }
    :tied => {}
  }
}

// Returns where the bobbin goes next.
fn Run.swing(edit self, lace: Lace, steering: Steering) -> Point {
  (pivot, end) = (lace.working().pivot(), lace.working().end)
  angle = (end - pivot).angle()
  length = pivot.distance_to(end) + payout * min(@seconds / launch_time, 1.0) * tick

  pull = gravity * (lean(steering, pivot, end, @speed) - angle).sin()
  @speed += (pull - friction * @speed) * tick
  free = angle + @speed * tick / max(length, shortest_swing)
  allowed = clear_of_pins(lace, length, on_the_pillow(lace, length, free))
  if (allowed - free) * @speed < 0.0 { @speed = 0.0 }
  pivot + Point.toward(allowed) * length
}

// Steering tips the pillow, so that the bobbin would come to rest at this angle.
fn lean(steering: Steering, pivot: Point, end: Point, speed: F64) -> F64 {
  angle = (end - pivot).angle()
  match steering {
    :lean(share) => share * full_lean
    :toward(target) =>
      (2.0 * heading(target, pivot, end) - angle).clamp(-widest_swing, widest_swing)
    :steadily(target) => {
      off = (heading(target, pivot, end) - angle) * pivot.distance_to(end)
      angle + ((steady_pull * off - steady_brake * speed) / gravity).clamp(-1.0, 1.0)
    }
  }
}

// The bobbin can't climb to a target that's above it, but it can get beneath one.
fn heading(target: Point, pivot: Point, end: Point) -> F64 {
  (Point(target.x, max(target.y, end.y + 8.0)) - pivot).angle()
}

// Each thread stops a little short of the one before, so that two can't end in the same corner.
fn on_the_pillow(lace: Lace, length: F64, angle: F64) -> F64 {
  (pivot, margin) = (lace.working().pivot(), edge_margin + 3.0 * F64(lace.threads.size))
  left = ((margin - pivot.x) / length).clamp(-1.0, 1.0).asin()
  right = ((pillow.width - margin - pivot.x) / length).clamp(-1.0, 1.0).asin()
  angle.clamp(max(left, -widest_swing), min(right, widest_swing))
}

// A bobbin that runs into a pin slides off it, to the side that it was already on.
fn clear_of_pins(lace: Lace, length: F64, angle: F64) -> F64 {
  (pivot, end) = (lace.working().pivot(), lace.working().end)
  for pin in lace.pegs[..lace.pins.size] {
    room = max(pin.left, pin.right) + bobbin_radius
    offset = pin.at - pivot
    if offset.y <= 0.0 or offset.distance_to(Point.toward(angle) * length) >= room { continue }

    // By the law of cosines, this is how far round from the pin the bobbin just touches it.
    far = offset.length()
    cosine = (far * far + length * length - room * room) / (2.0 * far * length)
    aside = cosine.clamp(-1.0, 1.0).acos().copysign((end - pivot).angle() - offset.angle())

    // A thread only runs downhill, even to clear a pin that's only just below its pivot.
    clear = (offset.angle() + aside).clamp(-nearly_level, nearly_level)

    // It can be well inside when its thread comes off a peg that's close by, and mustn't leap out.
    return clear.clamp(angle - longest_slide / length, angle + longest_slide / length)
  }

  angle
}

// Slides the bobbin along the hem toward its eyelet, to finish the thread neatly. Returns false
// once it's there, or if it's too far off, or if another thread is in the way.
fn settle(edit lace: Lace, eyelet: Point) -> Bool {
  // The player isn't steering, so it mustn't make a crossing for them.
  claim lace.ledger == old lace.ledger

  end = lace.working().end
  gap = eyelet.x - end.x
  if not (0.01 < gap.abs() < eyelet_reach) { return false }

  var trial = copy lace
  trial.lead(end + Point(gap.clamp(-settling_speed * tick, settling_speed * tick), 0.0), false)
  if trial.ledger != lace.ledger or trial.working().knots != lace.working().knots { return false }
  lace = trial
  true
}
