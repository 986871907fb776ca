// What the page tells the player to do next, by the labels, the glow, the arrow and Twist's hint.
import ./course
import ./lace { Lace, Placed }
import ./pattern { Gate, Pattern }
import ./pillow
import ./point { Point }
import ./tally { Tally }

pub data Ahead {
  // The crossings that this run can still make, from the top down. Each has a label.
  requests: List<Placed> = [],
  next_request: Placed? = none,
  next_gate: Gate? = none,
}

pub fn Ahead.of(pattern: Pattern, lace: Lace) -> Ahead {
  // No label goes while a crossing at the bobbin would be near enough to answer it.
  claim every request in Tally.of(
    pattern.requests_for(lace.threads.size - 1),
    lace.placed(),
  ).unmade {
    if tally.is_in_reach(lace.working().end, request) {
      any each in result.requests { identical(each, request) }
    }
  }

  (made, end) = (lace.placed(), lace.working().end)
  unmade = Tally.of(pattern.requests_for(lace.threads.size - 1), made).unmade
  requests = unmade.filter(each => each.at.y > end.y or tally.is_in_reach(end, each))
  due = requests.filter(each => tally.is_in_turn(each, pattern.requests, made))
  Ahead { requests, next_request: first_to_cross(due, lace), next_gate: pattern.next_gate(lace) }
}

// That's the highest, unless the bobbin is in reach of several. It's then the one on the nearest
// thread.
fn first_to_cross(due: [Placed], lace: Lace) -> Placed? {
  near = due.filter(each => tally.is_in_reach(lace.working().end, each))
  near.min_by(each => gap_to(lace, each.crossing.earlier())) else due.first()
}

// How far the bobbin is from a laid thread, along its own row.
fn gap_to(lace: Lace, laid: Int) -> F64 {
  end = lace.working().end
  (course.x_at(lace.threads[laid].course(), end.y) - end.x).abs()
}

// The stretch of a laid thread to aim for, and its middle.
pub data Aim { stretch: List<Point>, middle: Point }

// The stretch is round the crossing, unless a pin is in the way. Then it's moved along the thread.
pub fn aim(pattern: Pattern, lace: Lace, request: Placed) -> Aim {
  (laid, reach) = (request.crossing.earlier(), 0.8 * pillow.spacing)
  var y = request.at.y
  for gate in pattern.routes[laid].gates() {
    if (y - gate.pin.y).abs() < reach { y = gate.pin.y + reach.copysign(y - gate.pin.y) }
  }

  line = lace.threads[laid].course()
  Aim {
    stretch: course.between(line, y - reach, y + reach),
    middle: Point(course.x_at(line, y), y),
  }
}
