// What a pattern wants next of the working thread, and a hand that does just that.
import ./course
import ./lace { Lace, Placed }
import ./pattern { Gate, Pattern }
import ./pillow
import ./point { Point }
import ./run { Hand }
import ./tally { Tally }

// A bobbin that passes this far from a pin is comfortably clear of it.
pub const berth = 28.0

// At this distance it only just misses the pin.
const tight_berth = 16.0

// A gate stays open until the thread is long enough to catch its pin.
pub fn next_gate(pattern: Pattern, lace: Lace) -> Gate? {
  gates = pattern.routes[lace.threads.size - 1].gates()
  (pivot, end) = (lace.working().pivot(), lace.working().end)
  gates.first_where(
    gate => gate.pin.y > pivot.y and pivot.distance_to(gate.pin) > pivot.distance_to(end)
  )
}

// The crossings that this run can still make, from the top down. One is given up when the bobbin is
// too far below it to answer it.
pub fn upcoming(pattern: Pattern, lace: Lace) -> List<Placed> {
  // No label goes while a crossing at the bobbin would be near enough to answer it.
  claim every request in unmade(pattern, lace) {
    if tally.is_in_reach(lace.working().end, request) {
      any each in result { identical(each, request) }
    }
  }

  end = lace.working().end
  unmade(pattern, lace).filter(request => request.at.y > end.y or tally.is_in_reach(end, request))
}

fn unmade(pattern: Pattern, lace: Lace) -> List<Placed> {
  Tally.of(pattern.requests_for(lace.threads.size - 1), lace.placed()).unmade
}

// The one that the page tells the player to make now. That's the highest, unless the bobbin is in
// reach of several. It's then the one on the nearest thread, since that's the first to be crossed.
pub fn next_request(pattern: Pattern, lace: Lace) -> Placed? {
  due = upcoming(pattern, lace)
    .filter(each => tally.is_in_turn(each, pattern.requests, lace.ledger))
  near = due.filter(each => tally.is_in_reach(lace.working().end, each))
  near.min_by(each => gap_to(lace, each.crossing.earlier())) else due.first()
}

// How far the bobbin is from a laid thread, along its own row.
fn gap_to(lace: Lace, laid: Int) -> F64 {
  end = lace.working().end
  (course.x_at(lace.threads[laid].course(), end.y) - end.x).abs()
}

// The stretch of a laid thread to aim for, and its middle.
pub data Aim { stretch: List<Point>, middle: Point }

// The stretch is round the crossing, unless a pin is in the way. Then it's moved along the thread.
pub fn aim(pattern: Pattern, lace: Lace, request: Placed) -> Aim {
  (laid, reach) = (request.crossing.earlier(), 0.8 * pillow.spacing)
  var y = request.at.y
  for gate in pattern.routes[laid].gates() {
    if (y - gate.pin.y).abs() < reach { y = gate.pin.y + reach.copysign(y - gate.pin.y) }
  }

  line = lace.threads[laid].course()
  Aim {
    stretch: course.between(line, y - reach, y + reach),
    middle: Point(course.x_at(line, y), y),
  }
}

// This hand is the one that's rehearsed, so a change to it could refuse a pattern that's been kept.
// That's why it doesn't go by the labels, but gives up a crossing one row below its mark.
pub fn hand(pattern: Pattern, lace: Lace) -> Hand {
  working = lace.threads.size - 1
  room = if pattern.is_tight { tight_berth } else { berth }
  target =
    next_gate(pattern, lace).map(gate => gate.beside(room)) else pattern.routes[working].finish()
  next =
    unmade(pattern, lace).first_where(each => each.at.y + pillow.spacing > lace.working().end.y)
  is_lifted = next?.crossing.pass() == :over
  Hand { steering: if pattern.is_tight { :steadily(target) } else { :toward(target) }, is_lifted }
}
