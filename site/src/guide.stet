// The hand that lays a thread for Show me.
import ./ahead { Ahead }
import ./lace { Lace, Placed }
import ./pattern { Pattern }
import ./pillow
import ./run { Hand }
import ./tally { Tally }

// A bobbin that passes this far from a pin is comfortably clear of it.
pub const berth = 28.0

// At this distance it only just misses the pin.
const tight_berth = 16.0

// A bobbin that's handed over part way down may be anywhere, so the guide then goes by the labels.
pub fn hand(pattern: Pattern, lace: Lace, took_over: Bool) -> Hand {
  if took_over {
    hand_for(Ahead.of(pattern, lace).next_request, pattern, lace)
  } else {
    rehearsed_hand(pattern, lace)
  }
}

// A change to this hand could refuse a pattern that's been kept. That's why it doesn't go by the
// labels, but gives up a crossing one row below its mark.
pub fn rehearsed_hand(pattern: Pattern, lace: Lace) -> Hand {
  claim never uses Ahead.of

  unmade = Tally.of(pattern.requests_for(lace.threads.size - 1), lace.placed()).unmade
  next = unmade.first_where(each => each.at.y + pillow.spacing > lace.working().end.y)
  hand_for(next, pattern, lace)
}

// Steers along the working thread's route, and lifts as `next` asks.
fn hand_for(next: Placed?, pattern: Pattern, lace: Lace) -> Hand {
  room = if pattern.is_tight { tight_berth } else { berth }
  finish = pattern.routes[lace.threads.size - 1].finish()
  target = pattern.next_gate(lace)?.beside(room) else finish
  Hand {
    steering: if pattern.is_tight { :steadily(target) } else { :toward(target) },
    is_lifted: next?.crossing.pass() == :over,
  }
}
