// A pattern gives each thread a route. Its pins, and the crossings that it asks for, follow from
// those.
import ./course
import ./lace { Lace, Placed }
import ./ledger { Crossing }
import ./pillow
import ./point { Point }
import ./winding { Side }

// Where a thread starts, the pins that it turns at, and where it's tied off.
pub data Route { spots: List<Point> } where spots.size >= 2

pub fn Route.start(self) -> Point { @spots[0] }
pub fn Route.finish(self) -> Point { @spots[@spots.size - 1] }

// A pin, and the side that a thread has to pass it on.
pub data Gate { pin: Point, side: Side }

pub fn Gate.beside(self, distance: F64) -> Point { @pin + Point(@side.sign * distance, 0.0) }

// A thread goes round the outside of each turn.
pub fn Route.gates(self) -> List<Gate> {
  List.filled_by(@spots.size - 2, i => {
    pin = @spots[i + 1]
    turns_left = (@spots[i + 2] - pin).angle() < (pin - @spots[i]).angle()
    Gate { pin, side: if turns_left { :right } else { :left } }
  })
}

// Where the thread lies if it makes every gate.
pub fn Route.course(self) -> List<Point> {
  [@start()] + @gates().map(gate => gate.beside(pillow.pin_radius)) + [@finish()]
}

pub data Pattern {
  // This lasts through a change of name or threads. For one of the six, it's the name.
  key id: Text,
  name: Text,
  hint: Text,
  routes: List<Route>,
  pins: List<Point>,
  requests: List<Placed>,

  // In a tight pattern, the guide's usual swing would make crossings that aren't asked for.
  is_tight: Bool = false,
}

pub fn Pattern.new(name: Str, hint: Str, take routes: List<Route>) -> Pattern {
  var pins = List<Point>()
  for gate in routes.flat_map(route => route.gates()) {
    if not pins.has(gate.pin) { pins.push(gate.pin) }
  }

  requests = weave(routes.map(route => route.course()))
  Pattern { id: name, name, hint, routes, pins, requests }
}

// Chooses the crossings that take every thread over and under by turns. Count the threads off in
// pairs from the left. Within a pair the left thread goes above, and between pairs the right does.
fn weave(courses: [List<Point>]) -> List<Placed> {
  var requests = List<Placed>()
  for one in 0..courses.size {
    for other in 0..one {
      for at in course.meetings(courses[one], courses[other]) {
        xs = courses.map(each => course.x_at(each, at.y - 1.0))
        (left, right) = if xs[one] < xs[other] { (one, other) } else { (other, one) }
        is_pair = xs.count(x => x < xs[left]) % 2 == 0
        (above, below) = if is_pair { (left, right) } else { (right, left) }
        requests.push(Placed { at, crossing: Crossing { above, below } })
      }
    }
  }

  requests.sorted_by(request => request.at.y)
}

pub fn Pattern.crossings(self) -> List<Crossing> { @requests.map(request => request.crossing) }

// The crossings that are to be made during this thread's run, from the top down.
pub fn Pattern.requests_for(self, thread: Int) -> List<Placed> {
  @requests.filter(request => request.crossing.later() == thread)
}

// The working thread's next gate. One stays open until the thread is long enough to catch its pin.
pub fn Pattern.next_gate(self, lace: Lace) -> Gate? {
  gates = @routes[lace.threads.size - 1].gates()
  (pivot, end) = (lace.working().pivot(), lace.working().end)
  gates.first_where(
    gate => gate.pin.y > pivot.y and pivot.distance_to(gate.pin) > pivot.distance_to(end)
  )
}
