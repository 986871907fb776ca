// Why the threads on a card can't be worked as a pattern.
import ./caught
import ./fate
import ./pattern { Pattern }
import ./pillow
import ./track { Hole, Track, turn }

// These are in the order that they're looked for. Threads are numbered from 0.
pub type Flaw =
  | too_few
  | unfinished(thread: Int)
  | clash(one: Int, other: Int, how: Clash)
  | pin_in_the_way(thread: Int, owner: Int, pin: Hole)
  | crowded(thread: Int, one: Int, other: Int)
  | sags(threads: List<Int>)
  | comes_apart(pieces: Int, threads: List<Int>)
  | too_tight(threads: List<Int>)

pub type Clash = same_start(Hole) | same_end(Hole) | run_along | same_side(Hole)

// The threads to mark on the card.
pub fn Flaw.threads(self) -> List<Int> {
  match self {
    :too_few => []
    :unfinished(thread) => [thread]
    :clash(one, other, _) | :pin_in_the_way(one, other, _) => [one, other]
    :crowded(thread, one, other) => [thread, one, other]
    :sags(threads) | :comes_apart(_, threads) | :too_tight(threads) => threads
  }
}

pub fn Flaw.words(self) -> Text {
  match self {
    :too_few => "A pattern needs at least two threads."
    :unfinished(thread) => "Thread {thread + 1} isn't finished. It has to reach row 12."
    :clash(one, other, how) => "Threads {listed([one, other])} {how.words()}."
    :pin_in_the_way(thread, owner, pin) =>
      "Thread {thread + 1} passes too close to thread {owner + 1}'s pin at {pin.name()}."
    :crowded(thread, one, other) =>
      "Thread {thread + 1} crosses threads {listed([one, other])} too close together."
    :sags(threads) => "It wouldn't hold. Each thread has to cross others at least twice, and {named(threads)} would hang loose."
    :comes_apart(pieces, threads) =>
      "It would come apart in {pieces} pieces, since nothing joins {named(threads)} to thread 1."
    :too_tight(threads) => "It's too tight for Show me to work. Give {named(threads)} more room."
  }
}

fn Clash.words(self) -> Text {
  match self {
    :same_start(hole) => "both start at {hole.name()}"
    :same_end(hole) => "both end at {hole.name()}"
    :run_along => "run along each other"
    :same_side(pin) => "pass the pin at {pin.name()} on the same side"
  }
}

fn named(threads: [Int]) -> Text {
  if threads.size == 1 { "thread {listed(threads)}" } else { "threads {listed(threads)}" }
}

fn listed(threads: [Int]) -> Text {
  numbers = threads.map(thread => "{thread + 1}")
  [.., _, last] = numbers else return numbers.join("")
  "{numbers[..numbers.size - 1].join(", ")} and {last}"
}

// The first flaw that can be found without a rehearsal. The threads have to be trimmed.
pub fn first_in(threads: [Track]) -> Flaw? {
  if among_holes(threads) is some(found) { return found }
  pattern = track.pattern_of(threads)
  crowding(pattern) else looseness(pattern)
}

fn among_holes(threads: [Track]) -> Flaw? {
  if threads.find_where(each => not each.is_finished()) is some(thread) {
    return :unfinished(thread)
  }

  if threads.size < 2 { return :too_few }
  for other in 1..threads.size {
    for one in 0..other {
      if clash(threads[one], threads[other]) is some(how) { return :clash(one, other, how) }
    }
  }

  for number, thread in threads {
    for owner, other in threads {
      if other.pins().first_where(pin => is_in_the_way(pin, thread)) is some(pin) {
        return :pin_in_the_way(number, owner, pin)
      }
    }
  }

  none
}

fn clash(one: Track, other: Track) -> Clash? {
  if one.start() == other.start() { return :same_start(one.start()) }
  if one.end() == other.end() { return :same_end(one.end()) }
  if any i in 1..one.holes.size {
    any j in 1..other.holes.size { overlap(one.holes[i - 1..=i], other.holes[j - 1..=j]) }
  } {
    return :run_along
  }

  for i in 1..one.holes.size - 1 {
    j = other.pins().find(one.holes[i]) else continue
    if one.bends_right(i) == other.bends_right(j + 1) { return :same_side(one.holes[i]) }
  }

  none
}

// Whether two straight stretches have more than a point in common.
fn overlap(one: [Hole], other: [Hole]) -> Bool {
  max(one[0].row, other[0].row) < min(one[1].row, other[1].row)
    and other.all(hole => turn(one[0], one[1], hole) == 0)
}

// This goes straight from hole to hole, in whole numbers, so that just half a column is enough.
fn is_in_the_way(pin: Hole, thread: Track) -> Bool {
  not thread.pins().has(pin) and any i in 1..thread.holes.size {
    (from, to) = (thread.holes[i - 1], thread.holes[i])
    from.row <= pin.row <= to.row and 2 * turn(from, to, pin).abs() < to.row - from.row
  }
}

fn crowding(pattern: Pattern) -> Flaw? {
  for thread in 0..pattern.routes.size {
    own = pattern.requests.filter(each => each.crossing.level_of(thread) is not none)
    crossed = own.map(each => each.crossing.other_than(thread))
    for i in 0..own.size {
      for j in 0..own.size {
        if crossed[i] < crossed[j] and own[i].at.distance_to(own[j].at) < pillow.spacing / 2.0 {
          return :crowded(thread, crossed[i], crossed[j])
        }
      }
    }
  }

  none
}

fn looseness(pattern: Pattern) -> Flaw? {
  threads = List.filled_by(pattern.routes.size, thread => thread)
  match fate.planned(pattern) {
    :holds => none
    :comes_apart(pieces) => {
      first = caught.piece_of(pattern.crossings(), 0)
      :comes_apart(pieces, threads.filter(thread => not first.has(thread)))
    }
    :sags(loose) => :sags(loose)
    :falls_loose => :sags(threads)
  }
}
