import random
import ./course
import ./point { Point }
import ./pricked { any_track, cloth, mine, tracks, written }

// What's said, and the threads that are marked, counting from 1.
fn said(threads: Str) -> (Text, List<Int>) {
  found = first_in(tracks(threads)) else return ("", [])
  (found.words(), found.threads().map(thread => thread + 1))
}

test "a pattern needs two threads, both finished" {
  expect first_in([]) == :too_few
  expect said("A0 A12") == ("A pattern needs at least two threads.", [])
  expect said("A0 A12, A0 C2") == ("Thread 2 isn't finished. It has to reach row 12.", [2])
}

test "two threads can't share a start, an end, a stretch or one side of a pin" {
  expect said("M0 M12, D0 A12, D0 G12") == ("Threads 2 and 3 both start at D0.", [2, 3])
  expect said("A0 D12, G0 D12") == ("Threads 1 and 2 both end at D12.", [1, 2])
  expect said("D0 D12, A0 D3 D6 G12") == ("Threads 1 and 2 run along each other.", [1, 2])
  expect said("D0 G6 D12, E0 G6 E12")
    == ("Threads 1 and 2 pass the pin at G6 on the same side.", [1, 2])
}

test "a thread has to pass another's pin by half a column, and just that is enough" {
  expect said("D0 G6 D12, G0 G12") == ("Thread 2 passes too close to thread 1's pin at G6.", [2, 1])
  expect said("D0 G5 D12, F0 H12").0 == "Thread 2 passes too close to thread 1's pin at G5."
  expect said("D0 A6 D12, F0 A7 F12") == ("", [])
}

test "three threads can't meet at a point" {
  expect said("D0 J6 D12, J0 D6 J12, G0 G12")
    == ("Thread 1 crosses threads 2 and 3 too close together.", [1, 2, 3])
  expect said("D0 J6 D12, J0 D6 J12, H0 H12") == ("", [])
}

test "a pattern has to hold, and in one piece" {
  twice = "It wouldn't hold. Each thread has to cross others at least twice"
  expect said("E0 I12, I0 E12") == ("{twice}, and threads 1 and 2 would hang loose.", [1, 2])
  expect said("{mine}, A0 A12") == ("{twice}, and thread 3 would hang loose.", [3])
  expect said("B0 E4 B8 E12, E0 B4 E8 B12, L0 I4 L8 I12, I0 L4 I8 L12")
    == ("It would come apart in 2 pieces, since nothing joins threads 3 and 4 to thread 1.", [3, 4])
}

test "good patterns have no flaw, and ask for crossings over and under by turns" {
  (threads, pins, passes) = each(
    (mine, 4, "over under over"),
    (cloth, 2, "over under over under over under"),
    ("D0 G3 D6 G9 D12, J0 G3 J6 G9 J12", 4, "under over under over"),
  )

  pattern = track.pattern_of(tracks(threads))
  expect said(threads) == ("", []) and pattern.pins.size == pins
  expect pattern.requests.map(each => each.crossing.pass().name).join(" ") == passes
}

// The rest is a slow model of reasons 2 to 5, which looks at each thread row by row.

// Every step's height divides this, so a thread's place in each row is a whole number of these.
const parts = 27_720

fn places(thread: Track) -> List<Int> {
  var found: List<Int> = [thread.start().column * parts]
  for i in 1..thread.holes.size {
    (from, to) = (thread.holes[i - 1], thread.holes[i])
    step = (to.column - from.column) * parts / (to.row - from.row)
    for _ in from.row..to.row { found.push(found[found.size - 1] + step) }
  }

  found
}

fn bend(line: [Int], row: Int) -> Int { line[row - 1] + line[row + 1] - 2 * line[row] }

fn modelled_reason(threads: [Track]) -> Int {
  lines = threads.map(places)
  var reasons = List<Int>()
  for i, a in lines {
    for j, b in lines {
      if i == j { continue }
      if a[0] == b[0] or a[12] == b[12] { reasons.push(2) }
      if any row in 0..12 { a[row] == b[row] and a[row + 1] == b[row + 1] } { reasons.push(2) }
      for row in 1..12 {
        if bend(a, row) == 0 { continue }
        is_shared = a[row] == b[row] and bend(b, row) != 0
        if is_shared and bend(a, row) * bend(b, row) > 0 { reasons.push(2) }
        if not is_shared and (a[row] - b[row]).abs() < parts / 2 { reasons.push(3) }
      }
    }
  }

  if reasons.min() is some(reason) { return reason }

  // Crossings that go by turns hold if each thread has two, and they join all the threads up.
  courses = track.pattern_of(threads).routes.map(route => route.course())
  var groups = List.filled_by(threads.size, i => i)
  for i, a in courses {
    var met = List<(Int, Point)>()
    for j, b in courses {
      if i == j { continue }
      for at in course.meetings(a, b) {
        if met.any(((k, other)) => k != j and at.distance_to(other) < 27.0) { reasons.push(4) }
        met.push((j, at))
        (joined, into) = (groups[j], groups[i])
        groups = groups.map(group => if group == joined { into } else { group })
      }
    }

    if met.size < 2 { reasons.push(5) }
  }

  if groups.any(group => group != groups[0]) { reasons.push(5) }
  reasons.min() else 0
}

fn reason(found: Flaw?) -> Int {
  match found else return 0 {
    :too_few | :unfinished(_) => 1
    :clash(..) => 2
    :pin_in_the_way(..) => 3
    :crowded(..) => 4
    :sags(_) | :comes_apart(..) => 5
    :too_tight(_) => 6
  }
}

test "the first reason is the one that a slow model gives" {
  var rng = random.new(1), seen = Set<Int>()
  for _ in 0..4000 {
    reach = 2 + rng.below(5)
    threads = List.filled_by(2 + rng.below(3), _ => any_track(edit rng, reach))
    expect (written(threads), reason(first_in(threads)))
      == (written(threads), modelled_reason(threads))
    seen.add(modelled_reason(threads))
  }

  expect seen.size == 5
}
