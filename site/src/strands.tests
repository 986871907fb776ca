import ./helpers { laid }
import ./ledger { Crossing }
import ./sampler { patterns }

// Shows a strand that holds as its thread's number, and one that sags as "~".
fn picture(lace: Lace) -> Text {
  of(lace).map(strand => if strand.holds { "{strand.thread}" } else { "~" }).join("")
}

expect picture(laid(patterns[0], lifts: "ouo").lace) == "00001111"
expect picture(laid(patterns[0], lifts: "uuu").lace) == "~~~~~~~~"
expect picture(laid(patterns[0], lifts: "ouu").lace) == "00~~11~~"

test "it's the crossings that decide, and not the pattern, so its exact opposite holds too" {
  expect picture(laid(patterns[0], lifts: "uou").lace) == "00001111"
}

test "a thread's crossings count in the order that they lie, and not the order they were made" {
  // In the plait, thread 1 goes under thread 0 twice. The second of those is the third crossing
  // down on both threads, once thread 2 is in.
  expect picture(laid(patterns[1], lifts: "uu").lace) == "00000" + "1111" + "2222"
  expect picture(laid(patterns[1], lifts: "uo").lace) == "00~~~" + "11~~" + "2222"
}

type Number = Int where 0 <= it < 6

// Threads can be lifted apart if some of them, with one of these two and not the other, are never
// beneath the rest. This tries every such handful, and follows no chains.
fn can_be_parted(crossings: [Crossing], one: Int, other: Int) -> Bool {
  any handful in 0..64 {
    is_in(handful, one) != is_in(handful, other)
      and not crossings.any(each => is_in(handful, each.below) and not is_in(handful, each.above))
  }
}

fn is_in(handful: Int, thread: Int) -> Bool { ((handful >> thread) & 1) == 1 }

// The rule, worked the slow way. Each length between two binding crossings gathers its strands.
fn model(crossings: [Crossing], thread: Int) -> List<Bool> {
  var sizes: List<Int> = [1], is_over = List<Bool>()
  for each in crossings.filter(each => each.above == thread or each.below == thread) {
    if can_be_parted(crossings, each.above, each.below) {
      sizes[sizes.size - 1] += 1
    } else {
      sizes.push(1)
      is_over.push(each.above == thread)
    }
  }

  if is_over.size < 2 { return List.filled(sizes.sum(), false) }
  between = List.filled_by(is_over.size - 1, i => is_over[i] != is_over[i + 1])
  var holding = List<Bool>()
  for i, holds in [between[0]] + between + [between[between.size - 1]] {
    holding.grow_by(sizes[i], holds)
  }

  holding
}

fn expect_as_the_model(crossings: [Crossing]) {
  line: List<Point> = [Point(0.0, 0.0), Point(0.0, 1000.0)]
  placed =
    List.filled_by(crossings.size, i => Placed { at: Point(0.0, F64(i)), crossing: crossings[i] })
  woven = cut_all(List.filled(6, line), placed, crossings)
  for thread in 0..6 {
    holding = woven.filter(strand => strand.thread == thread).map(strand => strand.holds)
    expect (thread, holding) == (thread, model(crossings, thread))
    expect holding.has(true) == any other in 0..6 {
      other != thread and not can_be_parted(crossings, thread, other)
    }
  }

  pieces = Set.of(
    List.filled_by(6, one => List.filled_by(6, other => can_be_parted(crossings, one, other)))
  )
  expect caught.count_pieces(crossings, 6) == pieces.size
}

test "however threads are crossed, only those that can't be lifted apart hold each other" (
  pairs: List<(Number, Number)>,
) {
  expect_as_the_model(
    pairs
      .filter(((above, below)) => above != below)
      .map(((above, below)) => Crossing { above, below })
  )
}

test "that's so for each way to lift in the plait, the diamonds and the fishnet" {
  requests = patterns[each(1, 2, 4)].requests
  for flips in 0..1 << requests.size {
    expect_as_the_model(List.filled_by(requests.size, i => {
      asked = requests[i].crossing
      if is_in(flips, i) { Crossing { above: asked.below, below: asked.above } } else { asked }
    }))
  }
}
