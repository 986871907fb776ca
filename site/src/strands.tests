import ./helpers { laid }
import ./sampler { patterns }

// Shows a strand that holds as its thread's number, and one that sags as "~".
fn picture(lace: Lace) -> Text {
  of(lace).map(strand => if strand.holds { "{strand.thread}" } else { "~" }).join("")
}

expect picture(laid(patterns[0], lifts: "ouo").lace) == "00001111"
expect picture(laid(patterns[0], lifts: "uuu").lace) == "~~~~~~~~"
expect picture(laid(patterns[0], lifts: "ouu").lace) == "00~~11~~"

test "it's the crossings that decide, and not the pattern, so its exact opposite holds too" {
  expect picture(laid(patterns[0], lifts: "uou").lace) == "00001111"
}

test "a thread's crossings count in the order that they lie, and not the order they were made" {
  // In the plait, thread 1 goes under thread 0 twice. The second of those is the third crossing
  // down on both threads, once thread 2 is in.
  expect picture(laid(patterns[1], lifts: "uu").lace) == "00000" + "1111" + "2222"
  expect picture(laid(patterns[1], lifts: "uo").lace) == "00~~~" + "11~~" + "2222"
}
