import random
import ./pricked { any_track, cloth, tracks }

fn sample() -> Design { Design { name: "Zoë & <b>#1/2", threads: tracks(cloth) } }

test "a link gives back just the name and threads that it was made from" (name: Text, seed: u32) {
  var rng = random.new(seed)
  count = rng.below(7)
  made = Design { name, threads: List.filled_by(count, _ => any_track(edit rng, 6)) }
  expect is_link(made.fragment()) and Design.from_fragment(made.fragment()) == made
}

test "a link that has been sent goes on opening" {
  expect Design.from_fragment(
    "pattern=gt8w4J5OWm_DqyAmIDxiPiMxLzKjAQAzogLfJ3VZBQAFDKIC3yd1WQcABwykAt8ndVkEAAgEBAgIDOQb_YY"
  ) == sample()
}

test "a link that's cut short anywhere, or has a character changed or added, is damaged" {
  whole = sample().fragment()
  for size in 1..whole.size {
    expect is_link(whole[..size]) and Design.from_fragment(whole[..size]) is none
  }

  for at in 0..whole.size {
    for other in ["A", "z", "7", "_", "%"].filter(each => each[0] != whole[at]) {
      expect Design.from_fragment(whole[..at] + other + whole[at + 1..]) is none
    }
  }

  expect Design.from_fragment("{whole}A") is none
}

expect not is_link("") and not is_link("top")
