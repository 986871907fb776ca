import random
import ./helpers { laid }
import ./pricked { any_sound_threads, cloth, mine, tracks }
import ./sampler
import ./strands

fn pattern(threads: Str) -> Pattern {
  :playable(found) = judge(tracks(threads)) else panic("it's playable")
  found.pattern
}

// The crossings made as asked, the faults, and the strands that hold, when the guide works it.
fn shown(pattern: Pattern) -> (Int, Int, Text) {
  lace = laid(pattern).lace
  (tally, woven) = (Tally.of(pattern.requests, lace.placed()), strands.of(lace))
  (
    tally.right.size,
    tally.flipped.size + tally.stray.size + tally.unmade.size,
    "{woven.count(strand => strand.holds)} of {woven.size}",
  )
}

test "a pattern that's pricked as the twist is plays just as it does" {
  expect laid(pattern(mine)).lace == laid(sampler.patterns[0]).lace
}

test "the guide works good patterns without a fault" {
  (threads, outcome) = each(
    (cloth, (6, 0, "15 of 15")),
    ("D0 G3 D6 G9 D12, J0 G3 J6 G9 J12", (4, 0, "10 of 10")),
    ("D0 J6 D12, J0 D6 J12, H0 H12", (6, 0, "15 of 15")),
  )

  expect shown(pattern(threads)) == outcome
}

test "a pattern that the guide's usual swing would spoil is worked with a steady hand" {
  tight = pattern("D0 A6 D12, F0 A7 F12")
  expect shown(Pattern { ..tight, is_tight: false }) == (2, 2, "6 of 10")
  expect shown(tight) == (2, 0, "6 of 6")
}

test "a pattern that even a steady hand would spoil is refused, after the other reasons" {
  :flawed(found) = judge(tracks(pricked.too_tight)) else panic("it's flawed")
  expect found.words() == "It's too tight for Show me to work. Give threads 1 and 2 more room."
  expect found.threads() == [0, 1]
  expect judge(tracks("{pricked.too_tight}, M0 M12")) is :flawed(:sags(_))
}

test "few patterns are too tight, and the guide works all the rest without a fault" {
  set_time_limit(180s)
  var rng = random.new(1), refused = 0
  for i in 0..100 {
    match judge(any_sound_threads(edit rng, 2 + i % 5)) {
      :playable(found) => {
        crossings = found.pattern.requests.size
        lengths = found.threads.size + 2 * crossings
        expect shown(found.pattern) == (crossings, 0, "{lengths} of {lengths}")
      }
      :flawed(_) => refused += 1
    }
  }

  expect refused <= 2
}
