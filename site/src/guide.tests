import ./helpers { work }
import ./sampler

fn faults(pattern: Pattern, lace: Lace) -> (Int, Int, Int) {
  found = Tally.of(pattern.requests, lace.placed())
  (found.flipped.size, found.stray.size, found.unmade.size)
}

test "the guide works every pattern without a fault" {
  pattern = sampler.patterns[each(0..6)]
  expect faults(pattern, work(pattern, 1, lace => rehearsed_hand(pattern, lace))) == (0, 0, 0)
}

// Holds an arrow key all along a diagonal, and taps it on a gentler slope.
fn on_the_keys(pattern: Pattern, lace: Lace) -> Hand {
  guided = rehearsed_hand(pattern, lace)
  :toward(target) = guided.steering else panic("the guide always has a target")
  (pivot, end) = (lace.working().pivot(), lace.working().end)
  (wanted, angle) = ((target - pivot).angle(), (end - pivot).angle())
  is_held = wanted.abs() > 0.7 or (wanted - angle) * wanted > 0.0
  Hand { ..guided, steering: :lean(if is_held { wanted.sign() } else { 0.0 }) }
}

test "every pattern can be worked on the keys, by someone who decides five times a second" {
  pattern = sampler.patterns[each(0..6)]
  expect faults(pattern, work(pattern, 24, lace => on_the_keys(pattern, lace))) == (0, 0, 0)
}
