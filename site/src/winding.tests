const first = Wrap { peg: 4, side: :left }
const second = Wrap { peg: 1, side: :right }

test "wraps come off newest first" {
  var winding = Winding()
  winding.wrap(first)
  winding.wrap(second)
  winding.unwrap()
  winding.unwrap()
  expect winding.turns == [:wrapped(first), :wrapped(second), :unwrapped(second), :unwrapped(first)]
  expect winding.loosest() is none
}

test "a knot keeps the wraps above it on, but not later ones" {
  var winding = Winding()
  winding.wrap(first)
  winding.lock()
  expect winding.loosest() is none
  winding.wrap(second)
  expect winding.loosest() == second
}
