const first = Wrap { peg: 4, side: :left }
const second = Wrap { peg: 1, side: :right }

test "wraps come off newest first" {
  var winding = Winding()
  winding.wrap(first)
  winding.wrap(second)
  winding.unwrap()
  winding.unwrap()
  expect winding.turns == [:wrapped(first), :wrapped(second), :unwrapped(second), :unwrapped(first)]
  expect winding.loosest() is none
}

test "a knot keeps the wraps above it on, but not later ones" {
  var winding = Winding()
  winding.wrap(first)
  winding.lock()
  expect winding.loosest() is none
  winding.wrap(second)
  expect winding.loosest() == second
}

test "a stored history is refused if it unwraps out of order, or locks a wrap that isn't on" {
  both: List<Turn> = [:wrapped(first), :wrapped(second)]
  expect Winding.after(History { turns: both + [:unwrapped(second)], locked: 1 })?.wraps == [first]
  expect Winding.after(History { turns: both + [:unwrapped(second)], locked: 2 }) is none
  expect Winding.after(History { turns: both + [:unwrapped(first)], locked: 0 }) is none
}
