// The first rule: a thread unwraps from pins in exactly the reverse order that it wrapped them.

// The side of a pin that a thread passes, as the player sees it.
pub table Side | sign: F64 {
  left         | -1.0
  right        | 1.0
}

pub data Wrap { peg: Int, side: Side }
pub type Turn = wrapped(Wrap) | unwrapped(Wrap)

// The wraps that are left after these turns. It's none if any turn unwraps something other than the
// newest wrap that's still on.
spec fn replay(turns: [Turn]) -> [Wrap]? {
  turn = turns.last() else return some([])
  wraps = try replay(turns[..turns.size - 1])
  match turn {
    :wrapped(wrap) => some(wraps + [wrap])
    :unwrapped(wrap) => if wraps.last() == wrap { some(wraps[..wraps.size - 1]) } else { none }
  }
}

// What one thread is wrapped round, oldest first, and every turn that led to that. The first
// `locked` wraps lie above a knot, where no swing can reach them.
pub type Winding {
  pub readonly wraps: List<Wrap>,
  pub readonly turns: List<Turn>,
  pub readonly locked: Int,
}
  claim replay(@turns) == some(@wraps)
  claim every method { @turns.starts_with(old @turns) }
  claim 0 <= @locked <= @wraps.size

pub fn Winding.new() -> Winding { Winding { wraps: [], turns: [], locked: 0 } }

pub fn Winding.wrap(edit self, wrap: Wrap) {
  claim @wraps == old @wraps + [wrap]
  claim @turns == old @turns + [Turn.wrapped(wrap)]

  @wraps.push(wrap)
  @turns.push(:wrapped(wrap))
}

// The only wrap that can come off next.
pub fn Winding.loosest(self) -> Wrap? {
  if @wraps.size > @locked { @wraps.last() } else { none }
}

pub fn Winding.unwrap(edit self) {
  require @wraps.size > @locked
  claim old @wraps == @wraps + [old @wraps[@wraps.size - 1]]
  claim @turns == old @turns + [Turn.unwrapped(old @wraps[@wraps.size - 1])]

  @turns.push(:unwrapped(@wraps.remove(@wraps.size - 1)))
}

pub fn Winding.lock(edit self) {
  claim @loosest() is none and @wraps == old @wraps and @turns == old @turns

  @locked = @wraps.size
}
