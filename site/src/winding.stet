// The first rule: a thread unwraps from pins in exactly the reverse order that it wrapped them.

// The side of a pin that a thread passes, as the player sees it.
pub table Side | sign: F64 {
  left         | -1.0
  right        | 1.0
}

pub data Wrap { peg: Int, side: Side }
pub type Turn = wrapped(Wrap) | unwrapped(Wrap)

// The wraps that are left after these turns. It's none if any turn unwraps something other than the
// newest wrap that's still on.
spec fn replay(turns: [Turn]) -> [Wrap]? {
  turn = turns.last() else return some([])
  wraps = try replay(turns[..turns.size - 1])
  match turn {
    :wrapped(wrap) => some(wraps + [wrap])
    :unwrapped(wrap) => if wraps.last() == wrap { some(wraps[..wraps.size - 1]) } else { none }
  }
}

// What one thread is wrapped round, oldest first, and every turn that led to that. The first
// `locked` wraps lie above a knot, where no swing can reach them.
pub type Winding {
  pub readonly wraps: List<Wrap>,
  pub readonly turns: List<Turn>,
  pub readonly locked: Int,
}
  claim replay(@turns) == some(@wraps)
  claim every method { @turns.starts_with(old @turns) }
  claim 0 <= @locked <= @wraps.size

// A winding is stored as its history, so one that's read back has kept to the rule too.
pub data History { turns: List<Turn>, locked: Int }

pub Winding is StandIn {
  fn stand_in(self) -> History { History { turns: @turns, locked: @locked } }
  fn from_stand_in(take history: History) -> Winding? { Winding.after(history) }
}

fn Winding.after(history: History) -> Winding? {
  claim (result is not none)
    == (replay(history.turns) is some(wraps) and 0 <= history.locked <= wraps.size)
  claim if result is some(found) {
    found.turns == history.turns and found.locked == history.locked
  }

  var winding = Winding()
  for i, turn in history.turns {
    invariant winding.turns == history.turns[..i] and winding.locked == 0

    match turn {
      :wrapped(wrap) => winding.wrap(wrap)
      :unwrapped(wrap) if winding.loosest() == wrap => winding.unwrap()
      :unwrapped(_) => {
        proof stays_broken(history.turns, i + 1)
        return none
      }
    }
  }

  if not (0 <= history.locked <= winding.wraps.size) { return none }
  Winding { ..winding, locked: history.locked }
}

// No later turn mends a history whose first turns break the rule.
proof fn stays_broken(turns: [Turn], count: Int) {
  require 0 <= count <= turns.size and replay(turns[..count]) is none
  claim replay(turns) is none

  if count < turns.size { stays_broken(turns[..turns.size - 1], count) }
}

pub fn Winding.new() -> Winding { Winding { wraps: [], turns: [], locked: 0 } }

pub fn Winding.wrap(edit self, wrap: Wrap) {
  claim @wraps == old @wraps + [wrap]
  claim @turns == old @turns + [Turn.wrapped(wrap)]

  @wraps.push(wrap)
  @turns.push(:wrapped(wrap))
}

// The only wrap that can come off next.
pub fn Winding.loosest(self) -> Wrap? {
  if @wraps.size > @locked { @wraps.last() } else { none }
}

pub fn Winding.unwrap(edit self) {
  require @wraps.size > @locked
  claim old @wraps == @wraps + [old @wraps[@wraps.size - 1]]
  claim @turns == old @turns + [Turn.unwrapped(old @wraps[@wraps.size - 1])]

  @turns.push(:unwrapped(@wraps.remove(@wraps.size - 1)))
}

pub fn Winding.lock(edit self) {
  claim @loosest() is none and @wraps == old @wraps and @turns == old @turns

  @locked = @wraps.size
}
