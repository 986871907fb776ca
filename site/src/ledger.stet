// The second rule: every crossing records one thread above and one below, permanently.
import bytes { Bytes }

// Threads are numbered from 0, in the order that they're laid.
pub data Crossing { above: Int, below: Int } where above != below

// How a thread lies at one of its crossings.
pub type Level = over | under

pub fn Crossing.joins(self, one: Int, other: Int) -> Bool {
  claim result == (one != other and @level_of(one) is not none and @level_of(other) is not none)

  (@above == one and @below == other) or (@above == other and @below == one)
}

pub fn Crossing.level_of(self, thread: Int) -> Level? {
  claim (result == :over) == (@above == thread)
  claim (result == :under) == (@below == thread)

  if @above == thread { :over } else if @below == thread { :under } else { none }
}

// The thread that this one crosses here.
pub fn Crossing.other_than(self, thread: Int) -> Int {
  if @above == thread { @below } else { @above }
}

// The thread that was there first.
pub fn Crossing.earlier(self) -> Int { min(@above, @below) }

// The thread whose bobbin makes the crossing, and how that bobbin passes.
pub fn Crossing.later(self) -> Int { max(@above, @below) }

pub fn Crossing.pass(self) -> Level {
  if @above > @below { :over } else { :under }
}

// The crossings of one piece of lace, oldest first.
pub type Ledger { pub readonly crossings: List<Crossing> }
  // No method changes or removes a crossing, including any that's added later.
  claim every method { @crossings.starts_with(old @crossings) }

pub Ledger is Bytes

pub fn Ledger.new() -> Ledger { Ledger { crossings: [] } }

// Records that the bobbin of the `working` thread has passed a thread that was laid before it.
pub fn Ledger.record(edit self, working: Int, laid: Int, is_lifted: Bool) {
  require working != laid
  claim @crossings.size == old @crossings.size + 1
  claim @crossings[@crossings.size - 1].joins(working, laid)
  claim (@crossings[@crossings.size - 1].above == working) == is_lifted

  (above, below) = if is_lifted { (working, laid) } else { (laid, working) }
  @crossings.push(Crossing { above, below })
}

// The crossings of two threads with each other, oldest first.
pub fn Ledger.between(self, one: Int, other: Int) -> List<Crossing> {
  claim result == @crossings.filter(
    crossing => crossing.earlier() == min(one, other) and crossing.later() == max(one, other)
  )
  claim every crossing: Crossing {
    result.count_of(crossing)
      == if crossing.joins(one, other) { @crossings.count_of(crossing) } else { 0 }
  }

  @crossings.filter(crossing => crossing.joins(one, other))
}

pub spec fn Ledger.count(self, one: Int, other: Int) -> Int {
  @crossings.count(
    crossing => crossing.earlier() == min(one, other) and crossing.later() == max(one, other)
  )
}
