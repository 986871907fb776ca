// One attempt at a pattern, from hanging the first bobbin to pulling the pins.
import bytes { Bytes }
import ./lace { Lace }
import ./pattern { Pattern, Route }
import ./run { Hand, Run }
import ./seal

pub type Phase = ready | running(Run) | laid | unpinned

pub type Piece {
  pub readonly pattern: Pattern,
  pub readonly lace: Lace,
  pub readonly phase: Phase,

  // The latest thread that was handed to the guide.
  guided_thread: Int? = none,
}
  // Nothing that a player does to a piece changes or removes a crossing, moves a laid thread or
  // anything above a knot, or rewrites a thread's history.
  claim every method {
    @lace.continues(old @lace) and identical(@pattern, old @pattern)
  }
  // The last thread is laid too, once it's tied off, and pins that are out stay out.
  claim every method {
    if old @phase is :laid | :unpinned {
      identical(@lace, old @lace) and (@phase == old @phase or @phase is :unpinned)
    }
  }
  // Only a bobbin's run moves a thread or makes a crossing.
  claim every pub method except [advance] { identical(@lace, old @lace) }
  // Help is never forgotten.
  claim every method {
    if old @was_helped() { @was_helped() }
  }
  // The pins stay in until all of the pattern's threads are there.
  claim 1 <= @lace.threads.size <= @pattern.routes.size
  claim if @phase is :laid | :unpinned { @lace.threads.size == @pattern.routes.size }

pub fn Piece.new(take pattern: Pattern) -> Piece {
  var lace = Lace(pattern.pins)
  lace.hang(pattern.routes[0].start())
  Piece { pattern, lace, phase: :ready }
}

// A piece is stored whole, with its own copy of its pattern. So it comes back the same whatever has
// become of that pattern, or of the swing that laid its threads.
Piece is Bytes

pub fn Piece.stored(self) -> Text {
  claim identical(Piece.from_stored(result), some(self))

  seal.close(bytes.encode(self))
}

// Returns none if the text is damaged.
pub fn Piece.from_stored(text: Str) -> Piece? { bytes.try_decode<Piece>(try seal.open(text)) }

// The number of the newest thread.
pub fn Piece.working(self) -> Int { @lace.threads.size - 1 }
pub fn Piece.route(self) -> read Route { @pattern.routes[@working()] }
pub fn Piece.has_thread_to_lay(self) -> Bool { @phase is :ready | :running(_) }

pub fn Piece.was_helped(self) -> Bool { @guided_thread is not none }
pub fn Piece.is_guided(self) -> Bool { @guided_thread == @working() and @has_thread_to_lay() }

pub fn Piece.hand_to_the_guide(edit self) {
  claim @was_helped()

  @guided_thread = @working()
}

pub fn Piece.is_half_made(self) -> Bool {
  // A piece that has a crossing to lose is half made until its pins are out.
  claim result or @lace.ledger.crossings.is_empty() or @phase is :unpinned

  @working() > 0 and @phase != :unpinned
}

pub fn Piece.release(edit self) {
  if @phase is :ready { @phase = :running(Run(@route().finish())) }
}

// Moves a running bobbin on by one tick. Once it's tied off, the next is hung.
pub fn Piece.advance(edit self, hand: Hand) {
  claim if old @phase is not :running(_) { identical(self, old self) }

  // At each new crossing, the moving thread is above just if the hand lifted it.
  claim every i in old @lace.ledger.crossings.size..@lace.ledger.crossings.size {
    @lace.ledger.crossings[i].level_of(old @lace.threads.size - 1)
      == if hand.is_lifted { :over } else { :under }
  }

  if edit @phase is :running(run) {
    run.advance(edit @lace, hand)
    if run.stage == :tied { @hang_next() }
  }
}

fn Piece.hang_next(edit self) {
  proved require @phase is :running(_)

  if @pattern.routes.get(@lace.threads.size) is some(route) {
    @lace.hang(route.start())
    @phase = :ready
  } else {
    @phase = :laid
  }
}

pub fn Piece.pull_pins(edit self) {
  if @phase is :laid { @phase = :unpinned }
}
