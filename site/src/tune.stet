// The notes that a piece plays as it's made. Pins climb a pentatonic scale as they're wrapped, and
// come back down it as they're unwrapped.
import ./fate
import ./piece { Piece }

// A step is a place on the scale, and a delay is in seconds.
pub data Note { step: Int, delay: F64 = 0.0, volume: F64 = 0.12 }

const semitones = [0, 2, 4, 7, 9]

pub fn Note.hertz(self) -> F64 {
  above_d = 12 * @step.floor_div(5) + semitones[@step.floor_mod(5)]
  293.66 * (F64(above_d) / 12.0).exp2()
}

// As much of a piece as can be heard.
pub data Sounding { thread: Int, wraps: Int, knots: Int, crossings: Int }

pub fn Sounding.of(piece: Piece) -> Sounding {
  working = piece.lace.working()
  Sounding {
    thread: piece.working(),
    wraps: working.winding.wraps.size,
    knots: working.knots.size,
    crossings: piece.lace.ledger.crossings.size,
  }
}

// The notes for what has happened to a piece since it was as `before`.
pub fn since(before: Sounding, piece: Piece) -> List<Note> {
  now = Sounding.of(piece)
  if now.thread != before.thread { return [] }

  var notes = piece.lace.ledger.crossings[before.crossings..].map(crossing => Note {
    step: if crossing.pass() == :over { 10 } else { -2 },
  })

  if now.wraps > before.wraps { notes.push(Note { step: now.wraps }) }
  if now.wraps < before.wraps { notes.push(Note { step: now.wraps, volume: 0.04 }) }
  if now.knots > before.knots { notes.push(Note { step: -7, volume: 0.3 }) }
  notes
}

// A run up the scale for lace that holds in one piece, and down it for any other.
pub fn flourish(piece: Piece, delay: F64) -> List<Note> {
  direction = if fate.of(piece.lace) == :holds { 2 } else { -1 }
  List.filled_by(6, i => Note { step: direction * i, delay: delay + 0.09 * F64(i) })
}
