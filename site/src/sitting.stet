// What this copy of the page knows of a piece, beyond what's stored with it.
import ./piece { Piece }

// The seconds that the pins take to come out, and that the lace then takes to come to rest.
pub const pulling_time = 1.1
const settling_time = 2.0
pub const resting_time: F64 = pulling_time + settling_time

pub data Sitting {
  is_paused: Bool,
  seconds_unpinned: F64,

  // Whether the bobbin was already running when it was last handed to the guide.
  took_over: Bool,
}

// However a piece comes to the pillow, it's still until the player asks.
pub fn Sitting.new(piece: Piece) -> Sitting {
  Sitting {
    is_paused: piece.phase is :running(_),
    seconds_unpinned: if piece.phase is :unpinned { resting_time } else { 0.0 },
    took_over: false,
  }
}
