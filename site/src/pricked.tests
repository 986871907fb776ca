// Threads for the tests, written as the holes that they run through.
import random
import ./track { Hole, Track }

pub const mine = "I0 E4 I8 E12, E0 I4 E8 I12"
pub const cloth = "F0 F12, H0 H12, E0 I4 E8 I12"

pub fn hole(name: Str) -> Hole {
  Hole { column: Int(name[0] - 'A'), row: name[1..].to_int() else panic("it has a row") }
}

pub fn tracks(written: Str) -> List<Track> {
  written.split(',').list().map(each => Track { holes: each.words().list().map(hole) })
}

pub fn written(threads: [Track]) -> Text { threads.map(each => each.name()).join(", ") }

// A finished thread that keeps within `reach` columns of the middle.
pub fn any_track(edit rng: random.Rng, reach: Int) -> Track {
  var holes: List<Hole> = [Hole { column: 6 - reach + rng.below(2 * reach + 1), row: 0 }]
  while holes[holes.size - 1].row < 12 {
    last = holes[holes.size - 1]
    row = min(last.row + 2 + rng.below(6), 12)
    next = Hole { column: 6 - reach + rng.below(2 * reach + 1), row }
    if last.leads_to(next) { holes.push(next) }
  }

  Track { holes }.trimmed()
}
