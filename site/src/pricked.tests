// Threads for the tests, written as the holes that they run through.
import random
import ./flaw
import ./track { Hole, Track }

pub const mine = "I0 E4 I8 E12, E0 I4 E8 I12"
pub const cloth = "F0 F12, H0 H12, E0 I4 E8 I12"
pub const too_tight = "F0 E2 G4 F6 D8 F10 D12, J0 J2 G5 H7 E10 E12"

pub fn hole(name: Str) -> Hole {
  Hole { column: Int(name[0] - 'A'), row: name[1..].to_int() else panic("it has a row") }
}

pub fn tracks(written: Str) -> List<Track> {
  written.split(',').list().map(each => Track { holes: each.words().list().map(hole) })
}

pub fn written(threads: [Track]) -> Text { threads.map(each => each.name()).join(", ") }

// A finished thread that keeps within `reach` columns of the middle.
pub fn any_track(edit rng: random.Rng, reach: Int) -> Track {
  var holes: List<Hole> = [Hole { column: 6 - reach + rng.below(2 * reach + 1), row: 0 }]
  while holes[holes.size - 1].row < 12 {
    last = holes[holes.size - 1]
    row = min(last.row + 2 + rng.below(6), 12)
    next = Hole { column: 6 - reach + rng.below(2 * reach + 1), row }
    if last.leads_to(next) { holes.push(next) }
  }

  Track { holes }.trimmed()
}

// Threads that pass the first five reasons. They're added one at a time, to fit those before.
pub fn any_sound_threads(edit rng: random.Rng, count: Int) -> List<Track> {
  loop {
    var threads = List<Track>(), reach = 2 + rng.below(5)
    for _ in 0..200 {
      more = threads + [any_track(edit rng, reach)]
      if flaw.first_in(more) is none | some(:too_few) { threads = more }
      if threads.size == count { return threads }
    }
  }
}
