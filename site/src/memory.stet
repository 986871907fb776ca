// What the browser remembers between visits. It's saved in `:unsent`, to outlast a killed browser.
// What earlier versions saved in `:local` is only read.
import json { Json }
import storage
import ./tally { Stars }

// The most stars that each pattern has earned, by its name.
data Progress { best: Map<Text, Stars> = Map() }
Progress is Json

live progress = storage.slot("progress", Progress {}, area: :unsent)
live earlier_progress = storage.slot("progress", Progress {})

pub fn best(pattern: Str) -> Stars {
  max(@progress.value.best.get(pattern) else 0, @earlier_progress.value.best.get(pattern) else 0)
}

pub fn record(pattern: Str, stars: Stars) {
  @progress.change(it => it.best[pattern] = max(stars, it.best.get(pattern) else 0))
}

// `rate` scales the whole game's clock, so a swing keeps its shape at any pace.
pub table Pace | label: Str | rate: F64 {
  gentle       | "Gentle"   | 0.65
  steady       | "Steady"   | 1.0
  brisk        | "Brisk"    | 1.5
}

pub Pace is Json

live saved_pace = storage.slot("pace", Pace.steady, area: :unsent)
live earlier_pace = storage.slot("pace", Pace.steady)
pub live pace = @saved_pace.found else @earlier_pace.value

pub fn set_pace(to: Pace) { @saved_pace.set(to) }

live saved_sound = storage.slot("sound", true, area: :unsent)
live earlier_sound = storage.slot("sound", true)
pub live has_sound = @saved_sound.found else @earlier_sound.value

pub fn set_sound(is_on: Bool) { @saved_sound.set(is_on) }
