// The pace, the sound and the six patterns' stars. They're saved in `:unsent`, to outlast a killed
// browser. cover.stet keeps the piece, and collection.stet the player's patterns and their stars.
import json { Json }
import storage
import ./earlier
import ./tally { Stars }

// The most stars that each pattern has earned, by its name.
pub data Progress { best: Map<Text, Stars> = Map() }
pub Progress is Json

fn Progress.stars(self, pattern: Str) -> Stars { @best.get(pattern) else 0 }

live saved_progress = storage.slot("progress", Progress {}, area: :unsent)

// A newer pace or sound replaces an earlier version's, since it's a choice. But a worse piece takes
// no stars away, and `record` doesn't see the earlier ones, so here the larger counts.
pub fn best(pattern: Str) -> Stars {
  max(@saved_progress.value.stars(pattern), earlier.progress.stars(pattern))
}

pub fn record(pattern: Str, stars: Stars) {
  @saved_progress.change(it => it.best[pattern] = max(stars, it.stars(pattern)))
}

// `rate` scales the whole game's clock, so a swing keeps its shape at any pace.
pub table Pace | label: Str | rate: F64 {
  gentle       | "Gentle"   | 0.65
  steady       | "Steady"   | 1.0
  brisk        | "Brisk"    | 1.5
}

pub Pace is Json

live saved_pace = storage.slot("pace", Pace.steady, area: :unsent)
pub live pace = @saved_pace.found else earlier.pace

pub fn set_pace(to: Pace) { @saved_pace.set(to) }

live saved_sound = storage.slot("sound", true, area: :unsent)
pub live has_sound = @saved_sound.found else earlier.has_sound

pub fn set_sound(is_on: Bool) { @saved_sound.set(is_on) }
