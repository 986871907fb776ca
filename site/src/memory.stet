// What the browser remembers between visits.
import json { Json }
import storage
import ./tally { Stars }

// The most stars that each pattern has earned, by its name.
data Progress { best: Map<Text, Stars> = Map() }
Progress is Json

live progress = storage.slot("progress", Progress {})

pub fn best(pattern: Str) -> Stars { @progress.value.best.get(pattern) else 0 }

pub fn record(pattern: Str, stars: Stars) {
  @progress.change(it => it.best[pattern] = max(stars, it.best.get(pattern) else 0))
}
