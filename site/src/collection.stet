// The player's own patterns, in the browser's store. Each has a key to itself, which is its id, so
// that neither damage to one nor another tab's save can lose the rest.
import json
import page
import storage
import widgets/toasts
import ./chest
import ./design { Design }
import ./memory
import ./pattern { Pattern }
import ./playable { Playable }
import ./rehearsals
import ./shelf { Kept, Refusal, Shelf }
import ./tally { Stars }
import ./track { Track }

const prefix = "pattern/"

// These are in the order first kept. None can be played until it's been rehearsed on this visit.
var stored = read_all()

live other_tabs = storage.watch(prefix, on.outside_change: @stored = read_all())

pub live is_rehearsing = @stored.any((_, kept) => not rehearsals.verdicts.has(kept.threads))

pub live shelf = {
  var filled = Shelf()
  for id, kept in @stored {
    if rehearsals.verdicts.get(kept.threads) is some(:playable(found)) {
      filled.add(id, kept.name, kept.stars, found)
    }
  }

  filled
}

pub live patterns = @shelf.patterns()

task rehearse_all {
  restart on @stored

  for _, kept in @stored { rehearsals.ask_for(kept.threads) }
}

fn read(id: Str) -> Kept? { Kept.read(try chest.get(id)) }

fn read_all() -> Map<Text, Kept> {
  ids = chest.keys().filter(key => key.starts_with(prefix))
  found = ids.filter_map(id => read(id).map(kept => (id, kept)))
  Map.of(found.sorted_by(each => each.1.place), each => each)
}

// Returns false if the browser wouldn't store it.
fn write(id: Str, kept: Kept?) -> Bool {
  is_stored = chest.set(id, kept.map(each => json.encode(each)))
  @stored = read_all()
  is_stored
}

// An id is never used twice, so a new pattern can't be taken for one that was deleted.
pub fn new_id() -> Text { prefix + page.uuid() }

// A conflict is when another tab has changed the threads too. Nothing is then stored.
pub type Keeping = done | refused(Refusal) | conflict(theirs: List<Track>)

// Adds a pattern, or changes the one that has this id, from a card that was opened on `opened`.
// The caller has to wait until no stored pattern is being rehearsed.
pub fn keep(id: Str, opened: Design, name: Str, playable: Playable) -> Keeping {
  if @shelf.refusal(id, name) is some(refusal) { return :refused(refusal) }
  place = @stored.values().last()?.place.saturating_add(1) else 0
  var kept = read(id) else Kept { name, threads: playable.threads, stars: 0, place }
  if not kept.revise(opened, Design { name, threads: playable.threads }) {
    return :conflict(kept.threads)
  }

  if write(id, kept) { :done } else { :refused(:no_storage) }
}

// Returns false if the browser wouldn't do it.
pub fn delete(id: Str) -> Bool { write(id, none) }

pub fn find(id: Str) -> Pattern? { @patterns.first_where(each => each.id == id) }

pub fn after(id: Str) -> Pattern? {
  @patterns.get(try @patterns.find_where(each => each.id == id) + 1)
}

pub fn best(id: Str) -> Stars { @shelf.find(id)?.stars else memory.best(id) }

// `worked` is the pattern as it was when the piece began.
pub fn record(worked: Pattern, stars: Stars) {
  if not worked.id.starts_with(prefix) { return memory.record(worked.id, stars) }
  var kept = read(worked.id) else return
  kept.earn(worked, stars)
  if not write(worked.id, kept) {
    toasts.show("This browser couldn't keep your stars.", kind: :error)
  }
}
