// The patterns that can be played: the six, and then the player's own.
import json { Json }
import unicode
import ./design { Design }
import ./draft { Draft }
import ./pattern { Pattern }
import ./playable { Playable }
import ./sampler
import ./tally { Stars }
import ./track { Track }

pub const most_patterns = 24
pub const longest_name = 20

// One of the player's patterns, as the browser stores it. `place` rises in the order first kept.
pub data Kept { name: Text, threads: List<Track>, stars: Stars, place: u32 }
pub Kept is Json { is_saved = true }

// Returns none if the text is damaged.
pub fn Kept.read(text: Str) -> Kept? {
  kept = try json.try_decode<Kept>(text)
  Kept { ..kept, threads: (try Draft.of(kept.threads)).trimmed() }
}

pub fn Kept.design(self) -> Design { Design { name: @name, threads: @threads } }

// Takes just what was changed on a card that showed `opened`, since another tab may have changed
// the rest. Returns false, and takes nothing, if both have changed the threads, differently.
pub fn Kept.revise(edit self, opened: Design, drawn: Design) -> Bool {
  spec is_redrawn = drawn.threads != opened.threads
  claim result
    == (not is_redrawn or old @threads == opened.threads or old @threads == drawn.threads)
  claim if result {
    @threads == (if is_redrawn { drawn.threads } else { old @threads })
      and @name == (if drawn.name != opened.name { drawn.name } else { old @name })
      and @place == old @place
  } else {
    self == old self
  }

  claim @stars == if @threads == old @threads { old @stars } else { 0 }

  if drawn.threads != opened.threads and drawn.threads != @threads {
    if @threads != opened.threads { return false }
    @threads = drawn.threads
    @stars = 0
  }

  if drawn.name != opened.name { @name = drawn.name }
  true
}

// Takes the stars of a piece that was begun on `worked`, which this pattern may no longer be.
pub fn Kept.earn(edit self, worked: Pattern, stars: Stars) {
  claim self == Kept { ..old self, stars: @stars }
  claim @stars == if @has_routes_of(worked) { max(stars, old @stars) } else { old @stars }

  if @has_routes_of(worked) { @stars = max(stars, @stars) }
}

fn Kept.has_routes_of(self, pattern: Pattern) -> Bool {
  @threads.filter_map(each => each.route()) == pattern.routes
}

pub type Refusal = no_name | long_name | name_taken(by: Text) | full | no_storage

pub fn Refusal.words(self) -> Text {
  match self {
    :no_name => "Give it a name."
    :long_name => "A name can have at most {longest_name} characters."
    :name_taken(by) => "There's already a pattern named “{by}”. Choose another name."
    :full => "This browser can't keep more than {most_patterns} patterns. Delete one to make room."
    :no_storage => "This browser couldn't keep it. Its storage is full, or turned off."
  }
}

// `key` is what a name is compared by.
pub data Own { id: Text, name: Text, key: Text, stars: Stars, playable: Playable }

pub fn Own.design(self) -> Design { Design { name: @name, threads: @playable.threads } }

pub type Shelf { pub readonly own: List<Own> }
  claim @own.size <= most_patterns
  // No two patterns have the same name, ignoring case, and nor has one the name of any of the six.
  claim every each in @own {
    each.key == unicode.name_key(each.name)
      and every other in sampler.patterns { unicode.name_key(other.name) != each.key }
  }
  claim every later in 0..@own.size {
    every earlier in 0..later { @own[earlier].key != @own[later].key }
  }

pub fn Shelf.new() -> Shelf { Shelf { own: [] } }

// Why a pattern can't be kept by this name. It's a new one, unless the shelf has its id.
pub fn Shelf.refusal(self, id: Str, name: Str) -> Refusal? {
  if @own.size == most_patterns and @find(id) is none { return :full }
  length = unicode.grapheme_count(unicode.trim(name))
  if length == 0 { return :no_name }
  if length > longest_name { return :long_name }
  key = unicode.name_key(name)
  if sampler.patterns.first_where(each => unicode.name_key(each.name) == key) is some(other) {
    return :name_taken(other.name)
  }

  :name_taken(@own[try @own.find_where(each => each.key == key and each.id != id)].name)
}

// Leaves out a pattern that the card wouldn't have kept.
pub fn Shelf.add(edit self, id: Str, name: Str, stars: Stars, playable: Playable) {
  claim (old @own).is_prefix_of(@own)

  trimmed = unicode.trim(name)
  if @find(id) is not none or @refusal(id, trimmed) is not none { return }
  @own.push(Own { id, name: trimmed, key: unicode.name_key(trimmed), stars, playable })
}

pub fn Shelf.find(self, id: Str) -> read Own? {
  @own.get(try @own.find_where(each => each.id == id))
}

pub fn Shelf.patterns(self) -> List<Pattern> {
  sampler.patterns + @own.map(each => Pattern {
    ..each.playable.pattern,
    id: each.id,
    name: each.name,
    hint: "A pattern of your own.",
  })
}
