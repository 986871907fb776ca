// The threads that are on the card, as they're drawn. They keep every pick, even one that's run
// straight through, so that picks can be taken back one at a time.
import ./track { Hole, Track }

pub const most_threads = 6

pub type Draft { pub readonly threads: List<Track> }
  claim @threads.size <= most_threads
  // Threads are drawn one at a time.
  claim every i in 0..@threads.size - 1 { @threads[i].is_finished() }

pub fn Draft.new() -> Draft { Draft { threads: [] } }

// Returns none if these can't have been drawn on the card.
pub fn Draft.of(take threads: List<Track>) -> Draft? {
  claim if result is some(draft) { draft.threads == threads }

  if threads.size > most_threads or not threads.all(each => each.is_finished()) { return none }
  Draft { threads }
}

pub fn Draft.trimmed(self) -> List<Track> { @threads.map(each => each.trimmed()) }

// The last pick of the thread that's being drawn, if one is.
pub fn Draft.loose_end(self) -> Hole? {
  newest = try @threads.last()
  if newest.is_finished() { none } else { newest.end() }
}

pub fn Draft.is_full(self) -> Bool { @threads.size == most_threads }

pub fn Draft.may_pick(self, hole: Hole) -> Bool {
  if @loose_end() is some(end) { end.leads_to(hole) } else { hole.row == 0 and not @is_full() }
}

pub fn Draft.pick(edit self, hole: Hole) {
  claim if old @may_pick(hole) { @threads.last()?.end() == hole } else { self == old self }

  if not @may_pick(hole) { return }
  begun = if @loose_end() is none { none } else { @threads.pop() }
  @threads.push(Track { holes: (begun?.holes else []) + [hole] })
}

pub fn Draft.take_back(edit self) {
  holes = @threads.pop()?.holes else return
  if holes.size > 1 { @threads.push(Track { holes: holes[..holes.size - 1] }) }
}

pub fn Draft.remove(edit self, thread: Int) {
  require 0 <= thread < @threads.size
  claim @threads == (old @threads).without(thread)

  _ = @threads.remove(thread)
}

pub fn Draft.may_mirror(self, thread: Int) -> Bool {
  @threads.get(thread) is some(each) and each.is_finished() and not @is_full()
}

// The image follows the finished threads, so one that's being drawn can still be carried on.
pub fn Draft.mirror(edit self, thread: Int) {
  if not @may_mirror(thread) { return }
  place = if @loose_end() is none { @threads.size } else { @threads.size - 1 }
  @threads.insert(place, @threads[thread].mirrored())
}
