// What's on the card, while a pattern is being pricked.
import router
import unicode
import widgets/dialog
import widgets/toasts
import ./collection
import ./controls
import ./design { Design }
import ./draft { Draft }
import ./flaw { Flaw }
import ./game
import ./playable { Verdict }
import ./rehearsals
import ./shelf { Refusal }
import ./track { Hole, Track }

const blank: Design = Design { name: "", threads: [] }

const damaged_link = "That pattern's link is damaged. Ask for it again, and copy all of it."

pub var is_open = false
pub var draft = Draft()
pub var name = ""

// The pattern's id, which is a fresh one unless it's been kept before.
var id = ""

// What the card showed when it was opened.
var opened = blank

// Why the last press of Keep it came to nothing.
var setback: Refusal? = none

pub live threads = @draft.trimmed()
pub live pattern = track.pattern_of(@threads)

live plain_flaw = flaw.first_in(@threads)

// This is none while the threads are being rehearsed.
pub live verdict: Verdict? = if @plain_flaw is some(found) {
  :flawed(found)
} else {
  rehearsals.verdicts.get(@threads)
}

pub live first_flaw: Flaw? = if @verdict is some(:flawed(found)) { found } else { none }
pub live marked: List<Int> = @first_flaw?.threads() else []

// Whether there's a flaw that drawing on won't mend.
pub live needs_mending = @first_flaw is some(found) and found is not :too_few | :unfinished(_)

// A missing name isn't complained of until it's needed.
pub live refusal: Refusal? = match collection.shelf.refusal(@id, @name) {
  none | some(:no_name) => @setback
  some(other) => other
}

// The pattern as it's now listed, if it is.
pub live kept_design: Design? = collection.shelf.find(@id)?.design()
live drawn = Design { name: unicode.trim(@name), threads: @threads }
pub live has_changes = @is_open and @drawn != (@kept_design else blank)

task rehearse {
  run while @verdict is none
  restart on @threads

  rehearsals.ask_for(@threads)
}

task ask_before_leaving {
  run while @has_changes

  await router.ask_before_leaving("Leave the card?")
}

task watch_for_links {
  restart on router.fragment()

  if not design.is_link(router.fragment()) { return }
  shown = Design.from_fragment(router.fragment())
  if shown is some(found) and Draft.of(found.threads) is not none {
    // A change of address declines any question, so this one waits for that to be over.
    if @has_changes { await sleep(100ms) }
    if await may_discard() { return open(collection.new_id(), found) }
  } else {
    report_damage()
  }

  forget_link()
}

action report_damage() {
  restart if running

  _ = await toasts.show_with_button(damaged_link, "OK", kind: :error, duration: 0s)
}

// A link stays in the address for as long as its pattern is on the card.
fn forget_link() {
  if design.is_link(router.fragment()) { router.replace("/") }
}

pub fn open_blank() { open(collection.new_id(), blank) }

pub fn open_kept(kept_id: Str) {
  if collection.shelf.find(kept_id) is some(own) { open(kept_id, own.design()) }
}

fn open(pattern_id: Str, shown: Design) {
  report_damage.stop()
  game.pause()
  controls.release_all()
  @draft = Draft.of(shown.threads) else panic("it's been drawn before")
  @id = pattern_id
  @opened = shown
  set_name(shown.name)
  @is_open = true
}

fn shut() {
  @is_open = false
  forget_link()
}

pub fn set_name(to: Str) {
  @name = to
  @setback = none
}

pub fn pick(hole: Hole) { @draft.pick(hole) }
pub fn take_back() { @draft.take_back() }
pub fn remove(thread: Int) { @draft.remove(thread) }
pub fn mirror(thread: Int) { @draft.mirror(thread) }

pub action keep() {
  skip if running

  await keep_in_place_of(@opened.threads)
}

// `replaced` are the only threads that the player has agreed to lose.
fn keep_in_place_of(replaced: List<Track>) {
  // The name and the room can't be judged until it's known which stored patterns count.
  await until @verdict is not none and not collection.is_rehearsing
  some(:playable(found)) = @verdict else return
  match collection.keep(@id, Design { name: @opened.name, threads: replaced }, @drawn.name, found) {
    :done => show_in_the_list()
    :refused(why) => {
      @setback = why
      Window.focus("pattern-name")
    }
    :conflict(theirs) => if await ask_to_replace() { await keep_in_place_of(theirs) }
  }
}

fn ask_to_replace() -> Bool {
  await dialog.confirm(
    "Replace the other tab's threads?",
    detail: "Another tab has changed this pattern's threads since you opened it. Keeping yours will clear its stars.",
    accept: "Replace them",
    decline: "Stay",
    is_destructive: true,
  )
}

fn show_in_the_list() {
  shut()
  if collection.patterns.find_where(each => each.id == @id) is some(place) {
    Window.scroll_into_view("entry-{place}")
  }
}

pub action delete() {
  skip if running

  keep.stop()
  doomed = @kept_design else return
  doomed_id = @id
  if not await dialog.confirm(
    "Delete “{doomed.name}”?",
    detail: "Its stars will go too.",
    accept: "Delete it",
    decline: "Stay",
    is_destructive: true,
  ) {
    return
  }

  if not collection.delete(doomed_id) {
    return toasts.show("This browser couldn't delete it.", kind: :error)
  }

  shut()
  Window.focus("prick")
}

pub action close() {
  skip if running

  if await may_discard() { shut() }
}

fn may_discard() -> Bool {
  keep.stop()
  not @has_changes
    or await dialog.confirm(
      "Close the card?",
      detail: "What you haven't kept will be lost.",
      accept: "Discard it",
      decline: "Stay",
    )
}
