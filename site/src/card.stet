// What's on the card, while a pattern is being pricked.
import widgets/dialog
import ./controls
import ./draft { Draft }
import ./flaw { Flaw }
import ./game
import ./playable { Verdict }
import ./rehearsals
import ./track { Hole }

pub var is_open = false
pub var draft = Draft()

pub live threads = @draft.trimmed()
pub live pattern = track.pattern_of(@threads)

live plain_flaw = flaw.first_in(@threads)

// This is none while the threads are being rehearsed.
pub live verdict: Verdict? = if @plain_flaw is some(found) {
  :flawed(found)
} else {
  rehearsals.verdicts.get(@threads)
}

pub live first_flaw: Flaw? = if @verdict is some(:flawed(found)) { found } else { none }
pub live marked: List<Int> = @first_flaw?.threads() else []

// Whether there's a flaw that drawing on won't mend.
pub live needs_mending = @first_flaw is some(found) and found is not :too_few | :unfinished(_)

live has_changes = not @threads.is_empty()

task rehearse {
  run while @verdict is none
  restart on @threads

  rehearsals.ask_for(@threads)
}

pub fn open_blank() {
  game.pause()
  controls.release_all()
  @draft = Draft()
  @is_open = true
}

pub fn pick(hole: Hole) { @draft.pick(hole) }
pub fn take_back() { @draft.take_back() }
pub fn remove(thread: Int) { @draft.remove(thread) }
pub fn mirror(thread: Int) { @draft.mirror(thread) }

pub action close() {
  skip if running

  if await may_discard() { @is_open = false }
}

fn may_discard() -> Bool {
  not @has_changes
    or await dialog.confirm(
      "Close the card?",
      detail: "What you haven't kept will be lost.",
      accept: "Discard it",
      decline: "Stay",
    )
}
