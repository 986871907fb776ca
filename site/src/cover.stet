// Keeps one piece in the browser's store, as a cloth keeps a pillow between sittings. It has a key
// to itself, so that neither saving it nor damage to it can touch a pattern or any stars.
import widgets/toasts
import ./piece { Piece }

const key = "piece"

// What this tab last found in the store, or left there.
var ours = Storage.get(:local, key)

// Whether this tab's piece would come back. Another tab may have put its own there.
pub var is_kept = @ours is not none

// A tab that's frozen doesn't hear of another's saves, so it looks again when it's shown.
task watch_other_tabs {
  loop {
    await Window.wait_for(["storage", "visibilitychange", "pageshow"])
    @is_kept = holds_ours()
  }
}

fn holds_ours() -> Bool { @ours is not none and is_unchanged() }

fn is_unchanged() -> Bool { Storage.get(:local, key) == @ours }

pub fn bring_back() -> Piece? { Piece.from_stored(try @ours) }

task report_damage {
  if @ours is none or bring_back() is not none { return }
  forget()
  toasts.show(
    "Your piece couldn't be brought back, so here's a fresh Twist.",
    kind: :error,
    duration: 15s,
  )
}

// Returns false, and leaves any older copy, if the browser wouldn't store it.
pub fn keep(piece: Piece) -> Bool {
  claim before Storage.set(_, written, _) { written == "piece" }
  claim if result { Storage.set returned true }

  // It never writes over a piece that this copy of the page hasn't seen.
  claim before Storage.set(_, _, _) { last is_unchanged returned true }

  text = piece.stored()
  if not Storage.set(:local, key, text) { return false }
  @ours = text
  @is_kept = true
  true
}

// Leaves another tab's piece alone.
pub fn forget() {
  claim before Storage.set(_, written, _) { written == "piece" }

  if holds_ours() { _ = Storage.set(:local, key, none) }
  @ours = none
  @is_kept = false
}
