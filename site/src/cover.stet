// Keeps one piece in the browser's store, as a cloth keeps a pillow between sittings. It has a key
// to itself, so that neither saving it nor damage to it can touch a pattern or any stars.
import widgets/toasts
import ./piece { Piece }

const key = "piece"

// What this tab last found in the store, or left there.
var ours = Storage.get(:local, key)

// Whether this tab's piece would come back.
pub live is_kept = @ours is not none

pub fn bring_back() -> Piece? { Piece.from_stored(try @ours) }

task report_damage {
  if @ours is none or bring_back() is not none { return }
  forget()
  toasts.show(
    "Your piece couldn't be brought back, so here's a fresh Twist.",
    kind: :error,
    duration: 15s,
  )
}

// Returns false, and leaves any older copy, if the browser wouldn't store it.
pub fn keep(piece: Piece) -> Bool {
  text = piece.stored()
  if not Storage.set(:local, key, text) { return false }
  @ours = text
  true
}

pub fn forget() {
  _ = Storage.set(:local, key, none)
  @ours = none
}
