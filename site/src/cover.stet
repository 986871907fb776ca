// Keeps one piece in the browser's store, as a cloth keeps a pillow between sittings. It has a key
// to itself, so that neither saving it nor damage to it can touch a pattern or any stars.
import widgets/toasts
import ./chest
import ./piece { Piece }

pub const key = "piece"

// What this tab last found in the store, or left there.
var seen = chest.get(key)

// Whether that's this tab's piece, which would then come back.
var holds_ours = @seen is not none

pub fn is_kept() -> Bool { @holds_ours }

fn is_unchanged() -> Bool { chest.get(key) == @seen }

pub fn bring_back() -> Piece? { Piece.from_stored(try chest.get(key)) }

// What's in the store, against what this tab last saw there.
pub type Found = as_seen | newer_piece | emptied_or_damaged

pub fn look() -> Found {
  if is_unchanged() { return :as_seen }
  if bring_back() is none { :emptied_or_damaged } else { :newer_piece }
}

// Makes the stored piece this tab's own.
pub fn take_newer() -> Piece? {
  newer = try bring_back()
  @seen = chest.get(key)
  @holds_ours = true
  newer
}

// This tab's piece then counts as unkept, and its next save replaces what's stored.
pub fn pass_over() {
  @seen = chest.get(key)
  @holds_ours = false
}

task report_damage {
  if @seen is none or bring_back() is not none { return }
  forget()
  toasts.show(
    "Your piece couldn't be brought back, so here's a fresh Twist.",
    kind: :error,
    duration: 15s,
  )
}

// Returns false, and leaves any older copy, if the browser wouldn't store it.
pub fn keep(piece: Piece) -> Bool {
  claim before Storage.set(_, written, _) { written == "piece" }
  claim if result { Storage.set returned true }

  // It never writes over a piece that this copy of the page hasn't seen.
  claim before Storage.set(_, _, _) { last is_unchanged returned true }

  text = piece.stored()
  if not (is_unchanged() and chest.set(key, text)) { return false }
  @seen = text
  @holds_ours = true
  true
}

// For a step that can't be undone. If that can't be stored, the older copy mustn't come back.
pub fn keep_or_forget(piece: Piece) {
  if not keep(piece) { forget() }
}

// Erases this tab's piece, and leaves another's alone.
fn forget() {
  claim before Storage.set(_, written, _) { written == "piece" }

  if @holds_ours and is_unchanged() {
    _ = chest.set(key, none)
    @seen = none
  }

  @holds_ours = false
}
