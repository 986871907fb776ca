// Bobbin Among the Pins: a game of making lace, one swinging bobbin at a time.
import widgets/dialog
import widgets/toasts
import ./bench
import ./board { Board }
import ./card
import ./chest
import ./coach { Coach }
import ./collection
import ./controls
import ./copies
import ./cover
import ./editor { Editor }
import ./game
import ./keepsake
import ./memory
import ./panel { Panel }
import ./picker { Picker }
import ./piece { Piece }
import ./playable
import ./prompt { Prompt }

// Only these controls throw a piece away: a pattern's button, Start again, and the doily's Try
// again and On to.
claim never uses game.start_over except [picker.Picker, panel.StartAgain, keepsake.NextPiece]
claim never uses game.begin except [game.start_over]
claim never uses bench.begin except [game.begin]
claim never uses Piece.new except [bench.begin, bench.opening_piece, playable.rehearse]

// A stored piece reaches the pillow only as the page opens, or to catch up with another copy.
claim never uses Piece.from_stored except [cover.bring_back]

claim never uses cover.bring_back except [
  bench.opening_piece,
  cover.report_damage,
  cover.look,
  cover.take_newer,
]

claim never uses cover.take_newer except [copies.catch_up]

// It replaces a half-made piece that isn't kept only if the player agrees.
claim before bench.take_newer() {
  Piece.is_half_made returned false or cover.is_kept returned true or dialog.confirm returned true
}

// A copy of the page looks for a newer piece before it stores its own, or takes stars for it.
claim before cover.keep(_) { cover.look returned :as_seen | :emptied_or_damaged }
claim before collection.record(_, _) { cover.look returned :as_seen | :emptied_or_damaged }

// Whichever control it is, a half-made piece goes only if the player agrees.
claim before game.begin(_) {
  Piece.is_half_made returned false or dialog.confirm returned true
}

// Only the game's own keys, controls and clock work a piece, so nothing on the card can.
claim never uses bench.release except [press_key, board.Board, prompt.Prompt, panel.Panel]
claim never uses bench.advance except [game.swing]
claim never uses bench.pull_pins except [prompt.Prompt]

// Only pulling the pins earns stars, so bringing a piece back doesn't. One that had help earns
// none.
claim never uses collection.record except [game.pull_pins]
claim before collection.record(_, _) { Piece.was_helped returned false }

// A pattern is deleted only after a yes.
claim before collection.delete(_) { dialog.confirm returned true }

// Nothing is stored but through the chest or memory's slots, which outlast a killed browser.
claim never uses Storage.set except [chest.set, memory.record, memory.set_pace, memory.set_sound]

view Page() {
  <main class="table light" on.keydown={press_key(event)} on.keyup={release_key(event)}>
    <header>
      <h1>"Bobbin " <em>"among the"</em> " Pins"</h1>
      <p>"Swing round the pins, weave over and under, and see if your lace holds."</p>
    </header>
    <Picker/>
    <div class="stage">
      <Board/>
      <Coach/>
      <Prompt/>
    </div>
    <Panel/>
    <Editor/>
    <dialog.ConfirmDialog/>
    <toasts.ToastList/>
  </main>
}

fn press_key(event: KeyEvent) {
  if card.is_open or event.ctrl or event.alt or event.meta { return }
  match event.code {
    "ArrowDown" | "KeyS" => if not event.repeat { game.go() }
    "Escape" => game.pause()
    code if controls.control_for(code) is not none => controls.hold_key(code)
    else => return
  }

  // Between runs, a fresh press of Space also works the button that has the focus.
  if event.code != "Space" or game.is_moving or event.repeat { event.prevent_default() }
}

fn release_key(event: KeyEvent) {
  controls.release_key(event.code)

  // Space works a button as it comes up, even if it went down before the run began.
  if event.code == "Space" and game.is_moving { event.prevent_default() }
}
