// Bobbin Among the Pins: a game of making lace, one swinging bobbin at a time.
import ./board { Board }
import ./controls
import ./game
import ./panel { Panel }
import ./prompt { Prompt }

view Page() {
  <main class="table light" on.keydown={press_key(event)} on.keyup={release_key(event)}>
    <header>
      <h1>"Bobbin " <em>"among the"</em> " Pins"</h1>
    </header>
    <div class="stage">
      <Board/>
      <Prompt/>
    </div>
    <Panel/>
  </main>
}

fn press_key(event: KeyEvent) {
  if event.ctrl or event.alt or event.meta { return }
  match event.code {
    // Between runs, a fresh press of Space belongs to the button that has the focus.
    "Space" if not (game.is_moving or event.repeat) => return
    "ArrowDown" | "KeyS" => if not event.repeat { game.go() }
    "Escape" => game.pause()
    code if controls.control_for(code) is not none => controls.hold_key(code)
    else => return
  }

  event.prevent_default()
}

// A Space that's held past the end of a run mustn't press the button that has just appeared.
fn release_key(event: KeyEvent) {
  if controls.release_key(event.code) { event.prevent_default() }
}
