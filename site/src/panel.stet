// What's beside the pillow: where the piece has got to, and what to do now.
import ./game
import ./piece { Piece }
import ./strokes

pub view Panel() {
  <aside>
    <hgroup>
      <h2>{game.piece.pattern.name}</h2>
      <p>{game.piece.pattern.hint}</p>
    </hgroup>
    <Spools piece={game.piece}/>
    <p role="status">{advice(game.piece)}</p>
    <Figures/>
    <Keys/>
  </aside>
}

fn advice(piece: Piece) -> Text {
  if not piece.has_thread_to_lay() { return "Every thread is laid. Will it hold?" }
  passes = piece.pattern.requests_for(piece.working()).map(each => each.crossing.pass().name)
  plan = if passes.is_empty() {
    "Follow the dots round the pins."
  } else {
    "Go {passes.join(", ")}."
  }

  "Thread {piece.working() + 1} of {piece.pattern.routes.size}. {plan}"
}

view Spools(piece: Piece) {
  <div class="spools" aria-hidden="true">
    for number in 0..piece.pattern.routes.size {
      <span
        class.waiting={number > piece.working()}
        style.background-color={strokes.dye(number)}
      ></span>
    }
  </div>
}

view Figures() {
  <dl class="figures">
    <div>
      <dt>"Crossed as asked"</dt>
      <dd>"{game.score.right.size} of {game.piece.pattern.requests.size}"</dd>
    </div>
    <Fault label="Wrong way up" count={game.score.flipped.size}/>
    <Fault label="Not asked for" count={game.score.stray.size}/>
    if not game.piece.has_thread_to_lay() { <Fault label="Missed" count={game.score.unmade.size}/> }
  </dl>
}

view Fault(label: Str, count: Int) {
  if count > 0 { <div class="bad"><dt>{label}</dt><dd>"{count}"</dd></div> }
}

view Keys() {
  <dl class="keys">
    <dt><kbd>"↓"</kbd></dt><dd>"Start a run"</dd>
    <dt><kbd>"←"</kbd><kbd>"→"</kbd></dt><dd>"Hold to swing"</dd>
    <dt><kbd>"Space"</kbd></dt><dd>"Hold to go over"</dd>
    <dt><kbd>"Esc"</kbd></dt><dd>"Pause it"</dd>
  </dl>
}
