// What's beside the pillow: where the piece has got to, and what to do now.
import ./board { LiftPad }
import ./caught
import ./fate
import ./game
import ./lace { Lace }
import ./memory { Pace }
import ./piece { Piece }
import ./strokes

pub view Panel() {
  <aside>
    <LiftPad/>
    <hgroup>
      <h2>{game.chosen.name}</h2>
      <p>{game.chosen.hint}</p>
    </hgroup>
    <Spools piece={game.piece}/>
    <p role="status">{advice(game.piece)}</p>
    <Figures/>
    <div class="row">
      <button
        disabled={game.is_guided or not game.piece.has_thread_to_lay()}
        on.click={game.show_me()}
      >
        "Show me"
      </button>
      <StartAgain/>
    </div>
    <Settings/>
    if game.was_helped {
      <p class="note">"You had help, so this piece's stars won't be kept."</p>
    }
    if game.piece.has_thread_to_lay() { <Keys/> }
  </aside>
}

// This is a view of its own so that app.stet can let it, and no other part of the panel, throw the
// piece away.
view StartAgain() {
  <button on.click={game.start_over(game.chosen.id)}>"Start again"</button>
}

fn advice(piece: Piece) -> Text {
  if piece.phase == :unpinned { return verdict(piece.lace) }
  if piece.phase == :laid { return "Every thread is laid. Will it hold?" }
  passes = piece.pattern.requests_for(piece.working()).map(each => each.crossing.pass().name)
  plan = if passes.is_empty() {
    "Follow the dots round the pins."
  } else {
    "Go {passes.join(", ")}."
  }

  "Thread {piece.working() + 1} of {piece.pattern.routes.size}. {plan}"
}

fn verdict(lace: Lace) -> Text {
  how_to_hold = "To hold, a strand has to be over at one end and under at the other."
  outcome = match fate.of(lace) {
    :holds => "It holds! Every strand is woven in."
    :comes_apart(pieces) => "It holds, but it comes apart in {pieces} pieces."
    :sags(_) => "It sags in places. {how_to_hold}"
    :falls_loose => "It all falls loose. {how_to_hold}"
  }

  if not caught.has_loose_crossing(lace.ledger.crossings) { return outcome }
  "{outcome} Threads that only lie on one another aren't caught."
}

view Spools(piece: Piece) {
  <div class="spools" aria-hidden="true">
    for number in 0..piece.pattern.routes.size {
      <span
        class.waiting={number > piece.working()}
        style.background-color={strokes.dye(number)}
      ></span>
    }
  </div>
}

view Figures() {
  <dl class="figures">
    <div>
      <dt>"Crossed as asked"</dt>
      <dd>"{game.score.right.size} of {game.chosen.requests.size}"</dd>
    </div>
    <Fault label="Wrong way up" count={game.score.flipped.size}/>
    <Fault label="Not asked for" count={game.score.stray.size}/>
    if not game.piece.has_thread_to_lay() { <Fault label="Missed" count={game.score.unmade.size}/> }
    if game.is_unpinned {
      <div>
        <dt>"Strands that hold"</dt>
        <dd>"{game.woven.count(strand => strand.holds)} of {game.woven.size}"</dd>
      </div>
    }
  </dl>
}

view Fault(label: Str, count: Int) {
  if count > 0 { <div class="bad"><dt>{label}</dt><dd>"{count}"</dd></div> }
}

view Settings() {
  <div class="segmented" role="group" aria-label="Pace">
    for pace in Pace.all {
      <button class="plain" aria-pressed={pace == memory.pace} on.click={memory.set_pace(pace)}>
        {pace.label}
      </button>
    }
  </div>
  <label>
    <input
      type="checkbox"
      role="switch"
      checked={memory.has_sound}
      on.change={memory.set_sound(checked)}
    />
    "Sound"
  </label>
}

view Keys() {
  <dl class="keys">
    <dt><kbd>"↓"</kbd></dt><dd>"Start a run"</dd>
    <dt><kbd>"←"</kbd><kbd>"→"</kbd></dt><dd>"Hold to swing"</dd>
    <dt><kbd>"Space"</kbd></dt><dd>"Hold to go over"</dd>
    <dt><kbd>"Esc"</kbd></dt><dd>"Pause it"</dd>
  </dl>
  <p class="for-mouse">"Or lead with the mouse, and hold its button to go over."</p>
  <p class="for-touch">"Keep a finger on the pillow, and the bobbin swings toward it."</p>
}
