// The one thing to do next, as a button on the pillow.
import ./game
import ./pillow
import ./point { Point }

pub view Prompt() {
  match game.piece.phase {
    :ready => <Step
      label="Let go"
      at={game.piece.route().start() + Point(0.0, 128.0)}
      on.press={game.go()}
    />
    :running(_) => if game.is_paused {
      <Step label="Carry on" at={pillow.spot(0.0, 12.9)} on.press={game.go()}/>
    }
    :laid | :unpinned => {}
  }
}

view Step(label: Str, at: Point, on.press) {
  <button
    id="next-step"
    autofocus
    style.left="{100.0 * at.x / pillow.width}%"
    style.top="{100.0 * at.y / pillow.height}%"
    on.click={on.press()}
  >
    {label}
  </button>
}
