// The one thing to do next, as a button on the pillow.
import ./game
import ./keepsake { Keepsake }
import ./pillow
import ./point { Point }

const below_the_hem: Point = Point(pillow.width / 2.0, pillow.below_bobbins)

pub view Prompt() {
  match game.piece.phase {
    :ready => <Step
      label="Let go"
      at={game.piece.lace.working().end - Point(0.0, 42.0)}
      is_above={true}
      on.press={game.go()}
    />
    :running(_) => if game.is_paused {
      <Step label="Carry on" at={below_the_hem} on.press={game.go()}/>
    }
    :laid => <Step label="Pull the pins" at={below_the_hem} on.press={game.pull_pins()}/>
    :unpinned => if game.is_at_rest { <Finish/> }
  }
}

view Finish() {
  var is_open = false

  <Step label="Make it a doily" at={below_the_hem} on.press={@is_open = true}/>
  if @is_open { <Keepsake on.close={@is_open = false}/> }
}

// It hangs below `at`, or stands above it, so that its size never brings it nearer to a bobbin.
view Step(label: Str, at: Point, is_above: Bool = false, on.press) {
  <button
    id="next-step"
    autofocus
    class.above={is_above}
    style.left="{100.0 * at.x / pillow.width}%"
    style.top="{100.0 * at.y / pillow.height}%"
    on.click={on.press()}
  >
    {label}
  </button>
}
