// The list of patterns to choose from.
import widgets/dialog
import ./doily { Doily }
import ./game
import ./keepsake { Rating }
import ./memory
import ./pattern { Pattern }
import ./sag
import ./sampler
import ./strands

pub view Picker() {
  <nav aria-label="Patterns">
    for each in sampler.patterns {
      <button
        class="plain"
        aria-label={each.name}
        aria-describedby="best-{each.name}"
        aria-pressed={each.name == game.chosen.name}
        on.click={choose(each)}
      >
        <Doily
          name={each.name}
          woven={sag.hang(strands.planned(each), 1.0)}
          repeats={4}
          weight={34.0}
          label={each.name}
        />
        <span>
          <strong>{each.name}</strong>
          <span id="best-{each.name}"><Rating stars={memory.best(each.name)}/></span>
        </span>
      </button>
    }
  </nav>
}

action choose(pattern: Pattern) {
  skip if running

  game.pause()
  if game.piece.is_half_made() {
    detail = "The threads that you've laid will be taken off the pillow."
    if not await dialog.confirm(
      "Leave this piece?",
      detail: detail,
      accept: "Leave it",
      decline: "Stay",
    ) {
      return
    }
  }

  switch_to(pattern)
}

// This has a name so that app.stet can say when it may happen.
fn switch_to(pattern: Pattern) { game.begin(pattern) }
