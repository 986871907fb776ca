// The list of patterns to choose from.
import ./doily { Doily }
import ./game
import ./keepsake { Rating }
import ./memory
import ./sag
import ./sampler
import ./strands

pub view Picker() {
  <nav aria-label="Patterns">
    for each in sampler.patterns {
      <button
        class="plain"
        aria-label={each.name}
        aria-describedby="best-{each.name}"
        aria-pressed={each.name == game.chosen.name}
        on.click={game.start_over(each)}
      >
        <Doily
          name={each.name}
          woven={sag.hang(strands.planned(each), 1.0)}
          repeats={4}
          weight={34.0}
          label={each.name}
        />
        <span>
          <strong>{each.name}</strong>
          <span id="best-{each.name}"><Rating stars={memory.best(each.name)}/></span>
        </span>
      </button>
    }
  </nav>
}
