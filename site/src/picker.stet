// The list of patterns to choose from.
import icons { Icon }
import ./card
import ./collection
import ./doily { Doily }
import ./game
import ./keepsake { Rating }
import ./sag
import ./strands

pub view Picker() {
  <nav aria-label="Patterns">
    <div class="entries">
      // A name can hold any character, so the ids on the page go by place in the list.
      for i, each in collection.patterns {
        <div class="entry" id="entry-{i}">
          <button
            class="plain choice"
            aria-label={each.name}
            aria-describedby="best-{i}"
            aria-pressed={each.id == game.chosen.id}
            on.click={game.start_over(each.id)}
          >
            <Doily
              name="{i}"
              woven={sag.hang(strands.planned(each), 1.0)}
              repeats={4}
              weight={34.0}
              label={each.name}
            />
            <span>
              <strong>{each.name}</strong>
              <span id="best-{i}"><Rating stars={collection.best(each.id)}/></span>
            </span>
          </button>
          if collection.shelf.find(each.id) is not none {
            <button
              class="plain change"
              aria-label="Change or share {each.name}"
              title="Change, share or delete it"
              on.click={card.open_kept(each.id)}
            >
              <Icon name={icons.pencil}/>
            </button>
          }
        </div>
      }
    </div>
    if collection.is_rehearsing { <p class="muted">"Laying out your patterns…"</p> }
    <button id="prick" class="plain choice" on.click={card.open_blank()}>
      <span class="blank"><Icon name={icons.plus}/></span>
      "Prick your own"
    </button>
  </nav>
}
