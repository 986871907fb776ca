// The finished piece, worked round into a doily to keep.
import browser
import widgets/dialog
import ./collection
import ./doily { Doily }
import ./game
import ./tally { Stars }

pub view Keepsake(on.close) {
  <dialog.Dialog class="keepsake" aria-label="Your doily" on.close={on.close()}>
    <h2>"Your {game.chosen.name} " <Rating stars={game.score.stars()}/></h2>
    <p>"Your own lace, repeated in rings, just as it hung."</p>
    <div class="mount">
      <Doily
        name="yours"
        woven={game.shown}
        repeats={12}
        weight={7.0}
        label="Your lace as a doily"
      />
    </div>
    <footer>
      <button on.click={on.close()}>"Back"</button>
      <button on.click={save()}>"Save picture"</button>
      <NextPiece/>
    </footer>
  </dialog.Dialog>
}

// Of the dialog's buttons, app.stet lets only these throw the piece away. Neither takes the
// focus, or one press too many would lose the doily.
view NextPiece() {
  <button on.click={game.start_over(game.chosen.id)}>"Try again"</button>
  if collection.after(game.chosen.id) is some(next) {
    <button class="primary" on.click={game.start_over(next.id)}>"On to {next.name}"</button>
  }
}

pub view Rating(stars: Stars) {
  <span class="stars" role="img" aria-label="{stars} of 3 stars">
    "{"★".repeat(stars)}{"☆".repeat(3 - stars)}"
  </span>
}

fn save() {
  drawing = document.get_element_by_id("doily-yours") else return
  text = XMLSerializer().serialize_to_string(drawing)
  Files.download(File([text], "{game.chosen.name.lower_ascii()}-doily.svg"))
}
