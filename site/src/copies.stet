// A browser has one piece, however many copies of the page are open. This decides what to do when
// the store no longer holds what this copy last saw there.
import storage
import ./bench
import ./cover
import ./leaving

pub type Standing = up_to_date | overtaken

// How often another copy has been found to have a newer piece.
pub var times_overtaken = 0

// Looks at the store, and shows any newer piece, or asks whether to. A caller that's told it's been
// overtaken has to stop, since whatever the player just did was meant for the older piece.
pub fn reconcile() -> Standing {
  match cover.look() {
    :as_seen => :up_to_date
    :newer_piece => {
      catch_up()
      :overtaken
    }
    :emptied_or_damaged => {
      cover.pass_over()
      :up_to_date
    }
  }
}

action catch_up() {
  skip if running

  @times_overtaken += 1
  bench.stop_the_bobbin()
  if bench.piece.is_half_made() and not cover.is_kept() {
    if not await leaving.ask(
      "This browser couldn't keep it, and has since kept another tab's. If you stay and work on this one, it will replace that."
    ) {
      return cover.pass_over()
    }
  }

  bench.take_newer()
}

// This also hears of a piece that's put back after the browser was killed.
live other_tabs = storage.watch(cover.key, on.outside_change: _ = reconcile())

// A tab that's frozen doesn't hear of another's saves, so it looks again when it's shown.
task reconcile_when_shown {
  loop {
    await Window.wait_for(["visibilitychange", "pageshow"])
    _ = reconcile()
  }
}
