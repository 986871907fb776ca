// A line beneath the bobbins that talks a newcomer through the first pattern.
import ./game
import ./pillow
import ./sampler
import ./winding { Side }

pub view Coach() {
  if game.chosen.name != sampler.patterns[0].name { return }
  if game.is_paused or not game.piece.has_thread_to_lay() { return }

  <p class="coach" style.top="{100.0 * pillow.below_bobbins / pillow.height}%">
    match heading() {
      :left => <span><kbd>"←"</kbd> " Swing left"</span>
      :right => <span><kbd>"→"</kbd> " Swing right"</span>
    }
    if game.ahead.next_request is some(next) {
      match next.crossing.pass() {
        :over => <span class="over"><kbd>"Space"</kbd> " Hold to go over"</span>
        :under => <span class="under">"Don't lift, and slip under"</span>
      }
    }
  </p>
}

// The bobbin heads for the outside of each pin, and back from the last.
fn heading() -> Side {
  if game.ahead.next_gate is some(gate) { return gate.side }
  if game.piece.route().gates().last()?.side == :left { :right } else { :left }
}
