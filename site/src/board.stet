// The pillow, with the pattern marked on it and the lace so far.
import ./controls
import ./cues
import ./game
import ./piece { Piece }
import ./pillow
import ./strokes
import ./things { Bobbin, Cushion, Knots, Layer, Pin }

pub view Board() {
  <svg
    id="pillow"
    viewBox="0 0 {pillow.width} {pillow.height}"
    role="img"
    aria-label="The lace pillow"
    class.unpinned={game.is_unpinned}
    class.still={game.is_paused or game.piece.phase == :laid or game.is_at_rest}
    class.steerable={game.piece.has_thread_to_lay()}
    on.pointerdown={
      // A finger would take too long to get here from the button.
      if controls.is_touch(event) { game.go() }
      controls.press_pillow(event)
    }
    on.pointermove={controls.move_pointer(event)}
    on.pointerup={controls.release_pointer(event)}
    on.pointercancel={
      controls.release_pointer(event)
      game.pause()
    }
  >
    <Cushion/>
    for i, at in game.chosen.pins key i { <circle class="pinhole" cx={at.x} cy={at.y} r="2.5"/> }
    <Routes piece={game.piece}/>
    <cues.Chalk/>
    <RestingBobbins/>
    if not game.hand.is_lifted { <WorkingBobbin/> }
    <Layer strands={game.shown} level={:under}/>
    <Layer strands={game.shown} level={:over}/>
    <Pins/>
    if not game.is_unpinned {
      for number, thread in game.piece.lace.threads key number {
        <Knots thread={thread} number={number}/>
      }
    }
    <cues.Rings/>
    <cues.Labels/>
    if game.hand.is_lifted { <WorkingBobbin/> }
  </svg>
}

view Pins() {
  live wrapped = game.piece.lace.working().winding.wraps.map(wrap => wrap.peg)

  for i, at in game.chosen.pins key i {
    <Pin at={at} is_wrapped={@wrapped.has(i)} is_pulled={game.is_unpinned}/>
  }
}

// The chalk lines of the threads that are still to be laid, and the eyelets at their ends.
view Routes(piece: Piece) {
  for number, route in piece.pattern.routes key number {
    if number >= piece.working() and piece.has_thread_to_lay() {
      <path
        class="route"
        class.current={number == piece.working()}
        d={strokes.path(route.course())}
      />
    }
    <g class="eyelets" stroke={strokes.dye(number)}>
      <circle cx={route.start().x} cy={route.start().y - 5.0} r="5"/>
      <circle cx={route.finish().x} cy={route.finish().y + 5.0} r="5"/>
    </g>
  }
}

view RestingBobbins() {
  for number, thread in game.piece.lace.threads key number {
    if number < game.piece.working() or not game.piece.has_thread_to_lay() {
      <Bobbin number={number} at={thread.end}/>
    }
  }
}

view WorkingBobbin() {
  if game.piece.has_thread_to_lay() {
    thread = game.piece.lace.working()
    <g id="working">
      <Bobbin
        number={game.piece.working()}
        at={thread.end}
        angle={(thread.end - thread.pivot()).angle()}
        is_lifted={game.hand.is_lifted}
      />

      // The ring marks the part of the bobbin that makes a crossing.
      <circle
        class="ring"
        class.raised={game.hand.is_lifted}
        transform={strokes.moved_to(thread.end)}
        r="15"
      />
    </g>
  }
}

// For the other thumb, on a touch screen. It's only hidden when there's nothing to lift, since a
// pad that was removed wouldn't hear that thumb come off it.
pub view LiftPad() {
  <div
    id="lift-pad"
    class.needed={game.piece.has_thread_to_lay()}
    class.raised={game.hand.is_lifted}
    on.pointerdown={controls.lift(event)}
    on.pointermove={}
    on.pointerup={controls.release_pointer(event)}
    on.pointercancel={controls.release_pointer(event)}
  >
    "Hold here to go over"
  </div>
}
