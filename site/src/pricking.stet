// The card's holes, with the threads that have been pricked on it. It's drawn to the pillow's
// measurements, and a button lies over each hole.
import widgets/list_keys
import ./card
import ./strands
import ./strokes { dye, moved_to }
import ./things { Layer, Pin }
import ./track { Hole, Track, last_column, last_row }

const holes: List<Hole> = List.filled_by((last_row + 1) * (last_column + 1), i => Hole {
  column: i % (last_column + 1),
  row: i / (last_column + 1),
})

pub view Pricking() {
  // Only the hole that last had the focus is a stop for Tab.
  var cursor = Hole { column: last_column / 2, row: 0 }
  var aimed: Hole? = none

  <div class="pricking">
    <Drawing aimed={@aimed}/>
    <div
      class="holes"
      role="group"
      aria-label="Holes"
      on.keydown={press_key(event, @cursor)}
      on.pointerleave={@aimed = none}
    >
      for hole in holes key hole.name() {
        <button
          type="button"
          class="plain"
          id="hole-{hole.name()}"
          aria-label={hole.name()}
          aria-disabled={not card.draft.may_pick(hole)}
          tabindex={if hole == @cursor { 0 } else { -1 }}
          autofocus={hole == Hole { column: last_column / 2, row: 0 }}
          on.focus={
            @cursor = hole
            @aimed = hole
          }
          on.pointerenter={@aimed = hole}
          on.click={pick(hole)}
        ></button>
      }
    </div>
  </div>
}

fn focus(hole: Hole) { Window.focus("hole-{hole.name()}") }

// Once a thread is finished, the keys go back up to where the next can start.
fn pick(hole: Hole) {
  if not card.draft.may_pick(hole) { return }
  card.pick(hole)
  if hole.row == last_row { focus(Hole { ..hole, row: 0 }) }
}

fn press_key(event: KeyEvent, cursor: Hole) {
  if event.ctrl or event.alt or event.meta { return }
  if list_keys.move_for(event.key, :row) is some(move) {
    focus(Hole { ..cursor, column: moved(cursor.column, move, last_column) })
  } else if list_keys.move_for(event.key, :column) is some(move) {
    focus(Hole { ..cursor, row: moved(cursor.row, move, last_row) })
  } else if event.key == "Backspace" {
    card.take_back()
    if card.draft.loose_end() is some(end) { focus(end) }
  } else {
    return
  }

  event.prevent_default()
}

fn moved(from: Size, move: list_keys.Move, last: Size) -> Int {
  list_keys.item_after(move, from, last + 1, :stop, _ => true) else from
}

view Drawing(aimed: Hole?) {
  live woven = strands.planned(card.pattern)

  <svg viewBox="0 -8 756 756" aria-hidden="true">
    <Ruling aimed={aimed}/>
    for thread in card.marked {
      if card.pattern.routes.get(thread) is some(route) {
        <path class="marked marked-{thread}" d={strokes.path(route.course())}/>
      }
    }
    for i, request in card.pattern.requests key i {
      <circle
        class="crossing wants-{request.crossing.pass().name}"
        transform={moved_to(request.at)}
        r="15"
      />
    }
    if card.draft.loose_end() is some(end) and aimed is some(next) and end.leads_to(next) {
      <path class="reach" d={strokes.path([end.spot(), next.spot()])}/>
    }
    <Layer strands={@woven} level={:under}/>
    <Layer strands={@woven} level={:over}/>
    for i, at in card.pattern.pins key i { <Pin at={at} is_wrapped={false} is_pulled={false}/> }
    for number, thread in card.threads key number { <Ends number={number} thread={thread}/> }
  </svg>
}

// The holes, with their letters and numbers.
view Ruling(aimed: Hole?) {
  for column in 0..=last_column {
    <text class.lit={aimed?.column == column} x={Hole { column, row: 0 }.spot().x} y="26">
      {track.letter(column)}
    </text>
  }
  for row in 0..=last_row {
    <text class.lit={aimed?.row == row} x="24" y={Hole { column: 0, row }.spot().y + 7.0}>
      "{row}"
    </text>
  }
  <path class="fold" d="M{Hole { column: last_column / 2, row: 0 }.spot().x} 40V728"/>
  for hole in holes key hole.name() {
    <g class="hole" class.open={card.draft.may_pick(hole)} transform={moved_to(hole.spot())}>
      <circle class="halo" r="13"/>
      <circle r="4"/>
    </g>
  }
}

view Ends(number: Int, thread: Track) {
  <g class="ends" fill={dye(number)}>
    <circle
      transform={moved_to(thread.end().spot())}
      r={if thread.is_finished() { 7 } else { 11 }}
    />
    <g transform={moved_to(thread.start().spot())}>
      <circle r="17"/>
      <text y="7">"{number + 1}"</text>
    </g>
  </g>
}
