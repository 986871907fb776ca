// What's drawn on the pillow to say what the pattern wants, and how each crossing turned out.
import ./ahead
import ./game
import ./guide
import ./label
import ./lace { Placed }
import ./ledger { Level }
import ./point { Point }
import ./strokes { moved_to }

// These lie on the cloth, beneath the threads.
pub view Chalk() {
  if game.ahead.next_request is some(next) {
    <path class="glow wants-{next.crossing.pass().name}" d={strokes.path(aim(next).stretch)}/>
  }
  if game.ahead.next_gate is some(gate) {
    <g class="gate" transform="{moved_to(gate.pin)} scale({gate.side.sign} 1)">
      <circle r="17"/>
      <path d="M2 -28A{guide.berth} {guide.berth} 0 0 1 10 26m6 -10l-6 10l11 3"/>
    </g>
  }
}

// The faults stay once the pins are out, to show why the lace sags.
pub view Rings() {
  if not game.is_unpinned {
    for i, made in game.score.right key i {
      <circle class="right" transform={moved_to(made.at)} r="12"/>
    }
  }
  <Faults crossings={game.score.flipped + game.score.stray}/>
}

// A mark is the place where a crossing is asked for, and its label says "over" or "under".
pub view Labels() {
  live requests = game.ahead.requests
  live marks = @requests.map(request => aim(request).middle)
  live places = label.spread(@marks).map(at => clear_of_the_bobbin(at))

  for i, request in @requests key "{request.at.y}" {
    <Tie mark={@marks[i]} to={@places[i]} level={request.crossing.pass()}/>
  }
  for i, request in @requests key "{request.at.y}" {
    <Label
      at={@places[i]}
      level={request.crossing.pass()}
      is_next={request == game.ahead.next_request}
    />
  }
}

fn aim(request: Placed) -> ahead.Aim { ahead.aim(game.chosen, game.piece.lace, request) }

fn clear_of_the_bobbin(at: Point) -> Point {
  working = game.piece.lace.working()
  label.place(at, working.pivot(), working.end)
}

// A line from a mark to its label, which hides it until the label gives way.
view Tie(mark: Point, to: Point, level: Level) {
  <g class="tie wants-{level.name}">
    <path d={strokes.path([mark, to])}/>
    <circle transform={moved_to(mark)} r="4"/>
  </g>
}

view Label(at: Point, level: Level, is_next: Bool) {
  <g class="label wants-{level.name}" class.next={is_next} transform={moved_to(at)}>
    <rect x="-32" y="-12" width="64" height="24" rx="12"/>
    <text y="5">{level.name}</text>
  </g>
}

view Faults(crossings: [Placed]) {
  for i, made in crossings key i {
    <circle class="fault" transform={moved_to(made.at)} r="14"/>
  }
}
