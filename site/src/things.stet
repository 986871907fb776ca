// The drawings of the things on the table.
import ./ledger { Level }
import ./pillow
import ./point { Point }
import ./strands { Strand }
import ./strokes { dye, moved_to }
import ./thread { Thread }

pub view Cushion() {
  <defs>
    <radialGradient id="plump" cx="0.45" cy="0.35" r="0.8">
      <stop offset="0" stop-color="#35508c"/>
      <stop offset="0.65" stop-color="#223565"/>
      <stop offset="1" stop-color="#131e3f"/>
    </radialGradient>
    <pattern id="linen" width="6" height="6" patternUnits="userSpaceOnUse">
      <path class="linen" d="M0 1.5h3M3 4.5h3M4.5 0v3M1.5 3v3"/>
    </pattern>
    <radialGradient id="brass" cx="0.35" cy="0.3" r="0.75">
      <stop offset="0" stop-color="#fff8d9"/>
      <stop offset="0.45" stop-color="#d9ae55"/>
      <stop offset="1" stop-color="#7d561a"/>
    </radialGradient>
    <linearGradient id="wood">
      <stop offset="0" stop-color="#94552a"/>
      <stop offset="0.35" stop-color="#edb878"/>
      <stop offset="1" stop-color="#74401d"/>
    </linearGradient>
    <pattern id="edging" width="39" height="44" patternUnits="userSpaceOnUse">
      <g class="edging">
        <path d="M0 4h39M0 17h39M0 4l13 13l13-13l13 13M0 17l13-13l13 13l13-13"/>
        <path d="M0 17a19.5 19.5 0 0 0 39 0M9 17a10.5 10.5 0 0 0 21 0"/>
        <path d="M3 27l16.5-10l16.5 10M10 34l9.5-17l9.5 17M19.5 17v19.5"/>
        <circle cx="19.5" cy="39" r="2.4"/>
      </g>
    </pattern>
  </defs>
  <rect width={pillow.width} height={pillow.height} fill="url(#plump)"/>
  <rect width={pillow.width} height={pillow.height} fill="url(#linen)"/>
  <rect width={pillow.width} height="44" fill="url(#edging)"/>
  for y in [pillow.top - 6.0, pillow.hem + 6.0] key "{y}" {
    <path class="tape" d="M0 {y}H{pillow.width}"/>
    <path class="stitches" d="M0 {y}H{pillow.width}"/>
  }
}

// All the lengths of thread that lie at one level. Their dark edges set them off from what's
// beneath.
pub view Layer(strands: [Strand], level: Level) {
  live lengths = strokes.at_level(strands, level)

  <g class="layer layer-{level.name}">
    <path class="edge" d={@lengths.map(length => length.path).join("")}/>
    for length in @lengths key "{length.thread} {length.holds}" {
      <path
        class="thread thread-{length.thread}"
        class.loose={not length.holds}
        stroke={dye(length.thread)}
        d={length.path}
      />
    }
  </g>
}

// Pins are pulled from the top down.
pub view Pin(at: Point, is_wrapped: Bool, is_pulled: Bool) {
  <g transform={moved_to(at)}>
    if is_wrapped { <circle class="ping" r="9"/> }
    <g class="pin" class.pulled={is_pulled} style.animation-delay="{at.y}ms">
      <path class="pin-shadow" d="M0 0l9 12"/>
      <circle class="shadow" cx="10" cy="13" r="5"/>
      <circle r="7" fill="url(#brass)"/>
    </g>
  </g>
}

pub view Knots(thread: Thread, number: Int) {
  for i, at in thread.knots key i {
    <circle class="knot" cx={at.x} cy={at.y} r="5.5" fill={dye(number)}/>
  }
}

const turned_wood = "M0-3c5 0 5 7 2 8v20c5 2 4 5 2 6c3 8 4 18 2 25c-1 5-11 5-12 0c-2-7-1-17 2-25c-2-1-3-4 2-6v-20c-3-1-3-8 2-8z"

// A thread ends at its bobbin's neck, where the rest of it is wound.
pub view Bobbin(number: Int, at: Point, angle: F64 = 0.0, is_lifted: Bool = false) {
  <g class="bobbin" transform="{moved_to(at)} rotate({(-angle).to_degrees().round_to(1)})">
    <g class="body" class.lifted={is_lifted}>
      <path class="shadow" d={turned_wood}/>
      <circle class="wire" cy="64" r="8"/>
      <circle cx="-7" cy="67" r="2.8" fill="#d9566b"/>
      <circle cx="7" cy="67" r="2.8" fill="#d9566b"/>
      <circle cy="72" r="4" fill={dye(number)}/>
      <path d={turned_wood} fill="url(#wood)"/>
      <rect x="-5" y="7" width="10" height="17" rx="3" fill={dye(number)}/>
      <path class="grooves" d="M-5 11l10 1M-5 15l10 1M-5 19l10 1M-5.5 39h11M-6 42h12M-6.5 52h13"/>
    </g>
  </g>
}
