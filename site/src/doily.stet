// A doily made from a strip of lace. It takes nothing from a style sheet, so that it looks the same
// when it's saved as a file.
import ./ledger { Level }
import ./rosette { Rosette, radius, scallops }
import ./strands { Strand }
import ./strokes { dye }

const cloth = "#1d2c58"

// `name` has to be unique on the page. `weight` is the width of a thread at the rim.
pub view Doily(name: Str, woven: [Strand], repeats: Int, weight: F64, label: Str) {
  live shape = Rosette.of(woven, repeats)

  <svg
    id="doily-{name}"
    viewBox="-540 -540 1080 1080"
    role="img"
    aria-label={label}
    fill="none"
    stroke-linejoin="round"
  >
    <defs>
      <g id="wedge-{name}">
        <Lengths woven={@shape.wedge} level={:under} weight={weight}/>
        <Lengths woven={@shape.wedge} level={:over} weight={weight}/>
      </g>
    </defs>
    <circle r="540" fill={cloth}/>
    <g stroke={dye(0)} stroke-width="3">
      <circle r={radius}/>
      <path d={scallops(radius, 96, 3)}/>
    </g>
    <g stroke={dye(0)} stroke-width="1.8">
      <circle r={@shape.hole}/>
      <path d={scallops(@shape.hole * 0.707, 16, 4)}/>
      <path d={scallops(@shape.hole * 0.5, 8, 2)}/>
      <path d={scallops(@shape.hole * 0.35, 8, 2)}/>
    </g>
    for i, each in @shape.repeats key i {
      <use href="#wedge-{name}" transform="rotate({each.degrees}) scale({each.scale.round_to(4)})"/>
    }
  </svg>
}

view Lengths(woven: [Strand], level: Level, weight: F64) {
  live lengths = strokes.at_level(woven, level)

  <path
    stroke={cloth}
    stroke-width={weight * 2.0}
    d={@lengths.map(length => length.path).join("")}
  />
  for length in @lengths key "{length.thread} {length.holds}" {
    <path
      stroke={dye(length.thread)}
      stroke-width={if length.holds { weight } else { weight / 2.0 }}
      stroke-linecap="round"
      d={length.path}
    />
  }
}
