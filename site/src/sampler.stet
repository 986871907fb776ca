// The patterns, easiest first.
import ./pattern { Pattern, Route }
import ./pillow
import ./point { Point }

pub const patterns: List<Pattern> = [twist(), plait(), diamonds(), honeycomb(), fishnet(), spider()]

fn twist() -> Pattern {
  routes = mirrored([route([(2, 0), (-2, 4), (2, 8), (-2, 12)])])
  Pattern("Twist", "Two threads. Swing wide of each pin, and then cut back.", routes)
}

fn plait() -> Pattern {
  routes = [
    route([(-3, 0), (3, 6), (-3, 12)]),
    route([(0, 0), (-3, 4), (3, 10), (3, 12)]),
    route([(3, 0), (3, 2), (-3, 8), (0, 12)]),
  ]

  Pattern("Plait", "Long swings. Ease off to stay near the line.", routes)
}

fn diamonds() -> Pattern {
  routes =
    mirrored([route([(-3, 0), (4, 7), (-1, 12)]), route([(-1, 0), (-4, 3), (4, 11), (3, 12)])])

  Pattern("Diamonds", "The crossings come in pairs, so look ahead.", routes)
}

fn honeycomb() -> Pattern {
  routes = mirrored([
    route([(-3, 0), (-5, 2), (-6, 4.3), (-5, 6.7), (-3, 8.7), (-3, 10), (-1, 12)]),
    route([(-1, 0), (1, 2), (1, 3.3), (3, 5.3), (3, 6.7), (5, 8.7), (5.6, 10.4), (5, 12)]),
    route([(-5, 0), (-3, 2), (-3, 3.3), (-1, 5.3), (-1, 6.7), (1, 8.7), (1, 10), (3, 12)]),
  ])

  Pattern("Honeycomb", "A thicket of pins. Small swings are enough.", routes)
}

fn fishnet() -> Pattern {
  routes = mirrored([
    route([(-5.5, 0), (-3, 3), (-6, 6), (-3, 9), (-5.5, 12)]),
    route([(-1, 0), (-3, 3), (0, 6), (-3, 9), (-1, 12)]),
  ])

  Pattern("Fishnet", "Threads share pins. Go wide, to leave time between crossings.", routes)
}

fn spider() -> Pattern {
  routes = mirrored([
    route([(-1, 0), (5, 6), (-1, 12)]),
    route([(-3, 0), (3, 6), (-3, 12)]),
    route([(-5, 0), (1, 6), (-5, 12)]),
  ])

  Pattern("Spider", "Three legs through three, and back. Find the rhythm.", routes)
}

// Takes each spot's column and row.
fn route(spots: [(F64, F64)]) -> Route {
  Route { spots: spots.map(((column, row)) => pillow.spot(column, row)) }
}

// Each route, followed by its mirror image.
fn mirrored(routes: [Route]) -> List<Route> {
  routes.flat_map(each => [
    each,
    Route { spots: each.spots.map(at => Point(pillow.width - at.x, at.y)) },
  ])
}
