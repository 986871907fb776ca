// How the lace hangs once the pins are out. This is only the picture: which strands hold has
// already been decided.
import math { pi, tau }
import ./course
import ./point { Point }
import ./strands { Strand }

const link_height = 5.0
const deepest_droop = 64.0

// `progress` runs from 0, with the pins still in, to 1 at rest.
pub fn hang(woven: [Strand], progress: F64) -> List<Strand> {
  claim strands.are_only_bent(result, woven)

  List.filled_by(woven.size, i => {
    var points = links(woven[i].points)
    if not woven[i].holds {
      (top, bottom) = supports(woven, i)
      points = points.map(at => at.blend(drooped(at, top, bottom, woven[i].thread), progress))
    }

    Strand { ..woven[i], points: softened(points, progress) }
  })
}

// The progress of a lace that was let go this long ago. It drops, bounces and comes to rest.
pub fn progress_at(seconds: F64) -> F64 {
  if seconds <= 0.0 { 0.0 } else { 1.0 - (-3.2 * seconds).exp() * (7.0 * seconds).cos() }
}

// Cuts a course into short links, so that it can curve.
fn links(line: [Point]) -> List<Point> {
  (top, bottom) = (line[0].y, line[line.size - 1].y)
  count = ((bottom - top) / link_height).to_int_clamped(low: 1)
  List.filled_by(count + 1, i => {
    y = top + (bottom - top) * F64(i) / F64(count)
    Point(course.x_at(line, y), y)
  })
}

// Loose strands that follow one another hang as one length. This finds its two ends.
fn supports(woven: [Strand], index: Int) -> (Point, Point) {
  var first = index, last = index
  while woven[first].upper is not none and not woven[first - 1].holds { first -= 1 }
  while woven[last].lower is not none and not woven[last + 1].holds { last += 1 }
  (woven[first].top(), woven[last].bottom())
}

// A loose length loses most of its shape, slides downhill, and wanders to use up its slack.
fn drooped(at: Point, top: Point, bottom: Point, thread: Int) -> Point {
  if bottom.y - top.y < 1.0 { return at }
  share = (at.y - top.y) / (bottom.y - top.y)
  span = top.distance_to(bottom)
  droop = min(0.3 * span, deepest_droop) * (pi * share).sin()
  wander = 0.35 * droop * (tau * share * share * span / 190.0 + 2.4 * F64(thread)).sin()
  at.blend(top.blend(bottom, share), 0.7) + Point(wander, droop)
}

// Rounds off the corners that the pins held sharp. The ends stay where they are.
fn softened(take points: List<Point>, progress: F64) -> List<Point> {
  for _ in 0..9 {
    before = copy points
    for i in 1..points.size - 1 {
      points[i] = before[i].blend(before[i - 1].blend(before[i + 1], 0.5), 0.6 * progress)
    }
  }

  points
}
