// Compares the crossings that were made with the ones that a pattern asks for.
import ./lace { Placed }
import ./pillow
import ./point { Point }

// How far above or below its mark a crossing may lie, and still count.
const leeway: F64 = 2.0 * pillow.spacing

pub data Tally {
  // These were made as asked, made with the wrong thread on top, and not asked for at all.
  right: List<Placed> = [],
  flipped: List<Placed> = [],
  stray: List<Placed> = [],

  // These were asked for, and haven't been made.
  unmade: List<Placed> = [],
}

// Both lists run from the top down.
pub fn Tally.of(requests: [Placed], made: [Placed]) -> Tally {
  // The counts add up to the crossings that were asked for, and to those that were made.
  claim result.right.size + result.flipped.size + result.unmade.size == requests.size
  claim result.right.size + result.flipped.size + result.stray.size == made.size

  // No crossing is lost, or counted twice in place of another.
  claim is_permutation(result.right + result.flipped + result.stray, made)

  // Only a crossing that was made is scored, and it's right only if one like it was asked for.
  claim every each in result.right {
    is_among(each, made) and any request in requests { request.crossing == each.crossing }
  }

  claim every each in result.flipped {
    is_among(each, made) and any request in requests {
      request.crossing.above == each.crossing.below
        and request.crossing.below == each.crossing.above
    }
  }

  var tally = Tally {}
  var unclaimed = List.filled_by(made.size, i => (made[i], is_outward(made[i], made[..i])))
  for i, request in requests {
    index = unclaimed.find_where(
      ((each, outward)) => outward == is_outward(request, requests[..i]) and is_near(each, request)
    ) else {
      tally.unmade.push(request)
      continue
    }

    (found, _) = unclaimed.remove(index)
    if found.crossing == request.crossing {
      tally.right.push(found)
    } else {
      tally.flipped.push(found)
    }
  }

  tally.stray = unclaimed.map(each => each.0)
  tally
}

spec fn is_among(placed: Placed, all: [Placed]) -> Bool {
  any each in all { identical(each, placed) }
}

fn is_near(made: Placed, request: Placed) -> Bool {
  has_same_threads(made, request) and is_in_reach(made.at, request)
}

// Whether a crossing that lay here would be near enough to answer the request.
pub fn is_in_reach(at: Point, request: Placed) -> Bool { (at.y - request.at.y).abs() < leeway }

fn has_same_threads(one: Placed, other: Placed) -> Bool {
  one.crossing.joins(other.crossing.above, other.crossing.below)
}

// Two threads swap sides, and swap back, by turns. That tells apart the two crossings that lie just
// above and just below a shared pin.
fn is_outward(crossing: Placed, earlier: [Placed]) -> Bool {
  earlier.count(each => has_same_threads(each, crossing)) % 2 == 0
}

// Whether the next crossing of a request's two threads would swap their sides the way that it does.
pub fn is_in_turn(request: Placed, requests: [Placed], made: [Placed]) -> Bool {
  higher = requests.filter(each => each.at.y < request.at.y)
  is_outward(request, higher) == is_outward(request, made)
}

pub type Stars = Int where 0 <= it <= 3

// There's a star for each third of the crossings that's right. Strays count as wrong ones.
pub fn Tally.stars(self) -> Stars {
  claim (result == 3) == (@right.size > 0 and @flipped.size + @stray.size + @unmade.size == 0)
  claim if @right.is_empty() { result == 0 }

  if @right.is_empty() { return 0 }
  3 * @right.size / (@right.size + @flipped.size + @stray.size + @unmade.size)
}
