import ./helpers { laid }
import ./sampler { patterns }

// The furthest that any point of each strand has moved.
fn movements(woven: [Strand]) -> List<F64> {
  (before, after) = (hang(woven, 0.0), hang(woven, 1.0))
  List.filled_by(woven.size, i => {
    var furthest = 0.0
    for j, at in before[i].points { furthest = max(furthest, at.distance_to(after[i].points[j])) }
    furthest
  })
}

test "a strand that holds keeps its place, and one that doesn't plainly falls" {
  woven = strands.of(laid(patterns[0], lifts: each("ouo", "ouu", "oou", "uuu")).lace)
  for i, moved in movements(woven) {
    expect if woven[i].holds { moved < 12.0 } else { moved > 40.0 }
  }
}

test "a sagging thread stays in one piece, and tied at both ends" {
  woven = strands.of(laid(patterns[2], lifts: "oouuouuuo").lace)
  hung = hang(woven, 1.0)
  for i, strand in hung {
    next = if strand.lower is none { woven[i].bottom() } else { hung[i + 1].top() }
    expect strand.bottom().distance_to(next) < 0.001
    if strand.upper is none { expect strand.top().distance_to(woven[i].top()) < 0.001 }
  }
}
