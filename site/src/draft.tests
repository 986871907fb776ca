import random
import ./flaw
import ./ledger { Level }
import ./pricked { hole, mine, tracks, written }
import ./rosette { Rosette }
import ./sag
import ./sampler
import ./strands
import ./strokes

fn drawn(picks: Str) -> Draft {
  var draft = Draft()
  for name in picks.words() { draft.pick(hole(name)) }
  draft
}

fn offered(draft: Draft) -> Text {
  holes = List.filled_by(169, i => Hole { column: i % 13, row: i / 13 })
  holes.filter(each => draft.may_pick(each)).map(each => each.name()).join(" ")
}

test "a thread starts in row 0, and goes at least two rows down, no further aside, and not to 11" {
  expect offered(Draft()) == "A0 B0 C0 D0 E0 F0 G0 H0 I0 J0 K0 L0 M0"
  expect offered(drawn("B0 B8")) == "A10 B10 C10 D10 A12 B12 C12 D12 E12 F12"
  expect offered(drawn("M0 M9")) == "J12 K12 L12 M12"
  expect offered(drawn("M0 M12")) == offered(Draft())
  expect drawn("D0 D1 H3") == drawn("D0") and drawn("D0").may_pick(hole("G3"))
}

test "a hole that's run straight through is dropped, and the mirror image makes the twist" {
  var draft = drawn("I0 G2 E4 I8 E12")
  draft.mirror(0)
  expect written(draft.trimmed()) == mine
  expect draft.threads.filter_map(each => each.route()) == sampler.patterns[0].routes
  expect written(drawn("A0 A2 A4 B6 C8 E12").trimmed()) == "A0 A4 E12"
}

test "picks are taken back one at a time, even one that was dropped" {
  var draft = drawn("A0 A12 I0 G2 E4"), seen = List<Text>()
  for _ in 0..6 {
    draft.take_back()
    seen.push(written(draft.trimmed()))
  }

  expect seen == ["A0 A12, I0 G2", "A0 A12, I0", "A0 A12", "A0", "", ""]
}

test "any thread can be removed or mirrored while another is being drawn" {
  var draft = drawn("A0 A12 B0 C12 D0 F2")
  draft.mirror(1)
  draft.mirror(3)
  draft.remove(0)
  draft.pick(hole("F12"))
  expect written(draft.threads) == "B0 C12, L0 K12, D0 F2 F12"
}

test "there's no seventh thread" {
  var draft = drawn("A0 A12 B0 B12 C0 C12 D0 D12 E0 E12 F0 F12")
  draft.mirror(0)
  expect offered(draft) == "" and draft.threads.size == 6
  expect Draft.of(draft.threads) == draft and Draft.of(draft.threads + tracks("G0 G12")) is none
}

test "taking back a pick leaves the card as it was" (holes: List<Hole>) {
  var draft = drawn("G0")
  for each in holes {
    if not draft.may_pick(each) { continue }
    before = copy draft
    draft.pick(each)
    var undone = copy draft
    undone.take_back()
    expect undone == before
  }
}

test "whatever is on the card can be judged and pictured, however its threads lie" (seed: u32) {
  var rng = random.new(seed), draft = Draft()
  for _ in 0..150 {
    next = Hole { column: 5 + rng.below(3), row: rng.below(13) }
    if rng.below(40) == 0 { draft.mirror(rng.below(3)) }
    if not draft.may_pick(next) { continue }
    draft.pick(next)
    threads = draft.trimmed()
    expect flaw.first_in(threads)?.threads().all(thread => 0 <= thread < threads.size) != false
    hung = sag.hang(strands.planned(track.pattern_of(threads)), 1.0)
    wedge = Rosette.of(hung, 12).wedge
    expect every strand in wedge { strand.points.all(at => at.length().is_finite()) }
    for level in Level.all { _ = strokes.at_level(wedge, level) }
  }
}
