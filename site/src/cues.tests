import random
import test_tabs { BoundingBox, BrowserTab, css, role, wait }
import ./playing {
  be_shown, bobbin, hold, lay_twist, lead_by_mouse, open_game, place_of, points_of, store_pattern,
  wait_for_the_hem, zigzag,
}
import ./pillow
import ./point { Point }
import ./pricked { tracks }
import ./sampler { patterns }
import ./track

with test_tabs

test "the arrow goes round the outside of the next pin" {
  tab = open_game()
  expect tab.attribute(css(".gate"), "transform") == "translate(282 274) scale(-1 1)"
  tab.click("Let go")
  hold(tab, ["left"], 4100ms)
  expect tab.attribute(css(".gate"), "transform") == "translate(498 490) scale(1 1)"
}

test "a run's crossings are listed and labeled, and each label goes once it's made" {
  tab = open_game()
  expect tab.texts(role(:status)) == ["Thread 1 of 2. Follow the dots round the pins."]
  expect tab.count(css(".label")) == 0
  zigzag(tab, "left", "right", "uuu")
  expect tab.texts(role(:status)) == ["Thread 2 of 2. Go over, under, over."]
  expect tab.attribute(css(".route.current"), "d") == "M282 58L507 274L273 490L498 706"
  expect tab.texts(css(".label")) == ["over", "under", "over"]
  tab.click("Let go")
  hold(tab, ["right", "space"], 3s)
  expect tab.texts(css(".label")) == ["under", "over"]
  expect place_of(tab, ".label.next") == Point(390.0, 382.0)
  expect tab.is_visible(css(".glow.wants-under"))
  expect tab.texts(css(".figures div")) == ["Crossed as asked 1 of 3"]
}

test "a crossing that's the wrong way up is ringed and counted" {
  tab = open_game()
  lay_twist(tab, "ooo")
  expect tab.texts(css(".figures div")) == ["Crossed as asked 2 of 3", "Wrong way up 1"]
  expect place_of(tab, ".fault") == Point(390.0, 382.0) and tab.count(css(".right")) == 2
}

test "the ring on a wrong crossing stays when the pins come out, to show why it sags" {
  tab = open_game()
  lay_twist(tab, "ouu")
  tab.click("Pull the pins")
  wait(4s)
  expect tab.texts(css(".figures div")).last() == "Strands that hold 4 of 8"
  expect tab.count(css(".fault, .right")) == 1
  expect place_of(tab, "#pillow .fault").distance_to(Point(390.0, 602.0)) < 1.0
  tab.click("Make it a doily")
  expect tab.is_visible(css("#doily-yours")) and tab.count(css("dialog .fault")) == 0
}

fn fault_places(tab: BrowserTab) -> List<Point> {
  List.filled_by(
    tab.count(css(".fault")),
    i => place_of(tab, ".fault:nth-child({i + 1} of .fault)"),
  )
}

test "each fault that's counted keeps its ring, in its place, until the next piece" {
  set_time_limit(180s)
  var rng = random.new(each(0..4))
  tab = open_game()

  // The second thread crosses the first the wrong way up, turns back across it, and then wanders.
  tab.click("Let go")
  hold(tab, ["right"], 10s)
  tab.click("Let go")
  hold(tab, ["right"], 4800ms)
  hold(tab, ["left", "up"], 1500ms)
  while not tab.is_visible("Pull the pins") {
    key = ["left", "right"][rng.below(2)]
    hold(tab, if rng.below(2) == 0 { [key, "up"] } else { [key] }, 500ms)
  }

  made = fault_places(tab)
  counts = tab.texts(css(".figures .bad")).filter(line => not line.starts_with("Missed"))
  expect counts.size == 2
  expect made.size == counts.sum(line => line.cut_last(' ').1?.to_int() else panic("it's a count"))
  tab.click("Pull the pins")
  for _ in 0..8 {
    expect fault_places(tab) == made
    wait(500ms)
  }

  tab.click("Make it a doily")
  expect tab.count(css(".fault")) == made.size and tab.count(css("dialog .fault")) == 0
  tab.click("Back")
  expect fault_places(tab) == made
  tab.click("Start again")
  expect tab.count(css(".fault")) == 0
}

test "swinging back doesn't undo a crossing, but ties a knot and makes another" {
  tab = open_game()
  tab.click("Let go")
  hold(tab, ["right"], 10s)
  tab.click("Let go")
  hold(tab, ["right"], 4800ms)
  expect tab.count(css(".fault")) == 1 and tab.count(css(".knot")) == 0
  tab.key_down("left")
  tab.key_down("space")
  wait_for_the_hem(tab)
  expect tab.count(css(".fault")) == 2 and tab.count(css(".knot")) == 1
  expect tab.texts(css(".figures .bad")) == ["Wrong way up 1", "Not asked for 1", "Missed 2"]
}

test "the two labels at a shared pin leave it, and each other, in sight" {
  tab = open_game()
  tab.click("Fishnet")
  be_shown(tab, 2)

  // The first shared pin is at y = 220.
  expect place_of(tab, ".label.next").y.round() == 177.0
  expect place_of(tab, ".label.next + .label").y.round() == 263.0
}

test "each label lies on the thread that's to be crossed" {
  tab = open_game()
  tab.click("Plait")
  be_shown(tab, 2)

  // The third thread crosses the first at column 1 of row 4, and the second at column -1 of row 6.
  expect place_of(tab, ".label.next").distance_to(Point(444.0, 274.0)) < 8.0
  expect place_of(tab, ".label.next + .label").distance_to(Point(336.0, 382.0)) < 8.0
}

fn middle_of(box: BoundingBox) -> Point { Point(box.x + box.width / 2.0, box.y + box.height / 2.0) }

// How far a point is outside a box of this size.
fn gap(at: Point, middle: Point, width: F64, height: F64) -> F64 {
  off = at - middle
  Point(max(off.x.abs() - width / 2.0, 0.0), max(off.y.abs() - height / 2.0, 0.0)).length()
}

test "no label hides the ring as the twist's bobbin crosses, on a wide screen or a phone" {
  set_time_limit(180s)
  tab = open_game()
  tab.resize(each(1280, 390), 800)
  be_shown(tab, 1)
  tab.click("Show me")
  while tab.count(css(".label")) > 0 {
    ring = tab.bounding_box(css(".ring"))
    for box in tab.bounding_boxes(css(".label rect")) {
      expect gap(middle_of(ring), middle_of(box), box.width, box.height) > ring.width / 2.0
    }

    wait(200ms)
  }

  expect tab.texts(css(".figures dd")) == ["3 of 3"]
}

// This takes each label to be as large as on a phone, and the bobbin as large as when it's lifted.
fn expect_labels_clear(tab: BrowserTab) {
  transform = tab.attribute(css("#working .bobbin"), "transform") else panic("it has a transform")
  degrees = transform.cut_last('(').1?.strip_suffix(")")?.to_float() else panic("it's rotated")
  (neck, along) = (bobbin(tab), Point.toward(-degrees.to_radians()))
  for i in 0..tab.count(css(".label")) {
    label = place_of(tab, ":nth-child({i + 1} of .label)")
    expect 47.0 <= label.x <= 733.0
    expect gap(neck, label, 96.0, 38.0) > 17.0
    for distance in -10..=70 by 10 {
      expect gap(neck + along * F64(distance), label, 96.0, 38.0) > 13.0
    }
  }
}

test "in any pattern, however it's steered, the bobbin and the labels keep clear of each other" {
  set_time_limit(180s)
  (pattern, is_guided) = (patterns[each(0..6)], each(true, false))
  var rng = random.new(pattern.requests.size)
  tab = open_game()
  tab.click(pattern.name)
  be_shown(tab, pattern.routes.size - 1)
  expect tab.count(css(".label")) > 0
  expect_labels_clear(tab)
  tab.click(if is_guided { "Show me" } else { "Let go" })
  var key = "left"
  while tab.count(css("#next-step")) == 0 {
    expect_labels_clear(tab)
    if rng.below(8) == 0 {
      key = if key == "left" { "right" } else { "left" }
    }

    hold(tab, [key], 130ms)
  }
}

test "a label that has given way to the bobbin is tied to its crossing by a line" {
  tab = open_game()
  be_shown(tab, 1)
  tab.click("Show me")
  while bobbin(tab).y < 360.0 { wait(100ms) }
  label = place_of(tab, ".label.next")
  expect tab.texts(css(".label.next")) == ["under"] and label.x < 340.0
  expect points_of(tab, ".tie.wants-under path") == [Point(390.0, 382.0), label]
}

test "in a pricked pattern whose crossings are close, the labels keep clear of each other too" {
  set_time_limit(120s)
  tab = open_game()
  store_pattern(tab, 1, "Close", "F0 H4 G10 I12, C0 G4 F7 D9 G12, K0 I2 H8 K12, H0 F5 I8 F12")
  tab.click("Close")
  be_shown(tab, 3)
  marks = List.filled_by(7, i => place_of(tab, ":nth-child({i + 1} of .tie) circle").y)
  expect any i in 1..7 { marks[i] - marks[i - 1] < 24.0 }
  tab.click("Show me")
  while tab.count(css("#next-step")) == 0 {
    expect_labels_clear(tab)
    rows = List.filled_by(
      tab.count(css(".label")),
      i => place_of(tab, ":nth-child({i + 1} of .label)").y,
    )

    expect every i in 1..rows.size { rows[i] - rows[i - 1] > 37.8 }
    wait(400ms)
  }
}

test "someone who swings wide, and lifts just as the next label says, makes no fault" {
  set_time_limit(240s)
  threads = "J0 L7 J12, L0 I4 I6 L12, K0 K6 H12"
  tab = open_game()
  store_pattern(tab, 1, "Wide", threads)
  tab.click("Wide")
  for route in track.pattern_of(tracks(threads)).routes {
    lead_by_mouse(
      tab,
      route,
      0.75 * pillow.spacing,
      () => tab.texts(css(".label.next")) == ["over"],
    )
  }

  tab.click("Pull the pins")
  expect tab.texts(css(".figures dd")) == ["5 of 5", "13 of 13"]
}
