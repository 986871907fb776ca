import test_tabs { BoundingBox, BrowserTab, css, wait }
import ./playing { be_shown, lay_twist, open_doily, open_game, open_on_a_phone, wait_for_the_hem }

with test_tabs

fn expect_bobbins_clear(tab: BrowserTab, count: Int, covers: Str) {
  bobbins = tab.bounding_boxes(css(".bobbin"))
  expect bobbins.size == count
  for box in tab.bounding_boxes(css(covers)) {
    expect not bobbins.any(bobbin => bobbin.overlaps(box))
  }
}

test "the doily's button leaves all six of the spider's bobbins clear" {
  set_time_limit(180s)
  tab = open_game()
  tab.click("Spider")
  be_shown(tab, 6)
  tab.click("Pull the pins")
  wait(4s)
  expect tab.is_visible("Make it a doily")
  for width in [1280, 390] {
    tab.resize(width, 800)
    expect_bobbins_clear(tab, 6, "#next-step")
  }
}

test "the coach's hint leaves the twist's first bobbin clear" {
  set_time_limit(120s)
  tab = open_game()
  be_shown(tab, 1)
  tab.click("Show me")
  wait(1s)
  for width in [1280, 390] {
    tab.resize(width, 800)
    expect_bobbins_clear(tab, 2, ".coach span")
  }
}

// A bobbin may come to rest anywhere along the hem, so this widens each one there to the window.
// It takes whatever lies over the pillow, so a button or a hint that's added later is tried too.
fn expect_room_for_bobbins(tab: BrowserTab, sizes: [(Int, Int)]) {
  for (width, height) in sizes {
    tab.resize(width, height)
    tab.scroll_by(css("#pillow"), 0.0, -2000.0)
    window = BoundingBox { x: 0.0, y: 0.0, width: F64(width), height: F64(height) }
    cloth = tab.bounding_box(css("#pillow"))
    taken = tab.bounding_boxes(css(".bobbin, h1, aside > *, nav")).map(box => {
      is_at_hem = box.overlaps(cloth) and box.y > cloth.y + cloth.height / 2.0
      if is_at_hem { BoundingBox { ..box, x: 0.0, width: window.width } } else { box }
    })

    for box in tab.bounding_boxes(css(".stage > :not(svg, p), .stage > p > *, .label rect")) {
      expect (width, box, taken.filter(other => other.overlaps(box))) == (width, box, [])
      expect box.x >= 0.0 and box.x + box.width <= window.width
      expect box.y >= 0.0 and box.y + box.height <= window.height
    }
  }
}

test "at each stage and size, the buttons and hints are in sight and cover no bobbin's place" {
  set_time_limit(180s)
  is_phone = each(false, true)
  sizes: List<(Int, Int)> = if is_phone {
    [
      (390, 800), (360, 640), (320, 568), (760, 360), (568, 320), (820, 1180), (412, 400),
      (360, 340), (320, 320),
    ]
  } else {
    [(1280, 800), (1920, 1080), (1366, 640), (1000, 700), (390, 800), (320, 320)]
  }

  tab = if is_phone { open_on_a_phone() } else { open_game() }
  expect_room_for_bobbins(tab, sizes)
  be_shown(tab, 1)
  expect_room_for_bobbins(tab, sizes)
  tab.click("Show me")
  wait(3s)
  expect_room_for_bobbins(tab, sizes)
  tab.press("escape")
  expect tab.is_visible("Carry on")
  expect_room_for_bobbins(tab, sizes)
  tab.click("Carry on")
  wait_for_the_hem(tab)
  expect_room_for_bobbins(tab, sizes)
  tab.click("Pull the pins")
  wait(4s)
  expect_room_for_bobbins(tab, sizes)
}

fn expect_room_to_play(tab: BrowserTab, width: Int, height: Int) {
  box = tab.bounding_box(css("#pillow"))
  is_in_sight = box.x >= 0.0
    and box.y >= 0.0
    and box.x + box.width <= F64(width)
    and box.y + box.height <= F64(height)
  expect (width, height, box.width >= 200.0, is_in_sight) == (width, height, true, true)
  expect not tab.overflows_horizontally(css("html"))
}

test "on a split screen, the pillow is whole and large enough, and the twist is played to its doily" {
  set_time_limit(240s)
  (width, height) = each((412, 400), (360, 340), (320, 320))
  tab = open_on_a_phone(width: width, height: height)
  tab.set_frame_rate(10)
  expect_room_to_play(tab, width, height)
  pad = tab.bounding_box(css("#lift-pad"))
  expect pad.y + pad.height <= F64(height)
  lay_twist(tab, "ouo")
  expect_room_to_play(tab, width, height)
  open_doily(tab)
  expect tab.texts(css("dialog h2")) == ["Your Twist ★★★"]
  expect not tab.overflows_horizontally(css("html, dialog"))
  for label in ["On to Plait", "Show me"] {
    tab.click(label)
    expect_room_to_play(tab, width, height)
  }
}

test "on a phone and a wide screen, the pillow is as large as there's room for" {
  tab = open_game()
  for (width, wanted) in [(390, 361.2), (1280, 717.6)] {
    tab.resize(width, 800)
    expect tab.bounding_box(css("#pillow")).width.is_near(wanted, 0.1)
  }
}

// The sizes lie on each side of the style sheet's thresholds, and of square.
test "in any window from 320 by 320 up, the pillow is whole and at least 200 wide" {
  set_time_limit(240s)
  tab = open_game()
  for width in [320, 321, 360, 412, 480, 515, 544, 545, 600, 800, 1088, 1089, 1920] {
    for height in [320, 340, 400, 544, 545, 800, 1400, width, max(width - 1, 320)] {
      tab.resize(width, height)
      expect_room_to_play(tab, width, height)
    }
  }
}
