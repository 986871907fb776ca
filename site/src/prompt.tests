import test_tabs { BrowserTab, css, wait }
import ./playing { be_shown, open_game }

with test_tabs

fn expect_bobbins_clear(tab: BrowserTab, count: Int, covers: Str) {
  bobbins = tab.bounding_boxes(css(".bobbin"))
  expect bobbins.size == count
  for box in tab.bounding_boxes(css(covers)) {
    expect not bobbins.any(bobbin => bobbin.overlaps(box))
  }
}

test "the doily's button leaves all six of the spider's bobbins clear" {
  set_time_limit(180s)
  tab = open_game()
  tab.click("Spider")
  be_shown(tab, 6)
  tab.click("Pull the pins")
  wait(4s)
  expect tab.is_visible("Make it a doily")
  for width in [1280, 390] {
    tab.resize(width, 800)
    expect_bobbins_clear(tab, 6, "#next-step")
  }
}

test "the coach's hint leaves the twist's first bobbin clear" {
  set_time_limit(120s)
  tab = open_game()
  be_shown(tab, 1)
  tab.click("Show me")
  wait(1s)
  for width in [1280, 390] {
    tab.resize(width, 800)
    expect_bobbins_clear(tab, 2, ".coach span")
  }
}
