import test_tabs { BrowserTab, css, wait }
import ./playing { hold, open_game, twist_stars, wait_for_the_hem, zigzag }

with test_tabs

fn obey(tab: BrowserTab, time: Duration) {
  keys = [("←", "left"), ("→", "right"), ("Space", "space")]
  asked = keys.filter(((cap, _)) => tab.has_text(css(".coach"), cap))
  hold(tab, asked.map(each => each.1), time)
}

test "someone who only does what the coach says, a little late, earns three stars" {
  tab = open_game()
  while not tab.is_visible("Pull the pins") {
    tab.press("down")
    obey(tab, 400ms)
  }

  tab.click("Pull the pins")
  expect twist_stars(tab) == "★★★"
  tab.click("Plait")
  expect not tab.is_visible(css(".coach"))
}

test "after a late start, the coach still says to go over until the first crossing is made" {
  set_time_limit(120s)
  tab = open_game()
  zigzag(tab, "left", "right", "uuu")
  tab.press("down")
  wait(each(1600ms, 2s, 2200ms))
  while tab.count(css("#pillow .right, #pillow .fault")) == 0 {
    expect tab.texts(css(".label")) == ["over", "under", "over"]
    expect tab.has_text(css(".coach"), "Hold to go over")
    obey(tab, 100ms)
  }

  while not tab.is_visible("Pull the pins") { obey(tab, 200ms) }
  tab.click("Pull the pins")
  expect tab.texts(css(".figures dd")) == ["3 of 3", "8 of 8"]
  expect twist_stars(tab) == "★★★"
}

test "Show me goes over too, when it takes over after a late start, even if it's then paused" {
  tab = open_game()
  zigzag(tab, "left", "right", "uuu")
  tab.press("down")
  wait(2s)
  tab.click("Show me")
  if each(false, true) {
    tab.press("escape")
    tab.click("Carry on")
  }

  wait_for_the_hem(tab)
  expect tab.texts(css(".figures dd")) == ["3 of 3"]
}
