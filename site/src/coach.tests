import test_tabs { BrowserTab, becomes_true, css, wait }
import ./playing { hold, open_game, twist_stars, wait_for_the_hem, zigzag }

with test_tabs

fn obey(tab: BrowserTab, time: Duration) {
  keys = [("←", "left"), ("→", "right"), ("Space", "space")]
  asked = keys.filter(((cap, _)) => tab.has_text(css(".coach"), cap))
  hold(tab, asked.map(each => each.1), time)
}

test "someone who only does what the coach says, a little late, earns three stars" {
  tab = open_game()
  while not tab.is_visible("Pull the pins") {
    tab.press("down")
    obey(tab, 400ms)
  }

  tab.click("Pull the pins")
  expect twist_stars(tab) == "★★★"
  tab.click("Plait")
  expect not tab.is_visible(css(".coach"))
}

// A newcomer takes a moment to see the words.
fn hold_until(tab: BrowserTab, keys: [Str], words: Str) {
  for key in keys { tab.key_down(key) }
  expect becomes_true(10s, () => tab.has_text(css(".stage"), words))
  wait(300ms)
  for key in keys { tab.key_up(key) }
}

test "README.md's first piece goes as it says" {
  set_time_limit(120s)
  tab = open_game()
  tab.press("down")
  hold_until(tab, ["left"], "Swing right")
  hold_until(tab, ["right"], "Swing left")
  hold_until(tab, ["left"], "Let go")
  tab.press("down")
  hold_until(tab, ["right", "space"], "Swing left")
  hold_until(tab, ["left"], "Swing right")
  hold_until(tab, ["right", "space"], "Pull the pins")
  tab.click("Pull the pins")
  expect tab.is_visible("It holds! Every strand is woven in.")
  expect tab.texts(css(".figures dd")) == ["3 of 3", "8 of 8"] and twist_stars(tab) == "★★★"
}

test "after a late start, the coach still says to go over until the first crossing is made" {
  set_time_limit(120s)
  tab = open_game()
  zigzag(tab, "left", "right", "uuu")
  tab.press("down")
  wait(each(1600ms, 2s, 2200ms))
  while tab.count(css("#pillow .right, #pillow .fault")) == 0 {
    expect tab.texts(css(".label")) == ["over", "under", "over"]
    expect tab.has_text(css(".coach"), "Hold to go over")
    obey(tab, 100ms)
  }

  while not tab.is_visible("Pull the pins") { obey(tab, 200ms) }
  tab.click("Pull the pins")
  expect tab.texts(css(".figures dd")) == ["3 of 3", "8 of 8"]
  expect twist_stars(tab) == "★★★"
}

test "Show me goes over too, when it takes over after a late start, even if it's then paused" {
  tab = open_game()
  zigzag(tab, "left", "right", "uuu")
  tab.press("down")
  wait(2s)
  tab.click("Show me")
  if each(false, true) {
    tab.press("escape")
    tab.click("Carry on")
  }

  wait_for_the_hem(tab)
  expect tab.texts(css(".figures dd")) == ["3 of 3"]
}
