// Several copies of the page, and the one piece that they share.
import random
import test_tabs { BrowserTab, css, wait }
import ./cover { key }
import ./playing {
  be_shown, expect_the_same_after_a_reload, hold, lay_twist, open_doily, open_game, open_mid_run,
  pillow_shown, reload, twist_stars, wait_for_the_hem, zigzag,
}

with test_tabs

test "a tab that's only opened and closed doesn't put back its older copy" {
  tab = open_mid_run()
  idle = open_game()
  tab.press("down")
  wait_for_the_hem(tab)
  idle.hide()
  idle.close()
  asked = tab.browser_messages()
  before = pillow_shown(tab)
  reload(tab)
  expect pillow_shown(tab) == before and tab.browser_messages() == asked
}

test "of two tabs that run one thread at once, the first to cross goes on, and the other stops" {
  set_time_limit(120s)
  (early, late) = (open_game(), open_game())
  zigzag(late, "left", "right", "uuu")
  early.click("Let go")
  early.key_down("right")
  wait(500ms)
  late.click("Carry on")
  hold(late, ["right", "up"], 3s)
  expect late.is_visible("Carry on") and not early.is_visible("Carry on")
  for tab in [early, late] {
    expect tab.texts(css(".figures div")) == ["Crossed as asked 0 of 3", "Wrong way up 1"]
  }

  early.press("escape")
  expect_the_same_after_a_reload(late)
  expect pillow_shown(early) == pillow_shown(late)
}

// The first tab has a thread of Twist that couldn't be stored, and the second then chooses Plait.
fn open_unkept_and_another() -> (BrowserTab, BrowserTab) {
  tab = open_game()
  tab.set_storage_full(true)
  zigzag(tab, "left", "right", "uuu")
  tab.set_storage_full(false)
  other = open_game()
  other.click("Plait")
  (tab, other)
}

test "a half-made piece that couldn't be kept gives way to another tab's only after a yes" {
  set_time_limit(120s)
  (tab, other) = open_unkept_and_another()
  expect tab.is_visible("Leave this piece?") and tab.has_text(css("aside"), "Thread 2 of 2.")
  be_shown(other, 1)
  plait = pillow_shown(other)
  if each(true, false) {
    tab.click("Leave it")
    expect pillow_shown(tab) == plait
  } else {
    tab.click("Stay")
    wait(5s)
    expect tab.count(css("dialog")) == 0 and pillow_shown(other) == plait
    zigzag(tab, "right", "left", "ouo")
    expect tab.texts(css(".figures dd")) == ["3 of 3"] and pillow_shown(other) == pillow_shown(tab)
  }

  expect_the_same_after_a_reload(tab)
}

// As after a reload, Show me no longer goes by the labels, and so misses the late crossing.
test "after a yes to another tab's piece that has since gone, this one is set out again" {
  set_time_limit(120s)
  tab = open_game()
  tab.set_storage_full(true)
  zigzag(tab, "left", "right", "uuu")
  tab.press("down")
  wait(2s)
  tab.click("Show me")
  tab.press("escape")
  tab.set_storage_full(false)
  other = open_game()
  other.click("Plait")
  other.store(:unsent, key, none)
  tab.click("Leave it")
  tab.click("Carry on")
  wait_for_the_hem(tab)
  expect tab.texts(css(".figures div")) == ["Crossed as asked 2 of 3", "Wrong way up 1"]
}

test "a tab that can't store its piece doesn't erase another's" {
  set_time_limit(120s)
  (tab, other) = open_unkept_and_another()
  tab.click("Stay")
  tab.set_storage_full(true)
  zigzag(tab, "right", "left", "ouo")
  expect other.texts(css("aside h2")) == ["Plait"]
  expect_the_same_after_a_reload(other)
  reload(tab)
  expect tab.browser_messages() == ["Leave site?"]
}

test "a question about leaving a piece goes when another tab replaces that piece" {
  (tab, other) = (open_game(), open_game())
  be_shown(tab, 1)
  other.click("Plait")
  expect other.is_visible("Leave this piece?")
  be_shown(tab, 1)
  expect other.count(css("dialog")) == 0 and pillow_shown(other) == pillow_shown(tab)
}

test "a piece whose pins are pulled in another tab is shown at rest" {
  set_time_limit(120s)
  (tab, other) = (open_game(), open_game())
  lay_twist(tab, "ouu")
  tab.click("Pull the pins")
  at_once = pillow_shown(other)
  wait(4s)
  expect pillow_shown(other) == at_once and pillow_shown(tab) == at_once
}

test "the browser asks again if its store is cleared, even while the tab was frozen" {
  tab = open_game()
  zigzag(tab, "left", "right", "uuu")
  tab.hide()
  tab.store(:unsent, key, none, is_heard: each(true, false))
  tab.show()
  reload(tab)
  expect tab.browser_messages() == ["Leave site?"]
}

test "a second tab can't retry a thread that was spoiled in the first" {
  first = open_game()
  zigzag(first, "left", "right", "uuu")
  second = open_game()
  zigzag(first, "right", "left", "uuu")
  expect second.texts(css("#next-step")) == ["Pull the pins"]
  first.close()
  expect second.browser_messages().is_empty()
  expect second.texts(css(".figures div")) == ["Crossed as asked 1 of 3", "Wrong way up 2"]
  second.click("Plait")
  expect second.is_visible("Leave this piece?")
  second.click("Stay")
  second.click("Pull the pins")
  expect twist_stars(second) == "★☆☆"
}

test "whichever of three tabs is used, and however, the others show the same piece" {
  set_time_limit(180s)
  var rng = random.new(each(0..4))
  var tabs: List<BrowserTab> = [open_game(), open_game(), open_game()]
  for _ in 0..16 {
    at = rng.below(3)
    tab = tabs[at]
    match rng.below(8) {
      0 => {
        tab.click(["Twist", "Plait", "Start again"][rng.below(3)])
        if tab.is_visible("Leave this piece?") { tab.click(["Stay", "Leave it"][rng.below(2)]) }
      }
      1 => {
        before = tab.stored(:unsent, key)
        tab.close()
        tabs[at] = open_game()
        expect tabs[at].stored(:unsent, key) == before and tabs[at].browser_messages().is_empty()
      }
      2 => if tab.is_enabled("Show me") { tab.click("Show me") }
      else => if not tab.is_visible("Make it a doily") { tab.click(css("#next-step")) }
    }

    hold(tabs[at], [["left", "right"][rng.below(2)]], 4s)
    tabs[at].press("escape")
    for other in tabs { expect pillow_shown(other) == pillow_shown(tabs[at]) }
  }
}

// The piece that's stored by another browser, and all that it shows.
fn spoiled_twist() -> (Text?, List<Text?>) {
  tab = open_game(browser: "other")
  lay_twist(tab, "uuu")
  (tab.stored(:unsent, key), pillow_shown(tab))
}

test "whatever is done in a copy that hasn't heard of a newer piece, it only shows that piece" {
  set_time_limit(300s)
  (newer, shown) = spoiled_twist()
  tab = open_game()
  for (stage, step) in [
    ("ready", "Let go"),
    ("ready", "Show me"),
    ("ready", "Start again"),
    ("ready", "Plait"),
    ("running", "wait"),
    ("running", "escape"),
    ("paused", "Carry on"),
    ("laid", "Pull the pins"),
    ("asked", "Leave it"),
    ("unpinned", "Try again"),
  ] {
    tab.click("Twist")
    if tab.is_visible("Leave this piece?") { tab.click("Leave it") }
    if stage is "running" | "paused" { tab.click("Let go") }
    if stage == "paused" { tab.press("escape") }
    if stage == "laid" { lay_twist(tab, "ouo") }
    if stage is "asked" | "unpinned" { be_shown(tab, 2) }
    if stage == "asked" { tab.click("Plait") }
    if stage == "unpinned" { open_doily(tab) }

    tab.store(:unsent, key, newer, is_heard: false)
    match step {
      "wait" => {}
      "escape" => tab.press(step)
      else => tab.click(step)
    }

    wait(1s)
    expect (step, pillow_shown(tab), tab.stored(:unsent, key)) == (step, shown, newer)
    expect tab.count(css("dialog")) == 0 and twist_stars(tab) == "☆☆☆"
  }
}

test "a copy that was frozen shows the newer piece as soon as it's in sight" {
  (newer, shown) = spoiled_twist()
  tab = open_game()
  tab.hide()
  tab.store(:unsent, key, newer, is_heard: false)
  tab.show()
  expect pillow_shown(tab) == shown
}
