import test_tabs { BrowserTab, css, wait }
import ./playing {
  be_shown, bobbin, hold, open_doily, store_pattern, open_game, points_of, prick,
  threads_on_the_card, wait_for_the_verdict,
}
import ./point { Point }
import ./pricked { cloth, mine, too_tight }

with test_tabs

fn open_card() -> BrowserTab {
  tab = open_game()
  tab.click("Prick your own")
  tab
}

test "a thread and its mirror image make the twist, with its pins, crossings and doily" {
  tab = open_card()
  expect tab.count(css("#wedge-card [stroke-width='7']")) == 0
  prick(tab, "I0 G2 E4 I8 E12")
  tab.click("Mirror thread 1")
  wait_for_the_verdict(tab)
  expect threads_on_the_card(tab) == mine and tab.count(css(".pricking .pin")) == 4
  expect tab.texts(css(".editor li small, .editor figcaption, #flaw"))
    == ["It holds in one piece.", "over, under, over", "4 pins and 3 crossings"]
  expect tab.count(css(".crossing.wants-over")) == 2 and tab.count(css(".crossing")) == 3
  expect points_of(tab, ".pricking .layer-over .thread-0").has(Point(390.0, 382.0))
  expect not points_of(tab, ".pricking .layer-over .thread-1").has(Point(390.0, 382.0))
  expect tab.count(css("#wedge-card [stroke-width='7']")) == 4
}

test "the card shows which holes may be picked, and the others do nothing" {
  tab = open_card()
  expect tab.count(css(".hole.open")) == 13
  prick(tab, "D0")
  for hole in ["D1", "H3", "D11"] {
    expect tab.attribute(css("#hole-{hole}"), "aria-disabled") == "true"
    tab.press_in(css("#hole-{hole}"), "enter")
  }

  prick(tab, "G3 D6 G9")
  expect threads_on_the_card(tab) == "D0 G3 D6 G9"
  expect tab.count(css(".hole.open")) == 7 and tab.count(css(".holes [aria-disabled=false]")) == 7
}

test "crossings show while a thread is drawn, and go when it's taken back or removed" {
  tab = open_card()
  prick(tab, "F0 F12, H0 H12, E0 I4 E8")
  expect tab.texts(css(".editor figcaption")) == ["1 pin and 4 crossings"]
  tab.click("Take back")
  tab.click("Remove thread 1")
  expect threads_on_the_card(tab) == "H0 H12, E0 I4"
  expect tab.texts(css(".editor figcaption")) == ["0 pins and 1 crossing"]
}

test "the card gives the first reason that a pattern can't be kept, and marks its threads" {
  (threads, reason, marked) = each(
    ("A0 A12", "needs at least two threads", ""),
    ("A0 A12, C0 C2", "Thread 2 isn't finished", "2"),
    ("A0 A12, D0 G6 D12, E0 G6 E12", "on the same side", "23"),
    ("D0 G6 D12, G0 G12", "too close to thread 1's pin at G6", "12"),
    ("D0 J6 D12, J0 D6 J12, G0 G12", "too close together", "123"),
    ("E0 I12, I0 E12", "It wouldn't hold", "12"),
    ("B0 E4 B8 E12, E0 B4 E8 B12, L0 I4 L8 I12, I0 L4 I8 L12", "come apart in 2 pieces", "34"),
    (too_tight, "too tight", "12"),
  )

  tab = open_card()
  prick(tab, threads)
  expect tab.has_text(css("#flaw"), reason)
  expect tab.texts(css("li.marked .spool")).join("") == marked
  for thread in 0..4 {
    expect (tab.count(css(".marked-{thread}")) == 1) == marked.contains("{thread + 1}")
  }
}

test "the arrow keys move among the holes, Enter or Space picks one, and Backspace takes it back" {
  tab = open_card()
  expect tab.is_focused("G0")
  for key in "up left enter down down right space down down enter backspace".words() {
    tab.press(key)
  }

  expect threads_on_the_card(tab) == "F0 G2" and tab.is_focused("G2")
  for _ in 0..11 { tab.press("down") }
  tab.press("enter")
  expect threads_on_the_card(tab) == "F0 G2 G12" and tab.is_focused("G0")
  tab.press("tab")
  expect tab.is_focused("Take back")
}

test "opening the card pauses a run, and the game's keys do nothing until it's closed" {
  tab = open_game()
  tab.click("Let go")
  tab.key_down("up")
  wait(1s)
  tab.click("Prick your own")
  stopped = bobbin(tab)

  // The button that's pressed last is then disabled, so that nothing has the focus.
  prick(tab, "A0")
  if each(true, false) { tab.click("Take back") } else { tab.press("backspace") }
  hold(tab, ["s", "down", "a", "w"], 1s)
  expect bobbin(tab) == stopped and tab.count(css(".lifted")) == 0
  tab.click("Close")
  expect tab.is_visible("Carry on")
  hold(tab, ["s"], 1s)
  expect bobbin(tab).y > stopped.y + 50.0
}

test "closing the card asks first, just if there's something to lose" {
  tab = open_card()
  tab.press("escape")
  expect tab.count(css("dialog")) == 0
  tab.click("Prick your own")
  prick(tab, cloth)
  if each(true, false) { tab.press("escape") } else { tab.click("Close") }
  tab.click("Stay")
  expect threads_on_the_card(tab) == cloth
  tab.click("Close")
  tab.click("Discard it")
  tab.click("Prick your own")
  expect threads_on_the_card(tab) == ""
}

fn expect_in_sight(tab: BrowserTab, target: Str, width: Int, height: Int) {
  box = tab.bounding_box(target)
  expect (target, width, box.x >= 0.0 and box.x + box.width <= F64(width)) == (target, width, true)
  expect (target, height, box.y >= 0.0 and box.y + box.height <= F64(height))
    == (target, height, true)
}

test "the card says what its rings mean, in sight on a desk and on a phone" {
  set_time_limit(120s)
  width = each(1280, 390)
  tab = open_card()
  tab.resize(width, 800)
  prick(tab, cloth)
  expect tab.texts(css(".legend"))
    == ["A filled ring is where the later thread goes over, and a hollow one where it goes under."]
  expect_in_sight(tab, css(".legend"), width, 800)
  expect not tab.bounding_box(css(".legend")).overlaps(tab.bounding_box(css(".editor form")))
}

test "the card, the longest name and a thread at the pillow's edge fit every screen" {
  set_time_limit(240s)
  (width, height) = each((1280, 800), (1366, 640), (390, 800), (320, 568), (568, 320), (820, 1180))
  (name, next) = ("W".repeat(20), "M".repeat(20))
  tab = open_game()
  tab.resize(width, height)
  store_pattern(tab, 1, name, "A0 D3 A6 D9 A12, D0 A3 D6 A9 D12")
  store_pattern(tab, 2, next, mine)
  tab.click(name)
  expect_in_sight(tab, "Let go", width, height)
  expect not tab.overflows_horizontally(css("html"))
  tab.click("Change or share {name}")
  tab.type("Name", next)
  for target in ["A0", "M12", "Close", "Delete", "Name", "Keep it", css("#refusal")] {
    expect_in_sight(tab, target, width, height)
  }

  expect not tab.overflows_horizontally(css(".editor"))
    and not tab.overflows_horizontally(css(".notes"))
  tab.click("Delete")
  expect not tab.overflows_horizontally(css("dialog.confirm"))
  tab.click("Stay")
  tab.click("Close")
  tab.click("Discard it")
  be_shown(tab, 2)
  open_doily(tab)
  expect tab.is_visible("On to {next}") and not tab.overflows_horizontally(css("dialog"))
}
