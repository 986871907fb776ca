import test_tabs { BrowserTab, css, role, wait }
import ./pillow
import ./playing { bobbin, hold, lay_twist, open_game, points_of, wait_for_the_hem, zigzag }
import ./point { Point }

with test_tabs

test "the pillow opens with the twist's pins in, and the first route marked" {
  tab = open_game()
  expect tab.count(css(".pin")) == 4 and tab.count(css(".bobbin")) == 1
  expect tab.attribute(css(".route.current"), "d") == "M498 58L273 274L507 490L282 706"
}

test "the bobbin waits to be let go, and then the keys steer it" {
  tab = open_game()
  hold(tab, ["left"], 1s)
  expect bobbin(tab) == Point(498.0, 86.0)
  tab.press("enter")
  hold(tab, [each("left", "a")], 1s)
  expect bobbin(tab).x < 450.0
  hold(tab, ["right"], 1200ms)
  expect bobbin(tab).x > 540.0
}

test "S lets the bobbin go, but not with Ctrl, Alt or Meta, and then D swings it and W lifts it" {
  tab = open_game()
  for keys in ["ctrl+s", "alt+s", "meta+s"] {
    tab.press(keys)
    expect tab.is_visible("Let go")
  }

  waiting = bobbin(tab)
  tab.press("s")
  expect not tab.is_visible("Let go")
  hold(tab, ["d"], 1s)
  expect bobbin(tab).x > waiting.x + pillow.spacing and not tab.is_visible(css(".lifted"))
  tab.key_down("w")
  expect tab.is_visible(css(".lifted"))
}

test "the later of two arrow keys wins" {
  tab = open_game()
  tab.click("Let go")
  hold(tab, ["left", "right"], 1500ms)
  expect bobbin(tab).x > 540.0
}

test "a thread is drawn round the pins that it caught" {
  tab = open_game()
  zigzag(tab, "left", "right", "uuu")
  drawn = points_of(tab, "#pillow .thread-0")
  expect drawn.has(Point(273.0, 274.0)) and drawn.has(Point(507.0, 490.0))
  expect drawn.last() == Point(282.0, 706.0)
}

test "a thread comes off a pin when the bobbin swings back" {
  tab = open_game()
  tab.click("Let go")
  hold(tab, ["left"], 4100ms)
  hold(tab, ["right"], 700ms)
  expect tab.count(css(".ping")) == 1
  expect points_of(tab, "#pillow .thread-0").has(Point(273.0, 274.0))
  hold(tab, ["left"], 2s)
  expect tab.count(css(".ping")) == 0
  expect not points_of(tab, "#pillow .thread-0").has(Point(273.0, 274.0))
}

// The heights at which a thread is painted on top, where it crosses the middle of the pillow.
fn heights_on_top(tab: BrowserTab, thread: Int) -> List<F64> {
  drawn = points_of(tab, "#pillow .layer-over .thread-{thread}")
  drawn.filter(at => at.x == 390.0).map(at => at.y.round()).chunks(2).map(twice => twice[0])
}

test "a thread is painted above where Space was held, and below where it wasn't" {
  tab = open_game()
  lay_twist(tab, "ouo")
  expect heights_on_top(tab, 1) == [162.0, 602.0]
  expect heights_on_top(tab, 0) == [382.0]
  expect tab.count(css("#pillow .layer-under + .layer-over")) == 1
  expect tab.attribute(css("#pillow .layer-over .thread-1"), "stroke") == "#f6bcc4"
}

test "a run stops for Escape or another window, and carries on from the same place" {
  tab = open_game()
  tab.click("Let go")
  wait(1s)
  if each(true, false) {
    tab.press("escape")
  } else {
    tab.hide()
    tab.show()
  }

  stopped = bobbin(tab)
  wait(5s)
  expect bobbin(tab) == stopped
  tab.click("Carry on")
  wait(1s)
  expect (bobbin(tab).y - stopped.y).is_near(88.0, 10.0)
}

test "keys that were down are forgotten on leaving the window" {
  tab = open_game()
  tab.key_down("up")
  expect tab.is_visible(css(".lifted"))
  tab.hide()
  tab.show()
  expect not tab.is_visible(css(".lifted"))
}

test "Space that's held past the end of a run doesn't let the next bobbin go" {
  tab = open_game()
  tab.click("Let go")
  tab.key_down("space")
  expect tab.is_visible(css(".lifted"))
  wait_for_the_hem(tab)
  tab.key_repeat("space")
  tab.key_up("space")
  expect tab.is_visible("Let go") and not tab.is_visible(css(".lifted"))
}

test "Space can be held before the bobbin is let go" {
  tab = open_game()
  tab.key_down("space")
  tab.press("down")
  wait(500ms)
  expect tab.is_visible(css(".lifted")) and not tab.is_visible("Let go")
}

test "letting go of Space in a run doesn't press Start again, though that has the focus" {
  tab = open_game()
  zigzag(tab, "left", "right", "uuu")
  tab.focus("Start again")
  tab.key_down("space")
  tab.press("down")
  wait(1s)
  tab.key_up("space")
  expect tab.has_text(role(:status), "Thread 2 of 2.") and tab.count(css("dialog")) == 0
}

// The controls are read from the page, so one that's added later is tried too.
test "a run goes the same way whichever control has the focus" {
  tab = open_game()
  usual = shown_after_lifting(tab, "Let go")
  labels = tab.texts(css("nav strong, aside button, aside label"))
  expect labels.has("Spider") and labels.has("Show me") and labels.has("Sound")
  for label in labels {
    expect (label, shown_after_lifting(tab, label)) == (label, usual)
  }
}

fn shown_after_lifting(tab: BrowserTab, focused: Str) -> Text {
  tab.focus(focused)
  tab.key_down("space")
  tab.press("down")
  wait(300ms)
  tab.key_up("space")
  shown = tab.screen()
  tab.click("Start again")
  shown
}

test "clicking and typing at random never breaks the page" {
  set_time_limit(180s)
  open_game().run_random_steps(40)
}
