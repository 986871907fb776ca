import test_tabs { BrowserTab, css, open_tab, role, wait }
import ./playing {
  be_shown, bobbin, follow_the_dots, hold, lay_twist, open_doily, open_game, pillow_shown,
  points_of, twist_stars, wait_for_the_hem, zigzag,
}
import ./sampler { patterns }

with test_tabs

test "a faultless twist keeps its shape when the pins are pulled" {
  tab = open_game()
  expect not tab.is_visible("Pull the pins")
  lay_twist(tab, "ouo")
  tab.click("Pull the pins")
  wait(4s)
  expect tab.count(css(".pin.pulled")) == 4 and tab.count(css("#pillow .loose")) == 0
  expect tab.texts(role(:status)) == ["It holds! Every strand is woven in."]
  expect tab.texts(css(".figures div")) == ["Crossed as asked 3 of 3", "Strands that hold 8 of 8"]
  expect points_of(tab, "#pillow .layer-under .thread-0").any(at => at.x < 290.0 and at.y < 400.0)
}

test "one wrong crossing lets down the strands on either side of it" {
  tab = open_game()
  lay_twist(tab, "ouu")
  tab.click("Pull the pins")
  expect tab.has_text(role(:status), "It sags in places.")
  expect tab.texts(css(".figures div")).last() == "Strands that hold 4 of 8"

  // The second thread is loose from its middle crossing down, and falls away from its pin at x
  // = 282.
  loose = "#pillow .layer-under .thread-1.loose"
  expect points_of(tab, loose).any(at => at.x < 282.0)
  wait(4s)
  expect points_of(tab, loose).all(at => at.x > 330.0 and at.y >= 382.0)
}

test "a bobbin that's never lifted makes lace that all falls loose" {
  tab = open_game()
  lay_twist(tab, "uuu")
  tab.click("Pull the pins")
  expect tab.has_text(role(:status), "It all falls loose.")
  expect tab.texts(css(".figures div")).last() == "Strands that hold 0 of 8"
}

test "a plait holds only if its third thread is woven in" {
  set_time_limit(120s)
  (third, figure, firm) = each(("Show me", "13 of 13", true), ("Let go", "0 of 7", false))
  tab = open_game()
  tab.click("Plait")
  be_shown(tab, 2)
  tab.click(third)
  wait_for_the_hem(tab)
  tab.click("Pull the pins")
  expect tab.texts(css(".figures div")).last() == "Strands that hold {figure}"
  expect tab.count(css("#pillow .layer-under .thread")) == 3
  expect tab.count(css("#pillow .layer-under .loose")) == if firm { 0 } else { 3 }
}

test "a plait that's only stacked falls loose, on the pillow and in the doily" {
  set_time_limit(180s)
  tab = open_game()
  tab.click("Plait")
  be_shown(tab, 1)
  for route in patterns[1].routes[1..] { follow_the_dots(tab, route, "uuu") }
  open_doily(tab)
  expect tab.texts(css("dialog h2")) == ["Your Plait ★☆☆"]
  expect tab.count(css("#wedge-yours [stroke-width='7']")) == 0
  tab.click("Back")
  expect tab.has_text(role(:status), "It all falls loose.")
  expect tab.has_text(role(:status), "Threads that only lie on one another aren't caught.")
  expect tab.texts(css(".figures div")).last() == "Strands that hold 0 of 13"
  expect tab.count(css("#pillow .thread")) == tab.count(css("#pillow .loose"))
}

test "a fishnet that's two cords, one on the other, holds but comes apart" {
  set_time_limit(180s)
  tab = open_game()
  tab.click("Fishnet")
  be_shown(tab, 3)
  follow_the_dots(tab, patterns[4].routes[3], "ouooou")
  expect tab.texts(css(".figures div")) == ["Crossed as asked 9 of 10", "Wrong way up 1"]
  open_doily(tab)
  expect tab.texts(css("dialog h2")) == ["Your Fishnet ★★☆"]
  expect tab.count(css("#wedge-yours [stroke-width='3.5']")) == 0
  tab.click("Back")
  expect tab.has_text(role(:status), "It holds, but it comes apart in 2 pieces.")
  expect tab.texts(css(".figures div")).last() == "Strands that hold 24 of 24"
  expect tab.count(css("#pillow .loose")) == 0
}

test "the guide lays a thread whatever keys are held, and that piece's stars aren't kept" {
  tab = open_game()
  zigzag(tab, "left", "right", "uuu")
  tab.click("Show me")
  tab.key_down("left")
  wait_for_the_hem(tab)
  tab.key_up("left")
  expect tab.is_disabled("Show me")
  tab.click("Pull the pins")
  expect tab.texts(css(".figures dd")) == ["3 of 3", "8 of 8"]
  expect twist_stars(tab) == "☆☆☆" and tab.is_visible(css(".note"))

  tab.click("Start again")
  lay_twist(tab, "ouo")
  tab.click("Pull the pins")
  expect twist_stars(tab) == "★★★" and not tab.is_visible(css(".note"))
}

test "the thread after a guided one is the player's again" {
  tab = open_game()
  tab.click("Show me")
  wait_for_the_hem(tab)
  zigzag(tab, "right", "left", "uou")
  expect tab.texts(css(".figures div")) == ["Crossed as asked 0 of 3", "Wrong way up 3"]
}

test "the pace sets how fast the thread pays out, and is remembered" {
  // The thread starts 28 long, and grows by 92 a second, less 0.4 seconds for getting going.
  (pace, length) = each(("Gentle", 230.0), ("Steady", 359.0), ("Brisk", 543.0))
  tab = open_game()
  tab.click(pace)
  tab.reload()
  tab.set_frame_rate(60)
  tab.click("Let go")
  wait(4s)
  expect (bobbin(tab).y - 58.0).is_near(length, 6.0)
}

test "sound stays off once it's been turned off" {
  tab = open_tab("/")
  expect tab.is_checked("Sound")
  tab.click("Sound")
  tab.reload()
  expect not tab.is_checked("Sound")
}

test "a whole piece can be played with the sound on" {
  set_time_limit(120s)
  tab = open_game()
  tab.click("Sound")
  lay_twist(tab, "ouo")
  tab.click("Pull the pins")
  expect tab.is_checked("Sound") and tab.has_text(role(:status), "It holds!")
}

test "the browser asks before a reload loses a half-made piece, and only then" {
  set_time_limit(120s)
  (stage, asks) = each(("new", false), ("begun", true), ("laid", true), ("unpinned", false))
  is_full = each(true, false)
  tab = open_game()
  tab.set_storage_full(is_full)
  if stage != "new" { zigzag(tab, "left", "right", "uuu") }
  if stage is "laid" | "unpinned" { zigzag(tab, "right", "left", "ouo") }
  if stage == "unpinned" { tab.click("Pull the pins") }
  tab.reload()
  expect tab.browser_messages() == if asks and is_full { ["Leave site?"] } else { [] }
}

// The panel's buttons are read from the page, so one that's added later is tried too.
fn expect_only_starting_again_discards(tab: BrowserTab, is_half_made: Bool = true) {
  before = pillow_shown(tab)
  labels = tab.texts(css("aside button")).filter(label => label is not "Start again" | "Show me")
  expect labels.has("Brisk")
  for label in labels + ["Sound", "Sound"] {
    tab.click(label)
    expect (label, pillow_shown(tab)) == (label, before)
  }

  tab.focus("Steady")
  for key in "left right up space enter escape backspace delete ctrl+z a d w n r u z".words() {
    tab.press(key)
  }

  tab.store(:unsent, "pace", `"gentle"`)
  tab.hide()
  tab.show()
  wait(10m)
  expect pillow_shown(tab) == before

  tab.click("Start again")
  if is_half_made { tab.click("Leave it") }
  expect tab.has_text(role(:status), "Thread 1 of") and tab.count(css("#pillow .right")) == 0
}

test "a piece isn't discarded by someone who only ever presses what the page gives the focus to" {
  set_time_limit(120s)
  key = each("enter", "space")
  tab = open_game()
  var statuses = List<Text>(), has_seen_doily = false
  for _ in 0..40 {
    tab.press(key)
    has_seen_doily = has_seen_doily or tab.count(css("dialog")) == 1
    wait(700ms)
    status = "{tab.texts(css("aside [role=status]"))[0].cut('.').0}"
    if statuses.last() != status { statuses.push(status) }
  }

  expect has_seen_doily
  expect statuses
    == ["Thread 1 of 2", "Thread 2 of 2", "Every thread is laid", "It all falls loose"]
}

test "only Start again discards a piece while a bobbin waits" {
  set_time_limit(120s)
  tab = open_game()
  tab.click("Plait")
  be_shown(tab, 2)
  expect tab.count(css("#pillow .right")) == 2
  expect_only_starting_again_discards(tab)
}

test "only Start again discards a piece during a run, and while that's paused" {
  set_time_limit(120s)
  tab = open_game()
  zigzag(tab, "left", "right", "uuu")
  tab.press("down")
  hold(tab, ["right", "space"], 3s)
  for pace in ["Gentle", "Brisk"] { tab.click(pace) }
  tab.press("down")
  tab.click("Show me")
  tab.press("escape")
  expect tab.count(css("#pillow .right")) == 1
  expect_only_starting_again_discards(tab)
}

test "carrying on after a pause keeps the run's crossings" {
  tab = open_game()
  zigzag(tab, "left", "right", "uuu")
  tab.press("down")
  hold(tab, ["right", "space"], 3s)
  tab.press("escape")
  paused = pillow_shown(tab, said: ".figures")
  tab.click(each("Carry on", "Show me"))
  expect pillow_shown(tab, said: ".figures") == paused and tab.count(css("#pillow .right")) == 1
}

test "only Start again discards a piece once it's laid, and once its pins are out" {
  set_time_limit(120s)
  tab = open_game()
  lay_twist(tab, "ouu")
  are_pins_out = each(false, true)
  if are_pins_out {
    open_doily(tab)
    tab.click("Back")
  }

  tab.press("down")
  expect tab.texts(css(".figures dd"))[..2] == ["2 of 3", "1"]
  expect_only_starting_again_discards(tab, is_half_made: not are_pins_out)
}
