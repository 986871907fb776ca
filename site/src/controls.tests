import test_tabs { css, wait }
import ./playing { bobbin, hold, open_game, open_on_a_phone, wait_for_the_hem }

with test_tabs

test "the bobbin heads for the mouse, and is lifted while its button is down" {
  tab = open_game()
  tab.click("Let go")
  tab.point_at(css("#pillow"), 648.0, 208.0)
  tab.pointer_down()
  wait(1500ms)
  at = bobbin(tab)
  expect at.y > 130.0 and (at.x - 498.0).is_near(at.y - 58.0, 10.0)
  expect tab.is_visible(css(".lifted"))

  // The button is let go off the edge of the pillow.
  tab.point_at(css("#pillow"), 900.0, 208.0)
  tab.pointer_up()
  expect not tab.is_visible(css(".lifted"))
}

test "a resting mouse stops steering once an arrow key has been used" {
  tab = open_game()
  tab.click("Let go")
  tab.point_at(css("#pillow"), 700.0, 100.0)
  hold(tab, ["left"], 100ms)
  wait(1900ms)
  expect bobbin(tab).x.is_near(498.0, 10.0)
}

test "a mouse that was left on the pillow doesn't steer a run that a key starts" {
  tab = open_game()
  tab.point_at(css("#pillow"), 700.0, 100.0)
  tab.press("down")
  wait(1s)
  expect bobbin(tab).x == 498.0 and bobbin(tab).y > 100.0
}

test "on a phone, one finger leads and another lifts" {
  tab = open_on_a_phone()
  tab.finger_down(css("#pillow"), 700.0, 260.0)
  tab.finger_down(css(each("#lift-pad", "#pillow")), 60.0, 30.0, finger: 2)
  wait(1500ms)
  expect bobbin(tab).x > 560.0 and tab.is_visible(css(".lifted"))
  tab.finger_up(finger: 2)
  expect not tab.is_visible(css(".lifted"))
  tab.cancel_touch()
  expect tab.is_visible("Carry on")
}

test "a finger that stays on the pad past the last run doesn't lift the next piece's bobbin" {
  set_time_limit(120s)
  tab = open_on_a_phone()
  tab.tap("Let go")
  wait_for_the_hem(tab)
  tab.tap("Let go")
  tab.finger_down(css("#lift-pad"), 60.0, 30.0, finger: 2)
  wait_for_the_hem(tab)
  expect not tab.is_visible(css("#lift-pad"))
  tab.finger_up(finger: 2)
  tab.tap("Pull the pins")
  tab.tap("Plait")
  expect tab.is_visible("Let go") and not tab.is_visible(css(".lifted"))
}

type Interruption = last_hem | pause | question | new_piece | other_window

test "whatever happens while keys and fingers are down, none is left down once they're let go" {
  set_time_limit(180s)
  interruption = Interruption.all[each(0..Interruption.all.size)]
  tab = open_on_a_phone()
  tab.tap("Let go")
  wait_for_the_hem(tab)
  for finger, place in ["#pillow", "#pillow", "#lift-pad"] {
    tab.finger_down(css(place), 60.0 + 100.0 * F64(finger), 30.0, finger: finger + 1)
  }

  tab.key_down("up")
  match interruption {
    :last_hem => wait_for_the_hem(tab)
    :pause => tab.press("escape")
    :question | :new_piece => tab.press_in("Plait", "enter")
    :other_window => {
      tab.hide()
      tab.show()
    }
  }

  if interruption == :new_piece { tab.press_in("Leave it", "enter") }
  for finger in 1..=3 { tab.finger_up(finger: finger) }
  tab.key_up("up")
  if interruption == :question { tab.tap("Stay") }
  if interruption == :last_hem {
    tab.tap("Pull the pins")
    tab.tap("Start again")
  }

  // The next finger leads, as a first finger does, and doesn't lift.
  tab.finger_down(css("#pillow"), 740.0, 400.0)
  before = bobbin(tab)
  wait(1s)
  expect bobbin(tab).x > before.x + 10.0 and not tab.is_visible(css(".lifted"))
}

test "a phone shows the whole pillow and the lift pad at once, either way up" {
  tab = open_on_a_phone()
  (width, height) = each((390, 760), (360, 640), (760, 360))
  tab.resize(width, height)
  expect not tab.overflows_horizontally(css("html"))
  expect tab.is_visible(css("#lift-pad"))
  for box in tab.bounding_boxes(css("#pillow, #lift-pad")) {
    expect box.y + box.height <= F64(height)
  }
}
