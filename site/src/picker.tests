import test_tabs { css, role, wait }
import ./playing { bobbin, hold, lay_twist, open_doily, open_game, twist_stars, zigzag }
import ./point { Point }

with test_tabs

test "choosing a pattern sets out its pins, ready for the first bobbin" {
  tab = open_game()
  tab.click("Fishnet")
  expect tab.count(css(".pin")) == 7 and tab.has_text(role(:status), "Thread 1 of 4.")
  expect tab.texts(css("nav [aria-pressed=true] strong")) == ["Fishnet"]
  expect tab.is_focused("Let go")
}

test "a half-made piece is left only if the player agrees, and waits meanwhile" {
  (button, fresh) = each(("Plait", "Thread 1 of 3."), ("Start again", "Thread 1 of 2."))
  tab = open_game()
  zigzag(tab, "left", "right", "uuu")
  tab.click("Let go")
  tab.click(button)
  wait(20s)
  expect tab.is_focused("Stay")
  tab.click("Stay")
  expect tab.has_text(role(:status), "Thread 2 of 2.") and tab.is_visible("Carry on")
  tab.click(button)
  tab.click("Leave it")
  expect tab.has_text(role(:status), fresh) and tab.is_focused("Let go")
}

test "the keys don't move a piece that's behind the question" {
  tab = open_game()
  zigzag(tab, "left", "right", "uuu")
  waiting = bobbin(tab)
  tab.click("Plait")
  tab.press("down")
  hold(tab, ["right"], 3s)
  tab.click("Stay")
  expect bobbin(tab) == waiting and tab.is_visible("Let go")
}

test "starting again stops a run, and clears the pillow" {
  tab = open_game()
  tab.click("Let go")
  wait(2s)
  if each(true, false) { tab.press("escape") }
  tab.click("Start again")
  wait(2s)
  expect tab.is_visible(css(".coach"))
  expect bobbin(tab) == Point(498.0, 86.0)
}

test "a pattern's best stars outlast a worse try and a reload" {
  tab = open_game()
  lay_twist(tab, "ouu")
  open_doily(tab)
  tab.click("Try again")
  lay_twist(tab, "uuu")
  tab.click("Pull the pins")
  expect not tab.is_visible("Make it a doily")
  wait(4s)
  tab.click("Make it a doily")
  tab.click("On to Plait")
  expect tab.texts(css("aside h2")) == ["Plait"] and tab.is_focused("Let go")
  tab.reload()
  expect tab.texts(css("nav .stars"))[..2] == ["★★☆", "☆☆☆"]
}

test "saved stars that make no sense are ignored" {
  tab = open_game()
  tab.store(:unsent, "progress", `{"best":{"Twist":1}}`)
  expect twist_stars(tab) == "★☆☆"
  tab.store(:unsent, "progress", `{"best":{"Twist":9}}`)
  tab.reload()
  expect twist_stars(tab) == "☆☆☆"
}
