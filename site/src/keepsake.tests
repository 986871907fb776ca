import test_tabs { css, wait }
import ./playing { be_shown, lay_twist, open_doily, open_game, points_of, store_pattern }
import ./pricked { mine }

with test_tabs

test "the doily has the piece's stars, and its loose strands are thin" {
  (lifts, title, firm, thin) =
    each(("ouo", "★★★", true, false), ("ouu", "★★☆", true, true), ("uuu", "★☆☆", false, true))
  tab = open_game()
  lay_twist(tab, lifts)
  open_doily(tab)
  expect tab.texts(css("dialog h2")) == ["Your Twist {title}"]
  expect (tab.count(css("#wedge-yours [stroke-width='7']")) > 0) == firm
  expect (tab.count(css("#wedge-yours [stroke-width='3.5']")) > 0) == thin
  tab.click("Back")
  expect tab.count(css("dialog")) == 0
}

test "the doily shows the lace as it hung, with the same thread on top" {
  tab = open_game()
  lay_twist(tab, "ooo")
  open_doily(tab)
  top = "#wedge-yours path:last-child"
  expect tab.attribute(css(top), "stroke") == "#f6bcc4"
  expect points_of(tab, top).size == points_of(tab, "#pillow .layer-over .thread-1").size
  expect tab.attribute(css("#wedge-yours path:nth-last-child(2)"), "stroke") == "#1d2c58"
}

test "a second press of the key that opens the doily doesn't throw it away" {
  tab = open_game()
  lay_twist(tab, "ouo")
  tab.click("Pull the pins")
  wait(4s)
  for _ in 0..2 { tab.press("enter") }
  expect tab.texts(css(".figures dd")) == ["3 of 3", "8 of 8"]
}

test "the doily is saved as a picture that stands by itself" {
  set_time_limit(120s)
  tab = open_game()
  lay_twist(tab, "ouo")
  open_doily(tab)
  tab.click("Save picture")
  saved = tab.downloads()[0]
  expect saved.name == "twist-doily.svg"
  expect saved.text().starts_with(`<svg xmlns="http://www.w3.org/2000/svg"`)
  expect saved.text().contains(`id="wedge-yours"`) and saved.text().contains(`href="#wedge-yours"`)
}

test "the doily of a pattern is saved, whatever characters its name has" {
  set_time_limit(120s)
  tab = open_game()
  store_pattern(tab, 1, "Zoë & <b>#1/2", mine)
  tab.click("Zoë & <b>#1/2")
  be_shown(tab, 2)
  open_doily(tab)
  tab.click("Save picture")
  saved = tab.downloads()[0]
  expect saved.name.starts_with("zoë & ") and saved.name.ends_with("2-doily.svg")
  expect saved.text().contains(`href="#wedge-yours"`)
}
