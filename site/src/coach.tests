import test_tabs { css }
import ./playing { hold, open_game }

with test_tabs

test "someone who only does what the coach says, a little late, earns three stars" {
  tab = open_game()
  while not tab.is_visible("Pull the pins") {
    tab.press("down")
    keys = [("←", "left"), ("→", "right"), ("Space", "space")]
    asked = keys.filter(((cap, _)) => tab.has_text(css(".coach"), cap))
    hold(tab, asked.map(each => each.1), 400ms)
  }

  tab.click("Pull the pins")
  expect tab.texts(css("nav .stars"))[0] == "★★★"
  tab.click("Plait")
  expect not tab.is_visible(css(".coach"))
}
