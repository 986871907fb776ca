import test_tabs { css, open_tab }

with test_tabs

test "the pillow opens with the twist's pins in, and the first route marked" {
  tab = open_tab("/")
  expect tab.count(css(".pin")) == 4 and tab.count(css(".bobbin")) == 1
  expect tab.attribute(css(".route.current"), "d") == "M498 58L273 274L507 490L282 706"
}
