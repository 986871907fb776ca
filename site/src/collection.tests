import test_tabs { css, role }
import ./playing {
  be_shown, keep_as, lay_twist, open_doily, open_game, own_patterns, prick, store_pattern,
  twist_stars, zigzag,
}
import ./pricked { cloth, mine, too_tight }

with test_tabs

test "a stored pattern plays as the twist does, and has stars of its own" {
  tab = open_game()
  store_pattern(tab, 1, "Mine", mine)
  tab.click("Mine")
  expect tab.count(css("#pillow .pin")) == 4
  expect tab.texts(css("nav [aria-pressed=true] strong, aside h2")) == ["Mine", "Mine"]
  zigzag(tab, "left", "right", "uuu")
  expect tab.texts(role(:status)) == ["Thread 2 of 2. Go over, under, over."]
  expect tab.texts(css(".label")) == ["over", "under", "over"]
  zigzag(tab, "right", "left", "ouo")
  open_doily(tab)
  expect tab.texts(css(".figures dd")) == ["3 of 3", "8 of 8"]
  expect tab.texts(css("dialog h2, dialog footer button"))
    == ["Your Mine ★★★", "Back", "Save picture", "Try again"]
  tab.reload()
  expect own_patterns(tab) == ["Mine ★★★"] and twist_stars(tab) == "☆☆☆"
}

test "the spider's doily leads on to the first that was kept, and that to the next" {
  set_time_limit(180s)
  tab = open_game()
  store_pattern(tab, 10, "Cloth", cloth)
  store_pattern(tab, 9, "Mine", mine)
  tab.click("Spider")
  be_shown(tab, 6)
  open_doily(tab)
  tab.click("On to Mine")
  be_shown(tab, 2)
  open_doily(tab)
  tab.click("On to Cloth")
  expect tab.has_text(role(:status), "Thread 1 of 3.")
}

test "Show me works a stored pattern without a fault, even a tight one" {
  set_time_limit(120s)
  (threads, count, figures) = each(
    (cloth, 3, "6 of 6, 15 of 15"),
    ("D0 G3 D6 G9 D12, J0 G3 J6 G9 J12", 2, "4 of 4, 10 of 10"),
    ("D0 A6 D12, F0 A7 F12", 2, "2 of 2, 6 of 6"),
  )

  tab = open_game()
  store_pattern(tab, 1, "Stored", threads)
  tab.click("Stored")
  be_shown(tab, count)
  tab.click("Pull the pins")
  expect tab.texts(role(:status)) == ["It holds! Every strand is woven in."]
  expect tab.texts(css(".figures dd")).join(", ") == figures
}

// The usual swing would miss two of its crossings, and still leave it holding in one piece.
test "Show me has its steadier hand for a pattern that needs it only for three stars" {
  set_time_limit(120s)
  tab = open_game()
  tab.click("Prick your own")
  prick(tab, "G0 B5 E9 C12, F0 C3 B7 F12, B0 G6 I8 E12")
  keep_as(tab, "Narrow")
  tab.click("Narrow")
  be_shown(tab, 3)
  tab.click("Pull the pins")
  expect tab.texts(css(".figures div")) == ["Crossed as asked 6 of 6", "Strands that hold 15 of 15"]
}

test "a stored pattern that's damaged, or couldn't be kept, is left out, and the rest stay" {
  tab = open_game()
  store_pattern(tab, 1, "First", mine, stars: 2)
  store_pattern(tab, 2, "Cut short", mine)
  tab.store(:unsent, "pattern/2", tab.stored(:unsent, "pattern/2")?.first_bytes(60))
  store_pattern(tab, 3, "Too tight", too_tight)
  store_pattern(tab, 4, "One crossing", "E0 I12, I0 E12")
  store_pattern(tab, 5, "FIRST", cloth)
  store_pattern(tab, 6, "twist", cloth)
  store_pattern(tab, 7, "Too tight", cloth, stars: 1)
  tab.reload()
  expect own_patterns(tab) == ["First ★★☆", "Too tight ★☆☆"]
}

test "a pattern has its own picture and stars, whatever it's named" {
  tab = open_game()
  store_pattern(tab, 1, each("yours", "Zoë & <b>#1/2"), cloth)
  expect tab.attribute(css("#doily-6 use:last-child"), "href") == "#wedge-6"
  expect tab.count(css("#wedge-6")) == 1 and tab.count(css("#wedge-yours")) == 0
  expect tab.texts(css("[aria-describedby=best-6] #best-6")) == ["☆☆☆"]
}

test "a piece keeps its stars through a renaming, but not if its threads change or it's deleted" {
  (change, listed, fresh) = each(
    ("renamed", ["Yours ★★★"], "Yours"),
    ("changed", ["Mine ☆☆☆"], "Mine"),
    ("deleted", List<Text>(), "Twist"),
    ("replaced", ["Mine ☆☆☆"], "Twist"),
  )

  tab = open_game()
  store_pattern(tab, 1, "Mine", mine)
  tab.click("Mine")
  match change {
    "renamed" => store_pattern(tab, 1, "Yours", mine)
    "changed" => store_pattern(tab, 1, "Mine", cloth)
    else => tab.store(:unsent, "pattern/1", none)
  }

  if change == "replaced" { store_pattern(tab, 2, "Mine", mine) }
  lay_twist(tab, "ouo")
  open_doily(tab)
  expect tab.texts(css("dialog h2")) == ["Your Mine ★★★"]
  tab.click("Try again")
  expect own_patterns(tab) == listed and tab.texts(css("aside h2")) == [fresh]
  expect twist_stars(tab) == "☆☆☆"
}

test "the page says so if it can't keep a pattern's stars" {
  tab = open_game()
  store_pattern(tab, 1, "Mine", mine)
  tab.click("Mine")
  lay_twist(tab, "ouo")
  tab.set_storage_full(true)
  tab.click("Pull the pins")
  expect tab.is_visible("This browser couldn't keep your stars.")
    and own_patterns(tab) == ["Mine ☆☆☆"]
}
