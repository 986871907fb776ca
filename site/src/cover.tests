// Leaving the page, and coming back to the piece.
import test_tabs { BrowserTab, css, open_blank_tab, open_tab, role, wait }
import ./playing {
  be_shown, bobbin, drawn, expect_the_same_after_a_reload, keep_as, lay, lay_twist, load,
  open_doily, open_game, open_mid_run, own_patterns, pillow_shown, place_of, points_of, prick,
  reload, store_pattern, twist_stars, wait_for_the_hem, zigzag,
}
import ./point { Point }
import ./pricked { cloth, mine }
import ./seal

with test_tabs

test "a thread lies where it did after a reload, and the piece is carried on" {
  tab = open_game()
  zigzag(tab, "left", "right", "uuu")
  expect_the_same_after_a_reload(tab)
  expect tab.texts(role(:status)) == ["Thread 2 of 2. Go over, under, over."]
  zigzag(tab, "right", "left", "ouo")
  tab.click("Pull the pins")
  expect tab.texts(css(".figures dd")) == ["3 of 3", "8 of 8"] and twist_stars(tab) == "★★★"
}

test "a piece is there when its tab has been closed and another opened" {
  tab = open_game()
  zigzag(tab, "left", "right", "uuu")
  before = pillow_shown(tab)
  tab.close()
  expect pillow_shown(open_tab("/")) == before
  expect open_tab("/", browser: "other").has_text(role(:status), "Thread 1 of 2.")
}

test "a laid piece comes back with its faults, and an unpinned one at rest with its doily" {
  set_time_limit(120s)
  tab = open_game()
  lay_twist(tab, "ouu")
  expect_the_same_after_a_reload(tab)
  expect tab.texts(css(".figures div")) == ["Crossed as asked 2 of 3", "Wrong way up 1"]
  expect place_of(tab, "#pillow .fault").y.is_near(602.0, 1.0)

  open_doily(tab)
  doily = drawn(tab, "#wedge-yours", "d")
  tab.click("Back")
  expect_the_same_after_a_reload(tab)
  expect tab.has_text(role(:status), "It sags in places.") and twist_stars(tab) == "★★☆"
  expect tab.texts(css(".figures dd")) == ["2 of 3", "1", "4 of 8"]
  tab.click("Make it a doily")
  expect doily.size > 2 and drawn(tab, "#wedge-yours", "d") == doily
}

test "a piece that had help still keeps no stars, and the next has had none" {
  note = "You had help, so this piece's stars won't be kept."
  tab = open_game()
  be_shown(tab, 1)
  reload(tab)
  expect tab.is_visible(note)
  zigzag(tab, "right", "left", "ouo")
  open_doily(tab)
  expect tab.texts(css(".figures dd")) == ["3 of 3", "8 of 8"] and twist_stars(tab) == "☆☆☆"
  tab.click("Try again")
  reload(tab)
  expect not tab.is_visible(note) and twist_stars(tab) == "☆☆☆"
}

test "the pattern that was last chosen comes back, and its piece is left only after a yes" {
  set_time_limit(120s)
  tab = open_game()
  tab.click("Fishnet")
  reload(tab)
  expect tab.has_text(role(:status), "Thread 1 of 4.")
  be_shown(tab, 2)
  expect_the_same_after_a_reload(tab)
  expect tab.has_text(role(:status), "Thread 3 of 4.")

  tab.click("Spider")
  expect tab.is_visible("Leave this piece?")
  tab.click("Stay")
  expect_the_same_after_a_reload(tab)
  expect tab.has_text(role(:status), "Thread 3 of 4.")

  tab.click("Spider")
  tab.click("Leave it")
  reload(tab)
  expect tab.texts(css("nav [aria-pressed=true] strong, aside h2")) == ["Spider", "Spider"]
  expect tab.has_text(role(:status), "Thread 1 of 6.")
}

test "a paused thread comes back just where it was, and waits to be carried on" {
  tab = open_mid_run()
  tab.press("escape")
  paused = bobbin(tab)
  expect_the_same_after_a_reload(tab)
  expect bobbin(tab) == paused
  tab.click("Carry on")
  wait(1s)
  expect bobbin(tab).y > paused.y + 50.0
}

// An earlier build stored this for the piece above. Players have such texts, so don't renew it.
const stored_mid_run = """
  hMwMOiwUhnjohKhu4J741_DypAOtQgZVOv6Ci634suIAAAAAAKBxQOIAAAAAACBxQOIAAAAAAAAiQOIAAAAAAAAoQIKLrfiy
  4gAAAAAAIH9A4gAAAAAAoH5A4gAAAAAAAChA4gAAAAAAACJAgout-LLiAAAAAAAgf0DiAAAAAAAgcUDiAAAAAAAAIkDiAAAA
  AAAAIkCCi634suIAAAAAAKBxQOIAAAAAAKB-QOIAAAAAAAAiQOIAAAAAAAAiQKIEJB8qU6tpduaCi634suIAAAAAAKBxQOIA
  AAAAABCGQGCjAout-LLiAAAAAAAgf0DiAAAAAAAATUDiAAAAAAAQcUDiAAAAAAAgcUDiAAAAAACwf0DiAAAAAACgfkCCcGeF
  jmLBqiWC5ElQ2sA6_gDBqiWC5ElQ2sAGVQEAgout-LLiWiKGOPoTf0DiCdZt38cea0BgoQKLrfiy4gAAAAAAoHFA4gAAAAAA
  AE1AgnBnhY5gAKQCi634suIAAAAAAKBxQOIAAAAAACBxQOIAAAAAACB_QOIAAAAAAKB-QOIAAAAAACB_QOIAAAAAACBxQOIA
  AAAAAKBxQOIAAAAAAKB-QIGHe6ECoVIrmAEA4IeMFd8wfjxwQkNO2F3416IBaGikAout-LLiAAAAAAAgf0DiAAAAAAAATUDi
  AAAAAACgcUDiAAAAAAAgcUDiAAAAAAAgf0DiAAAAAACgfkDiAAAAAACgcUDiAAAAAAAQhkCkAout-LLiAAAAAACgcUDiAAAA
  AAAATUDiAAAAAAAgf0DiAAAAAAAgcUDiAAAAAACgcUDiAAAAAACgfkDiAAAAAAAgf0DiAAAAAAAQhkBFVHdpc3SjAq1CP8iC
  i634suIAAAAAAGB4QOL2KFyPwjVkQIKhUiuYAAGCi634suIAAAAAAGB4QOIAAAAAAOB3QIKhUiuYAQCCi634suL______194
  QOLC9Shcj9KCQIKhUiuYAAFYN1R3byB0aHJlYWRzLiBTd2luZyB3aWRlIG9mIGVhY2ggcGluLCBhbmQgdGhlbiBjdXQgYmFj
  ay4ARVR3aXN0pAKLrfiy4gAAAAAAoHFA4gAAAAAAIHFA4gAAAAAAIH9A4gAAAAAAoH5A4gAAAAAAIH9A4gAAAAAAIHFA4gAA
  AAAAoHFA4gAAAAAAoH5AwTKjhHcSBDhcqwC8wKiIgout-LLiAAAAAAAgf0DiAAAAAAAQhkDi7v______B0Diwx6f_NyPBkBw
  hie4
  """

test "a piece that has been stored goes on opening" {
  tab = open_game()
  tab.store(:unsent, key, stored_mid_run.replace("\n", ""), is_heard: false)
  reload(tab)
  expect tab.has_text(role(:status), "Thread 2 of 2.") and tab.is_visible("Carry on")
  expect tab.texts(css(".figures div")) == ["Crossed as asked 0 of 3", "Wrong way up 1"]
  expect bobbin(tab) == Point(497.2, 217.0)
}

test "a crossing isn't undone by a reload, or by a tab that's killed without warning" {
  tab = open_mid_run()
  stored = tab.stored(:unsent, key)
  reload(tab)
  expect tab.browser_messages().is_empty()
  if each(true, false) {
    tab.store(:unsent, key, stored)
    reload(tab)
  }

  expect tab.texts(css(".figures div")) == ["Crossed as asked 0 of 3", "Wrong way up 1"]
  expect tab.is_visible("Carry on") and tab.count(css("#pillow .fault")) == 1
}

test "help that's asked for in a run is remembered at once, and the guide carries on" {
  tab = open_game()
  tab.click("Let go")
  wait(200ms)
  tab.click("Show me")
  other = open_game()
  tab.close()
  expect other.is_visible(css(".note")) and other.is_disabled("Show me")
  other.click("Carry on")
  wait_for_the_hem(other)
  expect points_of(other, "#pillow .thread-0").has(Point(507.0, 490.0))
}

test "Show me goes by the labels when it takes over a late bobbin that has been brought back" {
  tab = open_game()
  zigzag(tab, "left", "right", "uuu")
  tab.press("down")
  wait(2s)
  tab.press("escape")
  reload(tab)
  tab.click("Show me")
  wait_for_the_hem(tab)
  expect tab.texts(css(".figures dd")) == ["3 of 3"]
}

test "a laid thread isn't lost just because a bobbin's place can't be stored" {
  tab = open_game()
  zigzag(tab, "left", "right", "uuu")
  before = pillow_shown(tab)
  tab.set_storage_full(true)
  tab.click("Let go")
  wait(500ms)
  tab.press("escape")
  reload(tab)
  expect pillow_shown(tab) == before and tab.browser_messages().is_empty()
}

test "a piece can be finished in a browser that stores nothing" {
  tab = open_blank_tab()
  tab.store(:local, "sound", "false")
  tab.set_storage_full(true)
  load(tab)
  lay_twist(tab, "ouo")
  tab.click("Pull the pins")
  expect tab.texts(css(".figures dd")) == ["3 of 3", "8 of 8"]
  expect tab.stored_keys(:local) == ["sound"] and tab.stored_keys(:unsent).is_empty()
}

test "once the store is full, neither an older copy nor a piece that was left comes back" {
  tab = open_game()
  zigzag(tab, "left", "right", "uuu")
  tab.set_storage_full(true)
  is_left = each(false, true)
  if is_left {
    tab.click("Plait")
    tab.click("Leave it")
  } else {
    zigzag(tab, "right", "left", "uuu")
  }

  reload(tab)
  expect tab.browser_messages() == if is_left { [] } else { ["Leave site?"] }
  expect tab.has_text(role(:status), "Thread 1 of 2.")
}

test "a piece is kept again once there's room" {
  tab = open_game()
  tab.set_storage_full(true)
  zigzag(tab, "left", "right", "uuu")
  tab.set_storage_full(false)
  zigzag(tab, "right", "left", "ouo")
  expect_the_same_after_a_reload(tab)
}

// All that's in the store, apart from the piece.
fn rest_stored(tab: BrowserTab) -> List<(Text, Text?)> {
  tab.stored_keys(:unsent)
    .filter(each => each != key)
    .map(each => (each, tab.stored(:unsent, each)))
}

test "a damaged piece is reported once, and leaves the stars and patterns as they were" {
  set_time_limit(120s)
  tab = open_game()
  lay_twist(tab, "ouo")
  tab.click("Pull the pins")
  store_pattern(tab, 1, "Cloth", cloth)
  rest = rest_stored(tab)
  tab.click("Plait")
  be_shown(tab, 1)
  whole = tab.stored(:unsent, key) else panic("it's been kept")

  for damaged in [whole[..whole.size / 2], "", "null", seal.close([1, 2, 3])] {
    tab.store(:unsent, key, damaged)
    reload(tab)
    expect tab.count(css(".toast", showing: "Your piece couldn't be brought back")) == 1
    expect tab.texts(css("aside h2")) == ["Twist"] and tab.has_text(role(:status), "Thread 1 of 2.")
    expect twist_stars(tab) == "★★★" and own_patterns(tab) == ["Cloth ☆☆☆"]
    reload(tab)
    expect tab.count(css(".toast")) == 0
  }

  expect rest_stored(tab).filter(each => each.0 != "pace") == rest
}

test "a piece comes back as it began, though its pattern has been changed or deleted" {
  set_time_limit(400s)
  is_deleted = each(false, true)
  tab = open_game()
  store_pattern(tab, 1, "Cloth", cloth)
  tab.click("Cloth")
  for thread in 0..2 { lay(tab, cloth, thread, "") }
  tab.click("Change or share Cloth")
  if is_deleted {
    tab.click("Delete")
    tab.click("Delete it")
  } else {
    for _ in 0..2 { tab.click("Take back") }
    prick(tab, "D12")
    keep_as(tab, "Cloth")
  }

  rest = rest_stored(tab)
  expect_the_same_after_a_reload(tab)
  expect tab.texts(css("aside h2, .figures dd")) == ["Cloth", "0 of 6"]
  lay(tab, cloth, 2, "ououou")
  open_doily(tab)
  expect tab.texts(css(".figures dd")) == ["6 of 6", "15 of 15"]
  tab.click("Try again")
  expect own_patterns(tab) == if is_deleted { [] } else { ["Cloth ☆☆☆"] }
  expect tab.texts(css("aside h2, .figures dd"))
    == if is_deleted { ["Twist", "0 of 3"] } else { ["Cloth", "0 of 4"] }
  expect rest_stored(tab) == rest
}

test "a piece of an own pattern earns its stars after a reload, and only as its pins are pulled" {
  set_time_limit(120s)
  tab = open_game()
  store_pattern(tab, 1, "Mine", mine)
  tab.click("Mine")
  lay_twist(tab, "ouo")
  reload(tab)
  tab.click("Pull the pins")
  expect own_patterns(tab) == ["Mine ★★★"] and twist_stars(tab) == "☆☆☆"

  // Changing its threads, and changing them back, clears its stars.
  store_pattern(tab, 1, "Mine", mine, stars: 0)
  reload(tab)
  expect own_patterns(tab) == ["Mine ☆☆☆"]
}

test "starting again before an own pattern has been rehearsed doesn't take it for deleted" {
  tab = open_game()
  store_pattern(tab, 1, "Mine", mine)
  tab.click("Mine")
  tab.reload()
  expect tab.is_visible("Laying out your patterns…")
  tab.click("Start again")
  chosen = each("Mine", "Plait")
  if chosen != "Mine" { tab.click(chosen) }
  wait(1s)
  expect tab.texts(css("aside h2")) == [chosen]
}
