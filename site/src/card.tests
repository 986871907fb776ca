import json
import test_tabs { BrowserTab, css, open_tab, wait }
import ./playing {
  be_shown, bobbin, keep_as, lay, open_doily, open_game, open_on_a_phone, own_patterns,
  pillow_shown, prick, store_pattern, threads_on_the_card, wait_for_the_list,
}
import ./pricked { cloth, mine, too_tight, tracks }
import ./shelf { Kept }

with test_tabs

test "a pattern is kept by a name that's free, isn't started, and outlasts a reload" {
  tab = open_game()
  tab.click("Prick your own")
  prick(tab, mine)
  expect tab.count(css("#refusal")) == 0
  for (name, why) in [
    (" ", "Give it a name."),
    (" twist ", "There's already a pattern named “Twist”. Choose another name."),
    ("x".repeat(21), "A name can have at most 20 characters."),
  ] {
    keep_as(tab, name)
    expect tab.texts(css("#refusal")) == [why] and tab.is_focused("Name")
    expect own_patterns(tab).is_empty()
  }

  keep_as(tab, " Mine ")
  expect tab.count(css("dialog")) == 0 and tab.texts(css("aside h2")) == ["Twist"]
  tab.reload()
  expect own_patterns(tab) == ["Mine ☆☆☆"] and tab.browser_messages().is_empty()
}

test "a pattern that has a flaw isn't kept, even by one who's quicker than its rehearsal" {
  tab = open_game()
  tab.click("Prick your own")
  tab.type("Name", "Flawed")
  for hole in each("E0 I12 I0 E12", too_tight).replace(",", "").words() { tab.click(hole) }
  tab.press_in("Name", "enter")
  wait(1s)
  expect tab.is_disabled("Keep it") and tab.stored_keys(:unsent) == ["sound"]
}

test "the cloth can be drawn and kept by keys alone" {
  set_time_limit(120s)
  tab = open_game()
  while not tab.is_focused("Prick your own") { tab.press("shift+tab") }
  tab.press("enter")
  var at = pricked.hole("G0")
  for next in tracks(cloth).flat_map(thread => thread.holes) {
    for _ in next.column..at.column { tab.press("left") }
    for _ in at.column..next.column { tab.press("right") }
    for _ in at.row..next.row { tab.press("down") }
    tab.press("enter")
    at = Hole { ..next, row: next.row % 12 }
  }

  while not tab.is_focused("Name") { tab.press("tab") }
  for key in "shift+c l o t h enter".words() { tab.press(key) }
  wait(1s)
  expect own_patterns(tab) == ["Cloth ☆☆☆"] and tab.is_focused("Prick your own")
  tab.click("Change or share Cloth")
  expect threads_on_the_card(tab) == cloth
}

test "the cloth can be drawn and kept by a finger on a phone" {
  set_time_limit(180s)
  tab = open_on_a_phone(height: 800)
  tab.tap("Prick your own")
  for hole in cloth.replace(",", "").words() { tab.tap(hole) }
  expect threads_on_the_card(tab) == cloth and not tab.overflows_horizontally(css("dialog"))

  // Each button is large enough to hit, and lies on the hole that it names.
  for (hole, drawn) in [("A0", "1"), ("M12", "169")] {
    (button, dot) = (tab.bounding_box(hole), tab.bounding_box(css(":nth-child({drawn} of .hole)")))
    expect button.width >= 24.0 and button.height >= 24.0
    expect (button.x + button.width / 2.0).is_near(dot.x + dot.width / 2.0, 1.0)
    expect (button.y + button.height / 2.0).is_near(dot.y + dot.height / 2.0, 1.0)
  }

  tab.type("Name", "Cloth")
  tab.tap("Keep it")
  wait(1s)
  expect tab.bounding_box("Cloth").y < 760.0
  expect own_patterns(tab) == ["Cloth ☆☆☆"] and not tab.overflows_horizontally(css("html"))
}

test "a piece goes on as it began while its pattern is changed, and then earns it no stars" {
  set_time_limit(400s)
  tab = open_game()
  store_pattern(tab, 1, "Cloth", cloth)
  tab.click("Cloth")
  for thread in 0..3 { lay(tab, cloth, thread, "ououou") }
  tab.click("Pull the pins")
  tab.click("Change or share Cloth")
  keep_as(tab, "Linen")
  expect own_patterns(tab) == ["Linen ★★★"] and tab.texts(css("aside h2")) == ["Cloth"]

  tab.click("Start again")
  for thread in 0..2 { lay(tab, cloth, thread, "") }
  tab.click("Let go")
  wait(200ms)
  tab.click("Change or share Linen")
  paused = pillow_shown(tab)
  tab.type("Name", "")
  for key in "a space s a d space s a w".words() { tab.press(key) }
  wait(1s)
  expect tab.value("Name") == "a sad saw" and pillow_shown(tab) == paused
  for _ in 0..2 { tab.click("Take back") }
  prick(tab, "D12")
  keep_as(tab, "Linen")
  expect own_patterns(tab) == ["Linen ☆☆☆"] and pillow_shown(tab) == paused

  lay(tab, cloth, 2, "ououou")
  open_doily(tab)
  expect tab.texts(css(".figures dd")) == ["6 of 6", "15 of 15"]
  tab.click("Try again")
  expect own_patterns(tab) == ["Linen ☆☆☆"] and tab.texts(css(".figures dd")) == ["0 of 4"]
  be_shown(tab, 3)
  tab.click("Pull the pins")
  expect tab.texts(css(".figures dd")) == ["4 of 4", "11 of 11"]
}

test "a pattern is deleted after a question, and a piece of it can still be finished" {
  set_time_limit(180s)
  tab = open_game()
  store_pattern(tab, 1, "Linen", cloth, stars: 3)
  tab.click("Linen")
  be_shown(tab, 1)
  tab.click("Change or share Linen")
  tab.click("Delete")
  tab.click("Stay")
  expect tab.stored(:unsent, "pattern/1") is not none
  tab.click("Delete")
  tab.click("Delete it")
  expect own_patterns(tab).is_empty() and tab.is_focused("Prick your own")
  if each(true, false) {
    be_shown(tab, 2)
    open_doily(tab)
    expect tab.texts(css("dialog h2")) == ["Your Linen ★★★"]
    tab.click("Try again")
  } else {
    tab.click("Start again")
    tab.click("Leave it")
  }

  expect tab.texts(css("aside h2")) == ["Twist"]
  tab.click("Prick your own")
  prick(tab, cloth)
  keep_as(tab, "Linen")
  expect own_patterns(tab) == ["Linen ☆☆☆"]
}

test "the card says when there's no room for a 25th, and a changed pattern keeps its place" {
  set_time_limit(180s)
  tab = open_game()
  for place in 1..=24 { store_pattern(tab, u32(place), "No. {place}", mine) }
  tab.click("Prick your own")
  expect tab.has_text(css("#refusal"), "can't keep more than 24 patterns")
  prick(tab, cloth)
  keep_as(tab, "Cloth")
  expect own_patterns(tab).size == 24 and threads_on_the_card(tab) == cloth
  tab.store(:unsent, "pattern/1", none)
  tab.click("Keep it")
  tab.click("Change or share No. 2")
  keep_as(tab, "Second")
  listed = own_patterns(tab)
  expect (listed.size, listed[0], listed[23]) == (24, "Second ☆☆☆", "Cloth ☆☆☆")
}

test "the card says when the browser won't store a pattern, and stays open" {
  tab = open_game()
  tab.click("Prick your own")
  prick(tab, mine)
  tab.set_storage_full(true)
  keep_as(tab, "Mine")
  expect tab.has_text(css("#refusal"), "couldn't keep it") and own_patterns(tab).is_empty()
  tab.set_storage_full(false)
  tab.click("Keep it")
  expect own_patterns(tab) == ["Mine ☆☆☆"]
}

test "two tabs that prick at once lose neither pattern, and can't take the same name" {
  set_time_limit(120s)
  (one, other) = (open_game(), open_tab("/"))
  for (tab, threads) in [(one, mine), (other, cloth)] {
    tab.click("Prick your own")
    prick(tab, threads)
    tab.type("Name", "Ours")
  }

  for tab in [one, other] { tab.click("Keep it") }
  wait(1s)
  expect other.has_text(css("#refusal"), "already a pattern named “Ours”")
  keep_as(other, "Theirs")
  for tab in [one, other] { expect own_patterns(tab) == ["Ours ☆☆☆", "Theirs ☆☆☆"] }
}

test "a changed name or thread is asked about before it's lost, and the pattern is left as it was" {
  tab = open_game()
  store_pattern(tab, 1, "Cloth", cloth, stars: 2)
  tab.click("Change or share Cloth")
  tab.click("Close")
  tab.click("Change or share Cloth")
  if each(true, false) { tab.type("Name", "Linen") } else { tab.click("Take back") }
  tab.click("Close")
  tab.click("Stay")
  tab.reload()
  expect tab.browser_messages() == ["Leave site?"] and own_patterns(tab) == ["Cloth ★★☆"]
}

const short_cloth = "F0 F12, H0 H12, E0 I4 D12"

fn redraw_the_third(tab: BrowserTab, holes: Str) {
  tab.click("Remove thread 3")
  prick(tab, holes)
}

// The first tab has Cloth's card open, while the second changes its threads and earns three stars.
fn open_an_older_card() -> (BrowserTab, BrowserTab) {
  (tab, other) = (open_game(), open_game())
  store_pattern(tab, 1, "Cloth", cloth)
  for each in [tab, other] {
    wait_for_the_list(each)
    each.click("Change or share Cloth")
  }

  redraw_the_third(other, "E0 I4 D12")
  other.click("Keep it")
  other.click("Cloth")
  for thread in 0..3 { lay(other, short_cloth, thread, "ouou") }
  other.click("Pull the pins")
  expect own_patterns(other) == ["Cloth ★★★"]
  (tab, other)
}

// The threads that a pattern has now. This leaves its card closed.
fn threads_of(tab: BrowserTab, name: Str) -> Text {
  wait_for_the_list(tab)
  tab.click("Change or share {name}")
  shown = threads_on_the_card(tab)
  tab.click("Close")
  shown
}

test "changing only the name keeps the threads and stars that another tab has given a pattern" {
  set_time_limit(240s)
  (tab, _) = open_an_older_card()
  keep_as(tab, "Linen")
  expect own_patterns(tab) == ["Linen ★★★"] and tab.count(css("dialog")) == 0
  expect threads_of(tab, "Linen") == short_cloth
}

test "threads that another tab has changed are replaced only after a yes" {
  set_time_limit(240s)
  (tab, other) = open_an_older_card()
  redraw_the_third(tab, "I0 E4 I8 E12")
  tab.click("Keep it")
  expect tab.is_visible("Replace the other tab's threads?")
  tab.click("Stay")
  expect own_patterns(other) == ["Cloth ★★★"] and threads_of(other, "Cloth") == short_cloth
  expect threads_on_the_card(tab) == "F0 F12, H0 H12, I0 E4 I8 E12"

  tab.click("Keep it")
  tab.click("Replace them")
  expect own_patterns(other) == ["Cloth ☆☆☆"] and tab.count(css("dialog")) == 0
  expect threads_of(other, "Cloth") == "F0 F12, H0 H12, I0 E4 I8 E12"
}

test "whatever two tabs do to a pattern, a card undoes nothing of the other's without a question" {
  set_time_limit(400s)
  (my_name, their_name) = (each("Cloth", "Mine"), each("Cloth", "Theirs"))
  (my_third, their_third) =
    (each("E0 I4 E8 I12", "E0 I4 D12", "I0 E4 I8 E12"), each("E0 I4 E8 I12", "E0 I4 D12"))
  (mine_now, theirs_now) = ("F0 F12, H0 H12, {my_third}", "F0 F12, H0 H12, {their_third}")
  tab = open_game()
  store_pattern(tab, 1, "Cloth", cloth, stars: 1)
  tab.click("Change or share Cloth")
  if mine_now != cloth { redraw_the_third(tab, my_third) }
  theirs = Kept { name: their_name, threads: tracks(theirs_now), stars: 3, place: 1 }
  tab.store(:unsent, "pattern/1", json.encode(theirs), is_heard: each(true, false))
  keep_as(tab, my_name)
  wait(1s)

  clashes = mine_now != cloth and theirs_now != cloth and mine_now != theirs_now
  expect tab.is_visible("Replace the other tab's threads?") == clashes
  if clashes {
    expect tab.stored(:unsent, "pattern/1") == json.encode(theirs)
    tab.click("Replace them")
  }

  listed_name = if my_name == "Cloth" { their_name } else { my_name }
  listed_threads = if mine_now == cloth { theirs_now } else { mine_now }
  stars = if listed_threads == theirs_now { "★★★" } else { "☆☆☆" }
  expect own_patterns(tab) == ["{listed_name} {stars}"]
  expect Kept.read(tab.stored(:unsent, "pattern/1") else "")?.threads == tracks(listed_threads)
}

test "a yes doesn't replace threads that were changed again while the card was asking" {
  tab = open_game()
  store_pattern(tab, 1, "Cloth", cloth)
  tab.click("Change or share Cloth")
  redraw_the_third(tab, "I0 E4 I8 E12")
  store_pattern(tab, 1, "Cloth", short_cloth)
  tab.click("Keep it")
  store_pattern(tab, 1, "Cloth", mine, stars: 2)
  tab.click("Replace them")
  tab.click("Stay")
  expect tab.count(css("#refusal")) == 0
  tab.reload()
  expect own_patterns(tab) == ["Cloth ★★☆"] and threads_of(tab, "Cloth") == mine
}

test "a pattern that another tab has deleted is kept afresh, last and without its stars" {
  (tab, other) = (open_game(), open_game())
  store_pattern(tab, 1, "Cloth", cloth, stars: 3)
  store_pattern(tab, 2, "Mine", mine)
  tab.click("Change or share Cloth")
  wait_for_the_list(other)
  expect tab.is_visible("Delete") and tab.is_visible("Copy link")
  for label in ["Change or share Cloth", "Delete", "Delete it"] { other.click(label) }
  expect threads_on_the_card(tab) == cloth
  expect not tab.is_visible("Delete") and not tab.is_visible("Copy link")

  tab.click("Keep it")
  expect tab.count(css("dialog")) == 0
  for each in [tab, other] { expect own_patterns(each) == ["Mine ☆☆☆", "Cloth ☆☆☆"] }
}

const awkward_name = "Zoë & <b>#1/2"

fn link_to(name: Str, threads: Str) -> Text {
  "/#{Design { name, threads: tracks(threads) }.fragment()}"
}

test "a copied link shows its pattern in a fresh browser, without stars, and keeps nothing" {
  set_time_limit(120s)
  sender = open_game()
  store_pattern(sender, 1, awkward_name, cloth, stars: 3)
  sender.click("Change or share {awkward_name}")
  sender.click("Copy link")
  link = sender.copied() else panic("it was copied")
  expect link.starts_with("http") and link == sender.value("Link") and sender.is_visible("Copied.")

  tab = open_tab("/" + link.split('/').list()[3], browser: "fresh")
  expect tab.value("Name") == awkward_name and threads_on_the_card(tab) == cloth
  expect own_patterns(tab).is_empty() and tab.stored_keys(:unsent).is_empty()
  tab.click("Keep it")
  wait(1s)
  expect tab.address() == "/"
  tab.reload()
  expect own_patterns(tab) == ["{awkward_name} ☆☆☆"] and tab.count(css("dialog")) == 0

  // A link that left out unkept changes would surprise whoever sent it.
  sender.click("Take back")
  expect not sender.is_visible("Copy link")
}

test "a link's pattern can't take a name that's in use, even as the page opens" {
  tab = open_game()
  store_pattern(tab, 1, awkward_name, mine, stars: 2)
  before = tab.stored(:unsent, "pattern/1")
  linked = open_tab(link_to(awkward_name, cloth))
  linked.press_in("Name", "enter")
  wait(1s)
  expect linked.has_text(css("#refusal"), "Choose another name.")
  keep_as(linked, "Cloth")
  expect own_patterns(linked) == ["{awkward_name} ★★☆", "Cloth ☆☆☆"]
  expect tab.stored(:unsent, "pattern/1") == before
}

test "a link's threads are judged as any others are" {
  (sent, said) = each(
    (too_tight, "too tight"),
    ("E0 I12, I0 E12", "wouldn't hold"),
    ("D0 A6 D12, F0 A7 F12", "It holds in one piece."),
  )

  tab = open_tab(link_to("Sent", sent))
  wait(1s)
  expect tab.has_text(css("#flaw"), said)
    and tab.is_enabled("Keep it") == (said == "It holds in one piece.")
  tab.click("Close")
  tab.click("Discard it")
  expect tab.address() == "/" and own_patterns(tab).is_empty()
}

test "a damaged link says so, and the game still plays" {
  whole = link_to("Cloth", cloth)
  tab = open_game(
    address: each(
      whole.first_bytes(whole.size - 1),
      whole.first_bytes(5),
      "{whole}%",
      link_to("Seven", "{cloth}, {mine}, {mine}"),
      link_to("Short", "A0 A4, C0 C12"),
    )
  )

  expect tab.count(css("dialog")) == 0
  tab.press("down")
  wait(2s)
  expect bobbin(tab).y > 150.0 and tab.has_text(css(".toast"), "link is damaged")

  // It would cover the card's buttons, and might be taken for news of a later link.
  tab.click("Prick your own")
  wait(1s)
  expect tab.count(css(".toast")) == 0
}

test "a link that's pasted in pauses the run, and asks before it replaces what's on the card" {
  tab = open_game()
  tab.click("Let go")
  wait(1s)
  tab.visit(link_to("Cloth", cloth))
  paused = pillow_shown(tab)
  tab.visit(link_to("Mine", mine))
  wait(1s)
  tab.click("Stay")
  expect threads_on_the_card(tab) == cloth
  tab.visit(link_to("Mine", mine))
  wait(1s)
  tab.click("Discard it")
  wait(1s)
  expect threads_on_the_card(tab) == mine and pillow_shown(tab) == paused and bobbin(tab).y > 100.0
}
