import json
import test_tabs { BrowserTab, css, open_tab, wait }
import ./piece { Piece }
import ./playing {
  be_shown, keep_as, lay_twist, open_game, own_patterns, prick, reload, twist_stars,
}
import ./pricked { cloth, mine, tracks }
import ./sampler
import ./shelf { Kept }

with test_tabs

// Opens the game in a browser that has what the page stored in `:local`, before it had a chest.
fn open_older_browser() -> BrowserTab {
  tab = open_tab("/")
  for place, name in ["Mine", "Yours"] {
    kept = Kept { name, threads: tracks(mine), stars: 2, place: u32(place) }
    tab.store(:local, "pattern/{place}", json.encode(kept))
  }

  tab.store(:local, "piece", Piece(sampler.patterns[1]).stored())
  tab.store(:local, "progress", `{"best":{"Twist":1,"Plait":2}}`)
  tab.store(:local, "pace", `"gentle"`)
  tab.store(:local, "sound", "false")
  reload(tab)
  tab
}

fn remembered(tab: BrowserTab) -> (List<Text>, List<Text>, Bool) {
  (
    own_patterns(tab),
    tab.texts(css("nav .stars, aside, aside [aria-pressed=true], #next-step")),
    tab.is_checked("Sound"),
  )
}

test "all that an earlier version stored comes back, and opening it stores nothing" {
  tab = open_older_browser()
  expect own_patterns(tab) == ["Mine ★★☆", "Yours ★★☆"]
  expect tab.texts(css("nav .stars"))[..3] == ["★☆☆", "★★☆", "☆☆☆"]
  expect tab.texts(css("aside h2, aside [aria-pressed=true]")) == ["Plait", "Gentle"]
  expect not tab.is_checked("Sound") and tab.stored_keys(:unsent).is_empty()
}

test "the stars that an earlier version stored outlast a worse piece" {
  tab = open_game()
  tab.store(:local, "progress", `{"best":{"Twist":3}}`)
  reload(tab)
  lay_twist(tab, "uuu")
  tab.click("Pull the pins")
  expect tab.texts(css(".figures dd")) == ["1 of 3", "2", "0 of 8"]
  expect twist_stars(tab) == "★★★"
  reload(tab)
  expect twist_stars(tab) == "★★★"
}

// A kill can put all of `:local` back as it was a minute before.
test "whatever was done, it stands though the browser has lost its last changes to :local" {
  set_time_limit(120s)
  tab = open_older_browser()
  older = tab.stored_keys(:local).map(key => (key, tab.stored(:local, key)))
  before = remembered(tab)
  match each("stars", "help", "keep", "change", "delete", "pace", "sound") {
    "stars" => {
      for label in ["Twist", "Steady"] { tab.click(label) }
      lay_twist(tab, "ouo")
      tab.click("Pull the pins")
      wait(4s)
      expect tab.texts(css("nav .stars"))[..2] == ["★★★", "★★☆"]
    }
    "help" => be_shown(tab, 1)
    "keep" => {
      tab.click("Prick your own")
      prick(tab, cloth)
      keep_as(tab, "Cloth")
    }
    "change" => {
      tab.click("Change or share Mine")
      keep_as(tab, "Ours")
    }
    "delete" => for label in ["Change or share Mine", "Delete", "Delete it"] { tab.click(label) }
    "pace" => tab.click("Brisk")
    else => tab.click("Sound")
  }

  after = remembered(tab)
  expect after != before
  for key in tab.stored_keys(:local) { tab.store(:local, key, none, is_heard: false) }
  for (key, text) in older { tab.store(:local, key, text, is_heard: false) }
  reload(tab)
  expect remembered(tab) == after
}

test "an earlier version's pattern is deleted, and its piece erased, even when the store is full" {
  tab = open_older_browser()
  tab.set_storage_full(true)
  for label in ["Spider", "Change or share Mine", "Delete", "Delete it"] { tab.click(label) }
  reload(tab)
  expect own_patterns(tab) == ["Yours ★★☆"] and tab.texts(css("aside h2")) == ["Twist"]
}
