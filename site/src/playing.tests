// Steps and readings that the page tests share.
import json
import test_tabs { BrowserTab, becomes_true, css, open_blank_tab, wait }
import ./guide
import ./pattern { Route }
import ./point { Point }
import ./pricked { tracks }
import ./shelf { Kept }
import ./track

// Every frame has to be run, so the tests have few. A page forgets its rate each time it's loaded.
const frames_a_second = 15

// This turns the sound off, since the simulated browser has none, and is far quicker than Chromium.
pub fn open_game(address: Str = "/", browser: Str = "tab") -> BrowserTab {
  tab = open_blank_tab(browser: browser)
  load(tab, address: address)
  tab.store(:unsent, "sound", "false")
  tab
}

// A touch screen needs Chromium anyway, so the sound stays on.
pub fn open_on_a_phone(width: Int = 390, height: Int = 760) -> BrowserTab {
  tab = open_blank_tab()
  tab.add_touch_screen()
  tab.resize(width, height)
  load(tab)
  tab
}

pub fn load(tab: BrowserTab, address: Str = "/") {
  tab.visit(address)
  tab.set_frame_rate(frames_a_second)
}

pub fn reload(tab: BrowserTab) {
  tab.reload()
  tab.set_frame_rate(frames_a_second)
}

// Reads an element's place back from its transform.
pub fn place_of(tab: BrowserTab, selector: Str) -> Point {
  transform = tab.attribute(css(selector), "transform") else panic("it has no transform")
  read_point(transform.cut(')').0.replace("translate(", ""))
}

// Reads back every point of a path.
pub fn points_of(tab: BrowserTab, selector: Str) -> List<Point> {
  read_path(tab.attribute(css(selector), "d") else panic("it isn't a path"))
}

pub fn read_path(path: Str) -> List<Point> {
  path.replace("M", "L").split('L').list()[1..].map(pair => read_point(pair))
}

fn read_point(pair: Str) -> Point {
  numbers = pair.words().list().filter_map(word => word.to_float())
  Point(numbers[0], numbers[1])
}

pub fn bobbin(tab: BrowserTab) -> Point { place_of(tab, "#working .bobbin") }

// Each thread, pin, ring, label and bobbin on the pillow, and the words of whatever `said` selects.
pub fn pillow_shown(tab: BrowserTab, said: Str = "aside, #next-step") -> List<Text?> {
  drawn(tab, "#pillow .layer-under", "d")
    + drawn(tab, "#pillow .layer-over", "d")
    + drawn(tab, "#pillow", "transform")
    + drawn(tab, "#working", "transform")
    + tab.texts(css(said)).map(text => some(text))
}

// Reads an attribute from each of an element's children that has it.
pub fn drawn(tab: BrowserTab, parent: Str, attribute: Str) -> List<Text?> {
  List.filled_by(
    tab.count(css("{parent} > [{attribute}]")),
    i => tab.attribute(css("{parent} > :nth-child({i + 1} of [{attribute}])"), attribute),
  )
}

pub fn expect_the_same_after_a_reload(tab: BrowserTab) {
  before = pillow_shown(tab)
  reload(tab)
  expect pillow_shown(tab) == before
  wait(5s)
  expect pillow_shown(tab) == before and tab.browser_messages().is_empty()
}

pub fn twist_stars(tab: BrowserTab) -> Text { tab.texts(css("nav .stars"))[0] }

pub fn hold(tab: BrowserTab, keys: [Str], time: Duration) {
  for key in keys { tab.key_down(key) }
  wait(time)
  for key in keys { tab.key_up(key) }
}

pub fn wait_for_the_hem(tab: BrowserTab) {
  expect becomes_true(30s, () => tab.is_visible(css("#next-step")))
}

// Lays one thread of the twist. `lifts` has an 'o' or a 'u' for each of its three diagonals.
pub fn zigzag(tab: BrowserTab, out: Str, back: Str, lifts: Str) {
  tab.press("down")
  for i, (key, time) in [(out, 4100ms), (back, 3450ms), (out, 2900ms)] {
    if lifts[i] == 'o' { hold(tab, [key, "space"], time) } else { hold(tab, [key], time) }
  }

  wait_for_the_hem(tab)
}

pub fn lay_twist(tab: BrowserTab, lifts: Str) {
  zigzag(tab, "left", "right", "uuu")
  zigzag(tab, "right", "left", lifts)
}

// Stops a little way past the twist's first crossing, which is made the wrong way up.
pub fn open_mid_run() -> BrowserTab {
  tab = open_game()
  zigzag(tab, "left", "right", "uuu")
  tab.press("down")
  hold(tab, ["right"], 3s)
  tab
}

// Has the guide lay some threads, in as few frames as it can.
pub fn be_shown(tab: BrowserTab, threads: Int) {
  tab.click("Brisk")
  tab.set_frame_rate(10)
  for _ in 0..threads {
    tab.click("Show me")
    wait_for_the_hem(tab)
  }

  tab.click("Steady")
  tab.set_frame_rate(frames_a_second)
}

// Lays a thread of any pattern, by leading the mouse this far outside each pin in turn.
pub fn lead_by_mouse(tab: BrowserTab, route: Route, room: F64, is_lifted: fn() -> Bool) {
  tab.press("down")
  for target in route.gates().map(gate => gate.beside(room)) + [route.finish()] {
    tab.point_at(css("#pillow"), target.x, target.y)
    arrow = arrow_place(tab)
    while tab.count(css("#next-step")) == 0 and arrow_place(tab) == arrow {
      if is_lifted() { hold(tab, ["up"], 200ms) } else { wait(200ms) }
    }
  }
}

// `lifts` has an 'o' or a 'u' for each of the thread's crossings.
pub fn follow_the_dots(tab: BrowserTab, route: Route, lifts: Str) {
  rings = css("#pillow .right, #pillow .fault")
  before = tab.count(rings)
  lead_by_mouse(tab, route, guide.berth, () => lifts.bytes.get(tab.count(rings) - before) == 'o')
}

// Lays a thread of a pricked pattern by the mouse, without help.
pub fn lay(tab: BrowserTab, threads: Str, thread: Int, lifts: Str) {
  follow_the_dots(tab, track.pattern_of(tracks(threads)).routes[thread], lifts)
}

fn arrow_place(tab: BrowserTab) -> Point? {
  if tab.count(css(".gate")) > 0 { place_of(tab, ".gate") } else { none }
}

pub fn open_doily(tab: BrowserTab) {
  tab.click("Pull the pins")
  wait(4s)
  tab.click("Make it a doily")
}

// Puts a pattern in the browser's store, as another tab would. `place` also gives it its key.
pub fn store_pattern(tab: BrowserTab, place: u32, name: Str, threads: Str, stars: Int = 0) {
  kept = Kept { name, threads: tracks(threads), stars, place }
  tab.store(:unsent, "pattern/{place}", json.encode(kept))
  wait_for_the_list(tab)
}

pub fn wait_for_the_list(tab: BrowserTab) {
  expect becomes_true(5s, () => not tab.is_visible("Laying out your patterns…"))
}

// The names and stars of the patterns that follow the six.
pub fn own_patterns(tab: BrowserTab) -> List<Text> {
  wait_for_the_list(tab)
  (names, stars) = (tab.texts(css("nav strong")), tab.texts(css("nav .stars")))
  List.filled_by(names.size - 6, i => "{names[6 + i]} {stars[6 + i]}")
}

// Clicks each of these holes on the card. Commas only set the threads apart for a reader.
pub fn prick(tab: BrowserTab, holes: Str) {
  for hole in holes.replace(",", "").words() { tab.click(hole) }
  wait_for_the_verdict(tab)
}

pub fn wait_for_the_verdict(tab: BrowserTab) {
  expect becomes_true(5s, () => not tab.is_visible("Trying it out…"))
}

pub fn threads_on_the_card(tab: BrowserTab) -> Text {
  tab.texts(css(".editor li strong")).join(", ")
}

pub fn keep_as(tab: BrowserTab, name: Str) {
  tab.type("Name", name)
  tab.click("Keep it")
}
