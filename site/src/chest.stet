// Keeps texts where they outlast a killed browser. That's Storage's `:unsent`, whose newest texts
// are put back a moment after the page opens.
import ./earlier

// This stands for a key that's been erased, since a kill could bring back an earlier version's
// text.
const erased = "erased"

pub fn get(key: Str) -> Text? {
  text = Storage.get(:unsent, key) else return earlier.get(key)
  if text == erased { none } else { text }
}

// Some of these may have been erased.
pub fn keys() -> List<Text> {
  newer = Storage.keys(:unsent)
  (newer + earlier.keys().filter(key => not newer.has(key))).sorted()
}

// Erases the key if `text` is none. Returns false if the browser wouldn't do it.
pub fn set(key: Str, text: Str?) -> Bool {
  claim before Storage.set(_, written, _) { written == key }
  claim before Storage.set(area, _, value) { area == :unsent or value is none }

  // Erasing mustn't need any room, since it's how room is made.
  is_done = Storage.set(:unsent, key, text else erased)
    or (text is none and Storage.set(:unsent, key, none))
  if is_done { earlier.erase(key) }
  is_done
}
