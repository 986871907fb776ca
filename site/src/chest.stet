// Keeps texts where they outlast a killed browser. That's Storage's `:unsent`, whose newest texts
// are put back a moment after the page opens. Earlier versions used `:local`, so that's still read
// for a key that hasn't been written since.

// This stands for a key that's been erased, since a kill could bring back its text in `:local`.
const erased = "erased"

pub fn get(key: Str) -> Text? {
  text = Storage.get(:unsent, key) else return Storage.get(:local, key)
  if text == erased { none } else { text }
}

// Some of these may have been erased.
pub fn keys() -> List<Text> {
  newer = Storage.keys(:unsent)
  (newer + Storage.keys(:local).filter(key => not newer.has(key))).sorted()
}

// Erases the key if `text` is none. Returns false if the browser wouldn't do it.
pub fn set(key: Str, text: Str?) -> Bool {
  claim before Storage.set(_, written, _) { written == key }
  claim before Storage.set(area, _, value) { area == :unsent or value is none }

  // Erasing mustn't need any room, since it's how room is made.
  is_done = Storage.set(:unsent, key, text else erased)
    or (text is none and Storage.set(:unsent, key, none))
  if is_done { _ = Storage.set(:local, key, none) }
  is_done
}
