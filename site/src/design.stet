// All that a lacemaker chooses for a pattern, and the link that carries it to another.
import bytes { Bytes }
import ./seal
import ./track { Track }

// Links that have been sent have to go on opening, so this is a saved type.
pub data Design { name: Text, threads: List<Track> }
pub Design is Bytes

const prefix = "pattern="

// What follows the link's `#`, which a browser doesn't send to any server.
pub fn Design.fragment(self) -> Text {
  claim Design.from_fragment(result) == self

  prefix + seal.close(bytes.encode(self))
}

// Returns none if the link is damaged.
pub fn Design.from_fragment(fragment: Str) -> Design? {
  bytes.try_decode<Design>(try seal.open(try fragment.strip_prefix(prefix)))
}

// Whether a fragment was meant as a pattern's link, however short it's been cut.
pub fn is_link(fragment: Str) -> Bool {
  not fragment.is_empty() and (fragment.starts_with(prefix) or prefix.starts_with(fragment))
}
