// All that a lacemaker chooses for a pattern, and the link that carries it to another.
import bytes { Bytes }
import codec
import crc
import ./track { Track }

// Links that have been sent have to go on opening, so this is a saved type.
pub data Design { name: Text, threads: List<Track> }
pub Design is Bytes

const prefix = "pattern="

// What follows the link's `#`, which a browser doesn't send to any server.
pub fn Design.fragment(self) -> Text {
  claim Design.from_fragment(result) == self

  var body = bytes.encode(self)
  body.put_be32(crc.crc32(0, body))
  prefix + codec.base64_url(body)
}

// Returns none if the link is damaged.
pub fn Design.from_fragment(fragment: Str) -> Design? {
  sealed = try codec.from_base64_exact(try fragment.strip_prefix(prefix), codec.base64_url_safe)
  if sealed.size < 4 { return none }
  body = sealed[..sealed.size - 4]
  if sealed.be32(body.size) != crc.crc32(0, body) { return none }
  bytes.try_decode<Design>(body)
}

// Whether a fragment was meant as a pattern's link, however short it's been cut.
pub fn is_link(fragment: Str) -> Bool {
  not fragment.is_empty() and (fragment.starts_with(prefix) or prefix.starts_with(fragment))
}
