// Writes bytes as text that shows whether it has been cut short or changed.
import codec
import crc

// Links that have been sent and pieces that have been stored depend on this format.
pub fn close(take body: List<u8>) -> Text {
  claim open(result) == old body

  body.put_be32(crc.crc32(0, body))
  codec.base64_url(body)
}

// Returns none if the text is damaged.
pub fn open(text: Str) -> List<u8>? {
  sealed = try codec.from_base64_exact(text, codec.base64_url_safe)
  if sealed.size < 4 { return none }
  body = sealed[..sealed.size - 4]
  if sealed.be32(body.size) != crc.crc32(0, body) { return none }
  copy body
}
