// Wraps bytes in text that suits an address, and that shows if it has been damaged. It's their
// base64, then a dot, and then the CRC-32 of that base64 in hex.
import codec { base64_url_safe }
import crc

const tail_size = 9

pub fn wrap(contents: [u8]) -> Text {
  claim unwrap(result) == some(contents)
  claim result.size == (contents.size * 4 + 2) / 3 + tail_size

  body = codec.base64_with(contents, base64_url_safe)
  body + tail_for(body)
}

pub fn unwrap(text: [u8]) -> List<u8>? {
  if text.size < tail_size { return none }
  body = text[..text.size - tail_size]
  if text[body.size..] != tail_for(body).bytes { return none }
  codec.from_base64_exact(body, base64_url_safe)
}

fn tail_for(body: [u8]) -> Text {
  var sum = List<u8>()
  sum.put_be32(crc.crc32(0, body))
  ".{codec.hex(sum)}"
}

pub proof fn cut_short_is_refused(text: [u8], size: Size) {
  require unwrap(text) is not none and size < text.size
  claim unwrap(text[..size]) is none
}

pub proof fn changed_is_refused(text: [u8], changed: [u8], at: Size) {
  require unwrap(text) is not none and differ_only_at(text, changed, at)
  claim unwrap(changed) is none

  body = text[..text.size - tail_size]
  if at < body.size { crc.crc32_shows_change(0, body, at, changed[at]) }
}

pub spec fn differ_only_at(one: [u8], other: [u8], at: Int) -> Bool {
  one.size == other.size
    and 0 <= at < one.size
    and one[at] != other[at]
    and other == one.with_item_at(at, other[at])
}

// Python's base64 and zlib give the same.
expect wrap("ink".bytes) == "aW5r.d717a5e9"
