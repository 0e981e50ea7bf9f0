// Bytes as text that an address can hold, with a checksum that shows any damage.
import codec
import crc

// It's the bytes in base64, a dot, and then the checksum of that base64 in eight hex digits.
pub fn sealed(contents: [u8]) -> Text {
  body = codec.base64_with(contents, codec.base64_url_safe)
  "{body}.{checksum_of(body)}"
}

pub fn unsealed(text: Str) -> List<u8>? {
  claim if result is some(contents) { text == sealed(contents) }

  (body, some(checksum)) = text.cut('.') else return none
  if checksum != checksum_of(body) { return none }
  codec.from_base64_exact(body, codec.base64_url_safe)
}

pub proof fn seals_open(contents: [u8]) { claim unsealed(sealed(contents)) == some(contents) }

pub proof fn cuts_show(contents: [u8], cut: Str) {
  require sealed(contents).starts_with(cut) and cut != sealed(contents)
  claim unsealed(cut) is none
}

pub proof fn changes_show(contents: [u8], changed: Str, at: Int, byte: u8) {
  require 0 <= at < sealed(contents).size and byte != sealed(contents)[at]
  require changed.bytes == sealed(contents).bytes.with_item_at(at, byte)
  claim unsealed(changed) is none

  // A change to the body changes its checksum, and any other leaves the body with the wrong one.
  body = codec.base64_with(contents, codec.base64_url_safe)
  if at < body.size { crc.crc32_shows_change(0, body.bytes, at, byte) }
  if changed.cut('.') is (start, some(checksum)) and checksum == checksum_of(start) {
    prove start.size == body.size
    if at < body.size {
      prove crc.crc32(0, start).be_bytes() == crc.crc32(0, body).be_bytes()
      prove crc.crc32(0, start) == crc.crc32(0, body)
    }
  }
}

fn checksum_of(body: Str) -> Text { codec.hex(crc.crc32(0, body).be_bytes()) }
