// Bytes as text that an address can hold, with a checksum that shows any damage.
import codec
import crc

// It's the bytes in base64, a dot, and then the checksum of that base64 in eight hex digits.
pub fn sealed(contents: [u8]) -> Text {
  body = codec.base64_with(contents, codec.base64_url_safe)
  "{body}.{checksum_of(body)}"
}

pub fn unsealed(text: Str) -> List<u8>? {
  claim if result is some(contents) { text == sealed(contents) }

  (body, some(checksum)) = text.cut('.') else return none
  if checksum != checksum_of(body) { return none }
  codec.from_base64_exact(body, codec.base64_url_safe)
}

fn checksum_of(body: Str) -> Text { codec.hex(crc.crc32(0, body).be_bytes()) }
