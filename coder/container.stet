// The bytes that go around the terms:
//
//   3 bytes    "LUS"
//   1 byte     the format's version, which is 1
//   126 bytes  for each term (term.stet)
//   4 bytes    the CRC-32 of all the above, lowest byte first

import crc
import ./term { term_size }

const signature = "LUS"
const version: u8 = 1
const header_size = 4
const checksum_size = 4
pub const overhead = header_size + checksum_size

pub type Damaged = not_luster | unknown_version(u8) | wrong_size | bad_checksum

Damaged is Shown {
  fn text(self) -> Text {
    match self {
      :not_luster => "the bytes aren't an encoded luster table"
      :unknown_version(found) => "the luster table has version {found}, and not {version}"
      :wrong_size => "the luster table is cut short, or has extra bytes"
      :bad_checksum => "the luster table doesn't match its checksum"
    }
  }
}

pub fn wrap(terms: [u8]) -> List<u8> {
  claim result.size == terms.size + overhead
  claim if terms.size % term_size == 0 { unwrap(result) == terms }

  var bytes = copy signature.bytes
  bytes.push(version)
  bytes.extend(terms)
  bytes.put_le32(crc.crc32(0, bytes))
  bytes
}

// Returns the terms.
pub fn unwrap(bytes: [u8]) -> [u8] fails Damaged {
  claim if succeeds { result.size % term_size == 0 }

  if not bytes.starts_with(signature) { fail :not_luster }
  found = bytes.get(signature.size) else fail :wrong_size
  if found != version { fail :unknown_version(found) }
  if bytes.size < overhead or (bytes.size - overhead) % term_size != 0 { fail :wrong_size }
  end = bytes.size - checksum_size
  if bytes.load_le32(end) != crc.crc32(0, bytes[..end]) { fail :bad_checksum }
  bytes[header_size..end]
}
