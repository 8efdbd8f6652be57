// What every version of the format has around its body, as in `dock:1:BODY:0a1b2c3d.`
//
// No release may change this. It's how an older one tells a later save from a damaged one.

part proofs/damage

import codec
import crc

const line_endings = ascii_set("\r\n")

// The checksum's eight digits, and the marks on each side of them.
const trailer_size = 10

pub data Contents { version: [u8], body: [u8] }

// Whether it's all printable ASCII, with no spaces.
pub spec fn is_printable(text: [u8]) -> Bool {
  every byte in text { '!' <= byte <= '~' }
}

// The body mustn't have a period, since that marks the end.
pub fn seal(version: Str, body: Str) -> Text {
  spec is_sealable = is_version(version) and not body.bytes.has('.')

  claim if is_sealable { is_intact(result) }
  claim if is_sealable {
    unseal(result) is some(contents) and contents.version == version and contents.body == body
  }

  claim if is_printable(version) and is_printable(body) { is_printable(result) }

  covered = "dock:{version}:{body}"
  covered + trailer(covered)
}

// Returns none unless the bytes are one intact save, of any version, and then only line endings.
pub fn unseal(bytes: [u8]) -> Contents? {
  claim if result is not none { is_intact(bytes.trim_end_chars(line_endings)) }

  line = bytes.trim_end_chars(line_endings)
  if line.size < trailer_size { return none }
  covered = line[..line.size - trailer_size]
  if covered.has('.') or line[covered.size..] != trailer(covered).bytes { return none }

  (version, body) = (try covered.strip_prefix("dock:")).cut(':')
  if not is_version(version) { return none }
  Contents { version, body: try body }
}

// A checksum catches any one changed byte for certain, but a cut only by chance. The period catches
// every cut, and anything that's added.
fn trailer(covered: [u8]) -> Text {
  claim result.size == trailer_size and result == trailer_of(covered)

  ":{codec.hex(crc.crc32(0, covered).be_bytes())}."
}

// Versions count from 1, and may have any number of digits.
fn is_version(digits: [u8]) -> Bool {
  digits.first() is some('1'..='9') and digits.all(digit => digit.is_digit())
}
