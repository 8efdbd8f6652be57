// The proofs that damage is always noticed. Each is about a save of any version.

part of envelope

spec fn trailer_of(covered: [u8]) -> [u8] {
  claim result.size == trailer_size
  claim every at, byte in result { (byte == '.') == (at == trailer_size - 1) }

  [':'] + codec.hex_of(big_endian_bytes(Int(crc.crc32_of(0, covered)), 4)) + ['.']
}

// Whether these bytes are one undamaged save, with no line ending after it.
pub spec fn is_intact(line: [u8]) -> Bool {
  claim if result {
    every at, byte in line { (byte == '.') == (at == line.size - 1) }
  }

  line.size >= trailer_size
    and not line[..line.size - trailer_size].has('.')
    and line[line.size - trailer_size..] == trailer_of(line[..line.size - trailer_size])
}

pub proof fn cut_is_noticed(save: [u8], size: Int) {
  require is_intact(save), 0 <= size < save.size

  claim unseal(save[..size]) is none
}

pub proof fn addition_is_noticed(save: [u8], longer: [u8]) {
  require is_intact(save), save.is_prefix_of(longer)

  claim if any byte in longer[save.size..] { byte != '\r' and byte != '\n' } {
    unseal(longer) is none
  }
}

pub proof fn line_endings_are_ignored(save: [u8], longer: [u8]) {
  require is_intact(save), save.is_prefix_of(longer)
  require every byte in longer[save.size..] { byte == '\r' or byte == '\n' }

  claim unseal(longer) == unseal(save)
}

pub proof fn change_is_noticed(save: [u8], at: Int, byte: u8) {
  require is_intact(save), 0 <= at < save.size, byte != save[at]

  spec changed = save.with_item_at(at, byte)

  claim unseal(changed) is none

  // A change before the trailer calls for another checksum. One inside it leaves the wrong trailer.
  size = save.size - trailer_size
  if at < size {
    crc.crc32_shows_change(0, save[..size], at, byte)
    trailers_differ(changed[..size], save[..size])
  }
}

proof fn trailers_differ(one: [u8], other: [u8]) {
  require crc.crc32_of(0, one) != crc.crc32_of(0, other)

  claim trailer_of(one) != trailer_of(other)

  // Each checksum can be read back from its digits.
  codec.hex_round_trip(big_endian_bytes(Int(crc.crc32_of(0, one)), 4))
  codec.hex_round_trip(big_endian_bytes(Int(crc.crc32_of(0, other)), 4))
}
