// The text of each part of a body, and how it splits into the texts of its own parts.

part of body

spec fn is_in_number(byte: u8) -> Bool { byte == '-' or '0' <= byte <= '9' }

spec fn is_in_step(byte: u8) -> Bool {
  is_in_number(byte) or byte == ',' or byte == 'h' or byte == 'v'
}

pub spec fn number_text(number: Int) -> [u8] {
  claim result.size > 0 and every byte in result { is_in_number(byte) }
  claim parsed_int(result) == number by { int_reads_back(number, 0) }

  signed_decimal(number)
}

spec fn numbers_text(numbers: [Int]) -> [u8] {
  claim (result.size == 0) == (numbers.size == 0)
  claim every byte in result { is_in_number(byte) or byte == ',' }
  claim if numbers.size > 0 { result.parts(',') == numbers.map(number_text) } by {
    joined_parts_split(numbers.map(number_text), ',')
  }

  numbers.map(number_text).join([','])
}

spec fn step_text(step: Step) -> [u8] {
  claim every byte in result { is_in_step(byte) }
  claim result.size > 0 or step is :group([])

  match step {
    :group(tabs) => numbers_text(tabs)
    :split(cut) => [if cut.axis is :horizontal { 'h' } else { 'v' }]
      + numbers_text([cut.ratio.first, cut.ratio.second])
  }
}

spec fn steps_text(steps: [Step]) -> [u8] {
  claim if are_sound(steps) { (result.size == 0) == (steps.size == 0) }
  claim every byte in result { is_in_step(byte) or byte == '/' }
  claim if steps.size > 0 { result.parts('/') == steps.map(step_text) } by {
    joined_parts_split(steps.map(step_text), '/')
  }

  steps.map(step_text).join(['/'])
}

spec fn fields_of(arrangement: Arrangement) -> [[u8]] {
  [
    steps_text(arrangement.steps),
    numbers_text(arrangement.open),
    numbers_text(arrangement.selected),
    if arrangement.maximized is some(pane) { number_text(pane) } else { [] },
  ]
}

pub spec fn body_text(arrangement: Arrangement) -> [u8] {
  claim every byte in result { is_in_step(byte) or byte == '/' or byte == ':' }
  claim result.parts(':') == fields_of(arrangement) by {
    joined_parts_split(fields_of(arrangement), ':')
  }

  fields_of(arrangement).join([':'])
}

proof fn joined_parts_split(pieces: [[u8]], separator: u8) {
  decreases pieces.size

  spec joined = pieces.join([separator])

  claim if pieces.size > 0 and every piece in pieces { not piece.has(separator) } {
    joined.parts(separator) == pieces
  }

  if pieces.last() is some(last) { joined_parts_split(pieces[..pieces.size - 1], separator) }
}
