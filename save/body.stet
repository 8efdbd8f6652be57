// The body of every save that's written today: `STEPS:OPEN:SELECTED:MAXIMIZED`. README.md describes
// it.

part proofs/spelling

import /layout/geometry { Axis, Pixels }
import /layout/share { Ratio }
import ./arrangement { Arrangement, Cut, Step, are_sound }

// A release that changes the body has to add a version, and still read each earlier one. The next
// is 3, since 2 has been used.
pub const saved_version = "1"

pub fn write_body(arrangement: Arrangement) -> Text {
  claim result == body_text(arrangement)

  steps = arrangement.steps.map(write_step).join("/")
  maximized = if arrangement.maximized is some(pane) { "{pane}" } else { "" }
  "{steps}:{write_numbers(arrangement.open)}:{write_numbers(arrangement.selected)}:{maximized}"
}

fn write_step(step: Step) -> Text {
  claim result == step_text(step)

  match step {
    :group(tabs) => write_numbers(tabs)
    :split(cut) => {
      letter = if cut.axis is :horizontal { "h" } else { "v" }
      letter + write_numbers([cut.ratio.first, cut.ratio.second])
    }
  }
}

fn write_numbers(numbers: [Int]) -> Text {
  claim result == numbers_text(numbers)

  numbers.map(number => "{number}").join(",")
}

// Returns none unless it's just what `write_body` gives for a valid arrangement.
pub fn read_body(body: [u8]) -> Arrangement? {
  claim if result is some(arrangement) { arrangement.is_possible() }
  claim every saved: Arrangement {
    if saved.is_possible() and body == body_text(saved) { result == saved }
  }

  arrangement = try parse(body)
  if arrangement.is_valid() and write_body(arrangement).bytes == body { arrangement } else { none }
}

fn parse(body: [u8]) -> Arrangement? {
  claim every saved: Arrangement {
    if are_sound(saved.steps) and body == body_text(saved) { result == saved }
  }

  [steps, open, selected, maximized] = body.split(':').list() else return none
  Arrangement {
    steps: try parse_steps(steps),
    open: try parse_numbers(open),
    selected: try parse_numbers(selected),
    maximized: if maximized.is_empty() { none } else { try maximized.to_int() },
  }
}

fn parse_steps(text: [u8]) -> List<Step>? {
  claim every saved: List<Step> {
    if are_sound(saved) and text == steps_text(saved) { result == saved }
  }

  var steps = List<Step>()
  if text.is_empty() { return steps }
  for at, part in text.split('/').list() {
    invariant every saved: List<Step> {
      if are_sound(saved) and text == steps_text(saved) {
        at <= saved.size and steps == saved[..at]
      }
    }

    steps.push(try parse_step(part))
  }

  steps
}

fn parse_step(text: [u8]) -> Step? {
  claim every saved: Step {
    if text == step_text(saved) { result == saved }
  }

  axis: Axis = match text.first() {
    some('h') => :horizontal
    some('v') => :vertical
    else => return :group(try parse_numbers(text))
  }

  [first, second] = try parse_numbers(text[1..]) else return none
  if first == 0 and second == 0 { return none }
  :split(Cut { axis, ratio: Ratio { first: try Pixels.of(first), second: try Pixels.of(second) } })
}

fn parse_numbers(text: [u8]) -> List<Int>? {
  claim every saved: List<Int> {
    if text == numbers_text(saved) { result == saved }
  }

  var numbers = List<Int>()
  if text.is_empty() { return numbers }
  for at, part in text.split(',').list() {
    invariant every saved: List<Int> {
      if text == numbers_text(saved) { at <= saved.size and numbers == saved[..at] }
    }

    numbers.push(try part.to_int())
  }

  numbers
}
