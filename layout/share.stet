// Shares out a length between the two sides of a split.

part proofs/lowest_terms

import ./geometry { Length, Pixels }

// How the user wants a split divided. Resizing the window leaves it alone, so a window that's
// shrunk and grown again looks as it did.
pub data Ratio { first: Pixels, second: Pixels } where first + second > 0

// Returns the same proportions in their lowest terms.
pub fn Ratio.reduced(self) -> Ratio {
  claim result.first * @second == result.second * @first
  claim result.is_reduced()
  claim if @is_reduced() { result == self }

  divisor = @first.gcd(@second)
  proof quotients_are_coprime(@first, @second)
  Ratio { first: @first / divisor, second: @second / divisor }
}

// Whether it's in its lowest terms.
pub fn Ratio.is_reduced(self) -> Bool { @first.gcd(@second) == 1 }

pub data Shares { first: Pixels, divider: Pixels, second: Pixels }

// Divides `length` as near to `ratio` as the two sides' minimums allow. If it's too short for them,
// they fall short in proportion.
pub fn divide(
  length: Pixels,
  thickness: Pixels,
  ratio: Ratio,
  minimums: (Length, Length),
) -> Shares {
  spec needed = minimums.0 + thickness + minimums.1

  claim result.first + result.divider + result.second == length
  claim result.divider == min(thickness, length)
  claim if length >= needed { result.first >= minimums.0 and result.second >= minimums.1 }

  // Neither side has pixels to spare while the other is short of them.
  claim if length <= needed { result.first <= minimums.0 and result.second <= minimums.1 }

  // A ratio that's in pixels is followed to the pixel, as far as the minimums allow.
  claim if length >= needed and ratio.first + thickness + ratio.second == length {
    result.first == max(minimums.0, min(ratio.first, length - thickness - minimums.1))
  }

  divider = min(thickness, length)
  room = length - divider
  first = if room - minimums.0 >= minimums.1 {
    portion(room, ratio.first, ratio.second).clamp(minimums.0, room - minimums.1)
  } else {
    portion(room, minimums.0, minimums.1)
  }

  Shares { first, divider, second: room - first }
}

// Returns the part of `room` that goes with `weight`, rounded down.
fn portion(room: Pixels, weight: Length, other_weight: Length) -> Pixels {
  require weight > 0 or other_weight > 0

  Int(i128(room) * weight / (i128(weight) + other_weight))
}
