// The proof that dividing a ratio by its greatest common divisor leaves it in its lowest terms.

part of share

// Any divisor of both quotients would make a greater divisor of both numbers.
proof fn quotients_are_coprime(first: Pixels, second: Pixels) {
  require first + second > 0

  spec divisor = first.gcd(second)
  spec common = (first / divisor).gcd(second / divisor)

  claim common == 1

  // Their product divides both numbers, and so it divides `divisor` too.
  divides_in_turn(first, divisor, common)
  divides_in_turn(second, divisor, common)  // This is the other half of that argument.
}

proof fn divides_in_turn(number: Int, one: Int, other: Int) {
  require number >= 0, one > 0, other > 0, number % one == 0, (number / one) % other == 0

  claim number % (one * other) == 0
}

// Saving a ratio in its lowest terms moves no divider, in any window.
pub proof fn lowest_terms_divide_alike(
  length: Pixels,
  thickness: Pixels,
  ratio: Ratio,
  minimums: (Length, Length),
) {
  claim divide(length, thickness, ratio.reduced(), minimums)
    == divide(length, thickness, ratio, minimums)

  lowest = ratio.reduced()
  room = length - min(thickness, length)
  divisor = ratio.first.gcd(ratio.second)
  prove ratio.first == lowest.first * divisor and ratio.second == lowest.second * divisor
  factor_cancels(room * lowest.first, lowest.first + lowest.second, divisor)
  prove room * ratio.first == room * lowest.first * divisor
}

proof fn factor_cancels(dividend: Int, divisor: Int, factor: Int) {
  require dividend >= 0, divisor > 0, factor > 0

  claim (dividend * factor) / (divisor * factor) == dividend / divisor
}
