// The proof that dividing a ratio by its greatest common divisor leaves it in its lowest terms.

part of share

// Any divisor of both quotients would make a greater divisor of both numbers.
proof fn quotients_are_coprime(first: Pixels, second: Pixels) {
  require first + second > 0

  spec divisor = first.gcd(second)
  spec common = (first / divisor).gcd(second / divisor)

  claim common == 1

  prove common > 0
  divides_in_turn(first, divisor, common)
  divides_in_turn(second, divisor, common)
  prove divisor % (divisor * common) == 0
}

proof fn divides_in_turn(number: Int, one: Int, other: Int) {
  require number >= 0, one > 0, other > 0, number % one == 0, (number / one) % other == 0

  claim number % (one * other) == 0

  prove number == (number / one / other) * (one * other)
}
