import ./geometry { max_pixels }

const one_to_three = Ratio { first: 1, second: 3 }

fn shared(length: Pixels, minimums: (Length, Length)) -> (Int, Int, Int) {
  shares = divide(length, 4, one_to_three, minimums)
  (shares.first, shares.divider, shares.second)
}

test "the ratio decides when both minimums allow it" {
  expect shared(104, (10, 10)) == (25, 4, 75)
  expect shared(105, (10, 10)) == (25, 4, 76)
}

test "a minimum overrules the ratio" {
  expect shared(104, (40, 10)) == (40, 4, 60)
  expect shared(104, (10, 90)) == (10, 4, 90)
}

test "a shortage is shared in proportion to the minimums, and the divider shrinks last" {
  expect shared(64, (80, 40)) == (40, 4, 20)
  expect shared(3, (80, 40)) == (0, 3, 0)
  expect shared(0, (0, 0)) == (0, 0, 0)
}

test "the largest numbers don't overflow" {
  expect shared(max_pixels, (Int.max_value(), Int.max_value())) == (1073741821, 4, 1073741822)
}

test "a ratio in pixels gives just those pixels" (first: u16, second: u16) {
  ratio = Ratio { first: Int(first) + 1, second }
  shares = divide(ratio.first + 4 + ratio.second, 4, ratio, (0, 0))
  expect shares == Shares { first: ratio.first, divider: 4, second }
}
