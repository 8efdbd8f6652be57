fn cut(axis: Axis, first: Pixels, second: Pixels) -> Step {
  :split(Cut { axis, ratio: Ratio { first, second } })
}

test "each part of an arrangement is written and read" {
  body = "4/1,-2,3/5/v1,1/h3,5:1,3,4:3,4,1,-2:5"
  arrangement = Arrangement {
    steps: [
      :group([4]),
      :group([1, -2, 3]),
      :group([5]),
      cut(:vertical, 1, 1),
      cut(:horizontal, 3, 5),
    ],
    open: [1, 3, 4],
    selected: [3, 4, 1, -2],
    maximized: 5,
  }

  expect write_body(arrangement) == body
  expect read_body(body) == arrangement
}

expect read_body(":::") == Arrangement { steps: [], open: [], selected: [], maximized: none }

test "ids and proportions may be at the ends of their ranges" {
  body = each("-9223372036854775808,9223372036854775807:::", "1/2/h0,1:::", "1/2/v2147483647,1:::")
  expect read_body(body) is not none
}

test "a body that's malformed is refused" {
  body = each(
    "",
    "1::",
    "1::::",
    "1,2:1:::2",
    "x:::",
    "1,:::",
    "1/:::",
    "1/2/x1,1:::",
    "1/2/h:::",
    "1/2/h1:::",
    "1/2/h1,1,1:::",
    "9223372036854775808:::",
    "1:x::",
    "1::x:",
    "1,2:::1,2",
  )
  expect read_body(body) is none
}

test "an arrangement has only one spelling" {
  body = each("01:::", "+1:::", "-0:::", "1:::01", "1/2/h2,2:::", "1/2/h0,2:::", "1,2:2,1::")
  expect read_body(body) is none
}

test "the steps have to make one tree, with no empty group" {
  body = each("1/2:::", "h1,1:::", "1/h1,1:::", "1/h1,1/2:::", "1//h1,1:::", "1/2/h1,1/h1,1:::")
  expect read_body(body) is none
}

test "proportions have to be possible" {
  ratio = each("0,0", "-1,1", "1,-1", "-1,2", "2147483648,1", "1,2147483648")
  expect read_body("1/2/h{ratio}:::") is none
}

test "no pane is placed, open or selected twice" {
  expect read_body(each("1,1:::", "1/2,1/h1,1:::", "1:1,1::", "1,2::1,2,1:")) is none
}

test "a pane needs a place to be open, selected or maximized" {
  expect read_body(each("1:2::", "1::2:", "1:::2", ":::0")) is none
}
