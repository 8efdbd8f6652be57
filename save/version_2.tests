test "the fifth field makes no difference to the arrangement" {
  expect read_old_body("1,-2:1:::-2")
    == Arrangement { steps: [:group([1, -2])], open: [1], selected: [], maximized: none }
}

test "the fifth field is the last, and is one closed pane that has a place" {
  field = each("", "1", "3", "02", "2,2", "x", "2:", "2:2")
  expect read_old_body("1,2:1:::{field}") is none
}

test "the four fields before it are checked as in version 1" {
  expect read_old_body(each("2", "1,2:1::2", "01,2:1:::2", "1,2,2:1:::2")) is none
}
