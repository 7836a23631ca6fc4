fn left_half() -> Share { of_halves(:whole, :nothing) }
fn right_half() -> Share { of_halves(:nothing, :whole) }

test "a share in one piece is halved" {
  expect Share.whole.divided(2) == (left_half(), right_half())
  expect right_half().divided(2)
    == (of_halves(:nothing, left_half()), of_halves(:nothing, right_half()))
}

test "a share in both halves is divided between them, and gets no deeper" {
  expect of_halves(right_half(), :whole).divided(2)
    == (of_halves(right_half(), :nothing), right_half())
}

test "a piece isn't halved without room for another level" {
  expect Share.whole.divided(0) is none
  expect right_half().divided(1) is none
}

test "the two halves unite into the whole" {
  expect left_half().united(right_half()) == Share.whole
}

test "shares that overlap anywhere don't unite" {
  expect left_half().united(left_half()) is none
  expect Share.whole.united(right_half()) is none
  expect of_halves(:whole, left_half()).united(of_halves(:nothing, :whole)) is none
}
