fn left_half() -> Share { of_halves(:whole, :nothing) }
fn right_half() -> Share { of_halves(:nothing, :whole) }

test "a share in one piece is halved" {
  expect Share.whole.divided() == (left_half(), right_half())
  expect right_half().divided()
    == (of_halves(:nothing, left_half()), of_halves(:nothing, right_half()))
}

test "a share in both halves is divided between them, and gets no deeper" {
  expect of_halves(right_half(), :whole).divided()
    == (of_halves(right_half(), :nothing), right_half())
}

test "the two halves unite into the whole" {
  expect left_half().united(right_half()) == Share.whole
}

test "shares that overlap anywhere don't unite" {
  expect left_half().united(left_half()) is none
  expect Share.whole.united(right_half()) is none
  expect of_halves(:whole, left_half()).united(of_halves(:nothing, :whole)) is none
}
