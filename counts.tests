fn pair(left: Count, right: Count) -> Counts { of_halves(:flat(left), :flat(right)) }

test "equal halves become one count" {
  expect pair(3, 3) == Counts.flat(3)
  expect of_halves(pair(5, 2), :flat(4)).lowest() == 2
}

test "a merge takes the higher count at each point, and simplifies" {
  expect pair(1, 4).merged(:flat(2)) == pair(2, 4)
  expect pair(1, 4).merged(pair(4, 0)) == Counts.flat(4)
  expect of_halves(pair(1, 3), :flat(0)).merged(pair(3, 1)) == pair(3, 1)
}

test "trees of different shapes are compared point by point" {
  expect Counts.flat(1).is_at_most(pair(1, 4))
  expect of_halves(pair(1, 3), :flat(0)).is_at_most(pair(3, 0))
  expect not of_halves(pair(1, 3), :flat(0)).is_at_most(pair(2, 9))
  expect not Counts.flat(2).is_at_most(pair(1, 4))
}
