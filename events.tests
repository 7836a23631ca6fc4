fn pair(left: Int, right: Int) -> Counts { of_halves(:flat(left), :flat(right)) }
fn left_half() -> Share { shares.of_halves(:whole, :nothing) }
fn right_half() -> Share { shares.of_halves(:nothing, :whole) }

test "the owner of everything keeps a single count" {
  expect recorded(:whole, :flat(7)) == Counts.flat(8)
  expect recorded(:whole, of_halves(pair(1, 5), :flat(2))) == Counts.flat(5)
}

test "an event catches up with the half beside it, rather than adding 1" {
  expect recorded(left_half(), pair(1, 4)) == Counts.flat(4)
  expect recorded(right_half(), pair(4, 1)) == Counts.flat(4)
  expect recorded(shares.of_halves(:whole, left_half()), of_halves(:flat(0), pair(1, 3)))
    == Counts.flat(3)
}

test "with nothing to simplify, an event adds 1" {
  expect recorded(left_half(), pair(4, 1)) == pair(5, 1)
  expect recorded(left_half(), :flat(2)) == pair(3, 2)
}

test "a deep place that's there already is cheaper than a shallow one that isn't" {
  share = shares.of_halves(shares.of_halves(left_half(), :nothing), right_half())
  before = of_halves(of_halves(pair(1, 0), :flat(0)), :flat(0))
  expect recorded(share, before) == of_halves(of_halves(pair(2, 0), :flat(0)), :flat(0))
}

test "of places that add as many nodes, the shallower is raised, and then the one on the right" {
  before = of_halves(:flat(1), pair(1, 0))
  expect recorded(shares.of_halves(:whole, left_half()), before) == of_halves(:flat(2), pair(1, 0))
  expect recorded(shares.of_halves(left_half(), left_half()), :flat(0))
    == of_halves(:flat(0), pair(1, 0))
}

test "there's no event without a count that can be raised" {
  most = Int.max_value()
  expect recorded(:nothing, pair(1, 2)) is none
  expect recorded(left_half(), pair(most, 0)) is none
  expect recorded(right_half(), pair(most, 0)) == Counts.flat(most)
}
