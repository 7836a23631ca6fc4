import itc { ParseError, Version }

test "a version that's read prints the same, and compares by its counts" {
  version = Version.parse("(0, 1, (0, 0, 4))")
  expect "{version}" == "(0, 1, (0, 0, 4))"
  expect version.compare(Version.parse("(0, 1, 0)")) == :after
  expect version.compare(Version.parse("2")) == :concurrent
  expect version.compare(Version.parse("4")) == :before
  expect Version.parse("0") == Version.empty()
}

test "a version is malformed at the first character that can't come next" {
  (text, at) = each(
    ("", 0),
    ("-1", 0),
    ("+1", 0),
    ("07", 1),
    ("00", 1),
    ("1 2", 2),
    ("1_000", 1),
    ("(0, 1", 5),
    ("(0, 1 \n", 7),
    ("(01, 1, 0)", 2),
    ("(0, 1, 0, 0)", 8),
    ("((0, 1, 0), 1, 0)", 1),
  )
  expect Version.parse(text) fails ParseError { problem: :malformed, position: at }
}

test "no other kind of space or digit is read" {
  odd = each("\u{0}", "\u{b}", "\u{c}", "\u{a0}", "\u{feff}", "\u{663}")
  expect Version.parse("(0, {odd}1, 0)") fails ParseError { problem: :malformed, position: 4 }
  expect Version.parse("1{odd}") fails ParseError { problem: :malformed, position: 1 }
}

test "the largest count is read" {
  text = each("9223372036854775807", "(9223372036854775806, 0, 1)")
  expect "{Version.parse(text)}" == text
}

test "a number that takes a count past the largest is refused at its first digit" {
  (text, at) = each(
    ("9223372036854775808", 0),
    ("9".repeat(1_000), 0),
    ("(9223372036854775806, 0, 2)", 25),
    ("(9223372036854775806, 0, 2", 25),
    ("(9223372036854775806, (1, 1x", 26),
    ("(1, (9223372036854775807, 0, 0), 0)", 5),
  )
  expect Version.parse(text) fails ParseError { problem: :count_too_large, position: at }
}

test "a leading zero is met before the size of the number" {
  expect Version.parse("0{"9".repeat(30)}") fails ParseError { problem: :malformed, position: 1 }
}

test "a version that wasn't typed in its simplest form is simplified" {
  expect Version.parse("(0, 1, 1)") == Version.parse("1")
  expect "{Version.parse("(0, 2, 3)")}" == "(2, 0, 1)"
  expect Version.parse("2").compare(Version.parse("(0, 2, 3)")) == :before
}

test "a version is read up to the depth limit, and refused at the bracket that passes it" {
  text = "(0, 1, (0, 0, 4))"
  expect "{Version.parse(text, depth_limit: 2)}" == text
  expect Version.parse(text, depth_limit: 1) fails ParseError { problem: :too_deep(1), position: 7 }
}

test "an error's description shows its position" {
  expect "{ParseError { problem: :malformed, position: 5 }}"
    == "the text is malformed at position 5"
  expect "{ParseError { problem: :count_too_large, position: 25 }}"
    == "the number at position 25 is too large, taking a count past 9223372036854775807"
  expect "{ParseError { problem: :too_deep(1), position: 7 }}"
    == "a tree is deeper than the depth_limit of 1 at position 7"
}
