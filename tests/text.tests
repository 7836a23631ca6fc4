import itc { ParseError, Report, Stamp, Version }

test "a version that's read prints the same, and compares by its counts" {
  version = Version.parse("(0, 1, (0, 0, 4))")
  expect "{version}" == "(0, 1, (0, 0, 4))"
  expect version.compare(Version.parse("(0, 1, 0)")) == :after
  expect version.compare(Version.parse("2")) == :concurrent
  expect version.compare(Version.parse("4")) == :before
  expect Version.parse("0") == Version.empty()
}

test "a version is malformed at the first character that can't come next" {
  (text, at) = each(
    ("", 0),
    ("-1", 0),
    ("+1", 0),
    ("07", 1),
    ("00", 1),
    ("1 2", 2),
    ("1_000", 1),
    ("(0, 1", 5),
    ("(0, 1 \n", 7),
    ("(01, 1, 0)", 2),
    ("(0, 1, 0, 0)", 8),
    ("((0, 1, 0), 1, 0)", 1),
  )
  expect Version.parse(text) fails ParseError { problem: :malformed, position: at }
}

test "text with any other space or digit than the notation's is malformed" {
  odd = each("\u{0}", "\u{b}", "\u{c}", "\u{a0}", "\u{feff}", "\u{663}")
  expect Version.parse("(0, {odd}1, 0)") fails ParseError { problem: :malformed, position: 4 }
  expect Version.parse("1{odd}") fails ParseError { problem: :malformed, position: 1 }
}

test "the largest count is read from text exactly, on all targets" {
  text = each("9223372036854775807", "(9223372036854775806, 0, 1)")
  expect "{Version.parse(text)}" == text
}

test "a count that's too large is refused at its number's first digit, on all targets" {
  (text, at) = each(
    ("9223372036854775808", 0),
    ("9".repeat(1_000), 0),
    ("(9223372036854775806, 0, 2)", 25),
    ("(9223372036854775806, 0, 2", 25),
    ("(9223372036854775806, (1, 1x", 26),
    ("(1, (9223372036854775807, 0, 0), 0)", 5),
  )
  expect Version.parse(text) fails ParseError { problem: :count_too_large, position: at }
}

test "a leading zero is met before the size of the number" {
  expect Version.parse("0{"9".repeat(30)}") fails ParseError { problem: :malformed, position: 1 }
}

test "a version that wasn't typed in its simplest form is simplified" {
  expect Version.parse("(0, 1, 1)") == Version.parse("1")
  expect "{Version.parse("(0, 2, 3)")}" == "(2, 0, 1)"
  expect Version.parse("2").compare(Version.parse("(0, 2, 3)")) == :before
}

test "a version is read up to the depth limit, and refused at the bracket that passes it" {
  text = "(0, 1, (0, 0, 4))"
  expect "{Version.parse(text, depth_limit: 2)}" == text
  expect Version.parse(text, depth_limit: 1) fails ParseError { problem: :too_deep(1), position: 7 }
}

test "with a limit of 0, a version's text is refused at its first bracket" {
  expect Version.parse("(0, 1, 0)", depth_limit: 0) fails ParseError {
    problem: :too_deep(0),
    position: 0,
  }
}

test "an error's description shows its position" {
  expect "{ParseError { problem: :malformed, position: 5 }}"
    == "the text is malformed at position 5"
  expect "{ParseError { problem: :count_too_large, position: 25 }}"
    == "the number at position 25 is too large, taking a count past 9223372036854775807"
  expect "{ParseError { problem: :too_deep(1), position: 7 }}"
    == "a tree is deeper than the depth_limit of 1 at position 7"
}

test "a stamp that's read owns what its text says" {
  expect Stamp.parse("(1, 0)").encode() == Stamp.seed().encode()
  expect not Stamp.parse("(0, 0)").owns_any()

  var stamp = Stamp.parse("((1, 0), (0, 1, 0))"), other = Stamp.parse("((0, 1), 0)")
  stamp.event()
  expect "{stamp}" == "((1, 0), (0, 2, 0))"
  stamp.join(edit other)
  expect "{stamp}" == "(1, (0, 2, 0))"
}

test "a stamp reclaims with a report that's read" {
  var stamp = Stamp.parse("((1, 0), (0, 1, 0))")
  expect stamp.reclaim([Report.parse("report ((0, (1, 0)), (0, 0, (0, 0, 2)))")])
  expect "{stamp}" == "((1, (0, 1)), (0, 1, (0, 0, 2)))"
}

test "spacing is optional at either end and between the pieces" {
  expect "{Stamp.parse("\t( (1,0) ,(0,1,0) )\r\n")}" == "((1, 0), (0, 1, 0))"
  expect "{Report.parse(each("report(1,3)", "\n report\t( 1 , 3 ) "))}" == "report (1, 3)"
}

test "one kind's text is malformed as another" {
  expect Stamp.parse("report (1, 0)") fails ParseError { problem: :malformed, position: 0 }
  expect Version.parse("report (1, 0)") fails ParseError { problem: :malformed, position: 0 }
  expect Report.parse("(1, 0)") fails ParseError { problem: :malformed, position: 0 }
  expect Version.parse("(1, 0)") fails ParseError { problem: :malformed, position: 5 }
  expect Stamp.parse("(0, 1, 0)") fails ParseError { problem: :malformed, position: 5 }
  expect Stamp.parse("3") fails ParseError { problem: :malformed, position: 0 }
}

test "a stamp is malformed at the first character that can't come next" {
  (text, at) = each(("(2, 0)", 1), ("(10, 0)", 2), ("(1, 0) x", 7), ("((1, 0, 0), 0)", 6), ("(", 1))
  expect Stamp.parse(text) fails ParseError { problem: :malformed, position: at }
}

test "a report is malformed at the first character that can't come next" {
  (text, at) = each(
    ("repo rt (1, 0)", 4),
    ("rep", 3),
    ("Report (1, 0)", 0),
    ("reports (1, 0)", 6),
    ("report report (1, 0)", 7),
    ("report (1, 0))", 13),
  )
  expect Report.parse(text) fails ParseError { problem: :malformed, position: at }
}

test "a stamp or a report that wasn't typed in its simplest form is simplified" {
  expect "{Stamp.parse("((1, 1), (0, 2, 2))")}" == "(1, 2)"
  expect not Stamp.parse("((0, (0, 0)), 0)").owns_any()
  expect Report.parse("report ((1, 1), 0)") == Stamp.seed().report()
}

test "the brackets around a stamp aren't a level" {
  text = "((0, (1, 0)), (0, 1, 0))"
  expect "{Stamp.parse(text, depth_limit: 2)}" == text
  expect Stamp.parse(text, depth_limit: 1) fails ParseError { problem: :too_deep(1), position: 5 }
  expect Stamp.parse("(1, 0)", depth_limit: 0).owns_all()
}

fn nested_version(levels: Size) -> Text { "(0, ".repeat(levels) + "1" + ", 0)".repeat(levels) }

test "a higher depth_limit reads 10,000 levels, and no more" {
  limit = each(10_000, 10_001, 1 << 56)
  expect "{Version.parse(nested_version(10_000), limit)}" == nested_version(10_000)
  expect Version.parse(nested_version(10_001), limit) fails ParseError {
    problem: :too_deep(10_000),
    position: 40_000,
  }
}
