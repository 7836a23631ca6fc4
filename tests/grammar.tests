// Compares the readers' errors with a model of the printed form, which keeps a list of what has to
// come next, and takes one character at a time.

import itc { ParseError, Report, Stamp, Version }
import random

type Need =
  | spacing
  | exactly(Char)
  | ownership(Place)
  | version(Place)
  | number(Place)
  | number_and_halves(Place)

// How many brackets of a tree are open, and the sum of their numbers.
data Place { level: Int = 0, sum: i128 = 0 }

// Each piece may have spacing before it.
fn spaced(pieces: [Need]) -> List<Need> { pieces.flat_map(piece => [Need.spacing, piece]) }

fn halves(left: Need, right: Need) -> List<Need> {
  spaced([left, :exactly(','), right, :exactly(')')])
}

fn first_problem(form: [Need], text: Str, depth_limit: Size) -> ParseError? {
  chars = text.char_list()
  var needs = [Need.spacing] + form + [Need.spacing], at = 0
  while not needs.is_empty() {
    malformed = ParseError { problem: :malformed, position: at }
    is_bracket = chars.get(at) == '('
    need = needs.remove(0)
    match need {
      :spacing => while chars.get(at) is some(' ' | '\t' | '\r' | '\n') { at += 1 }
      :exactly(wanted) => if chars.get(at) == wanted { at += 1 } else { return malformed }
      :ownership(place) | :version(place)
        if is_bracket and place.level == depth_limit => return ParseError {
          problem: :too_deep(depth_limit),
          position: at,
        }
      :ownership(place) if is_bracket => {
        half = Need.ownership(Place { level: place.level + 1 })
        needs = [Need.exactly('(')] + halves(half, half) + needs
      }
      :ownership(_) => if chars.get(at) is some('0' | '1') { at += 1 } else { return malformed }
      :version(place) if is_bracket =>
        needs = spaced([:exactly('('), :number_and_halves(place)]) + needs
      :version(place) => needs.insert(0, :number(place))
      :number(place) | :number_and_halves(place) => {
        start = at
        var number = i128(0)
        while chars.get(at)?.to_digit(10) is some(digit) and (at == start or number > 0) {
          number = 10 * number + i128(digit)
          if place.sum + number > 9223372036854775807 {
            return ParseError { problem: :count_too_large, position: start }
          }

          at += 1
        }

        if at == start { return malformed }
        if need is :number_and_halves(_) {
          half = Need.version(Place { level: place.level + 1, sum: place.sum + number })
          needs = spaced([:exactly(',')]) + halves(half, half) + needs
        }
      }
    }
  }

  if at < chars.size { ParseError { problem: :malformed, position: at } } else { none }
}

fn error_of(read: fn() -> Text fails ParseError) -> ParseError? {
  _ = read() catch error { return error }
  none
}

fn check_every_reader(text: Str, limit: Size) {
  stamp = spaced([:exactly('(')]) + halves(:ownership(Place {}), :version(Place {}))
  report = "report".char_list().map(letter => Need.exactly(letter)) + stamp
  errors = [
    error_of(() => "{Version.parse(text, limit)}"),
    error_of(() => "{Stamp.parse(text, limit)}"),
    error_of(() => "{Report.parse(text, limit)}"),
  ]
  expect errors[0] == first_problem([:version(Place {})], text, limit)
  expect errors[1] == first_problem(stamp, text, limit)
  expect errors[2] == first_problem(report, text, limit)
  expect errors.count(error => error is none) <= 1
}

const samples: List<Text> = [
  "10",
  "(1, (0, 1, 0), (20, 0, 3))",
  "(9223372036854775800, (6, 0, 1), 7)",
  "(1, (1, 0, 9223372036854775806))",
  "(((0, 1), 1), (0, 1, 0))",
  "report ((1, 0), (0, 0, (0, 0, 2)))",
]

const typos: List<Char> = "(),0129 \t\r\nrt-é".char_list()

test "a text with any one slip, or cut short anywhere, is read or refused as the grammar says" {
  chars = each(samples).char_list()
  limit = each(1, 1_000)
  for at in 0..=chars.size {
    before = Text.from_chars(chars[..at])
    check_every_reader(before, limit)
    for dropped in 0..=min(1, chars.size - at) {
      after = Text.from_chars(chars[at + dropped..])
      check_every_reader(before + after, limit)
      for typo in typos { check_every_reader("{before}{typo}{after}", limit) }
    }
  }
}

test "a text with several slips fails at the first" (seed: u64) {
  var rng = random.new(seed), chars = each(samples).char_list()
  for _ in 0..6 {
    chars.insert(rng.below(chars.size + 1), typos[rng.below(typos.size)])
    if rng.below(2) == 0 { _ = chars.remove(rng.below(chars.size)) }
    check_every_reader(Text.from_chars(chars), rng.below(4))
  }
}

test "any text is read or refused as the grammar says" (text: Text) {
  check_every_reader(text, 1_000)
}
