// A caller whose stack is small, and who passes no `depth_limit`, or one of at most 1,000.
// test/small_stack.sh runs these as JavaScript and as Wasm too.

import itc { ParseError, Report, Stamp, Version }
import random
import ./helpers/bits { packed }

const depth_limit = 1_000

test "with a lower depth_limit, a stamp that was saved can still be restored" {
  limit = each(100, depth_limit)
  var stamp = Stamp.seed()
  for _ in 0..=limit {
    _ = stamp.fork(limit) catch _ { break }
  }

  expect "{Stamp.decode(stamp.encode(), limit)}" == "{stamp}"
}

test "fork_many keeps to the limit too" {
  var stamp = Stamp.seed()
  expect stamp.fork_many(8, depth_limit: 3) fails itc.ForkLimit {}
  for fork in stamp.fork_many(7, depth_limit: 3) {
    expect "{Stamp.decode(fork.encode(), depth_limit: 3)}" == "{fork}"
  }
}

test "a stamp that's over the limit already can give away a piece, but can't halve one" {
  var stamp = Stamp.seed()
  var eighths = stamp.fork_many(7)
  stamp.join(edit eighths[0])
  expect "{stamp.fork(depth_limit: 1)}" == "((0, ((1, 0), 0)), 0)"
  expect stamp.fork(depth_limit: 1) fails itc.ForkLimit {}
}

test "every call works on the deepest stamps that the limit allows" {
  var stamp = Stamp.seed()
  for _ in 1..depth_limit { _ = stamp.fork(depth_limit) }
  var sibling = stamp.fork(depth_limit)
  expect stamp.fork(depth_limit) fails itc.ForkLimit {}

  stamp.event()
  sibling.event()
  expect stamp.compare(sibling) == :concurrent

  sent = Version.decode(sibling.version.encode(), depth_limit)
  expect sent == sibling.version
  stamp.observe(sent)

  var restored = Stamp.decode(stamp.encode(), depth_limit)
  expect "{restored}" == "{stamp}"
  restored.join(edit sibling)
  restored.event()
  expect restored.compare(stamp) == :after

  // The owner of everything levels the whole tree.
  var owner = Stamp.decode(packed("001 {"0 01".repeat(depth_limit - 1)} 0 00 1001"), depth_limit)
  expect owner.owns_all() and owner.version == sent
  owner.observe(sent)
  owner.event()
  expect "{owner}" == "(1, 1)"
}

test "endless nesting is refused before it uses up the stack" {
  expect Stamp.decode(List.filled(10_000, u8(0xff)), depth_limit) fails :too_deep(1_000)
  expect Version.decode(List.filled(10_000, u8(0)), depth_limit) fails :too_deep(1_000)
}

test "with no limit passed, bytes that nest too deeply are refused" {
  expect Version.decode(List.filled(1_098, u8(0))) fails :too_deep(1_000)
  expect Version.decode(List.filled(2_058, u8(0))) fails :too_deep(1_000)
  expect Stamp.decode(List.filled(10_000, u8(0xff))) fails :too_deep(1_000)
}

test "with no limit passed, a seed forks 1,000 times and no more, and still reads back" {
  var stamp = Stamp.seed()
  for _ in 0..1_000 { _ = stamp.fork() }
  expect stamp.fork() fails itc.ForkLimit {}
  expect stamp.fork_many(1) fails itc.ForkLimit {}
  expect "{Stamp.decode(stamp.encode())}" == "{stamp}"
}

// The bits of a tree that many levels deep. Each level is one of `splits`, which has the bits that
// go before and after the level below it.
fn nested(edit rng: random.Rng, levels: Size, splits: [(Str, Str)], deepest: Str) -> Text {
  picks = List.filled_by(levels - 1, _ => rng.below(splits.size))
  before = picks.map(pick => splits[pick].0).join("")
  after = picks.reversed().map(pick => splits[pick].1).join("")
  before + deepest + after
}

fn deep_share(edit rng: random.Rng, levels: Size) -> Text {
  nested(edit rng, levels, [("01", ""), ("10", ""), ("11 001", ""), ("11", "001")], "10 001")
}

fn deep_counts(edit rng: random.Rng, levels: Size) -> Text {
  splits = [
    ("0 00", ""),
    ("0 01", ""),
    ("0 10 1001", ""),
    ("0 10", "1001"),
    ("0 11 00 1001", ""),
    ("0 11 01 1001", ""),
    ("0 11 1 1001 1001", ""),
    ("0 11 1 1001", "1001"),
  ]
  nested(edit rng, levels, splits, "0 01 1001")
}

test "with no limit passed, a tree of any shape is refused if it's over 1,000 levels" (seed: u64) {
  var rng = random.new(seed)
  levels = each(1_001, 4_000)
  share = deep_share(edit rng, levels)
  counts = deep_counts(edit rng, levels)
  expect Version.decode(packed(counts)) fails :too_deep(1_000)
  expect Stamp.decode(packed("001 {counts}")) fails :too_deep(1_000)
  expect Stamp.decode(packed("{share} 1000")) fails :too_deep(1_000)
  expect Report.decode(packed("00101110 001 {counts}")) fails :too_deep(1_000)
  expect Report.decode(packed("00101110 {share} 1000")) fails :too_deep(1_000)
}

test "with no limit passed, a stamp of any shape works at 1,000 levels" (seed: u64) {
  var rng = random.new(seed)
  share = deep_share(edit rng, 1_000)
  var stamp = Stamp.decode(packed(share + deep_counts(edit rng, 1_000)))
  var sibling = stamp.fork()
  stamp.event()
  sibling.event()
  expect stamp.compare(sibling) == :concurrent

  sibling.observe(Version.decode(stamp.version.encode()))
  stamp.join(edit sibling)
  expect "{Stamp.decode(stamp.encode())}" == "{stamp}"
}

test "with no limit passed, a roll call works at 1,000 levels" (seed: u64) {
  var rng = random.new(seed)
  share = deep_share(edit rng, 1_000)
  var survivor = Stamp.decode(packed(share + deep_counts(edit rng, 1_000)))
  sent = Report.decode(survivor.report().encode())
  expect sent == survivor.report() and "{sent}" == "report {survivor}"

  var reclaimer = Stamp.parse("(0, 0)")
  expect reclaimer.reclaim([sent, survivor.report()])
  expect "{Stamp.decode(reclaimer.encode())}" == "{reclaimer}"
  reclaimer.join(edit survivor)
  expect reclaimer.owns_all()
}

test "with no limit passed, text of any shape reads back at 1,000 levels" (seed: u64) {
  var rng = random.new(seed)
  share = deep_share(edit rng, 1_000)
  stamp = Stamp.decode(packed(share + deep_counts(edit rng, 1_000)))
  expect Stamp.parse("{stamp}").encode() == stamp.encode()
  expect Version.parse("{stamp.version}") == stamp.version
  expect Report.parse("{stamp.report()}") == stamp.report()
}

fn too_deep_at(position: Size) -> ParseError { ParseError { problem: :too_deep(1_000), position } }

test "with no limit passed, text is refused at its 1,001st level" {
  levels = each(1_001, 100_000)
  share = "(".repeat(levels) + "1" + ",0)".repeat(levels)
  counts = "(0,".repeat(levels) + "1" + ",0)".repeat(levels)
  expect Version.parse(counts) fails too_deep_at(3_000)
  expect Stamp.parse("(1,{counts})") fails too_deep_at(3_003)
  expect Stamp.parse("({share},0)") fails too_deep_at(1_001)
  expect Report.parse("report(1,{counts})") fails too_deep_at(3_009)
  expect Report.parse("report({share},0)") fails too_deep_at(1_007)
}

test "the largest count is read from text exactly" {
  text = "(9223372036854775806, 0, 1)"
  expect "{Version.parse(text)}" == text
  expect Version.parse("(9223372036854775806, 0, 2)") fails ParseError {
    problem: :count_too_large,
    position: 25,
  }
}
