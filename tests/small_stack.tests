// The default `depth_limit` has to fit on a small stack, so no test here passes another.
// test/small_stack.sh runs them all as JavaScript and as Wasm too.

import itc { ParseError, Report, Stamp, Version }
import random
import ./helpers/bits { packed }

test "endless nesting is refused before it uses up the stack" {
  size = each(1_098, 2_058, 10_000, 1_000_000)
  expect Version.decode(List.filled(size, u8(0))) fails :too_deep(1_000)
  expect Stamp.decode(List.filled(size, u8(0xff))) fails :too_deep(1_000)
}

// The bits of a tree that many levels deep. Each level is one of `splits`, which has the bits that
// go before and after the level below it.
fn nested(edit rng: random.Rng, levels: Size, splits: [(Str, Str)], deepest: Str) -> Text {
  picks = List.filled_by(levels - 1, _ => rng.below(splits.size))
  before = picks.map(pick => splits[pick].0).join("")
  after = picks.reversed().map(pick => splits[pick].1).join("")
  before + deepest + after
}

fn deep_share(edit rng: random.Rng, levels: Size) -> Text {
  nested(edit rng, levels, [("01", ""), ("10", ""), ("11 001", ""), ("11", "001")], "10 001")
}

fn deep_counts(edit rng: random.Rng, levels: Size) -> Text {
  splits = [
    ("0 00", ""),
    ("0 01", ""),
    ("0 10 1001", ""),
    ("0 10", "1001"),
    ("0 11 00 1001", ""),
    ("0 11 01 1001", ""),
    ("0 11 1 1001 1001", ""),
    ("0 11 1 1001", "1001"),
  ]
  nested(edit rng, levels, splits, "0 01 1001")
}

test "bytes of any shape are refused if they have over 1,000 levels" (seed: u64) {
  var rng = random.new(seed)
  levels = each(1_001, 4_000)
  share = deep_share(edit rng, levels)
  counts = deep_counts(edit rng, levels)
  expect Version.decode(packed(counts)) fails :too_deep(1_000)
  expect Stamp.decode(packed("001 {counts}")) fails :too_deep(1_000)
  expect Stamp.decode(packed("{share} 1000")) fails :too_deep(1_000)
  expect Report.decode(packed("00101110 001 {counts}")) fails :too_deep(1_000)
  expect Report.decode(packed("00101110 {share} 1000")) fails :too_deep(1_000)
}

fn deep_stamp(seed: u64) -> Stamp {
  var rng = random.new(seed)
  share = deep_share(edit rng, 1_000)
  Stamp.decode(packed(share + deep_counts(edit rng, 1_000)))
}

fn check_everyday_calls(edit stamp: Stamp) {
  var sibling = stamp.fork()
  stamp.event()
  sibling.event()
  expect stamp.compare(sibling) == :concurrent

  sent = Version.decode(sibling.version.encode())
  expect sent == sibling.version
  stamp.observe(sent)

  var restored = Stamp.decode(stamp.encode())
  expect "{restored}" == "{stamp}"
  restored.join(edit sibling)
  expect "{Stamp.decode(restored.encode())}" == "{restored}"
  restored.event()
  expect restored.compare(stamp) == :after
}

test "the everyday calls work on a stamp of any shape at 1,000 levels" (seed: u64) {
  var stamp = deep_stamp(seed)
  check_everyday_calls(edit stamp)
}

test "the everyday calls work on two pieces that a fork makes at the 1,000th level" {
  var stamp = Stamp.seed()
  for _ in 1..1_000 { _ = stamp.fork() }
  check_everyday_calls(edit stamp)
}

test "the owner of everything levels a tree of 1,000 levels" {
  var stamp = Stamp.seed()
  for _ in 1..1_000 { _ = stamp.fork() }
  var deepest = stamp.fork()
  deepest.event()

  var owner = Stamp.parse("(1, {"(0, ".repeat(999)}(0, 0, 1){", 0)".repeat(999)})")
  expect owner.owns_all() and owner.version == deepest.version
  owner.observe(deepest.version)
  owner.event()
  expect "{owner}" == "(1, 1)"
}

test "a roll call works at 1,000 levels" (seed: u64) {
  var survivor = deep_stamp(seed)
  sent = Report.decode(survivor.report().encode())
  expect sent == survivor.report() and "{sent}" == "report {survivor}"

  var reclaimer = Stamp.parse("(0, 0)")
  expect reclaimer.reclaim([sent, survivor.report()])
  expect "{Stamp.decode(reclaimer.encode())}" == "{reclaimer}"
  reclaimer.join(edit survivor)
  expect reclaimer.owns_all()
}

test "text of any shape reads back at 1,000 levels" (seed: u64) {
  stamp = deep_stamp(seed)
  expect Stamp.parse("{stamp}").encode() == stamp.encode()
  expect Version.parse("{stamp.version}") == stamp.version
  expect Report.parse("{stamp.report()}") == stamp.report()
}

fn too_deep_at(position: Size) -> ParseError { ParseError { problem: :too_deep(1_000), position } }

test "text is refused at its 1,001st level" {
  levels = each(1_001, 100_000)
  share = "(".repeat(levels) + "1" + ",0)".repeat(levels)
  counts = "(0,".repeat(levels) + "1" + ",0)".repeat(levels)
  expect Version.parse(counts) fails too_deep_at(3_000)
  expect Stamp.parse("(1,{counts})") fails too_deep_at(3_003)
  expect Stamp.parse("({share},0)") fails too_deep_at(1_001)
  expect Report.parse("report(1,{counts})") fails too_deep_at(3_009)
  expect Report.parse("report({share},0)") fails too_deep_at(1_007)
}
