// Times `reclaim` on many small reports beside a large tree.

import itc { Report, Stamp }
import random

const high = 1_000_000

type Sequence = rising | falling | shuffled

data Wrong { what: Text }

fn check(holds: Bool, what: Str) {
  if not holds { fail Wrong { what } }
}

fn arrange(edit reports: List<Report>, sequence: Sequence) {
  var rng = random.new(1)
  match sequence {
    :rising => {}
    :falling => reports.reverse()
    :shuffled => rng.shuffle(edit reports)
  }
}

// The text of 2^levels counts, which are `low` and `high` by turns.
fn counts_by_turns(levels: Size, low: Int) -> Text {
  var text = "({low}, 0, {high - low})"
  for _ in 1..levels { text = "(0, {text}, {text})" }
  text
}

fn flat_reports(levels: Size, sequence: Sequence) {
  count = 1 << levels
  var stamp = Stamp.parse("(0, {counts_by_turns(levels, 0)})")
  var reports = List.filled_by(count, i => Report.parse("report (0, {i + 1})"))
  arrange(edit reports, sequence)

  start = Clock.monotonic()
  _ = stamp.reclaim(reports)
  elapsed = Clock.monotonic() - start
  Console.print("{count} {sequence} reports: {elapsed}")
  check(elapsed < 10s, "reclaiming takes under 10 seconds")

  expected = Stamp.parse("(1, {counts_by_turns(levels, count)})")
  check(stamp.report() == expected.report(), "it owns everything, and has the highest counts")
}

fn main() {
  // The smaller size comes first, so that slow code fails in a minute.
  for levels in [15, 17] {
    for sequence in Sequence.all { flat_reports(levels, sequence) }
  }
}
