// Times `reclaim` on a true roll call of many copies, and on made-up reports beside a large tree,
// whatever they hold and in any order.

import itc { Report, Stamp }
import random
import ./helpers/checks { check }

const high = 1_000_000

// At the sizes below, a logarithm makes this about 5, and a square makes it hundreds.
const most_time_over_size = 30.0

type Sequence = rising | falling | shuffled

// Every fork records an event, and every second one is lost. The rest each report that many times.
fn wide_roll_call(copies: Size, times: Size) {
  var first = Stamp.seed(), survivors = List<Stamp>(), reports = List<Report>()
  var forks = first.fork_many(copies)
  for edit stamp in forks { stamp.event() }
  for i, stamp in take forks {
    if i % 2 == 0 { survivors.push(stamp) }
  }

  for _ in 0..times {
    for stamp in survivors { reports.push(Report.decode(stamp.report().encode())) }
  }

  start = Clock.monotonic()
  check(first.reclaim(reports), "the lost forks are written off")
  elapsed = Clock.monotonic() - start
  Console.print("{reports.size} reports from {survivors.size} survivors: {elapsed}")
  check(elapsed <= 10s, "a wide roll call takes at most 10 seconds")

  for edit stamp in survivors {
    check(first.compare(stamp) == :after, "the reclaimer has seen every report")
    first.join(edit stamp)
  }

  check(first.owns_all(), "the survivors own everything")
}

fn arrange(edit reports: List<Report>, sequence: Sequence) {
  var rng = random.new(1)
  match sequence {
    :rising => {}
    :falling => reports.reverse()
    :shuffled => rng.shuffle(edit reports)
  }
}

// The text of 2^levels counts, which are `low` and `high` by turns.
fn counts_by_turns(levels: Size, low: Int) -> Text {
  var text = "({low}, 0, {high - low})"
  for _ in 1..levels { text = "(0, {text}, {text})" }
  text
}

fn flat_reports(levels: Size, sequence: Sequence) {
  count = 1 << levels
  var stamp = Stamp.parse("(0, {counts_by_turns(levels, 0)})")
  var reports = List.filled_by(count, i => Report.parse("report (0, {i + 1})"))
  arrange(edit reports, sequence)

  start = Clock.monotonic()
  _ = stamp.reclaim(reports)
  elapsed = Clock.monotonic() - start
  Console.print("{count} {sequence} reports: {elapsed}")
  check(elapsed < 10s, "reclaiming takes under 10 seconds")

  expected = Stamp.parse("(1, {counts_by_turns(levels, count)})")
  check(stamp.report() == expected.report(), "it owns everything, and has the highest counts")
}

// Where the large tree is. With `owning_stamp`, the ownership is large too, and has the high
// counts.
type Holder = stamp | owning_stamp | first_report | middle_report

// What the other reports own. `deep` pieces differ only below a long path that they all share.
type Pieces = nothing | distinct | repeated | deep

// Where the other reports' counts are above 0.
type Raised = everywhere | left_half | own_piece | random_piece

// The text of a tree that's 0 apart from `leaf`, at that one of 2^levels places. Each split begins
// with `opening`.
fn path_to(place: Int, levels: Size, opening: Str, leaf: Str) -> Text {
  var before = "", after = ""
  for level in 0..levels {
    before.add(if (place >> (levels - 1 - level)) % 2 == 0 { opening } else { "{opening}0, " })
    after.add(if (place >> level) % 2 == 0 { ", 0)" } else { ")" })
  }

  before + leaf + after
}

// The texts of a stamp and its reports, which own only places with low counts.
fn roll_call_of(holder: Holder, pieces: Pieces, raised: Raised) -> (Text, List<Text>) {
  levels = 12
  var rng = random.new(1)
  var reports = List.filled_by(1 << (levels - 1), i => {
    share = match pieces {
      :nothing => "0"
      :distinct => path_to(2 * i, levels, "(", "1")
      :repeated => path_to(2 * (i % 8), levels, "(", "1")
      :deep => path_to(0, 50, "(", path_to(i, levels, "(", "1"))
    }

    counts = match raised {
      :everywhere => "{i + 1}"
      :left_half => "(0, {i + 1}, 0)"
      :own_piece => path_to(2 * i, levels, "(0, ", "{i + 1}")
      :random_piece => path_to(rng.below(1 << levels), levels, "(0, ", "{i + 1}")
    }

    "report ({share}, {counts})"
  })

  large = counts_by_turns(levels, 0)
  match holder {
    :stamp => ("(0, {large})", reports)
    :owning_stamp => {
      var share = "(0, 1)"
      for _ in 1..levels { share = "({share}, {share})" }
      ("({share}, {large})", reports)
    }
    :first_report | :middle_report => {
      reports.insert(
        if holder is :first_report { 0 } else { reports.size / 2 },
        "report (0, {large})",
      )
      ("(0, 0)", reports)
    }
  }
}

// How many times as long it takes to reclaim as to read the stamp and the reports, which is in
// proportion to their size on any machine.
fn time_over_size(stamp_text: Str, report_texts: [Text], sequence: Sequence) -> F64 {
  start = Clock.monotonic()
  var stamp = Stamp.parse(stamp_text), reports = report_texts.map(text => Report.parse(text))
  reading = Clock.monotonic() - start
  arrange(edit reports, sequence)

  ready = Clock.monotonic()
  _ = stamp.reclaim(reports)
  (Clock.monotonic() - ready).float_seconds() / reading.float_seconds()
}

fn any_reports(holder: Holder, pieces: Pieces, raised: Raised) {
  (stamp, reports) = roll_call_of(holder, pieces, raised)
  for sequence in Sequence.all {
    // A busy machine may slow any one run, so a slow one is tried again.
    var ratio = F64.infinity()
    for _ in 0..5 {
      if ratio > most_time_over_size { ratio = time_over_size(stamp, reports, sequence) }
    }

    what = "{holder}, {pieces}, {raised}, {sequence}: {ratio.to_fixed(0)} times as long as reading"
    check(ratio <= most_time_over_size, what)
  }
}

fn main() {
  for times in [1, 3] { wide_roll_call(99_999, times) }
  for holder in Holder.all {
    for pieces in Pieces.all {
      for raised in Raised.all { any_reports(holder, pieces, raised) }
    }
  }

  for sequence in Sequence.all { flat_reports(17, sequence) }
}
