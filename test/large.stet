// Runs every call on the widest and deepest stamps, and through a long life of forks and joins.

import itc { Report, Stamp, Version, max_levels }
import random
import ./helpers/checks { check }

// Every copy records a different number of events from its neighbors, so that little simplifies.
fn gather(edit first: Stamp, take forks: List<Stamp>) -> Size {
  var leaving = forks
  for i, edit stamp in leaving {
    for _ in 0..=i % 3 { stamp.event() }
    first.observe(stamp.version)
  }

  bytes = first.version.encode()
  check(Version.decode(bytes) == first.version, "the gathered version reads back")
  check(Version.parse("{first.version}") == first.version, "its text reads back too")
  check(first.compare(leaving[0]) == :after, "the gathered version comes after its parts")
  for edit stamp in leaving { first.join(edit stamp) }
  first.event()
  check(first.owns_all() and first.encode().size <= 2, "the rejoined stamp is a single count")
  bytes.size
}

fn wide(copies: Size) -> Text {
  var first = Stamp.seed()
  forks = first.fork_many(copies)
  "{copies} copies at once, whose merged version has {gather(edit first, forks)} bytes"
}

// One stamp is forked until it's as deep as it can be, and the forks are lost.
fn deep() -> Text {
  var stamp = Stamp.seed()
  for _ in 1..max_levels { _ = stamp.fork(max_levels) }
  var sibling = stamp.fork(max_levels)
  has_forked = stamp.fork(max_levels).owns_any() catch _ { false }
  check(not has_forked, "a fork past the limit is refused")

  saved = stamp.encode()
  opens_by_default = Stamp.decode(saved).owns_any() catch :too_deep(1_000) { false }
  check(not opens_by_default, "a deep save needs a limit passed")
  check("{Stamp.decode(saved, max_levels)}" == "{stamp}", "a deep save opens with one")

  stamp.event()
  sibling.event()
  check(stamp.compare(sibling) == :concurrent, "deep siblings are concurrent")

  sibling.observe(stamp.version)
  var outdated = Stamp.decode(saved, max_levels)
  outdated.observe(sibling.version) catch itc.ImpossibleHistory(_) {}
  check(outdated.encode() == saved, "an old deep save is refused the event that it forgot")

  bytes = stamp.encode()
  var restored = Stamp.decode(bytes, max_levels)
  check("{restored}" == "{stamp}", "a deep stamp reads back")
  check(Stamp.parse("{stamp}", max_levels).encode() == bytes, "a deep stamp's text reads back")
  restored.join(edit sibling)
  restored.event()
  check(restored.compare(stamp) == :after, "a deep join comes after its parts")

  report = Report.decode(restored.report().encode(), max_levels)
  check(Report.parse("{report}", max_levels) == report, "a deep report's text reads back")
  check(sibling.reclaim([report, restored.report()]), "the lost forks are written off")
  sibling.join(edit restored)
  check(sibling.owns_all(), "the deep survivors own everything")
  "{max_levels} levels deep, in a stamp of {bytes.size} bytes"
}

// In each round one copy forks, one changes, and one joins another.
fn churn(rounds: Size) -> Text {
  copies = 16
  var rng = random.new(1), first = Stamp.seed()
  var stamps = first.fork_many(copies - 1)
  stamps.push(first)
  for _ in 0..rounds {
    arriving = stamps[rng.below(stamps.size)].fork()
    stamps.push(arriving)
    stamps[rng.below(stamps.size)].event()
    var leaving = stamps.swap_remove(rng.below(stamps.size))
    stamps[rng.below(stamps.size)].join(edit leaving)
  }

  // Among 16 copies, the largest stamp levels off at 100 to 170 bytes within 1,000 rounds. Version
  // counters would by now have a name and a count for each copy that there has ever been.
  largest = most_bytes(stamps)
  check(largest <= 200, "stamps stay small however many copies have come and gone")
  "{rounds} copies come and go among {copies}, and the largest stamp has {largest} bytes"
}

// In each round one copy forks, one changes, one observes another, and one leaves. A tenth of those
// are lost, and a roll call writes them off after every 100th round.
fn churn_with_losses(rounds: Size, seed: u64) -> Text {
  var rng = random.new(seed), first = Stamp.seed(), largest = 0
  var stamps = first.fork_many(3)
  stamps.push(first)
  for round in 1..=rounds {
    arriving = stamps[rng.below(stamps.size)].fork()
    stamps.push(arriving)
    stamps[rng.below(stamps.size)].event()
    rng.shuffle(edit stamps)
    stamps[0].observe(stamps[1].version)
    largest = max(largest, most_bytes(stamps))

    var leaving = stamps.swap_remove(rng.below(stamps.size))
    if rng.below(10) > 0 { stamps[rng.below(stamps.size)].join(edit leaving) }
    largest = max(largest, most_bytes(stamps))

    if round % 100 == 0 {
      reports = stamps.map(stamp => stamp.report())
      _ = stamps[rng.below(stamps.size)].reclaim(reports)
      largest = max(largest, most_bytes(stamps))
    }
  }

  check(largest <= 300, "roll calls keep stamps small, but one had {largest} bytes")
  var last = stamps.swap_remove(0)
  for edit stamp in stamps { last.join(edit stamp) }
  check(last.owns_all(), "the survivors own everything")
  "{rounds} copies come and go among 4, a tenth are lost, and no stamp passes {largest} bytes"
}

fn most_bytes(stamps: [Stamp]) -> Int { stamps.map(stamp => stamp.encode().size).max() else 0 }

fn timed<E>(run: fn() -> Text fails E) {
  start = Clock.monotonic()
  report = run()
  Console.print("{report}: {Clock.monotonic() - start}")
}

fn main() {
  timed(() => wide(100_000))
  timed(() => deep())
  timed(() => churn(100_000))
  for seed in 1..=5 { timed(() => churn_with_losses(10_000, u64(seed))) }
}
