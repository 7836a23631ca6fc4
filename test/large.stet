// Runs every call on the widest and deepest stamps, and through a long life of forks and joins.

import itc { Stamp, Version, max_levels }
import random

data Wrong { what: Text }

fn check(holds: Bool, what: Str) {
  if not holds { fail Wrong { what } }
}

// Every copy records a different number of events from its neighbors, so that little simplifies.
fn gather(edit first: Stamp, take forks: List<Stamp>) -> Size {
  var leaving = forks
  for i, edit stamp in leaving {
    for _ in 0..=i % 3 { stamp.event() }
    first.observe(stamp.version)
  }

  bytes = first.version.encode()
  check(Version.decode(bytes) == first.version, "the gathered version reads back")
  check(first.compare(leaving[0]) == :after, "the gathered version comes after its parts")
  for edit stamp in leaving { first.join(edit stamp) }
  first.event()
  check(first.owns_all() and first.encode().size <= 2, "the rejoined stamp is a single count")
  bytes.size
}

fn wide(copies: Size) -> Text {
  var first = Stamp.seed()
  forks = first.fork_many(copies)
  "{copies} copies at once, whose merged version has {gather(edit first, forks)} bytes"
}

// One stamp is forked until it's as deep as it can be, and the forks are lost.
fn deep() -> Text {
  var stamp = Stamp.seed()
  for _ in 1..max_levels { _ = stamp.fork(max_levels) }
  var sibling = stamp.fork(max_levels)
  has_forked = stamp.fork(max_levels).owns_any() catch _ { false }
  check(not has_forked, "a fork past the limit is refused")

  saved = stamp.encode()
  opens_by_default = Stamp.decode(saved).owns_any() catch :too_deep(1_000) { false }
  check(not opens_by_default, "a deep save needs a limit passed")
  check("{Stamp.decode(saved, max_levels)}" == "{stamp}", "a deep save opens with one")

  stamp.event()
  sibling.event()
  check(stamp.compare(sibling) == :concurrent, "deep siblings are concurrent")

  sibling.observe(stamp.version)
  var outdated = Stamp.decode(saved, max_levels)
  outdated.observe(sibling.version) catch itc.ImpossibleHistory(_) {}
  check(outdated.encode() == saved, "an old deep save is refused the event that it forgot")

  bytes = stamp.encode()
  var restored = Stamp.decode(bytes, max_levels)
  check("{restored}" == "{stamp}", "a deep stamp reads back")
  restored.join(edit sibling)
  restored.event()
  check(restored.compare(stamp) == :after, "a deep join comes after its parts")
  "{max_levels} levels deep, in a stamp of {bytes.size} bytes"
}

// In each round one copy forks, one changes, and one joins another.
fn churn(rounds: Size) -> Text {
  copies = 16
  var rng = random.new(1), first = Stamp.seed()
  var stamps = first.fork_many(copies - 1)
  stamps.push(first)
  for _ in 0..rounds {
    arriving = stamps[rng.below(stamps.size)].fork()
    stamps.push(arriving)
    stamps[rng.below(stamps.size)].event()
    var leaving = stamps.swap_remove(rng.below(stamps.size))
    stamps[rng.below(stamps.size)].join(edit leaving)
  }

  // Among 16 copies, the largest stamp levels off at 100 to 170 bytes within 1,000 rounds. Version
  // counters would by now have a name and a count for each copy that there has ever been.
  largest = stamps.map(stamp => stamp.encode().size).max() else 0
  check(largest <= 200, "stamps stay small however many copies have come and gone")
  "{rounds} copies come and go among {copies}, and the largest stamp has {largest} bytes"
}

fn timed<E>(run: fn() -> Text fails E) {
  start = Clock.monotonic()
  report = run()
  Console.print("{report}: {Clock.monotonic() - start}")
}

fn main() {
  timed(() => wide(100_000))
  timed(() => deep())
  timed(() => churn(100_000))
}
