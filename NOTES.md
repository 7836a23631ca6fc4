# Notes

## Rules that must always hold
1. A comparison says before, after, equal or concurrent exactly as the true history does.
2. No part of the interval has two owners, and forking and joining lose none of it.
3. Stamps whose ownership overlaps are never joined, and a call that's refused changes nothing.
4. An event raises a count in the part that its stamp owns, and changes none outside it.
5. A stamp is always in its simplest form, and an event leaves the smallest tree that it can.
6. A stamp that's encoded and decoded is the same stamp. With no limit passed, no bytes crash the
   reader while their tree fits in memory, and whatever copies save they can restore, natively, in
   JavaScript, in Wasm, and from another language on a thread with 512 KiB of stack. With 128 KiB,
   that holds for a limit of 100. With a limit of `max_levels`, every stamp, version and report
   reads back.
7. No stamp, version or report is deeper than `max_levels`, or than a `depth_limit` that every copy
   passes.
8. Observing, joining or reclaiming never raises a count in the part that a stamp already owned. A
   call that would is refused with `ImpossibleHistory`, unless it's refused with `Overlap`.
9. Copies of one seed that use each save once, in place of an unchanged stamp, are never refused an
   `observe` or a `join`, however late or often a version arrives.
10. A sound roll call, as README.md sets it out, is never refused, and afterward every part of the
    interval has exactly one owner among the survivors.
11. All of these rules hold with sound roll calls at any points in a history.
12. A report reads back as itself. Its bytes are never accepted as a stamp or a version, nor theirs
    as a report.
13. What a stamp, version or report prints reads back as the same value, with any `depth_limit` that
    its bytes would read back with.
14. No text is accepted as two kinds, so a report's text never makes an owner.
15. Following README.md never gives a part two owners, wherever a program stops and whatever is on
    its way.
16. Reclaiming takes time nearly in proportion to the size of the stamp and the reports, whatever
    they hold and in any order.

## Other rules
- Forking, joining, observing and reclaiming aren't events, so a new fork compares as equal to its
  parent.
- A comparison looks only at history, and not at ownership.
- A count isn't a number of events, since an event may raise one by more than 1.
- The stamp that's forked keeps the left part of what's divided.
- `fork_many` forks every stamp in turn, and tries no other order. So with a limit of 3,
  `((1, ((1, 0), 0)), 0)` is refused `fork_many(3)`, though three calls of `fork` would succeed.
- A fork that adds no level succeeds, even if the stamp is already deeper than its `depth_limit`.
- A stamp that was joined into another keeps its history and owns nothing. It can still observe,
  report, reclaim, be compared and be encoded, and a fork of it owns nothing too.
- Bytes that hold a tree that isn't in its simplest form are accepted, and simplified.
- The bytes of stamps and versions have the bit layout of the paper that introduced these clocks,
  with no tag or checksum. encoding.stet sets it out.
- A report's bytes are one tag byte, and then its stamp's. A report that's given to another reader
  is `malformed`, and so is a stamp or a version that's given to the reader of reports.
- "The cheapest place" is the one that adds the fewest nodes to the tree, then the one nearest the
  root, and then the one on the right.
- A `depth_limit` over `max_levels` counts as `max_levels`.
- Text is too deep at the first bracket that opens a level past the `depth_limit`, even if the tree
  would simplify to fewer levels. The brackets around a whole stamp aren't a level.
