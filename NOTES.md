# Notes

## Rules that must always hold
They hold with sound roll calls, as README.md sets those out, at any points in a history.

1. A comparison says before, after, equal or concurrent exactly as the true history does.
2. No part of the interval has two owners, so long as a program follows README.md, wherever it stops
   and whatever is on its way. Forking and joining lose no part, and after a sound roll call every
   part has exactly one owner among the survivors.
3. Stamps whose ownership overlaps are never joined, and a call that's refused changes nothing.
4. Copies of one seed that use each save once, in place of an unchanged stamp, are never refused an
   `observe`, a `join` or a sound roll call, however late or often a version arrives.
5. An event raises a count in the part that its stamp owns, and changes none outside it.
6. Observing, joining or reclaiming never raises a count in the part that a stamp already owned. A
   call that would is refused with `ImpossibleHistory`, unless it's refused with `Overlap`.
7. A stamp is always in its simplest form, and an event leaves the smallest tree that it can.
8. No stamp, version or report is deeper than `max_levels`, or than a `depth_limit` that every copy
   passes.
9. A stamp, version or report reads back as the same value, from its bytes or from what it prints,
   with any `depth_limit` that it fits within. So with `max_levels`, every one does.
10. No text is accepted as two kinds. A report's bytes are never accepted as a stamp or a version,
    nor theirs as a report. So a report never makes an owner.
11. With no limit passed, no bytes crash the reader while their tree fits in memory, and whatever
    copies save they can restore. That holds natively, in JavaScript, in Wasm, and from another
    language on a thread with 512 KiB of stack. With 128 KiB, it holds for a limit of 100.
12. Reclaiming takes time nearly in proportion to the size of the stamp and the reports, whatever
    they hold and in any order.

## Other rules
- A comparison looks only at history, and not at ownership.
- A count isn't a number of events, since an event may raise one by more than 1.
- "The cheapest place" is the one that adds the fewest nodes to the tree, then the one nearest the
  root, and then the one on the right.
- The stamp that's forked keeps the left part of what's divided.
- `fork_many` tries no other order than forking every stamp in turn. So with a limit of 3,
  `((1, ((1, 0), 0)), 0)` is refused `fork_many(3)`, though three calls of `fork` would succeed.
- A fork that adds no level succeeds, even if the stamp is already deeper than its `depth_limit`.
- A stamp that was joined into another keeps its history and owns nothing. It can still observe,
  report, reclaim, be compared and be encoded, and a fork of it owns nothing too.
- The bytes of stamps and versions have the bit layout of the paper that introduced these clocks,
  with no tag. encoding.stet sets it out.
- A report's bytes are one tag byte, and then its stamp's. A report that's given to another reader
  is `malformed`, and so is a stamp or a version that's given to the reader of reports.
- Text that's nested past the `depth_limit` is too deep even if the tree would simplify to fewer
  levels. The brackets around a whole stamp aren't a level.
