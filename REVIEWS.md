# Reviews

## 2027-01-08, at cc2a2ea
**No bug found.**

### What was tried
All of it was through a separate program that imports the package.
- 200,000 texts, typed, damaged or of the wrong kind, against a new model of the grammar. They had
  odd blanks, other scripts' digits, counts near 2^53, 2^63 and 2^64, and low depth limits. Every
  value, problem and position matched.
- 60,000 pairs of stamps with many ties, some at the largest count, through `observe`, `join`,
  `reclaim`, `compare` and `event`, against plain cells. These, the texts and 50,000 random byte
  strings gave the same answers from Python, JavaScript and Wasm.
- 10,000 levels natively, in `main`, in tasks and on other cores, in optimized and development
  builds. 1,000 levels in a fresh Node process, as JavaScript and as Wasm.
- A version of 17 MB of text, 10 MB of blanks or digits, and a million open brackets. None took
  over half a second.
- Nine ways to duplicate a stamp, join it to itself or change its parts. The compiler refused each.

### For the owner to decide
1. **Should README.md send reports to logs, when Stet's own log cuts them short?** `Log.line` puts
   `"{stamp.report()}"` in quotes, and keeps only its first 1,000 bytes. `Report.parse` then refuses
   it as malformed at 1000, once the quotes are off, and the rest is gone. After 1,000 random forks,
   events and joins, 5 of 16 copies had a report that long, and all of 32 did. `Console.print`
   keeps it whole. README.md now warns of it.
2. **Is the word `report` enough to keep a log from making an owner?** With that word cut off, as by
   a pattern that picks out the brackets, `report (1, 1)` reads as a stamp. It and the real stamp
   each recorded an event, and they compared as equal. README.md now warns of it.
3. **Should a report say which roll call it's for?** Logs now keep old ones. A copy logged
   `report ((0, (1, 0)), 0)`, and then joined its fork back. Reclaiming with that line returned true,
   and left `((1, (0, 1)), 0)` overlapping `((0, 1), 0)`. README.md's conditions rule this out, but
   no error does. The same goes for leaving out a survivor, or using a version that was written off:
   each made concurrent events compare as `after`.
4. **NOTES.md's two open questions are as it says,** and both depart from the ticket's "any text of
   that form is read, and prints again as it was written". `(0, 1, 1)` prints as `1`, and a stamp of
   1,001 levels is refused unless a limit is passed.
5. **Does "calls take time in proportion to the trees' sizes" have to hold for made-up reports?**
   Take a stamp that owns nothing, whose 16,384 counts are 0 and 1,000,000 by turns. Reclaiming with
   `report (0, 1)` up to `report (0, 16384)` took 12 s, and four times as long for each doubling. In
   the reverse order it took 4 ms. No likely history was found that gives such reports.
6. **Should the default depth fit on a small thread in another language?** Called from a Python
   thread with 256 KiB of stack, `parse` panicked on 1,000 levels. With 512 KiB it didn't. README.md
   warns such callers only about higher limits.

## 2027-01-08, at 05af277
**No bug found.** This review looked where the one above didn't, and its six points still stand.

### What was tried
Separate programs added the package as README.md says. No real browser was at hand.
- 331,841 byte strings through all three `decode`s and back, against a new model. They were every
  string of up to two bytes, with and without a report's tag, the edges of each width of number, and
  trees that were whole, damaged, cut short or doubled. Every value, error and byte matched.
- 3,000 histories that kept meeting `ForkLimit` or the largest count, with losses, roll calls and
  README.md's recipe for when every stamp is lost. All 74 million comparisons matched the true sets
  of events.
- 128 pools of 1 to 32 workers, differing in who forks, who leaves and who joins it, for up to 5,000
  rounds. Those that fork from a hub and join back into it stayed small. For the rest, see point 1.
- Roll calls from true histories, with up to 32,768 reports, forward, backward and shuffled. Time
  followed the reports' total size, in each order.
- 10,000 levels in an HTTP server's handler, with eight callers at once, and 1,000 in a web page in
  the simulated browser. One level more was refused in each.
- One version shared by four cores, and over 3 million refused calls. The answers were the same as
  on one core, and memory stayed at 14 MB.
- A stamp's own version, report or fork as an argument to its call, the demo, and `stet release`.

### For the owner to decide
1. **Should README.md's advice on joining say when to join?** It says to join a copy into "its own
   fork". Let each worker fork its successor, and only then take in its predecessor, whose own fork
   it is. There are never more than three copies, and none is lost, but the 1,001st fork fails with
   `ForkLimit`. A roll call in every round doesn't help. Joining before forking keeps the stamps
   small. README.md's "10,000 of those successive workers" also stop at the 1,001st by default.
2. **Should a roll call's conditions say that a stamp on its way, as bytes or text, is a survivor?**
   A phone encoded a fork before the roll call began, so it was in no report, and the laptop
   reclaimed its part. The phone then decoded and joined it, with no error. The phone and a fork of
   the laptop each recorded an event, and the phone compared as `after`. The conditions rule this
   out, but only if the reader counts those bytes as a copy.
3. **Should README.md say in which order to save around a join?** It does for a fork. `((1, 0), 0)`
   joined `((0, 1), 0)` and was saved. Both saves were then read, as after a crash before the
   other's was deleted. Each recorded an event, and they compared as `after`. README.md rules out
   using that save, but doesn't say to delete it first.
4. **Is it all right that a roll call hides a save that was used twice?** Two stamps from one save
   each recorded an event and reported. `reclaim` took them for one copy that had reported twice,
   as its rule says, and they compared as `equal`.
5. **Should a version fit in a user's saved or JSON record?** `data Row { v: Version }` can't be
   `Json`, and a user can't write `Version is Json`. A record with a Stamp can't be `Bytes` either.
   They have to hold its text or its bytes, and convert it themselves.
