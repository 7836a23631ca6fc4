# itc
Interval tree clocks for Stet programs. They tell you whether one copy of something is **before**, **after**, **equal** to or **concurrent** with another, where copies come and go freely. Nobody hands out names, and stamps shrink again as copies rejoin.

Add the package with `stet add PATH_TO_THIS_FOLDER clocks/itc`, and then:

```stet
import clocks/itc { Stamp, Version }

fn main() {
  var laptop = Stamp.seed()
  var phone = laptop.fork()
  laptop.event()
  phone.event()
  Console.print("{laptop.compare(phone)}")  // concurrent

  message = laptop.version.encode()  // 1 byte
  phone.observe(Version.decode(message))
  Console.print("{laptop.compare(phone)}")  // before

  laptop.join(edit phone)
  Console.print("{laptop}")  // (1, 1), which owns everything and has a single count
}
```

demo/main.stet keeps a shopping list on four devices, one of which is lost and written off, and shows their stamps as they change. Build it with `stet build demo/main.stet -o tmp/demo`.

## The calls
A `Stamp` belongs to one copy. It owns part of an interval, and has a `version`, which is a tree of event counts over the whole interval. The compiler won't let you duplicate a Stamp. A `Version` owns nothing, so you can copy it, store it and send it. The same goes for a `Report`, which says what a stamp owned and had seen, and has a `version` too.

| Call | What it does |
|-|-|
| `Stamp.seed()` | Makes the first stamp, which owns everything. |
| `stamp.fork()` | Returns a stamp for a new copy, with some of this one's ownership, or fails with `ForkLimit`. |
| `stamp.fork_many(n)` | Returns n of them, far smaller than n calls of `fork` would make. If it fails, it makes none. |
| `stamp.event()` | Records a change. It fails with an `EventError` if the stamp owns nothing. |
| `stamp.observe(version)` | Takes in the history of a copy that carries on. It fails with `ImpossibleHistory` if the version is ahead in the part that the stamp owns. |
| `stamp.join(edit other)` | Takes in the other's history and all its ownership. It fails with `Overlap`, or else with `ImpossibleHistory` if either would refuse the other's version. |
| `stamp.report()` | Returns a `Report` for a roll call, and leaves the stamp as it is. |
| `stamp.reclaim(reports)` | Takes in the reports' histories, and all that neither they nor the stamp own. It returns whether it gained any ownership. It fails with `Overlap` if two of them overlap without owning the same part, or else with `ImpossibleHistory` if it would refuse a report's version. |
| `a.compare(b)` | Returns the `Order` of two stamps, or of two versions. |
| `stamp.owns_any()`, `stamp.owns_all()` | Say whether it owns something, and everything. |
| `Version.empty()`, `a.merged(b)` | Return the version with no events, and the one with the events of both. |
| `x.encode()`, `Stamp.decode(bytes)`, `Version.decode(bytes)`, `Report.decode(bytes)` | Write and read bytes. Reading fails with a `DecodeError`. |
| `"{x}"` | Prints the notation of the paper *Interval Tree Clocks* (Almeida, Baquero and Fonte, 2008). A report prints as `report ` and then its stamp. |
| `Stamp.parse(text)`, `Version.parse(text)`, `Report.parse(text)` | Read that notation, or fail with a `ParseError`. |

## Reading text
`parse` reads what was printed to a log or a database column, or typed into a test:

```stet
import clocks/itc { Report, Stamp, Version }

fn main() {
  stored = Version.parse("(0, 1, 0)")
  var stamp = Stamp.parse("((1,0), (0,1,0))")
  stamp.event()
  Console.print("{stamp.version.compare(stored)}")  // after

  logged = "{stamp.report()}"
  Console.print(logged)  // report ((1, 0), (0, 2, 0))
  Console.print("{Report.parse(logged).version}")  // (0, 2, 0)

  _ = Version.parse("(1, 0)") catch error {
    Console.print("{error.position}")  // 5
    Console.print("{error}")  // the text is malformed at position 5
  }
}
```

**A stamp's text, like its bytes, replaces the stamp and may be used only once.** If you read a stamp from a log while its copy carries on, its part has two owners. So give logs reports instead, whose text never makes an owner.

- Ownership is `0`, `1` or `(left, right)`.
- A version is a number, or `(number, left, right)`, where the number is added to every count in both halves.
- A stamp is `(ownership, version)`, and a report is `report` and then a stamp.
- A number is made of the digits 0 to 9, with no sign or leading zero.
- Spaces, tabs, carriage returns and line feeds are optional at either end and between the pieces.

Text that's in its simplest form prints again as it was written, apart from spacing. Any other is simplified, so the stamp `((1, 1), (0, 2, 3))` prints as `(1, (2, 0, 1))`.

Reading fails at the first problem from the left. The error's `position` counts characters from 0:

| Its `problem` | Its `position` |
|-|-|
| `malformed` | The first character that can't come next, or the text's length if it ends too soon. |
| `count_too_large` | The first digit of a number that takes a count past 9223372036854775807. |
| `too_deep(limit)` | The bracket that opens a level past the `depth_limit`. As for `decode`, that's 1,000 unless you pass another. |

## Saving stamps
A program can stop between any two steps. So **take a part out of its old place before you put it in a new one.** A crash may then lose the part, but never gives it two owners. For a join, that means:

1. Stop using the stamp that's leaving, and delete its save.
2. If it's on another device, send it, just once. The receiver first makes sure that the message can't be delivered again, and only then reads it.
3. Join it.
4. Save the joined stamp.

For a fork, save the stamp that was forked before you use, save or send the fork, and send it as in step 2. Save a stamp before you send out its version or a report, too. Each save or deletion has to be durable before the next step, as those of `io.save` and `io.remove` are.

After a restart, read each save that's still there, unless a roll call has written it off. If the leaving stamp's is among them, start the join again. Never send a stamp a second time, even if you can't tell whether it arrived.

**A crash after step 1 and before the end of step 4 can lose the leaving stamp,** as can a message that goes missing. Its part then has no owner, and its events are forgotten unless another copy or a stored version has them. A fork can be lost in the same way before its first save. A roll call, as below, gets the part back. To keep the events too, save the leaving stamp and store its version and its data before step 1, and have the reclaimer observe that version.

## Writing off lost copies
When a copy is lost, so is what it owned, and the other stamps grow. A roll call takes it back: each survivor sends a report, and one of them reclaims whatever nobody reported.

```stet
import clocks/itc { Report, Stamp }

fn main() {
  var laptop = Stamp.seed()
  var phone = laptop.fork()
  var tablet = phone.fork()
  tablet.event()
  stored = tablet.version

  // The tablet is lost. The laptop observes what it left behind, and the phone reports.
  laptop.observe(stored)
  message = phone.report().encode()
  has_gained = laptop.reclaim([Report.decode(message)])
  Console.print("{has_gained}")  // true

  laptop.join(edit phone)
  laptop.event()
  Console.print("{laptop}")  // (1, 1)
}
```

The reports may come in any order, a copy may report more than once, and the reclaimer's own report may be among them. Reclaiming isn't an event. It does take in each report's history, as `observe` would, so take that copy's data too.

The package can't tell a lost copy from a silent one. A roll call is **sound** only if you keep to these conditions, and no error is sure to tell you that you haven't:

| Condition | What breaking it costs |
|-|-|
| **Every survivor but the reclaimer reports, and only that one reclaims.** | A part gets two owners: the reclaimer, and the silent copy or the second reclaimer. Their events can get the same version, so a conflict may compare as before, after or equal, and an edit be overwritten. They can't be joined, and may refuse each other's versions. |
| **A stamp that's saved or on its way, as bytes or text, is a copy too. Either it's read and reports, or it's written off and never read.** A running copy's own save counts as that copy, which saves before it reports. | The reclaimer takes its part, so whoever reads it later is a second owner, as above. |
| **Every report is made for this roll call.** Don't take one from a log, or from an earlier roll call. | If its copy has gained ownership since, that part is in no report, and gets two owners. |
| **No survivor forks or joins between the first report and the reclaim.** Events and observing may go on. | At best, `reclaim` fails with `Overlap`, and you start again with new reports. But if the part that moved is in no report, it gets two owners, as above. |
| **A lost copy's stamp is never used again. Nor is any version that holds a lost copy's event that neither the reports nor the reclaimer had seen.** So observe stored versions first. | The stamp is a second owner. The version has counts that the reclaimer will use again for other events. The reclaimer refuses it with `ImpossibleHistory` until it has caught up, and then wrongly seems to have seen that event. |

- A roll call doesn't find or mend a second owner that's there already. Two stamps from one save pass for one copy that reported twice.
- A stamp that arrives during a roll call can be read in order to report. Don't use it otherwise until you know that the reclaim had that report. If it didn't, or the stamp was still on its way, it has been written off, so drop it.
- A roll call ends with one reclaim. If the reclaimer stops before it has saved the result, start again with new reports.
- A lost copy's events include those of any copies that were joined into it.
- The last condition covers a message that's still on its way, and a survivor's own version. So a survivor that hears of a lost copy's event after it has reported has to report again, before the reclaim.
- If a copy that was written off turns up, drop its stamp and its version, and give it a new fork, as you would for an old save. Nothing in a stamp shows that it was written off, so a device that may have missed a roll call has to ask before it carries on.
- A copy whose report is in the list counts as a survivor. If it's lost after reporting, its part waits for the next roll call.

### When every stamp is lost
A new seed would refuse your stored versions, since they're ahead in its part. So make a stamp that owns nothing, have it observe every version that you'll go on using, and reclaim with no reports:

```stet
import clocks/itc { Stamp, Version }

fn carry_on_from(stored: [Version]) -> Stamp {
  // A stamp that was joined into another owns nothing, so it may observe anything.
  var scratch = Stamp.seed()
  var stamp = scratch.fork()
  scratch.join(edit stamp)

  for version in stored { stamp.observe(version) }
  _ = stamp.reclaim([])
  stamp
}

fn main() {
  var lost = Stamp.seed()
  lost.event()
  stored = lost.version

  var stamp = carry_on_from([stored])
  stamp.event()
  Console.print("{stamp}")  // (1, 2)
  Console.print("{stamp.version.compare(stored)}")  // after
}
```

## What's up to you
- **Use one seed** for each thing that's copied. Comparing stamps from different seeds means nothing.
- **Use a stamp's bytes or its text once.** A stamp that's read replaces the one that was encoded or printed. If you read it twice, even once from each, or restore a save from before a fork, a join or an event that others have heard of, two events can get the same version. So keep to the order in [Saving stamps](#saving-stamps).
- **Only take in bytes that you trust, and keep track of which kind they are.** They have no checksum, and a version's bytes may decode as a stamp that owns everything, or a stamp's as a version. Only a report's are never taken for another kind. Observing a false version, or reclaiming with a false report, can't be undone.
- **Limit the size of the bytes that you take in.** `decode` limits only their depth, and a tree takes far more memory than its bytes. In JavaScript, 20 MB can use up Node's heap.
- **Take the same care with text.** It's never taken for another kind, but it has no checksum either, and `parse` doesn't limit its size.
- **If a copy is restored from an old save, drop its stamp, and take a new fork from a healthy copy.** The fork has that copy's history, so take its data too, and record any edits that you keep as a new event.
- **Don't count on `ImpossibleHistory` to find every mistake.** It points to an old save, another seed or damaged bytes, but a stamp can only check the part that it owns. It can miss an old save, such as one that has since recorded as many events as it forgot, and it accepts a version that's false only in other copies' parts. A copy that takes in such a version passes it on, and may then be refused by those parts' owners. So the stamp that refuses may be the healthy one. `compare` and `merged` take any versions.
- **Join a copy's stamp back when you discard the copy.** Comparisons stay right if you don't, but its share is lost, and the other stamps can't simplify there until a roll call.
- **Join a copy into its parent or its own fork where you can, before either of them forks again.** Each fork can add a level, which only goes when its two halves are in one stamp again. If one has forked since, join that later fork back first. If every join is of that kind and no copy is lost, a stamp has fewer levels than the most copies that there have been at once.
- **In a relay, join first and then fork.** If each worker joins its predecessor into itself and then forks its successor, no stamp passes 8 bytes in 10,000 rounds. If it forks first, the stamps grow with every worker, and the 1,001st fork is refused. The same happens if each worker forks its successor and is then joined into a server, so fork the successor from the server instead.
- **Don't fork one stamp without end.** A fork that would make a stamp deeper than its `depth_limit` fails with `ForkLimit`, and `decode` and `parse` refuse a deeper tree. That limit is 1,000 on every target, unless you pass another, up to `max_levels`, which is 10,000. So a hub's 1,001st `fork` needs a limit passed, and so does opening a save that's deeper than 1,000 levels, even one from an earlier release. Have every copy pass the same limit to `fork`, `fork_many`, and each `decode` and `parse`, or one may write what another refuses.
- **Only raise `depth_limit` in a native Stet program,** where any limit is safe. The calls recurse, and more than 1,000 levels may not fit on the stack in JavaScript, in Wasm or in a library that another language calls. There, with a limit of 10,000, about 1 KB of bad bytes can make `decode` panic. A browser may need a limit below the default.
- **If another language calls your library, give its thread enough stack for the `depth_limit`.** The table holds for every call, so long as every copy keeps to that limit, and your own code has used little of the stack. With less, a call can panic, even on bytes or text that it should refuse.

| The thread's stack | A safe `depth_limit` |
|-|-|
| 512 KiB | 1,000, the default |
| 128 KiB | 100 |

Calls take time in proportion to the trees' sizes, at most. For `reclaim`, multiply that by the logarithm of the number of reports, whatever they hold and in any order. A seed is 1 byte, and each of 1,000 stamps from `fork_many` is at most 4. Among 16 copies, after 100,000 random forks, events and joins, the largest stamp was 165 bytes. That depends on who joins whom: workers that fork their successors and are joined into a server leave it with 1.7 KB by the 1,001st fork, which the default limit refuses. When 10,000 copies came and went among four, with a tenth lost and a roll call after every 100th, no stamp passed 114 bytes in five runs. Reclaiming with 50,000 small reports took 0.3 seconds.

## What's proved
**Any true history.** Start from one seed, and make any sequence of forks (one or many at a time), events, joins, observations, merges and sound roll calls. Along the way, copies may be lost, versions and reports may be sent as bytes or text, and stamps may be saved and read back. Then (proved.stet):
- Two stamps, or two versions, compare exactly as the sets of events that they've seen do.
- No two stamps overlap, and none is ever refused a `join` or an `observe`, however late or often a version arrives.
- Ownership only goes missing when a copy is lost. So if none was lost since the last roll call, a stamp that all the others were joined into owns everything.
- A sound roll call is never refused, and afterward every part of the interval has exactly one owner among the survivors.

**Each call.**
- `fork` and `fork_many` divide a stamp's ownership without losing or sharing any. If it owned something, it still does, and so does each fork. A join hands all of a stamp's ownership over.
- `fork` fails exactly when the stamp owns a single piece that has already been halved as often as the `depth_limit` allows.
- `fork_many(n)` returns n stamps with the same history. It forks every stamp in turn, a round at a time, and fails exactly when one of those forks would. It adds at most log2(n + 1) levels to the ownership, rounded up, and always succeeds if there's room for that many.
- `observe` fails exactly when the version has a higher count than the stamp's somewhere in the part that the stamp owns. So a stamp that owns nothing may observe anything, and a new seed only the empty version.
- A join fails with `Overlap` exactly when the stamps overlap. Otherwise it fails with `ImpossibleHistory` exactly when either would refuse the other's version.
- A report has just the ownership and the version that its stamp had.
- After `reclaim`, a stamp owns exactly what it owned before, plus whatever no report owns. Each count is the highest of its own and the reports'. It returns true exactly when it gained ownership. The reports' order makes no difference to the result, and nor do repeats.
- `reclaim` fails with `Overlap` exactly when two reports, or a report and the stamp, overlap without owning the same part. Otherwise it fails with `ImpossibleHistory` exactly when the stamp, as it was, would refuse to observe some report's version.
- Observing, joining or reclaiming never changes a count in the part that a stamp already owned, whatever it's given.
- An event raises at least one count in the part that its stamp owns, lowers none, and changes none outside that part. It leaves the smallest tree that any such change could. It fails only if the stamp owns nothing, or every count that it owns is at 2^63 - 1.
- A refused `fork`, `fork_many`, `observe`, `join`, `reclaim` or `event` changes nothing.
- Every stamp, version and report is in its simplest form and within `max_levels`, even one that's read from bytes or text. Two versions compare as equal exactly when they're `==`.

**Bytes and text.**
- With a `depth_limit` of `max_levels`, every stamp, version and report reads back as the same value, from its bytes or from what it prints.
- If the copies of one seed all pass the same limit, nothing that they make gets deeper than that, so it all reads back with that limit too. If they pass none, the limit is 1,000.
- What's printed reads back with any limit that it fits within. `decode` and `parse` never return a value that's deeper than their limit.
- Whatever they're given, `decode` and `parse` end, and can only panic by running out of stack or memory.
- A report takes one byte more than its stamp. With any limit, the readers of stamps and versions refuse its bytes, and its reader refuses theirs.
- No text is accepted as two kinds, whatever limits are passed, and what a report prints is never accepted as a stamp.

### Where the proofs stop
- They don't cover running out of stack or memory, or how long a call takes. They assume the claims of Stet's own libraries.
- The proof about a true history assumes one seed, and that a stamp's bytes or text are used once, in place of a stamp that hasn't changed since. It also assumes that every roll call is sound, which includes never using a version that holds an event that was written off. Nothing checks these for you, except for the mistakes that `Overlap` and `ImpossibleHistory` catch.
- Reading back is proved only for bytes and text that are exactly as they were written. There's no checksum, so damaged ones may be read as another value. A report's text that has lost the word `report` is a stamp's text, and makes a second owner.
- A log may not keep text as it was written. Stet's `Log.line` puts it in quotes and cuts it off after 1,000 bytes, and `parse` refuses what's left. A report can be that long with only 16 copies.

## What's only tested
- 10,000 levels fit on a native program's stack, and 100,000 copies at once work (test/large.stet). The readers give up at that depth, however high a `depth_limit` you pass.
- Devices that save in the order above and keep to a roll call's conditions never give a part two owners, wherever they stop and whatever stamps are on their way as bytes or text. A roll call gets back what they lose (tests/devices.tests, tests/saves.tests).
- The advice on when to join keeps stamps as small as it says (tests/workers.tests).
- Roll calls keep those four copies' stamps within 300 bytes, and reclaiming with 50,000 reports takes under 10 seconds (test/large.stet).
- Reclaiming takes at most 30 times as long as reading the stamp and the reports, for 192 kinds of made-up roll call. With 131,072 small reports and a stamp of as many counts, it takes under 10 seconds whether they rise, fall or are shuffled (test/reclaim_time.stet).
- The default of 1,000 levels fits in JavaScript and in Wasm under Node, and deeper bytes and text are refused there without a crash (test/small_stack.sh). No browser was tried.
- Every call fits on a thread with the stack that the table gives, and deeper bytes and text are refused there without a crash (test/small_thread.py). That calls from Python, and was only run on x86-64 Linux.
- Bytes that are cut short, have data left over or hold too large a count are refused, each with its own error, which is the same for a report as for a stamp. Bytes that aren't in the simplest form keep their meaning when they're simplified.
- Typed text is read however it's spaced, and keeps its meaning when it's simplified (tests/paper.tests). Other text is refused, with the right problem and position (tests/grammar.tests).
- The bytes, the printed text, the part that a fork keeps and the choice among equally small trees match a plain copy of the paper's equations (tests/paper.tests). No other implementation was at hand to compare with.
- `fork_many` of a seed leaves no stamp with more than twice another's share. The shares aren't always equal: `fork_many(2)` leaves a quarter, a half and a quarter.
- The compiler refuses to duplicate a Stamp, to change its parts or a Report's from outside, or to have a Report record, fork or be joined (test/misuse.sh).
- The examples on this page print what their comments say (test/readme.sh).
