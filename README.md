# itc
This Stet package is for data that's copied between devices or workers, and changed in several places. When a value arrives from another copy, it tells you whether that value replaces yours, is stale or conflicts with it.

It uses interval tree clocks, so copies can come and go freely, and nobody has to give them names. Each copy keeps a `Stamp`, which owns a part of an interval and counts that copy's changes there. The stamp's `version` says which changes the copy has seen, and it's what you send or store beside a value.

## Keeping a version beside a value
Add the package with `stet add PATH_TO_THIS_FOLDER clocks/itc`. This program keeps a note on two devices:

```stet
import clocks/itc { Stamp, Version }
import json { Json }

type Note { text: Text, stamp: Stamp }

data Message { text: Text, version: Text }
Message is Json

fn Note.change(edit self, text: Str) {
  @stamp.event()
  @text = text
}

fn Note.message(self) -> Message { Message { text: @text, version: "{@stamp.version}" } }

fn Note.receive(edit self, message: Message) -> Text {
  arriving = Version.parse(message.version)
  order = arriving.compare(@stamp.version)  // Compare first, since observing changes the stamp.
  @stamp.observe(arriving)
  match order {
    :after => {
      @text = message.text
      "replaced"
    }
    :before | :equal => "stale"
    :concurrent => {
      @change("{@text} or {message.text}")  // Settling a conflict is a change too.
      "conflict"
    }
  }
}

fn main() {
  var laptop = Note { text: "", stamp: Stamp.seed() }
  var phone = Note { text: laptop.text, stamp: laptop.stamp.fork() }

  laptop.change("tea")
  first = laptop.message()
  Console.print(json.encode(first))  // {"text":"tea","version":"(0, 1, 0)"}
  Console.print(phone.receive(first))  // replaced

  phone.change("coffee")
  Console.print(phone.receive(first))  // stale

  laptop.change("juice")
  Console.print(laptop.receive(phone.message()))  // conflict
  Console.print(laptop.text)  // juice or coffee

  // The laptop has the phone's last change, so the phone can retire and hand its part back.
  laptop.stamp.join(edit phone.stamp)
  Console.print("{laptop.stamp.owns_all()}")  // true
}
```

Your JSON or saved record can't have a `Version` or a `Stamp` as a field. Have it hold the text, as `Message` does, or the bytes from `encode`, which are smaller.

demo/main.stet is a longer example with four devices, one of which is lost. Build it with `stet build demo/main.stet -o tmp/demo`.

## What every user must know
1. **Use one seed for each thing that's copied,** and fork every other stamp from it. Comparing stamps from different seeds means nothing.
2. **Use a stamp's bytes or text only once,** in place of the stamp that wrote them. If you read them twice, even once in each form, or while that stamp carries on, its part has two owners. Two changes can then get the same version, and one may silently overwrite the other. So keep to the order in [Saving stamps](#saving-stamps), and give logs versions or reports, which own nothing and are safe to copy.
3. **Never carry on from an old save,** which is one from before a fork, a join or an event that others have heard of. Drop that stamp, and take a new fork from a healthy copy. The fork has that copy's history, so take its data too, and record any edits that you keep as a new event.
4. **Join a copy's stamp into another when you discard the copy.** Take in its value first, since the join takes in its history. Comparisons stay right if you never join it, but the other stamps grow until a [roll call](#writing-off-lost-copies) takes its part back.
5. **Only take in [bytes and text](#bytes-and-text) that you trust.** Observing a false version, or reclaiming with a false report, can't be undone.

## The calls
| Call | What it does |
|-|-|
| `Stamp.seed()` | Makes the first stamp, which owns everything. |
| `stamp.fork()` | Returns a stamp for a new copy, with the same history and some of the ownership. It fails with `ForkLimit` at the [depth limit](#the-depth-limit). |
| `stamp.fork_many(n)` | Returns n of them, far smaller than n calls of `fork` would make. |
| `stamp.event()` | Records a change. No other call does, so a new fork compares as equal to its parent. It fails with an `EventError` if the stamp owns nothing. |
| `a.compare(b)` | Returns the `Order` of two versions or two stamps. `a` is `before` if `b` has all of its events and more, and `after` in the opposite case. Otherwise they're `equal` or `concurrent`. |
| `stamp.observe(version)` | Takes in the history of a copy that carries on. It may fail with `ImpossibleHistory`. |
| `stamp.join(edit other)` | Takes in the other's history and all its ownership. It may fail with `Overlap` or `ImpossibleHistory`. |
| `stamp.report()` | Returns a `Report` of what the stamp owns, with its `version`. |
| `stamp.reclaim(reports)` | Takes in the reports' histories, and all that nobody reported. It returns whether it gained any ownership, and may fail as `join` does. |
| `stamp.owns_any()`, `stamp.owns_all()` | Say whether it owns something, and everything. |
| `Version.empty()`, `a.merged(b)` | Return the version with no events, and the one with the events of both. |
| `x.encode()`, `T.decode(bytes)` | Write and read the bytes of a `Stamp`, a `Version` or a `Report`. Reading fails with a `DecodeError`. |
| `"{x}"`, `T.parse(text)` | Write and read their text. Reading fails with a `ParseError`. |

`Overlap` means that a part has two owners. `ImpossibleHistory` means that a version is ahead of a stamp in the stamp's own part, which points to an old save, another seed or damaged bytes.

Don't count on these errors to find every mistake. A stamp can only check its own part, and it misses an old save that has since recorded as many events as it forgot. It also accepts a version that's false only in other copies' parts, and passes it on, so the stamp that later refuses it may be the healthy one. `compare` and `merged` take any versions.

## Bytes and text
- Neither has a checksum, so if they're damaged they may be read as another value.
- Keep track of which kind of bytes you have. A version's may decode as a stamp that owns everything, or a stamp's as a version. A report's bytes, and any text, are never taken for another kind.
- Limit the size of what you take in. The readers limit only its depth, and a tree takes far more memory than its bytes. In JavaScript, 20 MB can use up Node's heap.
- A log may not keep text as it was written. Stet's `Log.line` puts it in quotes and cuts it off after 1,000 bytes, which a report can pass with only 16 copies, and `parse` refuses what's left. A report that loses the word `report` reads as a stamp, and makes a second owner.
- Both readers simplify what they read, so the stamp `((1, 1), (0, 2, 3))` then prints as `(1, (2, 0, 1))`.

The text is the notation of the paper *Interval Tree Clocks* (Almeida, Baquero and Fonte, 2008). A stamp is `(ownership, version)`, and a report is `report` and then a stamp. Ownership is `0`, `1` or `(left, right)`. A version is a number, or `(number, left, right)`, where the number is added to every count in both halves. A number has the digits 0 to 9, with no sign or leading zero. Spaces, tabs, carriage returns and line feeds are optional at either end and between the pieces.

`parse` fails at the first problem from the left, and counts characters from 0:

| The error's `problem` | Its `position` |
|-|-|
| `malformed` | The first character that can't come next, or the text's length if it ends too soon. |
| `count_too_large` | The first digit of a number that takes a count past 9223372036854775807. |
| `too_deep(limit)` | The bracket that opens a level past the `depth_limit`. |

```stet
import clocks/itc { Report, Version }

fn main() {
  Console.print("{Report.parse("report ((1,0), (0,2,0))").version}")  // (0, 2, 0)
  _ = Version.parse("(1, 0)") catch error {
    Console.print("{error.position}")  // 5
    Console.print("{error}")  // the text is malformed at position 5
  }
}
```

## Saving stamps
A program can stop between any two steps, so **take a part out of its old place before you put it in a new one.** A crash may then lose the part, but never gives it two owners. A join goes in this order:

1. Stop using the stamp that's leaving, and delete its save.
2. If it's on another device, send it. Never send it again, even if you can't tell whether it arrived. The receiver makes sure that the message can't be delivered again, and only then reads it.
3. Join it.
4. Save the joined stamp.

For a fork, save the stamp that was forked before you use, save or send the fork, and send it as in step 2. Save a stamp before you send out its version or a report, too. Each save or deletion has to be durable before the next step, as those of `io.save` and `io.remove` are.

After a restart, read each save that's still there, unless a roll call has written it off. If the leaving stamp's is among them, start the join again.

A crash between steps 1 and 4, or a missing message, can lose the leaving stamp. A fork can be lost in the same way before its first save. A roll call gets the part back, but the stamp's events are forgotten unless another copy or a stored version has them. To keep them, save the leaving stamp and store its version and its data before step 1, and have the reclaimer observe that version.

## Writing off lost copies
A roll call takes back what lost copies owned. Each survivor sends a report, and one of them reclaims whatever nobody reported.

```stet
import clocks/itc { Report, Stamp }

fn main() {
  var laptop = Stamp.seed()
  var phone = laptop.fork()
  var tablet = phone.fork()
  tablet.event()
  stored = tablet.version

  // The tablet is lost. The laptop observes what it left behind, and the phone reports.
  laptop.observe(stored)
  message = phone.report().encode()
  has_gained = laptop.reclaim([Report.decode(message)])
  Console.print("{has_gained}")  // true

  laptop.join(edit phone)
  laptop.event()
  Console.print("{laptop}")  // (1, 1)
}
```

The reports may come in any order, a copy may report more than once, and the reclaimer's own report may be among them. Reclaiming takes in each report's history, so take that copy's data too.

The package can't tell a lost copy from a silent one. A roll call is **sound** only if you keep to these conditions. Breaking one can give a part two owners, and no error is sure to tell you. Such owners can't be joined, and may refuse each other's versions.

1. **Every survivor but the reclaimer reports, and only that one reclaims, once.** If it stops before it has saved the result, start again with new reports.
2. **A stamp that's saved or on its way is a copy too.** Either it's read and reports, or it's written off and never read. A running copy's own save counts as that copy. You may read a stamp that arrives during a roll call in order to report, but don't use it otherwise until you know that the reclaim had that report. If it didn't, drop the stamp.
3. **Every report is made for this roll call.** One from a log or an earlier roll call leaves out any ownership that its copy has gained since.
4. **No survivor forks or joins between the first report and the reclaim.** Events and observing may go on. If `reclaim` fails with `Overlap`, start again with new reports.
5. **A copy that was written off never carries on.** If it turns up, drop its stamp and its version, and give it a new fork, as for an old save. Nothing in a stamp shows that it was written off, so a device that may have missed a roll call has to ask first.
6. **No version is used again if it holds a lost copy's event that neither the reports nor the reclaimer had seen.** The reclaimer would refuse it for a while, and then wrongly seem to have seen that event. So observe stored versions first. This also covers messages on their way, and the events of copies that were joined into the lost one. A survivor that hears of such an event after it has reported has to report again, before the reclaim.

A copy that's lost after reporting counts as a survivor, so its part waits for the next roll call. A roll call doesn't find or mend a second owner that's there already, since two stamps from one save pass for one copy that reported twice.

### When every stamp is lost
A new seed would refuse your stored versions, since they're ahead in its part. So read `(0, 0)`, which is a stamp that owns nothing. Have it observe every version that you'll go on using, and reclaim with no reports:

```stet
import clocks/itc { Stamp, Version }

fn main() {
  stored = Version.parse("(0, 1, 0)")
  var stamp = Stamp.parse("(0, 0)")
  stamp.observe(stored)
  _ = stamp.reclaim([])

  stamp.event()
  Console.print("{stamp}")  // (1, 1)
  Console.print("{stamp.version.compare(stored)}")  // after
}
```

## Keeping stamps small
Calls take time in proportion to the trees' sizes at most, and `reclaim` multiplies that by the logarithm of the number of reports. A seed is 1 byte, and each of 1,000 stamps from `fork_many` is at most 4. Among 16 copies, after 100,000 random forks, events and joins, the largest stamp was 165 bytes. The size depends on who joins whom, since each fork can add a level to the tree, which only goes when its two halves are in one stamp again.

- **Join a copy into its parent or its own fork where you can, before either of them forks again.** If one has forked since, join that later fork back first. If every join is of that kind and no copy is lost, a stamp has fewer levels than the most copies that there have been at once.
- **In a relay, join first and then fork.** If each worker joins its predecessor into itself and then forks its successor, no stamp passes 8 bytes in 10,000 rounds. If it forks first, the stamps grow with every worker, and the 1,001st fork is refused.
- **If workers are joined into a server, fork them from the server.** If each forks its own successor, the server's stamp reaches 1.7 KB, and the 1,001st fork is refused.

## The depth limit
The calls recurse, so a tree's depth has a limit. `fork` and `fork_many` won't make a stamp deeper than their `depth_limit`, and `decode` and `parse` refuse a deeper tree. The limit is 1,000 on every target unless you pass another, and one over `max_levels`, which is 10,000, counts as that. So forking one stamp for the 1,001st time needs a limit passed, and so does opening a deeper save, even one from an earlier release.

- **Have every copy pass the same limit to all four calls,** or one may write what another refuses.
- **Only raise the limit in a native Stet program,** where any limit is safe. More than 1,000 levels may not fit on the stack in JavaScript, in Wasm or in a library that another language calls. There, with a limit of 10,000, about 1 KB of bad bytes can make `decode` panic. A browser may need a limit below the default.
- **If another language calls your library, give its thread enough stack.** The table holds for every call, so long as every copy keeps to that limit and your own code has used little of the stack. With less, a call can panic, even on bytes or text that it should refuse.

| The thread's stack | A safe `depth_limit` |
|-|-|
| 512 KiB | 1,000, the default |
| 128 KiB | 100 |

## What's proved
The proofs assume the claims of Stet's own libraries. They don't cover running out of stack or memory, or how long a call takes.

**Any true history** (laws/history.stet). Start from one seed, and make any sequence of forks, events, joins, observations, merges and roll calls. Copies may be lost, versions and reports may be sent as bytes or text, and stamps may be saved and read back. The proof assumes that every roll call is sound, and that a stamp's bytes or text are read undamaged, once, in place of a stamp that hasn't changed since.
- Two stamps, or two versions, compare exactly as the sets of events that they've seen do.
- No two stamps overlap, and none is ever refused a `join` or an `observe`, however late or often a version arrives.
- Ownership only goes missing when a copy is lost. So if none was lost since the last roll call, a stamp that all the others were joined into owns everything.
- A roll call is never refused, and afterward every part has exactly one owner among the survivors.
- If the copies all pass the same `depth_limit`, nothing that they make gets deeper than that, and it all reads back with that limit.

**Each call** (the claims in itc.stet and parts/).
- `fork` and `fork_many` divide a stamp's ownership without losing or sharing any. If it owned something, it still does, and so does each fork. A join hands all of a stamp's ownership over.
- `fork` fails exactly when the stamp owns a single piece that has already been halved as often as the `depth_limit` allows.
- `fork_many(n)` returns n stamps with the same history. It forks every stamp in turn, a round at a time, and fails exactly when one of those forks would. It adds at most log2(n + 1) levels to the ownership, rounded up, and always succeeds if there's room for that many.
- An event raises at least one count in the part that its stamp owns, lowers none, and changes none outside that part. It leaves the smallest tree that any such change could. It fails only if the stamp owns nothing, or every count that it owns is at 2^63 - 1.
- `observe` fails exactly when the version has a higher count than the stamp's somewhere in the part that the stamp owns.
- A join fails with `Overlap` exactly when the stamps overlap. Otherwise it fails with `ImpossibleHistory` exactly when either would refuse the other's version.
- A report has just the ownership and the version that its stamp had.
- After `reclaim`, a stamp owns exactly what it owned before, plus whatever no report owns, and each count is the highest of its own and the reports'. It returns true exactly when it gained ownership. The reports' order makes no difference, and nor do repeats (laws/report_order.stet).
- `reclaim` fails with `Overlap` exactly when two reports, or a report and the stamp, overlap without owning the same part. Otherwise it fails with `ImpossibleHistory` exactly when the stamp would refuse some report's version.
- Observing, joining or reclaiming never changes a count in the part that a stamp already owned, and a call that's refused changes nothing.
- Every stamp, version and report is in its simplest form and within `max_levels`. Two versions compare as equal exactly when they're `==`.
- Whatever they're given, `decode` and `parse` end, never return a value that's deeper than their limit, and can only panic by running out of stack or memory.

**Bytes** (laws/bytes.stet).
- With a `depth_limit` of `max_levels`, every stamp, version and report reads back from its bytes as the same value.
- A report takes one byte more than its stamp. With any limit, the readers of stamps and versions refuse its bytes, and its reader refuses theirs.

**Text** (laws/text.stet).
- What's printed reads back as the same value, with any limit that it fits within.
- No text is accepted as two kinds, whatever limits are passed, and what a report prints is never accepted as a stamp.

**The default limit** (laws/default_limit.stet). With no limit passed, forking takes no stamp past 1,000 levels, the readers return nothing deeper, and everything within that depth reads back.

## What's only tested
- Devices that save in the order above and hold sound roll calls never give a part two owners, wherever they stop and whatever stamps are on their way. A roll call gets back what they lose (tests/devices.tests, tests/saves.tests).
- The bytes, the printed text, the part that a fork keeps and the choice among equally small trees match a plain copy of the paper's equations. Bytes and typed text keep their meaning when they're simplified (tests/paper.tests). No other implementation was at hand to compare with.
- Bad bytes are refused with the right error, and bad text with the right problem and position (tests/encoding.tests, tests/grammar.tests).
- `fork_many` of a seed leaves no stamp with more than twice another's share, though the shares aren't always equal (itc.tests).
- The advice on when to join keeps stamps as small as it says (tests/workers.tests).
- 100,000 copies at once work, and 10,000 levels fit on a native program's stack. When 10,000 copies come and go among four, with a tenth lost and a roll call after every 100th, stamps stay within 300 bytes (test/large.stet).
- Reclaiming takes under 10 seconds with over 100,000 small reports, and at most 30 times as long as reading the stamp and the reports in 192 kinds of made-up roll call (test/reclaim_time.stet).
- The default limit fits in JavaScript and in Wasm under Node, and deeper bytes and text are refused there without a crash (test/small_stack.sh). No browser was tried.
- Every call fits on a thread with the stack that the table gives, and deeper bytes and text are refused there without a crash (test/small_thread.py). That calls from Python, and was only run on x86-64 Linux.
- The compiler refuses to duplicate a Stamp, to change its parts or a Report's from outside, or to have a Report record, fork or be joined (test/misuse.sh).
- The examples on this page print what their comments say (test/readme.sh).
