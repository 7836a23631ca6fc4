# itc
Interval tree clocks for Stet programs. They tell you whether one copy of something is **before**, **after**, **equal** to or **concurrent** with another, where copies come and go freely. Nobody hands out names, and stamps shrink again as copies rejoin.

Add the package with `stet add PATH_TO_THIS_FOLDER clocks/itc`, and then:

```stet
import clocks/itc { Stamp, Version }

fn main() {
  var laptop = Stamp.seed()
  var phone = laptop.fork()
  laptop.event()
  phone.event()
  Console.print("{laptop.compare(phone)}")  // concurrent

  message = laptop.version.encode()  // 1 byte
  phone.observe(Version.decode(message))
  Console.print("{laptop.compare(phone)}")  // before

  laptop.join(edit phone)
  Console.print("{laptop}")  // (1, 1), which owns everything and has a single count
}
```

demo/main.stet keeps a shopping list on three devices, and shows their stamps as they change. Build it with `stet build demo/main.stet -o tmp/demo`.

## The calls
A `Stamp` belongs to one copy. It owns part of an interval, and has a `version`, which is a tree of event counts over the whole interval. The compiler won't let you duplicate a Stamp. A `Version` owns nothing, so you can copy it, store it and send it.

| Call | What it does |
|-|-|
| `Stamp.seed()` | Makes the first stamp, which owns everything. |
| `stamp.fork()` | Returns a stamp for a new copy, with some of this one's ownership, or fails with `ForkLimit`. |
| `stamp.fork_many(n)` | Returns n of them, far smaller than n calls of `fork` would make. If it fails, it makes none. |
| `stamp.event()` | Records a change. It fails with an `EventError` if the stamp owns nothing. |
| `stamp.observe(version)` | Takes in the history of a copy that carries on. It fails with `ImpossibleHistory` if the version is ahead in the part that the stamp owns. |
| `stamp.join(edit other)` | Takes in the other's history and all its ownership. It fails with `Overlap`, or else with `ImpossibleHistory` if either would refuse the other's version. |
| `a.compare(b)` | Returns the `Order` of two stamps, or of two versions. |
| `stamp.owns_any()`, `stamp.owns_all()` | Say whether it owns something, and everything. |
| `Version.empty()`, `a.merged(b)` | Return the version with no events, and the one with the events of both. |
| `x.encode()`, `Stamp.decode(bytes)`, `Version.decode(bytes)` | Write and read bytes. Reading fails with a `DecodeError`. |
| `"{x}"` | Prints the notation of the paper *Interval Tree Clocks* (Almeida, Baquero and Fonte, 2008). |

## What's up to you
- **Use one seed** for each thing that's copied. Comparing stamps from different seeds means nothing.
- **Use a stamp's bytes once.** A decoded stamp replaces the one that was encoded. If you decode it twice, or restore a save from before a fork, a join or an event that others have heard of, two events can get the same version. So save a stamp before you send out its version or a fork of it.
- **Only take in bytes that you trust, and keep track of which kind they are.** They have no checksum, and a version's bytes may decode as a stamp that owns everything, or a stamp's as a version. Observing a false version can't be undone.
- **Limit the size of the bytes that you take in.** `decode` limits only their depth, and a tree takes far more memory than its bytes. In JavaScript, 20 MB can use up Node's heap.
- **If a copy is restored from an old save, drop its stamp, and take a new fork from a healthy copy.** The fork has that copy's history, so take its data too, and record any edits that you keep as a new event.
- **Don't count on `ImpossibleHistory` to find every mistake.** It points to an old save, another seed or damaged bytes, but a stamp can only check the part that it owns. It can miss an old save, such as one that has since recorded as many events as it forgot, and it accepts a version that's false only in other copies' parts. A copy that takes in such a version passes it on, and may then be refused by those parts' owners. So the stamp that refuses may be the healthy one. `compare` and `merged` take any versions.
- **Join a copy's stamp back when you discard the copy.** Comparisons stay right if you don't, but its share is lost, and the other stamps can't simplify there.
- **Join a copy into its parent or its own fork where you can.** Each fork can add a level, which only goes when its two halves are in one stamp again. If each worker forks its successor and is then joined into a server, the stamps grow with every worker, though only two are left. Fork the successor from the server instead.
- **Don't fork one stamp without end.** A fork that would make a stamp deeper than its `depth_limit` fails with `ForkLimit`, and `decode` refuses a deeper tree. That limit is 1,000 on every target, unless you pass another, up to `max_levels`, which is 10,000. So a hub's 1,001st `fork` needs a limit passed, and so does opening a save that's deeper than 1,000 levels, even one from an earlier release. Have every copy pass the same limit to `fork`, `fork_many` and both `decode`s, or one may write bytes that another refuses.
- **Only raise `depth_limit` in a native Stet program,** where any limit is safe. The calls recurse, and more than 1,000 levels may not fit on the stack in JavaScript, in Wasm or in a library that another language calls. There, with a limit of 10,000, about 1 KB of bad bytes can make `decode` panic. A browser may need a limit below the default.

Calls take time in proportion to the trees' sizes, at most. A seed is 1 byte, and each of 1,000 stamps from `fork_many` is at most 4. Among 16 copies, after 100,000 random forks, events and joins, the largest stamp was 165 bytes. That depends on who joins whom: 10,000 of those successive workers leave the server with 15 KB.

## What's proved
- Start from one seed, and make any sequence of forks (one or many at a time), events, joins, observations and merges. Along the way, copies may be lost, versions sent as bytes, and stamps replaced by what their bytes decode to. Then two stamps, or two versions, compare exactly as the sets of events that they've seen do (proved.stet).
- No two of those stamps overlap, and none is ever refused a `join` or an `observe`, however late or often a version arrives. Only a lost copy loses ownership, so a stamp that all the others were joined into owns everything.
- `fork` and `fork_many` divide a stamp's ownership without losing or sharing any, and if it owned something, all the stamps do. A join hands all of it over.
- `fork` fails exactly when the stamp owns a single piece that's already as deep as the limit. `fork_many(n)` returns n stamps with the same history, and makes the ownership at most log2(n + 1) levels deeper, rounded up. It forks every stamp in turn, a round at a time, and fails exactly when one of those forks would. So it succeeds whenever there's room for that many levels.
- `observe` fails exactly when the version has a higher count than the stamp's somewhere in the part that the stamp owns. So a stamp that owns nothing may observe anything, and a new seed only the empty version.
- A join fails with `Overlap` exactly when the stamps overlap, and with `ImpossibleHistory` exactly when they don't and either would refuse the other's version.
- Observing or joining never changes a count in the part that a stamp already owned, whatever it's given.
- A refused `fork`, `fork_many`, `observe`, `join` or `event` changes nothing.
- An event raises a count that its stamp owns, lowers none, and changes no others. No other such change leaves a tree with fewer nodes. It fails only if the stamp owns nothing, or all its counts are at 2^63 - 1.
- Every stamp and version is in its simplest form and within `max_levels`, even a decoded one. Two versions compare as equal exactly when they're `==`.
- With a `depth_limit` of `max_levels`, the bytes of every stamp and version are accepted, and decode to the same value.
- If the copies of one seed all pass the same limit, none of their stamps or versions gets deeper than that, so their bytes are still accepted. Decoding never returns a deeper one. If they pass none, that holds with a limit of 1,000.
- Whatever bytes and `depth_limit` it's given, decoding ends, and can only panic by running out of stack or memory.

### Where the proofs stop
- They don't cover running out of stack or memory, and they assume the claims of Stet's own libraries.
- The proof about the true history assumes one seed, and that a stamp's bytes are used once, in place of a stamp that hasn't changed since. Nothing checks that for you, except for the mistakes that `Overlap` and `ImpossibleHistory` catch.
- The round trip is about the bytes that `encode` wrote. There's no checksum, so damaged bytes may decode as another value.

## What's only tested
- 10,000 levels fit on a native program's stack, and 100,000 copies at once work (test/large.stet). The decoder gives up at that depth, however high a `depth_limit` you pass.
- The default of 1,000 levels fits in JavaScript and in Wasm under Node, and deeper bytes are refused there without a crash (test/small_stack.sh). No browser was tried.
- Bytes that are cut short, have data left over or hold too large a count are refused, each with its own error. Bytes that aren't in the simplest form keep their meaning when they're simplified.
- The bytes, the printed text, the part that a fork keeps and the choice among equally small trees match a plain copy of the paper's equations (tests/paper.tests). No other implementation was at hand to compare with.
- `fork_many` of a seed leaves no stamp with more than twice another's share. The shares aren't always equal: `fork_many(2)` leaves a quarter, a half and a quarter.
- The compiler refuses to duplicate a Stamp, or to change its parts from outside (test/misuse.sh).
