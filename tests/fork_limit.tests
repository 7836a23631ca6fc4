// When a fork is refused for making a stamp too deep. test/small_stack.sh runs the tests that say
// "on all targets" as JavaScript and as Wasm too.

import itc { ForkLimit, Stamp, Version, max_levels }
import random
import ./helpers/twins { random_twin }

test "by default a seed forks 1,000 times and no more, and still reads back, on all targets" {
  var stamp = Stamp.seed()
  for _ in 0..1_000 { _ = stamp.fork() }
  expect stamp.fork() fails ForkLimit {}
  expect stamp.fork_many(1) fails ForkLimit {}
  expect "{Stamp.decode(stamp.encode())}" == "{stamp}"
}

test "a stamp that's forked up to a limit reads back with that limit, on all targets" {
  limit = each(100, 1_000)
  var stamp = Stamp.seed()
  for _ in 0..limit { _ = stamp.fork(limit) }
  expect stamp.fork(limit) fails ForkLimit {}
  expect "{Stamp.decode(stamp.encode(), limit)}" == "{stamp}"
}

test "with a limit of 0, a seed can't fork, but may be asked for no forks" {
  var seed = Stamp.seed()
  expect seed.fork(depth_limit: 0) fails ForkLimit {}
  expect seed.fork_many(0, depth_limit: 0).is_empty()
}

test "a stamp that's over the limit can give away a piece, but can't halve one, on all targets" {
  var stamp = Stamp.seed()
  var eighths = stamp.fork_many(7)
  stamp.join(edit eighths[0])
  expect "{stamp.fork(depth_limit: 1)}" == "((0, ((1, 0), 0)), 0)"
  expect stamp.fork(depth_limit: 1) fails ForkLimit {}
}

// ## Many forks at once

test "fork_many makes no stamp that's deeper than the limit, on all targets" {
  var stamp = Stamp.seed()
  expect stamp.fork_many(8, depth_limit: 3) fails ForkLimit {}
  for fork in stamp.fork_many(7, depth_limit: 3) {
    expect "{Stamp.decode(fork.encode(), depth_limit: 3)}" == "{fork}"
  }
}

test "a stamp that owns nothing forks within any limit, and still records no event" {
  var stamp = Stamp.parse("(0, 3)")
  forks = stamp.fork_many(2, depth_limit: 0)
  expect "{stamp}" == "(0, 3)"
  expect forks.map(fork => "{fork}") == ["(0, 3)", "(0, 3)"]
  expect stamp.event() fails :owns_nothing
}

test "a stamp that's as deep as the limit still makes the forks that fit" {
  var stamp = Stamp.seed()
  var quarters = stamp.fork_many(3)
  stamp.join(edit quarters[0])
  expect "{stamp}" == "(((1, 0), (1, 0)), 0)"

  expect stamp.fork_many(2, depth_limit: 2) fails ForkLimit {}
  expect "{stamp}" == "(((1, 0), (1, 0)), 0)"

  expect stamp.fork_many(1, depth_limit: 2).map(fork => "{fork}") == ["((0, (1, 0)), 0)"]
  expect "{stamp}" == "(((1, 0), 0), 0)"
}

test "fork_many doesn't pass over a stamp that's too small to take its turn" {
  var stamp = Stamp.seed()
  var eighth = stamp.fork()
  _ = eighth.fork_many(3)
  stamp.join(edit eighth)
  expect "{stamp}" == "((1, ((1, 0), 0)), 0)"
  expect stamp.fork_many(3, depth_limit: 3) fails ForkLimit {}
  for _ in 0..3 { expect stamp.fork(depth_limit: 3).owns_any() }
}

// Forks each stamp in turn, a round at a time. The first of the result is the one that was given.
fn forked_in_rounds(take first: Stamp, count: Size, depth_limit: Size) -> List<Stamp>? {
  var stamps: List<Stamp> = [first]
  while stamps.size <= count {
    turns = min(stamps.size, count + 1 - stamps.size)
    for i in 0..turns {
      fork = stamps[i].fork(depth_limit) catch _ { return none }
      stamps.push(fork)
    }
  }

  stamps
}

test "fork_many of any stamp fails only if one of its forks would" (seed: u64) {
  var rng = random.new(seed)
  for _ in 0..20 {
    var stamp = random_twin(edit rng).stamp
    saved = stamp.encode()
    (count, depth_limit) = (rng.below(10), rng.below(6))
    if forked_in_rounds(Stamp.decode(saved), count, depth_limit) is some(expected) {
      forks = stamp.fork_many(count, depth_limit)
      expect "{stamp}" == "{expected[0]}"
      expect forks.map(fork => "{fork}") == expected[1..].map(fork => "{fork}")
    } else {
      expect stamp.fork_many(count, depth_limit) fails ForkLimit {}
      expect stamp.encode() == saved
    }
  }
}

// ## At `max_levels`, which only fits on a native stack

// What's left of a seed after that many forks. Making them all would take seconds.
fn forked(times: Size) -> Stamp {
  Stamp.parse("({"(".repeat(times)}1{", 0)".repeat(times)}, 0)", max_levels)
}

test "the deepest stamp that forks can make reads back, and one more fork is refused" {
  var stamp = forked(9_999)
  var sibling = stamp.fork(max_levels)
  stamp.event()
  saved = stamp.encode()
  expect Stamp.decode(saved) fails :too_deep(1_000)
  expect "{Stamp.decode(saved, max_levels)}" == "{stamp}"
  expect Version.decode(stamp.version.encode(), max_levels) == stamp.version

  expect stamp.fork(max_levels) fails ForkLimit {}
  expect sibling.fork(max_levels) fails ForkLimit {}
  expect stamp.encode() == saved

  stamp.join(edit sibling)
  expect stamp.fork(max_levels).owns_any()
}

test "forks that are refused in a later round take nothing from the stamp" {
  var stamp = forked(9_998)
  saved = stamp.encode()
  expect stamp.fork_many(4, max_levels) fails ForkLimit {}
  expect stamp.encode() == saved
  expect stamp.fork_many(3, max_levels).size == 3
  expect stamp.fork_many(0, max_levels).is_empty()
}

test "a higher depth_limit doesn't let a fork past what can be decoded" {
  var stamp = forked(10_000)
  expect stamp.fork(depth_limit: 10_001) fails ForkLimit {}
  expect stamp.fork_many(1, depth_limit: 10_001) fails ForkLimit {}
}

test "a stamp at the limit can still fork if it owns two pieces" {
  var stamp = forked(9_998)
  var quarters = stamp.fork_many(3, max_levels)
  stamp.join(edit quarters[2])
  expect stamp.fork(max_levels).owns_any()
  expect stamp.fork(max_levels) fails ForkLimit {}
}
