// When a fork is refused for making a stamp too deep.

import itc { ForkLimit, Stamp }
import random
import ./helpers/twins { random_twin }

// Forks each stamp in turn, a round at a time. The first of the result is the one that was given.
fn forked_in_rounds(take first: Stamp, count: Size, depth_limit: Size) -> List<Stamp>? {
  var stamps: List<Stamp> = [first]
  while stamps.size <= count {
    turns = min(stamps.size, count + 1 - stamps.size)
    for i in 0..turns {
      fork = stamps[i].fork(depth_limit) catch _ { return none }
      stamps.push(fork)
    }
  }

  stamps
}

test "fork_many of any stamp fails only if one of its forks would" (seed: u64) {
  var rng = random.new(seed)
  for _ in 0..20 {
    var stamp = random_twin(edit rng).stamp
    saved = stamp.encode()
    (count, depth_limit) = (rng.below(10), rng.below(6))
    if forked_in_rounds(Stamp.decode(saved), count, depth_limit) is some(expected) {
      forks = stamp.fork_many(count, depth_limit)
      expect "{stamp}" == "{expected[0]}"
      expect forks.map(fork => "{fork}") == expected[1..].map(fork => "{fork}")
    } else {
      expect stamp.fork_many(count, depth_limit) fails ForkLimit {}
      expect stamp.encode() == saved
    }
  }
}
