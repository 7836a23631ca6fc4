// A caller whose stack is small, and who lowers `depth_limit` as README.md says to.

import itc { Stamp }

const depth_limit = 1_000

test "with a lower depth_limit, a stamp that was saved can still be restored" {
  var stamp = Stamp.seed()
  for _ in 0..=depth_limit {
    _ = stamp.fork(depth_limit) catch _ { break }
  }

  expect "{Stamp.decode(stamp.encode(), depth_limit)}" == "{stamp}"
}

test "fork_many keeps to the limit too" {
  var stamp = Stamp.seed()
  expect stamp.fork_many(8, depth_limit: 3) fails itc.ForkLimit {}
  for fork in stamp.fork_many(7, depth_limit: 3) {
    expect "{Stamp.decode(fork.encode(), depth_limit: 3)}" == "{fork}"
  }
}

test "a stamp that's over the limit already can give away a piece, but can't halve one" {
  var stamp = Stamp.seed()
  var eighths = stamp.fork_many(7)
  stamp.join(edit eighths[0])
  expect "{stamp.fork(depth_limit: 1)}" == "((0, ((1, 0), 0)), 0)"
  expect stamp.fork(depth_limit: 1) fails itc.ForkLimit {}
}
