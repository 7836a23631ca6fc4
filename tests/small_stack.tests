// A caller whose stack is small, and who lowers `depth_limit` as README.md says to.

import itc { Stamp }

const depth_limit = 1_000

test "with a lower depth_limit, a stamp that was saved can still be restored" {
  var stamp = Stamp.seed()
  for _ in 0..=depth_limit {
    _ = stamp.fork() catch _ { break }
  }

  expect "{Stamp.decode(stamp.encode(), depth_limit)}" == "{stamp}"
}
