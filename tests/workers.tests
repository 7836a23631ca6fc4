// Copies that come and go as README.md advises, and the figures that it gives for them.

import itc { Stamp }

test "a relay of workers stays small" {
  var predecessor = Stamp.seed()
  var worker = predecessor.fork()
  for _ in 0..10_000 {
    worker.event()
    successor = worker.fork()
    worker.join(edit predecessor)
    expect worker.encode().size <= 8 and successor.encode().size <= 8
    predecessor = replace(edit worker, successor)
  }
}

test "10,000 workers that fork their successors leave a server with 15 KB" {
  var server = Stamp.seed()
  var worker = server.fork()
  for _ in 0..10_000 {
    worker.event()
    successor = worker.fork()
    server.join(edit worker)
    worker = successor
  }

  expect server.encode().size / 1_000 == 15
}
