// Copies that come and go as README.md advises, and the figures that it gives for them.

import itc { ForkLimit, Stamp }
import random

test "a relay stays small if each worker joins its predecessor before it forks" {
  var predecessor = Stamp.seed()
  var worker = predecessor.fork()
  for _ in 0..10_000 {
    worker.event()
    expect worker.encode().size <= 8
    worker.join(edit predecessor)
    expect worker.encode().size <= 8
    successor = worker.fork()
    expect worker.encode().size <= 8 and successor.encode().size <= 8
    predecessor = replace(edit worker, successor)
  }
}

test "workers that fork their successors, and are joined into a server, stop at the 1,001st fork" {
  var server = Stamp.seed()
  var worker = server.fork()
  for _ in 1..1_000 {
    worker.event()
    successor = worker.fork()
    server.join(edit worker)
    worker = successor
  }

  expect worker.fork() fails ForkLimit {}
  expect server.encode().size / 100 == 17
}

test "workers stay small if the server that they're joined into forks each successor" {
  var server = Stamp.seed()
  var worker = server.fork()
  for _ in 0..10_000 {
    worker.event()
    successor = server.fork(depth_limit: 2)
    server.join(edit worker)
    worker = successor
    expect server.encode().size <= 16 and worker.encode().size <= 16
  }
}

test "a copy that's replaced by its fork gets deeper each time, if it's joined into a third" {
  var home = Stamp.seed()
  var worker = home.fork()
  for _ in 1..20 {
    var leaving = worker
    worker = leaving.fork(depth_limit: 20)
    home.join(edit leaving)
  }

  expect worker.fork(depth_limit: 20) fails ForkLimit {}

  // Joining it and forking again gives it a large share back.
  home.join(edit worker)
  expect "{home.fork()}" == "((0, 1), 0)"
}

test "a copy that's replaced by its fork gets no deeper, if it's joined into that fork" {
  var home = Stamp.seed()
  var worker = home.fork()
  for _ in 0..100 {
    var leaving = worker
    worker = leaving.fork(depth_limit: 2)
    worker.join(edit leaving)
  }

  expect "{worker}" == "((0, 1), 0)"
}

const most_copies = 5

// `forks` numbers the forks that this copy was a side of, and that no join has undone, oldest
// first.
type Worker { stamp: Stamp, forks: List<Int> }

// A u8 picks one of the copies. A join is with any other that the advice allows.
type Step = fork(u8) | event(u8) | join(u8)

// The fork that a join of the two would undo, if README.md advises that join.
fn fork_between(a: Worker, b: Worker) -> Int? {
  if a.forks.last() == b.forks.last() { a.forks.last() } else { none }
}

fn check_run(steps: [Step]) {
  var workers: List<Worker> = [Worker { stamp: Stamp.seed(), forks: [] }]
  var most_at_once = 1
  for number, step in steps {
    :fork(pick) | :event(pick) | :join(pick) = step
    var worker = workers.swap_remove(Int(pick) % workers.size)
    match step {
      :fork(_) => if workers.size + 1 < most_copies {
        worker.forks.push(number)
        workers.push(Worker { stamp: worker.stamp.fork(), forks: [number] })
      }
      :event(_) => worker.stamp.event()
      :join(_) => if workers.find_where(other => fork_between(worker, other) is not none)
          is some(at) {
        var leaving = workers.swap_remove(at)
        undone = fork_between(worker, leaving)
        worker.stamp.join(edit leaving.stamp)
        worker.forks = (worker.forks + leaving.forks).filter(fork => fork != undone)
      }
    }

    workers.push(worker)
    most_at_once = max(most_at_once, workers.size)
    for other in workers {
      expect Stamp.decode(other.stamp.encode(), depth_limit: most_at_once - 1) succeeds
    }
  }
}

test "a stamp has fewer levels than there have been copies at once" (steps: List<Step>) {
  check_run(steps)
}

test "in a long run, a stamp has fewer levels than there have been copies at once" (seed: u64) {
  var rng = random.new(seed)
  check_run(List.filled_by(500, _ => {
    pick = u8(rng.below(256))
    [Step.fork(pick), :event(pick), :join(pick)][rng.below(3)]
  }))
}
