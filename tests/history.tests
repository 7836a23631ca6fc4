// Checks comparisons against the true history, which is the set of events that each copy has seen.

import itc { Order, Report, Stamp, Version }
import random

data Snapshot { version: Version, seen: Set<Int> }
data Answer { report: Report, seen: Set<Int> }

// `recorded` has a copy's own events, and those of the copies that were joined into it. `answers`
// has the reports that it has given since its ownership last changed.
type Replica {
  stamp: Stamp,
  seen: Set<Int>,
  recorded: Set<Int> = Set(),
  answers: List<Answer> = [],
}

// `past` has every version that any copy has held, and each is a message that may arrive late.
type World {
  replicas: List<Replica>,
  past: List<Snapshot> = [],
  events: Int = 0,
  lost_events: Set<Int> = Set(),
  has_lost_share: Bool = false,
}

type Few = Int where 0 <= it <= 5

// Each u8 picks one of the copies, or one of the past versions. `receive` observes a version that
// was sent as bytes, and `restart` saves a stamp and carries on with the one that's read back.
type Step =
  | fork(u8)
  | fork_many(u8, Few)
  | event(u8)
  | join(u8, u8)
  | observe(u8, u8)
  | receive(u8, u8)
  | restart(u8)
  | lose(u8, u8)
  | report(u8)
  | reclaim(u8)

fn Step.pick(self) -> u8 {
  match self {
    :fork(pick) | :event(pick) | :restart(pick) => pick
    :lose(pick, _) | :report(pick) | :reclaim(pick) => pick
    :fork_many(pick, _) | :join(pick, _) | :observe(pick, _) | :receive(pick, _) => pick
  }
}

fn true_order(a: Set<Int>, b: Set<Int>) -> Order {
  if a == b { return :equal }
  if b.has_all(a) { :before } else if a.has_all(b) { :after } else { :concurrent }
}

fn World.new() -> World {
  World {
    replicas: [Replica { stamp: Stamp.seed(), seen: Set() }],
    past: [Snapshot { version: Version.empty(), seen: Set() }],
  }
}

fn Replica.answer(edit self) {
  @answers.push(Answer { report: Report.decode(@stamp.report().encode()), seen: @seen })
}

// Ends a roll call that's only just sound: a copy's earlier reports stand, however old they are,
// unless it has since heard of a lost copy's event.
fn World.reclaim(edit self, edit reclaimer: Replica) {
  var answers = copy reclaimer.answers
  for edit other in @replicas {
    needed = other.seen.intersection(@lost_events)
    if not other.answers.any(answer => answer.seen.has_all(needed)) { other.answer() }
    answers.extend(other.answers)
  }

  expect reclaimer.stamp.reclaim(answers.map(answer => answer.report)) == @has_lost_share
  @has_lost_share = false
  for answer in answers { reclaimer.seen.add_all(answer.seen) }
  written_off = @lost_events.difference(reclaimer.seen)
  @past.retain(snapshot => not snapshot.seen.has_any(written_off))
}

// Returns the copy that the step changed.
fn World.apply(edit self, step: Step) -> Replica {
  var replica = @replicas.swap_remove(Int(step.pick()) % @replicas.size)
  match step {
    :fork(_) => @replicas.push(Replica { stamp: replica.stamp.fork(), seen: replica.seen })
    :fork_many(_, count) => {
      forks = replica.stamp.fork_many(count)
      for stamp in take forks { @replicas.push(Replica { stamp, seen: replica.seen }) }
    }
    :event(_) => {
      replica.stamp.event()
      replica.seen.add(@events)
      replica.recorded.add(@events)
      @events += 1
    }
    :join(_, other) => if not @replicas.is_empty() {
      var leaving = @replicas.swap_remove(Int(other) % @replicas.size)
      replica.stamp.join(edit leaving.stamp)
      replica.seen.add_all(leaving.seen)
      replica.recorded.add_all(leaving.recorded)
    }
    :observe(_, age) | :receive(_, age) => {
      message = @past[@past.size - 1 - Int(age) % @past.size]
      sent = message.version
      replica.stamp.observe(
        if step is :receive(_, _) { Version.decode(sent.encode()) } else { sent }
      )
      replica.seen.add_all(message.seen)
    }
    :restart(_) => replica.stamp = Stamp.decode(replica.stamp.encode())
    :lose(_, other) => if not @replicas.is_empty() {
      @lost_events.add_all(@replicas.swap_remove(Int(other) % @replicas.size).recorded)
      @has_lost_share = true
    }
    :report(_) => replica.answer()
    :reclaim(_) => @reclaim(edit replica)
  }

  if step is :fork(_) | :fork_many(_, _) | :join(_, _) | :reclaim(_) { replica.answers.clear() }
  replica
}

fn check_run(steps: [Step]) {
  var world = World.new()
  for step in steps {
    replica = world.apply(step)
    now = Snapshot { version: replica.stamp.version, seen: replica.seen }
    for then in world.past {
      expect now.version.compare(then.version) == true_order(now.seen, then.seen)
    }

    for other in world.replicas {
      expect other.stamp.compare(replica.stamp) == true_order(other.seen, replica.seen)
    }

    world.past.push(now)
    world.replicas.push(replica)
  }

  var last = world.replicas.swap_remove(0)
  for edit other in world.replicas { last.stamp.join(edit other.stamp) }
  expect last.stamp.owns_all() == not world.has_lost_share
}

test "comparisons agree with the true history" (steps: List<Step>) { check_run(steps) }

test "comparisons are true in a long run with many copies" (seed: u64) {
  var rng = random.new(seed)
  check_run(List.filled_by(200, _ => {
    (a, b) = (u8(rng.below(256)), u8(rng.below(32)))
    match rng.below(10) {
      0..=1 => Step.fork(a)
      2 => :join(a, b)
      3..=6 => :event(a)
      else => :observe(a, b)
    }
  }))
}

test "comparisons are true when stamps are saved and restored, and versions are sent" (seed: u64) {
  var rng = random.new(seed)
  check_run(List.filled_by(200, _ => {
    (a, b) = (u8(rng.below(256)), u8(rng.below(32)))
    match rng.below(12) {
      0 => Step.fork_many(a, rng.below(6))
      1..=2 => :join(a, b)
      3..=6 => :event(a)
      7..=8 => :receive(a, b)
      else => :restart(a)
    }
  }))
}

test "comparisons are true when copies are lost, and written off by roll calls" (seed: u64) {
  var rng = random.new(seed)
  check_run(List.filled_by(200, _ => {
    (a, b) = (u8(rng.below(256)), u8(rng.below(32)))
    match rng.below(16) {
      0..=2 => Step.fork(a)
      3 => :join(a, b)
      4..=8 => :event(a)
      9..=11 => :observe(a, b)
      12 => :lose(a, b)
      13..=14 => :report(a)
      else => :reclaim(a)
    }
  }))
}
