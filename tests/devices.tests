// Devices that do as README.md says, while stamps are on their way between them, and that may stop
// at any point. No part may ever have two owners, counting every stamp that could still be read.

import itc { Overlap, Report, Stamp, Version }
import random

const device_count = 4

type Place = Int where 0 <= it < device_count
type Form = bytes | text

// `seen` is the true history, which is the set of events that led to the stamp or the version.
data Written { form: Form, contents: List<u8>, seen: Set<Int> }
data Snapshot { version: Version, seen: Set<Int> }
data Answer { report: Report, seen: Set<Int> }

// A device with no copy has a stamp that owns nothing.
type Device { stamp: Stamp, seen: Set<Int> = Set(), saved: Written? = none }

// `published` has every version that was sent out, and each may arrive late.
type World {
  devices: List<Device>,
  on_the_way: List<Written> = [],
  published: List<Snapshot> = [],
  events: Int = 0,
}

// A u8 picks a version or a stamp that's on its way. In a roll call, its bits pick who's silent.
// `join` has both stamps in one program, where `leave` and `receive` are a join across two.
type Action =
  | event
  | save
  | publish
  | observe(u8)
  | send_fork(Form)
  | join(Place)
  | leave(Form)
  | receive(u8)
  | roll_call(u8)

type Writes = Int where 0 <= it <= 2

// With `stops_after`, the program stops once it has made that many writes, or else at the end.
data Step { place: Place, action: Action, stops_after: Writes? }

// Every pair of owners is compared after each step, so hundreds of forks would take minutes.
type Steps = List<Step> where it.size <= 40

data Stopped {}
type Countdown { writes_left: Writes? }

// A write is whatever outlasts the program: saving, deleting, sending, or taking in a message.
fn Countdown.before_write(edit self) {
  left = @writes_left else return
  if left == 0 { fail Stopped {} }
  @writes_left = left - 1
}

fn written(stamp: Stamp, seen: Set<Int>, form: Form) -> Written {
  Written {
    form,
    contents: if form is :bytes { stamp.encode() } else { concat(["{stamp}"]) },
    seen,
  }
}

fn Written.read(self) -> Stamp {
  if @form is :bytes { Stamp.decode(@contents) } else { Stamp.parse(@contents.utf8_lossy()) }
}

fn Device.empty() -> Device { Device { stamp: Stamp.parse("(0, 0)") } }

fn Device.save(edit self, edit countdown: Countdown) {
  countdown.before_write()
  @saved = written(@stamp, @seen, :bytes)
}

fn Device.delete_save(edit self, edit countdown: Countdown) {
  countdown.before_write()
  @saved = none
}

fn Device.restart(edit self) {
  self = match @saved {
    some(saved) => Device { stamp: saved.read(), seen: saved.seen, saved }
    none => Device.empty()
  }
}

fn Device.snapshot(self) -> Snapshot { Snapshot { version: @stamp.version, seen: @seen } }

fn Device.observe(edit self, snapshot: Snapshot) {
  @stamp.observe(snapshot.version)
  @seen.add_all(snapshot.seen)
}

fn Device.answer(edit self) -> Answer {
  @saved = written(@stamp, @seen, :bytes)
  Answer { report: @stamp.report(), seen: @seen }
}

fn World.new() -> World {
  var devices = List.filled_by(device_count, _ => Device.empty())
  devices[0].stamp = Stamp.seed()
  World { devices }
}

fn World.take_step(edit self, step: Step) {
  var countdown = Countdown { writes_left: step.stops_after }
  @apply(step.place, step.action, edit countdown) catch Stopped(_) {}
  if step.stops_after is not none {
    @devices[step.place].restart()
    if step.action is :join(other) { @devices[other].restart() }
  }
}

fn World.apply(edit self, place: Place, action: Action, edit countdown: Countdown) {
  edit device = @devices[place]
  match action {
    :event => if device.stamp.owns_any() {
      device.stamp.event()
      device.seen.add(@events)
      @events += 1
    }
    :save => device.save(edit countdown)
    :publish => {
      device.save(edit countdown)
      countdown.before_write()
      @published.push(device.snapshot())
    }
    :observe(pick) => if not @published.is_empty() {
      device.observe(@published[Int(pick) % @published.size])
    }
    :send_fork(form) => {
      fork = device.stamp.fork()
      device.save(edit countdown)
      countdown.before_write()
      @on_the_way.push(written(fork, device.seen, form))
    }
    :join(other) => if other != place {
      @devices.edit_two(place, other, (edit staying, edit leaving) => {
        leaving.delete_save(edit countdown)
        staying.stamp.join(edit leaving.stamp)
        staying.seen.add_all(leaving.seen)
        staying.save(edit countdown)
      })
    }
    :leave(form) => {
      device.delete_save(edit countdown)
      countdown.before_write()
      @on_the_way.push(written(device.stamp, device.seen, form))
      device = Device.empty()
    }
    :receive(pick) => if not @on_the_way.is_empty() {
      countdown.before_write()
      message = @on_the_way.remove(Int(pick) % @on_the_way.size)
      var arrived = message.read()
      device.stamp.join(edit arrived)
      device.seen.add_all(message.seen)
      device.save(edit countdown)
    }
    :roll_call(silent) => {
      @roll_call(place, silent)
      @devices[place].save(edit countdown)
    }
  }
}

fn is_picked(bits: u8, at: Int) -> Bool { (Int(bits) >> (at % 8)) % 2 == 1 }

fn World.roll_call(edit self, reclaimer: Place, silent: u8) {
  var answers = List<Answer>()
  for place, edit device in @devices {
    if place == reclaimer { continue }
    if is_picked(silent, place) { device = Device.empty() } else { answers.push(device.answer()) }
  }

  // A stamp that's on its way reports and travels on, or is never read.
  for at, message in replace(edit @on_the_way, []) {
    if is_picked(silent, device_count + at) { continue }
    stamp = message.read()
    answers.push(Answer { report: stamp.report(), seen: message.seen })
    @on_the_way.push(written(stamp, message.seen, message.form))
  }

  edit device = @devices[reclaimer]
  for snapshot in @published { device.observe(snapshot) }
  _ = device.stamp.reclaim(answers.map(answer => answer.report))
  for answer in answers { device.seen.add_all(answer.seen) }
}

// Each device has the stamp that it's using, or its save if it stops.
fn World.owners(self) -> List<List<Written>> {
  var owners = List<List<Written>>()
  for device in @devices {
    running = written(device.stamp, device.seen, :bytes)
    owners.push([running, device.saved else running])
  }

  for message in @on_the_way { owners.push([message]) }
  owners
}

fn overlap(a: Written, b: Written) -> Bool {
  var first = a.read(), second = b.read()
  first.join(edit second) catch Overlap(_) { return true }
  false
}

fn World.check(self) {
  owners = @owners()
  for at, owner in owners {
    for other in owners[..at] { expect not owner.any(a => other.any(b => overlap(a, b))) }
  }

  snapshots = @devices.map(device => device.snapshot()) + @published
  for device in @devices {
    for other in snapshots {
      order = device.stamp.version.compare(other.version)
      expect (order is :equal | :after) == device.seen.has_all(other.seen)
      expect (order is :equal | :before) == other.seen.has_all(device.seen)
    }
  }
}

fn check_run(steps: [Step]) {
  var world = World.new()
  for step in steps {
    world.take_step(step)
    world.check()
  }

  // A roll call gets back whatever was lost.
  world.roll_call(0, 0)
  var all = Stamp.parse("(0, 0)")
  for owner in world.owners() {
    var stamp = owner[0].read()
    all.join(edit stamp)
  }

  expect all.owns_all()
}

test "no part ever has two owners, wherever the devices stop" (steps: Steps) { check_run(steps) }

test "no part has two owners in a long run of devices that may stop" (seed: u64) {
  var rng = random.new(seed)
  check_run(List.filled_by(100, _ => {
    (pick, form) = (u8(rng.below(256)), Form.all[rng.below(2)])
    action = match rng.below(16) {
      0..=3 => Action.event
      4 => :publish
      5..=6 => :observe(pick)
      7..=9 => :send_fork(form)
      10 => :leave(form)
      11..=12 => :receive(pick)
      13 => :join(rng.below(device_count))
      14 => :save
      else => :roll_call(pick & u8(rng.below(256)))
    }

    stops_after: Writes? = if rng.below(5) == 0 { rng.below(3) } else { none }
    Step { place: rng.below(device_count), action, stops_after }
  }))
}
