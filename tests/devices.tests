// Devices that do as README.md says, while stamps are on their way between them. No part may ever
// have two owners, counting every stamp that could still be read.

import itc { Overlap, Report, Stamp, Version }
import random

const device_count = 4

type Place = Int where 0 <= it < device_count
type Form = bytes | text

// `seen` is the true history, which is the set of events that led to the stamp or the version.
data Written { form: Form, contents: List<u8>, seen: Set<Int> }
data Snapshot { version: Version, seen: Set<Int> }
data Answer { report: Report, seen: Set<Int> }

// A device with no copy has a stamp that owns nothing.
type Device { stamp: Stamp, seen: Set<Int> = Set() }

// `published` has every version that was sent out, and each may arrive late.
type World {
  devices: List<Device>,
  on_the_way: List<Written> = [],
  published: List<Snapshot> = [],
  events: Int = 0,
}

// A u8 picks a version or a stamp that's on its way. In a roll call, its bits pick who's silent.
type Action =
  | event
  | publish
  | observe(u8)
  | send_fork(Form)
  | leave(Form)
  | receive(u8)
  | roll_call(u8)

data Step { place: Place, action: Action }

fn written(stamp: Stamp, seen: Set<Int>, form: Form) -> Written {
  Written {
    form,
    contents: if form is :bytes { stamp.encode() } else { concat(["{stamp}"]) },
    seen,
  }
}

fn Written.read(self) -> Stamp {
  if @form is :bytes { Stamp.decode(@contents) } else { Stamp.parse(@contents.utf8_lossy()) }
}

fn Device.empty() -> Device { Device { stamp: Stamp.parse("(0, 0)") } }

fn Device.snapshot(self) -> Snapshot { Snapshot { version: @stamp.version, seen: @seen } }

fn Device.observe(edit self, snapshot: Snapshot) {
  @stamp.observe(snapshot.version)
  @seen.add_all(snapshot.seen)
}

fn Device.answer(self) -> Answer { Answer { report: @stamp.report(), seen: @seen } }

fn World.new() -> World {
  var devices = List.filled_by(device_count, _ => Device.empty())
  devices[0].stamp = Stamp.seed()
  World { devices }
}

fn World.apply(edit self, place: Place, action: Action) {
  edit device = @devices[place]
  match action {
    :event => if device.stamp.owns_any() {
      device.stamp.event()
      device.seen.add(@events)
      @events += 1
    }
    :publish => @published.push(device.snapshot())
    :observe(pick) => if not @published.is_empty() {
      device.observe(@published[Int(pick) % @published.size])
    }
    :send_fork(form) => @on_the_way.push(written(device.stamp.fork(), device.seen, form))
    :leave(form) => {
      @on_the_way.push(written(device.stamp, device.seen, form))
      device = Device.empty()
    }
    :receive(pick) => if not @on_the_way.is_empty() {
      message = @on_the_way.remove(Int(pick) % @on_the_way.size)
      var arrived = message.read()
      device.stamp.join(edit arrived)
      device.seen.add_all(message.seen)
    }
    :roll_call(silent) => @roll_call(place, silent)
  }
}

fn is_picked(bits: u8, at: Int) -> Bool { (Int(bits) >> (at % 8)) % 2 == 1 }

fn World.roll_call(edit self, reclaimer: Place, silent: u8) {
  var answers = List<Answer>()
  for place, edit device in @devices {
    if place == reclaimer { continue }
    if is_picked(silent, place) { device = Device.empty() } else { answers.push(device.answer()) }
  }

  // A stamp that's on its way reports and travels on, or is never read.
  for at, message in replace(edit @on_the_way, []) {
    if is_picked(silent, device_count + at) { continue }
    stamp = message.read()
    answers.push(Answer { report: stamp.report(), seen: message.seen })
    @on_the_way.push(written(stamp, message.seen, message.form))
  }

  edit device = @devices[reclaimer]
  for snapshot in @published { device.observe(snapshot) }
  _ = device.stamp.reclaim(answers.map(answer => answer.report))
  for answer in answers { device.seen.add_all(answer.seen) }
}

// Duplicates of all the stamps that are in use or could be read.
fn World.owners(self) -> List<Written> {
  @devices.map(device => written(device.stamp, device.seen, :bytes)) + @on_the_way
}

fn World.check(self) {
  var all = Stamp.parse("(0, 0)")
  for owner in @owners() {
    var stamp = owner.read()
    expect all.join(edit stamp) succeeds
  }

  snapshots = @devices.map(device => device.snapshot()) + @published
  for device in @devices {
    for other in snapshots {
      order = device.stamp.version.compare(other.version)
      expect (order is :equal | :after) == device.seen.has_all(other.seen)
      expect (order is :equal | :before) == other.seen.has_all(device.seen)
    }
  }
}

fn check_run(steps: [Step]) {
  var world = World.new()
  for step in steps {
    world.apply(step.place, step.action)
    world.check()
  }

  // A roll call gets back whatever was lost.
  world.roll_call(0, 0)
  var all = Stamp.parse("(0, 0)")
  for owner in world.owners() {
    var stamp = owner.read()
    all.join(edit stamp)
  }

  expect all.owns_all()
}

test "no part ever has two owners" (steps: List<Step>) { check_run(steps) }

test "nor does it in a long run" (seed: u64) {
  var rng = random.new(seed)
  check_run(List.filled_by(100, _ => {
    (pick, form) = (u8(rng.below(256)), Form.all[rng.below(2)])
    action = match rng.below(15) {
      0..=3 => Action.event
      4 => :publish
      5..=6 => :observe(pick)
      7..=9 => :send_fork(form)
      10 => :leave(form)
      11..=13 => :receive(pick)
      else => :roll_call(pick & u8(rng.below(256)))
    }

    Step { place: rng.below(device_count), action }
  }))
}
