// Histories that can't be true: old saves, saves that are read twice, other seeds and damaged
// bytes.

import itc { ImpossibleHistory, Overlap, Stamp, Version }

fn left_half() -> Stamp {
  var stamp = Stamp.seed()
  _ = stamp.fork()
  stamp
}

// The phone has seen two events that the laptop's save is too old to have.
fn restored_laptop_and_phone() -> (Stamp, Stamp) {
  var laptop = Stamp.seed()
  var phone = laptop.fork()
  saved = laptop.encode()
  laptop.event()
  laptop.event()
  phone.observe(laptop.version)
  (Stamp.decode(saved), phone)
}

test "a copy that's restored from an old save can't observe or join one that knows better" {
  var (laptop, phone) = restored_laptop_and_phone()
  laptop.event()
  expect laptop.observe(phone.version) fails ImpossibleHistory {}
  expect laptop.join(edit phone) fails ImpossibleHistory {}
  expect phone.join(edit laptop) fails ImpossibleHistory {}
  expect "{laptop}" == "((1, 0), (0, 1, 0))"
  expect "{phone}" == "((0, 1), (0, 2, 0))"
}

test "a version with the largest count can't stop a stamp's events" {
  largest = Version.parse("9223372036854775807")
  var stamp = left_half()
  expect stamp.observe(largest) fails ImpossibleHistory {}
  stamp.event()
  expect "{stamp}" == "((1, 0), (0, 1, 0))"
}

test "a version may be level with a stamp in its own part, but not ahead in any of it" {
  level = Version.parse("(1, 0, 4)")
  ahead = Version.parse("(0, (0, 0, 2), 0)")
  var stamp = left_half()
  stamp.event()
  for version in [level, level, Version.empty()] {
    stamp.observe(version)
    expect "{stamp}" == "((1, 0), (1, 0, 4))"
  }

  expect stamp.observe(ahead) fails ImpossibleHistory {}
  expect "{stamp}" == "((1, 0), (1, 0, 4))"
}

test "a stamp that owns nothing may observe anything, and a new seed only the empty version" {
  seven = Version.parse("7")
  var watcher = Stamp.parse("(0, 0)")
  watcher.observe(seven)
  expect "{watcher}" == "(0, 7)"

  var seed = Stamp.seed()
  expect seed.observe(seven) fails ImpossibleHistory {}
  seed.observe(Version.empty())
  expect "{seed}" == "(1, 0)"
}

test "stamps that overlap fail with Overlap, even if one is ahead in the other's part" {
  var first = Stamp.seed(), second = Stamp.seed()
  second.event()
  expect first.join(edit second) fails Overlap {}
  expect second.join(edit first) fails Overlap {}
}

test "stamps that overlap aren't joined, and both carry on as they were" {
  var first = Stamp.seed(), second = Stamp.seed()
  var half = second.fork()
  half.event()
  expect first.join(edit half) fails Overlap {}
  expect first.owns_all() and first.version == Version.empty()

  second.join(edit half)
  expect second.owns_all() and second.version != Version.empty()
}

test "a stamp that's decoded twice can't be joined to itself" {
  var stamp = Stamp.seed()
  bytes = stamp.fork().encode()
  var first = Stamp.decode(bytes), second = Stamp.decode(bytes)
  stamp.join(edit first)
  expect stamp.join(edit second) fails Overlap {}
}
