// Writing off lost copies: reports, and reclaiming what nobody reported.

import itc { ImpossibleHistory, Overlap, Report, Stamp, Version }

// The phone has seen the tablet's two events, and the laptop only its own.
fn laptop_phone_and_tablet() -> (Stamp, Stamp, Stamp) {
  var laptop = Stamp.seed()
  var phone = laptop.fork()
  var tablet = phone.fork()
  laptop.event()
  tablet.event()
  tablet.event()
  phone.observe(tablet.version)
  (laptop, phone, tablet)
}

test "a report says what its stamp owned and had seen, even after the stamp moves on" {
  var (_, phone, _) = laptop_phone_and_tablet()
  report = phone.report()
  expect "{phone}" == "((0, (1, 0)), (0, 0, (0, 0, 2)))"
  expect report.version == phone.version and report == phone.report()

  phone.event()
  _ = phone.fork()
  expect "{report}" == "report ((0, (1, 0)), (0, 0, (0, 0, 2)))"
  expect "{Stamp.parse("(0, 0)").report()}" == "report (0, 0)"
}

test "a report reads back, and no reader takes it for another kind, or another kind for it" {
  (_, phone, _) = laptop_phone_and_tablet()
  for stamp in [Stamp.seed(), Stamp.parse("(0, 0)"), phone] {
    bytes = stamp.report().encode()
    expect Report.decode(bytes) == stamp.report()
    expect bytes.size == stamp.encode().size + 1
    expect Stamp.decode(bytes) fails :malformed
    expect Version.decode(bytes) fails :malformed
    expect Report.decode(stamp.encode()) fails :malformed
    expect Report.decode(stamp.version.encode()) fails :malformed
  }
}

test "a stamp reclaims what nobody reported, and can then simplify" {
  var (laptop, phone, _) = laptop_phone_and_tablet()
  reports = [phone.report()]
  for gains in [true, false] {
    expect laptop.reclaim(reports) == gains
    expect "{laptop}" == "((1, (0, 1)), (0, 1, (0, 0, 2)))"
    expect laptop.compare(phone) == :after
  }

  laptop.join(edit phone)
  laptop.event()
  expect "{laptop}" == "(1, 2)"
}

test "a stamp that gains no ownership still takes in the reports' history" {
  var stamp = Stamp.parse("(0, 3)")
  expect not stamp.reclaim([Report.parse("report (1, 5)")])
  expect "{stamp}" == "(0, 5)"
}

test "a seed gains nothing from a roll call with no reports" {
  var seed = Stamp.seed()
  expect not seed.reclaim([])
  expect "{seed}" == "(1, 0)"
}

test "a copy may report twice, and the reclaimer may report too, in any order" {
  var (laptop, phone, _) = laptop_phone_and_tablet()
  first = phone.report()
  phone.event()
  reports = [first, phone.report(), laptop.report()]
  expect "{reports[1]}" == "report ((0, (1, 0)), (0, 0, 2))"

  order = each([0, 1, 2], [0, 2, 1], [1, 0, 2], [1, 2, 0], [2, 0, 1], [2, 1, 0])
  expect laptop.reclaim(order.map(i => reports[i]))
  expect "{laptop}" == "((1, (0, 1)), (1, 0, 1))"
}

test "a report from before a fork, or from another seed, is refused" {
  var (laptop, phone, _) = laptop_phone_and_tablet()
  var seed = Stamp.seed()
  outdated = seed.fork().report()
  expect "{outdated}" == "report ((0, 1), 0)"

  expect laptop.reclaim([phone.report(), outdated]) fails Overlap {}
  expect laptop.reclaim([Stamp.seed().report()]) fails Overlap {}
  expect "{laptop}" == "((1, 0), (0, 1, 0))"
}

test "a copy that was only silent can't come back, but what was heard of it is still true" {
  var (laptop, phone, tablet) = laptop_phone_and_tablet()
  heard = tablet.version
  tablet.event()
  expect "{heard} {tablet.version}" == "(0, 0, (0, 0, 2)) (0, 0, (0, 0, 3))"

  expect laptop.reclaim([phone.report()])
  expect laptop.observe(tablet.version) fails ImpossibleHistory {}
  expect laptop.join(edit tablet) fails Overlap {}
  laptop.observe(heard)
  expect "{laptop}" == "((1, (0, 1)), (0, 1, (0, 0, 2)))"
}

test "a report may be ahead in another report's part, but not in the reclaimer's" {
  var stamp = Stamp.parse("((1, 0), 0)")
  ahead = Report.parse("report ((0, 1), (0, 2, 0))")
  third = Report.parse("report ((0, (1, 0)), 0)")
  fourth = Report.parse("report ((0, (0, 1)), (0, 0, (0, 1, 0)))")

  expect stamp.reclaim([ahead]) fails ImpossibleHistory {}
  expect "{stamp}" == "((1, 0), 0)"
  for reports in [[ahead, third], [third, ahead]] {
    expect stamp.reclaim(reports) fails Overlap {}
    expect "{stamp}" == "((1, 0), 0)"
  }

  expect not stamp.reclaim(each([third, fourth], [fourth, third]))
  expect "{stamp}" == "((1, 0), (0, 0, (0, 1, 0)))"
}

test "when every stamp is lost, one that owns nothing carries on from a stored version" {
  stored = Version.parse("(0, 1, (0, 0, 4))")
  var stamp = Stamp.parse("(0, 0)")
  stamp.observe(stored)
  expect stamp.reclaim([])
  expect "{stamp}" == "(1, (0, 1, (0, 0, 4)))"

  stamp.event()
  expect "{stamp}" == "(1, 4)"
}

// The laptop, the phone, and the bytes of a fork of the phone that's on its way.
fn laptop_phone_and_message() -> (Stamp, Stamp, List<u8>) {
  var laptop = Stamp.seed()
  var phone = laptop.fork()
  message = phone.fork().encode()
  expect "{laptop} {phone} {Stamp.decode(message)}"
    == "((1, 0), 0) ((0, (1, 0)), 0) ((0, (0, 1)), 0)"
  (laptop, phone, message)
}

// The phone and a new fork of the laptop each record an event, and are then compared.
fn order_of_new_events(edit phone: Stamp, edit laptop: Stamp) -> itc.Order {
  var fork = laptop.fork()
  phone.event()
  fork.event()
  phone.compare(fork)
}

test "a stamp that's on its way keeps its part if it's read and reports" {
  var (laptop, phone, message) = laptop_phone_and_message()
  var arrived = Stamp.decode(message)
  expect not laptop.reclaim([phone.report(), arrived.report()])
  phone.join(edit arrived)
  expect order_of_new_events(edit phone, edit laptop) == :concurrent
}

test "a stamp that's on its way and doesn't report is written off" {
  var (laptop, phone, _) = laptop_phone_and_message()
  expect laptop.reclaim([phone.report()])
  expect "{laptop}" == "((1, (0, 1)), 0)"
  expect order_of_new_events(edit phone, edit laptop) == :concurrent
}

test "a copy that has logged a report makes a new one for a roll call" {
  var (laptop, phone, message) = laptop_phone_and_message()
  expect "{phone.report()}" == "report ((0, (1, 0)), 0)"
  var arrived = Stamp.decode(message)
  phone.join(edit arrived)

  expect "{phone.report()}" == "report ((0, 1), 0)"
  expect not laptop.reclaim([phone.report()])
  expect order_of_new_events(edit phone, edit laptop) == :concurrent
}

test "two stamps from one save pass for one copy that reported twice" {
  var laptop = Stamp.seed()
  saved = laptop.fork().encode()
  var phone = Stamp.decode(saved), twin = Stamp.decode(saved)
  phone.event()
  twin.event()
  expect not laptop.reclaim([phone.report(), twin.report()])
  expect phone.compare(twin) == :equal
}

test "small reports raise the low counts of a larger tree, in any order" {
  var stamp = Stamp.parse("(0, (0, (0, 0, 1000000), (0, 0, 1000000)))")
  var waiting: List<Int> = [1, 2, 3, 4], reports = List<Report>()
  while not waiting.is_empty() {
    reports.push(Report.parse("report (0, {waiting.remove(each(0..waiting.size))})"))
  }

  expect stamp.reclaim(reports)
  expect "{stamp}" == "(1, (4, (0, 0, 999996), (0, 0, 999996)))"
}
