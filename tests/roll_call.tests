// Writing off lost copies: reports, and reclaiming what nobody reported.

import itc { Report, Stamp, Version }

// The phone has seen the tablet's two events, and the laptop only its own.
fn laptop_phone_and_tablet() -> (Stamp, Stamp, Stamp) {
  var laptop = Stamp.seed()
  var phone = laptop.fork()
  var tablet = phone.fork()
  laptop.event()
  tablet.event()
  tablet.event()
  phone.observe(tablet.version)
  (laptop, phone, tablet)
}

fn owner_of_nothing() -> Stamp {
  var seed = Stamp.seed()
  var stamp = seed.fork()
  seed.join(edit stamp)
  stamp
}

test "a report says what its stamp owned and had seen, even after the stamp moves on" {
  var (_, phone, _) = laptop_phone_and_tablet()
  report = phone.report()
  expect "{phone}" == "((0, (1, 0)), (0, 0, (0, 0, 2)))"
  expect report.version == phone.version and report == phone.report()

  phone.event()
  _ = phone.fork()
  expect "{report}" == "report ((0, (1, 0)), (0, 0, (0, 0, 2)))"
  expect "{owner_of_nothing().report()}" == "report (0, 0)"
}

test "a report reads back, and no reader takes it for another kind, or another kind for it" {
  (_, phone, _) = laptop_phone_and_tablet()
  for stamp in [Stamp.seed(), owner_of_nothing(), phone] {
    bytes = stamp.report().encode()
    expect Report.decode(bytes) == stamp.report()
    expect bytes.size == stamp.encode().size + 1
    expect Stamp.decode(bytes) fails :malformed
    expect Version.decode(bytes) fails :malformed
    expect Report.decode(stamp.encode()) fails :malformed
    expect Report.decode(stamp.version.encode()) fails :malformed
  }
}
