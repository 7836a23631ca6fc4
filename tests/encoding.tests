import itc { Report, Stamp, Version, max_levels }
import ./helpers/bits { packed }

// 2^63 - 1 is the fourth of the numbers that have 63 bits.
fn largest_count() -> Text { "1 {"1".repeat(61)} 0 {"0".repeat(61)}11" }

test "a stamp, a version and a report have the bits that are worked out by hand" {
  var stamp = Stamp.seed()
  expect stamp.encode() == packed("001 1 0 00")

  for _ in 0..4 { stamp.event() }
  expect stamp.version.encode() == packed("1 10 000")

  _ = stamp.fork()
  stamp.event()
  expect "{stamp}" == "((1, 0), (4, 1, 0))"
  expect stamp.encode() == packed("10 001  0 11 01  1 10 000  1 0 01")
  expect stamp.report().encode() == packed("00101110  10 001  0 11 01  1 10 000  1 0 01")
}

test "the first and last numbers of each width are read and written" {
  width = each(2..63)
  (first, ones) = ((1 << width) - 4, "1".repeat(width - 2))
  (digit, count) = each(("0", first), ("1", first + ((1 << width) - 1)))
  bytes = packed("1 {ones} 0 {digit.repeat(width)}")
  expect "{Version.decode(bytes)}" == "{count}"
  expect Version.decode(bytes).encode() == bytes
}

test "the largest count is read and written, and a larger one is refused" {
  bytes = packed(largest_count())
  expect "{Version.decode(bytes)}" == "{Int.max_value()}"
  expect Version.decode(bytes).encode() == bytes

  expect Version.decode(packed("1 {"1".repeat(61)} 0 {"0".repeat(60)}100")) fails :count_too_large
  expect Version.decode(packed("1 {"1".repeat(61)} 0 {"1".repeat(63)}")) fails :count_too_large
  expect Version.decode(packed("1".repeat(200))) fails :count_too_large

  // Each number fits here, but their sum doesn't.
  expect Version.decode(packed("0 11 00 {largest_count()} 1 0 01")) fails :count_too_large
}

test "a stamp that's cut short anywhere is refused" {
  bytes = packed("11 01 001 001  0 11 1  1 10 011  0 01 1 0 10  1 110 0101")
  expect "{Stamp.decode(bytes)}" == "(((0, 1), 1), (7, (0, 2, 0), 17))"
  for size in 0..bytes.size { expect Stamp.decode(bytes[..size]) fails :truncated }
}

test "bytes with anything but padding after the last tree are refused" {
  expect Stamp.decode(packed("001 1000 1")) fails :trailing_data
  expect Stamp.decode(packed("001 1000 0 00000000")) fails :trailing_data
  expect Version.decode(packed("1000 0100")) fails :trailing_data
  expect Version.decode(packed("1 110 0000 00000000")) fails :trailing_data
}

test "a tree in a count's place is refused" {
  expect Version.decode(packed("0 11 00  0 00 1001  1001")) fails :malformed
}

test "bytes that are refused as a version get a message that says why" {
  (bytes, message): (List<u8>, Str) = each(
    ([], "the bytes end in the middle of a tree"),
    ([0x80, 0x00], "there's more data after the last tree"),
    ([0x2e, 0x30], "the bytes hold another kind of value, or a tree where a count should be"),
    (List.filled(25, 0xff), "a count is over 9223372036854775807"),
  )
  expect ("{Version.decode(bytes)}" catch error { "{error}" }) == message
}

test "a stamp that wasn't in its simplest form is simplified" {
  expect "{Stamp.decode(packed("11 001 001  0 10 1010 1010"))}" == "(1, 2)"
  expect "{Stamp.decode(packed("01 000  0 10 1011 1001"))}" == "(0, (1, 2, 0))"
}

test "a tree is read up to the depth limit, and no further" {
  share = packed("10 01 10 001  1000")
  expect Stamp.decode(share, depth_limit: 3).encode() == share
  expect Stamp.decode(share, depth_limit: 2) fails :too_deep(2)

  version = packed("000 001 000 1001")
  expect Version.decode(version, depth_limit: 3).encode() == version
  expect Version.decode(version, depth_limit: 2) fails :too_deep(2)
}

test "with a limit of 0, a stamp is decoded only if it has no split" {
  expect "{Stamp.decode([0x30], depth_limit: 0)}" == "(1, 0)"
  expect Stamp.decode([0x8c, 0x00], depth_limit: 0) fails :too_deep(0)
}

test "the report of a seed that forked 1,001 times needs a limit passed" {
  var stamp = Stamp.seed()
  for _ in 0..1_001 { _ = stamp.fork(1_001) }
  bytes = stamp.report().encode()
  expect Report.decode(bytes) fails :too_deep(1_000)
  expect Report.decode(bytes, 1_001) == stamp.report()
}

test "endless nesting is refused whatever limit is passed" {
  limit = each(10_000, 10_001, 100_000_000, 1 << 56)
  expect Stamp.decode(List.filled(1_000_000, u8(0xff)), limit) fails :too_deep(10_000)
  expect Version.decode(List.filled(1_000_000, u8(0)), limit) fails :too_deep(10_000)
}

test "any bytes are refused, or give a stamp that reads back the same" (bytes: List<u8>) {
  for size in 0..=bytes.size {
    stamp = Stamp.decode(bytes[..size]) catch _ { continue }
    expect "{Stamp.decode(stamp.encode())}" == "{stamp}"
    expect Version.decode(stamp.version.encode()) == stamp.version
  }
}

test "after its tag, a report is read or refused just as a stamp is" (bytes: List<u8>) {
  limit = each(2, max_levels)
  expect Report.decode([], limit) fails :truncated
  for size in 0..=bytes.size {
    tagged = packed("00101110") + bytes[..size]
    as_stamp = "report {Stamp.decode(bytes[..size], limit)}" catch error { "{error}" }
    as_report = "{Report.decode(tagged, limit)}" catch error { "{error}" }
    expect as_report == as_stamp
    expect Stamp.decode(tagged, limit) fails :malformed
    expect Version.decode(tagged, limit) fails :malformed
  }
}
