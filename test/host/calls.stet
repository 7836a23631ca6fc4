// Exports the package's calls, as a user's library would, for test/small_thread.py.

import itc {
  DecodeError, EventError, ForkLimit, ImpossibleHistory, Overlap, ParseError, Report, Stamp,
  Version,
}

export const default_depth_limit = itc.default_depth_limit

export fn parse_version(text: Str, limit: Size) -> Version fails ParseError {
  Version.parse(text, limit)
}

export fn parse_stamp(text: Str, limit: Size) -> Stamp fails ParseError { Stamp.parse(text, limit) }

export fn parse_report(text: Str, limit: Size) -> Report fails ParseError {
  Report.parse(text, limit)
}

export fn decode_version(bytes: [u8], limit: Size) -> Version fails DecodeError {
  Version.decode(bytes, limit)
}

export fn decode_stamp(bytes: [u8], limit: Size) -> Stamp fails DecodeError {
  Stamp.decode(bytes, limit)
}

export fn decode_report(bytes: [u8], limit: Size) -> Report fails DecodeError {
  Report.decode(bytes, limit)
}

export fn print_version(version: Version) -> Text { "{version}" }
export fn print_stamp(stamp: Stamp) -> Text { "{stamp}" }
export fn print_report(report: Report) -> Text { "{report}" }

export fn encode_version(version: Version) -> List<u8> { version.encode() }
export fn encode_stamp(stamp: Stamp) -> List<u8> { stamp.encode() }
export fn encode_report(report: Report) -> List<u8> { report.encode() }

export fn are_same_versions(a: Version, b: Version) -> Bool { a == b }
export fn are_same_reports(a: Report, b: Report) -> Bool { a == b }
export fn compare(a: Version, b: Version) -> Text { "{a.compare(b)}" }
export fn merged(a: Version, b: Version) -> Version { a.merged(b) }

export fn version_of(stamp: Stamp) -> Version { stamp.version }
export fn report_of(stamp: Stamp) -> Report { stamp.report() }
export fn owns_all(stamp: Stamp) -> Bool { stamp.owns_all() }

export fn fork(edit stamp: Stamp, limit: Size) -> Stamp fails ForkLimit { stamp.fork(limit) }

export fn fork_many(edit stamp: Stamp, count: Size, limit: Size) -> List<Stamp> fails ForkLimit {
  stamp.fork_many(count, limit)
}

export fn event(edit stamp: Stamp) fails EventError { stamp.event() }

export fn observe(edit stamp: Stamp, version: Version) fails ImpossibleHistory {
  stamp.observe(version)
}

export fn join(edit stamp: Stamp, edit other: Stamp) fails Overlap | ImpossibleHistory {
  stamp.join(edit other)
}

export fn reclaim(edit stamp: Stamp, reports: [Report]) -> Bool fails Overlap | ImpossibleHistory {
  stamp.reclaim(reports)
}
