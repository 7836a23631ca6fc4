// Proves that bytes read back, and that a report's are never taken for another kind.

part of proved

// With the highest limit, every value reads back, whether or not it came from a World.
pub proof fn version_reads_back(version: Version) {
  claim Version.decode(version.encode(), max_levels) == version
}

pub proof fn stamp_reads_back(stamp: Stamp) {
  claim identical(Stamp.decode(stamp.encode(), max_levels), stamp)
}

pub proof fn report_reads_back(report: Report) {
  claim Report.decode(report.encode(), max_levels) == report
}

pub proof fn report_takes_one_byte_more(stamp: Stamp) {
  claim stamp.report().encode().size == stamp.encode().size + 1
}

// Sending a report can't make a second owner, whatever limit its bytes are read with.
pub proof fn report_is_read_as_nothing_else(report: Report, depth_limit: Size) {
  claim not (Stamp.decode(report.encode(), depth_limit) returns _)
  claim not (Version.decode(report.encode(), depth_limit) returns _)
}

pub proof fn nothing_else_is_read_as_a_report(stamp: Stamp, version: Version, depth_limit: Size) {
  claim not (Report.decode(stamp.encode(), depth_limit) returns _)
  claim not (Report.decode(version.encode(), depth_limit) returns _)

  // Their own readers accept these bytes, so they can't start with the tag.
  stamp_reads_back(stamp)
  version_reads_back(version)
}
