// Proves that what's printed reads back, and that no text is taken for two kinds.

part of proved

// What's printed reads back with any limit that it fits, as everything does `max_levels`.
pub proof fn version_text_reads_back(version: Version, depth_limit: Size) {
  require version.depth() <= depth_limit or depth_limit >= max_levels

  claim Version.parse("{version}", depth_limit) == version
}

pub proof fn stamp_text_reads_back(stamp: Stamp, depth_limit: Size) {
  require stamp.depth() <= depth_limit or depth_limit >= max_levels

  claim identical(Stamp.parse("{stamp}", depth_limit), stamp)
}

pub proof fn report_text_reads_back(report: Report, depth_limit: Size) {
  require report.depth() <= depth_limit or depth_limit >= max_levels

  claim Report.parse("{report}", depth_limit) == report
}

// This is about any text, printed or typed, and each reader may have its own limit.
pub proof fn no_text_is_two_kinds(text: Str, a_limit: Size, b_limit: Size) {
  claim not (Stamp.parse(text, a_limit) returns _ and Version.parse(text, b_limit) returns _)
  claim not (Report.parse(text, a_limit) returns _ and Version.parse(text, b_limit) returns _)
  claim not (Report.parse(text, a_limit) returns _ and Stamp.parse(text, b_limit) returns _)
}

pub proof fn logging_a_report_makes_no_owner(report: Report, depth_limit: Size) {
  claim not (Stamp.parse("{report}", depth_limit) returns _)
}
