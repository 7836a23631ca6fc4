// Proves that calls with no `depth_limit` passed stay within the depth that small stacks allow.

part of proved

// How deep a tree fits on the stacks that test/small_stack.sh and test/small_thread.py try. It
// isn't taken from the code, so that raising any call's default breaks a claim.
const safe_levels = 1_000

// The readers return nothing deeper than that, and read back everything else.
pub proof fn default_version_reader_is_safe(bytes: [u8], version: Version) {
  claim if Version.decode(bytes) returns decoded { decoded.depth() <= safe_levels }
  claim if version.depth() <= safe_levels { Version.decode(version.encode()) == version }
}

pub proof fn default_stamp_reader_is_safe(bytes: [u8], stamp: Stamp) {
  claim if Stamp.decode(bytes) returns decoded { decoded.depth() <= safe_levels }
  claim if stamp.depth() <= safe_levels { identical(Stamp.decode(stamp.encode()), stamp) }
}

pub proof fn default_report_reader_is_safe(bytes: [u8], report: Report) {
  claim if Report.decode(bytes) returns decoded { decoded.depth() <= safe_levels }
  claim if report.depth() <= safe_levels { Report.decode(report.encode()) == report }
}

pub proof fn default_text_readers_are_safe(text: Str) {
  claim if Version.parse(text) returns version { version.depth() <= safe_levels }
  claim if Stamp.parse(text) returns stamp { stamp.depth() <= safe_levels }
  claim if Report.parse(text) returns report { report.depth() <= safe_levels }
}

pub proof fn default_text_reads_back(version: Version, stamp: Stamp, report: Report) {
  claim if version.depth() <= safe_levels { Version.parse("{version}") == version }
  claim if stamp.depth() <= safe_levels { identical(Stamp.parse("{stamp}"), stamp) }
  claim if report.depth() <= safe_levels { Report.parse("{report}") == report }

  if version.depth() <= safe_levels { version_text_reads_back(version, safe_levels) }
  if stamp.depth() <= safe_levels { stamp_text_reads_back(stamp, safe_levels) }
  if report.depth() <= safe_levels { report_text_reads_back(report, safe_levels) }
}

// Only a fork makes anything deeper than what it was given, and it stops at the same depth.
pub fn default_fork_is_safe(edit stamp: Stamp) -> Stamp {
  proved require stamp.depth() <= safe_levels

  claim if succeeds { max(stamp.depth(), result.depth()) <= safe_levels }

  stamp.fork()
}

pub fn default_fork_many_is_safe(edit stamp: Stamp, count: Size) -> List<Stamp> {
  proved require stamp.depth() <= safe_levels

  claim if succeeds {
    stamp.depth() <= safe_levels and every fork in result { fork.depth() <= safe_levels }
  }

  stamp.fork_many(count)
}
