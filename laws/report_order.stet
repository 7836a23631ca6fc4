// Proves that reclaiming depends only on which reports it's given.

part of proved

// The order of the reports makes no difference, and nor does how often each is in the list.
pub fn order_of_reports_is_ignored(
  edit a: Stamp,
  edit b: Stamp,
  a_reports: [Report],
  b_reports: [Report],
) -> Bool {
  proved require identical(a, b)
  proved require every report in a_reports { b_reports.has(report) }
  proved require every report in b_reports { a_reports.has(report) }

  claim result and a.version.compare(b.version) is :equal
  claim every point: Point { a.owns(point) == b.owns(point) }

  outcome_of_reclaim(edit a, a_reports) == outcome_of_reclaim(edit b, b_reports)
}

type Outcome = gained(Bool) | overlap | impossible_history

fn outcome_of_reclaim(edit stamp: Stamp, reports: [Report]) -> Outcome {
  Outcome.gained(stamp.reclaim(reports)) catch error {
    match error {
      itc.Overlap(_) => :overlap
      itc.ImpossibleHistory(_) => :impossible_history
    }
  }
}
