// Reports, and taking back the ownership of copies that were lost.

part of itc

// What a stamp owned and had seen at some moment. It only describes that ownership, so it's safe to
// copy and to send.
pub type Report { ownership: Ownership, pub readonly version: Version }

pub Report is Equal

pub fn Stamp.report(self) -> Report {
  claim every point: Point { result.owns(point) == @owns(point) }
  claim result.version == @version and result.depth() == @depth()

  Report { ownership: @ownership, version: @version }
}

// Takes in the reports' histories, and all that neither this stamp nor any report owns. Returns
// whether it gained any ownership. It fails if two reports, or a report and this stamp, overlap
// without owning the same part, or else if this stamp would refuse to observe a report's version.
//
// A copy that's only silent is written off too, so README.md's conditions for a sound roll call are
// up to the caller.
pub fn Stamp.reclaim(edit self, reports: [Report]) -> Bool fails Overlap | ImpossibleHistory {
  spec is_overlap = any a in reports {
    a.clashes_with((old self).report()) or any b in reports { a.clashes_with(b) }
  }

  spec is_impossible = any report in reports { (old self).rules_out(report.version) }

  claim (fails Overlap) == is_overlap
  claim (fails ImpossibleHistory) == (is_impossible and not is_overlap)
  claim if fails { identical(self, old self) }
  claim if succeeds { @version.is_merge_of(old @version, reports) }
  claim if succeeds {
    every point: Point {
      @owns(point) == ((old self).owns(point) or not is_reported(point, reports))
    }
  }

  claim if succeeds {
    result == any point: Point { @owns(point) and not (old self).owns(point) }
  }

  claim @depth() <= (old self).depth() or any report in reports { @depth() <= report.depth() }

  others = reported_besides(@ownership, reports) else fail Overlap {}
  accounted_for = @ownership.share.united(others) else fail Overlap {}
  heard = @version.merged(merge_of_versions(reports))
  if @refuses(heard) { fail ImpossibleHistory {} }

  // `others` doesn't overlap this stamp, as uniting them showed. So the rest of the interval is all
  // that the stamp owned, and all that nobody reported.
  @ownership = Ownership { share: others.complement() }
  @version = heard

  // The stamp has gained whatever neither it nor the reports accounted for.
  prove accounted_for is :whole or not accounted_for.owns(accounted_for.unowned_point())
  accounted_for is not :whole
}

// Unites the different shares that were reported, apart from `own`. It's none if they overlap.
fn reported_besides(own: Ownership, reports: [Report]) -> Share? {
  claim (result is none) == any a in reports {
    any b in reports {
      a.ownership != own and b.ownership != own and a.clashes_with(b)
    }
  }

  claim if result is some(all) {
    every point: Point {
      all.owns(point) == any report in reports { report.ownership != own and report.owns(point) }
    }
  }

  claim if result is some(all) {
    all.is_simplest()
      and (all is :nothing or any report in reports { all.depth() <= report.depth() })
  }

  var counted = Set.of([own]), others = Share.nothing
  for at, report in reports {
    invariant every ownership: Ownership {
      counted.has(ownership)
        == (ownership == own or any i in 0..at { reports[i].ownership == ownership })
    }

    invariant every point: Point {
      others.owns(point)
        == any i in 0..at { reports[i].ownership != own and reports[i].owns(point) }
    }

    invariant every i in 0..at {
      every j in 0..at {
        reports[i].ownership == own
          or reports[j].ownership == own
          or not reports[i].clashes_with(reports[j])
      }
    }

    invariant others.is_simplest()

    if counted.add(report.ownership) { others = try others.united(report.ownership.share) }
  }

  others
}

// A merge may walk the whole of both trees, so taking in one report at a time could walk a large
// tree once for each of them. Merging by halves walks each report's tree only log2(n) times.
fn merge_of_versions(reports: [Report]) -> Version {
  decreases reports.size

  claim result.is_merge_of(Version.empty(), reports)
  claim result.depth() == 0 or any report in reports { result.depth() <= report.depth() }

  match reports {
    [] => Version.empty()
    [report] => report.version
    else => {
      half = reports.size / 2
      merge_of_versions(reports[..half]).merged(merge_of_versions(reports[half..]))
    }
  }
}
