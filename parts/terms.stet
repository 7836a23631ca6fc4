// The terms that the claims use. None of this is built. It says what the calls should do in its own
// words, so keep it apart from their code, however alike they look.

part of itc

pub spec fn Version.at(self, point: Point) -> Int { @counts.at(point) }

pub spec fn Version.leaves(self) -> Int { @counts.leaves() }

pub spec fn Version.depth(self) -> Int { @counts.depth() }

pub spec fn Version.is_within(self, other: Version) -> Bool {
  every point: Point { @at(point) <= other.at(point) }
}

pub spec fn order_of(is_first_within: Bool, is_second_within: Bool) -> Order {
  if is_first_within and is_second_within { return :equal }
  if is_first_within { :before } else if is_second_within { :after } else { :concurrent }
}

spec fn Ownership.owns(self, point: Point) -> Bool { @share.owns(point) }

// A stamp or a report is as deep as the deeper of its two trees.
spec fn depth_of(ownership: Ownership, version: Version) -> Int {
  max(ownership.share.depth(), version.depth())
}

pub spec fn Stamp.owns(self, point: Point) -> Bool { @ownership.owns(point) }

// The stamp that owns nothing and has seen nothing.
internal spec fn empty_stamp() -> Stamp {
  Stamp { ownership: Ownership { share: :nothing }, version: Version.empty() }
}

pub spec fn Stamp.overlaps(self, other: Stamp) -> Bool {
  any point: Point { @owns(point) and other.owns(point) }
}

// Whether the version has a higher count than the stamp's, somewhere in the part that it owns.
pub spec fn Stamp.rules_out(self, version: Version) -> Bool {
  any point: Point { @owns(point) and version.at(point) > @version.at(point) }
}

pub spec fn Stamp.share_depth(self) -> Int { @ownership.share.depth() }

pub spec fn Stamp.depth(self) -> Int { depth_of(@ownership, @version) }

pub spec fn Stamp.is_too_small_to_fork(self, depth_limit: Int) -> Bool {
  @ownership.share.is_one_piece() and @ownership.share.depth() >= min(depth_limit, max_levels)
}

// Whether each of the forks that `fork_many` has to make would succeed.
pub spec fn Stamp.has_room_for(self, count: Int, depth_limit: Size) -> Bool {
  @ownership.share.can_divide(count, min(depth_limit, max_levels))
}

// How many times one stamp has to be doubled to make `count` more.
pub spec fn rounds_for(count: Int) -> Int {
  claim result >= 0 and count < 1 << result

  if count <= 0 { 0 } else { 1 + rounds_for(count / 2) }
}

// Whether `kept` and the forks own just what this stamp does, and no two of them overlap.
pub spec fn Stamp.is_divided_among(self, kept: Stamp, forks: [Stamp]) -> Bool {
  (every point: Point {
    @owns(point) == (kept.owns(point) or any fork in forks { fork.owns(point) })
  })
    and (every fork in forks { not kept.overlaps(fork) })
    and every i, a in forks {
      every j, b in forks { i == j or not a.overlaps(b) }
    }
}

// Whether `next` raises some count that the stamp owns, lowers none, and changes no others.
pub spec fn Stamp.could_record(self, next: Version) -> Bool {
  events.is_event(@ownership.share, @version.counts, next.counts)
}

// Whether the stamp owned the point when it gave the report.
pub spec fn Report.owns(self, point: Point) -> Bool { @ownership.owns(point) }

pub spec fn Report.depth(self) -> Int { depth_of(@ownership, @version) }

// Whether they overlap without owning exactly the same part.
pub spec fn Report.clashes_with(self, other: Report) -> Bool {
  (any point: Point { @owns(point) and other.owns(point) })
    and any point: Point { @owns(point) != other.owns(point) }
}

pub spec fn is_reported(point: Point, reports: [Report]) -> Bool {
  any report in reports { report.owns(point) }
}

// Whether each count is the highest of those that `first` and the reports have at that point.
pub spec fn Version.is_merge_of(self, first: Version, reports: [Report]) -> Bool {
  first.is_within(self)
    and (every report in reports { report.version.is_within(self) })
    and every point: Point {
      @at(point) == first.at(point)
        or any report in reports { @at(point) == report.version.at(point) }
    }
}

pub spec fn has_report_tag(bytes: [u8]) -> Bool {
  encoding.report_tag_bits().is_prefix_of(streams.bits_of(bytes))
}
