// Interval tree clocks, which track causality among copies that come and go.
//
// Each copy keeps a Stamp. Make the first with `Stamp.seed()` and the rest with `fork`, call
// `event` whenever a copy changes, and `join` a stamp into another when its copy goes away.

pub module

must only panic explicitly

part proofs/itc

import ./counts { Counts }
import ./encoding
import ./events
import ./limits { levels_allowed }
import ./notation { has_report_word, spare_commas }
import ./points
import ./shares { Share }
import ./streams

// A point of the interval. Only claims use it.
pub type Point = points.Point

// How one history stands to another. It's `before` if the other has all of its events and more, and
// `concurrent` if each has an event that the other lacks.
pub type Order = before | after | equal | concurrent

// The deepest that a stamp, a version or a report can be. A higher `depth_limit` counts as this.
pub const max_levels = limits.max_levels

// The `depth_limit` of `fork`, `fork_many`, `decode` and `parse`, unless another is passed. Only a
// native Stet program should pass a higher one.
pub const default_depth_limit = limits.default_depth_limit

// ## Versions

// The events that a stamp had seen at some moment. It owns nothing, so it's safe to copy, to store
// beside a value and to send to other copies.
pub type Version { counts: Counts }
  claim @counts.is_simplest()
  claim @counts.depth() <= max_levels

pub Version is Equal

pub Version is Shown {
  fn text(self) -> Text {
    var out = ""
    @counts.print_to(edit out)
    out
  }
}

// The version that has seen no events.
pub fn Version.empty() -> Version {
  claim every point: Point { result.at(point) == 0 }

  Version { counts: :flat(0) }
}

pub fn Version.compare(self, other: Version) -> Order {
  claim result == order_of(@is_within(other), other.is_within(self))
  claim (result is :equal) == (self == other) by {
    if result is :equal { counts.same_counts_make_same_tree(@counts, other.counts) }
  }

  match (@counts.is_at_most(other.counts), other.counts.is_at_most(@counts)) {
    (true, true) => :equal
    (true, false) => :before
    (false, true) => :after
    (false, false) => :concurrent
  }
}

// Returns the version that has seen the events of both.
pub fn Version.merged(self, other: Version) -> Version {
  claim every point: Point { result.at(point) == max(@at(point), other.at(point)) }
  claim result.depth() <= max(@depth(), other.depth())

  Version { counts: @counts.merged(other.counts) }
}

// ## Stamps

// The part of the interval that one copy owns, and the events that it has seen. It's unique because
// a duplicate would own the same part, and the two would give different events the same version.
pub unique type Stamp { share: Share, pub readonly version: Version }
  claim @share.is_simplest()
  claim @share.depth() <= max_levels
  // Only a stamp's own events change the counts in the part that it already owns.
  claim every pub method except [event] {
    every point: Point {
      if (old self).owns(point) { @version.at(point) == (old @version).at(point) }
    }
  }

pub Stamp is Shown {
  fn text(self) -> Text { stamp_text(@share, @version) }
}

fn stamp_text(share: Share, version: Version) -> Text {
  var owned = ""
  share.print_to(edit owned)
  "({owned}, {version})"
}

// Two stamps own some point, or reports say so. They came from different seeds, a stamp was read
// twice or used after it was written off, or ownership moved during a roll call.
pub data Overlap {}

pub Overlap is Shown {
  fn text(self) -> Text {
    "the stamps own overlapping parts of the interval, or ownership moved during a roll call"
  }
}

// A version has a higher count than a stamp's, in the part that the stamp owns. Only the owner can
// raise those counts, so the two can't come from one true history.
pub data ImpossibleHistory {}

pub ImpossibleHistory is Shown {
  fn text(self) -> Text {
    "a version is ahead of a stamp in the stamp's own part of the interval, "
      + "probably because of an old save, another seed or damaged bytes"
  }
}

// A stamp's part of the interval has been halved as often as `depth_limit` allows.
pub data ForkLimit {}

pub ForkLimit is Shown {
  fn text(self) -> Text {
    "the fork would make a stamp deeper than the depth_limit, which is {max_levels} at most"
  }
}

pub type EventError = owns_nothing | count_limit

pub EventError is Shown {
  fn text(self) -> Text {
    match self {
      :owns_nothing => "the stamp owns no part of the interval, as it was joined into another"
      :count_limit => "every count that the stamp owns has reached {Int.max_value()}"
    }
  }
}

// The first stamp, which owns the whole interval. Make just one for each thing that's copied, since
// comparing stamps from different seeds means nothing.
pub fn Stamp.seed() -> Stamp {
  claim every point: Point { result.owns(point) and result.version.at(point) == 0 }

  Stamp { share: :whole, version: Version.empty() }
}

// Returns a stamp for a new copy, which has the same history and takes some of this one's
// ownership. It fails if that would make them deeper than `depth_limit`.
pub fn Stamp.fork(edit self, depth_limit: Size = default_depth_limit) -> Stamp fails ForkLimit {
  claim fails == (old self).is_too_small_to_fork(depth_limit)
  claim if fails { identical(self, old self) }
  claim if succeeds { @version == old @version and result.version == @version }
  claim if succeeds {
    every point: Point {
      (old self).owns(point) == (@owns(point) or result.owns(point))
    }
  }

  claim if succeeds { not @overlaps(result) }
  claim if succeeds {
    @owns_any() == (old self).owns_any() and result.owns_any() == @owns_any()
  }

  claim if succeeds {
    max(@share_depth(), result.share_depth()) <= (old self).share_depth() + 1
  }

  claim if succeeds {
    max(@depth(), result.depth()) <= max((old self).depth(), depth_limit)
  }

  (kept, given) = @share.divided(levels_allowed(depth_limit)) else fail ForkLimit {}
  @share = kept
  Stamp { share: given, version: @version }
}

// Returns stamps for `count` new copies. Forking one stamp that many times would make the last of
// them `count` levels deeper, so this forks every stamp in each round, for about log2(count)
// levels. It fails only if one of those forks would, and then makes none.
pub fn Stamp.fork_many(
  edit self,
  count: Size,
  depth_limit: Size = default_depth_limit,
) -> List<Stamp> fails ForkLimit {
  spec deepest = (old self).share_depth() + rounds_for(count)
  spec allowed = max((old self).depth(), depth_limit)
  spec fits = (old self).has_room_for(count, depth_limit)

  claim succeeds == fits
  claim if deepest <= min(depth_limit, max_levels) { succeeds }
  claim if fails { identical(self, old self) }
  claim @version == old @version and @owns_any() == (old self).owns_any()
  claim if succeeds {
    result.size == count and (old self).is_divided_among(self, result)
  }

  claim if succeeds {
    every stamp in result {
      stamp.version == @version and stamp.owns_any() == @owns_any()
    }
  }

  claim if succeeds {
    @share_depth() <= deepest and every stamp in result { stamp.share_depth() <= deepest }
  }

  claim if succeeds {
    @depth() <= allowed and every stamp in result { stamp.depth() <= allowed }
  }

  // A later round may be refused, so this stamp isn't changed until they're all done.
  var kept = Stamp { share: copy @share, version: copy @version }, forks = List<Stamp>()
  spec var rounds = 0
  while forks.size < count {
    invariant @is_divided_among(kept, forks)
    invariant 0 <= rounds <= rounds_for(count) and forks.size == min((1 << rounds) - 1, count)
    invariant kept.share_depth() <= @share_depth() + rounds
    invariant fits == rest_fit(kept, forks, count, depth_limit, rounds, 0, 0)

    earlier = forks.size
    proof a_round_halves_the_forks(count, rounds)
    forks.push(kept.fork(depth_limit))
    for i in 0..min(earlier, count - forks.size) {
      invariant @is_divided_among(kept, forks)
      invariant every j, stamp in forks {
        stamp.share_depth() <= @share_depth() + rounds + if i <= j < earlier { 0 } else { 1 }
      }

      invariant fits == rest_fit(kept, forks, count, depth_limit, rounds + 1, i, earlier)

      proof a_round_halves_the_forks(count - 1 - i, rounds)
      stamp = forks[i].fork(depth_limit)
      forks.push(stamp)
    }

    spec rounds += 1
  }

  @share = kept.share
  forks
}

// Records an event. The stamp's version then comes after all that it had seen.
pub fn Stamp.event(edit self) fails EventError {
  claim every point: Point { @owns(point) == (old self).owns(point) }
  claim if succeeds { (old self).could_record(@version) } else { @version == old @version }
  claim @depth() <= (old self).depth()
  claim (fails :owns_nothing) == not @owns_any()
  claim fails == every point: Point {
    if @owns(point) { (old @version).at(point) == Int.max_value() }
  }

  // No other event could have left a smaller tree.
  claim every other: Version {
    if (old self).could_record(other) { @version.leaves() <= other.leaves() }
  }

  if not @owns_any() { fail :owns_nothing }
  raised = events.recorded(@share, @version.counts) else fail EventError.count_limit
  @version = Version { counts: raised }
}

// Takes in the other stamp's history and all of its ownership. The other keeps its history, but
// can record no more events. It fails if they overlap, or else if either would refuse to observe
// the other's version.
pub fn Stamp.join(edit self, edit other: Stamp) fails Overlap | ImpossibleHistory {
  spec is_overlap = (old self).overlaps(old other)
  spec is_impossible =
    (old self).rules_out(old other.version) or (old other).rules_out(old @version)

  claim (fails Overlap) == is_overlap
  claim (fails ImpossibleHistory) == (is_impossible and not is_overlap)
  claim if fails { identical(self, old self) and identical(other, old other) }
  claim if succeeds { @version == (old @version).merged(other.version) }
  claim other.version == old other.version
  claim max(@depth(), other.depth()) <= max((old self).depth(), (old other).depth())
  claim if succeeds {
    every point: Point {
      @owns(point) == ((old self).owns(point) or (old other).owns(point)) and not other.owns(point)
    }
  }

  // The counts don't change in the part that's handed over.
  claim every point: Point {
    if succeeds and (old other).owns(point) { @version.at(point) == other.version.at(point) }
  }

  both = @share.united(other.share) else fail Overlap {}
  if @refuses(other.version) or other.refuses(@version) { fail ImpossibleHistory {} }
  @share = both
  other.share = :nothing
  @version = @version.merged(other.version)
}

// Takes in the history of a copy that carries on, as when a message arrives from it. It fails if
// the version is ahead of the stamp anywhere in the part that the stamp owns.
pub fn Stamp.observe(edit self, version: Version) fails ImpossibleHistory {
  claim fails == (old self).rules_out(version)
  claim if fails { identical(self, old self) }
  claim every point: Point { @owns(point) == (old self).owns(point) }
  claim if succeeds { @version == (old @version).merged(version) }
  claim @depth() <= max((old self).depth(), version.depth())

  if @refuses(version) { fail ImpossibleHistory {} }
  @version = @version.merged(version)
}

fn Stamp.refuses(self, version: Version) -> Bool {
  claim result == @rules_out(version)

  not version.counts.is_at_most_in(@version.counts, @share)
}

pub fn Stamp.compare(self, other: Stamp) -> Order { @version.compare(other.version) }

// Whether the stamp owns some of the interval, which it needs in order to record an event.
pub fn Stamp.owns_any(self) -> Bool {
  claim result == any point: Point { @owns(point) } by {
    prove result == @owns(@share.owned_point())
  }

  @share is not :nothing
}

// Whether every other stamp has been joined back into this one.
pub fn Stamp.owns_all(self) -> Bool {
  claim result == every point: Point { @owns(point) } by {
    prove result == @owns(@share.unowned_point())
  }

  @share is :whole
}

// ## Roll calls

// What a stamp owned and had seen at some moment. It only describes that ownership, so it's safe to
// copy and to send.
pub type Report { share: Share, pub readonly version: Version }
  claim @share.is_simplest()
  claim @share.depth() <= max_levels

pub Report is Equal

pub Report is Shown {
  fn text(self) -> Text { "report {stamp_text(@share, @version)}" }
}

pub fn Stamp.report(self) -> Report {
  claim every point: Point { result.owns(point) == @owns(point) }
  claim result.version == @version and result.depth() == @depth()

  Report { share: @share, version: @version }
}

// Takes in the reports' histories, and all that neither this stamp nor any report owns. Returns
// whether it gained any ownership. It fails if two reports, or a report and this stamp, overlap
// without owning the same part, or else if this stamp would refuse to observe a report's version.
//
// A copy that's only silent is written off too, so README.md's conditions for a sound roll call are
// up to the caller.
pub fn Stamp.reclaim(edit self, reports: [Report]) -> Bool fails Overlap | ImpossibleHistory {
  spec is_overlap = any a in reports {
    a.clashes_with((old self).report()) or any b in reports { a.clashes_with(b) }
  }

  spec is_impossible = any report in reports { (old self).rules_out(report.version) }

  claim (fails Overlap) == is_overlap
  claim (fails ImpossibleHistory) == (is_impossible and not is_overlap)
  claim if fails { identical(self, old self) }
  claim if succeeds { @version.is_merge_of(old @version, reports) }
  claim if succeeds {
    every point: Point {
      @owns(point) == ((old self).owns(point) or not is_reported(point, reports))
    }
  }

  claim if succeeds {
    result == any point: Point { @owns(point) and not (old self).owns(point) }
  }

  claim @depth() <= (old self).depth() or any report in reports { @depth() <= report.depth() }

  others = reported_besides(@share, reports) else fail Overlap {}
  accounted_for = @share.united(others) else fail Overlap {}
  heard = @version.merged(merge_of_versions(reports))
  if @refuses(heard) { fail ImpossibleHistory {} }
  @share = others.complement()
  @version = heard
  prove accounted_for is :whole or not accounted_for.owns(accounted_for.unowned_point())
  accounted_for is not :whole
}

// Unites the different shares that were reported, apart from `own`. It's none if they overlap.
fn reported_besides(own: Share, reports: [Report]) -> Share? {
  claim (result is none) == any a in reports {
    any b in reports { a.share != own and b.share != own and a.clashes_with(b) }
  }

  claim if result is some(all) {
    every point: Point {
      all.owns(point) == any report in reports { report.share != own and report.owns(point) }
    }
  }

  claim if result is some(all) {
    all.is_simplest()
      and (all is :nothing or any report in reports { all.depth() <= report.depth() })
  }

  var counted = Set.of([own]), others = Share.nothing
  for at, report in reports {
    invariant every share: Share {
      counted.has(share) == (share == own or any i in 0..at { reports[i].share == share })
    }

    invariant every point: Point {
      others.owns(point) == any i in 0..at { reports[i].share != own and reports[i].owns(point) }
    }

    invariant every i in 0..at {
      every j in 0..at {
        reports[i].share == own
          or reports[j].share == own
          or not reports[i].clashes_with(reports[j])
      }
    }

    invariant others.is_simplest()

    if counted.add(report.share) { others = try others.united(report.share) }
  }

  others
}

// A merge may walk the whole of both trees, so taking in one report at a time could walk a large
// tree once for each of them. Merging by halves walks each report's tree only log2(n) times.
fn merge_of_versions(reports: [Report]) -> Version {
  decreases reports.size

  claim result.is_merge_of(Version.empty(), reports)
  claim result.depth() == 0 or any report in reports { result.depth() <= report.depth() }

  match reports {
    [] => Version.empty()
    [report] => report.version
    else => {
      half = reports.size / 2
      merge_of_versions(reports[..half]).merged(merge_of_versions(reports[half..]))
    }
  }
}

// ## Encoding

pub type DecodeError = encoding.DecodeError

// Equal versions have the same bytes.
pub fn Version.encode(self) -> List<u8> {
  var out = streams.Writer.new()
  encoding.write_counts(edit out, @counts)
  out.finish()
}

pub fn Version.decode(bytes: [u8], depth_limit: Size = default_depth_limit) -> Version
    fails DecodeError {
  claim if succeeds { result.depth() <= depth_limit }
  claim if has_report_tag(bytes) { fails }
  claim never panics except ["deep recursion"]
  claim terminates

  var input = encoding.Reader.new(bytes, depth_limit)
  version = Version { counts: input.counts() }
  input.finish()
  version
}

// The bytes carry the stamp's ownership, to be saved or handed to a new copy. To tell another copy
// what this one has seen, encode its version instead.
pub fn Stamp.encode(self) -> List<u8> {
  var out = streams.Writer.new()
  encoding.write_share(edit out, @share)
  encoding.write_counts(edit out, @version.counts)
  out.finish()
}

// The result replaces the stamp that was encoded, which mustn't have been used since. Otherwise two
// different events could get the same version.
pub fn Stamp.decode(bytes: [u8], depth_limit: Size = default_depth_limit) -> Stamp
    fails DecodeError {
  claim if succeeds { result.depth() <= depth_limit }
  claim if has_report_tag(bytes) { fails } by {
    prove encoding.share_bits(:whole).is_prefix_of(streams.bits_of(bytes))
  }

  claim never panics except ["deep recursion"]
  claim terminates

  var input = encoding.Reader.new(bytes, depth_limit)
  share = input.share()
  version = Version { counts: input.counts() }
  input.finish()
  Stamp { share, version }
}

// `Stamp.decode` refuses these bytes, so sending them can't make a second owner.
pub fn Report.encode(self) -> List<u8> {
  claim has_report_tag(result)

  var out = streams.Writer.new()
  encoding.write_report_tag(edit out)
  encoding.write_share(edit out, @share)
  encoding.write_counts(edit out, @version.counts)
  out.finish()
}

pub fn Report.decode(bytes: [u8], depth_limit: Size = default_depth_limit) -> Report
    fails DecodeError {
  claim if succeeds { result.depth() <= depth_limit }
  claim if not has_report_tag(bytes) { fails }
  claim never panics except ["deep recursion"]
  claim terminates

  var input = encoding.Reader.new(bytes, depth_limit)
  input.report_tag()
  share = input.share()
  version = Version { counts: input.counts() }
  input.finish()
  Report { share, version }
}

// ## Reading text

pub type ParseError = notation.ParseError
pub type ParseProblem = notation.ParseProblem

// Reads what a version prints, such as "(0, 1, 0)", with any spacing. Like `decode`, it simplifies
// what it reads, and refuses a tree that's deeper than `depth_limit`.
pub fn Version.parse(text: Str, depth_limit: Size = default_depth_limit) -> Version
    fails ParseError {
  claim if succeeds { result.depth() <= depth_limit }
  claim if succeeds {
    not has_report_word(text) and spare_commas(text, text.size) == 0
  }

  claim never panics except ["deep recursion"]
  claim terminates

  var input = notation.Reader.new(text, depth_limit)
  version = Version { counts: input.counts() }
  input.finish()
  version
}

// Reads what a stamp prints, such as "((1, 0), 2)". The result replaces the stamp that was printed,
// which mustn't have been used since, so the text may be used only once.
pub fn Stamp.parse(text: Str, depth_limit: Size = default_depth_limit) -> Stamp fails ParseError {
  claim if succeeds { result.depth() <= depth_limit }
  claim if succeeds {
    not has_report_word(text) and spare_commas(text, text.size) < 0
  }

  claim never panics except ["deep recursion"]
  claim terminates

  var input = notation.Reader.new(text, depth_limit)
  (share, tree) = input.stamp()
  input.finish()
  Stamp { share, version: Version { counts: tree } }
}

// Reads what a report prints, such as "report ((1, 0), 2)", which `Stamp.parse` refuses.
pub fn Report.parse(text: Str, depth_limit: Size = default_depth_limit) -> Report fails ParseError {
  claim if succeeds { result.depth() <= depth_limit }
  claim if succeeds { has_report_word(text) }
  claim never panics except ["deep recursion"]
  claim terminates

  var input = notation.Reader.new(text, depth_limit)
  input.report_word()
  (share, tree) = input.stamp()
  input.finish()
  Report { share, version: Version { counts: tree } }
}

// ## The terms that the claims use

pub spec fn Version.at(self, point: Point) -> Int { @counts.at(point) }

pub spec fn Version.leaves(self) -> Int { @counts.leaves() }

pub spec fn Version.depth(self) -> Int { @counts.depth() }

pub spec fn Version.is_within(self, other: Version) -> Bool {
  every point: Point { @at(point) <= other.at(point) }
}

pub spec fn order_of(is_first_within: Bool, is_second_within: Bool) -> Order {
  if is_first_within and is_second_within { return :equal }
  if is_first_within { :before } else if is_second_within { :after } else { :concurrent }
}

pub spec fn Stamp.owns(self, point: Point) -> Bool { @share.owns(point) }

pub spec fn Stamp.overlaps(self, other: Stamp) -> Bool {
  any point: Point { @owns(point) and other.owns(point) }
}

// Whether the version has a higher count than the stamp's, somewhere in the part that it owns.
pub spec fn Stamp.rules_out(self, version: Version) -> Bool {
  any point: Point { @owns(point) and version.at(point) > @version.at(point) }
}

pub spec fn Stamp.share_depth(self) -> Int { @share.depth() }

pub spec fn Stamp.depth(self) -> Int { max(@share_depth(), @version.depth()) }

pub spec fn Stamp.is_too_small_to_fork(self, depth_limit: Int) -> Bool {
  @share.is_one_piece() and @share.depth() >= min(depth_limit, max_levels)
}

// Whether each of the forks that `fork_many` has to make would succeed.
pub spec fn Stamp.has_room_for(self, count: Int, depth_limit: Size) -> Bool {
  @share.can_divide(count, min(depth_limit, max_levels))
}

// How many times one stamp has to be doubled to make `count` more.
pub spec fn rounds_for(count: Int) -> Int {
  claim result >= 0 and count < 1 << result

  if count <= 0 { 0 } else { 1 + rounds_for(count / 2) }
}

// Whether `kept` and the forks own just what this stamp does, and no two of them overlap.
pub spec fn Stamp.is_divided_among(self, kept: Stamp, forks: [Stamp]) -> Bool {
  (every point: Point {
    @owns(point) == (kept.owns(point) or any fork in forks { fork.owns(point) })
  })
    and (every fork in forks { not kept.overlaps(fork) })
    and every i, a in forks {
      every j, b in forks { i == j or not a.overlaps(b) }
    }
}

// Whether `next` raises some count that the stamp owns, lowers none, and changes no others.
pub spec fn Stamp.could_record(self, next: Version) -> Bool {
  events.is_event(@share, @version.counts, next.counts)
}

// Whether the stamp owned the point when it gave the report.
pub spec fn Report.owns(self, point: Point) -> Bool { @share.owns(point) }

pub spec fn Report.depth(self) -> Int { max(@share.depth(), @version.depth()) }

// Whether they overlap without owning exactly the same part.
pub spec fn Report.clashes_with(self, other: Report) -> Bool {
  (any point: Point { @owns(point) and other.owns(point) })
    and any point: Point { @owns(point) != other.owns(point) }
}

pub spec fn is_reported(point: Point, reports: [Report]) -> Bool {
  any report in reports { report.owns(point) }
}

// Whether each count is the highest of those that `first` and the reports have at that point.
pub spec fn Version.is_merge_of(self, first: Version, reports: [Report]) -> Bool {
  first.is_within(self)
    and (every report in reports { report.version.is_within(self) })
    and every point: Point {
      @at(point) == first.at(point)
        or any report in reports { @at(point) == report.version.at(point) }
    }
}

pub spec fn has_report_tag(bytes: [u8]) -> Bool {
  encoding.report_tag_bits().is_prefix_of(streams.bits_of(bytes))
}
