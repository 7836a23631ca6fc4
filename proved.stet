// Proves that comparisons match the true history. Users can't import this file.
//
// A World makes the package's real calls, and keeps the set of events that each copy has seen
// beside its stamp. It has a method for each thing that copies can do, and each method preserves
// the World's claims, so the laws below hold after any sequence of them.

import ./itc { Point, Report, Stamp, Version, max_levels, order_of }

// A version, and the events that truly led to it, by their positions in the World's list.
data Snapshot { version: Version, seen: Set<Int> }
type Replica { stamp: Stamp, seen: Set<Int> }
data Event { before: Version, after: Version }

// `lost` has the stamps of the copies that were discarded without being joined. Every copy passes
// the same `depth_limit`, which may be any.
pub type World {
  depth_limit: Size,
  replicas: List<Replica>,
  lost: List<Stamp>,
  kept: List<Snapshot>,
  events: List<Event>,
}
  claim every event in @events { not event.after.is_within(event.before) }
  claim every snapshot in @kept { is_exact(snapshot.version, snapshot.seen, @events) }
  claim every replica in @replicas { is_exact(replica.stamp.version, replica.seen, @events) }
  claim every replica in @replicas { is_ahead_where_owned(replica.stamp, @events) }
  claim every i, a in @replicas {
    every j, b in @replicas { i == j or not a.stamp.overlaps(b.stamp) }
  }
  claim every point: Point {
    (any replica in @replicas { replica.stamp.owns(point) })
      or any stamp in @lost { stamp.owns(point) }
  }
  claim every replica in @replicas { replica.stamp.depth() <= @depth_limit }
  claim every snapshot in @kept { snapshot.version.depth() <= @depth_limit }

// ## The laws

// Any two versions that copies have ever held compare as their sets of events do.
pub proof fn versions_compare_truly(world: World, i: Size, j: Size) {
  require i < world.kept.size, j < world.kept.size

  spec a = world.kept[i]
  spec b = world.kept[j]
  claim a.version.compare(b.version) == order_of(b.seen.has_all(a.seen), a.seen.has_all(b.seen))

  // Each direction of the comparison matches that direction of inclusion.
  within_means_seen(a.version, a.seen, b.version, b.seen, world.events)
  within_means_seen(b.version, b.seen, a.version, a.seen, world.events)  // The other way.
}

pub proof fn stamps_compare_truly(world: World, i: Size, j: Size) {
  require i < world.replicas.size, j < world.replicas.size

  spec a = world.replicas[i]
  spec b = world.replicas[j]
  claim a.stamp.compare(b.stamp) == order_of(b.seen.has_all(a.seen), a.seen.has_all(b.seen))

  // Each direction of the comparison matches that direction of inclusion.
  within_means_seen(a.stamp.version, a.seen, b.stamp.version, b.seen, world.events)

  // The other way.
  within_means_seen(b.stamp.version, b.seen, a.stamp.version, a.seen, world.events)
}

// Once every other stamp has been joined away, the one that's left owns the whole interval.
pub proof fn last_owner_has_everything(world: World, i: Size) {
  require i < world.replicas.size
  require every j, other in world.replicas { i == j or not other.stamp.owns_any() }
  require every stamp in world.lost { not stamp.owns_any() }

  claim world.replicas[i].stamp.owns_all()
}

// With the highest limit, every value reads back, whether or not it came from a World.
pub proof fn version_reads_back(version: Version) {
  claim Version.decode(version.encode(), max_levels) == version
}

pub proof fn stamp_reads_back(stamp: Stamp) {
  claim identical(Stamp.decode(stamp.encode(), max_levels), stamp)
}

pub proof fn report_reads_back(report: Report) {
  claim Report.decode(report.encode(), max_levels) == report
}

pub proof fn report_takes_one_byte_more(stamp: Stamp) {
  claim stamp.report().encode().size == stamp.encode().size + 1
}

// Sending a report can't make a second owner, whatever limit its bytes are read with.
pub proof fn report_is_read_as_nothing_else(report: Report, depth_limit: Size) {
  claim not (Stamp.decode(report.encode(), depth_limit) returns _)
  claim not (Version.decode(report.encode(), depth_limit) returns _)
}

pub proof fn nothing_else_is_read_as_a_report(stamp: Stamp, version: Version, depth_limit: Size) {
  claim not (Report.decode(stamp.encode(), depth_limit) returns _)
  claim not (Report.decode(version.encode(), depth_limit) returns _)

  // Their own readers accept these bytes, so they can't start with the tag.
  stamp_reads_back(stamp)
  version_reads_back(version)
}

// The order of the reports makes no difference, and nor does how often each is in the list.
pub fn order_of_reports_is_ignored(
  edit a: Stamp,
  edit b: Stamp,
  a_reports: [Report],
  b_reports: [Report],
) -> Bool {
  proved require identical(a, b)
  proved require every report in a_reports { b_reports.has(report) }
  proved require every report in b_reports { a_reports.has(report) }

  claim result and a.version.compare(b.version) is :equal
  claim every point: Point { a.owns(point) == b.owns(point) }

  outcome_of_reclaim(edit a, a_reports) == outcome_of_reclaim(edit b, b_reports)
}

type Outcome = gained(Bool) | overlap | impossible_history

fn outcome_of_reclaim(edit stamp: Stamp, reports: [Report]) -> Outcome {
  Outcome.gained(stamp.reclaim(reports)) catch error {
    match error {
      itc.Overlap(_) => :overlap
      itc.ImpossibleHistory(_) => :impossible_history
    }
  }
}

// ## With no limit passed

// How deep a tree fits on every target's stack, as test/small_stack.sh shows. It isn't taken from
// the code, so that raising any call's default breaks a claim.
const safe_levels = 1_000

// The readers return nothing deeper than that, and read back everything else.
pub proof fn default_version_reader_is_safe(bytes: [u8], version: Version) {
  claim if Version.decode(bytes) returns decoded { decoded.depth() <= safe_levels }
  claim if version.depth() <= safe_levels { Version.decode(version.encode()) == version }
}

pub proof fn default_stamp_reader_is_safe(bytes: [u8], stamp: Stamp) {
  claim if Stamp.decode(bytes) returns decoded { decoded.depth() <= safe_levels }
  claim if stamp.depth() <= safe_levels { identical(Stamp.decode(stamp.encode()), stamp) }
}

pub proof fn default_report_reader_is_safe(bytes: [u8], report: Report) {
  claim if Report.decode(bytes) returns decoded { decoded.depth() <= safe_levels }
  claim if report.depth() <= safe_levels { Report.decode(report.encode()) == report }
}

// Only a fork makes anything deeper than what it was given, and it stops at the same depth.
pub fn default_fork_is_safe(edit stamp: Stamp) -> Stamp {
  proved require stamp.depth() <= safe_levels

  claim if succeeds { max(stamp.depth(), result.depth()) <= safe_levels }

  stamp.fork()
}

pub fn default_fork_many_is_safe(edit stamp: Stamp, count: Size) -> List<Stamp> {
  proved require stamp.depth() <= safe_levels

  claim if succeeds {
    stamp.depth() <= safe_levels and every fork in result { fork.depth() <= safe_levels }
  }

  stamp.fork_many(count)
}

// ## What copies can do

pub fn World.new(depth_limit: Size) -> World {
  World {
    depth_limit,
    replicas: [Replica { stamp: Stamp.seed(), seen: Set() }],
    lost: [],
    kept: [Snapshot { version: Version.empty(), seen: Set() }],
    events: [],
  }
}

pub fn World.fork(edit self, i: Size) {
  require i < @replicas.size

  stamp = @replicas[i].stamp.fork(@depth_limit)
  @replicas.push(Replica { stamp, seen: @replicas[i].seen })
}

pub fn World.fork_many(edit self, i: Size, count: Size) {
  require i < @replicas.size

  seen = @replicas[i].seen
  forks = @replicas[i].stamp.fork_many(count, @depth_limit)
  spec before = @replicas
  spec all = forks
  for at, stamp in take forks {
    invariant @replicas.size == before.size + at
    invariant every j in before.size..@replicas.size {
      identical(@replicas[j].stamp, all[j - before.size]) and identical(@replicas[j].seen, seen)
    }

    @replicas.push(Replica { stamp, seen })
  }
}

pub fn World.event(edit self, i: Size) {
  require i < @replicas.size

  before = @replicas[i].stamp.version
  @replicas[i].stamp.event()
  @replicas[i].seen.add(@events.size)
  @events.push(Event { before, after: @replicas[i].stamp.version })
}

pub fn World.join(edit self, i: Size, j: Size) {
  require i < @replicas.size, j < @replicas.size, i != j

  // Stamps from one seed can always be joined.
  claim succeeds

  @replicas.edit_two(i, j, (edit staying, edit leaving) => {
    staying.stamp.join(edit leaving.stamp)
    staying.seen.add_all(leaving.seen)
  })
}

// Keeps a copy's version, to compare or to deliver at any later time.
pub fn World.keep(edit self, i: Size) {
  require i < @replicas.size

  @kept.push(Snapshot { version: @replicas[i].stamp.version, seen: @replicas[i].seen })
}

pub fn World.observe(edit self, i: Size, k: Size) {
  require i < @replicas.size, k < @kept.size

  // A true version is never refused, however late or often it arrives.
  claim succeeds

  @replicas[i].stamp.observe(@kept[k].version)
  @replicas[i].seen.add_all(@kept[k].seen)
}

// Keeps the merge of two kept versions.
pub fn World.merge(edit self, j: Size, k: Size) {
  require j < @kept.size, k < @kept.size

  version = @kept[j].version.merged(@kept[k].version)
  @kept.push(Snapshot { version, seen: @kept[j].seen.union(@kept[k].seen) })
}

// A copy saves its stamp, and carries on with the one that it reads back.
pub fn World.restart(edit self, i: Size) {
  require i < @replicas.size

  claim succeeds

  @replicas[i].stamp = Stamp.decode(@replicas[i].stamp.encode(), @depth_limit)
}

// Keeps the version that arrives when a kept one is sent as bytes.
pub fn World.send(edit self, k: Size) {
  require k < @kept.size

  claim succeeds

  version = Version.decode(@kept[k].version.encode(), @depth_limit)
  @kept.push(Snapshot { version, seen: @kept[k].seen })
}

// A copy is lost without being joined.
pub fn World.discard(edit self, i: Size) {
  require i < @replicas.size

  @lost.push(@replicas.swap_remove(i).stamp)
}

// ## Why they hold

// The version's counts are the highest of those that the seen events left, and it has seen any
// event that raised a count from below its own.
spec fn is_exact(version: Version, seen: Set<Int>, events: [Event]) -> Bool {
  (every e in seen { 0 <= e < events.size and events[e].after.is_within(version) })
    and (every point: Point {
      version.at(point) == 0 or any e in 0..events.size {
        seen.has(e) and events[e].after.at(point) == version.at(point)
      }
    })
    and every e, event in events {
      every point: Point {
        if event.before.at(point) < min(event.after.at(point), version.at(point)) { seen.has(e) }
      }
    }
}

// A point's owner has the highest count that any event has left there.
spec fn is_ahead_where_owned(stamp: Stamp, events: [Event]) -> Bool {
  every event in events {
    every point: Point {
      if stamp.owns(point) { event.after.at(point) <= stamp.version.at(point) }
    }
  }
}

proof fn within_means_seen(
  a: Version,
  a_seen: Set<Int>,
  b: Version,
  b_seen: Set<Int>,
  events: [Event],
) {
  require is_exact(a, a_seen, events), is_exact(b, b_seen, events)
  require every event in events { not event.after.is_within(event.before) }

  claim a.is_within(b) == b_seen.has_all(a_seen)
}
