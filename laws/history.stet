// Proves that comparisons match the true history.
//
// A World makes the package's real calls, and keeps the set of events that each copy has seen
// beside its stamp. It has a method for each thing that copies can do, and each method preserves
// the World's claims, so the laws that follow the methods hold after any sequence of them.

part of proved

// A version, and the events that truly led to it, by their positions in the World's list.
data Snapshot { version: Version, seen: Set<Int> }
data Answer { report: Report, seen: Set<Int> }

// `recorded` has a copy's own events, and those of the copies that were joined into it. `answers`
// has the reports that it has given since it last forked, joined or reclaimed.
type Replica {
  stamp: Stamp,
  seen: Set<Int>,
  recorded: Set<Int> = Set(),
  answers: List<Answer> = [],
}

data Event { before: Version, after: Version }

// An event is written off if its copy was lost, and a roll call then didn't hear of it.
data History { events: List<Event>, written_off: Set<Int> }

// `lost` has the stamps of the copies that were discarded without being joined, since the last roll
// call, and `lost_events` has all that such copies ever recorded. Every copy passes the same
// `depth_limit`, which may be any.
pub type World {
  depth_limit: Size,
  replicas: List<Replica>,
  lost: List<Stamp>,
  lost_events: Set<Int>,
  kept: List<Snapshot>,
  history: History,
}
  claim every event in @history.events { not event.after.is_within(event.before) }
  claim every snapshot in @kept { is_exact(snapshot.version, snapshot.seen, @history) }
  claim every replica in @replicas { is_exact(replica.stamp.version, replica.seen, @history) }
  claim every replica in @replicas { is_ahead_where_owned(replica.stamp, @history) }
  claim every i, a in @replicas {
    every j, b in @replicas { i == j or not a.stamp.overlaps(b.stamp) }
  }
  claim every point: Point {
    (any replica in @replicas { replica.stamp.owns(point) })
      or any stamp in @lost { stamp.owns(point) }
  }
  claim every replica in @replicas { replica.stamp.depth() <= @depth_limit }
  claim every snapshot in @kept { snapshot.version.depth() <= @depth_limit }
  claim @lost_events.has_all(@history.written_off)
  claim every e in @lost_events { e < @history.events.size }
  claim every replica in @replicas { replica.seen.has_all(replica.recorded) }
  claim every e in 0..@history.events.size {
    @lost_events.has(e) or any replica in @replicas { replica.recorded.has(e) }
  }
  claim every replica in @replicas {
    every answer in replica.answers {
      is_exact(answer.report.version, answer.seen, @history)
        and still_stands(answer, replica, @history)
        and answer.report.depth() <= @depth_limit
    }
  }

// ## What copies can do

pub fn World.new(depth_limit: Size) -> World {
  World {
    depth_limit,
    replicas: [Replica { stamp: Stamp.seed(), seen: Set() }],
    lost: [],
    lost_events: Set(),
    kept: [Snapshot { version: Version.empty(), seen: Set() }],
    history: History { events: [], written_off: Set() },
  }
}

pub fn World.fork(edit self, i: Size) {
  require i < @replicas.size

  stamp = @replicas[i].stamp.fork(@depth_limit)
  @replicas[i].answers.clear()
  @replicas.push(Replica { stamp, seen: @replicas[i].seen })
}

pub fn World.fork_many(edit self, i: Size, count: Size) {
  require i < @replicas.size

  seen = @replicas[i].seen
  forks = @replicas[i].stamp.fork_many(count, @depth_limit)
  @replicas[i].answers.clear()
  spec before = @replicas
  spec all = forks
  for at, stamp in take forks {
    invariant @replicas.size == before.size + at
    invariant every j in before.size..@replicas.size {
      identical(@replicas[j].stamp, all[j - before.size])
        and identical(@replicas[j].seen, seen)
        and @replicas[j].recorded.is_empty()
        and @replicas[j].answers.is_empty()
    }

    @replicas.push(Replica { stamp, seen })
  }
}

pub fn World.event(edit self, i: Size) {
  require i < @replicas.size

  before = @replicas[i].stamp.version
  @replicas[i].stamp.event()
  @replicas[i].seen.add(@history.events.size)
  @replicas[i].recorded.add(@history.events.size)
  @history.events.push(Event { before, after: @replicas[i].stamp.version })
  proof an_event_keeps_versions_exact((old self).replicas[i], @replicas[i], old @history, @history)
  prove every j, other in @replicas { i == j or not other.recorded.has((old @history).events.size) }
  prove every point: Point {
    if @history.events[(old @history).events.size].raises(point) { @replicas[i].stamp.owns(point) }
  }

  prove every j, other in @replicas {
    every answer in other.answers { still_stands(answer, other, @history) }
  } by {
    prove still_stands(answer, (old self).replicas[j], old @history)
  }
}

pub fn World.join(edit self, i: Size, j: Size) {
  require i < @replicas.size, j < @replicas.size, i != j

  // Stamps from one seed can always be joined.
  claim succeeds

  @replicas.edit_two(i, j, (edit staying, edit leaving) => {
    staying.stamp.join(edit leaving.stamp)
    staying.seen.add_all(leaving.seen)
    staying.recorded.add_all(leaving.recorded)
    leaving.recorded.clear()
    staying.answers.clear()
    leaving.answers.clear()
  })
}

// Keeps a copy's version, to compare or to deliver at any later time.
pub fn World.keep(edit self, i: Size) {
  require i < @replicas.size

  @kept.push(Snapshot { version: @replicas[i].stamp.version, seen: @replicas[i].seen })
}

pub fn World.observe(edit self, i: Size, k: Size) {
  require i < @replicas.size, k < @kept.size

  // A true version is never refused, however late or often it arrives.
  claim succeeds

  @replicas[i].stamp.observe(@kept[k].version)
  @replicas[i].seen.add_all(@kept[k].seen)
}

// Keeps the merge of two kept versions.
pub fn World.merge(edit self, j: Size, k: Size) {
  require j < @kept.size, k < @kept.size

  version = @kept[j].version.merged(@kept[k].version)
  @kept.push(Snapshot { version, seen: @kept[j].seen.union(@kept[k].seen) })
}

// A copy saves its stamp, and carries on with the one that it reads back.
pub fn World.restart(edit self, i: Size) {
  require i < @replicas.size

  claim succeeds

  proof stamp_reads_back_within(@replicas[i].stamp, @depth_limit)
  @replicas[i].stamp = Stamp.decode(@replicas[i].stamp.encode(), @depth_limit)
}

// Keeps the version that arrives when a kept one is sent as bytes.
pub fn World.send(edit self, k: Size) {
  require k < @kept.size

  claim succeeds

  version = Version.decode(@kept[k].version.encode(), @depth_limit)
  @kept.push(Snapshot { version, seen: @kept[k].seen })
}

// The same two, with text in place of bytes.
pub fn World.restart_from_text(edit self, i: Size) {
  require i < @replicas.size

  claim succeeds

  proof stamp_text_reads_back(@replicas[i].stamp, @depth_limit)
  @replicas[i].stamp = Stamp.parse("{@replicas[i].stamp}", @depth_limit)
}

pub fn World.send_as_text(edit self, k: Size) {
  require k < @kept.size

  claim succeeds

  proof version_text_reads_back(@kept[k].version, @depth_limit)
  version = Version.parse("{@kept[k].version}", @depth_limit)
  @kept.push(Snapshot { version, seen: @kept[k].seen })
}

// A copy is lost without being joined.
pub fn World.discard(edit self, i: Size) {
  require i < @replicas.size

  @lost_events.add_all(@replicas[i].recorded)
  @lost.push(@replicas.swap_remove(i).stamp)
}

// A new copy starts with no ownership or history, which it can do even if every stamp is lost.
pub fn World.start_with_nothing(edit self) {
  claim succeeds

  // The text is what such a stamp prints, so it reads back as one.
  prove "{itc.empty_stamp()}" == "(0, 0)"
  proof stamp_text_reads_back(itc.empty_stamp(), itc.default_depth_limit)
  @replicas.push(Replica { stamp: Stamp.parse("(0, 0)"), seen: Set() })
}

// ## Roll calls

// A copy answers a roll call, and its report is sent as bytes.
pub fn World.report(edit self, i: Size) {
  require i < @replicas.size

  claim succeeds

  proof report_reads_back_within(@replicas[i].stamp.report(), @depth_limit)
  report = Report.decode(@replicas[i].stamp.report().encode(), @depth_limit)
  @replicas[i].answers.push(Answer { report, seen: @replicas[i].seen })
}

pub fn World.report_as_text(edit self, i: Size) {
  require i < @replicas.size

  claim succeeds

  proof report_text_reads_back(@replicas[i].stamp.report(), @depth_limit)
  report = Report.parse("{@replicas[i].stamp.report()}", @depth_limit)
  @replicas[i].answers.push(Answer { report, seen: @replicas[i].seen })
}

// A copy ends a sound roll call. The kept versions that hold an event that it didn't hear of are
// never used again.
pub fn World.reclaim(edit self, i: Size) {
  require i < @replicas.size

  // Every other survivor has reported since it last forked or joined.
  require every j, other in @replicas { i == j or not other.answers.is_empty() }

  // No survivor holds a lost copy's event that neither the reports nor the reclaimer had seen.
  require every other in @replicas { not other.seen.has_any(@unheard_by(i)) }

  claim succeeds

  // Every point has an owner, and a World never has two.
  claim every point: Point {
    any replica in @replicas { replica.stamp.owns(point) }
  }

  unheard = @unheard_by(i)
  answers = @answers()
  proof answers_fit_together(self, i, answers)
  proof unheard_events_are_reported_or_lost(self, i, answers)
  @replicas[i].reclaim(answers, @history)

  prove every replica in @replicas {
    every answer in replica.answers { not answer.seen.has_any(unheard) }
  }

  @kept.retain(snapshot => not snapshot.seen.has_any(unheard))
  @history.written_off.add_all(unheard)
  proof writing_off_keeps_versions_exact(old @history, @history, unheard)
  prove every e, event in @history.events {
    every point: Point {
      if event.raises(point)
          and @replicas[i].stamp.owns(point)
          and not (old self).replicas[i].stamp.owns(point) {
        unheard.has(e) or @replicas[i].seen.has(e)
      }
    }
  }

  prove is_ahead_where_owned(@replicas[i].stamp, @history)
  @lost.clear()
}

fn Replica.reclaim(edit self, answers: [Answer], history: History) {
  proved require is_exact(@stamp.version, @seen, history), is_ahead_where_owned(@stamp, history)
  proved require fit_together(@stamp, answers, history)

  claim succeeds
  claim is_exact(@stamp.version, @seen, history)
  claim every e: Int {
    @seen.has(e) == ((old @seen).has(e) or any answer in answers { answer.seen.has(e) })
  }

  claim every point: Point {
    @stamp.owns(point)
      == ((old @stamp).owns(point) or not any answer in answers { answer.report.owns(point) })
  }

  claim @stamp.depth() <= (old @stamp).depth()
    or any answer in answers { @stamp.depth() <= answer.report.depth() }
  claim identical(@recorded, old @recorded) and @answers.is_empty()

  reports = answers.map(answer => answer.report)
  prove every k, answer in answers { identical(reports[k], answer.report) }
  prove every report in reports { not @stamp.rules_out(report.version) }
  _ = @stamp.reclaim(reports)
  @seen = seen_with(@seen, answers)
  @answers.clear()
}

fn World.answers(self) -> List<Answer> {
  claim are_all_answers(result, @replicas)

  @replicas.flat_map(replica => replica.answers)
}

// The lost copies' events that neither that copy nor any report has seen.
fn World.unheard_by(self, i: Size) -> Set<Int> {
  require i < @replicas.size

  claim every e: Int {
    result.has(e)
      == (@lost_events.has(e)
        and not @replicas[i].seen.has(e)
        and not any answer in @answers() { answer.seen.has(e) })
  }

  @lost_events.difference(seen_with(@replicas[i].seen, @answers()))
}

fn seen_with(take seen: Set<Int>, answers: [Answer]) -> Set<Int> {
  claim every e: Int {
    result.has(e) == ((old seen).has(e) or any answer in answers { answer.seen.has(e) })
  }

  var all = seen
  for answer in answers { all.add_all(answer.seen) }
  all
}

// ## The laws

// Any two versions that copies have ever held compare as their sets of events do.
pub proof fn versions_compare_truly(world: World, i: Size, j: Size) {
  require i < world.kept.size, j < world.kept.size

  spec a = world.kept[i]
  spec b = world.kept[j]
  claim a.version.compare(b.version) == order_of(b.seen.has_all(a.seen), a.seen.has_all(b.seen))

  // Each direction of the comparison matches that direction of inclusion.
  within_means_seen(a.version, a.seen, b.version, b.seen, world.history)
  within_means_seen(b.version, b.seen, a.version, a.seen, world.history)  // The other way.
}

pub proof fn stamps_compare_truly(world: World, i: Size, j: Size) {
  require i < world.replicas.size, j < world.replicas.size

  spec a = world.replicas[i]
  spec b = world.replicas[j]
  claim a.stamp.compare(b.stamp) == order_of(b.seen.has_all(a.seen), a.seen.has_all(b.seen))

  // Each direction of the comparison matches that direction of inclusion.
  within_means_seen(a.stamp.version, a.seen, b.stamp.version, b.seen, world.history)

  // The other way.
  within_means_seen(b.stamp.version, b.seen, a.stamp.version, a.seen, world.history)
}

// Once every other stamp has been joined away, the one that's left owns the whole interval.
pub proof fn last_owner_has_everything(world: World, i: Size) {
  require i < world.replicas.size
  require every j, other in world.replicas { i == j or not other.stamp.owns_any() }
  require every stamp in world.lost { not stamp.owns_any() }

  claim world.replicas[i].stamp.owns_all()
}

// ## Why they hold

spec fn Event.raises(self, point: Point) -> Bool { @before.at(point) < @after.at(point) }

// The version's counts are the highest of those that the seen events left, and it has seen any
// event that raised a count from below its own. Events that are written off play no part.
spec fn is_exact(version: Version, seen: Set<Int>, history: History) -> Bool {
  History { events, written_off } = history
  (every e in seen {
    0 <= e < events.size and not written_off.has(e) and events[e].after.is_within(version)
  })
    and (every point: Point {
      version.at(point) == 0 or any e in 0..events.size {
        seen.has(e) and events[e].raises(point) and events[e].after.at(point) == version.at(point)
      }
    })
    and every e, event in events {
      every point: Point {
        if event.before.at(point) < min(event.after.at(point), version.at(point)) {
          seen.has(e) or written_off.has(e)
        }
      }
    }
}

// A point's owner has the highest count that any event has raised it to, unless that's written off.
spec fn is_ahead_where_owned(stamp: Stamp, history: History) -> Bool {
  every e, event in history.events {
    every point: Point {
      if stamp.owns(point) and event.raises(point) and not history.written_off.has(e) {
        event.after.at(point) <= stamp.version.at(point)
      }
    }
  }
}

// The copy owns just what it reported, and its events since then have raised nothing else.
spec fn still_stands(answer: Answer, replica: Replica, history: History) -> Bool {
  (every point: Point { answer.report.owns(point) == replica.stamp.owns(point) })
    and every e, event in history.events {
      every point: Point {
        if replica.recorded.has(e) and event.raises(point) {
          answer.seen.has(e) or answer.report.owns(point)
        }
      }
    }
}

// The answers are true, and any two owners among them and the stamp are the same or apart.
spec fn fit_together(stamp: Stamp, answers: [Answer], history: History) -> Bool {
  every a in answers {
    is_exact(a.report.version, a.seen, history)
      and not a.report.clashes_with(stamp.report())
      and every b in answers { not a.report.clashes_with(b.report) }
  }
}

spec fn are_all_answers(answers: [Answer], replicas: [Replica]) -> Bool {
  (every answer in answers {
    any replica in replicas {
      any given in replica.answers { identical(given, answer) }
    }
  })
    and every replica in replicas {
      every given in replica.answers {
        any answer in answers { identical(given, answer) }
      }
    }
}

proof fn within_means_seen(
  a: Version,
  a_seen: Set<Int>,
  b: Version,
  b_seen: Set<Int>,
  history: History,
) {
  require is_exact(a, a_seen, history), is_exact(b, b_seen, history)
  require every event in history.events { not event.after.is_within(event.before) }

  claim a.is_within(b) == b_seen.has_all(a_seen)
}
