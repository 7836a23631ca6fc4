part of proved

proof fn no_true_version_is_ruled_out(stamp: Stamp, history: History) {
  require is_ahead_where_owned(stamp, history)

  claim every version: Version {
    every seen: Set<Int> {
      if is_exact(version, seen, history) { not stamp.rules_out(version) }
    }
  }
}

proof fn an_event_keeps_versions_exact(
  before: Replica,
  after: Replica,
  history: History,
  next: History,
) {
  require is_exact(before.stamp.version, before.seen, history),
    is_ahead_where_owned(before.stamp, history)
  require before.stamp.could_record(after.stamp.version)
  require next.events
    == history.events + [Event { before: before.stamp.version, after: after.stamp.version }]
  require identical(next.written_off, history.written_off),
    not history.written_off.has(history.events.size)
  require every e: Int {
    after.seen.has(e) == (before.seen.has(e) or e == history.events.size)
  }

  claim is_exact(after.stamp.version, after.seen, next)
  claim every version: Version {
    every seen: Set<Int> {
      if is_exact(version, seen, history) { is_exact(version, seen, next) }
    }
  }

  no_true_version_is_ruled_out(before.stamp, history)
}

proof fn writing_off_keeps_versions_exact(history: History, next: History, unheard: Set<Int>) {
  require identical(next.events, history.events)
  require every e: Int {
    next.written_off.has(e) == (history.written_off.has(e) or unheard.has(e))
  }

  claim every version: Version {
    every seen: Set<Int> {
      if is_exact(version, seen, history) and not seen.has_any(unheard) {
        is_exact(version, seen, next)
      }
    }
  }
}

proof fn answers_fit_together(world: World, i: Size, answers: [Answer]) {
  require i < world.replicas.size, are_all_answers(answers, world.replicas)

  claim fit_together(world.replicas[i].stamp, answers, world.history)
  claim every answer in answers { answer.report.depth() <= world.depth_limit }
}

// An event that the roll call doesn't hear of either is a lost copy's, or is in a part that the
// reclaimer won't gain.
proof fn unheard_events_are_reported_or_lost(world: World, i: Size, answers: [Answer]) {
  require i < world.replicas.size, are_all_answers(answers, world.replicas)
  require every j, other in world.replicas { i == j or not other.answers.is_empty() }

  claim every j, other in world.replicas {
    every point: Point {
      if i != j and other.stamp.owns(point) {
        any answer in answers { answer.report.owns(point) }
      }
    }
  }

  claim every e, event in world.history.events {
    every point: Point {
      if event.raises(point)
          and not world.lost_events.has(e)
          and not world.replicas[i].seen.has(e) {
        any answer in answers { answer.seen.has(e) or answer.report.owns(point) }
      }
    }
  }

  prove every j, other in world.replicas {
    if i != j {
      any answer in answers { still_stands(answer, other, world.history) }
    }
  }
}

// These two keep the bit layout out of the World's proofs, which otherwise take a long search.
proof fn stamp_reads_back_within(stamp: Stamp, depth_limit: Size) {
  require stamp.depth() <= depth_limit

  claim identical(Stamp.decode(stamp.encode(), depth_limit), stamp)
}

proof fn report_reads_back_within(report: Report, depth_limit: Size) {
  require report.depth() <= depth_limit

  claim Report.decode(report.encode(), depth_limit) == report
}
