part of events

proof fn a_change_is_an_event(share: Share, before: Counts, after: Counts) {
  require before.is_simplest(), after.is_simplest(), stays_within(share, before, after)

  claim after == before or is_event(share, before, after)

  if every point: Point { after.at(point) == before.at(point) } {
    counts.same_counts_make_same_tree(after, before)
  }
}
