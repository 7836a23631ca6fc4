// Versions, and how they compare and merge.

part of itc

// How one history stands to another. It's `before` if the other has all of its events and more, and
// `concurrent` if each has an event that the other lacks.
pub type Order = before | after | equal | concurrent

// The events that a stamp had seen at some moment. It owns nothing, so it's safe to copy, to store
// beside a value and to send to other copies.
pub type Version { counts: Counts }
  claim @counts.is_simplest()
  claim @counts.depth() <= max_levels

pub Version is Equal

// The version that has seen no events.
pub fn Version.empty() -> Version {
  claim every point: Point { result.at(point) == 0 }

  Version { counts: :flat(0) }
}

pub fn Version.compare(self, other: Version) -> Order {
  claim result == order_of(@is_within(other), other.is_within(self))
  claim (result is :equal) == (self == other) by {
    if result is :equal { counts.same_counts_make_same_tree(@counts, other.counts) }
  }

  match (@counts.is_at_most(other.counts), other.counts.is_at_most(@counts)) {
    (true, true) => :equal
    (true, false) => :before
    (false, true) => :after
    (false, false) => :concurrent
  }
}

// Returns the version that has seen the events of both.
pub fn Version.merged(self, other: Version) -> Version {
  claim every point: Point { result.at(point) == max(@at(point), other.at(point)) }
  claim result.depth() <= max(@depth(), other.depth())

  Version { counts: @counts.merged(other.counts) }
}
