part of events

proof fn a_change_is_an_event(share: Share, before: Counts, after: Counts) {
  require before.is_simplest(), after.is_simplest(), stays_within(share, before, after)

  claim after == before or is_event(share, before, after)

  if every point: Point { after.at(point) == before.at(point) } {
    counts.same_counts_make_same_tree(after, before)
  }
}

// Nothing that stays within the share has fewer leaves than `after`.
spec fn is_smallest(share: Share, before: Counts, after: Counts) -> Bool {
  every other: Counts {
    if other.is_simplest() and stays_within(share, before, other) {
      after.leaves() <= other.leaves()
    }
  }
}

// There's nothing to simplify, here or in any subtree.
spec fn is_full(share: Share, before: Counts) -> Bool {
  :split(_, left, right) = before else return true
  is_smallest(share, before, before) and match share {
    :nothing => true
    :whole => false
    :split(left_share, right_share) => is_full(left_share, left) and is_full(right_share, right)
  }
}

// What `stays_within` says of the two trees' shapes, and of their halves.
proof fn look_at_halves(share: Share, before: Counts, other: Counts) {
  require share.is_simplest(),
    before.is_simplest(),
    other.is_simplest(),
    stays_within(share, before, other)

  claim if share is :nothing { other == before }
  claim if share is not :whole and before is :flat(_) and other is :flat(_) { other == before }
  claim if before is :flat(count) and count == Int.max_value() { other == before }
  claim if share is :split(left, right) {
    stays_within(left, before.left(), other.left())
      and stays_within(right, before.right(), other.right())
  }

  a_change_is_an_event(share, before, other)
  match share {
    :nothing => counts.same_counts_make_same_tree(other, before)
    :whole => {}
    :split(left, right) => {
      prove every point: Point {
        may_become(left.owns(point), before.left().at(point), other.left().at(point))
      } by {
        prove may_become(share.owns(:left(point)), before.at(:left(point)), other.at(:left(point)))
      }

      prove every point: Point {
        may_become(right.owns(point), before.right().at(point), other.right().at(point))
      } by {
        prove may_become(
          share.owns(:right(point)),
          before.at(:right(point)),
          other.at(:right(point)),
        )
      }
    }
  }
}

spec fn may_become(is_owned: Bool, before: Int, after: Int) -> Bool {
  if is_owned { after >= before } else { after == before }
}
