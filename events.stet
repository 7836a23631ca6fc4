// Chooses which counts an event raises. Raising any that the stamp owns would be correct, so the
// choice is the one that leaves the smallest tree.

part proofs/events

import ./counts { Counts, of_halves }
import ./points { Point }
import ./shares { Share }

// No count has fallen, and none outside the share has changed.
pub spec fn stays_within(share: Share, before: Counts, after: Counts) -> Bool {
  every point: Point {
    if share.owns(point) {
      after.at(point) >= before.at(point)
    } else {
      after.at(point) == before.at(point)
    }
  }
}

// Whether an event could change `before` into `after`.
pub spec fn is_event(share: Share, before: Counts, after: Counts) -> Bool {
  stays_within(share, before, after) and any point: Point { after.at(point) > before.at(point) }
}

// Returns the counts after an event, or none if the share has no count that can be raised.
pub fn recorded(share: Share, before: Counts) -> Counts? {
  proved require share.is_simplest() and before.is_simplest()

  claim if result is some(after) { after.is_simplest() and is_event(share, before, after) } by {
    if result is some(after) { a_change_is_an_event(share, before, after) }
  }

  claim (result is none) == every point: Point {
    if share.owns(point) { before.at(point) == Int.max_value() }
  }

  // No other event could have left a smaller tree.
  claim every other: Counts {
    if result is some(after) and other.is_simplest() and is_event(share, before, other) {
      after.leaves() <= other.leaves()
    }
  }

  claim if result is some(after) { after.depth() <= max(share.depth(), before.depth()) }

  after = filled(share, before)
  if after != before { return after }
  (try grown(share, before)).counts
}

// Levels each owned part to its highest count, or to the lowest of the half beside it if that's
// higher, so that the two can become one.
fn filled(share: Share, before: Counts) -> Counts {
  proved require share.is_simplest() and before.is_simplest()

  claim result.is_simplest()
  claim stays_within(share, before, result)
  claim every other: Counts {
    if other is :flat(_) and share is not :whole and stays_within(share, before, other) {
      result == other
    }
  } by {
    look_at_halves(share, before, other)
  }

  claim every other: Counts {
    if other.is_simplest() and stays_within(share, before, other) {
      result.leaves() <= other.leaves()
    }
  }

  claim if result == before { is_full(share, before) }
  claim result.depth() <= before.depth()

  :split(_, left, right) = before else return before
  match share {
    :nothing => before
    :whole => :flat(before.highest())
    :split(:whole, right_share) => {
      beside = filled(right_share, right)
      of_halves(:flat(max(left.highest(), beside.lowest())), beside)
    }
    :split(left_share, :whole) => {
      beside = filled(left_share, left)
      of_halves(beside, :flat(max(right.highest(), beside.lowest())))
    }
    :split(left_share, right_share) =>
      of_halves(filled(left_share, left), filled(right_share, right))
  }
}

// A tree with one count raised, and what that cost: how many counts had to be split in two to reach
// the place, and how deep it is.
type Growth { counts: Counts, splits: Int, depth: Int }

fn Growth.cost(self) -> (Int, Int) { (@splits, @depth) }

// Adds 1 at the cheapest place in the share.
fn grown(share: Share, before: Counts) -> Growth? {
  proved require share.is_simplest() and before.is_simplest()

  claim if result is some(growth) {
    growth.counts.is_simplest()
      and growth.counts != before
      and stays_within(share, before, growth.counts)
  }

  claim if result is none and is_full(share, before) {
    every point: Point {
      if share.owns(point) { before.at(point) == Int.max_value() }
    }
  }

  claim if result is some(growth) { growth.counts.leaves() <= before.leaves() + growth.splits }
  claim if result is some(growth) { growth.counts.depth() <= max(share.depth(), before.depth()) }
  claim every other: Counts {
    if is_full(share, before)
        and other.is_simplest()
        and other != before
        and stays_within(share, before, other) {
      result is some(growth) and before.leaves() + growth.splits <= other.leaves()
    }
  } by {
    look_at_halves(share, before, other)
  }

  match share {
    :nothing => none
    :whole => Growth { counts: :flat(try before.highest().checked_add(1)), splits: 0, depth: 0 }
    :split(left_share, right_share) => {
      on_left = grown(left_share, before.left())
      on_right = grown(right_share, before.right())
      if on_left is some(left) and (on_right is not some(right) or left.cost() < right.cost()) {
        return one_level_up(left, before, of_halves(left.counts, before.right()))
      }

      right = try on_right
      one_level_up(right, before, of_halves(before.left(), right.counts))
    }
  }
}

fn one_level_up(take half: Growth, before: Counts, take after: Counts) -> Growth {
  var growth = Growth { ..half, counts: after }
  if before is :flat(_) { growth.splits += 1 }
  growth.depth += 1
  growth
}
