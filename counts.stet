// How many events have been counted at each point of the interval.

import ./points { Point }
import ./shares { Share }

pub type Count = Int where it >= 0

// Either one count all across, or the lowest count and two halves. The paper stores each number
// relative to its parent's. These are absolute, so a subtree can be shared by any two trees, and
// only an event does arithmetic.
pub type Counts = flat(Count) | split(Count, Frozen<Counts>, Frozen<Counts>)

pub spec fn Counts.at(self, point: Point) -> Int {
  claim 0 <= result <= Int.max_value()

  match self {
    :flat(count) => count
    :split(_, left, right) => if point.is_left() {
      left.at(point.inner())
    } else {
      right.at(point.inner())
    }
  }
}

// In the simplest form, an interval is only split if its counts differ.
pub spec fn Counts.is_simplest(self) -> Bool {
  :split(lowest, left, right) = self else return true
  left.is_simplest()
    and right.is_simplest()
    and lowest == min(left.lowest(), right.lowest())
    and not (left is :flat(a) and right is :flat(b) and a == b)
}

// The size of the tree, which has one split fewer than it has leaves.
pub spec fn Counts.leaves(self) -> Int {
  claim result >= 1

  if self is :split(_, left, right) { left.leaves() + right.leaves() } else { 1 }
}

// How many splits there are above the deepest leaf.
pub spec fn Counts.depth(self) -> Int {
  claim result >= 0

  if self is :split(_, left, right) { 1 + max(left.depth(), right.depth()) } else { 0 }
}

pub fn Counts.lowest(self) -> Count {
  match self {
    :flat(count) | :split(count, _, _) => count
  }
}

pub fn Counts.highest(self) -> Count {
  claim @at(@highest_point()) == result
  claim every point: Point { @at(point) <= result }

  match self {
    :flat(count) => count
    :split(_, left, right) => max(left.highest(), right.highest())
  }
}

// Each half of a flat tree is that same tree.
pub fn Counts.left(self) -> read Counts {
  if self is :split(_, left, _) { left } else { self }
}

pub fn Counts.right(self) -> read Counts {
  if self is :split(_, _, right) { right } else { self }
}

// Puts two halves side by side, in the simplest form.
pub fn of_halves(take left: Counts, take right: Counts) -> Counts {
  claim result.left() == left and result.right() == right
  claim if left.is_simplest() and right.is_simplest() { result.is_simplest() }

  if left is :flat(a) and right is :flat(b) and a == b { return :flat(a) }
  :split(min(left.lowest(), right.lowest()), Frozen.of(left), Frozen.of(right))
}

// Returns the higher of the two counts at each point.
pub fn Counts.merged(self, other: Counts) -> Counts {
  proved require @is_simplest() and other.is_simplest()

  claim every point: Point { result.at(point) == max(@at(point), other.at(point)) }
  claim result.is_simplest()
  claim result.depth() <= max(@depth(), other.depth())

  if self is :flat(count) and count <= other.lowest() { return other }
  if other is :flat(count) and count <= @lowest() { return self }
  of_halves(@left().merged(other.left()), @right().merged(other.right()))
}

// Whether no point has a higher count here than in the other tree.
pub fn Counts.is_at_most(self, other: Counts) -> Bool {
  proved require @is_simplest() and other.is_simplest()

  claim if not result {
    @at(higher_point(self, other)) > other.at(higher_point(self, other))
  }

  claim result == every point: Point { @at(point) <= other.at(point) }

  match self {
    :flat(count) => count <= other.lowest()
    :split(_, left, right) => left.is_at_most(other.left()) and right.is_at_most(other.right())
  }
}

// The same, for just the points that the share owns.
pub fn Counts.is_at_most_in(self, other: Counts, share: Share) -> Bool {
  proved require @is_simplest() and other.is_simplest()

  spec higher = higher_point_in(self, other, share)

  claim if not result { share.owns(higher) and @at(higher) > other.at(higher) }
  claim result == every point: Point {
    if share.owns(point) { @at(point) <= other.at(point) }
  }

  // This keeps a small tree from costing a walk of a large share.
  if self is :flat(count) and count <= other.lowest() { return true }
  match share {
    :nothing => true
    :whole => @is_at_most(other)
    :split(left, right) =>
      @left().is_at_most_in(other.left(), left) and @right().is_at_most_in(other.right(), right)
  }
}

// Writes the paper's notation, such as "(2, 1, 0)" for a 3 beside a 2. `base` is the parent's
// lowest.
pub fn Counts.print_to(self, edit out: Text, base: Count = 0) {
  claim out.bytes == (old out).bytes + @printed(base)

  match self {
    :flat(count) => out.add("{count - base}")
    :split(lowest, left, right) => {
      out.add("({lowest - base}, ")
      left.print_to(edit out, lowest)
      out.add(", ")
      right.print_to(edit out, lowest)
      out.add(")")
    }
  }
}

pub spec fn Counts.printed(self, base: Int) -> [u8] {
  claim if base <= @lowest() { result.first() is some('(' | '0'..='9') }

  number = signed_decimal(@lowest() - base)
  :split(lowest, left, right) = self else return number
  "(" + number + ", " + left.printed(lowest) + ", " + right.printed(lowest) + ")"
}

// A point where a's count is higher than b's, if there is one.
spec fn higher_point(a: Counts, b: Counts) -> Point {
  :split(_, left, right) = a else return b.lowest_point()
  point = higher_point(left, b.left())
  if left.at(point) > b.left().at(point) {
    :left(point)
  } else {
    :right(higher_point(right, b.right()))
  }
}

// Such a point that the share owns, if there is one.
spec fn higher_point_in(a: Counts, b: Counts, share: Share) -> Point {
  :split(left, right) = share else return higher_point(a, b)
  point = higher_point_in(a.left(), b.left(), left)
  if left.owns(point) and a.left().at(point) > b.left().at(point) {
    :left(point)
  } else {
    :right(higher_point_in(a.right(), b.right(), right))
  }
}

pub spec fn Counts.lowest_point(self) -> Point {
  claim if @is_simplest() { @at(result) == @lowest() }

  :split(lowest, left, right) = self else return :start
  if left.lowest() == lowest { :left(left.lowest_point()) } else { :right(right.lowest_point()) }
}

pub spec fn Counts.highest_point(self) -> Point {
  :split(_, left, right) = self else return :start
  (on_left, on_right) = (left.highest_point(), right.highest_point())
  if left.at(on_left) >= right.at(on_right) { :left(on_left) } else { :right(on_right) }
}

pub proof fn none_is_below_lowest(counts: Counts, point: Point) {
  about counts.is_simplest(), counts.at(point)

  claim if counts.is_simplest() { counts.lowest() <= counts.at(point) }
}

// A history has just one simplest form.
pub proof fn same_counts_make_same_tree(a: Counts, b: Counts) {
  require a.is_simplest(), b.is_simplest()
  require every point: Point { a.at(point) == b.at(point) }

  claim a == b

  if a is not :flat(_) or b is not :flat(_) {
    prove every point: Point { a.left().at(point) == b.left().at(point) } by {
      prove a.at(:left(point)) == b.at(:left(point))
    }

    prove every point: Point { a.right().at(point) == b.right().at(point) } by {
      prove a.at(:right(point)) == b.at(:right(point))
    }

    same_counts_make_same_tree(a.left(), b.left())
    same_counts_make_same_tree(a.right(), b.right())
  }
}
