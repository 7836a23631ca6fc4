// The part of the interval that a stamp owns.

import ./points { Point }

// Subtrees are shared, so keeping one costs the same however large it is.
pub type Share = nothing | whole | split(Frozen<Share>, Frozen<Share>)

pub spec fn Share.owns(self, point: Point) -> Bool {
  match self {
    :nothing => false
    :whole => true
    :split(left, right) => if point.is_left() {
      left.owns(point.inner())
    } else {
      right.owns(point.inner())
    }
  }
}

pub spec fn Share.overlaps(self, other: Share) -> Bool {
  any point: Point { @owns(point) and other.owns(point) }
}

// In the simplest form, an interval is only split if part of it is owned and part isn't.
pub spec fn Share.is_simplest(self) -> Bool {
  :split(left, right) = self else return true
  left.is_simplest()
    and right.is_simplest()
    and not (left is :nothing and right is :nothing)
    and not (left is :whole and right is :whole)
}

// How many splits there are above the deepest leaf.
pub spec fn Share.depth(self) -> Int {
  claim result >= 0

  if self is :split(left, right) { 1 + max(left.depth(), right.depth()) } else { 0 }
}

// Whether just one of the tree's leaves is owned.
pub spec fn Share.is_one_piece(self) -> Bool {
  match self {
    :whole => true
    :split(:nothing, half) | :split(half, :nothing) => half.is_one_piece()
    :nothing | :split(_, _) => false
  }
}

// Puts two halves side by side, in the simplest form.
pub fn of_halves(take left: Share, take right: Share) -> Share {
  claim every point: Point {
    result.owns(point)
      == if point.is_left() { left.owns(point.inner()) } else { right.owns(point.inner()) }
  }

  claim if left.is_simplest() and right.is_simplest() { result.is_simplest() }

  match (left, right) {
    (:nothing, :nothing) => :nothing
    (:whole, :whole) => :whole
    else => :split(Frozen.of(left), Frozen.of(right))
  }
}

// Divides a share in two, as near to the root as it can. Only a share in one piece gets deeper, and
// the result is none if there's no `room` for that.
pub fn Share.divided(self, room: Size) -> (Share, Share)? {
  claim (result is none) == (@is_one_piece() and @depth() >= room)
  claim if result is some((a, b)) {
    every point: Point { @owns(point) == (a.owns(point) or b.owns(point)) }
  }

  claim if result is some((a, b)) {
    every point: Point { not (a.owns(point) and b.owns(point)) }
  }

  claim if result is some((a, b)) and @is_simplest() { a.is_simplest() and b.is_simplest() }
  claim if result is some((a, b)) and @is_simplest() and self is not :nothing {
    a is not :nothing and b is not :nothing
  }

  claim if result is some((a, b)) {
    max(a.depth(), b.depth()) <= if @depth() < room { @depth() + 1 } else { @depth() }
  }

  // A share that was made under a higher limit may be deeper than `room` already.
  room_below = max(room - 1, 0)
  match self {
    :nothing => (:nothing, :nothing)
    :whole if room == 0 => none
    :whole => (of_halves(:whole, :nothing), of_halves(:nothing, :whole))
    :split(:nothing, right) => {
      (first, second) = try right.divided(room_below)
      (of_halves(:nothing, first), of_halves(:nothing, second))
    }
    :split(left, :nothing) => {
      (first, second) = try left.divided(room_below)
      (of_halves(first, :nothing), of_halves(second, :nothing))
    }
    :split(left, right) => (of_halves(left, :nothing), of_halves(:nothing, right))
  }
}

// Whether the share can be divided that many times, if its two parts take turns at the rest.
pub spec fn Share.can_divide(self, times: Int, room: Size) -> Bool {
  decreases times

  if times <= 0 { return true }
  (first, second) = @divided(room) else return false
  first.can_divide(times / 2, room) and second.can_divide((times - 1) / 2, room)
}

// Returns all that the two shares own, or none if they overlap.
pub fn Share.united(self, other: Share) -> Share? {
  claim if result is some(both) {
    every point: Point { both.owns(point) == (@owns(point) or other.owns(point)) }
  }

  claim if @is_simplest() and other.is_simplest() and result is none {
    @owns(common_point(self, other)) and other.owns(common_point(self, other))
  }

  claim if @is_simplest() and other.is_simplest() {
    (result is none) == any point: Point { @owns(point) and other.owns(point) }
  }

  claim if @is_simplest() and other.is_simplest() and result is some(both) { both.is_simplest() }
  claim if result is some(both) { both.depth() <= max(@depth(), other.depth()) }

  match (self, other) {
    (:nothing, _) => other
    (_, :nothing) => self
    (:split(left, right), :split(other_left, other_right)) =>
      of_halves(try left.united(other_left), try right.united(other_right))
    (:whole, _) | (_, :whole) => none
  }
}

// Returns the rest of the interval.
pub fn Share.complement(self) -> Share {
  claim every point: Point { result.owns(point) == not @owns(point) }
  claim result.is_simplest() and result.depth() <= @depth()

  match self {
    :nothing => :whole
    :whole => :nothing
    :split(left, right) => of_halves(left.complement(), right.complement())
  }
}

// Writes the paper's notation, such as "(1, (0, 1))".
pub fn Share.print_to(self, edit out: Text) {
  claim out.bytes == (old out).bytes + @printed()

  match self {
    :nothing => out.add("0")
    :whole => out.add("1")
    :split(left, right) => {
      out.add("(")
      left.print_to(edit out)
      out.add(", ")
      right.print_to(edit out)
      out.add(")")
    }
  }
}

pub spec fn Share.printed(self) -> [u8] {
  claim result.first() is some('(' | '0' | '1')

  match self {
    :nothing => "0"
    :whole => "1"
    :split(left, right) => "(" + left.printed() + ", " + right.printed() + ")"
  }
}

// A point that both shares own, if there is one.
spec fn common_point(a: Share, b: Share) -> Point {
  match (a, b) {
    (:split(a_left, a_right), :split(b_left, b_right)) => {
      point = common_point(a_left, b_left)
      if a_left.owns(point) and b_left.owns(point) {
        :left(point)
      } else {
        :right(common_point(a_right, b_right))
      }
    }
    (:whole, _) => b.owned_point()
    else => a.owned_point()
  }
}

// A point that the share owns, if there is one.
pub spec fn Share.owned_point(self) -> Point {
  claim if @is_simplest() and self is not :nothing { @owns(result) }

  :split(left, right) = self else return :start
  if left is :nothing { :right(right.owned_point()) } else { :left(left.owned_point()) }
}

// A point that the share doesn't own, if there is one.
pub spec fn Share.unowned_point(self) -> Point {
  claim if @is_simplest() and self is not :whole { not @owns(result) }

  :split(left, right) = self else return :start
  if left is :whole { :right(right.unowned_point()) } else { :left(left.unowned_point()) }
}

// A part of the interval has just one simplest form.
pub proof fn same_points_make_same_tree(a: Share, b: Share) {
  require a.is_simplest(), b.is_simplest()
  require every point: Point { a.owns(point) == b.owns(point) }

  claim a == b

  if a is :split(a_left, a_right) and b is :split(b_left, b_right) {
    prove every point: Point { a_left.owns(point) == b_left.owns(point) } by {
      prove a.owns(:left(point)) == b.owns(:left(point))
    }

    prove every point: Point { a_right.owns(point) == b_right.owns(point) } by {
      prove a.owns(:right(point)) == b.owns(:right(point))
    }

    same_points_make_same_tree(a_left, b_left)
    same_points_make_same_tree(a_right, b_right)
  } else {
    prove a.owns(a.owned_point()) == b.owns(b.owned_point())
    prove a.owns(a.unowned_point()) == b.owns(b.unowned_point())
  }
}
