// Names the points of the interval, so that claims can say what a tree means. None of this is
// built.

// A point is the start of the interval, or a point of one of its halves.
pub spec type Point = start | left(Point) | right(Point)

pub spec fn Point.is_left(self) -> Bool { self is not :right(_) }

// The same point, as seen from the half that it's in.
pub spec fn Point.inner(self) -> Point {
  match self {
    :start => :start
    :left(point) | :right(point) => point
  }
}
