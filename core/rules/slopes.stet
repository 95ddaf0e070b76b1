// The one fact of geometry that the proofs rest on: the lines through a point can be put in order
// of slope.

import ../geometry { Point, is_on_segment, signed_area }

// Compares the lines from a pivot to two other points. It's positive if the one through `a` has the
// smaller slope, and 0 if they're the same line. A vertical line has the greatest slope.
pub spec fn slope_order(pivot: Point, a: Point, b: Point) -> Int {
  if (a < pivot) == (b < pivot) { signed_area(pivot, a, b) } else { -signed_area(pivot, a, b) }
}

// Going from one line to a second, a third and back, the slope rises if and only if it also falls.
pub proof fn are_ordered(pivot: Point, a: Point, b: Point, c: Point) {
  require a != pivot and b != pivot and c != pivot
  claim rises_and_falls(
    slope_order(pivot, a, b),
    slope_order(pivot, b, c),
    slope_order(pivot, c, a),
  )

  u = eastward(pivot, a)
  v = eastward(pivot, b)
  w = eastward(pivot, c)

  // Comparing two lines is comparing the vectors that run east along them.
  prove slope_order(pivot, a, b) == cross(u, v)
      and slope_order(pivot, b, c) == cross(v, w)
      and slope_order(pivot, c, a) == cross(w, u) by {
    order_is_a_cross_product(pivot, a, b)
    order_is_a_cross_product(pivot, b, c)
    order_is_a_cross_product(pivot, c, a)
  }

  vectors_are_ordered(u, v, w)
}

// A point on the first part of a segment is on the whole of it.
pub proof fn part_of_a_segment(point: Point, a: Point, middle: Point, b: Point) {
  require is_on_segment(middle, a, b) and is_on_segment(point, a, middle)
  claim is_on_segment(point, a, b) and (a <= point <= middle or middle <= point <= a)

  if point != a { are_ordered(a, b, middle, point) }
}

spec fn rises_and_falls(a: Int, b: Int, c: Int) -> Bool {
  (a > 0 or b > 0 or c > 0) == (a < 0 or b < 0 or c < 0)
}

spec data Vector { x: Int, y: Int }

spec fn Vector.is_eastward(self) -> Bool { @x > 0 or (@x == 0 and @y > 0) }

spec fn cross(u: Vector, v: Vector) -> Int { u.x * v.y - u.y * v.x }

// The vector from the earlier of two points to the later.
spec fn eastward(a: Point, b: Point) -> Vector {
  if b < a { Vector { x: a.x - b.x, y: a.y - b.y } } else { Vector { x: b.x - a.x, y: b.y - a.y } }
}

proof fn order_is_a_cross_product(pivot: Point, a: Point, b: Point) {
  claim slope_order(pivot, a, b) == cross(eastward(pivot, a), eastward(pivot, b))
}

proof fn vectors_are_ordered(u: Vector, v: Vector, w: Vector) {
  require u.is_eastward() and v.is_eastward() and w.is_eastward()
  claim rises_and_falls(cross(u, v), cross(v, w), cross(w, u))

  // No x is negative, so a positive term needs a negative one to balance it.
  prove cross(u, v) * w.x + cross(v, w) * u.x + cross(w, u) * v.x == 0
}
