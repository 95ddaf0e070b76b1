// Points, and exact tests of where they lie. Every Int is a valid coordinate.

must not panic

// x grows to the east, and y to the north.
pub data Point { x: Int, y: Int }

// Points are ordered from west to east, and from south to north where they have the same x.
pub Point is Ordered

pub Point is Shown {
  fn text(self) -> Text { "({@x}, {@y})" }
}

pub fn Point.new(x: Int, y: Int) -> Point { Point { x, y } }

// A side of a path, for someone who walks along it.
pub type Side = left | right

pub fn Side.opposite(self) -> Side {
  if self == :left { :right } else { :left }
}

// Twice the area of a triangle, which is negative if its corners are in clockwise order.
pub spec fn signed_area(a: Point, b: Point, c: Point) -> Int {
  (b.x - a.x) * (c.y - a.y) - (b.y - a.y) * (c.x - a.x)
}

// Positive if the point is on this side of the line through `from` and `to`, and 0 if it's in line.
pub spec fn lean(side: Side, from: Point, to: Point, point: Point) -> Int {
  if side == :left { signed_area(from, to, point) } else { -signed_area(from, to, point) }
}

// The segment includes both of its ends, which may be the same point.
pub spec fn is_on_segment(point: Point, a: Point, b: Point) -> Bool {
  signed_area(a, b, point) == 0
    and min(a.x, b.x) <= point.x <= max(a.x, b.x)
    and min(a.y, b.y) <= point.y <= max(a.y, b.y)
}

// Along any line, the order of points is the order in which they lie.
pub proof fn segments_follow_the_order(point: Point, a: Point, b: Point) {
  claim is_on_segment(point, a, b)
    == (signed_area(a, b, point) == 0 and (a <= point <= b or b <= point <= a))
}

// Returns the side of the line through `from` and `to` that this point is on, or none if it's on
// the line.
pub fn Point.side_of(self, from: Point, to: Point) -> Side? {
  claim (result == :left) == (signed_area(from, to, self) > 0)
  claim (result == :right) == (signed_area(from, to, self) < 0)

  // The area is the sum of these three. Each fits in an i128, though their sum may not.
  first = cross(from, to)
  second = cross(to, self)
  third = cross(self, from)

  // If the first two overflow, they have the same sign, and they outweigh the third.
  partial = first.checked_add(second) else return if first > 0 { :left } else { :right }
  if partial > -third { :left } else if partial < -third { :right } else { none }
}

fn cross(a: Point, b: Point) -> i128 { i128(a.x) * b.y - i128(a.y) * b.x }
