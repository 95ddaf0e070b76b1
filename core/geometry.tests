const low = Int.min_value()
const high = Int.max_value()

test "a point is left of a line, right of it or on it" {
  expect Point(3, 1).side_of(Point(0, 0), Point(5, 0)) == :left
  expect Point(3, 1).side_of(Point(5, 0), Point(0, 0)) == :right
  expect Point(9, 0).side_of(Point(0, 0), Point(5, 0)) is none
}

test "sides are exact across the whole range of Int" {
  from = Point(low, low)
  to = Point(high, high)
  expect Point(0, 0).side_of(from, to) is none
  expect Point(high - 1, high).side_of(from, to) == :left
  expect Point(high, high - 1).side_of(from, to) == :right
  expect to.side_of(from, Point(high, low)) == :left
  expect from.side_of(to, Point(high, low)) == :right
}
