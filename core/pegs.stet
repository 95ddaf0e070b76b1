// The pegs, in the order that a path heading east passes them.

must not panic

import ./geometry { Point }

pub type SortedPegs { pub readonly points: List<Point> }
  claim every j in 0..@points.size {
    every i in 0..j { @points[i] < @points[j] }
  }

// A peg that's given twice is kept once, since no path can pass between it and itself.
pub fn SortedPegs.new(pegs: [Point]) -> SortedPegs {
  claim every peg: Point { result.points.has(peg) == pegs.has(peg) }

  var points = pegs.sorted()
  points.dedup()
  SortedPegs { points }
}

pub fn SortedPegs.has(self, point: Point) -> Bool {
  claim result == @points.has(point)

  @points.get(@count_before(point)) == point
}

// Returns how many pegs come before a point, in the order of points.
pub fn SortedPegs.count_before(self, point: Point) -> Size {
  claim result <= @points.size
  claim every at, peg in @points { (at < result) == (peg < point) }

  @points.partition_point(peg => peg < point)
}

// Returns how many pegs come before a point or are on it.
pub fn SortedPegs.count_up_to(self, point: Point) -> Size {
  claim result <= @points.size
  claim every at, peg in @points { (at < result) == (peg <= point) }

  @points.partition_point(peg => peg <= point)
}
