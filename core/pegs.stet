// The pegs, in the order that a path heading east passes them.

must only panic explicitly

import ./geometry { Point }

pub type SortedPegs { pub readonly points: List<Point> }

// A peg that's given twice is kept once, since no path can pass between it and itself.
pub fn SortedPegs.new(pegs: [Point]) -> SortedPegs {
  var points = pegs.sorted()
  points.dedup()
  SortedPegs { points }
}

// Returns how many pegs come before a point, in the order of points.
pub fn SortedPegs.count_before(self, point: Point) -> Size {
  @points.partition_point(peg => peg < point)
}

// Returns how many pegs come before a point or are on it.
pub fn SortedPegs.count_up_to(self, point: Point) -> Size {
  @points.partition_point(peg => peg <= point)
}
