// What proofs remember of a route as it passes one peg after another. None of this is compiled.

import ../geometry { Point, Side }
import ../pegs { SortedPegs }
import ../record { Crossing, Direction }

pub spec type Walk {
  pub readonly pegs: SortedPegs,

  // The last peg that it has passed, or else its start.
  pub readonly front: Point,
  pub readonly is_eastward: Bool,

  // All its crossings so far, and those that it has made since it last turned around.
  pub readonly crossings: List<Crossing> = [],
  pub readonly run: List<Crossing> = [],
}
  claim every crossing in @run {
    @pegs.points.has(crossing.peg)
      and crossing.direction == direction_around(north_side(@is_eastward))
      and not in_order(@is_eastward, @front, crossing.peg)
  }
  claim are_in_order(@is_eastward, @run)

// The side that a peg is on, for a path that passes north of it and so crosses its ray.
pub spec fn north_side(is_eastward: Bool) -> Side {
  if is_eastward { :right } else { :left }
}

pub spec fn direction_around(side: Side) -> Direction {
  if side == :right { :clockwise } else { :counterclockwise }
}

pub spec fn in_order(is_eastward: Bool, a: Point, b: Point) -> Bool {
  if is_eastward { a < b } else { b < a }
}

pub spec fn are_in_order(is_eastward: Bool, crossings: [Crossing]) -> Bool {
  every j in 0..crossings.size {
    every i in 0..j { in_order(is_eastward, crossings[i].peg, crossings[j].peg) }
  }
}

pub spec fn Walk.toward(pegs: SortedPegs, start: Point, goal: Point) -> Walk {
  Walk { pegs, front: start, is_eastward: start < goal }
}

// Whether `a` comes before `b`, on the present heading.
pub spec fn Walk.precedes(self, a: Point, b: Point) -> Bool { in_order(@is_eastward, a, b) }

// Whether the target is ahead, with no peg left to pass on the way.
pub spec fn Walk.reaches(self, target: Point) -> Bool {
  @precedes(@front, target)
    and every peg in @pegs.points { not (@precedes(@front, peg) and @precedes(peg, target)) }
}

// The side that a peg was on, if the walk has passed it since it last turned around.
pub spec fn Walk.side_of(self, peg: Point) -> Side {
  side = north_side(@is_eastward)
  if @run.has(Crossing { peg, direction: direction_around(side) }) { side } else { side.opposite() }
}

pub spec fn Walk.has_passed(self, peg: Point, side: Side) -> Bool {
  @pegs.points.has(peg) and not @precedes(@front, peg) and @side_of(peg) == side
}

// The crossings that the walk has made since it passed a point.
pub spec fn Walk.run_beyond(self, point: Point) -> [Crossing] {
  claim are_in_order(@is_eastward, result)

  @run.filter(crossing => @precedes(point, crossing.peg))
}

// A walk can pass the next peg, or go on around the last one. It can't go back the way it came.
pub spec fn Walk.can_pass(self, peg: Point, side: Side) -> Bool {
  @pegs.points.has(peg) and if peg == @front { side == @side_of(peg) } else { @reaches(peg) }
}

pub spec fn Walk.past(self, peg: Point, side: Side) -> Walk {
  require @can_pass(peg, side)
  claim result.side_of(peg) == side
  claim every earlier: Point {
    if peg != @front and earlier != peg { result.side_of(earlier) == @side_of(earlier) }
  }

  turns_around = peg == @front
  is_eastward = @is_eastward != turns_around
  crossed = crossings_of_pass(peg, side, is_eastward)
  Walk {
    pegs: @pegs,
    front: peg,
    is_eastward,
    crossings: @crossings + crossed,
    run: if turns_around { crossed } else { @run + crossed },
  }
}

pub spec fn crossings_of_pass(peg: Point, side: Side, is_eastward: Bool) -> [Crossing] {
  if side == north_side(is_eastward) {
    [Crossing { peg, direction: direction_around(side) }]
  } else {
    []
  }
}

// Whether the walk is between peg `gap - 1` and peg `gap`.
pub spec fn Walk.is_in_gap(self, gap: Int) -> Bool {
  0 <= gap <= @pegs.points.size and every at, peg in @pegs.points {
    (at < gap) == (peg < @front or (peg == @front and @is_eastward))
  }
}

// Whether the last thing that the walk did was to cross a ray.
pub spec fn Walk.has_just_crossed(self) -> Bool { @side_of(@front) == north_side(@is_eastward) }

// No list has room for more crossings than this, which limits how often a real walk turns around.
pub spec fn Walk.fits_in_a_list(self) -> Bool { @crossings.size <= 1 << 48 }
