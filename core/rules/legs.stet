// A leg is a straight part of a taut path. One that keeps every peg on the side where a walk had it
// makes the same crossings as that stretch of the walk.

import ../geometry { Point, Side, is_on_segment, lean }
import ../record { Crossing, segment_crossings }
import ./chains { keeps }
import ./walk { Walk, crossings_of_pass, direction_around, in_order, north_side }

// A leg goes somewhere, and touches no peg between its ends.
pub spec fn is_leg(pegs: [Point], from: Point, to: Point) -> Bool {
  from != to and every peg in pegs { peg == from or peg == to or not is_on_segment(peg, from, to) }
}

// The crossings of a path that goes around a peg, and passes its ray this many times.
pub spec fn circling(peg: Point, side: Side, count: Int) -> [Crossing] {
  claim result.size == max(count, 0)

  if count <= 0 { return [] }
  circling(peg, side, count - 1) + [Crossing { peg, direction: direction_around(side) }]
}

pub proof fn straightening(walk: Walk, from: Point, to: Point) {
  require walk.precedes(from, to) and (not walk.precedes(walk.front, to) or walk.reaches(to))
  require keeps(walk, :left, from, to) and keeps(walk, :right, from, to)
  claim is_leg(walk.pegs.points, from, to)
  claim walk.run_beyond(from)
    == segment_crossings(walk.pegs.points, from, to)
      + crossings_of_pass(to, walk.side_of(to), walk.is_eastward)
      + walk.run_beyond(to)

  prove every peg in walk.pegs.points {
    peg == from or peg == to or not is_on_segment(peg, from, to)
  } by {
    geometry.segments_follow_the_order(peg, from, to)
  }

  crossings_are_in_order(walk.pegs.points, from, to)
  same_members_sorted(
    walk.run_beyond(from),
    segment_crossings(walk.pegs.points, from, to)
      + crossings_of_pass(to, walk.side_of(to), walk.is_eastward)
      + walk.run_beyond(to),
    (a, b) => walk.precedes(a.peg, b.peg),
  )
}

// A segment crosses the rays of just the pegs that it passes north of, in the order that it does.
proof fn crossings_are_in_order(pegs: [Point], from: Point, to: Point) {
  require from != to
  require every j in 0..pegs.size {
    every i in 0..j { pegs[i] < pegs[j] }
  }

  spec crossings = segment_crossings(pegs, from, to)
  spec side = north_side(from < to)
  claim every crossing: Crossing {
    peg = crossing.peg
    crossings.has(crossing)
      == (pegs.has(peg)
        and in_order(from < to, from, peg)
        and in_order(from < to, peg, to)
        and lean(side, from, to, peg) > 0
        and crossing.direction == direction_around(side))
  }

  claim walk.are_in_order(from < to, crossings)

  if pegs.size > 0 {
    crossings_are_in_order(if from < to { pegs[..pegs.size - 1] } else { pegs[1..] }, from, to)
  }
}
