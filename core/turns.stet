// Counts a path's full turns around each peg, from its record and its ends.

part rules/turn_rules

must not panic

import ./geometry { Point, Side, is_on_segment, lean, signed_area }
import ./pegs { SortedPegs }
import ./record { Crossing }
import ./rules/slopes

// Returns a count for each peg, which is negative if the turns are clockwise.
pub fn around_each(pegs: [Point], start: Point, crossings: [Crossing], end: Point) -> List<Int> {
  claim result.size == pegs.size
  claim every at, peg in pegs { result[at] == counted(peg, start, crossings, end) }

  net = net_crossings(crossings)
  pegs.map(peg => full_turns(peg, start, net.get(peg) else 0, end))
}

fn net_crossings(crossings: [Crossing]) -> Map<Point, Int> {
  claim every peg: Point { (result.get(peg) else 0) == net_count(peg, crossings) }

  var net = Map<Point, Int>()
  for at, crossing in crossings {
    invariant every _, count in net { -at <= count <= at }
    invariant every peg: Point { (net.get(peg) else 0) == net_count(peg, crossings[..at]) }

    net.get_or_insert(crossing.peg, 0) += crossing.direction.sign
  }

  net
}

// Each crossing is a turn, except that the last is unfinished if the path ends before it's back at
// the angle where it started.
fn full_turns(peg: Point, start: Point, net: Int, end: Point) -> Int {
  if net > 0 and has_smaller_angle(peg, end, start) { return net - 1 }
  if net < 0 and has_smaller_angle(peg, start, end) { return net + 1 }
  net
}

// Returns whether a sweep counterclockwise from the peg's ray reaches `a` before `b`.
fn has_smaller_angle(peg: Point, a: Point, b: Point) -> Bool {
  // The first half of the sweep covers the points that come before the peg.
  if (a < peg) != (b < peg) { a < peg } else { b.side_of(peg, a) == :left }
}
