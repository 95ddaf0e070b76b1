// Turns a reduced record back into a path, and pulls that taut.
//
// The route stays south of the pegs, where there are no rays, and only goes north of one to make a
// crossing. Since the record is reduced, it never passes a peg and comes straight back the same
// way, which is what the funnel needs.

must only panic explicitly

import ./funnel { Contact, Funnel }
import ./geometry { Point }
import ./pegs { SortedPegs }
import ./record { Crossing }

// The record has to be the reduced record of a path from `start` to `end` among these pegs.
pub fn contacts(
  pegs: SortedPegs,
  start: Point,
  crossings: [Crossing],
  end: Point,
) -> List<Contact> {
  proved require every crossing in crossings { pegs.points.has(crossing.peg) }
  claim every contact in result { pegs.points.has(contact.peg) }

  var string = Funnel(start)

  // Gap i is between peg i - 1 and peg i.
  var gap = pegs.count_before(start)
  for crossing in crossings {
    invariant every point: Point {
      if string.has(point) { pegs.points.has(point) }
    }

    west = pegs.count_before(crossing.peg)
    east = pegs.count_up_to(crossing.peg)
    match crossing.direction {
      :clockwise => {
        pass_south(edit string, pegs, gap, west)
        string.pass(crossing.peg, :right)
        gap = east
      }
      :counterclockwise => {
        pass_south(edit string, pegs, gap, east)
        string.pass(crossing.peg, :left)
        gap = west
      }
    }
  }

  pass_south(edit string, pegs, gap, pegs.count_before(end))
  string.finish(end)
}

// Goes from one gap to another, south of all the pegs between them.
fn pass_south(edit string: Funnel, pegs: SortedPegs, from: Size, to: Size) {
  require from <= pegs.points.size and to <= pegs.points.size
  claim every point: Point {
    if string.has(point) { pegs.points.has(point) or (old string).has(point) }
  }

  if from <= to {
    for peg in pegs.points[from..to] { string.pass(peg, :left) }
  } else {
    for peg in reverse pegs.points[to..from] { string.pass(peg, :right) }
  }
}
