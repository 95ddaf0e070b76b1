// Turns a reduced record back into a path, and pulls that taut.
//
// The route stays south of the pegs, where there are no rays, and only goes north of one to make a
// crossing. Since the record is reduced, it never passes a peg and comes straight back the same
// way, which is what the funnel needs.

must not panic

import ./funnel { Contact, Funnel }
import ./geometry { Point }
import ./pegs { SortedPegs }
import ./record { Crossing }
import ./rules/rope
import ./rules/walk { Walk }

// The record has to be the reduced record of a path from `start` to `end` among these pegs.
pub fn contacts(
  pegs: SortedPegs,
  start: Point,
  crossings: [Crossing],
  end: Point,
) -> List<Contact> {
  proved require every crossing in crossings { pegs.points.has(crossing.peg) }
  proved require record.is_reduced(crossings)
  proved require not pegs.points.has(start) and not pegs.points.has(end)
  claim rope.touches_just(pegs.points, start, result, end)
  claim rope.crossings(pegs.points, start, result, end) == crossings

  var funnel = Funnel(start, proof_only(Walk.toward(pegs, start, crossings.first()?.peg else end)))

  // Gap i is between peg i - 1 and peg i.
  var gap = pegs.count_before(start)
  for at, crossing in crossings {
    invariant funnel.is_sound() and funnel.start == start
    invariant funnel.walk.pegs == pegs and funnel.walk.is_in_gap(gap)
    invariant funnel.walk.crossings == crossings[..at]
    invariant if at == 0 {
      funnel.walk == Walk.toward(pegs, start, crossings.first()?.peg else end)
    } else {
      funnel.walk.front == crossings[at - 1].peg and funnel.walk.run.has(crossings[at - 1])
    }

    west = pegs.count_before(crossing.peg)
    east = pegs.count_up_to(crossing.peg)
    match crossing.direction {
      :clockwise => {
        pass_south(edit funnel, pegs, gap, west)
        funnel.pass(crossing.peg, :right)
        gap = east
      }
      :counterclockwise => {
        pass_south(edit funnel, pegs, gap, east)
        funnel.pass(crossing.peg, :left)
        gap = west
      }
    }
  }

  pass_south(edit funnel, pegs, gap, pegs.count_before(end))

  // The route has now made every crossing, and has no peg left to pass.
  prove funnel.walk.crossings == crossings
  prove funnel.walk.reaches(end) or funnel.walk.front == end
  funnel.finish(end)
}

// Goes from one gap to another, south of all the pegs between them.
fn pass_south(edit funnel: Funnel, pegs: SortedPegs, from: Size, to: Size) {
  require from <= pegs.points.size and to <= pegs.points.size
  proved require funnel.is_sound() and funnel.walk.pegs == pegs and funnel.walk.is_in_gap(from)
  proved require funnel.walk.fits_in_a_list()
  proved require from == to
    or funnel.walk.is_eastward == (from < to)
    or funnel.walk.has_just_crossed()
  claim went_south(old funnel, funnel, from, to)

  if from <= to {
    for at in from..to {
      invariant went_south(old funnel, funnel, from, at)

      funnel.pass(pegs.points[at], :left)
    }
  } else {
    for at in reverse to..from {
      invariant went_south(old funnel, funnel, from, at)

      funnel.pass(pegs.points[at], :right)
    }
  }
}

// Whether the funnel has gone from one gap to another, and crossed no ray on the way.
spec fn went_south(before: Funnel, after: Funnel, from: Int, to: Int) -> Bool {
  if not after.is_sound() or after.start != before.start { return false }
  if from == to { return after.walk == before.walk }
  after.walk.pegs == before.walk.pegs
    and after.walk.crossings == before.walk.crossings
    and after.walk.is_in_gap(to)
    and after.walk.is_eastward == (from < to)
    and after.walk.pegs.points.has(after.walk.front)
    and not after.walk.has_just_crossed()
}
