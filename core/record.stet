// Records which rays a path crosses, and cancels the crossings that undo each other.
//
// Each peg's ray runs north, and leans west by too little to reach any other point. So no two rays
// meet, no corner of a path is ever on one, and a point is west of a ray's line exactly when it
// comes before the peg in the order of points.

part rules/record_rules

must not panic

import ./geometry { Point, is_on_segment, signed_area }
import ./pegs { SortedPegs }
import ./rules/slopes

// The way that a path is going around a peg. It's clockwise if it crosses the ray heading east.
pub table Direction | sign: Int {
  clockwise         | -1
  counterclockwise  | 1
}

pub data Crossing { peg: Point, direction: Direction }

// Segment i runs from point i of the path to the next one, if there is one.
pub data Collision { peg: Point, segment: Size }

pub type Refusal = empty_path | through_peg(Collision)

pub Refusal is Shown {
  fn text(self) -> Text {
    match self {
      :empty_path => "the path has no points"
      :through_peg(hit) => "segment {hit.segment} of the path runs through the peg at {hit.peg}"
    }
  }
}

// The first peg that a segment runs into.
pub data Blocked { peg: Point }

pub fn reduced_record(pegs: SortedPegs, path: [Point]) -> List<Crossing> fails Refusal {
  claim fails == (path.size == 0 or hits_a_peg(pegs.points, path))
  claim if fails refusal { is_refusal_for(pegs.points, path, refusal) }
  claim if succeeds { result == reduced(path_crossings(pegs.points, path)) }

  var from = path.first() else fail :empty_path
  var record = List<Crossing>()

  // The first step goes nowhere. It's there so that a path of one point is tested too.
  for at, to in path {
    // Canceling as it goes leaves the same record as canceling at the end would.
    invariant record == reduced(path_crossings(pegs.points, path[..at]))
    invariant from == path[max(at - 1, 0)]

    add_segment(edit record, pegs, from, to) catch blocked {
      fail :through_peg(Collision { peg: blocked.peg, segment: max(at - 1, 0) })
    }

    proof cancels_in_parts(
      [],
      path_crossings(pegs.points, path[..at]),
      segment_crossings(pegs.points, from, to),
    )
    from = to
  }

  record
}

// Adds a segment's crossings to a record. If the segment runs into a peg, this fails, having added
// only those before the peg.
pub fn add_segment(edit record: List<Crossing>, pegs: SortedPegs, from: Point, to: Point)
    fails Blocked {
  claim fails == any peg in pegs.points { is_on_segment(peg, from, to) }
  claim if fails blocked { is_first_on_segment(blocked.peg, pegs.points, from, to) }
  claim if succeeds {
    record == canceled_onto(old record, segment_crossings(pegs.points, from, to))
  }

  prove every peg in pegs.points {
    is_on_segment(peg, from, to)
      == (signed_area(from, to, peg) == 0 and (from <= peg <= to or to <= peg <= from))
  } by {
    geometry.segments_follow_the_order(peg, from, to)
  }

  prove every hit in pegs.points {
    every peg in pegs.points {
      if is_on_segment(hit, from, to) and is_on_segment(peg, from, hit) {
        is_on_segment(peg, from, to) and (from <= peg <= hit or hit <= peg <= from)
      }
    }
  } by {
    slopes.part_of_a_segment(peg, from, hit, to)
  }

  if from <= to {
    proof eastward_skips(pegs.points, from, to, 0, pegs.count_before(from))
    proof eastward_skips(pegs.points, from, to, pegs.count_up_to(to), pegs.points.size)
    for at in pegs.count_before(from)..pegs.count_up_to(to) {
      invariant record == canceled_onto(old record, eastward(pegs.points[..at], from, to))

      peg = pegs.points[at]
      side = peg.side_of(from, to) else fail Blocked { peg }
      if side == :right {
        push_or_cancel(edit record, Crossing { peg, direction: :clockwise })
      }
    }
  } else {
    proof westward_skips(pegs.points, from, to, 0, pegs.count_before(to))
    proof westward_skips(pegs.points, from, to, pegs.count_up_to(from), pegs.points.size)
    for at in reverse pegs.count_before(to)..pegs.count_up_to(from) {
      invariant record == canceled_onto(old record, westward(pegs.points[at..], from, to))

      peg = pegs.points[at]
      side = peg.side_of(from, to) else fail Blocked { peg }
      if side == :left {
        push_or_cancel(edit record, Crossing { peg, direction: :counterclockwise })
      }
    }
  }
}

// Adds the record of a path that goes on from where the first one ended.
pub fn join(edit record: List<Crossing>, later: [Crossing]) {
  claim record == canceled_onto(old record, later)

  for crossing in later { push_or_cancel(edit record, crossing) }
}

fn push_or_cancel(edit record: List<Crossing>, next: Crossing) {
  claim record == followed_by(old record, next)

  if record.last() is some(last) and last.peg == next.peg and last.direction != next.direction {
    record.pop()
  } else {
    record.push(next)
  }
}
