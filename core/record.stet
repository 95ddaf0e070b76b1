// Records which rays a path crosses, and cancels the crossings that undo each other.
//
// Each peg's ray runs north, and leans west by too little to reach any other point. So no two rays
// meet, no corner of a path is ever on one, and a point is west of a ray's line exactly when it
// comes before the peg in the order of points.

part record_rules

must not panic

import ./geometry { Point, is_on_segment, signed_area }
import ./pegs { SortedPegs }
import ./slopes

// The way that a path is going around a peg. It's clockwise if it crosses the ray heading east.
pub table Direction | sign: Int {
  clockwise         | -1
  counterclockwise  | 1
}

pub data Crossing { peg: Point, direction: Direction }

// Segment i runs from point i of the path to the next one, if there is one.
pub data Collision { peg: Point, segment: Size }

pub type Refusal = empty_path | through_peg(Collision)

pub Refusal is Shown {
  fn text(self) -> Text {
    match self {
      :empty_path => "the path has no points"
      :through_peg(hit) => "segment {hit.segment} of the path runs through the peg at {hit.peg}"
    }
  }
}

pub fn reduced_record(pegs: SortedPegs, path: [Point]) -> List<Crossing> fails Refusal {
  claim fails == (path.size == 0 or hits_a_peg(pegs.points, path))
  claim if fails refusal { is_refusal_for(pegs.points, path, refusal) }
  claim if succeeds { result == reduced(path_crossings(pegs.points, path)) }

  var from = path.first() else fail :empty_path
  var record = List<Crossing>()

  // The first step goes nowhere. It's there so that a path of one point is tested too.
  for at, to in path {
    // Canceling as it goes leaves the same record as canceling at the end would.
    invariant record == reduced(path_crossings(pegs.points, path[..at]))
    invariant from == path[max(at - 1, 0)]

    if trace_segment(edit record, pegs, from, to) is some(peg) {
      fail :through_peg(Collision { peg, segment: max(at - 1, 0) })
    }

    proof cancels_in_parts(
      [],
      path_crossings(pegs.points, path[..at]),
      segment_crossings(pegs.points, from, to),
    )
    from = to
  }

  record
}

// Returns the first peg that a segment runs into, if there is one.
pub fn first_peg_on(pegs: SortedPegs, from: Point, to: Point) -> Point? {
  claim is_first_on_segment(result, pegs.points, from, to)

  var unused = List<Crossing>()
  trace_segment(edit unused, pegs, from, to)
}

// Brings the record of `path` up to date when the path goes on from its end, and misses every peg.
pub fn extend(
  edit record: List<Crossing>,
  pegs: SortedPegs,
  path: ProofOnly<List<Point>>,
  end: Point,
  points: [Point],
) {
  proved require path.last() == end and is_record_of(pegs.points, path, record)
  proved require not hits_a_peg(pegs.points, [end] + points)
  claim is_record_of(pegs.points, path + points, record)

  for at, to in points {
    invariant is_record_of(pegs.points, path + points[..at], record)

    from = points.get(at - 1) else end
    if trace_segment(edit record, pegs, from, to) is not none { never }
    proof cancels_in_parts(
      [],
      path_crossings(pegs.points, path + points[..at]),
      segment_crossings(pegs.points, from, to),
    )
  }
}

// Adds a segment's crossings to the record. If the segment runs into a peg, this stops there and
// returns that peg.
fn trace_segment(edit record: List<Crossing>, pegs: SortedPegs, from: Point, to: Point) -> Point? {
  claim is_first_on_segment(result, pegs.points, from, to)
  claim if result is none {
    record == canceled_onto(old record, segment_crossings(pegs.points, from, to))
  }

  prove every peg in pegs.points {
    is_on_segment(peg, from, to)
      == (signed_area(from, to, peg) == 0 and (from <= peg <= to or to <= peg <= from))
  } by {
    geometry.segments_follow_the_order(peg, from, to)
  }

  prove every hit in pegs.points {
    every peg in pegs.points {
      if is_on_segment(hit, from, to) and is_on_segment(peg, from, hit) {
        is_on_segment(peg, from, to) and (from <= peg <= hit or hit <= peg <= from)
      }
    }
  } by {
    slopes.part_of_a_segment(peg, from, hit, to)
  }

  if from <= to {
    proof eastward_skips(pegs.points, from, to, 0, pegs.count_before(from))
    proof eastward_skips(pegs.points, from, to, pegs.count_up_to(to), pegs.points.size)
    for at in pegs.count_before(from)..pegs.count_up_to(to) {
      invariant record == canceled_onto(old record, eastward(pegs.points[..at], from, to))

      peg = pegs.points[at]
      side = peg.side_of(from, to) else return peg
      if side == :right {
        push_or_cancel(edit record, Crossing { peg, direction: :clockwise })
      }
    }
  } else {
    proof westward_skips(pegs.points, from, to, 0, pegs.count_before(to))
    proof westward_skips(pegs.points, from, to, pegs.count_up_to(from), pegs.points.size)
    for at in reverse pegs.count_before(to)..pegs.count_up_to(from) {
      invariant record == canceled_onto(old record, westward(pegs.points[at..], from, to))

      peg = pegs.points[at]
      side = peg.side_of(from, to) else return peg
      if side == :left {
        push_or_cancel(edit record, Crossing { peg, direction: :counterclockwise })
      }
    }
  }

  none
}

fn push_or_cancel(edit record: List<Crossing>, next: Crossing) {
  claim record == followed_by(old record, next)

  if record.last() is some(last) and last.peg == next.peg and last.direction != next.direction {
    record.pop()
  } else {
    record.push(next)
  }
}
