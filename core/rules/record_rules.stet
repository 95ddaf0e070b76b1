// What a refusal and a reduced record are, said slowly and plainly for the claims, and the lemmas
// that they need.

part of record

pub spec fn hits_a_peg(pegs: [Point], path: [Point]) -> Bool {
  any at in 0..path.size {
    any peg in pegs { is_on_segment(peg, path[max(at - 1, 0)], path[at]) }
  }
}

// Whether this is the reason to give for refusing a path.
pub spec fn is_refusal_for(pegs: [Point], path: [Point], refusal: Refusal) -> Bool {
  match refusal {
    :empty_path => path.size == 0
    :through_peg(hit) => is_first_collision(pegs, path, hit)
  }
}

// The segment runs into the peg, and the path touches no peg before it gets there.
spec fn is_first_collision(pegs: [Point], path: [Point], hit: Collision) -> Bool {
  from = path.get(hit.segment) else return false
  to = path.get(hit.segment + 1) else from
  pegs.has(hit.peg)
    and is_on_segment(hit.peg, from, to)
    and (hit.segment == 0 or not hits_a_peg(pegs, path[..=hit.segment]))
    and every peg in pegs { peg == hit.peg or not is_on_segment(peg, from, hit.peg) }
}

// Whether this is the first peg that a segment runs into.
pub spec fn is_first_on_segment(hit: Point, pegs: [Point], from: Point, to: Point) -> Bool {
  pegs.has(hit)
    and is_on_segment(hit, from, to)
    and every peg in pegs { peg == hit or not is_on_segment(peg, from, hit) }
}

// Whether a path misses every peg, and has this reduced record. The pegs have to be sorted.
pub spec fn is_record_of(pegs: [Point], path: [Point], record: [Crossing]) -> Bool {
  not hits_a_peg(pegs, path) and record == reduced(path_crossings(pegs, path))
}

// Every crossing that a path makes, in order. The pegs have to be sorted.
pub spec fn path_crossings(pegs: [Point], path: [Point]) -> [Crossing] {
  claim every crossing in result { pegs.has(crossing.peg) }

  if path.size == 0 { return [] }
  last = path.size - 1
  path_crossings(pegs, path[..last]) + segment_crossings(pegs, path[max(last - 1, 0)], path[last])
}

pub spec fn segment_crossings(pegs: [Point], from: Point, to: Point) -> [Crossing] {
  if from <= to { eastward(pegs, from, to) } else { westward(pegs, from, to) }
}

spec fn eastward(pegs: [Point], from: Point, to: Point) -> [Crossing] {
  claim every crossing in result { pegs.has(crossing.peg) }

  peg = pegs.last() else return []
  earlier = eastward(pegs[..pegs.size - 1], from, to)
  is_crossed = from < peg < to and signed_area(from, to, peg) < 0
  if is_crossed { earlier + [Crossing { peg, direction: :clockwise }] } else { earlier }
}

spec fn westward(pegs: [Point], from: Point, to: Point) -> [Crossing] {
  claim every crossing in result { pegs.has(crossing.peg) }

  peg = pegs.first() else return []
  earlier = westward(pegs[1..], from, to)
  is_crossed = to < peg < from and signed_area(from, to, peg) > 0
  if is_crossed { earlier + [Crossing { peg, direction: :counterclockwise }] } else { earlier }
}

pub spec fn reduced(crossings: [Crossing]) -> [Crossing] { canceled_onto([], crossings) }

pub spec fn is_reduced(record: [Crossing]) -> Bool {
  every at in 1..record.size { not undoes(record[at - 1], record[at]) }
}

spec fn undoes(a: Crossing, b: Crossing) -> Bool { a.peg == b.peg and a.direction != b.direction }

pub spec fn canceled_onto(record: [Crossing], crossings: [Crossing]) -> [Crossing] {
  claim if is_reduced(record) { is_reduced(result) }
  claim every crossing in result { record.has(crossing) or crossings.has(crossing) }

  last = crossings.last() else return record
  followed_by(canceled_onto(record, crossings[..crossings.size - 1]), last)
}

spec fn followed_by(record: [Crossing], next: Crossing) -> [Crossing] {
  if record.last() is some(last) and undoes(last, next) {
    record[..record.size - 1]
  } else {
    record + [next]
  }
}

proof fn cancels_in_parts(record: [Crossing], a: [Crossing], b: [Crossing]) {
  claim canceled_onto(record, a + b) == canceled_onto(canceled_onto(record, a), b)

  if b.size > 0 { cancels_in_parts(record, a, b[..b.size - 1]) }
}

// Adding a segment to the later of two records and then joining them gives the longer path's
// record.
pub proof fn joining_after_a_segment(
  pegs: [Point],
  path: [Point],
  earlier: [Crossing],
  later: [Crossing],
  to: Point,
) {
  require path.size > 0 and is_reduced(earlier)
  require canceled_onto(earlier, later) == reduced(path_crossings(pegs, path))

  spec added = segment_crossings(pegs, path[path.size - 1], to)
  claim canceled_onto(earlier, canceled_onto(later, added))
    == reduced(path_crossings(pegs, path + [to]))

  canceling_is_associative(earlier, later, added)
  cancels_in_parts([], path_crossings(pegs, path), added)
}

proof fn canceling_is_associative(a: [Crossing], b: [Crossing], c: [Crossing]) {
  require is_reduced(a)
  claim canceled_onto(a, canceled_onto(b, c)) == canceled_onto(canceled_onto(a, b), c)

  if c.size > 0 { canceling_is_associative(a, b, c[..c.size - 1]) }
}

// A run of pegs that a segment doesn't reach adds no crossings.
proof fn eastward_skips(pegs: [Point], from: Point, to: Point, low: Int, high: Int) {
  require 0 <= low <= high <= pegs.size
  require every at in low..high { not (from < pegs[at] < to) }
  claim eastward(pegs[..high], from, to) == eastward(pegs[..low], from, to)

  if low < high { eastward_skips(pegs, from, to, low, high - 1) }
}

proof fn westward_skips(pegs: [Point], from: Point, to: Point, low: Int, high: Int) {
  require 0 <= low <= high <= pegs.size
  require every at in low..high { not (to < pegs[at] < from) }
  claim westward(pegs[low..], from, to) == westward(pegs[high..], from, to)

  if low < high { westward_skips(pegs, from, to, low + 1, high) }
}
