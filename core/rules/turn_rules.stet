// What a full turn is, said without rays or records, and why the record gives the same count.

part of turns

// Stand on the peg and watch the path. It finishes a turn each time that it comes round to the
// bearing where it started, and loses that turn if it goes back.
pub spec fn made_around(peg: Point, path: [Point]) -> Int {
  max(laps(peg, path, :left), 0) - max(laps(peg, path, :right), 0)
}

// The angle that a path sweeps with the peg on this side of it, in turns, rounded down.
spec fn laps(peg: Point, path: [Point], side: Side) -> Int {
  if path.size < 2 { return 0 }
  last = path.size - 1
  laps(peg, path[..last], side) + laps_gained(peg, path[0], path[last - 1], path[last], side)
}

spec fn laps_gained(peg: Point, start: Point, from: Point, to: Point, side: Side) -> Int {
  if sweeps_to(peg, start, from, to, side) { return 1 }
  if sweeps_to(peg, start, to, from, side) { -1 } else { 0 }
}

// Whether a segment has the peg on this side, starts short of the mark's bearing and gets to it.
spec fn sweeps_to(peg: Point, mark: Point, from: Point, to: Point, side: Side) -> Bool {
  lean(side, peg, from, to) > 0
    and lean(side, peg, from, mark) > 0
    and lean(side, peg, mark, to) >= 0
}

spec fn net_count(peg: Point, crossings: [Crossing]) -> Int {
  crossings.sum(crossing => if crossing.peg == peg { crossing.direction.sign } else { 0 })
}

// The laps of a path, worked out from its ends and its net count of crossings.
spec fn laps_by_ray(peg: Point, start: Point, net: Int, end: Point, side: Side) -> Int {
  match side {
    :left => if has_smaller_angle(peg, end, start) { net - 1 } else { net }
    :right => if has_smaller_angle(peg, start, end) { -net - 1 } else { -net }
  }
}

// The full turns of a path, worked out from its ends and its crossings.
pub spec fn counted(peg: Point, start: Point, crossings: [Crossing], end: Point) -> Int {
  net = net_count(peg, crossings)
  max(laps_by_ray(peg, start, net, end, :left), 0)
    - max(laps_by_ray(peg, start, net, end, :right), 0)
}

pub proof fn record_gives_turns(pegs: SortedPegs, peg: Point, path: [Point]) {
  require pegs.points.has(peg) and path.size > 0 and not record.hits_a_peg(pegs.points, path)

  spec crossings = record.path_crossings(pegs.points, path)
  claim made_around(peg, path)
    == counted(peg, path[0], record.reduced(crossings), path[path.size - 1])

  canceling_keeps_net_count(peg, crossings)
  crossings_give_laps(pegs, peg, path, :left)
  crossings_give_laps(pegs, peg, path, :right)  // Clockwise laps are counted separately.
}

proof fn canceling_keeps_net_count(peg: Point, crossings: [Crossing]) {
  claim net_count(peg, record.reduced(crossings)) == net_count(peg, crossings)

  if crossings.size > 0 {
    canceling_keeps_net_count(peg, crossings[..crossings.size - 1])
  }
}

proof fn crossings_give_laps(pegs: SortedPegs, peg: Point, path: [Point], side: Side) {
  require pegs.points.has(peg) and path.size > 0 and not record.hits_a_peg(pegs.points, path)

  spec net = net_count(peg, record.path_crossings(pegs.points, path))
  claim laps(peg, path, side) == laps_by_ray(peg, path[0], net, path[path.size - 1], side)

  last = path.size - 1
  from = path[max(last - 1, 0)]
  segment_net_count(pegs.points, peg, from, path[last])
  if last > 0 {
    crossings_give_laps(pegs, peg, path[..last], side)
    prove not is_on_segment(peg, path[0], path[0])
    segment_gives_laps(peg, path[0], from, path[last], side)
  }
}

// The sign of a segment's crossing of a peg's ray, or 0 if it has none.
spec fn crossing_sign(peg: Point, from: Point, to: Point) -> Int {
  if from < peg < to and signed_area(from, to, peg) < 0 { return -1 }
  if to < peg < from and signed_area(from, to, peg) > 0 { 1 } else { 0 }
}

proof fn segment_net_count(pegs: [Point], peg: Point, from: Point, to: Point) {
  require every j in 0..pegs.size {
    every i in 0..j { pegs[i] < pegs[j] }
  }

  claim net_count(peg, record.segment_crossings(pegs, from, to))
    == if pegs.has(peg) { crossing_sign(peg, from, to) } else { 0 }

  if pegs.size > 0 {
    segment_net_count(pegs[..pegs.size - 1], peg, from, to)
    segment_net_count(pegs[1..], peg, from, to)
  }
}

proof fn segment_gives_laps(peg: Point, start: Point, from: Point, to: Point, side: Side) {
  require start != peg and not is_on_segment(peg, from, to)
  claim laps_by_ray(peg, start, crossing_sign(peg, from, to), to, side)
    == laps_by_ray(peg, start, 0, from, side) + laps_gained(peg, start, from, to, side)

  geometry.segments_follow_the_order(peg, from, to)
  slopes.are_ordered(peg, start, from, to)
}
