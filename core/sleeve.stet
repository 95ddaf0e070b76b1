// The pegs that a path has passed and not come back past, from which its taut form can be found in
// logarithmic time.
//
// This is the funnel algorithm of funnel.stet, for a path that may also go back. That one edits its
// chains, and can't undo a pass. Here each pass makes a new snapshot that shares its chains with
// the one before, so going back is just returning to that one.

must not panic

import ./geometry { Point, Side, is_on_segment }
import ./pegs { SortedPegs }
import ./polyline { Polyline }

pub type Sleeve { latest: Frozen<Snapshot> }

// How things stand after a pass. Each polyline is a taut path from the start. `settled` is the part
// that no peg ahead can lift off. The other two go on from there to the latest peg that was passed
// on their side, if it's beyond.
type Snapshot { settled: Polyline, left: Polyline, right: Polyline, last_pass: Pass? }

type Pass { peg: Point, side: Side, before: Sleeve }

pub fn Sleeve.new(start: Point) -> Sleeve {
  line = Polyline(start)
  Sleeve { latest: Frozen.of(Snapshot { settled: line, left: line, right: line, last_pass: none }) }
}

// Follows the path along its next segment, which has to miss every peg.
pub fn Sleeve.follow(edit self, pegs: SortedPegs, from: Point, to: Point) {
  proved require every peg in pegs.points { not is_on_segment(peg, from, to) }

  (from_gap, to_gap) = (pegs.count_before(from), pegs.count_before(to))
  if from_gap <= to_gap {
    for peg in pegs.points[from_gap..to_gap] { @pass(peg, side_passed(peg, from, to)) }
  } else {
    for peg in reverse pegs.points[to_gap..from_gap] { @pass(peg, side_passed(peg, from, to)) }
  }
}

fn side_passed(peg: Point, from: Point, to: Point) -> Side {
  proved require (from <= peg <= to or to <= peg <= from) and not is_on_segment(peg, from, to)

  // A peg that's between the ends and in line with them would be on the segment.
  proof geometry.segments_follow_the_order(peg, from, to)
  peg.side_of(from, to) else never
}

// Returns the taut path from the start to `end`, which is where the last segment ended.
pub fn Sleeve.taut_to(self, end: Point) -> Polyline { @latest.taut_to(end) }

fn Sleeve.pass(edit self, peg: Point, side: Side) {
  pass = Pass { peg, side, before: self }
  @latest = match @latest.last_pass {
    // A path that comes back the way it went has the peg on its other side.
    some(last) if last.peg == peg and last.side != side => last.before.latest
    some(last) if last.peg == peg => Frozen.of(@latest.doubled_back(pass))
    else => Frozen.of(@latest.advanced(pass))
  }
}

// Nothing ahead can lift a path off a peg that it doubles back around.
fn Snapshot.doubled_back(self, take pass: Pass) -> Snapshot {
  settled = @chain(pass.side)
  Snapshot { settled, left: settled, right: settled, last_pass: pass }
}

fn Snapshot.advanced(self, take pass: Pass) -> Snapshot {
  near = @taut_to(pass.peg)

  // If the path catches on pegs across from this one, it's held against them for good.
  settled = @resting_on(pass.side.opposite(), pass.peg)
  match pass.side {
    :left => Snapshot { settled, left: near, right: @right, last_pass: pass }
    :right => Snapshot { settled, left: @left, right: near, last_pass: pass }
  }
}

// The chains bend apart, so the path to a target that's ahead can't rest on both.
fn Snapshot.taut_to(self, target: Point) -> Polyline {
  left = @resting_on(:left, target)
  support = if left.goes_beyond(@settled) { left } else { @resting_on(:right, target) }
  support.extended(target)
}

// Returns a chain without the pegs that the path to a target is lifted off. As in funnel.stet, a
// peg that's exactly in line counts as touched.
fn Snapshot.resting_on(self, side: Side, target: Point) -> Polyline {
  @chain(side).cut_back(@settled, (before, peg) => target.side_of(before, peg) == side.opposite())
}

fn Snapshot.chain(self, side: Side) -> read Polyline {
  if side == :left { @left } else { @right }
}
