// Pulls a path taut among pegs without letting it jump over any, and decides whether two paths pass
// the pegs in equivalent ways. A `Tether` keeps a path taut as its end is driven a step at a time.
//
// A path is a list of points, which are joined by straight segments. It's refused if it's empty, or
// if any part of it is on a peg.

pub module

part tether

must not panic

import ./core/funnel
import ./core/geometry
import ./core/lengths
import ./core/pegs { SortedPegs }
import ./core/polyline { Polyline }
import ./core/record as records
import ./core/route
import ./core/rules/rope
import ./core/sleeve { Sleeve }
import ./core/turns

pub type Point = geometry.Point
pub type Side = geometry.Side
pub type Crossing = records.Crossing
pub type Direction = records.Direction
pub type Contact = funnel.Contact
pub type Refusal = records.Refusal
pub type Collision = records.Collision

// A set of pegs. Make one, and use it for any number of paths.
pub type Board { pub readonly pegs: List<Point>, layout: Frozen<Layout> }
  claim @layout.given == @pegs

// A board's pegs, in a form that its tethers can share without copying them.
type Layout { given: List<Point>, sorted: SortedPegs }
  claim every peg: Point { @sorted.points.has(peg) == @given.has(peg) }

// A path that has been pulled taut. It runs straight from its start to each contact's peg in turn,
// and then to its end.
pub type TautPath {
  pub readonly start: Point,
  pub readonly contacts: List<Contact>,
  pub readonly end: Point,
  pub readonly record: List<Crossing>,

  // The full turns around each of the board's pegs, in the order that they were given. That's the
  // angle that the path sweeps as the peg sees it, without the fraction. Clockwise is negative.
  pub readonly turns: List<Int>,
}

pub TautPath is Equal

pub fn Board.new(pegs: [Point]) -> Board {
  claim result.pegs == pegs

  Board { pegs, layout: Frozen.of(Layout { given: pegs, sorted: SortedPegs(pegs) }) }
}

pub spec fn Board.refuses(self, path: [Point]) -> Bool {
  path.size == 0 or records.hits_a_peg(@pegs, path)
}

// Whether this is the reason to refuse a path: that it's empty, or else the first peg that it
// touches and the first segment that does.
pub spec fn Board.refuses_with(self, path: [Point], refusal: Refusal) -> Bool {
  records.is_refusal_for(@pegs, path, refusal)
}

// Returns the path's crossings of the rays that run north from the pegs, in order, without those
// that undo each other.
pub fn Board.record(self, path: [Point]) -> List<Crossing> fails Refusal {
  claim terminates
  claim fails == @refuses(path)
  claim if fails refusal { @refuses_with(path, refusal) }
  claim if succeeds {
    result == records.reduced(records.path_crossings(@layout.sorted.points, path))
  }

  claim if succeeds { records.is_reduced(result) }

  records.reduced_record(@layout.sorted, path)
}

// Returns whether one path can be moved onto the other, with its ends held still, without passing
// over a peg. That's false if their ends differ. If both are refused, this fails for `a`.
pub fn Board.are_equivalent(self, a: [Point], b: [Point]) -> Bool fails Refusal {
  claim terminates
  claim fails == (@refuses(a) or @refuses(b))
  claim if fails refusal {
    @refuses_with(if @refuses(a) { a } else { b }, refusal)
  }

  claim if succeeds {
    if a.first() == b.first() and a.last() == b.last() {
      result == (@record(a) == @record(b))
    } else {
      not result
    }
  }

  @record(a) == @record(b) and a.first() == b.first() and a.last() == b.last()
}

// Returns the shortest path that this one can shrink to, with its ends held still, without passing
// over a peg.
pub fn Board.tighten(self, path: [Point]) -> TautPath fails Refusal {
  claim terminates
  claim fails == @refuses(path)
  claim if fails refusal { @refuses_with(path, refusal) }
  claim if succeeds { result.record == @record(path) }
  claim if succeeds { result.start == path.first() and result.end == path.last() }
  claim if succeeds {
    every contact in result.contacts { @pegs.has(contact.peg) }
  }

  // It jumps no peg, and has no slack: a rope that's held by the contacts makes just the crossings
  // in the record, and touches no other peg.
  claim if succeeds {
    rope.crossings(@layout.sorted.points, result.start, result.contacts, result.end)
        == result.record
      and rope.touches_just(@pegs, result.start, result.contacts, result.end)
  }

  // There's a count for each peg that was given, of the full turns that the input makes around it.
  claim if succeeds {
    result.turns == @pegs.map(peg => turns.made_around(peg, path))
  }

  record = @record(path)
  start = path[0]
  end = path[path.size - 1]
  prove every peg in @pegs {
    turns.made_around(peg, path) == turns.counted(peg, start, record, end)
  } by {
    turns.record_gives_turns(@layout.sorted, peg, path)
  }

  pulled = @layout.taut_path(start, record, end)
  proof rope.ignores_order_of_pegs(@layout.sorted.points, @pegs, start, pulled.contacts, end)
  pulled
}

// The record has to be the reduced record of a path from `start` to `end` among these pegs.
fn Layout.taut_path(self, start: Point, take record: List<Crossing>, end: Point) -> TautPath {
  proved require every crossing in record { @sorted.points.has(crossing.peg) }
  proved require records.is_reduced(record)
  proved require not @sorted.points.has(start) and not @sorted.points.has(end)

  contacts = route.contacts(@sorted, start, record, end)
  counts = turns.around_each(@given, start, record, end)
  TautPath { start, contacts, end, record, turns: counts }
}

pub proof fn equivalent_paths_tighten_alike(board: Board, a: [Point], b: [Point]) {
  claim if board.tighten(a) returns first and board.tighten(b) returns second {
    board.are_equivalent(a, b) == (first == second)
  }
}

// Returns the start, each contact's peg and the end. These points don't say which side a peg is on,
// so if there's a contact, they're refused as a path.
pub fn TautPath.points(self) -> List<Point> {
  claim result.size == @contacts.size + 2 and result.first() == @start and result.last() == @end
  claim every at, contact in @contacts { result[at + 1] == contact.peg }

  [@start] + @contacts.map(contact => contact.peg) + [@end]
}

// This is never more than the `length` of the path that was tightened.
pub fn TautPath.length(self) -> F64 { length(@points()) }

// Returns the length of any path, as the float that's nearest to its true length.
pub fn length(path: [Point]) -> F64 { lengths.of_path(path) }
