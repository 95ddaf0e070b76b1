// What makes one of the funnel's chains right: it's the convex hull of the pegs on its side.

import ../geometry { Point, Side, lean }
import ./slopes
import ./walk { Walk }

// Whether the segment from `a` to `b` keeps on this side the pegs that the walk had there.
pub spec fn keeps(walk: Walk, side: Side, a: Point, b: Point) -> Bool {
  every peg in walk.pegs.points {
    if walk.has_passed(peg, side) and walk.precedes(a, peg) and walk.precedes(peg, b) {
      lean(side, a, b, peg) > 0
    }
  }
}

// The same, for the ray that starts at `a` and goes on through `b`.
pub spec fn clears(walk: Walk, side: Side, a: Point, b: Point) -> Bool {
  every peg in walk.pegs.points {
    if walk.has_passed(peg, side) and walk.precedes(a, peg) { lean(side, a, b, peg) > 0 }
  }
}

pub spec fn tip(apex: Point, chain: [Point]) -> Point { chain.last() else apex }

// Whether a chain heads onward from the apex, keeps this side's pegs there and bends toward them.
pub spec fn hugs(walk: Walk, side: Side, apex: Point, chain: [Point]) -> Bool {
  claim if result and chain.size > 0 { walk.precedes(apex, tip(apex, chain)) }

  first = chain.first() else return true
  walk.precedes(apex, first)
    and keeps(walk, side, apex, first)
    and (chain.size == 1 or rests_on(walk, side, apex, first, chain[1]))
    and hugs(walk, side, first, chain[1..])
}

pub spec fn rests_on(walk: Walk, side: Side, before: Point, peg: Point, after: Point) -> Bool {
  walk.has_passed(peg, side) and lean(side, before, peg, after) >= 0
}

// Whether a chain gets as far as the last peg that the walk has passed on this side.
pub spec fn is_complete(walk: Walk, side: Side, apex: Point, chain: [Point]) -> Bool {
  (chain.size == 0 or walk.has_passed(tip(apex, chain), side)) and every peg in walk.pegs.points {
    not (walk.has_passed(peg, side) and walk.precedes(tip(apex, chain), peg))
  }
}

// What `hugs` asks of a chain's last point.
pub proof fn extending(walk: Walk, side: Side, apex: Point, chain: [Point], next: Point) {
  spec last = tip(apex, chain)
  claim hugs(walk, side, apex, chain + [next])
    == (hugs(walk, side, apex, chain)
      and walk.precedes(last, next)
      and keeps(walk, side, last, next)
      and (chain.size == 0 or rests_on(walk, side, tip(apex, chain[..chain.size - 1]), last, next)))

  if chain.size > 0 { extending(walk, side, chain[0], chain[1..], next) }
}

// A chain's tip and the pegs that it hugs are never across the line of its first segment.
pub proof fn is_convex(walk: Walk, side: Side, apex: Point, chain: [Point], point: Point) {
  require chain.size > 0 and hugs(walk, side, apex, chain) and walk.precedes(apex, point)
  require point == tip(apex, chain)
    or (walk.has_passed(point, side) and walk.precedes(point, tip(apex, chain)))
  claim lean(side, apex, chain[0], point) >= 0

  if walk.precedes(chain[0], point) {
    is_convex(walk, side, chain[0], chain[1..], point)
    slopes.are_ordered(chain[0], apex, chain[1], point)
  }
}

// If the target is across a chain's last segment, a line to it from that segment's start clears all
// the pegs, including the one that it's lifted off.
pub proof fn lifting(walk: Walk, side: Side, before: Point, last: Point, target: Point) {
  require walk.precedes(before, last) and walk.precedes(last, target)
  require walk.precedes(walk.front, target)
  require keeps(walk, side, before, last) and clears(walk, side, last, target)
  require lean(side, before, last, target) < 0
  claim clears(walk, side, before, target)

  prove every peg in walk.pegs.points {
    if walk.has_passed(peg, side) and walk.precedes(before, peg) {
      lean(side, before, target, peg) > 0
    }
  } by {
    if walk.precedes(peg, last) { slopes.are_ordered(before, last, target, peg) }
    if walk.precedes(last, peg) { slopes.are_ordered(target, before, last, peg) }
  }
}

// A ray that's bent away from the pegs that it clears still clears them.
pub proof fn bending_away(walk: Walk, side: Side, apex: Point, bend: Point, next: Point) {
  require walk.precedes(apex, bend) and walk.precedes(bend, next)
  require clears(walk, side, apex, bend) and lean(side, apex, bend, next) <= 0
  claim clears(walk, side, bend, next)

  prove every peg in walk.pegs.points {
    if walk.has_passed(peg, side) and walk.precedes(bend, peg) { lean(side, bend, next, peg) > 0 }
  } by {
    slopes.are_ordered(bend, apex, next, peg)
  }
}

// A ray from the apex that clears a chain's first peg clears all the pegs on that side.
pub proof fn missing_the_first(walk: Walk, side: Side, apex: Point, chain: [Point], target: Point) {
  require hugs(walk, side, apex, chain) and is_complete(walk, side, apex, chain)
  require walk.precedes(apex, target)
    and (chain.size == 0 or lean(side, apex, chain[0], target) < 0)
  claim clears(walk, side, apex, target)

  prove every peg in walk.pegs.points {
    if walk.has_passed(peg, side) and walk.precedes(apex, peg) { lean(side, apex, target, peg) > 0 }
  } by {
    is_convex(walk, side, apex, chain, peg)
    slopes.are_ordered(apex, chain[0], target, peg)
  }
}

// Passing a peg at or beyond a chain's tip doesn't disturb the chain.
pub proof fn walking_on(
  walk: Walk,
  peg: Point,
  peg_side: Side,
  side: Side,
  apex: Point,
  chain: [Point],
) {
  require walk.can_pass(peg, peg_side) and peg != walk.front
  require hugs(walk, side, apex, chain) and not walk.precedes(peg, tip(apex, chain))
  claim hugs(walk.past(peg, peg_side), side, apex, chain)

  if chain.size > 0 { walking_on(walk, peg, peg_side, side, chain[0], chain[1..]) }
}
