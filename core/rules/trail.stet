// The settled part of a taut path, as the proofs see it, and the ways in which it may grow.

import ../funnel { Touch }
import ../geometry { Point, Side, lean }
import ../record { Crossing, segment_crossings }
import ./chains { clears, hugs, tip }
import ./legs { is_leg }
import ./walk { Walk, direction_around, north_side }

pub spec data Trail { start: Point, touches: List<Touch> }

// The point that the trail comes from to make touch `at`.
pub spec fn Trail.before(self, at: Int) -> Point { @touches.get(at - 1)?.peg else @start }

pub spec fn Trail.apex(self) -> Point { @before(@touches.size) }

pub spec fn Trail.without_last(self) -> Trail {
  require @touches.size > 0

  Trail { ..self, touches: @touches[..@touches.size - 1] }
}

// Whether a path that's heading for `after` could have come this way: it has reversed as often as
// that takes, and it doesn't bend away from the peg.
pub spec fn joins(before: Point, touch: Touch, after: Point) -> Bool {
  ((before < touch.peg) == (touch.peg < after)) == (touch.reversals % 2 == 0)
    and (touch.reversals > 0 or lean(touch.side, before, touch.peg, after) >= 0)
}

pub spec fn Trail.is_taut(self, pegs: [Point]) -> Bool {
  every at, touch in @touches {
    pegs.has(touch.peg)
      and is_leg(pegs, @before(at), touch.peg)
      and (at == 0 or joins(@before(at - 1), @touches[at - 1], touch.peg))
  }
}

pub spec fn Trail.may_head_for(self, next: Point) -> Bool {
  last = @touches.last() else return true
  joins(@before(@touches.size - 1), last, next)
}

// The path passes the peg once more than it reverses, to the north and the south by turns.
pub spec fn crossing_count(before: Point, touch: Touch) -> Int {
  starts_north = touch.side == north_side(before < touch.peg)
  (touch.reversals + if starts_north { 2 } else { 1 }) / 2
}

pub spec fn Trail.crossings(self, pegs: [Point]) -> [Crossing] {
  decreases @touches.size

  last = @touches.last() else return []
  before = @before(@touches.size - 1)
  @without_last().crossings(pegs)
    + segment_crossings(pegs, before, last.peg)
    + legs.circling(last.peg, last.side, crossing_count(before, last))
}

// Whether the trail is the walk pulled taut, as far as the apex.
pub spec fn Trail.follows(self, walk: Walk) -> Bool {
  @is_taut(walk.pegs.points)
    and not walk.pegs.points.has(@start)
    and not walk.precedes(walk.front, @apex())
    and walk.crossings == @crossings(walk.pegs.points) + walk.run_beyond(@apex())
    and @leaves_apex_with(walk)
}

// The two leave the apex on the same heading, and have its peg on the same side.
spec fn Trail.leaves_apex_with(self, walk: Walk) -> Bool {
  last = @touches.last() else return true
  walk.side_of(last.peg) == last.side
    and walk.is_eastward == ((@before(@touches.size - 1) < last.peg) == (last.reversals % 2 == 0))
}

// Whether the trail could go on along a chain, with no slack and without jumping a peg.
pub spec fn Trail.leads_along(self, walk: Walk, side: Side, chain: [Point]) -> Bool {
  first = chain.first() else return true
  hugs(walk, side, @apex(), chain)
    and clears(walk, side.opposite(), @apex(), first)
    and @may_head_for(first)
}

pub spec fn Trail.touching(self, peg: Point, side: Side) -> Trail {
  Trail { ..self, touches: @touches + [Touch { peg, side }] }
}

// A chain's first peg can be settled, and the rest of the chain then leads on from it.
pub proof fn settling(trail: Trail, walk: Walk, side: Side, chain: [Point]) {
  require chain.size > 0 and walk.has_passed(chain[0], side)
  require trail.follows(walk) and trail.leads_along(walk, side, chain)

  spec next = trail.touching(chain[0], side)
  claim next.follows(walk) and next.leads_along(walk, side, chain[1..])

  prove next.without_last() == trail
  legs.straightening(walk, trail.apex(), chain[0])
  if chain.size > 1 {
    chains.bending_away(walk, side.opposite(), trail.apex(), chain[0], chain[1])
  }
}

pub spec fn Trail.along(self, side: Side, chain: [Point]) -> Trail {
  Trail { ..self, touches: @touches + chain.map(peg => Touch { peg, side }) }
}

pub proof fn settling_all(trail: Trail, walk: Walk, side: Side, chain: [Point], rest: [Point]) {
  require chain.size == 0 or walk.has_passed(tip(trail.apex(), chain), side)
  require trail.follows(walk) and trail.leads_along(walk, side, chain + rest)
  decreases chain.size

  spec next = trail.along(side, chain)
  claim next.follows(walk) and next.leads_along(walk, side, rest)
  claim next.apex() == tip(trail.apex(), chain)

  if chain.size > 0 {
    settling(trail, walk, side, chain + rest)
    settling_all(trail.touching(chain[0], side), walk, side, chain[1..], rest)
  }
}

pub proof fn walking_on(trail: Trail, walk: Walk, peg: Point, side: Side) {
  require trail.follows(walk) and walk.can_pass(peg, side) and peg != walk.front
  claim trail.follows(walk.past(peg, side))
}

// When the walk turns around at the apex, one more reversal there keeps the trail in step.
pub proof fn reversing(trail: Trail, next: Trail, walk: Walk, side: Side) {
  require trail.follows(walk) and trail.apex() == walk.front and walk.can_pass(walk.front, side)
  require trail.touches.last() is some(was)
    and next.touches.last() is some(now)
    and now.peg == was.peg
    and now.side == was.side
    and now.reversals == was.reversals + 1
    and next.without_last() == trail.without_last()
  claim next.follows(walk.past(walk.front, side))

  prove walk.run_beyond(walk.front) == []
  prove walk.past(walk.front, side).run_beyond(walk.front) == []
}

// The last leg makes all the crossings that are left.
pub proof fn ending(trail: Trail, walk: Walk, end: Point) {
  require trail.follows(walk) and walk.reaches(end) and trail.leads_along(walk, :left, [end])

  spec pegs = walk.pegs.points
  claim is_leg(pegs, trail.apex(), end)
  claim walk.crossings == trail.crossings(pegs) + segment_crossings(pegs, trail.apex(), end)

  legs.straightening(walk, trail.apex(), end)
}
