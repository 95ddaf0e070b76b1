// What always holds of a funnel, and why each of its moves keeps that true.

part of funnel

// The settled touches are the walk pulled taut as far as the apex, and either chain can follow
// them.
pub spec fn Funnel.is_sound(self) -> Bool {
  opaque

  @trail().follows(@walk)
    and (@walk.pegs.points.has(@walk.front) or @walk.front == @trail().apex())
    and is_chain(@walk, @trail(), :left, @pegs_on(:left))
    and is_chain(@walk, @trail(), :right, @pegs_on(:right))
}

spec fn Funnel.trail(self) -> Trail { Trail { start: @start, touches: @settled } }

spec fn Funnel.pegs_on(self, side: Side) -> [Point] {
  if side == :left { @left.items() } else { @right.items() }
}

spec fn is_chain(walk: Walk, trail: Trail, side: Side, chain: [Point]) -> Bool {
  trail.leads_along(walk, side, chain)
    and is_complete(walk, side, trail.apex(), chain)
    and (chain.size > 0 or not is_held_by(trail, side))
}

// Whether it takes a peg on this side to hold the path against the apex.
spec fn is_held_by(trail: Trail, side: Side) -> Bool {
  trail.touches.last() is some(last) and last.reversals == 0 and last.side != side
}

// A funnel that's being pulled toward a target. `near` is the chain on the target's side.
spec data Pull {
  walk: Walk,
  trail: Trail,
  near: List<Point>,
  far: List<Point>,
  target: Point,
  side: Side,
}

spec fn Funnel.pull(self, target: Point, side: Side) -> Pull {
  Pull {
    walk: @walk,
    trail: @trail(),
    near: @pegs_on(side),
    far: @pegs_on(side.opposite()),
    target,
    side,
  }
}

spec fn Pull.is_anchored(self) -> Bool {
  @walk.reaches(@target)
    and @trail.follows(@walk)
    and is_chain(@walk, @trail, @side.opposite(), @far)
}

// The line from the near chain's tip to the target clears the pegs that it has been lifted off.
spec fn Pull.is_under_way(self) -> Bool {
  last = tip(@trail.apex(), @near)
  @is_anchored()
    and @trail.leads_along(@walk, @side, @near)
    and clears(@walk, @side, last, @target)
    and if @near.size > 0 {
      @walk.has_passed(last, @side)
    } else {
      not is_held_by(@trail, @side) or @trail.may_head_for(@target)
    }
}

// The near chain leads on to the target, and the far one is out of its way.
spec fn Pull.is_done(self) -> Bool {
  @is_anchored() and @trail.leads_along(@walk, @side, @near + [@target]) and not @is_caught()
}

spec fn Pull.is_caught(self) -> Bool {
  @far.first() is some(peg) and lean(@side, @trail.apex(), peg, @target) <= 0
}

// Either the path rests on the near chain's tip, or that peg can go.
proof fn lifting_off(pull: Pull) {
  require pull.is_under_way() and pull.near.size > 0

  spec apex = pull.trail.apex()
  spec rest = pull.near[..pull.near.size - 1]
  spec last = tip(apex, pull.near)
  spec is_resting = lean(pull.side, tip(apex, rest), last, pull.target) >= 0
  claim if is_resting { pull.is_done() } else { Pull { ..pull, near: rest }.is_under_way() }

  if is_resting {
    chains.extending(pull.walk, pull.side, apex, pull.near, pull.target)
    chains.is_convex(pull.walk, pull.side, apex, pull.near + [pull.target], pull.target)
    if pull.far.size > 0 {
      prove pull.walk.has_passed(pull.near[0], pull.side)
      slopes.are_ordered(apex, pull.far[0], pull.near[0], pull.target)
    }
  } else {
    prove pull.near == rest + [last]
    chains.extending(pull.walk, pull.side, apex, rest, last)
    chains.lifting(pull.walk, pull.side, tip(apex, rest), last, pull.target)
    if rest.size == 0 and is_held_by(pull.trail, pull.side) {
      slopes.are_ordered(apex, pull.trail.without_last().apex(), last, pull.target)
    }
  }
}

// With the near chain gone, a path that misses the far chain runs straight to the target.
proof fn coming_free(pull: Pull) {
  require pull.is_under_way() and pull.near.size == 0 and not pull.is_caught()
  claim pull.is_done()

  apex = pull.trail.apex()
  chains.missing_the_first(pull.walk, pull.side.opposite(), apex, pull.far, pull.target)
  if is_held_by(pull.trail, pull.side.opposite()) {
    slopes.are_ordered(apex, pull.trail.without_last().apex(), pull.far[0], pull.target)
  }
}

// One that doesn't miss it is caught on its first peg for good.
proof fn catching_on(pull: Pull) {
  require pull.is_under_way() and pull.near.size == 0 and pull.is_caught()

  spec caught = pull.trail.touching(pull.far[0], pull.side.opposite())
  claim Pull { ..pull, trail: caught, far: pull.far[1..] }.is_under_way()

  trails.settling(pull.trail, pull.walk, pull.side.opposite(), pull.far)
  chains.bending_away(pull.walk, pull.side, pull.trail.apex(), pull.far[0], pull.target)
}

// Once the walk has passed the target too, that's the new tip of the near chain.
proof fn passing_the_target(pull: Pull) {
  require pull.is_done() and pull.walk.can_pass(pull.target, pull.side)

  spec next = pull.walk.past(pull.target, pull.side)
  claim pull.trail.follows(next)
  claim is_chain(next, pull.trail, pull.side, pull.near + [pull.target])
  claim is_chain(next, pull.trail, pull.side.opposite(), pull.far)

  apex = pull.trail.apex()
  trails.walking_on(pull.trail, pull.walk, pull.target, pull.side)
  chains.walking_on(pull.walk, pull.target, pull.side, pull.side, apex, pull.near + [pull.target])
  chains.walking_on(pull.walk, pull.target, pull.side, pull.side.opposite(), apex, pull.far)
}
