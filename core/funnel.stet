// The funnel algorithm, which finds the shortest path that passes a series of pegs on given sides.

part rules/funnel_rules

must not panic

import ./geometry { Point, Side, lean }
import ./rules/chains { clears, is_complete, tip }
import ./rules/rope
import ./rules/slopes
import ./rules/trail as trails { Trail }
import ./rules/walk { Walk }

// A place where the taut path touches a peg. The path bends toward `side`, which is the side that
// the peg is on, or else runs straight on. `wraps` counts the complete loops that it makes around
// the peg here, on top of that bend.
pub data Contact { peg: Point, side: Side, wraps: Size }

// `reversals` counts how often the path turns between eastward and westward at this peg.
pub data Touch { peg: Point, side: Side, reversals: Size = 0 }

// The last settled point is the apex. Each chain is the shortest path from there to the latest peg
// that was passed on its side, and later pegs may still lift the path off it.
pub type Funnel {
  pub readonly start: Point,
  settled: List<Touch> = [],
  left: Deque<Point> = Deque(),
  right: Deque<Point> = Deque(),
  pub readonly walk: ProofOnly<Walk>,
}

pub fn Funnel.new(start: Point, walk: ProofOnly<Walk>) -> Funnel {
  proved require walk.front == start and walk.crossings == [] and walk.run == []
  proved require not walk.pegs.points.has(start)
  claim result.is_sound() and result.start == start and result.walk == walk

  Funnel { start, walk }
}

// Extends the path past a peg, which is on the given side of it. The peg has to be the next one in
// the direction that the path is heading, or else the last one again, which turns the path around.
pub fn Funnel.pass(edit self, peg: Point, side: Side) {
  proved require @is_sound() and @walk.can_pass(peg, side) and @walk.fits_in_a_list()
  claim @is_sound() and @start == old @start and @walk == (old @walk).past(peg, side)

  if peg != (@chain(side).last() else @apex()) {
    @advance(peg, side)
  } else {
    @double_back(peg, side)
  }
}

fn Funnel.advance(edit self, peg: Point, side: Side) {
  proved require @is_sound() and @walk.can_pass(peg, side) and peg != @walk.front
  claim @is_sound() and @start == old @start and @walk == (old @walk).past(peg, side)

  @pull_toward(peg, side)
  proof passing_the_target(@pull(peg, side))
  @chain(side).push_back(peg)
  @walk = proof_only(@walk.past(peg, side))
}

// Nothing can lift a path off a peg that it doubles back around.
fn Funnel.double_back(edit self, peg: Point, side: Side) {
  proved require @is_sound() and @walk.can_pass(peg, side) and peg == @walk.front
  proved require @walk.fits_in_a_list()
  claim @is_sound() and @start == old @start and @walk == (old @walk).past(peg, side)

  proof trails.settling_all(@trail(), @walk, side, @pegs_on(side), [])
  @settle_chain(side)
  spec arrived = @trail()
  edit touch = @settled.last() else never  // A path doesn't start on a peg.
  touch.reversals += 1
  proof trails.reversing(arrived, @trail(), @walk, side)
  @walk = proof_only(@walk.past(peg, side))
}

pub fn Funnel.finish(take self, end: Point) -> List<Contact> {
  proved require @is_sound() and not @walk.pegs.points.has(end)
  proved require @walk.reaches(end) or @walk.front == end
  spec pegs = (old @walk).pegs.points
  claim rope.touches_just(pegs, old @start, result, end)
  claim rope.crossings(pegs, old @start, result, end) == (old @walk).crossings

  // A loop that has passed no peg has no heading, and nothing to pull against.
  if end == @apex() { return [] }

  // The end is on neither side, so either chain can lead to it.
  @pull_toward(end, :left)
  proof chains.extending(@walk, :left, @trail().apex(), @pegs_on(:left), end)
  proof trails.settling_all(@trail(), @walk, :left, @pegs_on(:left), [end])
  @settle_chain(:left)
  proof trails.ending(@trail(), @walk, end)

  contacts = @contacts(end)
  proof rope.follows_the_trail(pegs, @trail(), contacts, end)
  contacts
}

fn Funnel.contacts(self, end: Point) -> List<Contact> {
  proved require @trail().is_taut(@walk.pegs.points) and @trail().may_head_for(end)
  claim result.size == @settled.size
  claim every at, touch in @settled {
    rope.stands_for(result[at], @trail().before(at), touch, @settled.get(at + 1)?.peg else end)
  }

  List.filled_by(@settled.size, at => {
    touch = @settled[at]
    before = @settled.get(at - 1)?.peg else @start
    after = @settled.get(at + 1)?.peg else end
    Contact { peg: touch.peg, side: touch.side, wraps: touch.wraps(before, after) }
  })
}

fn Funnel.apex(self) -> Point { @settled.last()?.peg else @start }

fn Funnel.chain(self, side: Side) -> edit Deque<Point> {
  if side == :left { @left } else { @right }
}

// Makes this side's chain the pegs that the shortest path from the apex to the target touches. A
// peg that's exactly in line counts as touched, or the result wouldn't say which side it's on.
fn Funnel.pull_toward(edit self, target: Point, side: Side) {
  proved require @is_sound() and @walk.reaches(target)
  claim @pull(target, side).is_done() and @start == old @start and @walk == old @walk

  other_side = side.opposite()
  while @chain(side).last() is some(peg) {
    invariant @pull(target, side).is_under_way()

    proof lifting_off(@pull(target, side))
    before = @chain(side).get(@chain(side).size - 2) else @apex()
    if target.side_of(before, peg) != other_side { return }
    @chain(side).pop_back()
  }

  // The path has come off every peg on this side, so it may now catch on those across from it.
  while @chain(other_side).first() is some(peg) and target.side_of(@apex(), peg) != side {
    invariant @pull(target, side).is_under_way() and @pegs_on(side).size == 0

    proof catching_on(@pull(target, side))
    @settled.push(Touch { peg, side: other_side })
    @chain(other_side).pop_front()
  }

  proof coming_free(@pull(target, side))
}

fn Funnel.settle_chain(edit self, side: Side) {
  spec whole = (old self).trail().along(side, (old self).pegs_on(side))
  claim @trail() == whole and @left.size == 0 and @right.size == 0 and @walk == old @walk

  while @chain(side).pop_front() is some(peg) {
    invariant @trail().along(side, @pegs_on(side)) == whole
    decreases @left.size + @right.size

    @settled.push(Touch { peg, side })
  }

  @chain(side.opposite()).clear()
}

// Two reversals make a loop, but the last loop falls short if the path leaves it before it's back
// on the heading that it arrived with.
fn Touch.wraps(self, before: Point, after: Point) -> Size {
  proved require trails.joins(before, self, after)
  claim rope.stands_for(Contact { peg: @peg, side: @side, wraps: result }, before, self, after)

  falls_short = @reversals % 2 == 0 and after.side_of(before, @peg) == @side.opposite()
  if falls_short { @reversals / 2 - 1 } else { @reversals / 2 }
}
