// Measures paths.
//
// A length is rounded only once, at the end. If each segment were rounded, a taut path could
// measure more than the path that it came from.

must not panic

import big { Integer, Nat }
import ./geometry { Point }

// A lower and an upper bound on a length times some scale.
type Bounds { low: Nat, high: Nat }

// Returns the float that's nearest to the length of the segments that join the points.
pub fn of_path(path: [Point]) -> F64 {
  narrow_until(path, (bounds, scale) => bounds.nearest_float(scale))
}

// Returns whether a path's true length is over the limit.
pub fn exceeds(path: [Point], limit: u64) -> Bool {
  narrow_until(path, (bounds, scale) => bounds.exceeds(limit, scale))
}

// Bounds a path's length more and more closely, until that settles the answer.
fn narrow_until<T: Plain>(path: [Point], answer_for: fn(Bounds, Nat) -> T?) -> T {
  // A second pass is only needed if the length is very close to a limit, or to a tie between two
  // floats. The passes end, because either every segment has a whole length, and then the bounds
  // are equal, or else the total is irrational, and so is neither of those.
  var scale = Nat.from_u64(1).shl(64)
  loop {
    if answer_for(scaled_bounds(path, scale.mul(scale)), scale) is some(answer) { return answer }
    scale = scale.mul(scale)
  }
}

// A length that's added up a segment at a time. It gives no answer in the rare case that it's too
// close to call, and the caller then has to measure the whole path.
pub type Tally { bounds: Bounds = Bounds { low: Nat.zero(), high: Nat.zero() } }

// With 64 binary places, about one length in 2,000 would be too close to call, so that a tether's
// average step would take time for each of its contacts.
const tally_scale = Nat.from_u64(1).shl(128)
const squared_tally_scale = tally_scale.mul(tally_scale)

pub fn Tally.zero() -> Tally { Tally {} }

pub fn Tally.plus(self, from: Point, to: Point) -> Tally {
  segment = scaled_bounds([from, to], squared_tally_scale)
  Tally {
    bounds: Bounds { low: @bounds.low.add(segment.low), high: @bounds.high.add(segment.high) },
  }
}

pub fn Tally.nearest_float(self) -> F64? { @bounds.nearest_float(tally_scale) }

pub fn Tally.exceeds(self, limit: u64) -> Bool? { @bounds.exceeds(limit, tally_scale) }

// Whether this tally has grown since it was `earlier`. Any segment that goes somewhere adds to it.
pub fn Tally.has_grown_since(self, earlier: Tally) -> Bool {
  @bounds.low.compare(earlier.bounds.low) > 0
}

fn scaled_bounds(path: [Point], squared_scale: Nat) -> Bounds {
  var low = Nat.zero(), inexact_roots = 0
  for at in 1..path.size {
    square = squared_distance(path[at - 1], path[at]).mul(squared_scale)
    root = square.sqrt()
    low = low.add(root)
    if root.mul(root) != square { inexact_roots += 1 }
  }

  Bounds { low, high: low.add(Nat.from_u64(u64(inexact_roots))) }
}

// Returns none if the two bounds round to different floats.
fn Bounds.nearest_float(self, scale: Nat) -> F64? {
  length = unscaled(@low, scale)
  if unscaled(@high, scale) == length { length } else { none }
}

// Returns none if one bound is over the limit and the other isn't.
fn Bounds.exceeds(self, limit: u64, scale: Nat) -> Bool? {
  scaled_limit = Nat.from_u64(limit).mul(scale)
  is_over = @low.compare(scaled_limit) > 0
  if (@high.compare(scaled_limit) > 0) == is_over { is_over } else { none }
}

fn squared_distance(a: Point, b: Point) -> Nat {
  across = Integer.from_i128(i128(b.x) - a.x).magnitude
  up = Integer.from_i128(i128(b.y) - a.y).magnitude
  across.mul(across).add(up.mul(up))
}

fn unscaled(bound: Nat, scale: Nat) -> F64? {
  bound.to_integer().divide_to_float(scale.to_integer())
}
