// Measures paths.
//
// A length is rounded only once, at the end. If each segment were rounded, a taut path could
// measure more than the path that it came from.

must not panic

import big { Integer, Nat }
import ./geometry { Point }

// Returns the float that's nearest to the length of the segments that join the points.
pub fn of_path(path: [Point]) -> F64 {
  // A second pass is only needed if the length is very close to a tie between two floats. The
  // passes end, because either every segment has a whole length, and then the bounds are equal, or
  // else the total is irrational, and so isn't a tie.
  var scale = Nat.from_u64(1).shl(64)
  loop {
    (low, high) = scaled_bounds(path, scale)
    if unscaled(low, scale) is some(length) and unscaled(high, scale) == length { return length }
    scale = scale.mul(scale)
  }
}

// Returns a lower and an upper bound on the path's length times `scale`.
fn scaled_bounds(path: [Point], scale: Nat) -> (Nat, Nat) {
  squared_scale = scale.mul(scale)
  var low = Nat.zero(), inexact_roots = 0
  for at in 1..path.size {
    square = squared_distance(path[at - 1], path[at]).mul(squared_scale)
    root = square.sqrt()
    low = low.add(root)
    if root.mul(root) != square { inexact_roots += 1 }
  }

  (low, low.add(Nat.from_u64(u64(inexact_roots))))
}

fn squared_distance(a: Point, b: Point) -> Nat {
  across = Integer.from_i128(i128(b.x) - a.x).magnitude
  up = Integer.from_i128(i128(b.y) - a.y).magnitude
  across.mul(across).add(up.mul(up))
}

fn unscaled(bound: Nat, scale: Nat) -> F64? {
  bound.to_integer().divide_to_float(scale.to_integer())
}
