// Slow, plain answers to compare the package with. They call none of its code. Apart from
// `exact_length` and `is_longer_than`, they only work for coordinates that are far from
// overflowing.
import big { Integer, Nat }
import math { tau }
import taut { Collision, Point }

pub fn area(a: Point, b: Point, c: Point) -> Int {
  (b.x - a.x) * (c.y - a.y) - (b.y - a.y) * (c.x - a.x)
}

// The dot product of the vectors from `origin` to the other two points.
pub fn dot(origin: Point, a: Point, b: Point) -> Int {
  (a.x - origin.x) * (b.x - origin.x) + (a.y - origin.y) * (b.y - origin.y)
}

pub fn is_on_segment(peg: Point, a: Point, b: Point) -> Bool {
  area(a, b, peg) == 0 and dot(peg, a, b) <= 0
}

pub fn is_inside_triangle(peg: Point, a: Point, b: Point, c: Point) -> Bool {
  areas = [area(a, b, peg), area(b, c, peg), area(c, a, peg)]
  areas.all(part => part > 0) or areas.all(part => part < 0)
}

pub fn hits_a_peg(pegs: [Point], path: [Point]) -> Bool {
  for at, point in path {
    if pegs.any(peg => is_on_segment(peg, path[max(at - 1, 0)], point)) { return true }
  }

  false
}

// Of the pegs on the first segment that has any, this finds the nearest to its start.
pub fn first_collision(pegs: [Point], path: [Point]) -> Collision? {
  for segment, from in path {
    touched = pegs.filter(peg => is_on_segment(peg, from, path.get(segment + 1) else from))
    if touched.min_by(peg => dot(from, peg, peg)) is some(peg) { return Collision { peg, segment } }
  }

  none
}

// A reduced record for other rays than the package's. These run east at a slope of 1 in 1009, so on
// a grid that's narrower than that, none of them meets a second peg.
pub fn word(pegs: [Point], path: [Point]) -> List<(Point, Bool)> {
  distinct = Set.of(pegs).keys()
  var letters = List<(Point, Bool)>()
  for at in 1..path.size {
    is_rising = height(path[at - 1]) < height(path[at])
    (low, high) = if is_rising { (path[at - 1], path[at]) } else { (path[at], path[at - 1]) }
    var crossed = distinct.filter(peg => {
      height(low) <= height(peg) < height(high) and area(low, high, peg) > 0
    })

    crossed.sort_by(peg => if is_rising { height(peg) } else { -height(peg) })
    for peg in crossed { letters.push((peg, is_rising)) }
  }

  while cancel_one_pair(edit letters) {}
  letters
}

fn height(point: Point) -> Int { 1009 * point.y - point.x }

fn cancel_one_pair(edit letters: List<(Point, Bool)>) -> Bool {
  for at in reverse 1..letters.size {
    if letters[at - 1] == (letters[at].0, not letters[at].1) {
      letters.remove_range(at - 1, at + 1)
      return true
    }
  }

  false
}

pub fn length(path: [Point]) -> F64 {
  var total = 0.0
  for at in 1..path.size { total += F64(dot(path[at - 1], path[at], path[at])).sqrt() }
  total
}

// Works in big integers, to 128 binary places, and only makes a float of the total.
pub fn exact_length(path: [Point]) -> F64 {
  places = 128
  var total = Nat.zero()
  for at in 1..path.size {
    square = squared_gap(path[at - 1].x, path[at].x).add(squared_gap(path[at - 1].y, path[at].y))
    total = total.add(square.shl(2 * places).sqrt())
  }

  (total.to_integer().to_float() else panic("a length fits in a float")) / 2.0.powi(places)
}

// Rounds each segment up, to 256 binary places. So a whole length comes out exact.
pub fn is_longer_than(path: [Point], limit: Int) -> Bool {
  places = 256
  var total = Nat.zero()
  for at in 1..path.size {
    square = squared_gap(path[at - 1].x, path[at].x).add(squared_gap(path[at - 1].y, path[at].y))
    if square.shl(2 * places).checked_sub(Nat.from_u64(1)) is some(just_under) {
      total = total.add(just_under.sqrt()).add(Nat.from_u64(1))
    }
  }

  total.compare(Nat.from_u64(u64(limit)).shl(places)) > 0
}

fn squared_gap(a: Int, b: Int) -> Nat { Integer.from_int(a).sub_int(b).magnitude.pow(2) }

// Adds up the angle that each segment spans, as the peg sees it.
pub fn full_turns(peg: Point, path: [Point]) -> Int {
  var angle = 0.0
  for at in 1..path.size {
    angle += F64(area(peg, path[at - 1], path[at])).atan2(F64(dot(peg, path[at - 1], path[at])))
  }

  // Rounding may leave an exact turn just short. On a small grid, no other angle comes that close.
  count = (angle.abs() / tau + 1e-9).floor().to_int() else panic("the angle is finite")
  if angle < 0.0 { -count } else { count }
}
