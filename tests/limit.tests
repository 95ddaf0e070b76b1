import taut { Board, Collision, Forecast, Point, Tether }
import ./helpers { one_post, origin, points, post }

test "a drive is refused if the tether runs out halfway, but may use all of it" {
  var tether = Tether(one_post(), origin, 10)
  expect tether.drive(points([(0, 9), (6, 9), (6, 0)])) fails :too_long(1)
  expect tether.end == origin and tether.peak() == 0.0

  expect tether.try_drive(points([(3, 5), (6, 0)])) == Forecast { length: 10.0, peak: 10.0 }
  expect tether.length() == 0.0 and tether.peak() == 0.0
  tether.drive(points([(3, 5), (6, 0)]))
  expect tether.limit == 10 and tether.length() == 10.0 and tether.peak() == 10.0
}

test "the first segment that's refused gives the reason" {
  var tether = Tether(one_post(), origin, 10)
  tether.drive(points([(3, 5), (6, 0)]))
  hit = Collision { peg: post, segment: 1 }
  expect tether.drive(points([(5, 0), (1, 8)])) fails :through_peg(hit)
  expect tether.drive(points([(7, 0), (3, 4)])) fails :too_long(0)
  expect tether.try_drive(points([(5, 0), (1, 8)])) fails :through_peg(hit)
  expect tether.try_drive(points([(7, 0), (3, 4)])) fails :too_long(0)
  expect tether.end == Point(6, 0)
}

test "a segment that runs out of tether and then hits a peg is refused for the peg" {
  var tether = Tether(one_post(), origin, 2)
  hit = Collision { peg: post, segment: 0 }
  expect tether.drive([Point(6, 8)]) fails :through_peg(hit)
}

test "a negative limit is refused, even before an anchor on a peg" {
  expect Tether(one_post(), each(origin, post), each(-1, Int.min_value())) fails :negative_limit
  hit = Collision { peg: post, segment: 0 }
  expect Tether(one_post(), post, 10) fails :through_peg(hit)
}

test "a tether with a limit of 0 can only stay where it is" {
  var tether = Tether(one_post(), origin, 0)
  tether.drive([])
  tether.drive([origin])
  expect tether.drive([Point(1, 0)]) fails :too_long(0)
}

test "a length that's over the limit is refused, though it rounds to the limit" {
  limit = each(1_000_000_000, Int.max_value())
  var tether = Tether(Board([]), origin, limit)
  tether.drive([Point(limit, 0)])
  expect taut.length([origin, Point(limit, 1)]) == F64(limit)
  expect tether.drive([Point(limit, 1)]) fails :too_long(0)
}

test "a length that's at the limit is accepted, though it rounds to more" {
  var tether = Tether(Board([]), origin, 9_007_199_254_740_995)
  tether.drive([Point(9_007_199_254_740_995, 0)])
  expect tether.length() == 9_007_199_254_740_996.0 and tether.peak() == 9_007_199_254_740_996.0
  expect tether.drive([Point(9_007_199_254_740_996, 0)]) fails :too_long(0)
}

test "a tether may be longer than any Int, unless it has a limit" {
  (west, east) = (Point(Int.min_value(), 0), Point(Int.max_value(), 0))
  var free = Tether(Board([]), west), limited = Tether(Board([]), west, Int.max_value())
  free.drive([east])
  expect free.length() == 2.0.powi(64)
  limited.drive([Point(-1, 0)])
  expect limited.drive([origin]) fails :too_long(0)
}

// Weaves a tether north and south of pegs. One more step, to the point that's returned, leaves it
// with these legs.
fn weave(legs: [(Int, Int)], limit: Int?) -> (Tether, Point) {
  var pegs = List<Point>(), end = origin
  for (across, up) in legs {
    if end != origin { pegs.push(end) }
    end = Point(end.x + across, end.y + up)
  }

  var tether = Tether(Board(pegs), origin, limit)
  for at, peg in pegs {
    tether.drive([Point(peg.x, peg.y + if at % 2 == 0 { 1 } else { -1 })])
  }

  (tether, end)
}

fn can_drive(legs: [(Int, Int)], limit: Int) -> Bool {
  var (tether, end) = weave(legs, limit)
  tether.drive([end]) catch :too_long(0) { return false }
  true
}

fn can_set_limit(legs: [(Int, Int)], limit: Int) -> Bool {
  var (tether, end) = weave(legs, none)
  tether.drive([end])
  tether.set_limit(limit) catch :below_length { return false }
  true
}

// These are far closer to the limit than the tether's running total can tell.
test "a length that's next to the limit goes the right way" {
  m = (1 << 59) + 1
  down = (m - 1, -(1 << 30))  // This measures sqrt(m^2 - 1).

  // This is short of 2m by about 2^-179.
  under = [(m, 1), down]
  expect can_drive(under, 2 * m) and not can_drive(under, 2 * m - 1)
  expect can_set_limit(under, 2 * m) and not can_set_limit(under, 2 * m - 1)

  // This is over 4m by about 2^-178.
  over = [(m - 1, 1), down, (m + 1, 1), down]
  expect can_drive(over, 4 * m + 1) and not can_drive(over, 4 * m)
  expect can_set_limit(over, 4 * m + 1) and not can_set_limit(over, 4 * m)
}
