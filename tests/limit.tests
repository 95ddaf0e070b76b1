// Examples of a tether's limit, whether it's given at the start or changed later.
import taut { Board, Collision, Forecast, LimitRefusal, Point, Tether }
import ./helpers { on_right, one_post, origin, points, post }

test "a drive is refused if the tether runs out halfway, but may use all of it" {
  var tether = Tether(one_post(), origin, 10)
  expect tether.drive(points([(0, 9), (6, 9), (6, 0)])) fails :too_long(1)
  expect tether.end == origin and tether.peak() == 0.0

  expect tether.try_drive(points([(3, 5), (6, 0)])) == Forecast { length: 10.0, peak: 10.0 }
  expect tether.length() == 0.0 and tether.peak() == 0.0
  tether.drive(points([(3, 5), (6, 0)]))
  expect tether.limit == 10 and tether.length() == 10.0 and tether.peak() == 10.0
}

test "the first segment that's refused gives the reason" {
  var tether = Tether(one_post(), origin, 10)
  tether.drive(points([(3, 5), (6, 0)]))
  hit = Collision { peg: post, segment: 1 }
  expect tether.drive(points([(5, 0), (1, 8)])) fails :through_peg(hit)
  expect tether.drive(points([(7, 0), (3, 4)])) fails :too_long(0)
  expect tether.try_drive(points([(5, 0), (1, 8)])) fails :through_peg(hit)
  expect tether.try_drive(points([(7, 0), (3, 4)])) fails :too_long(0)
  expect tether.end == Point(6, 0)
}

test "a segment that runs out of tether and then hits a peg is refused for the peg" {
  var tether = Tether(one_post(), origin, 2)
  hit = Collision { peg: post, segment: 0 }
  expect tether.drive([Point(6, 8)]) fails :through_peg(hit)
}

test "a negative limit is refused, even before an anchor on a peg" {
  expect Tether(one_post(), each(origin, post), each(-1, Int.min_value())) fails :negative_limit
  hit = Collision { peg: post, segment: 0 }
  expect Tether(one_post(), post, 10) fails :through_peg(hit)
}

test "a tether with a limit of 0 can only stay where it is" {
  var tether = Tether(one_post(), origin, 0)
  tether.drive([])
  tether.drive([origin])
  expect tether.drive([Point(1, 0)]) fails :too_long(0)
}

test "a length that's over the limit is refused, though it rounds to the limit" {
  limit = each(1_000_000_000, Int.max_value())
  var tether = Tether(Board([]), origin, limit)
  tether.drive([Point(limit, 0)])
  expect taut.length([origin, Point(limit, 1)]) == F64(limit)
  expect tether.drive([Point(limit, 1)]) fails :too_long(0)
}

test "a length that's at the limit is accepted, though it rounds to more" {
  var tether = Tether(Board([]), origin, 9_007_199_254_740_995)
  tether.drive([Point(9_007_199_254_740_995, 0)])
  expect tether.length() == 9_007_199_254_740_996.0 and tether.peak() == 9_007_199_254_740_996.0
  expect tether.drive([Point(9_007_199_254_740_996, 0)]) fails :too_long(0)
}

test "a tether may be longer than any Int, unless it has a limit" {
  (west, east) = (Point(Int.min_value(), 0), Point(Int.max_value(), 0))
  var free = Tether(Board([]), west), limited = Tether(Board([]), west, Int.max_value())
  free.drive([east])
  expect free.length() == 2.0.powi(64)
  limited.drive([Point(-1, 0)])
  expect limited.drive([origin]) fails :too_long(0)
}

test "raising the limit allows a drive that was refused" {
  var tether = Tether(one_post(), origin, 10)
  tether.drive([Point(0, 9)])
  around = points([(6, 9), (6, 0)])
  expect tether.drive(around) fails :too_long(0)

  tether.set_limit(11)
  expect tether.limit == 11 and tether.length() == 9.0 and tether.peak() == 9.0
  tether.drive(around)
  expect tether.length() == 10.0 and tether.peak() == 10.816653826391969
}

test "the limit can be lowered below the peak, which stays" {
  var tether = Tether(one_post(), origin, 20)
  tether.drive(points([(0, 9), (0, 2)]))
  tether.set_limit(5)
  expect tether.length() == 2.0 and tether.peak() == 9.0
  expect tether.try_drive([Point(0, 5)]) == Forecast { length: 5.0, peak: 9.0 }
  expect tether.try_drive(points([(0, 5), (0, 6)])) fails :too_long(1)
  expect tether.drive(points([(0, 5), (0, 6)])) fails :too_long(1)
  expect tether.end == Point(0, 2)
}

test "after a lower limit is refused, the old one still governs drives" {
  var tether = Tether(one_post(), origin, 20)
  tether.drive([Point(0, 9)])
  expect tether.set_limit(5) fails :below_length
  expect tether.limit == 20
  tether.drive([Point(0, 15)])

  tether.drive([Point(0, 5)])
  tether.set_limit(5)
  expect tether.limit == 5 and tether.length() == 5.0 and tether.peak() == 15.0
}

test "a tether that had no limit can be given one" {
  var tether = Tether(one_post(), origin)
  tether.drive(points([(3, 5), (4, 4)]))
  tether.set_limit(10)
  expect tether.length() == 6.0 and tether.peak() == 6.0
  expect tether.taut_path().contacts == [on_right(3, 4)]
  tether.drive([Point(6, 0)])
  expect tether.length() == 10.0
  expect tether.drive([Point(7, 0)]) fails :too_long(0)
}

test "the limit can be taken off" {
  var tether = Tether(one_post(), origin, 10)
  tether.drive(points([(3, 5), (6, 0)]))
  tether.set_limit(none)
  expect tether.limit is none
  tether.drive([Point(9, -4)])
  expect tether.length() == 15.0 and tether.peak() == 15.0
}

test "a negative limit is refused, and the old one stays" {
  negative = each(-1, Int.min_value())
  var tether = Tether(one_post(), origin, 10)
  tether.drive([Point(0, 9)])
  expect tether.set_limit(negative) fails :negative_limit
  expect tether.limit == 10
  tether.set_limit(10)
  expect tether.drive(points([(0, 10), (0, 11)])) fails :too_long(1)

  var free = Tether(one_post(), origin)
  expect free.set_limit(negative) fails :negative_limit
  expect free.limit is none
}

test "a new limit doesn't affect another tether on the board" {
  board = one_post()
  var first = Tether(board, origin, 0), second = Tether(board, origin, 0)
  first.set_limit(1)
  first.drive([Point(1, 0)])
  expect second.drive([Point(1, 0)]) fails :too_long(0)
  expect second.limit == 0
}

test "a copy of a tether starts with its limit, and then has its own" {
  var first = Tether(one_post(), origin, 10)
  first.drive(points([(3, 5), (6, 0)]))
  var copied = copy first
  expect copied.limit == 10 and copied.length() == 10.0 and copied.peak() == 10.0

  copied.set_limit(15)
  copied.drive([Point(9, -4)])
  expect copied.length() == 15.0 and copied.peak() == 15.0
  expect first.limit == 10 and first.length() == 10.0 and first.peak() == 10.0
  expect first.drive([Point(9, -4)]) fails :too_long(0)
}

test "a limit may equal the taut length, but not be below it" {
  limit: Int? = each(20, none)
  var tether = Tether(one_post(), origin, limit)

  // The end is only 6 from the anchor, but it's 10 around the peg.
  tether.drive(points([(3, 5), (6, 0)]))
  expect tether.set_limit(each(0, 6, 9)) fails :below_length
  expect tether.limit == limit and tether.end == Point(6, 0) and tether.length() == 10.0
  expect tether.try_drive([Point(9, -4)]).length == 15.0

  tether.set_limit(10)
  expect tether.try_drive([Point(9, -4)]) fails :too_long(0)
}

test "a tether at its anchor can have a limit of 0, unless it's around a peg" {
  var tether = Tether(one_post(), origin)
  tether.set_limit(0)
  expect tether.drive([Point(1, 0)]) fails :too_long(0)

  tether.set_limit(none)
  tether.drive(points([(3, 5), (6, 0), (0, 0)]))
  expect tether.set_limit(0) fails :below_length
}

test "a limit that's below the length is refused, though the length rounds to it" {
  limit = each(1_000_000_000, Int.max_value())
  var tether = Tether(Board([]), origin)
  tether.drive([Point(limit, 1)])
  expect tether.length() == F64(limit)
  expect tether.set_limit(limit) fails :below_length
  tether.drive([Point(limit, 0)])
  tether.set_limit(limit)
  expect tether.set_limit(limit - 1) fails :below_length
}

test "rounding the length up doesn't always give a limit that's accepted" {
  var tether = Tether(Board([]), origin)
  tether.drive([Point(100_000_000, 1)])
  expect tether.length() == 100_000_000.0
  expect tether.set_limit(100_000_000) fails :below_length
  expect tether.set_limit(100_000_001) succeeds
}

test "a limit's refusals explain themselves" {
  expect "{LimitRefusal.negative_limit}" == "the new limit is negative"
  expect "{LimitRefusal.below_length}" == "the tether is already longer than the new limit"
}

// Weaves a tether north and south of pegs. One more step, to the point that's returned, leaves it
// with these legs.
fn weave(legs: [(Int, Int)], limit: Int?) -> (Tether, Point) {
  var pegs = List<Point>(), end = origin
  for (across, up) in legs {
    if end != origin { pegs.push(end) }
    end = Point(end.x + across, end.y + up)
  }

  var tether = Tether(Board(pegs), origin, limit)
  for at, peg in pegs {
    tether.drive([Point(peg.x, peg.y + if at % 2 == 0 { 1 } else { -1 })])
  }

  (tether, end)
}

fn can_drive(legs: [(Int, Int)], limit: Int) -> Bool {
  var (tether, end) = weave(legs, limit)
  tether.drive([end]) catch :too_long(0) { return false }
  true
}

fn can_set_limit(legs: [(Int, Int)], limit: Int) -> Bool {
  var (tether, end) = weave(legs, none)
  tether.drive([end])
  tether.set_limit(limit) catch :below_length { return false }
  true
}

// These are far closer to the limit than the tether's running total can tell.
test "a length that's next to the limit goes the right way" {
  m = (1 << 59) + 1
  down = (m - 1, -(1 << 30))  // This measures sqrt(m^2 - 1).

  // This is short of 2m by about 2^-179.
  under = [(m, 1), down]
  expect can_drive(under, 2 * m) and not can_drive(under, 2 * m - 1)
  expect can_set_limit(under, 2 * m) and not can_set_limit(under, 2 * m - 1)

  // This is over 4m by about 2^-178.
  over = [(m - 1, 1), down, (m + 1, 1), down]
  expect can_drive(over, 4 * m + 1) and not can_drive(over, 4 * m)
  expect can_set_limit(over, 4 * m + 1) and not can_set_limit(over, 4 * m)
}
