import taut { Board, Forecast, LimitRefusal, Point, Tether }
import ./helpers { on_right, one_post, origin, points }

test "raising the limit allows a drive that was refused" {
  var tether = Tether(one_post(), origin, 10)
  tether.drive([Point(0, 9)])
  around = points([(6, 9), (6, 0)])
  expect tether.drive(around) fails :too_long(0)

  tether.set_limit(11)
  expect tether.limit == 11 and tether.length() == 9.0 and tether.peak() == 9.0
  tether.drive(around)
  expect tether.length() == 10.0 and tether.peak() == 10.816653826391969
}

test "the limit can be lowered below the peak, which stays" {
  var tether = Tether(one_post(), origin, 20)
  tether.drive(points([(0, 9), (0, 2)]))
  tether.set_limit(5)
  expect tether.length() == 2.0 and tether.peak() == 9.0
  expect tether.try_drive([Point(0, 5)]) == Forecast { length: 5.0, peak: 9.0 }
  expect tether.try_drive(points([(0, 5), (0, 6)])) fails :too_long(1)
  expect tether.drive(points([(0, 5), (0, 6)])) fails :too_long(1)
  expect tether.end == Point(0, 2)
}

test "after a lower limit is refused, the old one still governs drives" {
  var tether = Tether(one_post(), origin, 20)
  tether.drive([Point(0, 9)])
  expect tether.set_limit(5) fails :below_length
  expect tether.limit == 20
  tether.drive([Point(0, 15)])

  tether.drive([Point(0, 5)])
  tether.set_limit(5)
  expect tether.limit == 5 and tether.length() == 5.0 and tether.peak() == 15.0
}

test "a tether that had no limit can be given one" {
  var tether = Tether(one_post(), origin)
  tether.drive(points([(3, 5), (4, 4)]))
  tether.set_limit(10)
  expect tether.length() == 6.0 and tether.peak() == 6.0
  expect tether.taut_path().contacts == [on_right(3, 4)]
  tether.drive([Point(6, 0)])
  expect tether.length() == 10.0
  expect tether.drive([Point(7, 0)]) fails :too_long(0)
}

test "the limit can be taken off" {
  var tether = Tether(one_post(), origin, 10)
  tether.drive(points([(3, 5), (6, 0)]))
  tether.set_limit(none)
  expect tether.limit is none
  tether.drive([Point(9, -4)])
  expect tether.length() == 15.0 and tether.peak() == 15.0
}

test "a negative limit is refused, and the old one stays" {
  negative = each(-1, Int.min_value())
  var tether = Tether(one_post(), origin, 10)
  tether.drive([Point(0, 9)])
  expect tether.set_limit(negative) fails :negative_limit
  expect tether.limit == 10
  tether.set_limit(10)
  expect tether.drive(points([(0, 10), (0, 11)])) fails :too_long(1)

  var free = Tether(one_post(), origin)
  expect free.set_limit(negative) fails :negative_limit
  expect free.limit is none
}

test "a new limit doesn't affect another tether on the board" {
  board = one_post()
  var first = Tether(board, origin, 0), second = Tether(board, origin, 0)
  first.set_limit(1)
  first.drive([Point(1, 0)])
  expect second.drive([Point(1, 0)]) fails :too_long(0)
  expect second.limit == 0
}

test "a copy of a tether starts with its limit, and then has its own" {
  var first = Tether(one_post(), origin, 10)
  first.drive(points([(3, 5), (6, 0)]))
  var copied = copy first
  expect copied.limit == 10 and copied.length() == 10.0 and copied.peak() == 10.0

  copied.set_limit(15)
  copied.drive([Point(9, -4)])
  expect copied.length() == 15.0 and copied.peak() == 15.0
  expect first.limit == 10 and first.length() == 10.0 and first.peak() == 10.0
  expect first.drive([Point(9, -4)]) fails :too_long(0)
}

test "a limit may equal the taut length, but not be below it" {
  limit: Int? = each(20, none)
  var tether = Tether(one_post(), origin, limit)

  // The end is only 6 from the anchor, but it's 10 around the peg.
  tether.drive(points([(3, 5), (6, 0)]))
  expect tether.set_limit(each(0, 6, 9)) fails :below_length
  expect tether.limit == limit and tether.end == Point(6, 0) and tether.length() == 10.0
  expect tether.try_drive([Point(9, -4)]).length == 15.0

  tether.set_limit(10)
  expect tether.try_drive([Point(9, -4)]) fails :too_long(0)
}

test "a tether at its anchor can have a limit of 0, unless it's around a peg" {
  var tether = Tether(one_post(), origin)
  tether.set_limit(0)
  expect tether.drive([Point(1, 0)]) fails :too_long(0)

  tether.set_limit(none)
  tether.drive(points([(3, 5), (6, 0), (0, 0)]))
  expect tether.set_limit(0) fails :below_length
}

test "a limit that's below the length is refused, though the length rounds to it" {
  limit = each(1_000_000_000, Int.max_value())
  var tether = Tether(Board([]), origin)
  tether.drive([Point(limit, 1)])
  expect tether.length() == F64(limit)
  expect tether.set_limit(limit) fails :below_length
  tether.drive([Point(limit, 0)])
  tether.set_limit(limit)
  expect tether.set_limit(limit - 1) fails :below_length
}

test "rounding the length up doesn't always give a limit that's accepted" {
  var tether = Tether(Board([]), origin)
  tether.drive([Point(100_000_000, 1)])
  expect tether.length() == 100_000_000.0
  expect tether.set_limit(100_000_000) fails :below_length
  expect tether.set_limit(100_000_001) succeeds
}

test "a limit's refusals explain themselves" {
  expect "{LimitRefusal.negative_limit}" == "the new limit is negative"
  expect "{LimitRefusal.below_length}" == "the tether is already longer than the new limit"
}
