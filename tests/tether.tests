import taut { Board, Collision, DriveRefusal, Point, Tether, TetherRefusal }
import ./helpers { clockwise, counterclockwise, on_left, on_right, one_post, origin, points, post }

test "a tether catches on a peg, and lets it go when it's driven back" {
  var tether = Tether(one_post(), origin)
  expect tether.limit is none and tether.length() == 0.0 and tether.peak() == 0.0
  tether.drive([Point(0, 9)])
  expect tether.length() == 9.0
  tether.drive([Point(6, 9)])
  expect tether.length() == 10.816653826391969
  tether.drive([Point(6, 0)])
  expect tether.length() == 10.0 and tether.peak() == 10.816653826391969
  expect tether.anchor == origin and tether.end == Point(6, 0)
  expect tether.taut_path().contacts == [on_right(3, 4)]

  tether.drive(points([(6, 9), (0, 9), (0, 0)]))
  expect tether.length() == 0.0 and tether.peak() == 10.816653826391969
  expect tether.taut_path().record == [] and tether.taut_path().contacts == []
}

test "a tether wraps a peg, and unwraps it" {
  var tether = Tether(one_post(), origin, 10)
  for _ in 0..3 { tether.drive(points([(3, 5), (4, 4), (3, 3), (2, 4)])) }
  expect tether.length() == 6.0 and tether.peak() == 6.0
  wound = tether.taut_path()
  expect wound.record == List.filled(3, clockwise(3, 4))
  expect wound.contacts == [on_right(3, 4, 2)] and wound.turns == [-3]

  for _ in 0..2 { tether.drive(points([(3, 3), (4, 4), (3, 5), (2, 4)])) }
  expect tether.length() == 6.0
  unwound = tether.taut_path()
  expect unwound.record == [clockwise(3, 4)]
  expect unwound.contacts == [on_right(3, 4)] and unwound.turns == [-1]
}

test "a tether wraps a peg that's given twice as it would one" {
  var tether = Tether(Board([post, Point(9, 9), post]), origin)
  for _ in 0..3 { tether.drive(points([(3, 5), (4, 4), (3, 3), (2, 4)])) }
  expect tether.length() == 6.0 and tether.peak() == 6.0
  wound = tether.taut_path()
  expect wound.record == List.filled(3, clockwise(3, 4))
  expect wound.contacts == [on_right(3, 4, 2)] and wound.turns == [-3, 0, -3]
}

test "a distant peg is in a tether's record, though it's never touched" {
  var tether = Tether(Board(points([(1, 0), (5, 0), (3, -1000)])), origin)
  tether.drive(points([(0, 1), (6, 1), (6, -1), (0, -1), (0, 0)]))
  lap = tether.taut_path()
  expect lap.record
    == [clockwise(1, 0), clockwise(3, -1000), clockwise(5, 0), counterclockwise(3, -1000)]
  expect lap.contacts == [on_right(1, 0), on_right(5, 0), on_right(1, 0)]
  expect lap.turns == [-1, -1, 0]
  expect tether.length() == 10.0 and tether.peak() == 10.099019513592784
}

test "a tether grazes pegs in line, comes off them and catches on them again" {
  var tether = Tether(Board(points([(2, 0), (4, 0)])), origin, 6)
  both = points([(2, 0), (4, 0)]).map(peg => on_right(peg.x, peg.y))
  tether.drive(points([(3, 1), (6, 0)]))
  expect tether.length() == 6.0 and tether.taut_path().contacts == both
  tether.drive([Point(5, 1)])
  expect tether.length() == 5.0990195135927845 and tether.taut_path().contacts == []
  tether.drive([Point(5, -1)])
  expect tether.length() == 5.414213562373095 and tether.taut_path().contacts == both
  expect tether.peak() == 6.0
}

test "a drive through a peg is refused whole" {
  var tether = Tether(one_post(), origin)
  tether.drive(points([(3, 5), (6, 0)]))
  before = tether.taut_path()
  expect tether.drive(points([(5, 0), (1, 8)])) fails :through_peg(Collision {
    peg: post,
    segment: 1,
  })

  expect tether.end == Point(6, 0) and tether.taut_path() == before
  expect tether.length() == 10.0 and tether.peak() == 10.0
}

test "a tether that lies straight along pegs can't be driven back through them" {
  var tether = Tether(Board(points([(0, 2), (0, 4), (0, 6)])), origin)
  tether.drive(points([(1, 2), (-1, 4), (1, 6), (0, 8)]))
  before = tether.taut_path()
  expect before.contacts == [on_left(0, 2), on_right(0, 4), on_left(0, 6)]
  expect tether.length() == 8.0 and tether.peak() == 8.0

  hit = Collision { peg: Point(0, 6), segment: 0 }
  expect tether.try_drive([origin]) fails :through_peg(hit)
  expect tether.drive([origin]) fails :through_peg(hit)
  expect tether.end == Point(0, 8) and tether.taut_path() == before
  expect tether.length() == 8.0 and tether.peak() == 8.0
}

test "an anchor can't be on a peg" {
  expect Tether(one_post(), post) fails :through_peg(Collision { peg: post, segment: 0 })
}

test "tethers on one board don't affect each other, and can outlive it" {
  var (over, under) = two_tethers()
  over.drive(points([(0, 9), (6, 9)]))
  under.drive(points([(6, 0)]))
  var copied = copy over
  over.drive(points([(6, 0)]))
  copied.drive(points([(0, 9), (0, 0), (6, 0)]))
  expect over.taut_path().contacts == [on_right(3, 4)]
  expect under.taut_path().contacts == [] and copied.taut_path().contacts == []
  expect [over.length(), under.length(), copied.length()] == [10.0, 6.0, 6.0]
}

fn two_tethers() -> (Tether, Tether) {
  board = one_post()
  (Tether(board, origin), Tether(board, origin))
}

test "a tether's refusals explain themselves" {
  hit = Collision { peg: post, segment: 2 }
  expect "{TetherRefusal.through_peg(hit)}" == "the anchor is on the peg at (3, 4)"
  expect "{DriveRefusal.through_peg(hit)}"
    == "segment 2 of the drive runs through the peg at (3, 4)"
  expect "{TetherRefusal.negative_limit}" == "the tether's limit is negative"
  expect "{DriveRefusal.too_long(2)}" == "segment 2 of the drive needs more tether than the limit"
}
