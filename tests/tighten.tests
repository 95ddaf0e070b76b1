import taut { Board, Point }
import ./helpers { clockwise, on_left, on_right, orbit, peg_at_origin, points }

test "a path that's caught on nothing becomes straight" {
  board = Board(each(points([]), points([(2, -5), (1, 20)])))
  pulled = board.tighten(points([(0, 0), (-5, 9), (7, 7), (3, 4)]))
  expect pulled.points() == points([(0, 0), (3, 4)])
  expect pulled.length() == 5.0
}

test "a path catches on a peg that's in the way" {
  pulled = Board([Point(3, 4)]).tighten(points([(0, 0), (0, 9), (6, 9), (6, 0)]))
  expect pulled.record == [clockwise(3, 4)]
  expect pulled.contacts == [on_right(3, 4)]
  expect pulled.points() == points([(0, 0), (3, 4), (6, 0)])
  expect pulled.length() == 10.0
}

test "a slalom has pegs on alternate sides" {
  board = Board(points([(2, 1), (4, -1), (6, 1)]))
  pulled = board.tighten(points([(0, 0), (2, 5), (4, -5), (6, 5), (8, 0)]))
  expect pulled.contacts == [on_right(2, 1), on_left(4, -1), on_right(6, 1)]
}

test "a slalom through pegs in line is straight, and still notes their sides" {
  board = Board(points([(0, 2), (0, 4), (0, 6)]))
  pulled = board.tighten(points([(0, 0), (5, 2), (-5, 4), (5, 6), (0, 8)]))
  expect pulled.contacts == [on_left(0, 2), on_right(0, 4), on_left(0, 6)]
  expect pulled.length() == 8.0
}

test "loops around one peg are a single contact" {
  board = peg_at_origin()
  expect board.tighten(orbit(1)).contacts == []

  // Running straight past the peg is already half a turn as the peg sees it.
  quarters = each(2..15)
  wraps = (quarters - 2) / 4
  expect board.tighten(orbit(quarters)).contacts == [on_left(0, 0, wraps)]
  expect board.tighten(orbit(quarters).reversed()).contacts == [on_right(0, 0, wraps)]
  expect board.tighten(orbit(quarters)).length() == 10.0
}

test "a bend of over half a circle has the same points as a short one the other way" {
  board = peg_at_origin()
  short = board.tighten(orbit(3).map(point => Point(point.x, -point.y)))
  long = board.tighten(orbit(5))
  expect long.points() == short.points()
  expect short.contacts == [on_right(0, 0)]
  expect long.contacts == [on_left(0, 0)]
}

test "a single point, or a loop around nothing, has no length" {
  path = each(points([(1, 1)]), points([(1, 1), (1, 1), (5, 1), (-5, 5), (1, 1)]))
  pulled = peg_at_origin().tighten(path)
  expect pulled.points() == points([(1, 1), (1, 1)])
  expect pulled.length() == 0.0
}

test "a short path far from the origin has its exact length" {
  far = Int.max_value()
  expect taut.length(points([(far - 3, far), (far, far - 4)])) == 5.0
}

test "tightening refuses what recording does" {
  board = peg_at_origin()
  expect board.tighten(points([(-3, -2), (6, 4)])) fails :through_peg(_)
  expect board.tighten([]) fails :empty_path
}
