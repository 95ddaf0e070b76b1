import taut { Board, Point }
import ./helpers { orbit, peg_at_origin, points }
import ./model
import ./scenes

test "only finished turns count, and clockwise ones are negative" {
  board = peg_at_origin()
  quarters = each(0..14)
  expect board.tighten(orbit(quarters)).turns == [quarters / 4]
  expect board.tighten(orbit(quarters).reversed()).turns == [-(quarters / 4)]
}

test "turns are listed in the order that the pegs were given, with any repeats" {
  board = Board(points([(9, 9), (1, 1), (-9, 0), (1, 1)]))
  expect board.tighten(orbit(8)).turns == [0, 2, 0, 2]
}

test "a figure of eight turns each way" {
  eight = points([(0, 0), (4, -3), (4, 3), (-4, -3), (-4, 3), (0, 0)])
  expect Board(points([(-2, 0), (2, 0)])).tighten(eight).turns == [-1, 1]
}

test "a loop can hang on two pegs without turning around either" {
  west = points([(0, 0), (-4, 3), (-4, -3), (0, 0)])
  east = points([(0, 0), (4, -3), (4, 3), (0, 0)])
  path = west + east + west.reversed() + east.reversed()
  pulled = Board(points([(-2, 0), (2, 0)])).tighten(path)
  expect pulled.turns == [0, 0]
  expect pulled.length() == 16.0

  // It falls off if either peg is taken away.
  expect Board([Point(each(-2, 2), 0)]).tighten(path).length() == 0.0
}

test "turns agree with the angle that a path sweeps" (seed: u64) {
  for scene in scenes.batch(seed) {
    expected = scene.pegs.map(peg => model.full_turns(peg, scene.path))
    expect Board(scene.pegs).tighten(scene.path).turns == expected
  }
}
