import random
import taut { Board, Collision, Point, Refusal }
import ./helpers { clockwise, counterclockwise, points }
import ./model
import ./scenes

fn two_posts() -> Board { Board(points([(4, 0), (0, 0)])) }

test "a path north of the pegs crosses their rays in order, and one to the south crosses none" {
  expect two_posts().record(points([(-2, 1), (6, 1)])) == [clockwise(0, 0), clockwise(4, 0)]
  expect two_posts().record(points([(6, 1), (-2, 1)]))
    == [counterclockwise(4, 0), counterclockwise(0, 0)]
  expect two_posts().record(points([(-2, -1), (6, -1)])) == []
}

test "crossings that undo each other cancel, from the inside out" {
  expect two_posts().record(points([(-2, 1), (6, 1), (-2, 5)])) == []
}

test "crossings with another between them don't cancel" {
  path = points([(-2, 1), (6, 1), (6, -1), (2, -1), (2, 2), (-2, 2)])
  expect two_posts().record(path) == [clockwise(0, 0), clockwise(4, 0), counterclockwise(0, 0)]
}

test "a point due north of a peg is east of its ray" {
  expect two_posts().record(points([(-2, 1), (0, 1), (0, 9)])) == [clockwise(0, 0)]
  expect two_posts().record(points([(2, 1), (0, 1), (0, 9)])) == []
}

test "pegs in one column have separate rays" {
  board = Board(points([(0, 2), (0, 0)]))
  expect board.record(points([(-1, 3), (1, 3)])) == [clockwise(0, 0), clockwise(0, 2)]
  expect board.record(points([(-1, 1), (1, 1)])) == [clockwise(0, 0)]
}

test "a peg that's given twice is crossed once" {
  expect Board(points([(0, 0), (0, 0)])).record(points([(-1, 1), (1, 1)])) == [clockwise(0, 0)]
}

test "a refusal names the first peg that the path runs into" {
  expect two_posts().record(points([(6, 3), (6, 0), (-2, 0)])) fails :through_peg(Collision {
    peg: Point { x: 4, y: 0 },
    segment: 1,
  })
}

test "every call names the collision that the model finds first" (seed: u64) {
  var rng = random.new(~seed)
  for scene in scenes.batch(seed) {
    board = Board(scene.pegs)
    careless = scenes.scatter(edit rng, scene.reach, 1 + rng.below(4))
    path = scene.path.first_items(rng.below(4)) + careless
    if model.first_collision(scene.pegs, path) is some(hit) {
      expect board.record(path) fails :through_peg(hit)
      expect board.tighten(path) fails :through_peg(hit)
      expect board.are_equivalent(scene.path, path) fails :through_peg(hit)
      expect board.are_equivalent(path, path.reversed()) fails :through_peg(hit)
    } else {
      expect board.tighten(path) succeeds
    }
  }
}

test "a path can't start, end, turn or stand on a peg" {
  path = each(
    points([(0, 0), (1, 1)]),
    points([(1, 1), (0, 0)]),
    points([(0, 1), (0, 0), (1, 1)]),
    points([(0, 0)]),
  )
  expect two_posts().record(path) fails :through_peg(Collision {
    peg: Point { x: 0, y: 0 },
    segment: 0,
  })
}

test "an empty path is refused" { expect two_posts().record([]) fails :empty_path }

test "a refusal explains itself" {
  hit = Refusal.through_peg(Collision { peg: Point(4, -1), segment: 2 })
  expect "{hit}" == "segment 2 of the path runs through the peg at (4, -1)"
  expect "{Refusal.empty_path}" == "the path has no points"
}
