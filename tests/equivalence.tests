import random
import taut { Board, Crossing, Point }
import ./helpers { peg_at_origin, points }
import ./model
import ./scenes

test "going left around a post differs from going right" {
  left = points([(-3, 0), (0, 1), (3, 0)])
  expect peg_at_origin().are_equivalent(left, points([(-3, 0), (-9, 9), (9, 9), (3, 0)]))
  expect not peg_at_origin().are_equivalent(left, points([(-3, 0), (0, -1), (3, 0)]))
}

test "paths with different ends aren't equivalent, though their records match" {
  path = points([(1, 1), (2, 2)])
  expect not peg_at_origin().are_equivalent(path, points([(1, 1), (2, 3)]))
  expect not peg_at_origin().are_equivalent(path, points([(1, 0), (2, 2)]))
  expect not peg_at_origin().are_equivalent(path, path.reversed())
}

test "either path may be refused, even if the ends differ" {
  good = points([(1, 1), (2, 2)])
  bad = points([(-1, 0), (1, 0)])
  expect peg_at_origin().are_equivalent(good, bad) fails :through_peg(_)
  expect peg_at_origin().are_equivalent(bad, good) fails :through_peg(_)
  expect peg_at_origin().are_equivalent([], bad) fails :empty_path
}

test "equivalence agrees with a model that draws its rays another way" (seed: u64) {
  var rng = random.new(~seed)
  for scene in scenes.batch(seed) {
    // The other path takes a detour from one of the points, and comes back to it.
    at = rng.below(scene.path.size)
    detour = scenes.scatter(edit rng, scene.reach, 2)
    other = scene.path[..at + 1] + detour + scene.path[at..]
    board = Board(scene.pegs)
    if model.hits_a_peg(scene.pegs, other) {
      expect board.are_equivalent(scene.path, other) fails :through_peg(_)
    } else if model.word(scene.pegs, scene.path) == model.word(scene.pegs, other) {
      expect board.are_equivalent(scene.path, other)
    } else {
      expect not board.are_equivalent(scene.path, other)
    }
  }
}

// The rest of these tests move paths, and so judge equivalence without drawing any rays.

test "dragging a segment aside gives an equivalent path unless it sweeps over a peg" (seed: u64) {
  var rng = random.new(~seed)
  for scene in scenes.batch(seed) {
    if scene.path.size < 2 { continue }
    at = rng.between(1, scene.path.size - 1)
    corner = scenes.scatter(edit rng, scene.reach, 1)[0]
    dragged = scene.path[..at] + [corner] + scene.path[at..]
    if model.hits_a_peg(scene.pegs, dragged) { continue }

    (from, to) = (scene.path[at - 1], scene.path[at])
    is_clear = not scene.pegs.any(peg => model.is_inside_triangle(peg, from, corner, to))
    expect Board(scene.pegs).are_equivalent(scene.path, dragged) == is_clear
  }
}

// Returns every walk of this many steps from the origin, along the streets around four blocks.
fn street_walks(steps: Size) -> List<List<Point>> {
  if steps == 0 { return [[Point(0, 0)]] }
  var walks = List<List<Point>>()
  for walk in street_walks(steps - 1) {
    last = walk[walk.size - 1]
    for step in points([(2, 0), (0, 2), (-2, 0), (0, -2)]) {
      next = Point(last.x + step.x, last.y + step.y)
      if next.x.abs() <= 2 and next.y.abs() <= 2 { walks.push(walk + [next]) }
    }
  }

  walks
}

fn without_backtracking(walk: [Point]) -> List<Point> {
  var kept = List<Point>()
  for point in walk {
    if kept.get(kept.size - 2) == point { kept.pop() } else { kept.push(point) }
  }

  kept
}

// With a peg in every block, the only way to move a walk is to add or remove some backtracking.
test "walks around blocks have matching records exactly when one can be moved onto the other" {
  board = Board(points([(1, 1), (-1, 1), (-1, -1), (1, -1)]))
  var records = Map<List<Point>, List<Crossing>>()
  var routes = Map<(Point, List<Crossing>), List<Point>>()
  for walk in street_walks(9) {
    (route, record) = (without_backtracking(walk), board.record(walk))
    expect records.get_or_insert(route, record) == record
    expect routes.get_or_insert((walk[walk.size - 1], record), route) == route
  }
}
