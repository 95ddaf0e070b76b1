import random
import taut { Board, Point }
import ./helpers { points }
import ./model
import ./scenes

fn one_post() -> Board { Board([Point(0, 0)]) }

test "going left around a post differs from going right" {
  left = points([(-3, 0), (0, 1), (3, 0)])
  expect one_post().are_equivalent(left, points([(-3, 0), (-9, 9), (9, 9), (3, 0)]))
  expect not one_post().are_equivalent(left, points([(-3, 0), (0, -1), (3, 0)]))
}

test "paths with different ends aren't equivalent, though their records match" {
  path = points([(1, 1), (2, 2)])
  expect not one_post().are_equivalent(path, points([(1, 1), (2, 3)]))
  expect not one_post().are_equivalent(path, points([(1, 0), (2, 2)]))
  expect not one_post().are_equivalent(path, path.reversed())
}

test "either path may be refused, even if the ends differ" {
  good = points([(1, 1), (2, 2)])
  bad = points([(-1, 0), (1, 0)])
  expect one_post().are_equivalent(good, bad) fails :through_peg(_)
  expect one_post().are_equivalent(bad, good) fails :through_peg(_)
  expect one_post().are_equivalent([], bad) fails :empty_path
}

test "equivalence agrees with a model that draws its rays another way" (seed: u64) {
  var rng = random.new(~seed)
  for scene in scenes.batch(seed) {
    // The other path takes a detour from one of the points, and comes back to it.
    at = rng.below(scene.path.size)
    detour = scenes.scatter(edit rng, scene.reach, 2)
    other = scene.path[..at + 1] + detour + scene.path[at..]
    board = Board(scene.pegs)
    if model.hits_a_peg(scene.pegs, other) {
      expect board.are_equivalent(scene.path, other) fails :through_peg(_)
    } else if model.word(scene.pegs, scene.path) == model.word(scene.pegs, other) {
      expect board.are_equivalent(scene.path, other)
    } else {
      expect not board.are_equivalent(scene.path, other)
    }
  }
}
