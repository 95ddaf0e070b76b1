// Checks scenes whose coordinates are spread over the range of Int.
//
// An affine map changes no contact and no turn, except that a mirror swaps left and right. So the
// answers for a small scene, which the other tests check, give the answers for its image.
import random { Rng }
import taut { Board, Contact, Point, Tether }
import ./helpers { points }
import ./model
import ./scenes

const low = Int.min_value()
const high = Int.max_value()

// No coordinate of a scene is farther than this from 0.
const reach = 6

// Says where the origin goes, and what a step to the east or the north becomes.
data AffineMap { origin: Point = Point(0, 0), east: Point, north: Point }

fn AffineMap.apply(self, point: Point) -> Point {
  Point(
    @origin.x + (@east.x * point.x + @north.x * point.y),
    @origin.y + (@east.y * point.x + @north.y * point.y),
  )
}

fn AffineMap.is_mirror(self) -> Bool { i128(@east.x) * @north.y < i128(@east.y) * @north.x }

type Distortion = mirror | skew | sliver | far_corner

fn Distortion.draw(self, edit rng: Rng) -> AffineMap {
  most = high / (2 * reach)
  match self {
    :mirror => AffineMap { east: Point(0, high / reach), north: Point(high / reach, 0) }
    :skew => AffineMap {
      east: Point(rng.between(1, most), rng.between(1, most)),
      north: Point(-rng.between(1, most), rng.between(1, most)),
    }
    // This keeps areas as they are, so floats would take all the points to be in line.
    :sliver => AffineMap { east: Point(most, most - 1), north: Point(most - 1, most - 2) }
    // Floats would take all the points to be the same.
    :far_corner => AffineMap {
      origin: Point(high - reach, low + reach),
      east: Point(1, 0),
      north: Point(0, 1),
    }
  }
}

test "a huge image of a scene has the same contacts and turns, and its own length" (seed: u64) {
  var rng = random.new(~seed)
  distortion = each(Distortion.all)
  for scene in scenes.batch(seed) {
    map = distortion.draw(edit rng)
    small = Board(scene.pegs).tighten(scene.path)
    path = scene.path.map(point => map.apply(point))
    huge = Board(scene.pegs.map(peg => map.apply(peg))).tighten(path)

    expect huge.contacts == small.contacts.map(contact => {
      side = if map.is_mirror() { contact.side.opposite() } else { contact.side }
      Contact { ..contact, peg: map.apply(contact.peg), side }
    })

    expect huge.turns == small.turns.map(count => if map.is_mirror() { -count } else { count })

    taut_length = model.exact_length(small.points().map(point => map.apply(point)))
    slack_length = model.exact_length(path)
    expect huge.length() == taut_length
    expect taut.length(path) == slack_length
    expect taut_length <= slack_length
  }
}

test "a tether on a huge image of a scene measures what tightening gives" (seed: u64) {
  var rng = random.new(~seed)
  distortion = each(Distortion.all)
  for scene in scenes.batch(seed).first_items(8) {
    map = distortion.draw(edit rng)
    board = Board(scene.pegs.map(peg => map.apply(peg)))
    path = scene.path.map(point => map.apply(point))
    var tether = Tether(board, path[0])
    for at, point in path {
      tether.drive([point])
      expect tether.length() == board.tighten(path[..=at]).length()
    }
  }
}

test "a lap of the whole plane is one turn, and is longer than any Int" {
  lap = points([(low, low), (high, low), (high, high), (low, high), (low, low)])
  pulled =
    Board(points([(high - 1, low + 1), (high - 1, high - 1), (low + 1, high - 1)])).tighten(lap)
  expect pulled.turns == [1, 1, 1]
  expect pulled.length() == 2.0.powi(66)
}

test "short segments still count after a very long one" {
  long = 1 << 60
  steps = List.filled_by(4097, at => Point(long + at, 0))
  expect taut.length([Point(0, 0)] + steps) == F64(long + 4096)
}
