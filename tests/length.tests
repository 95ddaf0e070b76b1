import random
import taut { Board, Point }
import ./helpers { points }
import ./model
import ./scenes { magnified }

test "tightening doesn't lengthen a path that's already straight" {
  path = points([(0, 0), (1, 1), (4, 4)])
  expect Board([]).tighten(path).length() <= taut.length(path)
}

// Adds a point about a third of the way along each segment.
fn with_cuts(path: [Point]) -> List<Point> {
  var cut: List<Point> = [path[0]]
  for at in 1..path.size {
    (from, to) = (path[at - 1], path[at])
    cut += [Point(from.x + (to.x - from.x) / 3, from.y + (to.y - from.y) / 3), to]
  }

  cut
}

// At the greater zoom, the slack is far less than a float can show.
test "tightening doesn't lengthen a path that has almost no slack" (seed: u64) {
  var rng = random.new(~seed)
  zoom = each(1_000_000, Int.max_value() / 13)
  for scene in scenes.batch(seed) {
    board = Board(magnified(scene.pegs, zoom))
    pulled = board.tighten(magnified(scene.path, zoom))

    // No line between two points of a scene has these slopes, so the new path misses every peg.
    corners = pulled.contacts.map(contact => {
      Point(contact.peg.x + 2 * rng.below(2) - 1, contact.peg.y + 26 * rng.below(2) - 13)
    })

    path = with_cuts([pulled.start] + corners + [pulled.end])
    expect board.tighten(path).length() <= taut.length(path)
  }
}

test "a straight path has one length, wherever it's cut or grazes a peg" (x: i32, y: i32) {
  cut = each(1..7)
  (start, middle, end) = (Point(0, 0), Point(cut * x, cut * y), Point(7 * x, 7 * y))
  expect taut.length([start, middle, end]) == taut.length([start, end])
  if start != end {
    around = [start, Point(-Int(y), x), end]
    expect Board([middle]).tighten(around).length() == taut.length([start, end])
  }
}

test "a length is the float that's nearest to the true one" (path: List<Point>) {
  expect taut.length(path) == model.exact_length(path)
}

// From 2^63, floats are 2048 apart. Ties go to the even one, which is down from 1024 and up from
// 3072, so each near miss here has to go the other way.
test "a length that's at or next to a tie between two floats goes the right way" {
  start = Point(Int.min_value(), 0)
  base = 2.0.powi(63)
  expect taut.length([start, Point(1024, 0)]) == base
  expect taut.length([start, Point(3072, 0)]) == base + 4096.0

  // This is over by about 2^-64.
  expect taut.length([start, Point(1024, 1)]) == base + 2048.0

  // With m = 2^61 + 1, the first two segments measure sqrt(m^2 + 1) and sqrt(m^2 - 1). Together,
  // they're short of 2m by about 2^-185.
  first = Point(start.x + (1 << 61) + 1, 1)
  second = Point(first.x + (1 << 61), first.y + (1 << 31))
  expect taut.length([start, first, second, Point(3071, second.y)]) == base + 2048.0

  // With the first one shorter by 1, they're over a whole number by about 2^-123. That's lost
  // unless the rounding of both is allowed for.
  shifted = [first, second, Point(1024, second.y)].map(point => Point(point.x - 1, point.y))
  expect taut.length([start] + shifted) == base + 2048.0
}
