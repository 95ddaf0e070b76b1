fn through(start: Point, points: [Point]) -> Polyline {
  var line = Polyline(start)
  for point in points { line = line.extended(point) }
  line
}

fn eastward(from: Int, to: Int) -> List<Point> {
  List.filled_by(to - from + 1, at => Point(from + at, 0))
}

test "a polyline measures what the whole path does" (start: Point, points: List<Point>) {
  line = through(start, points)
  expect line.points() == [start] + points
  expect line.length() == lengths.of_path([start] + points)
}

// tests/length.tests says why this is short of a tie by about 2^-185.
test "a length that's too close to a tie for the tally still goes the right way" {
  start = Point(Int.min_value(), 0)
  first = Point(start.x + (1 << 61) + 1, 1)
  second = Point(first.x + (1 << 61), first.y + (1 << 31))
  line = through(start, [first, second, Point(3071, second.y)])
  expect line.last.tally.nearest_float() is none
  expect line.length() == 2.0.powi(63) + 2048.0
}

// Each length that the tally couldn't call would take time for every segment.
test "the tally is enough to measure an ordinary path at each of its points" {
  var line = Polyline(Point(0, 0))
  for x in 1..=30_000 {
    line = line.extended(Point(x, x % 2))
    expect line.last.tally.nearest_float() is not none
  }
}

test "cutting back stops at the last wanted segment, or at the base" {
  base_end = each(0, 1, 6, 7, 20)
  base = through(Point(0, 0), eastward(1, base_end))
  var line = base
  for end in base_end + 1..=40 {
    line = line.extended(Point(end, 0))
    for wanted in 0..=end {
      cut = line.cut_back(base, (_, to) => to.x > wanted)
      expect cut.points() == eastward(0, max(wanted, base_end))
      expect cut.goes_beyond(base) == (wanted > base_end)
    }
  }
}

test "cutting back looks at few segments, however many it removes" {
  line = through(Point(0, 0), eastward(1, 4000))
  for wanted in 0..4000 {
    var looks = 0
    _ = line.cut_back(Polyline(Point(0, 0)), (_, to) => {
      looks += 1
      to.x > wanted
    })

    expect looks <= 64
  }
}
