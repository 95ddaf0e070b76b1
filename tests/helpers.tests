// Short ways to write the package's values.
import taut { Crossing, Point }

pub fn points(pairs: [(Int, Int)]) -> List<Point> { pairs.map(((x, y)) => Point(x, y)) }

pub fn clockwise(x: Int, y: Int) -> Crossing {
  Crossing { peg: Point(x, y), direction: :clockwise }
}

pub fn counterclockwise(x: Int, y: Int) -> Crossing {
  Crossing { peg: Point(x, y), direction: :counterclockwise }
}
