// Short ways to write the package's values.
import taut { Contact, Crossing, Point }

pub fn points(pairs: [(Int, Int)]) -> List<Point> { pairs.map(((x, y)) => Point(x, y)) }

pub fn clockwise(x: Int, y: Int) -> Crossing {
  Crossing { peg: Point(x, y), direction: :clockwise }
}

pub fn counterclockwise(x: Int, y: Int) -> Crossing {
  Crossing { peg: Point(x, y), direction: :counterclockwise }
}

pub fn on_left(x: Int, y: Int, wraps: Size = 0) -> Contact {
  Contact { peg: Point(x, y), side: :left, wraps }
}

pub fn on_right(x: Int, y: Int, wraps: Size = 0) -> Contact {
  Contact { peg: Point(x, y), side: :right, wraps }
}

// Starts at (5, 0), and goes counterclockwise around the origin by quarter turns.
pub fn orbit(quarters: Size) -> List<Point> {
  corners = points([(5, 0), (0, 5), (-5, 0), (0, -5)])
  List.filled_by(quarters + 1, at => corners[at % 4])
}
