// The points and boards that tests share, and short ways to write the package's values.
import taut { Board, Contact, Crossing, Point }

pub const origin = Point(0, 0)

// This is 5 from the origin and from (6, 0), so many lengths around it are whole.
pub const post = Point(3, 4)

pub fn one_post() -> Board { Board([post]) }

pub fn peg_at_origin() -> Board { Board([origin]) }

pub fn points(pairs: [(Int, Int)]) -> List<Point> { pairs.map(((x, y)) => Point(x, y)) }

pub fn clockwise(x: Int, y: Int) -> Crossing {
  Crossing { peg: Point(x, y), direction: :clockwise }
}

pub fn counterclockwise(x: Int, y: Int) -> Crossing {
  Crossing { peg: Point(x, y), direction: :counterclockwise }
}

pub fn on_left(x: Int, y: Int, wraps: Size = 0) -> Contact {
  Contact { peg: Point(x, y), side: :left, wraps }
}

pub fn on_right(x: Int, y: Int, wraps: Size = 0) -> Contact {
  Contact { peg: Point(x, y), side: :right, wraps }
}

// Starts at (5, 0), and goes counterclockwise around the origin by quarter turns.
pub fn orbit(quarters: Size) -> List<Point> {
  corners = points([(5, 0), (0, 5), (-5, 0), (0, -5)])
  List.filled_by(quarters + 1, at => corners[at % 4])
}
