// A tethered robot drives from its dock to a goal by several routes. How much tether does each one
// need once the slack is reeled in?
import taut { Board, Point }

fn describe(name: Str, board: Board, route: [Point]) {
  pulled = board.tighten(route) catch refusal {
    Console.print("{name}: refused, since {refusal}")
    return
  }

  Console.print(
    "{name}: drove {taut.length(route).to_fixed(2)}, needs {pulled.length().to_fixed(2)}"
  )
  for contact in pulled.contacts {
    Console.print("  touches {contact.peg} on its {contact.side}")
  }

  for at, turns in pulled.turns {
    if turns != 0 {
      Console.print("  full turns around {board.pegs[at]}: {turns}")
    }
  }
}

fn main() {
  board = Board([Point(4, 3), Point(8, 3)])
  dock = Point(0, 0)
  goal = Point(12, 0)
  south = [dock, Point(6, -4), goal]
  north = [dock, Point(2, 7), Point(10, 7), goal]
  far_north = [dock, Point(6, 20), goal]

  describe("south", board, south)
  describe("north", board, north)
  describe("loop", board, [dock, Point(6, 1), Point(5, 6), Point(1, 3), Point(5, 0), goal])
  describe("crash", board, [dock, Point(8, 6), goal])
  Console.print("north and far north are equivalent: {board.are_equivalent(north, far_north)}")
  Console.print("north and south are equivalent: {board.are_equivalent(north, south)}")
}
