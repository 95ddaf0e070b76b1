// Tightens paths of a million points whose answers are known. A slip that took quadratic time on
// these would never finish.
import taut { Board, Contact, Point }

const count = 1_000_000

data WrongAnswer { scene: Text }

fn slalom_is_straight() -> Bool {
  board = Board(List.filled_by(count, at => Point(at, 0)))
  weave = List.filled_by(count, at => Point(at, if at % 2 == 0 { 1 } else { -1 }))
  pulled = board.tighten([Point(-1, 0)] + weave + [Point(count, 0)])
  pulled.contacts.size == count and pulled.length() == F64(count + 1)
}

// The pegs are on a parabola, so the path rests on all of them until its end lifts it off.
fn long_chain_is_released() -> Bool {
  board = Board(List.filled_by(count, at => Point(at, -at * at)))
  resting =
    board.tighten([Point(-1, -1), Point(-1, 1), Point(count, 1), Point(count, -count * count)])
  lifted = board.tighten([Point(-1, -1), Point(-1, 1), Point(count, 2 * count)])
  resting.contacts.size == count and lifted.contacts.is_empty()
}

fn coil_is_one_contact() -> Bool {
  corners = [Point(5, 0), Point(0, 5), Point(-5, 0), Point(0, -5)]
  peg = Point(0, 0)
  pulled = Board([peg]).tighten(List.filled_by(count + 1, at => corners[at % 4]))
  pulled.turns == [count / 4]
    and pulled.contacts == [Contact { peg, side: :left, wraps: count / 4 - 1 }]
}

fn cuts_add_no_length() -> Bool {
  diagonal = List.filled_by(count + 1, at => Point(at, at))
  taut.length(diagonal) == taut.length([Point(0, 0), Point(count, count)])
}

fn main() {
  if not slalom_is_straight() { fail WrongAnswer { scene: "slalom" } }
  if not long_chain_is_released() { fail WrongAnswer { scene: "long chain" } }
  if not coil_is_one_contact() { fail WrongAnswer { scene: "coil" } }
  if not cuts_add_no_length() { fail WrongAnswer { scene: "diagonal" } }
}
