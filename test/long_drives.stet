// Drives tethers a step at a time among 100,000 pegs. A step or a change of limit that took time
// for every contact, peg or earlier step would keep these from finishing.
import taut { Board, Point, Tether }

const count = 100_000
const origin = Point(0, 0)

data WrongAnswer { scene: Text }

fn row() -> Board { Board(List.filled_by(count, at => Point(10 * (at + 1), 0))) }

fn slalom_there_and_back() -> Bool {
  reach = 10 * count + 10
  weave = List.filled_by(count, at => Point(10 * (at + 1), if at % 2 == 0 { 1 } else { -1 }))
  var tether = Tether(row(), origin, reach + 1)
  for point in weave + [Point(reach, 0)] {
    forecast = tether.try_drive([point])
    tether.drive([point])
    if tether.length() != forecast.length or tether.peak() != forecast.length { return false }
  }

  if tether.length() != F64(reach) or tether.taut_path().contacts.size != count { return false }
  for point in weave.reversed() + [origin] {
    tether.drive([point])
    if tether.length() >= F64(reach) { return false }
  }

  tether.length() == 0.0 and tether.taut_path().record.is_empty() and tether.peak() == F64(reach)
}

// Every step here catches on all the pegs, or comes off them all. Those at the far end pass a peg.
fn whole_row_is_caught_and_released() -> Bool {
  (near, far) = (10 * count - 5, 10 * count + 10)
  var tether = Tether(row(), origin, far + 1)
  tether.drive([Point(near, 1)])
  for _ in 0..count {
    if tether.try_drive([Point(near, 0)]).length != F64(near) { return false }
    tether.drive([Point(far, 1), Point(far, 0)])
    if tether.length() != F64(far) { return false }
    tether.drive([Point(far, 1), Point(near, 1)])
  }

  tether.taut_path().contacts.is_empty()
}

// The legs aren't whole, so the length and the limit are always compared with some uncertainty.
fn zigzag() -> Tether {
  board = Board(List.filled_by(count, at => Point(at + 1, (at + 1) % 2)))
  var tether = Tether(board, origin, 2 * count)
  for at, peg in board.pegs {
    tether.drive([Point(peg.x, if at % 2 == 0 { 2 } else { -1 })])
  }

  tether
}

fn zigzag_is_measured() -> Bool {
  var tether = zigzag()
  for step in 1..=count { tether.drive([Point(count + step % 1000 + 1, step / 1000)]) }
  tether.length() == tether.taut_path().length()
}

fn limit_follows_the_zigzag() -> Bool {
  var tether = zigzag()
  for step in 1..=count {
    tether.set_limit(none)
    tether.drive([Point(count + step, 0)])
    least = tether.length().ceil().to_int() else return false
    tether.set_limit(least + 1)
    tether.set_limit(least)
    tether.set_limit(least - 1) catch :below_length {}
    if tether.limit != least { return false }
  }

  tether.taut_path().contacts.size == count
}

fn coil_is_wound_and_dropped() -> Bool {
  corners = [Point(15, 0), Point(10, 5), Point(5, 0), Point(10, -5)]
  var tether = Tether(row(), corners[0], 20)
  for step in 1..=10 * count { tether.drive([corners[step % 4]]) }
  tether.length() == 10.0 and tether.taut_path().turns[0] == 10 * count / 4
}

// If each of these copied the pegs, they would need 300 GB.
fn board_is_shared() -> Bool {
  board = row()
  var tethers = List<Tether>()
  for at in 0..count { tethers.push(Tether(board, Point(10 * at, 1))) }
  for edit tether in tethers { tether.drive([Point(tether.end.x + 12, 6)]) }
  tethers.all(tether => tether.length() == 13.0)
}

fn main() {
  if not slalom_there_and_back() { fail WrongAnswer { scene: "slalom" } }
  if not whole_row_is_caught_and_released() { fail WrongAnswer { scene: "whole row" } }
  if not zigzag_is_measured() { fail WrongAnswer { scene: "zigzag" } }
  if not limit_follows_the_zigzag() { fail WrongAnswer { scene: "changing limit" } }
  if not coil_is_wound_and_dropped() { fail WrongAnswer { scene: "coil" } }
  if not board_is_shared() { fail WrongAnswer { scene: "shared board" } }
}
