// Drives tethers through random scenes, and compares them with tightening their whole history.
import random { Rng }
import taut { Board, Collision, DriveRefusal, Forecast, LimitRefusal, Point, Tether }
import ./model
import ./scenes { magnified }

// Splits points into drives of up to four. Some are empty.
fn split(edit rng: Rng, points: [Point]) -> List<List<Point>> {
  var drives = List<List<Point>>(), done = 0
  while done < points.size {
    drive = points[done..].first_items(rng.below(5))
    done += drive.size
    drives.push(drive)
  }

  drives
}

test "a tether is its history pulled taut, however that's split into drives" (seed: u64) {
  var rng = random.new(~seed)
  for scene in scenes.batch(seed) {
    board = Board(scene.pegs)
    var tether = Tether(board, scene.path[0]), history: List<Point> = [scene.path[0]]

    // Random steps seldom unwind anything, so the path is also driven back.
    for drive in split(edit rng, scene.path[1..] + scene.path.reversed()) {
      tether.drive(drive)
      history += drive
      pulled = board.tighten(history)
      expect tether.taut_path() == pulled and tether.length() == pulled.length()
    }
  }
}

// Short steps among many pegs build long chains, and then lift the tether off parts of them.
test "a tether that roams a crowded board measures what tightening gives" (seed: u64) {
  var rng = random.new(seed)
  pegs = each(
    scenes.scatter(edit rng, 12, 60),
    List.filled_by(25, at => Point(at - 12, (at - 12) * (at - 12) / 6 - 12)),
    List.filled_by(49, at => Point(at / 7 * 3 - 10, at % 7 * 3 - 10)),
  )
  board = Board(pegs)
  var tether = Tether(board, Point(-13, 0)), history: List<Point> = [tether.anchor]
  for _ in 0..120 {
    step = scenes.scatter(edit rng, 1 + rng.below(12), 1)[0]
    to = Point((tether.end.x + step.x).clamp(-14, 14), (tether.end.y + step.y).clamp(-14, 14))
    if model.hits_a_peg(pegs, [tether.end, to]) { continue }
    tether.drive([to])
    history.push(to)
    expect tether.length() == board.tighten(history).length()
  }
}

const zoom = 6

// The package only measures at the ends of segments. This also looks at moments between them.
test "the peak is the greatest length at any moment" (seed: u64) {
  for scene in scenes.batch(seed).first_items(10) {
    board = Board(magnified(scene.pegs, zoom))
    path = magnified(scene.path.first_items(12), zoom)
    var tether = Tether(board, path[0]), greatest = 0.0
    for at in 1..path.size {
      (from, to) = (path[at - 1], path[at])
      for part in 1..=zoom {
        moment =
          Point(from.x + (to.x - from.x) / zoom * part, from.y + (to.y - from.y) / zoom * part)
        greatest = max(greatest, board.tighten(path[..at] + [moment]).length())
      }

      tether.drive([to])
      expect tether.peak() == greatest
    }

    var at_once = Tether(board, path[0])
    at_once.drive(path)
    expect at_once.peak() == greatest
  }
}

// What a tether should be. It keeps its whole history, and tightens that for every answer.
type SlowTether { board: Board, history: List<Point>, limit: Int? = none, peak: F64 = 0.0 }

fn SlowTether.drive_refusal(self, drive: [Point]) -> DriveRefusal? {
  var path = copy @history
  for segment, to in drive {
    if model.first_collision(@board.pegs, [path[path.size - 1], to]) is some(hit) {
      return :through_peg(Collision { peg: hit.peg, segment })
    }

    path.push(to)
    if @limit is some(most) and model.is_longer_than(@board.tighten(path).points(), most) {
      return :too_long(segment)
    }
  }

  none
}

fn SlowTether.limit_refusal(self, limit: Int?) -> LimitRefusal? {
  most = try limit
  if most < 0 { return :negative_limit }
  if model.is_longer_than(@board.tighten(@history).points(), most) { :below_length } else { none }
}

fn SlowTether.move_to(edit self, point: Point) {
  @history.push(point)
  @peak = max(@peak, @board.tighten(@history).length())
}

fn expect_alike(tether: Tether, slow: SlowTether) {
  pulled = slow.board.tighten(slow.history)
  expect tether.limit == slow.limit and tether.taut_path() == pulled
  expect tether.anchor == pulled.start and tether.end == pulled.end
  expect tether.length() == pulled.length() and tether.peak() == slow.peak
}

// Tries a drive and then makes it, and expects both to go as they do for the slow tether.
fn drive_both(edit tether: Tether, edit slow: SlowTether, drive: [Point]) {
  if slow.drive_refusal(drive) is some(refusal) {
    expect tether.try_drive(drive) fails refusal
    expect tether.drive(drive) fails refusal
  } else {
    forecast = tether.try_drive(drive)
    tether.drive(drive)
    expect forecast == Forecast { length: tether.length(), peak: tether.peak() }
    for point in drive { slow.move_to(point) }
  }

  expect_alike(tether, slow)
}

fn set_both_limits(edit tether: Tether, edit slow: SlowTether, limit: Int?) {
  if slow.limit_refusal(limit) is some(refusal) {
    expect tether.set_limit(limit) fails refusal
  } else {
    tether.set_limit(limit)
    slow.limit = limit
  }

  expect_alike(tether, slow)
}

test "a drive or a try is refused just when the model says, and changes nothing" (seed: u64) {
  var rng = random.new(~seed)
  for scene in scenes.batch(seed).first_items(10) {
    board = Board(scene.pegs)
    limit = rng.below(6 * scene.reach)
    var tether = Tether(board, scene.path[0], limit)
    var slow = SlowTether { board, history: [scene.path[0]], limit }
    for drive in split(edit rng, scenes.scatter(edit rng, scene.reach, 60)) {
      drive_both(edit tether, edit slow, drive)
      expect tether.peak() <= F64(limit)
    }
  }
}

// Many of these are next to the tether's length.
fn draw_limit(edit rng: Rng, tether: Tether) -> Int? {
  length = tether.length().to_int() else panic("a scene is small")
  match rng.below(6) {
    0 => none
    1 => tether.limit
    2 | 3 => length - 1 + rng.below(3)
    else => rng.below(length + 20) - 2
  }
}

test "a limit is set just when the model says, and later drives go by it" (seed: u64) {
  var rng = random.new(~seed)
  for scene in scenes.batch(seed).first_items(10) {
    board = Board(scene.pegs)
    var tether = Tether(board, scene.path[0])
    var slow = SlowTether { board, history: [scene.path[0]] }
    for drive in split(edit rng, scenes.scatter(edit rng, scene.reach, 60)) {
      new_limit = draw_limit(edit rng, tether)
      set_both_limits(edit tether, edit slow, new_limit)
      drive_both(edit tether, edit slow, drive)
      if tether.limit is some(most) {
        expect not model.is_longer_than(tether.taut_path().points(), most)
      }
    }
  }
}
