// Drives tethers through random scenes, and compares them with tightening their whole history.
import random { Rng }
import taut { Board, Point, Tether }
import ./scenes

// Splits points into drives of up to four. Some are empty.
fn split(edit rng: Rng, points: [Point]) -> List<List<Point>> {
  var drives = List<List<Point>>(), done = 0
  while done < points.size {
    drive = points[done..].first_items(rng.below(5))
    done += drive.size
    drives.push(drive)
  }

  drives
}

test "a tether is its history pulled taut, however that's split into drives" (seed: u64) {
  var rng = random.new(~seed)
  for scene in scenes.batch(seed) {
    board = Board(scene.pegs)
    var tether = Tether(board, scene.path[0]), history: List<Point> = [scene.path[0]]

    // Random steps seldom unwind anything, so the path is also driven back.
    for drive in split(edit rng, scene.path[1..] + scene.path.reversed()) {
      tether.drive(drive)
      history += drive
      expect tether.taut_path() == board.tighten(history)
    }
  }
}
