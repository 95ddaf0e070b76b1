// Checks taut paths on random scenes.
//
// Of all the paths that are equivalent to a given one, only the shortest is straight between pegs
// and always bends toward them. So these tests draw such a path from the reported contacts, and ask
// the model whether it's equivalent to the input. That catches slack as well as a jump.
import math { pi, tau }
import taut { Board, Contact, Point, TautPath }
import ./model
import ./scenes { magnified }

// The grid is magnified, so that a circle around one peg stays clear of every line between others.
const zoom = 100_000
const peg_radius = 100.0

// Draws a taut path on the magnified grid, with an arc around each peg that it touches.
fn drawn(pulled: TautPath) -> List<Point> {
  corners = magnified(pulled.points(), zoom)
  var path: List<Point> = [corners[0]]
  for at, contact in pulled.contacts {
    path += arc(corners[at], corners[at + 1], corners[at + 2], contact)
  }

  path + [corners[corners.size - 1]]
}

fn arc(before: Point, peg: Point, after: Point, contact: Contact) -> List<Point> {
  sense = if contact.side == :left { 1 } else { -1 }
  bend = F64(sense * model.area(before, peg, after)).atan2(F64(-model.dot(peg, before, after)))
  sweep = (if bend < 0.0 { bend + tau } else { bend }) + tau * F64(contact.wraps)
  heading = F64(peg.y - before.y).atan2(F64(peg.x - before.x))
  steps = 4 * (contact.wraps + 1)
  List.filled_by(steps + 1, step => {
    angle = heading + F64(sense) * (sweep * F64(step) / F64(steps) - pi / 2)
    Point(peg.x + rounded(peg_radius * angle.cos()), peg.y + rounded(peg_radius * angle.sin()))
  })
}

fn rounded(x: F64) -> Int { x.round().to_int() else panic("it's at most the radius") }

test "a taut path jumps no peg, and has no slack" (seed: u64) {
  for scene in scenes.batch(seed) {
    pegs = magnified(scene.pegs, zoom)
    path = drawn(Board(scene.pegs).tighten(scene.path))
    expect not model.hits_a_peg(pegs, path)
    expect model.word(pegs, path) == model.word(pegs, magnified(scene.path, zoom))
  }
}

test "a taut path keeps its ends, and is no longer than the input" (seed: u64) {
  for scene in scenes.batch(seed) {
    pulled = Board(scene.pegs).tighten(scene.path)
    corners = pulled.points()
    expect corners.first() == scene.path.first() and corners.last() == scene.path.last()
    expect pulled.length() <= model.exact_length(scene.path)

    // This model rounds every segment, but doesn't rely on big integers as the package does.
    expect (pulled.length() - model.length(corners)).abs() <= 1e-11
  }
}

test "the contacts are all the pegs that a taut path touches, and nothing else" (seed: u64) {
  for scene in scenes.batch(seed) {
    pulled = Board(scene.pegs).tighten(scene.path)
    expect pulled.contacts.all(contact => scene.pegs.has(contact.peg))
    corners = pulled.points()
    for at in 1..corners.size {
      (from, to) = (corners[at - 1], corners[at])
      expect from != to or pulled.contacts.is_empty()
      expect scene.pegs.all(
        peg => peg == from or peg == to or not model.is_on_segment(peg, from, to)
      )
    }
  }
}
