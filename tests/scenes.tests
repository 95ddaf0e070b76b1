// Random pegs and paths. The grids are small, so that points often share a column or a line.
import random { Rng }
import taut { Point }
import ./model

pub data Scene { reach: Int, pegs: List<Point>, path: List<Point> }

// Returns a batch of scenes, whose paths all miss their pegs.
pub fn batch(seed: u64) -> List<Scene> {
  var rng = random.new(seed), scenes = List<Scene>()
  for _ in 0..30 {
    reach = 2 + rng.below(5)
    pegs = scatter(edit rng, reach - rng.below(2), rng.below(4 * reach))
    scenes.push(Scene { reach, pegs, path: wander(edit rng, reach, pegs, rng.below(40)) })
  }

  scenes
}

// Returns points whose coordinates are at most `reach` from 0. Some may be the same.
pub fn scatter(edit rng: Rng, reach: Int, count: Int) -> List<Point> {
  width = 2 * reach + 1
  List.filled_by(count, _ => Point(rng.below(width) - reach, rng.below(width) - reach))
}

pub fn magnified(points: [Point], zoom: Int) -> List<Point> {
  points.map(point => Point(point.x * zoom, point.y * zoom))
}

fn wander(edit rng: Rng, reach: Int, pegs: [Point], segments: Int) -> List<Point> {
  var path = List<Point>()
  while path.size <= segments {
    next = scatter(edit rng, reach, 1)[0]
    if not model.hits_a_peg(pegs, [path.last() else next, next]) { path.push(next) }
  }

  path
}
