// A path that never changes, and shares its earlier segments with the paths that it was made from.
// Extending or measuring one takes constant time, and cutting it back takes logarithmic time.

must not panic

import ./geometry { Point }
import ./lengths { Tally }

pub type Polyline { last: Frozen<Corner> }

// A point of a path, with the length of the path up to it. Only the start has no links.
type Corner { point: Point, tally: Tally, links: Links? }

// `shortcut` is 2^(rank + 1) - 1 corners back. These are Myers's skew-binary jump pointers.
type Links { previous: Frozen<Corner>, shortcut: Frozen<Corner>, rank: Rank }

// No memory could hold a path that needs a longer shortcut.
const top_rank = 63

type Rank = Int where 0 <= it <= top_rank

pub fn Polyline.new(start: Point) -> Polyline {
  Polyline { last: Frozen.of(Corner { point: start, tally: Tally.zero(), links: none }) }
}

pub fn Polyline.extended(self, point: Point) -> Polyline {
  tally = @last.tally.plus(@last.point, point)
  Polyline { last: Frozen.of(Corner { point, tally, links: links_back_to(@last) }) }
}

// Two shortcuts in a row that have the same rank are spanned by one of the next rank.
fn links_back_to(previous: Frozen<Corner>) -> Links {
  if previous.links is some(near)
      and near.shortcut.links is some(far)
      and near.rank == far.rank
      and near.rank < top_rank {
    Links { previous, shortcut: far.shortcut, rank: near.rank + 1 }
  } else {
    Links { previous, shortcut: previous, rank: 0 }
  }
}

// Whether this goes on past a path that it was made from.
pub fn Polyline.goes_beyond(self, base: Polyline) -> Bool {
  @last.tally.has_grown_since(base.last.tally)
}

// Removes the last segment for as long as it's unwanted, but keeps all of `base`, which this has to
// have been made from. Beyond the base, every segment after an unwanted one has to be unwanted too.
pub fn Polyline.cut_back(self, base: Polyline, is_unwanted: fn(Point, Point) -> Bool) -> Polyline {
  claim terminates

  var last = @last
  while last.links is some(links) and last.is_cut(base, is_unwanted) {
    last = if links.shortcut.is_cut(base, is_unwanted) { links.shortcut } else { links.previous }
  }

  Polyline { last }
}

fn Corner.is_cut(self, base: Polyline, is_unwanted: fn(Point, Point) -> Bool) -> Bool {
  @tally.has_grown_since(base.last.tally)
    and @links is some(links)
    and is_unwanted(links.previous.point, @point)
}

// Returns the float that's nearest to the true length.
pub fn Polyline.length(self) -> F64 { @last.tally.nearest_float() else lengths.of_path(@points()) }

// Returns whether the true length is over the limit.
pub fn Polyline.exceeds(self, limit: u64) -> Bool {
  @last.tally.exceeds(limit) else lengths.exceeds(@points(), limit)
}

fn Polyline.points(self) -> List<Point> {
  claim terminates

  var corner = @last, points: List<Point> = [@last.point]
  while corner.links is some(links) {
    points.push(links.previous.point)
    corner = links.previous
  }

  points.reversed()
}
