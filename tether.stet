// A taut tether whose free end is driven a step at a time.

part of taut

pub type TetherRefusal = through_peg(Collision)

pub TetherRefusal is Shown {
  fn text(self) -> Text {
    match self {
      :through_peg(hit) => "the anchor is on the peg at {hit.peg}"
    }
  }
}

// Segment 0 of a drive runs from the tether's end to the drive's first point.
pub type DriveRefusal = through_peg(Collision)

pub DriveRefusal is Shown {
  fn text(self) -> Text {
    match self {
      :through_peg(hit) => "segment {hit.segment} of the drive runs through the peg at {hit.peg}"
    }
  }
}

pub type Tether {
  pub readonly anchor: Point,
  pub readonly end: Point,
  layout: Frozen<Layout>,
  record: List<Crossing> = [],
}

// Makes a tether whose free end is at its anchor.
pub fn Tether.new(board: Board, anchor: Point) -> Tether fails TetherRefusal {
  if records.first_peg_on(board.layout.sorted, anchor, anchor) is some(peg) {
    fail :through_peg(Collision { peg, segment: 0 })
  }

  Tether { anchor, end: anchor, layout: board.layout }
}

// Moves the free end straight to each point in turn. If any segment is refused, nothing changes.
pub fn Tether.drive(edit self, points: [Point]) fails DriveRefusal {
  for segment, to in points {
    if records.first_peg_on(@layout.sorted, points.get(segment - 1) else @end, to) is some(peg) {
      fail :through_peg(Collision { peg, segment })
    }
  }

  records.extend(edit @record, @layout.sorted, @end, points)
  @end = points.last() else @end
}

// Returns what tightening the anchor followed by every accepted drive would, and takes as long as
// tightening does.
pub fn Tether.taut_path(self) -> TautPath { @layout.taut_path(@anchor, @record, @end) }
