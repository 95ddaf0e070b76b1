// A taut tether whose free end is driven a step at a time.

part of taut

pub type TetherRefusal = negative_limit | through_peg(Collision)

pub TetherRefusal is Shown {
  fn text(self) -> Text {
    match self {
      :negative_limit => "the tether's limit is negative"
      :through_peg(hit) => "the anchor is on the peg at {hit.peg}"
    }
  }
}

// Each case says which segment was refused. Segment 0 runs from the tether's end to the drive's
// first point.
pub type DriveRefusal = through_peg(Collision) | too_long(Size)

pub DriveRefusal is Shown {
  fn text(self) -> Text {
    match self {
      :through_peg(hit) => "segment {hit.segment} of the drive runs through the peg at {hit.peg}"
      :too_long(segment) => "segment {segment} of the drive needs more tether than the limit"
    }
  }
}

pub type LimitRefusal = negative_limit | below_length

pub LimitRefusal is Shown {
  fn text(self) -> Text {
    match self {
      :negative_limit => "the new limit is negative"
      :below_length => "the tether is already longer than the new limit"
    }
  }
}

// The length and peak that a tether would have after a drive.
pub data Forecast { length: F64, peak: F64 }

pub type Tether {
  pub readonly anchor: Point,
  pub readonly end: Point,
  pub readonly limit: Int?,
  layout: Frozen<Layout>,

  // Both of these remember the pegs that the tether has passed, and neither can do the other's job.
  // The record is proved to give the right taut path, but that takes as long as tightening, which
  // is too slow for every step. The sleeve gives the length in logarithmic time, but it's only
  // tested, and it doesn't work out wraps or turns.
  record: List<Crossing> = [],
  sleeve: Sleeve,

  // The length and peak now, which are what was forecast for the last accepted drive.
  reading: Forecast = Forecast { length: 0.0, peak: 0.0 },

  // The anchor, followed by every accepted drive. This is only for the claims, and takes no memory.
  pub readonly history: ProofOnly<List<Point>>,
}
  claim @history.first() == @anchor and @history.last() == @end
  claim records.is_record_of(@layout.sorted.points, @history, @record)
  claim if @limit is some(most) { most >= 0 }

  // No drive or change of limit takes a tether over its limit.
  claim every pub method {
    if (old self).fits(old @limit) { @fits(@limit) }
  }

// An accepted drive that hasn't been made yet. It's worked out apart from the tether, so a refusal
// or a try has nothing to undo. A sleeve can be copied in constant time and a record can't, so this
// has the whole new sleeve, but the record of the drive alone.
type Plan { drive_record: List<Crossing> = [], sleeve: Sleeve, forecast: Forecast }

// Makes a tether whose free end is at its anchor. It can be as long as its limit, but no longer.
pub fn Tether.new(board: Board, anchor: Point, limit: Int? = none) -> Tether fails TetherRefusal {
  spec is_negative = limit is some(most) and most < 0
  claim fails == (is_negative or board.pegs.has(anchor))
  claim if fails refusal {
    match refusal {
      :negative_limit => is_negative
      :through_peg(hit) => not is_negative and hit == Collision { peg: anchor, segment: 0 }
    }
  }

  claim if succeeds {
    result.is_on(board) and result.limit == limit and result.history == [anchor]
  }

  if not is_valid_limit(limit) { fail :negative_limit }
  if board.layout.sorted.has(anchor) { fail :through_peg(Collision { peg: anchor, segment: 0 }) }

  Tether {
    anchor,
    end: anchor,
    limit,
    layout: board.layout,
    sleeve: Sleeve(anchor),
    history: proof_only([anchor]),
  }
}

pub spec fn Tether.is_on(self, board: Board) -> Bool { @layout == board.layout }

// Whether the tether is within a limit, by its own exact measure of its length.
pub spec fn Tether.fits(self, limit: Int?) -> Bool { is_within(@sleeve, @end, limit) }

// This checks `is_valid_limit` and `is_over_limit`, so it mustn't call them.
spec fn is_within(sleeve: Sleeve, end: Point, limit: Int?) -> Bool {
  most = limit else return true
  most >= 0 and not sleeve.taut_to(end).exceeds(u64(most))
}

// Whether a drive touches a peg.
pub spec fn Tether.hits_a_peg(self, points: [Point]) -> Bool {
  records.hits_a_peg(@layout.sorted.points, [@end] + points)
}

// Whether a refusal is true to the pegs. It names the first that the drive touches, unless the
// tether has a limit and it blames that for an earlier segment.
pub spec fn Tether.may_refuse_with(self, points: [Point], refusal: DriveRefusal) -> Bool {
  match refusal {
    :through_peg(hit) =>
      records.is_refusal_for(@layout.sorted.points, [@end] + points, :through_peg(hit))
    :too_long(segment) =>
      @limit is not none and segment < points.size and not @hits_a_peg(points[..=segment])
  }
}

// Moves the free end straight to each point in turn. If any segment is refused, nothing changes.
pub fn Tether.drive(edit self, points: [Point]) fails DriveRefusal {
  claim if fails { identical(self, old self) }
  claim if fails refusal { (old self).may_refuse_with(points, refusal) }
  claim if succeeds {
    not (old self).hits_a_peg(points) and @history == old @history + points
  }

  claim @layout == old @layout and @limit == old @limit

  // Trying the drive first would have foretold how it went.
  claim if (old self).try_drive(points) fails refusal { fails refusal }
  claim if (old self).try_drive(points) returns forecast {
    succeeds and identical(forecast, Forecast { length: @length(), peak: @peak() })
  }

  plan = @plan(points)
  records.join(edit @record, plan.drive_record)
  @sleeve = plan.sleeve
  @reading = plan.forecast
  @history = proof_only(@history + points)
  @end = points.last() else @end
}

// Fails as `drive` would, or else returns what the tether would then measure.
pub fn Tether.try_drive(self, points: [Point]) -> Forecast fails DriveRefusal {
  @plan(points).forecast
}

fn Tether.plan(self, points: [Point]) -> Plan fails DriveRefusal {
  claim if fails refusal { @may_refuse_with(points, refusal) } else { not @hits_a_peg(points) }
  claim if succeeds { @joins_up(result.drive_record, points) }
  claim if succeeds and @fits(@limit) { is_within(result.sleeve, points.last() else @end, @limit) }

  var plan = Plan { sleeve: @sleeve, forecast: @reading }
  for segment, to in points {
    invariant not @hits_a_peg(points[..segment]) and @joins_up(plan.drive_record, points[..segment])

    spec driven = @history + points[..segment]
    proof records.joining_after_a_segment(
      @layout.sorted.points, driven, @record, plan.drive_record, to,
    )

    // The record and the sleeve each go over the segment's pegs. In one loop, a refusal for a peg
    // would have to wait for the sleeve, which is much slower.
    from = points.get(segment - 1) else @end
    records.add_segment(edit plan.drive_record, @layout.sorted, from, to) catch blocked {
      fail :through_peg(Collision { peg: blocked.peg, segment })
    }

    // Along a segment that misses every peg, the taut length is a convex function of the distance
    // driven. So it's greatest at one of the ends, and the start has been measured already.
    plan.sleeve.follow(@layout.sorted, from, to)
    line = plan.sleeve.taut_to(to)
    if is_over_limit(line, @limit) { fail :too_long(segment) }
    length = line.length()
    plan.forecast = Forecast { length, peak: max(plan.forecast.peak, length) }
  }

  plan
}

// Whether joining a drive's record to the tether's gives the record of its history and that drive.
spec fn Tether.joins_up(self, drive_record: [Crossing], points: [Point]) -> Bool {
  joined = records.canceled_onto(@record, drive_record)
  records.is_record_of(@layout.sorted.points, @history + points, joined)
}

// Gives the tether a new limit, or none. This never moves it, so a limit that it's already longer
// than is refused, and then nothing changes.
pub fn Tether.set_limit(edit self, limit: Int?) fails LimitRefusal {
  spec is_negative = limit is some(most) and most < 0
  claim succeeds == (old self).fits(limit)
  claim if fails refusal { (refusal == :negative_limit) == is_negative }
  claim if fails { identical(self, old self) }
  claim if succeeds { identical(self, Tether { ..old self, limit }) }

  // The tether hasn't moved.
  claim @anchor == old @anchor and @end == old @end and @history == old @history
  claim @taut_path() == (old self).taut_path()
  claim identical(@length(), (old self).length()) and identical(@peak(), (old self).peak())

  if not is_valid_limit(limit) { fail :negative_limit }

  // There's no need to find the taut line just to take the limit off.
  if limit is not none and is_over_limit(@sleeve.taut_to(@end), limit) { fail :below_length }
  @limit = limit
}

fn is_valid_limit(limit: Int?) -> Bool {
  most = limit else return true
  most >= 0
}

// The true length decides, and may equal the limit.
fn is_over_limit(line: Polyline, limit: Int?) -> Bool {
  proved require is_valid_limit(limit)

  limit is some(most) and line.exceeds(u64(most))
}

// Returns the float that's nearest to the taut length.
pub fn Tether.length(self) -> F64 { @reading.length }

// Returns the float that's nearest to the greatest taut length at any moment so far.
pub fn Tether.peak(self) -> F64 { @reading.peak }

// Returns what tightening the anchor followed by every accepted drive would, and takes as long as
// tightening does.
pub fn Tether.taut_path(self) -> TautPath { @layout.taut_path(@anchor, @record, @end) }

pub proof fn tether_is_its_history_tightened(tether: Tether, board: Board, path: [Point]) {
  require tether.is_on(board) and tether.history == path
  claim tether.taut_path() == board.tighten(path)
}
