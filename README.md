# taut

This Stet package pulls a path taut among pegs, without letting it jump over any. It's for programs
that plan around a cable or a tether, where going left of a post isn't the same as going right. It
tells you which pegs a path catches on, how long it is once the slack is gone, and whether two paths
pass the pegs in equivalent ways. It can also drive a tether a step at a time, within a limit on its
length that can change during the job.

## Getting started
Make a project and add the package to it, where DIR is the path of this folder. The first time,
adding the package and building against it can take about a minute, while Stet proves that it can't
panic.

```sh
stet new hello tool empty
cd hello
stet add DIR local/taut
```

Put this program in src/main.stet, and run it with `stet run`. It tightens a path that goes over one
peg, and compares it with a path that goes under. The comments show what it prints.

```stet
import local/taut { Board, Point }

fn main() {
  board = Board([Point(3, 4)])
  over = [Point(0, 0), Point(0, 9), Point(6, 9), Point(6, 0)]
  under = [Point(0, 0), Point(3, -2), Point(6, 0)]

  pulled = board.tighten(over)
  Console.print("{pulled.points()}")  // [(0, 0), (3, 4), (6, 0)]
  Console.print("{pulled.contacts[0].side}")  // right
  Console.print("{pulled.length()}")  // 10
  Console.print("{pulled.turns}")  // [0]
  Console.print("{board.are_equivalent(over, under)}")  // false
}
```

For a longer example, with a loop and a refusal, run `stet run demo/main.stet` in this folder.

## Paths and their records
A path is a list of points joined by straight segments. Any Int is a valid coordinate, with x
growing to the east and y to the north.

To tell how a path goes around the pegs, the package draws a ray north from each peg. The ray leans
west by too little to reach any other point. A path crosses it `:clockwise` if it's heading east, and
`:counterclockwise` if it's heading west. The package lists these crossings in order, and cancels any
two neighbors that cross the same ray in opposite directions, until no such pair is left. What remains
is the path's *reduced record*. Two paths with the same ends and the same reduced record are
*equivalent*, which means that one can be moved onto the other without passing over a peg.

- `Board(pegs)` makes a board, which serves any number of paths. A peg that's given twice acts as one.
- `board.record(path)` returns the reduced record, as a list of `Crossing { peg, direction }`.
- `board.are_equivalent(a, b)` says whether two paths are equivalent.
- `board.tighten(path)` returns the shortest equivalent path, as a `TautPath`.
- `taut.length(path)` returns the length of any path.

The board's calls fail with `:empty_path`, or with `:through_peg(Collision { peg, segment })` for the
first peg that the path touches, even at one of its ends. Segments count from 0.

## Reading a taut path
- `start` and `end` are the input's ends, and `record` is its reduced record.
- `contacts` has a `Contact { peg, side, wraps }` for each time that the taut path touches a peg, in
  order. A peg that it grazes while running straight is a contact too.
  - `side` is the side that the peg is on, for someone who walks along the path. The path bends toward
    that side.
  - `wraps` counts the complete loops around the peg at that contact, on top of the bend. The bend
    itself can be almost a full circle, so `points()` alone may seem to turn the other way.
- `turns` counts the full turns around each peg, in the order that the pegs were given. A count is the
  angle that the whole path sweeps as the peg sees it, without the fraction of a turn. Clockwise is
  negative.
- `points()` returns the start, each contact's peg and the end. A taut path lies on its pegs, so these
  points are refused as an input if it has any contact.
- `length()` returns the F64 that's nearest to its true length, so
  `pulled.length() <= taut.length(path)` holds with no allowance for rounding. Everything but a length
  is exact.

## Driving a tether
A tether stays taut as its free end moves. It catches on pegs, wraps them, and lets them go when
it's driven back.

```stet
import local/taut { Board, Point, Tether }

fn main() {
  board = Board([Point(3, 4)])
  var tether = Tether(board, Point(0, 0), limit: 10)

  // This would end at length 10, but the tether runs out on the way.
  tether.drive([Point(0, 9), Point(6, 9), Point(6, 0)]) catch refusal {
    Console.print("{refusal}")  // segment 1 of the drive needs more tether than the limit
  }

  closer = [Point(3, 5), Point(6, 0)]
  Console.print("{tether.try_drive(closer).peak}")  // 10
  Console.print("{tether.end}")  // (0, 0)

  tether.drive(closer)
  Console.print("{tether.length()}")  // 10
  Console.print("{tether.taut_path().points()}")  // [(0, 0), (3, 4), (6, 0)]

  // Let out more for a far corner.
  tether.set_limit(15)
  tether.drive([Point(9, -4)])

  // A lower limit doesn't reel the tether in, so it has to be driven back first.
  tether.set_limit(10) catch refusal {
    Console.print("{refusal}")  // the tether is already longer than the new limit
  }

  tether.drive([Point(6, 0)])
  tether.set_limit(10)
  Console.print("{tether.peak()}")  // 15
}
```

- `Tether(board, anchor, limit)` makes a tether whose free end is at its anchor. The limit is optional.
- `tether.drive(points)` moves the end straight to each point in turn.
- `tether.try_drive(points)` fails as `drive` would, or returns a `Forecast { length, peak }`. It
  changes nothing.
- `tether.set_limit(limit)` sets the limit for later drives, or takes it off if it's `none`. It never
  moves the tether.
- `tether.anchor`, `tether.end` and `tether.limit` are its anchor, its free end, and its limit or none.
- `tether.length()` returns its taut length, and `tether.peak()` returns its greatest taut length at
  any moment since it was made.
- `tether.taut_path()` returns the `TautPath` from tightening its anchor followed by every accepted
  drive.

A board serves any number of tethers, which share its pegs and may outlive it. A copy of a tether is
independent, so driving it or changing its limit leaves the original alone.

### What a tether refuses
Making a tether fails with `:negative_limit`, or else with `:through_peg` at segment 0 if the anchor
is on a peg.

A drive is refused at its first segment that touches a peg or needs too much tether, and then it
changes nothing. Segment 0 runs from the end to the first point.
- `:through_peg(Collision { peg, segment })` names the first peg that the segment touches. This is
  the one that's reported if a segment does both.
- `:too_long(segment)` says that the taut length would at some moment be over the limit. Exactly the
  limit is allowed.

A new limit is refused with `:negative_limit`, or else with `:below_length` if the tether is already
longer than it, and then nothing changes. So after a lower limit is refused, the old one still governs
drives. To restrict the tether, drive it back and set the limit again. A limit that equals the length
is accepted, and so is one that's only under the peak.

The true length decides what fits a limit, but `length()` and `peak()` are the nearest floats, and can
be just under or over the true values. So rounding `length()` up doesn't always give a limit that's
accepted. After a drive from (0, 0) to (100000000, 1), it reads 100000000, but the least limit that
fits is 100000001. Beyond 2^53, it can also read more than a limit that the tether is within.

## Time and memory
Time and memory follow the pegs that a path passes to the north or south, however far off they are.
A tiny step south of a north-south fence of 100,000 pegs passes them all, and took 23 ms. Each lap of
a tether past a distant row of 100,000 pegs kept about 50 MB.

A board's call takes time in proportion to the path's points plus how often it passes a peg, times a
logarithm, even if its record ends up empty. `tighten` also visits every peg, to count its turns. A
slalom through a million pegs is tightened in about 0.2 s, and a scribble of 10,000 long segments
among 10,000 pegs, whose record has 16 million crossings, in about 2 s. A path's length is worked out
on each call, in about 0.25 s for a million segments, or longer if it's almost exactly halfway between
two floats.

A tether's step, driven or tried, with its length and peak read, takes time for each peg that it
passes, and none for the others. It gets slower only by a logarithm as the history or the contacts
grow, however many contacts it makes or releases. That's about 1 microsecond, and 0.5 more for each
peg passed, so a slalom through 100,000 pegs takes about 0.13 s. Setting a limit takes no longer than
a step that passes no peg. The exception to both is a length that misses the limit, or a tie between
two floats, by less than about 2^-128 for each contact. Then the whole taut path is measured.
`taut_path()` takes as long as tightening does.

A tether holds about 300 bytes for each time that its taut path passes a peg, and nothing for its
steps. A copy of a tether takes memory for its whole record, so 1,000 copies with 100,000 contacts
took 850 MB.

## What's proved
These hold for all pegs, paths and drives. The claims are in taut.stet and tether.stet, and each
file in parentheses defines their terms.
- A path is refused exactly when it's empty or some part of it is on a peg. The refusal says which,
  and names the first peg that the path touches and the first segment that does
  (core/rules/record_rules.stet).
- The record lists the path's crossings of the pegs' rays, in order. Neighbors that undo each other
  are canceled until no such pair is left (core/rules/record_rules.stet).
- `are_equivalent` is true exactly when the ends and the records match, and exactly when the two
  paths tighten to equal results. If both are refused, it gives the first one's refusal.
- Tightening keeps both ends, and every corner between them is a peg.
- The taut path jumps no peg and has no slack, in this sense. Take a rope that runs straight between
  the contacts, and at each one bends toward its `side` and makes its `wraps`. That rope makes exactly
  the crossings in the input's record, and touches no peg but at a contact (core/rules/rope.stet).
- `turns` has one count for each peg that was given, in that order. It's how often the input, as seen
  from that peg, comes all the way round to the bearing where it started, less the turns that it
  takes back (core/rules/turn_rules.stet).
- Making a tether is refused exactly when the limit is negative or the anchor is on a peg, and the
  refusal says which, in that order.
- A tether's taut path, with its record, contacts and turns, equals the one from tightening its
  anchor followed by all its accepted drives, however they were split.
- No accepted drive touches a peg. A refusal for a peg names the first one that the drive touches,
  and its segment. A drive is only refused for length if the tether has a limit, and the drive has
  touched no peg by the end of that segment.
- A refused drive changes nothing. Trying a drive gives the refusal that driving it would, or else
  the same length and peak. It can't change the tether, since it only reads it.
- Setting a limit changes nothing but the limit, which then reads as it was given. The anchor, end,
  taut path, length and peak stay as they were. A refused change leaves the limit alone too.
- Taking the limit off is always accepted, and a negative limit is always refused as negative.
- A tether never gets longer than its limit, but only part of that rule is proved. The tether keeps
  its own measure of its length, which isn't the rounded `length()`. If that measure is within the
  limit, it still is once any drive or change of limit is over. A new limit of 0 or more is refused
  exactly when that measure is over it. The rest is only tested, as the next section says.
- Nothing in the package panics, so no integer overflows and no index is out of range. `record`,
  `are_equivalent` and `tighten` always finish. That isn't proved of a call that measures a length,
  as `drive`, `try_drive` and `set_limit` do. Any call can still run out of memory.

## What's only tested
The proofs stop at crossings. Two standard theorems lead on from there, and aren't proved here. Both
are tested:
- Paths with the same ends have matching records exactly when one can be moved onto the other. The
  tests drag segments aside, compare short walks on a grid, and draw rays that run another way.
- A rope with no slack is the shortest of the paths that are equivalent to it. The tests check that
  it's no longer than the input, even one with almost no slack. "Never lengthens" rests on this.

Nothing is proved about the value of a length. It's tested to the last bit, with coordinates all over
the range of Int, and at and next to ties between two floats. Nor is it proved that measuring
finishes: it doubles its precision until the rounding is certain, and core/lengths.stet says why
that has to happen. Comparing a length with a limit uses the same loop. `stet add` says that two
loops "may not terminate", and the other one is proved to end.

A tether measures itself a step at a time (core/sleeve.stet), by code that isn't proved to agree with
tightening. So it's only tested that its own measure is the true length, and that `length()` and
`peak()` are right. It's also only tested that a drive is refused if it would go over the limit
partway, and that one which fits is never refused for length.
- On random boards, including crowded and huge ones, the length after each drive is compared to the
  last bit with that from tightening the whole history.
- Refusals of drives and of new limits are compared with a slow model, and tried at the limit and
  about 2^-178 to either side.
- A tether is only measured at the ends of segments. That rests on a third standard theorem, that
  the taut length is convex along a segment that misses every peg. A test looks at moments between
  the ends too.

The tests also check the proofs' own definitions. They draw the rope with real arcs, add up turns as
angles, and find the first collision by its distance.

The times and memory above were measured. One script tightens paths of a million points, and another
drives tethers and changes their limits among 100,000 pegs.

## Changing the package
ARCHITECTURE.md says where to start reading and where a test belongs, and NOTES.md lists the rules
that must always hold. A change has to pass `stet prove --thorough` and
`stet test --thorough --scripts`.
