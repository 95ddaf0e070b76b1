# taut

A Stet package that pulls a path taut among pegs without letting it jump over any, and decides
whether two paths pass the pegs in equivalent ways. It can also drive a tether a step at a time,
within a limit on its length that can change during the job.

Add it to a project with `stet add DIR local/taut`, where DIR is this folder. The first time, that
takes about half a minute, while Stet proves that the package can't panic.

```stet
import local/taut { Board, Point }

fn main() {
  board = Board([Point(3, 4)])
  over = [Point(0, 0), Point(0, 9), Point(6, 9), Point(6, 0)]
  under = [Point(0, 0), Point(3, -2), Point(6, 0)]

  pulled = board.tighten(over)
  Console.print("{pulled.points()}")  // [(0, 0), (3, 4), (6, 0)]
  Console.print("{pulled.contacts[0].side}")  // right
  Console.print("{pulled.length()}")  // 10
  Console.print("{pulled.turns}")  // [0]
  Console.print("{board.are_equivalent(over, under)}")  // false
}
```

demo/main.stet is a longer example, with a loop and a refusal.

## The calls
A path is a list of points joined by straight segments. Any Int is a valid coordinate, with x
growing to the east and y to the north. A peg that's given twice acts as one.

| Call | What it returns |
|-|-|
| `Board(pegs)` | The pegs, ready for any number of paths |
| `board.record(path)` | The reduced record, as a list of `Crossing { peg, direction }` |
| `board.are_equivalent(a, b)` | Whether the paths have the same ends and the same reduced record |
| `board.tighten(path)` | The shortest equivalent path, as a `TautPath` |
| `taut.length(path)` | The length of any path |

Each peg's ray runs north, and leans west by too little to reach any other point. A path crosses it
`:clockwise` if it's heading east, and `:counterclockwise` if it's heading west.

The board's calls fail with `:empty_path`, or with `:through_peg(Collision { peg, segment })` for the
first peg that the path touches. Segments count from 0.

| In a `TautPath` | What it is |
|-|-|
| `record` | The reduced record |
| `start`, `end` | The input's ends |
| `contacts` | A `Contact { peg, side, wraps }` for each time that it touches a peg, in order |
| `points()` | The start, each contact's peg and the end |
| `length()` | Its length |
| `turns` | The full turns around each peg, in the order that the pegs were given |

- `side` is the side that the peg is on, for someone who walks along the path. The path bends toward
  that side. A peg that it grazes while running straight is a contact too.
- `wraps` counts the complete loops around the peg at that contact, on top of the bend. The bend
  itself can be almost a full circle, so `points()` alone may seem to turn the other way.
- A turn count is the angle that the whole path sweeps as the peg sees it, without the fraction of a
  turn. Clockwise is negative.
- A taut path lies on its pegs, so its `points()` are refused as an input if it has any contact.
- Everything is exact but a length, which is the F64 that's nearest to the true one. So
  `pulled.length() <= taut.length(path)` holds with no allowance for rounding.

A call takes time in proportion to the path's points plus how often it passes north or south of a
peg, times a logarithm, even if its record ends up empty. `tighten` also visits every peg, to count
its turns. A slalom through a million pegs is tightened in about 0.2 s, and a scribble of 10,000 long
segments among 10,000 pegs, whose record has 16 million crossings, in about 2 s. A length is worked
out on each call, in about 0.25 s for a million segments, or longer if it's almost exactly halfway
between two floats.

## Driving a tether
A tether stays taut as its free end moves. It catches on pegs, wraps them, and lets them go when
it's driven back.

```stet
import local/taut { Board, Point, Tether }

fn main() {
  board = Board([Point(3, 4)])
  var tether = Tether(board, Point(0, 0), limit: 10)

  // This would end at length 10, but the tether runs out on the way.
  tether.drive([Point(0, 9), Point(6, 9), Point(6, 0)]) catch refusal {
    Console.print("{refusal}")  // segment 1 of the drive needs more tether than the limit
  }

  closer = [Point(3, 5), Point(6, 0)]
  Console.print("{tether.try_drive(closer).peak}")  // 10
  Console.print("{tether.end}")  // (0, 0)

  tether.drive(closer)
  Console.print("{tether.length()}")  // 10
  Console.print("{tether.taut_path().points()}")  // [(0, 0), (3, 4), (6, 0)]

  // Let out more for a far corner.
  tether.set_limit(15)
  tether.drive([Point(9, -4)])

  // A lower limit doesn't reel the tether in, so it has to be driven back first.
  tether.set_limit(10) catch refusal {
    Console.print("{refusal}")  // the tether is already longer than the new limit
  }

  tether.drive([Point(6, 0)])
  tether.set_limit(10)
  Console.print("{tether.peak()}")  // 15
}
```

| Call | What it does |
|-|-|
| `Tether(board, anchor, limit)` | Makes a tether whose free end is at its anchor. The limit is optional |
| `tether.drive(points)` | Moves the end straight to each point in turn |
| `tether.try_drive(points)` | Fails as `drive` would, or returns a `Forecast { length, peak }`. It changes nothing |
| `tether.set_limit(limit)` | Sets the limit for later drives, or takes it off if it's `none`. It never moves the tether |
| `tether.anchor`, `.end`, `.limit` | Its anchor, its free end, and its limit or none |
| `tether.length()` | Its taut length |
| `tether.peak()` | Its greatest taut length at any moment so far |
| `tether.taut_path()` | The `TautPath` from tightening its anchor followed by every accepted drive |

Making a tether fails with `:negative_limit`, or else with `:through_peg` at segment 0 if the anchor
is on a peg. A board serves any number of tethers, which share its pegs and may outlive it.

A drive is refused at its first segment that does either of these, and then changes nothing.
Segment 0 runs from the end to the first point.
- `:through_peg(Collision { peg, segment })` names the first peg that the segment touches. This is
  the one that's reported if a segment does both.
- `:too_long(segment)` says that the taut length would at some moment be over the limit. Exactly the
  limit is allowed, and the true length decides. `length()` and `peak()` are the nearest floats.

A new limit is refused with `:negative_limit`, or else with `:below_length` if the tether is already
longer than it, and then nothing changes. Here too the true length decides, and may equal the limit.
The peak covers the whole time since the tether was made, so it can be over a limit that's set later.

A step, driven or tried, takes time for each peg that it passes north or south of, times a
logarithm, however many contacts it makes or releases. That's about 1 microsecond, and 0.5 more for
each of those pegs, so a slalom through 100,000 pegs takes about 0.13 s. The exception is a length
that misses the limit, or a tie between two floats, by less than about 2^-128 for each contact. Then
the whole taut path is measured. `taut_path()` takes as long as tightening does.

Setting a limit takes no longer than a step that passes no peg, with the same exception.

A tether holds about 300 bytes for each time that its taut path passes north or south of a peg, and
nothing for its steps.

## What's proved
These hold for all pegs, paths and drives. The claims are in taut.stet and tether.stet, and each
file in parentheses defines their terms.
- A path is refused exactly when it's empty or some part of it is on a peg. The refusal says which,
  and names the first peg that the path touches and the first segment that does
  (core/rules/record_rules.stet).
- The record lists the path's crossings of the pegs' rays, in order. Neighbors that undo each other
  are canceled until no such pair is left (core/rules/record_rules.stet).
- `are_equivalent` is true exactly when the ends and the records match, and exactly when the two
  paths tighten to equal results. If both are refused, it gives the first one's refusal.
- Tightening keeps both ends, and every corner between them is a peg.
- The taut path jumps no peg and has no slack, in this sense. Take a rope that runs straight between
  the contacts, and at each one bends toward its `side` and makes its `wraps`. That rope makes exactly
  the crossings in the input's record, and touches no peg but at a contact (core/rules/rope.stet).
- `turns` has one count for each peg that was given, in that order. It's how often the input, as seen
  from that peg, comes all the way round to the bearing where it started, less the turns that it
  takes back (core/rules/turn_rules.stet).
- Making a tether is refused exactly when the limit is negative or the anchor is on a peg, and the
  refusal says which, in that order.
- A tether's taut path, with its record, contacts and turns, equals the one from tightening its
  anchor followed by all its accepted drives, however they were split.
- No accepted drive touches a peg. A refusal for a peg names the first one that the drive touches,
  and its segment. A drive is only refused for length if the tether has a limit, and the drive has
  touched no peg by the end of that segment.
- A refused drive changes nothing. Trying a drive gives the refusal that driving it would, or else
  the same length and peak. It can't change the tether, since it only reads it.
- Setting a limit changes nothing but the limit, which then reads as it was given. The anchor, end,
  taut path, length and peak stay as they were. A refused change leaves the limit alone too.
- Taking the limit off is always accepted, and a negative limit is always refused as negative.
- A tether never gets longer than its limit, but only part of that rule is proved. The tether keeps
  its own measure of its length, which isn't the rounded `length()`. If that measure is within the
  limit, it still is once any drive or change of limit is over. A new limit of 0 or more is refused
  exactly when that measure is over it. The rest is only tested, as the next section says.
- Nothing in the package panics, so no integer overflows and no index is out of range. `record`,
  `are_equivalent` and `tighten` always finish. That isn't proved of a call that measures a length,
  as `drive`, `try_drive` and `set_limit` do. Any call can still run out of memory.

## What's only tested
The proofs stop at crossings. Two standard theorems lead on from there, and aren't proved here. Both
are tested:
- Paths with the same ends have matching records exactly when one can be moved onto the other. The
  tests drag segments aside, compare short walks on a grid, and draw rays that run another way.
- A rope with no slack is the shortest of the paths that are equivalent to it. The tests check that
  it's no longer than the input, even one with almost no slack. "Never lengthens" rests on this.

Nothing is proved about the value of a length. It's tested to the last bit, with coordinates all over
the range of Int, and at and next to ties between two floats. Nor is it proved that measuring
finishes: it doubles its precision until the rounding is certain, and core/lengths.stet says why
that has to happen. Comparing a length with a limit uses the same loop. `stet add` says that two
loops "may not terminate", and the other one is proved to end.

A tether measures itself a step at a time (core/sleeve.stet), by code that isn't proved to agree with
tightening. So it's only tested that its own measure is the true length, and that `length()` and
`peak()` are right. It's also only tested that a drive is refused if it would go over the limit
partway, and that one which fits is never refused for length.
- On random boards, including crowded and huge ones, the length after each drive is compared to the
  last bit with that from tightening the whole history.
- Refusals of drives and of new limits are compared with a slow model, and tried at the limit and
  about 2^-178 to either side.
- A tether is only measured at the ends of segments. That rests on a third standard theorem, that
  the taut length is convex along a segment that misses every peg. A test looks at moments between
  the ends too.

The tests also check the proofs' own definitions. They draw the rope with real arcs, add up turns as
angles, and find the first collision by its distance.

The times and memory above were measured. One script tightens paths of a million points, and another
drives tethers and changes their limits among 100,000 pegs.
