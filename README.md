# taut

A Stet package that pulls a path taut among pegs without letting it jump over any, and decides
whether two paths pass the pegs in equivalent ways.

Add it to a project with `stet add DIR local/taut`, where DIR is this folder. The first time, that
takes about half a minute, while Stet proves that the package can't panic.

```stet
import local/taut { Board, Point }

fn main() {
  board = Board([Point(3, 4)])
  over = [Point(0, 0), Point(0, 9), Point(6, 9), Point(6, 0)]
  under = [Point(0, 0), Point(3, -2), Point(6, 0)]

  pulled = board.tighten(over)
  Console.print("{pulled.points()}")  // [(0, 0), (3, 4), (6, 0)]
  Console.print("{pulled.contacts[0].side}")  // right
  Console.print("{pulled.length()}")  // 10
  Console.print("{pulled.turns}")  // [0]
  Console.print("{board.are_equivalent(over, under)}")  // false
}
```

demo/main.stet is a longer example, with a loop and a refusal.

## The calls
A path is a list of points joined by straight segments. Any Int is a valid coordinate, with x
growing to the east and y to the north. A peg that's given twice acts as one.

| Call | What it returns |
|-|-|
| `Board(pegs)` | The pegs, ready for any number of paths |
| `board.record(path)` | The reduced record, as a list of `Crossing { peg, direction }` |
| `board.are_equivalent(a, b)` | Whether the paths have the same ends and the same reduced record |
| `board.tighten(path)` | The shortest equivalent path, as a `TautPath` |
| `taut.length(path)` | The length of any path |

Each peg's ray runs north, and leans west by too little to reach any other point. A path crosses it
`:clockwise` if it's heading east, and `:counterclockwise` if it's heading west.

The board's calls fail with `:empty_path`, or with `:through_peg(Collision { peg, segment })` for the
first peg that the path touches. Segments count from 0.

| In a `TautPath` | What it is |
|-|-|
| `record` | The reduced record |
| `start`, `end` | The input's ends |
| `contacts` | A `Contact { peg, side, wraps }` for each time that it touches a peg, in order |
| `points()` | The start, each contact's peg and the end |
| `length()` | Its length |
| `turns` | The full turns around each peg, in the order that the pegs were given |

- `side` is the side that the peg is on, for someone who walks along the path. The path bends toward
  that side. A peg that it grazes while running straight is a contact too.
- `wraps` counts the complete loops around the peg at that contact, on top of the bend. The bend
  itself can be almost a full circle, so `points()` alone may seem to turn the other way.
- A turn count is the angle that the whole path sweeps as the peg sees it, without the fraction of a
  turn. Clockwise is negative.
- A taut path lies on its pegs, so its `points()` are refused as an input if it has any contact.
- Everything is exact but a length, which is the F64 that's nearest to the true one. So
  `pulled.length() <= taut.length(path)` holds with no allowance for rounding.

A call takes time in proportion to the path's points plus how often it passes north or south of a
peg, times a logarithm, even if its record ends up empty. `tighten` also visits every peg, to count
its turns. A slalom through a million pegs is tightened in about 0.2 s, and a scribble of 10,000 long
segments among 10,000 pegs, whose record has 16 million crossings, in about 2 s. A length is worked
out on each call, in about 0.25 s for a million segments, or longer if it's almost exactly halfway
between two floats.

## What's proved
These hold for all pegs and paths. The claims are in taut.stet, and each file in parentheses defines
their terms.
- A path is refused exactly when it's empty or some part of it is on a peg. The refusal says which,
  and names the first peg that the path touches and the first segment that does
  (core/record_rules.stet).
- The record is the path's crossings in order, with neighbors that undo each other canceled until
  there are none (core/record_rules.stet).
- `are_equivalent` is true exactly when the ends and the records match, and exactly when the two
  paths tighten to equal results. If both are refused, it gives the first one's refusal.
- Tightening keeps both ends, and every corner between them is a peg.
- The taut path jumps no peg and has no slack, in this sense. Take a rope that runs straight between
  the contacts, and at each one bends toward its `side` and makes its `wraps`. That rope makes exactly
  the crossings in the input's record, and touches no peg but at a contact (core/rope.stet).
- `turns` has one count for each peg that was given, in that order. It's how often the input, as seen
  from that peg, comes all the way round to the bearing where it started, less the turns that it
  takes back (core/turn_rules.stet).
- Nothing in the package panics, so no integer overflows and no index is out of range. `record`,
  `are_equivalent` and `tighten` always finish. A call can still run out of memory.

## What's only tested
The proofs stop at crossings. Two standard theorems lead on from there, and aren't proved here. Both
are tested:
- Paths with the same ends have matching records exactly when one can be moved onto the other. The
  tests drag segments aside, compare short walks on a grid, and draw rays that run another way.
- A rope with no slack is the shortest of the paths that are equivalent to it. The tests check that
  it's no longer than the input, even one with almost no slack. "Never lengthens" rests on this.

Nothing is proved about the value of a length. It's tested to the last bit, with coordinates all over
the range of Int, and at and next to ties between two floats. Nor is it proved that measuring
finishes: it doubles its precision until the rounding is certain, and core/lengths.stet says why
that has to happen. This is the one loop that `stet add` says "may not terminate".

The tests also check the proofs' own definitions. They draw the rope with real arcs, add up turns as
angles, and find the first collision by its distance.

The times above were measured, and a script tightens paths of a million points.
