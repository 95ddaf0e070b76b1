# Notes

## Open questions
None.

## Rules that must always hold
1. Tightening never lets the path jump over a peg.
2. Two paths with the same ends are equivalent exactly when their reduced records match.
3. Tightening keeps both ends where they were.
4. Tightening never lengthens the path, even by rounding, and leaves no slack in it.
5. The taut path bends only at pegs, and says which side each of them is on.
6. A path that runs through a peg is refused, and one that misses it, however narrowly, isn't.
7. The turns reported for a peg are the full turns that the path really makes around it.
8. A tether with a limit is never longer than it, at any moment of any accepted drive, and no drive
   that stays within it is refused for length. The true length decides, not the rounded one.
9. A tether's taut path and length are always exactly those from tightening its anchor followed by
   all its accepted drives, however the points were split into drives.
10. A refused or tried drive changes nothing.

## Other rules
- A path that starts or ends on a peg runs through it, and so is refused.
- A tether's ordinary step, driven or tried, with its length and peak read, gets slower only by a
  logarithm as its history or its contacts grow. It may take time for each peg that it passes north
  or south of, but not for the others.
- A tether's memory may follow its record and the pegs passed on the way, but not its steps.

README.md gives the rest.
