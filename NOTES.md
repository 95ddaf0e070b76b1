# Notes

## Open questions
- What should happen when a new limit is less than the tether's length at that moment? The ticket
  that lets a limit be lowered doesn't say. Accepting it would break rule 8, and reeling the tether
  in would break rule 11, so it's refused, as `:below_length`. A program has to drive the tether back
  first. A limit that equals the true length is accepted, and so is one that's only below the peak.

## Rules that must always hold
1. Tightening never lets the path jump over a peg.
2. Two paths with the same ends are equivalent exactly when their reduced records match.
3. Tightening keeps both ends where they were.
4. Tightening never lengthens the path, even by rounding, and leaves no slack in it.
5. The taut path bends only at pegs, and says which side each of them is on.
6. A path that runs through a peg is refused, and one that misses it, however narrowly, isn't.
7. The turns reported for a peg are the full turns that the path really makes around it.
8. A tether with a limit is never longer than it, at any moment of any accepted drive or when the
   limit is set, and no drive that stays within it is refused for length. The limit is the one that
   it has at that moment. The true length decides, not the rounded one.
9. A tether's taut path and length are always exactly those from tightening its anchor followed by
   all its accepted drives, however the points were split into drives.
10. A refused or tried drive changes nothing.
11. Changing a tether's limit never moves it. Its anchor, free end, taut path, length and peak stay
    as they were.
12. A refused change of limit changes nothing.

## Other rules
- A path that starts or ends on a peg runs through it, and so is refused.
- A tether's ordinary step, driven or tried, with its length and peak read, gets slower only by a
  logarithm as its history or its contacts grow. It may take time for each peg that it passes north
  or south of, but not for the others.
- An ordinary change of limit is as quick as an ordinary step, however long the history or the list
  of contacts is.
- A tether's memory may follow its record and the pegs passed on the way, but not its steps.

README.md gives the rest.
