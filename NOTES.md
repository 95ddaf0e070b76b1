# Notes

## Rules that must always hold
1. Tightening never lets the path jump over a peg.
2. Two paths with the same ends are equivalent exactly when their reduced records match.
3. Tightening keeps both ends where they were.
4. Tightening never lengthens the path, even by rounding, and leaves no slack in it.
5. The taut path bends only at pegs, and says which side each of them is on.
6. A path that runs through a peg, or starts or ends on one, is refused. One that misses it, however
   narrowly, isn't.
7. The turns reported for a peg are the full turns that the path really makes around it.
8. A tether is never longer than the limit that it has at that moment, whether it's partway through
   an accepted drive or the limit is being set. No drive that stays within the limit is refused for
   length. A new limit under the tether's length is refused, and one that equals it, or is only under
   the peak, is accepted. The true length decides, not the rounded one.
9. A tether's taut path and length are always exactly those from tightening its anchor followed by
   all its accepted drives, however the points were split into drives.
10. A tried drive changes nothing, and neither does a refused drive or a refused change of limit.
11. Changing a tether's limit never moves it. Its anchor, free end, taut path, length and peak stay
    as they were.

SPEC.md and README.md give all the other rules, including those for time and memory.
