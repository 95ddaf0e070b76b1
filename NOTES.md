# Notes

## Open questions
- What is a "full turn" of a path that isn't closed? We take the angle that the path sweeps as seen
  from the peg, and drop the fraction of a turn. Counting the ray's crossings would be simpler, but
  would give a turn to a straight path that merely passes above a peg.
- May a path start or end on a peg, as a tether that's tied to a post does? We count that as running
  through the peg, and refuse it. Allowing it would need a rule for the turns around that peg.

## Rules that must always hold
1. Tightening never lets the path jump over a peg.
2. Two paths with the same ends are equivalent exactly when their reduced records match.
3. Tightening keeps both ends where they were.
4. Tightening never lengthens the path, even by rounding, and leaves no slack in it.
5. The taut path bends only at pegs, and says which side each of them is on.
6. A path that runs through a peg is refused, and one that misses it, however narrowly, isn't.
7. The turns reported for a peg are the full turns that the path really makes around it.

## Other rules
README.md gives them all.
