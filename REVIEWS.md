# Reviews

## 2027-01-07, of 76d8ee1
**No bug was found.** Everything was tried from another project, after `stet add`.

- 24,000 random boards, with 1.45 million answers, were compared with an exact simulation of a
  swinging rope that was written for this review. They mixed drives, tries, changes of limit, copies
  of a tether, retraced routes and `tighten`. Boards had rows, columns, curves and repeated pegs, and
  coordinates out to both ends of Int. Limits were set at the length and just to either side. Every
  refusal and turn count agreed, and so did every length and peak, to the last bit.
- Lengths at and next to a tie between two floats were right.
- Loops around 100,000 and a million pegs, in 11 layouts, were tightened, driven and unwound to
  length 0. A million took at most 0.4 s to tighten and 1.3 s to drive. Steps and changes of limit
  after that were about as quick on either size.
- A coil with 3 million contacts was wound and dropped, and four tasks drove tethers on one board.
- Both examples in README.md print what they say.

### For the owner to decide
README.md or NOTES.md allows each of these, but a user could be caught out.
1. **Memory and time follow the pegs passed, however far off they are.** A tether was wound 50 times
   around two posts, with a row of 100,000 pegs far to the south that it never came near. It had 100
   contacts, and the program took 8 s and 2.5 GB, or 50 MB a lap. Nothing refuses a drive before
   memory runs out. On that board, a tether with limit 10 took 50 ms to refuse one far point.
2. **A limit below the present length is refused, and the old one stays.** So an operator who
   shortens the limit to keep a robot close hasn't restricted it at all, until the program drives it
   back and asks again. This is the open question in NOTES.md.
3. **`length()` doesn't always say which limits fit.** After a drive from (0,0) to (100000000,1), it
   reads 100000000, but that limit is refused, since the true length is a little more. So rounding
   `length()` up isn't enough to hold a tether where it is. And with a limit of 2^53 + 3, a drive
   of exactly that far is accepted, and `length()` then reads 1 over the limit.

## 2027-01-07, of 0eb0700
**No bug was found.** This review looked where the one above didn't, also from another project.

- 10,000 paths were drawn around contacts, sides and wraps that were chosen first, and each tightened
  to just those. A loop that hangs on 64 pegs, with no turn around any, fell to length 0 when any
  one of them was left out.
- 150 boards of up to 1,500 pegs were turned, mirrored and sheared, and their paths reversed. The
  contacts and turns followed, and turning or mirroring changed no length or peak.
- Every walk of up to 4 steps on a 4 by 3 grid was driven, with every choice of pegs. All 28 million
  that were accepted had the length of their taut path.
- 100,000 lengths, with coordinates at and next to powers of 2, matched exact arithmetic.
- Callers built for JavaScript, WebAssembly and Python gave the same answers as the native one, for
  the drawn paths, the turned boards, those lengths and a slalom through 200,000 pegs.
- Memory stayed flat over 8 million refused calls, mixed with tries and accepted drives.
- A million pegs, in 8 patterns meant to upset a hash or a sort, took at most 0.3 s to make into a
  board and tighten a path over.
- A tether with 100,000 contacts was copied into and out of isolated tasks, and was unharmed when one
  was stopped during a drive. Four tasks wound one tether in `shared_state`, and no turn was lost.
- The demo runs, and `stet release` passes on a fresh clone.

### For the owner to decide
README.md allows each of these, or doesn't say. The three above still stand.
1. **A step's time depends on which way the map faces.** A fence of 100,000 pegs ran north from
   (0,1000). Each step between (-1,-1) and (1,1) passes south of them all, and took 27 ms. With the
   fence running east from (1000,0), it took under a microsecond. So the first point above applies
   even to a very short step.
2. **A copy of a tether costs as much memory as its record.** A planner that looks several moves
   ahead may keep a copy for each choice. 1,000 copies with 100,000 contacts took 850 MB.

The slow case that README.md names was tried too. With 100,000 contacts, a limit about 2^-178 to
either side of the length was judged correctly, in 0.1 s. That input had to be built on purpose.
