# Reviews

## 2027-01-07, of 76d8ee1
**No bug was found.** Everything was tried from another project, after `stet add`.

- 24,000 random boards, with 1.45 million answers, were compared with an exact simulation of a
  swinging rope that was written for this review. They mixed drives, tries, changes of limit, copies
  of a tether, retraced routes and `tighten`. Boards had rows, columns, curves and repeated pegs, and
  coordinates out to both ends of Int. Limits were set at the length and just to either side. Every
  refusal and turn count agreed, and so did every length and peak, to the last bit.
- Lengths at and next to a tie between two floats were right.
- Loops around 100,000 and a million pegs, in 11 layouts, were tightened, driven and unwound to
  length 0. A million took at most 0.4 s to tighten and 1.3 s to drive. Steps and changes of limit
  after that were about as quick on either size.
- A coil with 3 million contacts was wound and dropped, and four tasks drove tethers on one board.
- Both examples in README.md print what they say.

### For the owner to decide
README.md or NOTES.md allows each of these, but a user could be caught out.
1. **Memory and time follow the pegs passed, however far off they are.** A tether was wound 50 times
   around two posts, with a row of 100,000 pegs far to the south that it never came near. It had 100
   contacts, and the program took 8 s and 2.5 GB, or 50 MB a lap. Nothing refuses a drive before
   memory runs out. On that board, a tether with limit 10 took 50 ms to refuse one far point.
2. **A limit below the present length is refused, and the old one stays.** So an operator who
   shortens the limit to keep a robot close hasn't restricted it at all, until the program drives it
   back and asks again. This is the open question in NOTES.md.
3. **`length()` doesn't always say which limits fit.** After a drive from (0,0) to (100000000,1), it
   reads 100000000, but that limit is refused, since the true length is a little more. So rounding
   `length()` up isn't enough to hold a tether where it is. And with a limit of 2^53 + 3, a drive
   of exactly that far is accepted, and `length()` then reads 1 over the limit.
