# How the package is put together
Read README.md first, for what a crossing, a record and a contact are. Then start at `Board.tighten`
in taut.stet, or at `Tether.drive` in tether.stet. Those two files have every call that a user can
make, with its claims. `stet doc FILE --code` prints a file without its proofs.

## The code that runs, in core/
Everything rests on geometry.stet, which says exactly which side of a line a point is on, and on
pegs.stet, which sorts the pegs from west to east. A path *passes* a peg whenever it goes by to the
north or the south. Only a pass to the north is a crossing.

A path is tightened in these steps:
1. record.stet reduces the path to its record, or finds the first peg that it runs into.
2. route.stet turns the record back into a *route*, which is the plainest series of passes that
   makes those crossings.
3. funnel.stet is given the route a pass at a time. Its *funnel* pulls that taut, and gives the
   contacts.
4. turns.stet counts the full turns from the record, and lengths.stet measures the result when it's
   asked to.

A tether needs its length after every step, and a funnel can't go back. So it also keeps a *sleeve*
(sleeve.stet), which runs the same algorithm, but saves a snapshot at each pass and can return to it.
The snapshots share their paths, which are in polyline.stet. A drive is first worked out as a `Plan`.
`drive` then applies the plan, and `try_drive` only reads its forecast. A tether's `taut_path()`
doesn't use the sleeve, but takes its record through steps 2 to 4.

## What only serves claims and proofs, in core/rules/
Nothing in this folder runs. Three of its files define the terms of the public claims:
- record_rules.stet says what a refusal and a reduced record are.
- turn_rules.stet says what a full turn is.
- rope.stet defines the *rope*, which is the curve that a list of contacts stands for.

The others prove that the rope makes just the crossings in the record:
- A *walk* (walk.stet) is what the proof remembers of the route so far, including its crossings.
- A *trail* (trail.stet) is the part of the walk that the funnel has pulled taut for good. Each of its
  straight *legs* (legs.stet) makes the same crossings as the part of the walk that it replaces.
- Two *chains* (chains.stet) lead on from the trail's end, along the pegs on the left and the right.
- funnel_rules.stet shows that each move of the funnel keeps all of that true, and slopes.stet has the
  one fact of geometry that this needs.

So the record gives the route, the walk follows the route, the trail is the walk pulled taut, and the
finished trail is the rope. They all make the same crossings. The sleeve has no part in this proof, and
is tested against tightening.

## Where a test belongs
| What it tests | Its file |
|-|-|
| Records, and refusals of paths | tests/record.tests |
| Equivalence | tests/equivalence.tests |
| Tightening, by example | tests/tighten.tests |
| Tightening, on random scenes | tests/tautness.tests |
| Turn counts | tests/turns.tests |
| Lengths and their rounding | tests/length.tests |
| Driving a tether, by example | tests/tether.tests |
| A limit or a change of limit, by example | tests/limit.tests |
| Tethers and their limits, on random scenes | tests/driving.tests |
| Scenes that span the range of Int | tests/huge.tests |
| The insides of a module in core/ | The .tests file beside it |
| Speed on the largest inputs | A script in test/ |

Three files in tests/ only serve the others. helpers.tests has shared points and boards, scenes.tests
draws and magnifies random scenes, and model.tests has slow, plain answers. Never share code between
the package and a slow model or a spec function that checks it, since one slip would change both.
