# Reviews

## 2027-01-08, of 8aca8fb
I found one bug, which is about speed. I found no wrong quantity, lost edit that had been answered, or
panic.

### Bug: totals and traces all but stop while their connection keeps editing
**Input.** Each floor has `height` 2500, `wall_thickness` 300 and `through_doorways` true. It has 70 by
70 labeled rooms on a 3 m grid, in 9,940 walls that each have a door 900 wide at `offset` 500. Send
`totals`. On the same connection, drag a door of the first floor, by one small `draw` after another
that puts it at a new `offset`. Read every line as soon as it comes. Each edit takes 40 to 55 ms.

**The right answer** is the totals within seconds. SPEC.md has a drawing tool that asks many questions
at once about plans that keep changing, with totals running behind. These totals are of a revision
from before the edits, so they need nothing from them. A second connection got the 10 floors' totals
in 0.06 s during the same drag.

**What it did.** Every line came in the end, but:

| Floors | The drag | Totals alone | Totals during the drag |
|-|-|-|-|
| 200 | Each edit is sent when the last is answered | 1.3 s | 192 s |
| 10 | The same | 0.07 s | 13 s |
| 10 | Two edits are kept under way | 0.07 s | 2,432 of 49,012 lines in 120 s, and the rest once the drag stopped |
| 10 | 30 edits a second for 20 s, which is more than it can keep up with | 0.07 s | 33 s, ending with the last edit |
| 10 | 10 edits a second, which leaves pauses | 0.07 s | 0.17 s, which is fine |

A short answer waits too. A `trace` of one room, sent just ahead of 60 such edits in one write, gave
its first line only after all 60, 3.3 s later.

### For the owner to decide
README.md or NOTES.md allows each of these, but each could spoil an estimate, and every total below
says `"complete":true`. Floors are 2,500 high, and the box runs from [0,0] to [6000,3000].
1. **Should a sliver be measured as a room?** Draw the box's partition at x = 2000, and again by
   mistake at 2001, with no thickness. The slit is a room of 0.003 m², `finish_area` goes from 60 to
   75, and framing from 21 m to 24. Labeling both real rooms doesn't help. Likewise, a 50 mm cavity
   between two walls of 100 mm gets 14.75 m² of finishes.
2. **Should `set_floor` forget what it leaves out?** Sending just a new `height` drops the floor's
   recipes, thickness and `through_doorways`. The box went from 18 packs to no materials.
3. **Who gets the floor at an open corner?** Two walls of 300 mm end where their lines meet, and each
   has a doorway 1,000 wide from that point. Half of the corner's square, 0.045 m², goes to no room,
   since the inner room gains 0.1275 for each doorway and not 0.15. If the walls and doorways are
   drawn out to the far faces, the outer room gains 0.0225 m² twice, which is NOTES.md's open question.
4. **Two kinds of unclosed room still go unreported,** as an earlier ticket accepted. A partition that
   ends in a closet, 1 mm short of the box's wall, has no loose end, so a labeled room and its unlabeled
   neighbor are one room of 17.001 m². And in a row of three rooms of 9 m², an unlabeled middle one that
   lacks its outer wall just drops out of the total.

### What I tried
All of it was through the built server.
- 52,000 random floors against a model of my own that floods half millimeters: up to 49 thin and thick
  walls, crossing doorways, gaps and labels, at the origin and at the site's edges. Rooms, measures,
  reports, packs, pointing and the sums of traces' sides all agreed.
- Odd names and their handles, forged handles, and handles after 32 revisions and after a restart.
  Odd numbers, repeated and unknown members, deep nesting, and many kinds of 4 MiB line.
- The largest site and rates, 200 floors, 49,729 rooms on a floor, 2,500 rooms inside one another, and
  10,000 crowded bodies. No such edit took over 1 s.
- 600 clients editing one floor, pointing during totals and 20 other clients' edits, removing a plan
  during its totals, filling memory, and slow, stalled and half-closed clients. One that read under
  1 KB a second was dropped as if it read nothing, and one that closed without reading had only 10 of
  its 20 edits made. I count neither as a bug.
