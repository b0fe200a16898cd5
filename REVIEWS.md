# Reviews

The bugs below have been fixed, and the owner has settled the questions. README.md and NOTES.md say
what holds today.

## 2027-01-08, of 8aca8fb
I found one bug, which is about speed. I found no wrong quantity, lost edit that had been answered, or
panic.

### Bug: totals and traces all but stop while their connection keeps editing
**Input.** Each floor has `height` 2500, `wall_thickness` 300 and `through_doorways` true. It has 70 by
70 labeled rooms on a 3 m grid, in 9,940 walls that each have a door 900 wide at `offset` 500. Send
`totals`. On the same connection, drag a door of the first floor, by one small `draw` after another
that puts it at a new `offset`. Read every line as soon as it comes. Each edit takes 40 to 55 ms.

**The right answer** is the totals within seconds. SPEC.md has a drawing tool that asks many questions
at once about plans that keep changing, with totals running behind. These totals are of a revision
from before the edits, so they need nothing from them. A second connection got the 10 floors' totals
in 0.06 s during the same drag.

**What it did.** Every line came in the end, but:

| Floors | The drag | Totals alone | Totals during the drag |
|-|-|-|-|
| 200 | Each edit is sent when the last is answered | 1.3 s | 192 s |
| 10 | The same | 0.07 s | 13 s |
| 10 | Two edits are kept under way | 0.07 s | 2,432 of 49,012 lines in 120 s, and the rest once the drag stopped |
| 10 | 30 edits a second for 20 s, which is more than it can keep up with | 0.07 s | 33 s, ending with the last edit |
| 10 | 10 edits a second, which leaves pauses | 0.07 s | 0.17 s, which is fine |

A short answer waits too. A `trace` of one room, sent just ahead of 60 such edits in one write, gave
its first line only after all 60, 3.3 s later.

### For the owner to decide
README.md or NOTES.md allows each of these, but each could spoil an estimate, and every total below
says `"complete":true`. Floors are 2,500 high, and the box runs from [0,0] to [6000,3000].
1. **Should a sliver be measured as a room?** Draw the box's partition at x = 2000, and again by
   mistake at 2001, with no thickness. The slit is a room of 0.003 m², `finish_area` goes from 60 to
   75, and framing from 21 m to 24. Labeling both real rooms doesn't help. Likewise, a 50 mm cavity
   between two walls of 100 mm gets 14.75 m² of finishes.
2. **Should `set_floor` forget what it leaves out?** Sending just a new `height` drops the floor's
   recipes, thickness and `through_doorways`. The box went from 18 packs to no materials.
3. **Who gets the floor at an open corner?** Two walls of 300 mm end where their lines meet, and each
   has a doorway 1,000 wide from that point. Half of the corner's square, 0.045 m², goes to no room,
   since the inner room gains 0.1275 for each doorway and not 0.15. If the walls and doorways are
   drawn out to the far faces, the outer room gains 0.0225 m² twice, which is NOTES.md's open question.
4. **Two kinds of unclosed room still go unreported,** as an earlier ticket accepted. A partition that
   ends in a closet, 1 mm short of the box's wall, has no loose end, so a labeled room and its unlabeled
   neighbor are one room of 17.001 m². And in a row of three rooms of 9 m², an unlabeled middle one that
   lacks its outer wall just drops out of the total.

### What I tried
All of it was through the built server.
- 52,000 random floors against a model of my own that floods half millimeters: up to 49 thin and thick
  walls, crossing doorways, gaps and labels, at the origin and at the site's edges. Rooms, measures,
  reports, packs, pointing and the sums of traces' sides all agreed.
- Odd names and their handles, forged handles, and handles after 32 revisions and after a restart.
  Odd numbers, repeated and unknown members, deep nesting, and many kinds of 4 MiB line.
- The largest site and rates, 200 floors, 49,729 rooms on a floor, 2,500 rooms inside one another, and
  10,000 crowded bodies. No such edit took over 1 s.
- 600 clients editing one floor, pointing during totals and 20 other clients' edits, removing a plan
  during its totals, filling memory, and slow, stalled and half-closed clients. One that read under
  1 KB a second was dropped as if it read nothing, and one that closed without reading had only 10 of
  its 20 edits made. I count neither as a bug.

## 2027-01-08, of faaaa69
The code is the same, so I looked where the review above didn't. I found one more bug, which is about
speed and takes extreme input. I found no wrong quantity, lost edit or panic.

### Bug: pointing waits for totals of many rates while other clients make slow edits
**Input.** A plan has one material, and 200 recipes of 20 uses. Each use takes 1 of it by `floor_area`,
with a `per` that cycles from 1 to 99. Each of its three floors has 15 by 15 rooms on a 3 m grid, whose
labels take the recipes in turn. Send `totals`, and then one `room` after another on that connection
until the totals end.

Meanwhile, each of the other clients keeps moving a label in a plan of its own. Its floor is of
README.md's slow kind, at 2.5 s an edit: 4,700 walls from [100i,0] to [100i,1000], 11 from [0,100i] to
[469900,100i], and 25,000 labels at [600000+i,5000]. No wall has a thickness.

**The right answer** is the room at once. SPEC.md and rule 7 say that pointing doesn't wait for totals.
README.md allows about 30 ms for such a total, and says that the slow edits hold up only their own
connection and their own plan's edits.

**What it did,** on four cores. It varies, so run it a few times.

| Clients editing | The longest wait for a `room`, in each run of the totals |
|-|-|
| 0 | 0.02 s, 0.02 s and 0.02 s |
| 8 | 0.06 s and 0.07 s |
| 20 | 0.05 s, 0.18 s, 2.2 s, 2.7 s and 13 s |
| 40 | 0.08 s, 35 s and 63 s |

During the wait of 63 s, a connection with no totals under way pointed at the same room in at most
0.044 s. It took both extremes. With the uses spread over 20 materials, or with 60 clients editing
ordinary floors of 4,900 rooms, no wait reached 0.1 s.

### For the owner to decide
I count none of these as a bug, but each could hurt a user. The box is as above.
1. **Should an unclosed room be reported if a yard's wall runs around it?** Label the box with a recipe
   of 1 pack per m², and put four walls from [-5000,-5000] to [15000,15000] around it. It takes 18
   packs. Remove its south wall, and it's a room of 400 m² that takes 400 packs, with
   `"complete":true`. The only sign is the room's `loose_ends`. Without the yard it's reported. The rule
   on wide ways allows this, but a user who is told to label every room may not think of the yard.
2. **Should a total say that some rooms have no recipe?** Split the box at x = 2000, on a floor with no
   `room_recipe`, and give only the west room that recipe. The building's line has 18 m², 6 packs and
   `"complete":true`. Only the other room's own line shows that it has no recipe.
3. **Should a handle be able to expire before its totals have been read?** One client took 10 s to read
   and parse 200 large floors' totals. Meanwhile another made 32 small edits, and began and canceled
   `totals` after each. Tracing one of the first client's floors, straight after its `done` line, gave
   `expired`. So a tool that asks for totals at each stroke soon ends every colleague's handles.
4. **Should old revisions be able to lock a plan?** With `STET_MEMORY=2G`, a plan of 10 floors of 4,900
   rooms, in walls of 300 mm, used 108 MB. Send each floor again unchanged, with `clear`, ask for
   totals, and repeat. In the 16th round it used 1.4 GB, and each `draw` was `over_limit`. So was moving
   one label, even after removing a floor. Removing the plan cured it.
5. **Should tracing every room at once be refused?** Of 400 one-room traces sent in one write, 138 got
   `busy`, though all was answered in 0.02 s. That's README.md's limit of 256 streamed answers, but it
   also says to send as many requests as you like.
6. **Is a wholly unclosed plan reported quickly enough?** Take 200 floors of 70 by 70 labeled rooms,
   whose walls are 300 thick and stop 150 short of each junction. Their totals take 3 s. With the
   thickness dropped, every end is loose, and they take 77 s, or 5 s once the labels are removed.

### What I tried
All of it was through the built server.
- 10,200 random edits, in histories of 600, that changed items' types, recipes, settings and floors.
  Each was accepted or refused as a model of my own said. At 2,500 revisions, totals and traces matched
  those of the same plan sent afresh, shuffled and with every wall reversed. Floors' and materials'
  traces matched the building's, and old handles gave the same lines or expired just when they should.
- Packs against exact fractions, with rates from 0.000001 to 1,000,000 written in four ways, and with
  4,000 random rates for one material.
- Openings that fill a wall, a wall buried in another, a pier over a door, a door across a junction,
  stepped walls, and a building inside a yard.
- A request sent a byte at a time over 40 s, and half a line behind a long stream or 1,500 edits. A blank
  or too-long line while totals were read slowly. HTTP, CRLF, a byte order mark and bad UTF-8.
- Pausing the server for 35 s during an edit. Making and removing 10,000 plans while clients reset
  their connections, which leaked no memory or sockets.
- Pointing from a client that reads its totals at 5,000 lines a second. It waited 0.3 to 0.6 s, behind
  lines that had already been sent, and 0.09 s with a small receive buffer of its own.
