# Notes

## Open questions
None.

## Rules that must always hold
1. **Every room that my walls enclose is found.** All the clear floor that they enclose is in exactly
   one room, or in a space that's reported as unclosed. No floor is counted twice, even in one room,
   and none under a wall is measured, apart from doorways on a floor with `through_doorways`.
2. **A shared wall counts once for framing, and once per side for finishes.** Framing goes by the
   drawn lines, whatever their thickness. Each stretch of face that bounds a measured room counts
   exactly once, and no hidden stretch counts.
3. **A door or a window is subtracted once from each side of its wall,** as far as that side is
   exposed there, and never makes a quantity negative.
4. **An unclosed room is reported and never measured,** and a total that lacks it says so. Every gap
   and every sliver is reported, and leaves its space unclosed. Any other enclosed space with at most
   one label is measured. README.md warns of three kinds of unclosed room that can't be told from a
   sound drawing.
5. **Quantities are added exactly and only then rounded up,** so I'm never short and never buy a
   pack that I don't need.
6. **A total describes one revision of my plan, and its handle leads to the walls of that
   revision,** however the plan changes meanwhile.
7. **Pointing at a room never waits for totals, and edits never stop them.** Totals and traces keep
   moving whatever else their connection asks, and its edits meanwhile take at most twice as long.
8. **`through_doorways` only adds to each room's `floor_area` the `doorway_area` of its sides.** It
   never changes which rooms are measured, or any finish, baseboard or framing.

## Other rules
Drawings:
- Every wall is as high as its floor.
- The body of a wall with no thickness is a line, which runs on at its ends as any other does.
- Stopping 1 mm short of another body leaves a room open, and a door doesn't. Touching it at just one
  corner keeps an end from being loose.
- A wall can make a loose end a gap even if it's behind a third wall, or has a door just there.
- An edit is refused if it removes an id that isn't there, or would leave an opening without its wall.
  So is one that would leave a recipe that's missing, or that goes by a measure which its room or wall
  doesn't have.

Measures:
- A shaft or a courtyard is a room like any other. To buy nothing for one, label it with a recipe
  that has no uses.
- Framing belongs to floors and buildings, and never to a room, so every wall is framed.
- A face that several bodies share, and that no wall was drawn along, goes to a wall that runs on
  along it, before one that ends there. Of several that run on, it goes to the nearest that was
  drawn west or south of it, or else to the nearest. Of several ends, it goes to the wall whose line
  is furthest west or south, and of two in a row, to the western or southern one.
- Where two doorways meet at a corner and leave it open, some of the corner's square may go to no room.

Answers:
- Floors come in the order that they were added. Rooms are numbered from west to east and then from
  south to north, afresh in each revision, so follow a room by its label.
- A line lists at most eight labels, in the order of their ids, and the eight nearest loose ends. A
  measured room's line lists those nearest to its corner.
- A point in several bodies is said to be on a wall that runs along x, if any does. Of parallel
  walls, it's on the one whose line is furthest east or north, and of two in a row, on the one to
  the east or the north.
- A trace's `side` runs `from` and `to` with its room on the left. Its `wall` runs east or north,
  whichever way it was drawn.
- A face is cut into `side` lines only where it passes to another wall, or another exposed face
  meets it. So a junction on a wall's far side cuts it only if that wall has no thickness.

Connections:
- A request with an unknown member is refused.
- An edit is refused if it would leave memory short, apart from removing a floor or a plan. A removed
  floor's memory is freed only once no handle leads to it. If there isn't even room to receive a long
  line, as when many reach a full server at once, its connection is reset and it changes nothing.
- A client that closes its sending side still gets its answers. One that's idle for an hour is
  disconnected, and so is one that stops for 30 s partway through a line, or reads nothing for 60 s
  while answers wait. The server reads at most 16 MiB of requests ahead of those answers.
- While a connection's requests keep it busy, its totals and traces together get about 16 KB each
  millisecond. Any answer comes behind the lines that were already sent, so a client that reads more
  slowly than that sees its edits and pointing lag.
- A shutdown gives streamed answers a few seconds to finish. One with no `done` line is incomplete.
