# Quantities from floor plans

This is a TCP server that tells a cost estimator how much material a building needs. A drawing tool
sends it right-angled walls, doors and windows. The server finds the rooms, measures their floors,
wall finishes, baseboards and framing, and turns those measures into whole packs of material. It says
at once which room is at a point, even while a building's totals are being sent. Every total has a
handle that leads back to the walls behind it.

Plans are kept only in memory, so they're lost when the server stops. There's no sign-in, so anyone
who can connect can read or change any plan.

## An example
Build the server and start it:

    stet build
    tmp/main --listen 127.0.0.1:7000

In another terminal, use bash to connect and draw a house. It's 6 m by 3 m, and a wall with a door
parts it into a den and a bath. The rooms take 2 L of paint for every 12 m² of wall, and the walls take
a stud for every 0.6 m. Each block of commands is followed by what it prints.

```bash
exec 3<>/dev/tcp/127.0.0.1/7000
cat >&3 <<'END'
{"id":1,"op":"set_recipes","plan":"house","materials":[{"id":"paint","unit":"L","pack":5},{"id":"stud","unit":"piece","pack":10}],"recipes":[{"id":"painted","uses":[{"material":"paint","amount":2,"per":12,"of":"finish_area"}]},{"id":"studs","uses":[{"material":"stud","amount":1,"per":0.6,"of":"framing_length"}]}]}
{"id":2,"op":"set_floor","plan":"house","floor":"ground","height":2500,"room_recipe":"painted","wall_recipe":"studs"}
{"id":3,"op":"draw","plan":"house","floor":"ground","put":[{"type":"wall","id":"south","from":[0,0],"to":[6000,0]},{"type":"wall","id":"east","from":[6000,0],"to":[6000,3000]},{"type":"wall","id":"north","from":[6000,3000],"to":[0,3000]},{"type":"wall","id":"west","from":[0,3000],"to":[0,0]},{"type":"wall","id":"shared","from":[4000,0],"to":[4000,3000]}]}
{"id":4,"op":"draw","plan":"house","floor":"ground","put":[{"type":"door","id":"way","wall":"shared","offset":100,"width":900,"height":2000},{"type":"label","id":"den","at":[1000,1000]},{"type":"label","id":"bath","at":[5000,1000]}]}
END
head -n 4 <&3
```
```json
{"id":1,"type":"done","revision":1}
{"id":2,"type":"done","revision":2}
{"id":3,"type":"done","revision":3}
{"id":4,"type":"done","revision":4}
```

Point into the bath. The letters and digits in the middle of a `handle` are random, so yours will differ.

```bash
echo '{"id":5,"op":"room","plan":"house","floor":"ground","at":[5000,2000]}' >&3
head -n 1 <&3
```
```json
{"id":5,"type":"done","revision":4,"found":"room","room":2,"label":"bath","corner":[4000,0],"recipe":"painted","floor_area":6.000000,"finish_area":23.200000,"baseboard":9.100,"materials":[{"material":"paint","unit":"L","quantity":3.866667,"packs":1}],"loose_ends":[],"handle":"house/db96a79b9e60926b/4/1/2"}
```

Then ask for the totals. There's a line for each room, one for the floor, and then one for the building.

```bash
echo '{"id":6,"op":"totals","plan":"house"}' >&3
head -n 5 <&3
```
```json
{"id":6,"type":"start","revision":4}
{"id":6,"type":"room","floor":"ground","room":1,"label":"den","corner":[0,0],"recipe":"painted","floor_area":12.000000,"finish_area":33.200000,"baseboard":13.100,"materials":[{"material":"paint","unit":"L","quantity":5.533334,"packs":2}],"loose_ends":[],"handle":"house/db96a79b9e60926b/4/1/1"}
{"id":6,"type":"room","floor":"ground","room":2,"label":"bath","corner":[4000,0],"recipe":"painted","floor_area":6.000000,"finish_area":23.200000,"baseboard":9.100,"materials":[{"material":"paint","unit":"L","quantity":3.866667,"packs":1}],"loose_ends":[],"handle":"house/db96a79b9e60926b/4/1/2"}
{"id":6,"type":"floor","floor":"ground","complete":true,"rooms_without_recipe":0,"walls_without_recipe":0,"floor_area":18.000000,"finish_area":56.400000,"baseboard":22.200,"framing_length":21.000,"framing_area":50.700000,"materials":[{"material":"paint","unit":"L","quantity":9.400000,"packs":2},{"material":"stud","unit":"piece","quantity":35.000000,"packs":4}],"handle":"house/db96a79b9e60926b/4/1"}
{"id":6,"type":"done","revision":4,"complete":true,"rooms_without_recipe":0,"walls_without_recipe":0,"floor_area":18.000000,"finish_area":56.400000,"baseboard":22.200,"framing_length":21.000,"framing_area":50.700000,"materials":[{"material":"paint","unit":"L","quantity":9.400000,"packs":2},{"material":"stud","unit":"piece","quantity":35.000000,"packs":4}],"handle":"house/db96a79b9e60926b/4"}
```

**Order by the `packs` in the last line,** which are 2 packs of paint and 4 of studs. Each line is
rounded up by itself, so adding the rooms' packs would buy 3 of paint for the 9.4 L that you need.

Before you order, check that the last line has `"complete":true`, and that `rooms_without_recipe` and
`walls_without_recipe` are 0. If a room isn't closed, it's left out of the total, `complete` is false,
and an `unclosed` line says why. Label every room, or the three kinds that "Gaps" warns of can go
unnoticed. To see the walls behind a total, send its `handle` in a `trace`.

## The protocol
Each request is one line of JSON, with an integer `id` and an `op`. Every line of its answer has that
`id`, and the last has the `type` `done` or `error`. You can send requests without waiting for their
answers, and they take effect in order. The answers to `totals` and `trace` are streamed: their lines
are mixed in with later answers, and keep to the revision that they began with. A connection may have
256 streamed answers under way, and one more is refused as `busy`.

Requests give lengths in whole millimeters, and a point as `[x, y]`, with x east and y north. Answers
give points the same way, and measures in meters and square meters. A `?` below marks what's optional.

### Edits
An edit is made whole or not at all. All but `remove_plan` answer with the plan's new `revision`.

| `op` | Members | What it does |
|-|-|-|
| `set_floor` | `plan`, `floor`, `height`, `room_recipe`?, `wall_recipe`?, `min_passage`?, `wall_thickness`?, `through_doorways`? | Adds a floor, or replaces its settings. The recipes and the thickness are its defaults. It creates the plan if that's new. |
| `draw` | `plan`, `floor`, `clear`?, `remove`?, `put`? | Empties the floor if `clear` is true, removes a list of ids, and then adds or replaces a list of items. |
| `set_recipes` | `plan`, `materials`, `recipes` | Replaces all of them. It creates the plan if that's new. |
| `remove_floor` | `plan`, `floor` | Removes the floor and its items. |
| `remove_plan` | `plan` | Removes the plan, and ends its handles. |

An item has an `id`, which no other item on its floor has, and a `type`:

| `type` | Members | |
|-|-|-|
| `wall` | `from`, `to`, `recipe`?, `thickness`? | Walls may meet and cross anywhere, but parallel ones may not overlap, or touch side by side. Draw a shared wall once. |
| `door` | `wall`, `offset`, `width`, `height` | `offset` is from the wall's `from` to the nearer edge. |
| `window` | `wall`, `offset`, `width`, `height`, `sill` | An opening has to fit in its wall, and not overlap another. |
| `label` | `at`, `recipe`? | Names the room around it. Rooms are found with or without one. |

Each `draw` works out its whole floor again, so send a batch of items together.

A material is `{"id":"paint","unit":"L","pack":5}`. This recipe takes 2 L for every 12 m², and `per`
is 1 if it's left out:

    {"id":"painted","uses":[{"material":"paint","amount":2,"per":12,"of":"finish_area"}]}

| `of` | In a recipe for | The measure |
|-|-|-|
| `floor_area` | rooms | The clear floor, less any walls and rooms that stand inside this one, plus its side of any doorways if the floor has `through_doorways` |
| `finish_area` | rooms | Each exposed side or end of a wall that faces the room, less openings |
| `baseboard` | rooms | The length of those sides, less openings that reach the floor |
| `framing_length` | walls | The whole length of the wall's drawn line |
| `framing_area` | walls | The wall's area, less openings |

### Questions
| `op` | Members | The answer |
|-|-|-|
| `room` | `plan`, `floor`, `at` | It's one line, whose `found` is `room`, `unclosed` or `wall`. |
| `totals` | `plan` | After a `start` line, each floor has its `unclosed` lines, its `room` lines and a `floor` line. The `done` line is the building's total. |
| `trace` | `handle`, `material`? | After a `start` line, each `room` behind that total has a line, and a `side` line for each stretch of face that bounds it. A `wall` line gives each wall's framing and `thickness`. With `material`, it has just the rooms and walls whose recipe uses that. |
| `cancel` | `request` | It ends each `totals` or `trace` that has that id with the error `canceled`, if it's still going. |

A room, a floor and a building each have their measures, a `handle`, and `materials` such as
`{"material":"paint","unit":"L","quantity":3.866667,"packs":1}`. Both numbers are rounded up from
that line's own exact total, so **order by the building's packs**, and don't add up the rooms'.

Whatever has no recipe is measured, and takes no materials. So a floor's line and a building's also
have `rooms_without_recipe` and `walls_without_recipe`, even when they're 0. They count the measured
rooms, and the walls, that have neither a recipe of their own nor a default. A recipe with no uses is a
recipe. **Check them before you order,** since they don't affect `complete`.

A floor or a building has `"complete":false` if it has any `unclosed` line. The `reason` is:
- `open_to_outside`: no walls enclose the point or the label.
- `open_to_another_room`: its space has several `labels`, so none of that space is measured.
- `loose_end`: a wall ends outside without touching another, as those of an unclosed room do. Even a
  garden wall is reported.
- `gap`: a wall ends inside a space, too close to another wall, so none of that space is measured.
- `sliver`: an unlabeled space is too narrow to be a room, so it isn't measured.
- `label_on_wall`: the label is in no room.

The first two list the nearest `loose_ends`, where the way through is likely to be.

A handle leads to the revision that it was given for, whatever has changed since. It lasts until 32
later revisions have been asked the same question (`totals` or `room`), or the plan is removed.

**The revisions that are kept for handles may fill memory,** if large floors keep changing between
questions. Edits are then refused as `over_limit`, even small ones. To cure that, remove the plan and
send it again.

### Thickness
A wall's `thickness` is from 0 to 2,000 mm. If it has none, it takes its floor's `wall_thickness`,
which is 0 whenever `set_floor` leaves it out. Neither may be null.

A wall's **body** is a rectangle centered on its line, edges included, with an odd millimeter on the
east or north side. An end that lies on the line of any walls across it runs on to the far face of
the thickest, so corners are filled. Other ends stop where they're drawn. So draw a partition to
another wall's line or just to its face, as you like.
- A room is a space that bodies enclose, even if they touch at just one corner. Its `floor_area`,
  `corner` and number go by that clear space. A point in a body is on that wall.
- Finishes go on every face that bounds a room, including a wall's exposed end. A face that several
  bodies share counts once, for the wall that was drawn along it.
- An opening comes off each side of its wall, as far as that side is exposed there. **Reveals
  aren't measured,** and nor is the floor inside a doorway, unless you ask for that.
- Framing goes by the drawn line, and so do an opening's `offset` and fit.
- Parallel walls whose bodies overlap or touch along a stretch that both were drawn on are one wall
  drawn twice. Any edit that would leave them so is a `bad_drawing`, even a `set_floor`.

### Flooring through doorways
A floor's `through_doorways` is true or false, and false whenever `set_floor` leaves it out. It may
not be null. Where it's true, the flooring runs on through each **doorway**, which is a door or a
window whose `sill` is 0, and changes on the wall's drawn line.
- The room on each side gains the doorway's width, as far as that side is exposed, times the distance
  from the line to that face. A room that's on both sides gains both parts. The outside and unclosed
  spaces gain nothing.
- That's part of the room's `floor_area`, and so takes the room's recipe.
- Each `side` line of a trace also has `doorway_area`: what its room gains along that stretch, or 0.
- If two doorways into measured rooms cross at a corner, the floor that's in both goes to the one whose
  wall runs along x, even if they lead into the same room.

Rooms keep their numbers and corners, and a point in a doorway is still on the wall.

### Gaps
An end is loose if no other body touches it anywhere across its thickness. Its `at` is the drawn
point.

A floor's `min_passage` is the narrowest way through that you'd draw on purpose, from 0 to 2,000 mm.
It's 300 whenever `set_floor` leaves it out, and with 0 nothing is a gap. A loose end inside an
enclosed space is a gap if any other wall's body has a point that's both:
- level with the end or beyond it, by less than `min_passage`, in the direction that the end points
- less than `min_passage` to either side of the faces of the end's own wall, or between them

What lies behind the end doesn't count, so the wall that a short nib stands on doesn't make it a gap,
though a wall close beside it does.

A space with a gap is unclosed, whatever labels it has. It keeps its number, and its walls are still
framed. `totals` has a line for each gap, with its `at` and its `wall`, as well as any
`open_to_another_room` lines. Pointing into the space gives the reason `gap`, its `labels`, and its
eight nearest gaps as `loose_ends`. With several labels, pointing gives `open_to_another_room`.

Three kinds of unclosed room can't be told from a sound drawing, so **label every room and every
yard** to be sure of hearing about them:
- Two rooms with a way between them that's `min_passage` or wider, or that has no loose end, are
  measured as one unless both have labels.
- A room that opens on an unlabeled walled yard, by a way that isn't a gap, is measured with the yard.
- A room that's open to the outside, and has no label and leaves no loose end, looks like a recess in
  the outer wall. Totals leave it out and don't report it, though pointing at it does.

### Slivers
A sliver is an enclosed space with no label and no gap, where four times its clear floor area is less
than `min_passage` times the length of all the faces that bound it. Openings and doorways change
neither figure. So by default a square under 300 mm is one, and so is a long slit under about 150 mm,
such as a wall's cavity or the space in a partition that was drawn twice. **A wider slit is still a
room,** and gets its finishes.

A sliver is unclosed. It keeps its number, and its walls are still framed. `totals` has a line for
each, with its corner as `at`. Pointing into one gives the reason `sliver`, empty `labels` and the
space's own `loose_ends`. Label it to have it measured. With `min_passage` 0 there are none.

### Errors and limits
An error has a `code`, a `message`, and the ids of any drawn `items` that are at fault. The codes are
`bad_request`, `bad_drawing`, `bad_recipe`, `not_found`, `expired`, `over_limit`, `canceled` and
`busy`. A line that's too long, lacks its newline or isn't a JSON object with an `id` closes the
connection, with an error that has no `id`, once the requests before it have been answered.

| | At most |
|-|-|
| A connection | 4 MiB in a line, and 256 streamed answers at once |
| The server | 10,000 plans, while memory lasts |
| A plan | 200 floors, 1,000 materials, and 200 recipes of 20 uses |
| A floor | 30,000 items, of which 10,000 walls, which are cut into 100,000 pieces where their lines meet |
| A wall | 1,000 openings, 50 m high, and 10 km from the origin along each axis |
| A name | 100 bytes |
| `amount`, `per`, `pack` | 1,000,000, with six decimal places |

## What to expect of speed and memory
These were measured on four cores. A large floor here has 4,900 rooms, and a tower has 200 of those.

| The job | What it took |
|-|-|
| Editing a large floor | 15 ms, or 45 ms with walls of 300 mm, and up to a third more with `through_doorways` |
| The slowest edit that we found | 2 s, for 100,000 pieces of wall with 29,000 labels outside them |
| Holding a tower | 1.8 GB, or 2.4 GB with walls of 300 mm |
| A tower's totals | 2 s |
| Ten large floors' totals | 0.06 s, or 0.7 s while their own connection keeps editing |
| Totals of one material at 4,000 rates | 30 ms a floor, or 0.15 s while 40 clients make the slowest edits |
| Pointing during totals | About 1 ms, and up to 50 ms with 200 clients' totals or those 40 clients' edits |

A connection's later requests wait for its edit, and so do other edits of that plan. Removing a plan
of 3 GB holds up every connection for 0.2 s. A few thousand walls that are far thicker than they're
long can enclose millions of tiny rooms. Only memory limits those, and such an edit takes about 1 s to
make or refuse.

## What's proved
The compiler proves that, for the rooms that were found, each wall, face and opening counts as often as
it should, and that packs are rounded up once from the exact sum. Finding the rooms, reading requests,
writing answers and speed are only tested. The rest of this section says just where the proofs stop.

The list is numbered as the rules in NOTES.md are, and holds for any edit that's accepted. It starts
from a floor's lists of walls, openings and labels, and stops at the values that the server works out.
So for every rule, these are *only tested*:
- **The way in:** that a good edit is accepted and does what it asks, and that those lists have every
  item that was drawn.
- **The way out:** that an answer has each line that it should, once, with the right figures, `reason`
  and handle. That includes every `unclosed` line, and a trace's walls and `doorway_area`.

A **piece** is a stretch of a wall's line, or of one of its faces if the floor has any thick wall.

1. **Rooms.** Each wall has the body that "Thickness" describes. If no wall is thick, a wall's pieces
   cover it exactly. Otherwise each exposed millimeter of face is in exactly one piece, and a point is
   on a wall exactly when it's in a body. Each side of a piece goes to at most one room, which lists it
   once. Where one of a room's sides ends, another begins. *Only tested:* that every room is found,
   with the right sides and the right clear floor area, and so that no floor is counted twice or
   under a wall.
2. **Shared walls.** No stretch of wall is there twice, or touches a parallel one side by side. A
   floor's framing counts each wall once, and its finishes and baseboards count each piece once for
   each side that faces a measured room. No room has a side that a body hides, and a shared face
   goes to any wall that was drawn along it. Each measured room and each wall counts once in its
   floor's measures, and once under its own recipe, or else the floor's default. A building's measures
   are the sum of its floors', both in all and under each recipe. A floor's total framing is that of
   its drawn lines, its height and its openings, whatever the thicknesses.
3. **Openings.** The walls and openings that are measured are those in the drawing, at the same
   places and sizes. Each opening lies inside its wall and clear of that wall's others. A piece of a
   wall's side loses just the parts of openings that lie along it, a wall's end loses none, and no
   piece has a negative area or baseboard. However a wall's line is cut, its pieces add up to the wall
   less each opening once.
4. **Unclosed rooms.** An enclosed space goes unmeasured exactly when a gap, or two or more labels,
   were found in it, or when the area and sides that were found make it a sliver. Of the loose ends
   that were found, the gaps are exactly those that "Gaps" describes. Each of those gaps, labels and
   slivers is listed as a problem. So is a label that was found outside or on a wall, and a loose end
   that was found outside, and nothing else is. A floor or a building is `complete` exactly when it
   has no problem. *Only tested:* finding the loose ends, and which space a loose end, a label or a
   point is in.
5. **Packs.** Given the measures under each recipe, each material that's needed is listed once, and no
   other is. Its quantity and its packs are the least that hold the exact sum of what the recipes ask
   for. A floor counts just those of its measured rooms and walls that have no recipe. *Only tested:*
   the building's counts, and that an edit is refused if it leaves a recipe that can't be applied.
6. **Revisions.** An edit makes the next revision, in which no floor's measures are out of date. It
   keeps every floor that it doesn't name as it was, and only `set_recipes` changes the recipes.
   Looking up a handle's revision gives that revision or nothing, and a streamed answer keeps to the
   revision that it began with. *Only tested:* that no edit leaves a floor in the plan twice, that
   edits take turns, that questions get the latest revision, and how long a handle lasts.
7. **Pointing.** Making a batch of a streamed answer's lines never waits for other work. *Only tested:*
   that a batch is short, that pointing doesn't wait, and that totals and traces keep moving.
8. **Doorways.** With and without `through_doorways`, a drawing has the same walls, rooms and
   problems. The same rooms are measured, with the same recipes, finishes and baseboards, and 2 covers
   the framing. A room's floor area is what it is without the setting, plus what each of its sides
   gains. A wall's end gains nothing. Any other side gains at most the width of its doorways times its
   distance from the wall's line. It gains exactly that, unless its wall runs along y and a measured
   room's doorway along x crosses one of them. *Only tested:* that it then gives up the floor that's
   in both, and no more, and that the same drawings are accepted either way.

The server isn't proved never to panic: indexes, overflow, and that a room's floor area isn't
negative are checked at run time.

## How the rest is tested
- Random drawings' rooms, sides and loose ends, and the space of every point, are compared with a
  flood fill, for thin walls and for crowded thick ones. Stopping any one wall a little short must
  never merge two rooms, or lose one from a complete total.
- Random buildings are drawn and then edited through the server. They have uneven sizes in
  millimeters, thick and thin walls, gaps, slivers, windows, doors across junctions, several materials, and
  rooms and walls with their own recipes. A model that shares none of the code says which edits are
  accepted, and what each line of `totals`, `room` and `trace` is, even for a handle from before an
  edit. A floor there is at most six squares by six. Many have `through_doorways`, and tiny floors
  whose doorways cross are also checked by counting square millimeters.
- A simulated network is used to check that pointing overtakes totals and traces, that edits from
  several clients are all kept, how long handles last, and shutting down. Totals of many rates are
  mixed there at random with cancels, edits and questions.
- The scripts in test/ run the built server. run.py tries the largest plans, times pointing while 20
  other clients stream, and fills the server's memory. thick_walls.py tries the largest floors of thick
  walls and doorways. busy_connection.py times a connection's streams and its other requests against
  each other. readme_example.py runs the example above.
- slow/busy_server.py times pointing and totals while 40 other clients make the slowest kind of edit.
  It takes two minutes, so run it by hand.

To check everything else, run `stet prove --thorough` and then `stet test --thorough --scripts`.

## The code
| In src/ | |
|-|-|
| bodies, body_tree, faces | From walls to their exposed faces. face_rules has proofs. |
| geometry, segments, layout | From lines or faces to rooms. layout_walks has proofs. |
| gaps | Which loose ends are gaps |
| doorways | The floor that rooms gain in doorways |
| drawing, walls, findings, survey, measures | From a floor's items to its measures. wall_sums, survey_rules, shared_walls and doorway_sums have proofs. |
| recipes, exact | From measures to packs. recipe_sums has proofs. |
| plan, history, state, handles | Revisions, which never change once they're made |
| pointing, totals, tracing, replies | The answers |
| protocol, streams, pacing, long_sums, memory, talk, main | Connections. pacing says when each batch of streamed lines goes. |
| main.tests, and the files that end in _scenes | Tests of the whole server, by subject. They share the helpers in client, requests and scenes. |
| grid_model, body_model, building_model, model_edits, model_answers, random_edits | The tests' model, and its random buildings |

The Python scripts share the helpers in test/support.
