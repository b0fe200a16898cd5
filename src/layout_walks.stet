// Why the walks take in each side exactly once. All of this is for proofs, and none of it runs.
part of layout

spec fn faced(spaces: [Space?], side: Side) -> Space? {
  at = 2 * side.segment + Int(side.is_backward)
  if at < spaces.size { spaces[at] } else { none }
}

// ## Junctions

spec fn exit_at(junctions: Junctions, point: Point, heading: Heading) -> Side? {
  if junctions.get(point) is some(exits) { exits[Int(heading)] } else { none }
}

spec fn leaves(side: Side, pieces: [Segment], point: Point, heading: Heading) -> Bool {
  side.segment < pieces.size
    and side.start(pieces[side.segment].run) == point
    and side.heading(pieces[side.segment].run) == heading
}

spec fn are_junctions_of(junctions: Junctions, pieces: [Segment]) -> Bool {
  every side: Side, point: Point, heading: Heading {
    (exit_at(junctions, point, heading) == side) == leaves(side, pieces, point, heading)
  }
}

// ## Walks

// Each side follows the one before it, and it hasn't come back to the first.
spec fn is_path(sides: [Side], pieces: [Segment], junctions: Junctions) -> Bool {
  sides.size > 0 and every i in 1..sides.size {
    sides[i - 1].next(pieces, junctions) == sides[i] and sides[i] != sides[0]
  }
}

spec fn is_walk(sides: [Side], pieces: [Segment], junctions: Junctions) -> Bool {
  is_path(sides, pieces, junctions) and sides[sides.size - 1].next(pieces, junctions) == sides[0]
}

// A side that has been walked faces the same space as the side that follows it.
spec fn has_whole_walks(spaces: [Space?], pieces: [Segment], junctions: Junctions) -> Bool {
  every side: Side {
    faced(spaces, side) is none
      or (side.next(pieces, junctions) is some(next) and faced(spaces, next) == faced(spaces, side))
  }
}

spec fn are_new(sides: [Side], spaces: [Space?]) -> Bool {
  every side in sides { faced(spaces, side) is none and sides.count_of(side) == 1 }
}

// The sides now all face one space, and the others are as they were.
spec fn is_given_a_space(sides: [Side], before: [Space?], after: [Space?]) -> Bool {
  sides.size > 0 and faced(after, sides[0]) is not none and every side: Side {
    faced(after, side) == if sides.has(side) { faced(after, sides[0]) } else { faced(before, side) }
  }
}

// A walk that begins on a new side never meets itself or an earlier walk.
proof fn walk_is_new(sides: [Side], spaces: [Space?], pieces: [Segment], junctions: Junctions) {
  require is_walk(sides, pieces, junctions), has_whole_walks(spaces, pieces, junctions)
  require faced(spaces, sides[0]) is none

  claim are_new(sides, spaces)

  // If an earlier walk had one of these sides, it would have had the rest, and so the first.
  prove every at in 0..sides.size { faced(spaces, sides[at]) is none }

  // If a side came twice, so would those after it, and the walk would have ended sooner.
  prove every j in 0..sides.size {
    every i in 0..j { sides[i] != sides[j] }
  }
}

proof fn walk_is_whole(
  sides: [Side],
  before: [Space?],
  after: [Space?],
  pieces: [Segment],
  junctions: Junctions,
) {
  require is_walk(sides, pieces, junctions), has_whole_walks(before, pieces, junctions)
  require is_given_a_space(sides, before, after), are_new(sides, before)

  claim has_whole_walks(after, pieces, junctions)
}

// ## Closing the loop

spec fn leads_to(side: Side, next: Side, pieces: [Segment]) -> Bool {
  side.segment < pieces.size
    and next.segment < pieces.size
    and side.end(pieces[side.segment].run) == next.start(pieces[next.segment].run)
}

proof fn next_is_joined(side: Side, pieces: [Segment], junctions: Junctions) {
  require are_junctions_of(junctions, pieces)

  claim if side.next(pieces, junctions) is some(next) { leads_to(side, next, pieces) }
}

proof fn rooms_are_closed(layout: Layout, junctions: Junctions) {
  require are_junctions_of(junctions, layout.segments)
  require has_whole_walks(layout.spaces, layout.segments, junctions)

  claim layout.has_closed_rooms()
}

// Two sides that arrive at a junction never leave it by the same exit, since one of them would
// first come to the other's wall.
proof fn walks_never_merge(a: Side, b: Side, pieces: [Segment], junctions: Junctions) {
  require are_junctions_of(junctions, pieces)
  require a.next(pieces, junctions) is some(next) and b.next(pieces, junctions) == next

  claim a == b

  next_is_joined(a, pieces, junctions)
  next_is_joined(b, pieces, junctions)
  can_turn_back(a, pieces, junctions)
  can_turn_back(b, pieces, junctions)
}

proof fn can_turn_back(side: Side, pieces: [Segment], junctions: Junctions) {
  require are_junctions_of(junctions, pieces), side.segment < pieces.size

  spec run = pieces[side.segment].run
  spec back = Side { ..side, is_backward: not side.is_backward }

  claim exit_at(junctions, side.end(run), back.heading(run)) == back

  prove leaves(back, pieces, side.end(run), back.heading(run))
}

proof fn path_is_short(sides: [Side], pieces: [Segment], junctions: Junctions) {
  require are_junctions_of(junctions, pieces), is_path(sides, pieces, junctions)

  claim sides.size <= 2 * pieces.size + 1

  prove every j in 0..sides.size {
    every i in 0..j { sides[i] != sides[j] }
  } by {
    path_never_repeats(sides, i, j, pieces, junctions)
  }

  pigeonhole_in_range(
    sides[..sides.size - 1],
    side => 2 * side.segment + Int(side.is_backward),
    0,
    2 * pieces.size,
  )
}

// If a side came twice, so would those before it, all the way back to the first.
proof fn path_never_repeats(
  sides: [Side],
  i: Int,
  j: Int,
  pieces: [Segment],
  junctions: Junctions,
) {
  require are_junctions_of(junctions, pieces),
    is_path(sides, pieces, junctions),
    0 <= i < j < sides.size
  decreases i

  claim sides[i] != sides[j]

  if i > 0 {
    path_never_repeats(sides, i - 1, j - 1, pieces, junctions)
    if sides[i] == sides[j] {
      walks_never_merge(sides[i - 1], sides[j - 1], pieces, junctions)
    }
  }
}
