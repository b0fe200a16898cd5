// Why the walks take in each side exactly once. All of this is for proofs, and none of it runs.
part of layout

spec fn faced(spaces: [Space?], side: Side) -> Space? {
  at = 2 * side.segment + Int(side.is_backward)
  if at < spaces.size { spaces[at] } else { none }
}

// ## Junctions

spec fn exit_at(junctions: Junctions, point: Point, heading: Heading) -> Side? {
  if junctions.get(point) is some(exits) { exits[Int(heading)] } else { none }
}

spec fn leaves(side: Side, pieces: [Segment], point: Point, heading: Heading) -> Bool {
  side.segment < pieces.size
    and side.start(pieces[side.segment].run) == point
    and side.heading(pieces[side.segment].run) == heading
}

spec fn are_junctions_of(junctions: Junctions, pieces: [Segment]) -> Bool {
  every side: Side, point: Point, heading: Heading {
    (exit_at(junctions, point, heading) == side) == leaves(side, pieces, point, heading)
  }
}

// ## Walks

// Each side follows the one before it, and it hasn't come back to the first.
spec fn is_path(sides: [Side], pieces: [Segment], junctions: Junctions) -> Bool {
  sides.size > 0 and every i in 1..sides.size {
    sides[i - 1].next(pieces, junctions) == sides[i] and sides[i] != sides[0]
  }
}

spec fn is_walk(sides: [Side], pieces: [Segment], junctions: Junctions) -> Bool {
  is_path(sides, pieces, junctions) and sides[sides.size - 1].next(pieces, junctions) == sides[0]
}

// A side that has been walked faces the same space as the side that follows it.
spec fn has_whole_walks(spaces: [Space?], pieces: [Segment], junctions: Junctions) -> Bool {
  every side: Side {
    faced(spaces, side) is none
      or (side.next(pieces, junctions) is some(next) and faced(spaces, next) == faced(spaces, side))
  }
}

spec fn are_new(sides: [Side], spaces: [Space?]) -> Bool {
  every side in sides { faced(spaces, side) is none and sides.count_of(side) == 1 }
}

// The sides now all face one space, and the others are as they were.
spec fn is_given_a_space(sides: [Side], before: [Space?], after: [Space?]) -> Bool {
  sides.size > 0 and faced(after, sides[0]) is not none and every side: Side {
    faced(after, side) == if sides.has(side) { faced(after, sides[0]) } else { faced(before, side) }
  }
}

// A walk that begins on a new side never meets itself or an earlier walk.
proof fn walk_is_new(sides: [Side], spaces: [Space?], pieces: [Segment], junctions: Junctions) {
  require is_walk(sides, pieces, junctions), has_whole_walks(spaces, pieces, junctions)
  require faced(spaces, sides[0]) is none

  claim are_new(sides, spaces)

  prove every at in 0..sides.size { faced(spaces, sides[at]) is none } by {
    is_unwalked(sides, at, spaces, pieces, junctions)
  }

  prove every j in 0..sides.size {
    every i in 0..j { sides[i] != sides[j] }
  } by {
    never_repeats(sides, i, j, pieces, junctions)
  }
}

// If an earlier walk had this side, it would have had the rest of these, and so the first.
proof fn is_unwalked(
  sides: [Side],
  at: Int,
  spaces: [Space?],
  pieces: [Segment],
  junctions: Junctions,
) {
  require is_walk(sides, pieces, junctions), has_whole_walks(spaces, pieces, junctions)
  require faced(spaces, sides[0]) is none, 0 <= at < sides.size
  decreases sides.size - at

  claim faced(spaces, sides[at]) is none

  if at + 1 < sides.size { is_unwalked(sides, at + 1, spaces, pieces, junctions) }
}

// If a side came twice, so would those after it, and the walk would have ended sooner.
proof fn never_repeats(sides: [Side], i: Int, j: Int, pieces: [Segment], junctions: Junctions) {
  require is_walk(sides, pieces, junctions), 0 <= i < j < sides.size
  decreases sides.size - j

  claim sides[i] != sides[j]

  if j + 1 < sides.size { never_repeats(sides, i + 1, j + 1, pieces, junctions) }
}

proof fn walk_is_whole(
  sides: [Side],
  before: [Space?],
  after: [Space?],
  pieces: [Segment],
  junctions: Junctions,
) {
  require is_walk(sides, pieces, junctions), has_whole_walks(before, pieces, junctions)
  require is_given_a_space(sides, before, after), are_new(sides, before)

  claim has_whole_walks(after, pieces, junctions)

  prove every at in 0..sides.size {
    sides[at].next(pieces, junctions) == sides[if at + 1 < sides.size { at + 1 } else { 0 }]
  }
}
