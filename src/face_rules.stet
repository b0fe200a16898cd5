// Which faces are exposed and whose they are, a millimeter at a time. All of this is for proofs,
// and none of it runs.
part of faces

spec fn lies_along(body: Body, piece: Millimeter) -> Bool {
  band = if piece.is_vertical == body.run.is_vertical { body.along } else { body.across }
  band.low <= piece.start < band.high
}

spec fn depth(body: Body, piece: Millimeter) -> Band {
  if piece.is_vertical == body.run.is_vertical { body.across } else { body.along }
}

pub spec fn has_face_at(body: Body, piece: Millimeter) -> Bool {
  lies_along(body, piece)
    and (piece.line == depth(body, piece).low or piece.line == depth(body, piece).high)
}

// It stands on the square millimeter that's west or south of the piece.
spec fn hides_low_side(body: Body, piece: Millimeter) -> Bool {
  lies_along(body, piece) and depth(body, piece).low < piece.line <= depth(body, piece).high
}

spec fn hides_high_side(body: Body, piece: Millimeter) -> Bool {
  lies_along(body, piece) and depth(body, piece).low <= piece.line < depth(body, piece).high
}

// It's none if both sides are hidden.
pub spec fn exposure_at(piece: Millimeter, all: [Body]) -> Exposure? {
  is_low_hidden = any body in all { hides_low_side(body, piece) }
  is_high_hidden = any body in all { hides_high_side(body, piece) }
  match (is_low_hidden, is_high_hidden) {
    (false, false) => :both
    (false, true) => :low
    (true, false) => :high
    (true, true) => none
  }
}

// The order of NOTES.md, for bodies that share a face.
spec fn comes_before(body: Body, other: Body, piece: Millimeter) -> Bool {
  (start, other_start) = (body.run.span.start, other.run.span.start)
  body.wall != other.wall
    and match (
      body.run.is_vertical == piece.is_vertical,
      other.run.is_vertical == piece.is_vertical,
    ) {
      (true, true) if start < other_start or (start == other_start and body.wall < other.wall) =>
        piece.start < other_start
      (true, true) => piece.start >= start
      (true, false) => true
      (false, true) => false
      (false, false) => body.wall < other.wall
    }
}

spec fn owns(body: Body, piece: Millimeter, all: [Body]) -> Bool {
  has_face_at(body, piece) and not any other in all {
    has_face_at(other, piece) and comes_before(other, body, piece)
  }
}

spec fn shows(body: Body, piece: Millimeter, all: [Body]) -> Bool {
  owns(body, piece, all) and exposure_at(piece, all) is not none
}

// All of it belongs to the body, and has the exposure that it says.
spec fn is_face_of(segment: Segment, body: Body, all: [Body]) -> Bool {
  segment.wall == body.wall
    and (segment.face is :side) == (segment.run.is_vertical == body.run.is_vertical)
    and every piece: Millimeter {
      if segment.run.includes(piece) {
        owns(body, piece, all) and exposure_at(piece, all) == segment.exposure
      }
    }
}

pub spec fn times_in(found: [Segment], piece: Millimeter) -> Int {
  found.count(segment => segment.run.includes(piece))
}

// Each millimeter of face that's exposed is in exactly one segment, and nothing else is in any.
pub spec fn are_faces_of(found: [Segment], all: [Body]) -> Bool {
  (every segment in found {
    segment.wall < all.size and is_face_of(segment, all[segment.wall], all)
  })
    and every piece: Millimeter {
      times_in(found, piece)
        == Int(exposure_at(piece, all) is not none and any body in all { has_face_at(body, piece) })
    }
}

// A shared face goes to the wall that was drawn along it, and so has that wall's openings.
pub proof fn drawn_wall_owns(body: Body, piece: Millimeter, all: [Body], all_walls: [Wall]) {
  require bodies.are_bodies_of(all, all_walls) and bodies.none_is_drawn_twice(all_walls)
  require all.has(body) and has_face_at(body, piece)
  require body.run.is_vertical == piece.is_vertical and body.run.span.includes(piece.start)

  claim owns(body, piece, all)
}

// ## One edge of one body

spec fn is_edge(edge: Run, body: Body) -> Bool {
  every piece: Millimeter {
    if edge.includes(piece) { has_face_at(body, piece) }
  }
}

// The body lies behind it.
spec fn is_outer_edge(edge: Run, exposure: Exposure, body: Body) -> Bool {
  is_edge(edge, body) and exposure is not :both and every piece: Millimeter {
    if edge.includes(piece) {
      if exposure is :low { hides_high_side(body, piece) } else { hides_low_side(body, piece) }
    }
  }
}

// `other` keeps the piece from being the body's, with this exposure.
spec fn takes(other: Body, body: Body, piece: Millimeter, exposure: Exposure) -> Bool {
  (exposure is not :high and hides_low_side(other, piece))
    or (exposure is not :low and hides_high_side(other, piece))
    or (has_face_at(other, piece) and comes_before(other, body, piece))
}

// ## Lemmas

spec fn are_neighbors(neighbors: [Body], body: Body, all: [Body]) -> Bool {
  every other: Body {
    neighbors.has(other) == (all.has(other) and other.bounds().meets(body.bounds()))
  }
}

proof fn neighbors_are_enough(body: Body, neighbors: [Body], all: [Body]) {
  require are_neighbors(neighbors, body, all)

  claim every piece: Millimeter { shows(body, piece, neighbors) == shows(body, piece, all) }
  claim every segment: Segment {
    if is_face_of(segment, body, neighbors) { is_face_of(segment, body, all) }
  }
}

proof fn has_an_owner(piece: Millimeter, all: [Body]) {
  require bodies.are_numbered(all)

  claim if any body in all { has_face_at(body, piece) } {
    any body in all { owns(body, piece, all) }
  }

  if all.last() is some(last) {
    others = all[..all.size - 1]
    has_an_owner(piece, others)
  }
}

proof fn has_one_owner(piece: Millimeter, all: [Body]) {
  require bodies.are_numbered(all)

  claim all.count(body => shows(body, piece, all))
    == Int(exposure_at(piece, all) is not none and any body in all { has_face_at(body, piece) })

  has_an_owner(piece, all)
}

pub proof fn faces_are_apart(found: [Segment], all: [Body]) {
  require are_faces_of(found, all)

  claim segments.are_apart(found)

  prove every j in 0..found.size {
    every i in 0..j { not found[i].run.overlaps(found[j].run) }
  } by {
    (a, b) = (found[i].run, found[j].run)
    piece = Millimeter {
      is_vertical: a.is_vertical,
      line: a.line,
      start: max(a.span.start, b.span.start),
    }

    prove times_in(found, piece) <= 1
    twice_is_counted(found, i, j, piece)
  }
}

proof fn twice_is_counted(found: [Segment], i: Int, j: Int, piece: Millimeter) {
  require 0 <= i < j < found.size

  claim if found[i].run.includes(piece) and found[j].run.includes(piece) {
    times_in(found, piece) >= 2
  }
}
