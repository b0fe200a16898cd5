// Which faces are exposed and whose they are, a millimeter at a time. All of this is for proofs,
// and none of it runs.
part of faces

spec fn lies_along(body: Body, mm: Millimeter) -> Bool {
  band = if mm.is_vertical == body.run.is_vertical { body.along } else { body.across }
  band.low <= mm.start < band.high
}

spec fn depth(body: Body, mm: Millimeter) -> Band {
  if mm.is_vertical == body.run.is_vertical { body.across } else { body.along }
}

pub spec fn has_face_at(body: Body, mm: Millimeter) -> Bool {
  lies_along(body, mm) and (mm.line == depth(body, mm).low or mm.line == depth(body, mm).high)
}

// It stands on the square millimeter that's west or south of the millimeter.
spec fn hides_low_side(body: Body, mm: Millimeter) -> Bool {
  lies_along(body, mm) and depth(body, mm).low < mm.line <= depth(body, mm).high
}

spec fn hides_high_side(body: Body, mm: Millimeter) -> Bool {
  lies_along(body, mm) and depth(body, mm).low <= mm.line < depth(body, mm).high
}

// It's none if both sides are hidden.
pub spec fn exposure_at(mm: Millimeter, all: [Body]) -> Exposure? {
  is_low_hidden = any body in all { hides_low_side(body, mm) }
  is_high_hidden = any body in all { hides_high_side(body, mm) }
  match (is_low_hidden, is_high_hidden) {
    (false, false) => :both
    (false, true) => :low
    (true, false) => :high
    (true, true) => none
  }
}

// The order of NOTES.md, for bodies that share a face.
spec fn comes_before(body: Body, other: Body, mm: Millimeter) -> Bool {
  (start, other_start) = (body.run.span.start, other.run.span.start)
  body.wall != other.wall
    and match (body.run.is_vertical == mm.is_vertical, other.run.is_vertical == mm.is_vertical) {
      (true, true) if start < other_start or (start == other_start and body.wall < other.wall) =>
        mm.start < other_start
      (true, true) => mm.start >= start
      (true, false) => true
      (false, true) => false
      (false, false) => body.wall < other.wall
    }
}

spec fn owns(body: Body, mm: Millimeter, all: [Body]) -> Bool {
  has_face_at(body, mm)
    and not any other in all { has_face_at(other, mm) and comes_before(other, body, mm) }
}

spec fn shows(body: Body, mm: Millimeter, all: [Body]) -> Bool {
  owns(body, mm, all) and exposure_at(mm, all) is not none
}

// All of it belongs to the body, and has the exposure that it says.
spec fn is_face_of(segment: Segment, body: Body, all: [Body]) -> Bool {
  segment.wall == body.wall
    and (segment.face is :side) == (segment.run.is_vertical == body.run.is_vertical)
    and every mm: Millimeter {
      if segment.run.includes(mm) {
        owns(body, mm, all) and exposure_at(mm, all) == segment.exposure
      }
    }
}

pub spec fn times_in(found: [Segment], mm: Millimeter) -> Int {
  found.count(segment => segment.run.includes(mm))
}

// Each millimeter of face that's exposed is in exactly one segment, and nothing else is in any.
pub spec fn are_faces_of(found: [Segment], all: [Body]) -> Bool {
  (every segment in found {
    segment.wall < all.size and is_face_of(segment, all[segment.wall], all)
  })
    and every mm: Millimeter {
      times_in(found, mm)
        == Int(exposure_at(mm, all) is not none and any body in all { has_face_at(body, mm) })
    }
}

// A shared face goes to the wall that was drawn along it, and so has that wall's openings.
pub proof fn drawn_wall_owns(body: Body, mm: Millimeter, all: [Body], all_walls: [Wall]) {
  require bodies.are_bodies_of(all, all_walls) and bodies.none_is_drawn_twice(all_walls)
  require all.has(body) and has_face_at(body, mm)
  require body.run.is_vertical == mm.is_vertical and body.run.span.includes(mm.start)

  claim owns(body, mm, all)
}

// ## One edge of one body

spec fn is_edge(edge: Run, body: Body) -> Bool {
  every mm: Millimeter {
    if edge.includes(mm) { has_face_at(body, mm) }
  }
}

// The body lies behind it.
spec fn is_outer_edge(edge: Run, exposure: Exposure, body: Body) -> Bool {
  is_edge(edge, body) and exposure is not :both and every mm: Millimeter {
    if edge.includes(mm) {
      if exposure is :low { hides_high_side(body, mm) } else { hides_low_side(body, mm) }
    }
  }
}

// `other` keeps the millimeter from being the body's, with this exposure.
spec fn takes(other: Body, body: Body, mm: Millimeter, exposure: Exposure) -> Bool {
  (exposure is not :high and hides_low_side(other, mm))
    or (exposure is not :low and hides_high_side(other, mm))
    or (has_face_at(other, mm) and comes_before(other, body, mm))
}

// ## Lemmas

spec fn are_neighbors(neighbors: [Body], body: Body, all: [Body]) -> Bool {
  every other: Body {
    neighbors.has(other) == (all.has(other) and other.bounds().meets(body.bounds()))
  }
}

proof fn neighbors_are_enough(body: Body, neighbors: [Body], all: [Body]) {
  require are_neighbors(neighbors, body, all)

  claim every mm: Millimeter { shows(body, mm, neighbors) == shows(body, mm, all) }
  claim every segment: Segment {
    if is_face_of(segment, body, neighbors) { is_face_of(segment, body, all) }
  }
}

proof fn has_an_owner(mm: Millimeter, all: [Body]) {
  require bodies.are_numbered(all)

  claim if any body in all { has_face_at(body, mm) } {
    any body in all { owns(body, mm, all) }
  }

  if all.last() is some(last) {
    others = all[..all.size - 1]
    has_an_owner(mm, others)
  }
}

proof fn has_one_owner(mm: Millimeter, all: [Body]) {
  require bodies.are_numbered(all)

  claim all.count(body => shows(body, mm, all))
    == Int(exposure_at(mm, all) is not none and any body in all { has_face_at(body, mm) })

  has_an_owner(mm, all)
}

pub proof fn faces_are_apart(found: [Segment], all: [Body]) {
  require are_faces_of(found, all)

  claim segments.are_apart(found)

  prove every j in 0..found.size {
    every i in 0..j { not found[i].run.overlaps(found[j].run) }
  } by {
    (a, b) = (found[i].run, found[j].run)
    mm = Millimeter {
      is_vertical: a.is_vertical,
      line: a.line,
      start: max(a.span.start, b.span.start),
    }

    prove times_in(found, mm) <= 1
    twice_is_counted(found, i, j, mm)
  }
}

proof fn twice_is_counted(found: [Segment], i: Int, j: Int, mm: Millimeter) {
  require 0 <= i < j < found.size

  claim if found[i].run.includes(mm) and found[j].run.includes(mm) { times_in(found, mm) >= 2 }
}
