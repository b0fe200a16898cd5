// Finds the stretches of the bodies' faces that aren't hidden, and the wall that each belongs to.
part face_rules

import ./bodies { Body }
import ./body_tree { BodyTree }
import ./geometry { Band, Millimeter, Run, Span }
import ./segments { Exposure, Face, Segment }
import ./walls { Wall }

// The segments are sorted by `Run.order`, and meet only at their ends.
pub fn exposed(all: [Body], tree: BodyTree) -> List<Segment> {
  proved require bodies.are_numbered(all) and every body: Body { tree.has(body) == all.has(body) }

  claim are_faces_of(result, all)

  var found = List<Segment>()
  for at, body in all {
    invariant every segment in found {
      segment.wall < all.size and is_face_of(segment, all[segment.wall], all)
    }

    invariant every mm: Millimeter {
      times_in(found, mm) == all[..at].count(each => shows(each, mm, all))
    }

    neighbors = tree.meeting(body.bounds())
    proof neighbors_are_enough(body, neighbors, all)
    add_faces(edit found, body, neighbors)
  }

  prove every mm: Millimeter {
    times_in(found, mm)
      == Int(exposure_at(mm, all) is not none and any body in all { has_face_at(body, mm) })
  } by {
    has_one_owner(mm, all)
  }

  found.sort_by(segment => segment.run.order())
  found
}

// `neighbors` has every body that touches this one, and this one too.
fn add_faces(edit found: List<Segment>, body: Body, neighbors: [Body]) {
  proved require neighbors.has(body)

  claim every mm: Millimeter {
    times_in(found, mm) == times_in(old found, mm) + Int(shows(body, mm, neighbors))
  }

  claim every segment in found {
    (old found).has(segment) or is_face_of(segment, body, neighbors)
  }

  Body { run, along, across, .. } = body
  side = Run { is_vertical: run.is_vertical, line: across.low, span: along.span() }
  if across.low == across.high { return add_line(edit found, body, side, neighbors) }

  end = Run { is_vertical: not run.is_vertical, line: along.low, span: across.span() }
  add_face(edit found, body, side, :low, neighbors)
  add_face(edit found, body, Run { ..side, line: across.high }, :high, neighbors)
  add_face(edit found, body, end, :low, neighbors)
  add_face(edit found, body, Run { ..end, line: along.high }, :high, neighbors)
}

fn add_face(
  edit found: List<Segment>,
  body: Body,
  edge: Run,
  exposure: Exposure,
  neighbors: [Body],
) {
  proved require neighbors.has(body) and is_outer_edge(edge, exposure, body)

  claim every mm: Millimeter {
    times_in(found, mm)
      == times_in(old found, mm) + Int(edge.includes(mm) and shows(body, mm, neighbors))
  }

  claim every segment in found {
    (old found).has(segment) or is_face_of(segment, body, neighbors)
  }

  whole = Segment { wall: body.wall, run: edge, face: face_of(body, edge, neighbors), exposure }
  add_parts(edit found, whole, edge.span.without(losses(body, edge, exposure, neighbors)))
}

// A wall with no thickness may be exposed on both sides, and then one segment stands for both.
fn add_line(edit found: List<Segment>, body: Body, edge: Run, neighbors: [Body]) {
  proved require is_edge(edge, body) and edge.is_vertical == body.run.is_vertical

  claim every mm: Millimeter {
    times_in(found, mm)
      == times_in(old found, mm) + Int(edge.includes(mm) and shows(body, mm, neighbors))
  }

  claim every segment in found {
    (old found).has(segment) or is_face_of(segment, body, neighbors)
  }

  both = edge.span.without(losses(body, edge, :both, neighbors))
  done = both.map(span => span.band())
  only_low = edge.span.without(losses(body, edge, :low, neighbors) + done)
  only_high = edge.span.without(losses(body, edge, :high, neighbors) + done)

  add_parts(edit found, Segment { wall: body.wall, run: edge, exposure: :both }, both)
  add_parts(edit found, Segment { wall: body.wall, run: edge, exposure: :low }, only_low)
  add_parts(edit found, Segment { wall: body.wall, run: edge, exposure: :high }, only_high)
}

fn add_parts(edit found: List<Segment>, whole: Segment, spans: [Span]) {
  claim every mm: Millimeter {
    times_in(found, mm)
      == times_in(old found, mm)
        + if whole.run.is_vertical == mm.is_vertical and whole.run.line == mm.line {
          spans.count(span => span.includes(mm.start))
        } else {
          0
        }
  }

  claim every segment in found {
    (old found).has(segment)
      or (spans.has(segment.run.span)
        and segment == Segment { ..whole, run: Run { ..whole.run, span: segment.run.span } })
  }

  for span in spans {
    found.push(Segment { ..whole, run: Run { ..whole.run, span } })
  }
}

fn face_of(body: Body, edge: Run, neighbors: [Body]) -> Face {
  if edge.is_vertical == body.run.is_vertical { return :side }
  is_touched = neighbors.any(other => other != body and other.bounds().meets(edge.bounds()))
  if is_touched { :end } else { :loose_end }
}

// Returns where the body's edge doesn't have this exposure, or belongs to another wall. A wall with
// no thickness hides just a point, which still cuts the edge in two.
fn losses(body: Body, edge: Run, exposure: Exposure, neighbors: [Body]) -> List<Band> {
  claim every mm: Millimeter {
    if edge.includes(mm) {
      (any lost in result { lost.includes(mm.start) })
        == any other in neighbors { takes(other, body, mm, exposure) }
    }
  }

  neighbors.filter_map(other => loss_to(other, body, edge, exposure))
}

fn loss_to(other: Body, body: Body, edge: Run, exposure: Exposure) -> Band? {
  claim every mm: Millimeter {
    if edge.includes(mm) {
      (result is some(lost) and lost.includes(mm.start)) == takes(other, body, mm, exposure)
    }
  }

  (across, along) = if edge.is_vertical {
    (other.xs(), other.ys())
  } else {
    (other.ys(), other.xs())
  }

  if exposure is not :high and across.low < edge.line <= across.high { return along }
  if exposure is not :low and across.low <= edge.line < across.high { return along }
  if other.wall == body.wall or (edge.line != across.low and edge.line != across.high) {
    return none
  }

  // They share the face. A side comes before an end.
  match (other.run.is_vertical == edge.is_vertical, body.run.is_vertical == edge.is_vertical) {
    (true, true) => loss_in_a_row(other, body)
    (true, false) => along
    (false, true) => none
    (false, false) => if other.wall < body.wall and along.low < along.high { along } else { none }
  }
}

// Of two walls in a row, the second takes over where its drawn line starts.
fn loss_in_a_row(other: Body, body: Body) -> Band {
  if (other.run.span.start, other.wall) < (body.run.span.start, body.wall) {
    Band { ..other.along, high: min(other.along.high, body.run.span.start) }
  } else {
    Band { ..other.along, low: other.run.span.start }
  }
}
