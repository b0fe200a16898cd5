// Why a wall counts once for framing and once per side for finishes. All of this is for proofs,
// and none of it runs.
part of survey

// One side of a segment, less its openings.
spec fn Survey.side_of(self, at: Int, basis: Basis) -> Int {
  side_measure(@walls, @layout, at, basis)
}

// How many of a segment's two sides face a room that's measured.
spec fn Survey.finished_sides(self, at: Int) -> Int {
  Int(@is_measured(@room_beside(at, false))) + Int(@is_measured(@room_beside(at, true)))
}

// It's -1 for the outside.
spec fn Survey.room_beside(self, at: Int, is_backward: Bool) -> Int {
  if 0 <= at < @layout.segments.size
      and @layout.faced_by(Side { segment: at, is_backward }) is some(:room(room)) {
    Int(room)
  } else {
    -1
  }
}

spec fn Survey.is_measured(self, room: Int) -> Bool {
  0 <= room < @rooms.size and @rooms[room] is not none
}

pub proof fn framed_once_and_finished_per_side(survey: Survey) {
  spec total = survey.takeoff.total
  spec pieces = range_list(0, survey.layout.segments.size)

  claim if bodies.are_lines(survey.walls) {
    total.framing_area == pieces.sum(at => survey.side_of(at, :finish_area))
  }

  claim total.finish_area
    == pieces.sum(at => survey.finished_sides(at) * survey.side_of(at, :finish_area))
  claim total.baseboard
    == pieces.sum(at => survey.finished_sides(at) * survey.side_of(at, :baseboard))

  if bodies.are_lines(survey.walls) { framing_by_segment(survey) }
  finishes_by_segment(survey, :finish_area)
  finishes_by_segment(survey, :baseboard)
}

// I never pay to finish more than both sides of my walls, unless they have ends and corners too.
pub proof fn finishes_fit_on_walls(survey: Survey) {
  require bodies.are_lines(survey.walls)

  claim survey.takeoff.total.finish_area <= 2 * survey.takeoff.total.framing_area

  framed_once_and_finished_per_side(survey)
  prove every at, piece in survey.layout.segments { survey.side_of(at, :finish_area) >= 0 } by {
    walls.nothing_is_negative(survey.walls[piece.wall], piece.run.span)
  }
}

// I never pay to finish a face that another wall stands against.
pub proof fn no_hidden_face_counts(survey: Survey, room: Room, side: Side, along: Int) {
  require survey.layout.rooms.has(room) and room.sides.has(side)

  spec run = survey.layout.segments[side.segment].run

  require run.span.includes(along)

  // The square millimeter on the side's left, by its southwest corner.
  spec across = if side.is_backward == run.is_vertical { run.line } else { run.line - 1 }
  spec x = if run.is_vertical { across } else { along }
  spec y = if run.is_vertical { along } else { across }

  claim not any body in survey.bodies { body.xs().includes(x) and body.ys().includes(y) }

  prove run.includes(Millimeter { is_vertical: run.is_vertical, line: run.line, start: along })
}

// ## Framing

proof fn framing_by_segment(survey: Survey) {
  require bodies.are_lines(survey.walls)

  spec pieces = survey.layout.segments

  claim survey.takeoff.total.framing_area
    == range_list(0, pieces.size).sum(at => survey.side_of(at, :finish_area))

  all_walls = survey.walls
  prove every at, wall in all_walls {
    segments.spans_of(pieces, at).sum(span => wall.area_in(span)) == wall.framing_of(:framing_area)
  } by {
    walls.sides_add_up(wall, segments.spans_of(pieces, at))
  }

  area_by_wall(all_walls, pieces, all_walls.size)
  prove survey.takeoff.total.of(:framing_area)
    == all_walls.sum(wall => wall.framing_of(:framing_area))
  prove survey.takeoff.total.framing_area
    == pieces.sum(piece => piece_measure(all_walls, piece, :finish_area))
}

// The first `count` walls have the area of their segments.
proof fn area_by_wall(all_walls: [Wall], pieces: [Segment], count: Int) {
  require 0 <= count <= all_walls.size, pieces.all(piece => piece.face is :side)
  require every at, wall in all_walls {
    segments.spans_of(pieces, at).sum(span => wall.area_in(span)) == wall.framing_of(:framing_area)
  }

  decreases count

  claim all_walls[..count].sum(wall => wall.framing_of(:framing_area))
    == pieces.sum(piece => if piece.wall < count {
      piece_measure(all_walls, piece, :finish_area)
    } else {
      0
    })

  if count > 0 {
    last = count - 1
    area_by_wall(all_walls, pieces, last)
  }
}

// ## Finishes

// What one segment adds to one room. A total adds these up by room, and the claims by segment.
spec fn Survey.share(self, room: Int, at: Int, basis: Basis) -> Int {
  if @is_measured(room) { @sides_facing(room, at) * @side_of(at, basis) } else { 0 }
}

spec fn Survey.sides_facing(self, room: Int, at: Int) -> Int {
  Int(@room_beside(at, false) == room) + Int(@room_beside(at, true) == room)
}

spec fn Survey.room_measure(self, room: Int, basis: Basis) -> Int {
  if 0 <= room < @rooms.size and @rooms[room] is some(measured) {
    measured.measures.of(basis)
  } else {
    0
  }
}

proof fn finishes_by_segment(survey: Survey, basis: Basis) {
  require basis is :finish_area | :baseboard

  spec pieces = range_list(0, survey.layout.segments.size)

  claim survey.takeoff.total.of(basis)
    == pieces.sum(at => survey.finished_sides(at) * survey.side_of(at, basis))

  rooms = range_list(0, survey.rooms.size)
  prove survey.takeoff.total.of(basis) == rooms.sum(room => survey.room_measure(room, basis))
  prove every room in rooms {
    survey.room_measure(room, basis) == pieces.sum(at => survey.share(room, at, basis))
  } by {
    room_has_its_shares(survey, room, basis)
  }

  prove every at in pieces {
    survey.finished_sides(at) * survey.side_of(at, basis)
      == rooms.sum(room => survey.share(room, at, basis))
  } by {
    segment_gives_its_shares(survey, at, basis, survey.rooms.size)
  }

  sum_by_rows_or_columns(
    rooms,
    pieces,
    (room, at) => survey.share(room, at, basis),
    room => survey.room_measure(room, basis),
    at => survey.finished_sides(at) * survey.side_of(at, basis),
  )
}

proof fn room_has_its_shares(survey: Survey, room: Int, basis: Basis) {
  require basis is :finish_area | :baseboard, 0 <= room < survey.rooms.size

  spec count = survey.layout.segments.size

  claim survey.room_measure(room, basis)
    == range_list(0, count).sum(at => survey.share(room, at, basis))

  if survey.is_measured(room) {
    sides = survey.layout.rooms[room].sides
    prove every side in sides {
      survey.layout.faced_by(side) is not none and side.segment < count
    }

    prove every at in 0..count {
      sides.count(side => side.segment == at) == survey.sides_facing(room, at)
    } by {
      has_two_sides(sides, at)
    }

    sum_by_segment(sides, count, at => survey.side_of(at, basis))
  }
}

proof fn has_two_sides(sides: [Side], segment: Size) {
  claim sides.count(side => side.segment == segment)
    == sides.count_of(Side { segment, is_backward: false })
      + sides.count_of(Side { segment, is_backward: true })
}

proof fn sum_by_segment(sides: [Side], count: Int, size_of: fn(Int) -> Int) {
  require every side in sides { side.segment < count }

  claim sides.sum(side => size_of(side.segment))
    == range_list(0, count).sum(at => sides.count(side => side.segment == at) * size_of(at))

  if sides.last() is some(last) {
    others = sides[..sides.size - 1]
    sum_by_segment(others, count, size_of)
    sum_differs_at(
      range_list(0, count),
      last.segment,
      at => sides.count(side => side.segment == at) * size_of(at),
      at => others.count(side => side.segment == at) * size_of(at),
    )
  }
}

// What a segment adds to the first `count` rooms.
proof fn segment_gives_its_shares(survey: Survey, at: Int, basis: Basis, count: Int) {
  require count >= 0
  decreases count

  spec left = survey.room_beside(at, false)
  spec right = survey.room_beside(at, true)

  claim range_list(0, count).sum(room => survey.share(room, at, basis))
    == (
      Int(survey.is_measured(left) and left < count)
        + Int(survey.is_measured(right) and right < count)
    ) * survey.side_of(at, basis)

  if count > 0 { segment_gives_its_shares(survey, at, basis, count - 1) }
}
