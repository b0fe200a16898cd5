// The terms that a survey's claims use, and why a complete one lacks nothing. All of this is for
// proofs, and none of it runs.
part of survey

// ## Faces

// Where no wall is thick, the faces are just the two sides of each wall's line.
spec fn has_the_faces(layout: Layout, all_walls: [Wall], all_bodies: [Body]) -> Bool {
  if bodies.are_lines(all_walls) {
    segments.make_up(layout.segments, all_walls.map(wall => wall.run))
  } else {
    faces.are_faces_of(layout.segments, all_bodies) and layout.has_bodies(all_bodies)
  }
}

// A point in a thick floor's wall is never said to be in a room.
pub proof fn no_room_is_under_a_wall(survey: Survey, point: Point) {
  require not bodies.are_lines(survey.walls)

  claim if survey.layout.locate(point) returns found {
    (found is :on_wall(_)) == any body in survey.bodies { body.bounds().has(point) }
  }
}

// ## Measures

// A room has its own floor and what it gains in doorways, the finishes of each side that it faces,
// and no framing.
spec fn are_measures_of(
  measures: Measures,
  all_walls: [Wall],
  layout: Layout,
  doorways: Doorways?,
  room: Room,
) -> Bool {
  measures.floor_area
      == room.area + room.sides.sum(side => gain_along(side, all_walls, layout, doorways))
    and measures.finish_area
      == room.sides.sum(side => side_measure(all_walls, layout, side.segment, :finish_area))
    and measures.baseboard
      == room.sides.sum(side => side_measure(all_walls, layout, side.segment, :baseboard))
    and measures.framing_length == 0
    and measures.framing_area == 0
}

spec fn gain_along(side: Side, all_walls: [Wall], layout: Layout, doorways: Doorways?) -> Int {
  if doorways is some(gains) { gains.gain(side, all_walls, layout) } else { 0 }
}

spec fn side_measure(all_walls: [Wall], layout: Layout, at: Int, basis: Basis) -> Int {
  if 0 <= at < layout.segments.size {
    piece_measure(all_walls, layout.segments[at], basis)
  } else {
    0
  }
}

spec fn piece_measure(all_walls: [Wall], piece: Segment, basis: Basis) -> Int {
  if piece.wall >= all_walls.size { return 0 }
  match basis {
    :finish_area if piece.face is not :side =>
      piece.run.span.length() * all_walls[piece.wall].height
    :baseboard if piece.face is not :side => piece.run.span.length()
    :finish_area => all_walls[piece.wall].area_in(piece.run.span)
    :baseboard => all_walls[piece.wall].baseboard_in(piece.run.span)
    :floor_area | :framing_length | :framing_area => 0
  }
}

// Each closed room and each wall counts once in the total, once under its own recipe, and under no
// other recipe.
spec fn counts_each_once(takeoff: Takeoff, rooms: [MeasuredRoom?], all_walls: [Wall]) -> Bool {
  every basis: Basis {
    takeoff.total.of(basis)
        == rooms.sum(room => measure_of(room, basis))
          + all_walls.sum(wall => wall.framing_of(basis))
      and every id: Name {
        takeoff.under(id, basis)
          == rooms.sum(room => if room?.recipe == id { measure_of(room, basis) } else { 0 })
            + all_walls.sum(wall => if wall.recipe == id { wall.framing_of(basis) } else { 0 })
      }
  }
}

spec fn measure_of(room: MeasuredRoom?, basis: Basis) -> Int {
  if room is some(measured) { measured.measures.of(basis) } else { 0 }
}

// ## Unclosed rooms

// No room goes unmeasured, every label is in a room, and no wall ends loose outside.
pub spec fn Survey.lacks_nothing(self, labels: [Label]) -> Bool {
  @rooms.all(room => room is not none)
    and labels.all(label => @layout.locate(label.at) is :within(:room(_)))
    and @layout.loose_ends.all(end => end.space is not :outside)
}

spec fn Survey.is_gap(self, end: LooseEnd, settings: Settings) -> Bool {
  gaps.is_gap(end, @bodies, settings.min_passage)
}

spec fn Survey.has_gap(self, at: Size, settings: Settings) -> Bool {
  any end in @layout.loose_ends { end.space == :room(at) and @is_gap(end, settings) }
}

spec fn Survey.is_sliver(self, at: Size, labels: [Label], settings: Settings) -> Bool {
  labels_within(:room(at), @layout, labels).size == 0
    and not @has_gap(at, settings)
    and @layout.is_narrow(at, settings.min_passage)
}

// A sliver, or a space with several labels or a gap, isn't measured, and several labels are each
// reported. Any other is measured, and takes its label's recipe or else the default.
spec fn Survey.measures_if_closed(self, at: Size, labels: [Label], settings: Settings) -> Bool {
  within = labels_within(:room(at), @layout, labels)
  has_gap = @has_gap(at, settings)
  is_sliver = @is_sliver(at, labels, settings)
  if @rooms.get(at) is some(some(room)) {
    within.size <= 1
      and not has_gap
      and not is_sliver
      and room.label == within.first()?.id
      and room.recipe == (within.first()?.recipe else settings.room_recipe)
  } else if within.size >= 2 {
    within.all(label => @findings.problems.has(:label_in_open_space(label, :room(at))))
  } else {
    has_gap or is_sliver
  }
}

// A floor has no problem exactly when it lacks nothing.
proof fn problems_show_lack(
  survey: Survey,
  labels: [Label],
  gap_ends: [LooseEnd],
  settings: Settings,
) {
  require every end: LooseEnd {
    gap_ends.has(end) == (survey.layout.loose_ends.has(end) and survey.is_gap(end, settings))
  }

  require every label in labels { survey.layout.locate(label.at) returns _ }
  require survey.rooms.size == survey.layout.rooms.size
  require every at in 0..survey.rooms.size { survey.measures_if_closed(at, labels, settings) }
  require every problem: Problem {
    survey.findings.problems.has(problem)
      == problem.is_real(survey.layout, labels, gap_ends, settings.min_passage)
  }

  claim survey.is_complete() == survey.lacks_nothing(labels)

  layout = survey.layout
  if survey.findings.problems.first() is some(problem) {
    if problem is :label_in_open_space(_, :room(at))
        | :gap(LooseEnd { space: :room(at), .. })
        | :sliver(at) {
      prove survey.measures_if_closed(at, labels, settings)
    }
  } else {
    prove every end in layout.loose_ends {
      not Problem.loose_end(end).is_real(layout, labels, gap_ends, settings.min_passage)
    }

    prove every end in gap_ends {
      not Problem.gap(end).is_real(layout, labels, gap_ends, settings.min_passage)
    }

    prove every at in 0..survey.rooms.size {
      not Problem.sliver(at).is_real(layout, labels, gap_ends, settings.min_passage)
    }

    prove every label in labels {
      match layout.locate(label.at) {
        :on_wall(wall) => not Problem.label_on_wall(label, wall)
          .is_real(layout, labels, gap_ends, settings.min_passage)
        :within(space) => not Problem.label_in_open_space(label, space)
          .is_real(layout, labels, gap_ends, settings.min_passage)
      }
    }
  }
}
