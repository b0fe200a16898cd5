// All that's worked out from one floor's drawing. It's made anew at each edit of the floor, so a
// question only has to look things up.
part survey_rules, shared_walls, doorway_sums

import ./bodies { Body }
import ./doorways { Doorways }
import ./drawing { Drawing, Label, Settings }
import ./faces
import ./findings { Findings, Problem, labels_within }
import ./gaps
import ./geometry { Millimeter, Point }
import ./layout { Layout, LooseEnd, Room, Side }
import ./measures { Basis, Measures, Takeoff }
import ./names { Name }
import ./segments { Segment }
import ./walls { Wall }

pub data MeasuredRoom { label: Name?, recipe: Name?, measures: Measures }

pub type Survey {
  pub readonly walls: List<Wall>,
  bodies: ProofOnly<List<Body>>,
  pub readonly layout: Layout,
  pub readonly findings: Findings,
  pub readonly doorways: Doorways?,         // none if the flooring stops at the faces
  pub readonly rooms: List<MeasuredRoom?>,  // in the layout's order, and none if unclosed
  pub readonly takeoff: Takeoff,            // the closed rooms, and every wall's framing
  pub readonly rooms_without_recipe: Size,
  pub readonly walls_without_recipe: Size,
}
  claim has_the_faces(@layout, @walls, @bodies)
  claim bodies.are_bodies_of(@bodies, @walls) and bodies.none_is_drawn_twice(@walls)
  claim @layout.has_every_side() and @rooms.size == @layout.rooms.size
  claim every at, room in @rooms {
    if room is some(measured) {
      are_measures_of(measured.measures, @walls, @layout, @doorways, @layout.rooms[at])
    }
  }
  claim if @doorways is some(gains) { gains.are_of(@walls, @layout, @findings) }
  claim counts_each_once(@takeoff, @rooms, @walls)
  claim @rooms_without_recipe == @rooms.count(room => room is some(each) and each.recipe is none)
  claim @walls_without_recipe == @walls.count(wall => wall.recipe is none)

pub fn Survey.is_complete(self) -> Bool { @findings.problems.is_empty() }

pub fn Survey.new(drawing: Drawing) -> Survey {
  // The walls and openings that are measured are those that were drawn.
  claim if succeeds { walls.are_walls_of(result.walls, drawing) }
  claim if succeeds {
    every at in 0..result.layout.rooms.size {
      result.measures_if_closed(at, drawing.labels(), drawing.settings)
    }
  }

  claim if succeeds {
    (result.doorways is not none) == drawing.settings.through_doorways
  }

  // Framing goes by the drawn lines and openings, so no thickness can change it.
  claim if succeeds {
    every basis: Basis {
      if basis.is_framing {
        result.takeoff.total.of(basis) == walls.framing_as_drawn(drawing, basis)
      }
    }
  }

  // Every gap is reported, and nothing else is called one.
  claim if succeeds {
    every end: LooseEnd {
      result.findings.problems.has(:gap(end))
        == (result.layout.loose_ends.has(end) and result.is_gap(end, drawing.settings))
    }
  }

  // So is every sliver.
  claim if succeeds {
    every at: Size {
      result.findings.problems.has(:sliver(at))
        == result.is_sliver(at, drawing.labels(), drawing.settings)
    }
  }

  claim if succeeds {
    result.is_complete() == result.lacks_nothing(drawing.labels())
  }

  sorted_walls = walls.of(drawing)
  (layout, all_bodies) = lay_out(sorted_walls)
  labels = drawing.labels()
  gap_ends = gaps.among(layout.loose_ends, all_bodies, drawing.settings.min_passage)
  found = Findings(layout, labels, gap_ends, drawing.settings.min_passage)
  doorways: Doorways? = if drawing.settings.through_doorways {
    Doorways(sorted_walls, layout, found)
  } else {
    none
  }

  rooms = List.filled_by(layout.rooms.size, room => {
    measure(sorted_walls, layout, room, found, doorways, drawing.settings.room_recipe)
  })

  takeoff = add_up(rooms, sorted_walls)
  survey = Survey {
    rooms_without_recipe: rooms.count(room => room is some(each) and each.recipe is none),
    walls_without_recipe: sorted_walls.count(wall => wall.recipe is none),
    walls: sorted_walls,
    bodies: proof_only(all_bodies),
    layout,
    findings: found,
    doorways,
    rooms,
    takeoff,
  }

  prove every at in 0..survey.rooms.size {
    survey.measures_if_closed(at, labels, drawing.settings)
  } by {
    if survey.findings.gaps_in(:room(at)).first() is some(end) {
      prove gap_ends.has(end) and end.space == :room(at)
    }
  }

  proof problems_show_lack(survey, labels, gap_ends, drawing.settings)
  survey
}

fn lay_out(all_walls: [Wall]) -> (Layout, List<Body>) {
  proved require geometry.none_overlap(all_walls.map(wall => wall.run))

  claim if succeeds {
    bodies.are_bodies_of(result.1, all_walls)
      and bodies.none_is_drawn_twice(all_walls)
      and has_the_faces(result.0, all_walls, result.1)
      and result.0.has_every_side()
  }

  runs = all_walls.map(wall => wall.run)
  if bodies.are_lines(all_walls) { return (Layout.of_lines(runs), bodies.of(all_walls)) }

  _ = segments.cut(runs)  // The limit on pieces goes by where the lines meet.
  all_bodies = bodies.of(all_walls)
  (Layout.of_bodies(all_bodies), all_bodies)
}

fn measure(
  all_walls: [Wall],
  layout: Layout,
  room: Size,
  found: Findings,
  doorways: Doorways?,
  default_recipe: Name?,
) -> MeasuredRoom? {
  spec labels = found.labels_in(:room(room))

  // Rooms that are open to each other are never measured as one, and nor is a sliver. Any other
  // room is measured.
  claim (result is none)
    == (labels.size >= 2
      or found.gaps_in(:room(room)).size > 0
      or found.is_sliver(:room(room), layout))
  claim if result is some(measured) {
    are_measures_of(measured.measures, all_walls, layout, doorways, layout.rooms[room])
      and measured.label == labels.first()?.id
      and measured.recipe == (labels.first()?.recipe else default_recipe)
  }

  if found.why_unclosed(:room(room), layout) is not none { return none }

  var measures = Measures { floor_area: layout.rooms[room].area }
  for side in layout.rooms[room].sides {
    segment = layout.segments[side.segment]
    measures.add(all_walls[segment.wall].finishes_of_segment(segment))
    if doorways is some(gains) {
      measures.floor_area += gains.area_along(side, all_walls, layout)
    }
  }

  label = found.labels_in(:room(room)).first()
  MeasuredRoom { label: label?.id, recipe: label?.recipe else default_recipe, measures }
}

fn add_up(rooms: [MeasuredRoom?], all_walls: [Wall]) -> Takeoff {
  claim counts_each_once(result, rooms, all_walls)

  var takeoff = Takeoff()
  for room in rooms {
    if room is some(measured) { takeoff.add(measured.recipe, measured.measures) }
  }

  for wall in all_walls { takeoff.add(wall.recipe, wall.framing()) }
  takeoff
}
