// All that's worked out from one floor's drawing. It's made anew at each edit of the floor, so a
// question only has to look things up.
import ./drawing { Drawing, Label }
import ./findings { Findings, Problem, labels_within }
import ./layout { Layout }
import ./measures { Basis, Measures, Takeoff }
import ./names { Name }
import ./walls { Wall }

pub data MeasuredRoom { label: Name?, recipe: Name?, measures: Measures }

pub type Survey {
  pub readonly walls: List<Wall>,
  pub readonly layout: Layout,
  pub readonly findings: Findings,
  pub readonly rooms: List<MeasuredRoom?> = [],  // in the layout's order, and none if unclosed
  pub readonly takeoff: Takeoff = Takeoff(),     // the closed rooms, and every wall's framing
}

// No room goes unmeasured, every label is in a room, and no wall ends loose outside.
pub spec fn Survey.lacks_nothing(self, labels: [Label]) -> Bool {
  @rooms.all(room => room is not none)
    and labels.all(label => @layout.locate(label.at) is :within(:room(_)))
    and @layout.loose_ends.all(end => end.space is not :outside)
}

// Rooms that are open to each other are reported instead of being measured. Any other is measured,
// and takes its label's recipe or else the default.
spec fn Survey.follows_labels(self, at: Size, labels: [Label], default_recipe: Name?) -> Bool {
  within = labels_within(:room(at), @layout, labels)
  if @rooms.get(at) is some(some(room)) {
    within.size <= 1
      and room.label == within.first()?.id
      and room.recipe == (within.first()?.recipe else default_recipe)
  } else {
    within.size >= 2 and within.all(label => @findings.problems.has(:unclosed(label, :room(at))))
  }
}

pub fn Survey.is_complete(self) -> Bool { @findings.problems.is_empty() }

pub fn Survey.new(drawing: Drawing) -> Survey {
  claim if succeeds {
    every at in 0..result.layout.rooms.size {
      result.follows_labels(at, drawing.labels(), drawing.settings.room_recipe)
    }
  }

  claim if succeeds {
    result.is_complete() == result.lacks_nothing(drawing.labels())
  }

  sorted_walls = walls.of(drawing)
  layout = Layout(sorted_walls.map(wall => wall.run))
  labels = drawing.labels()
  var survey = Survey { findings: Findings(layout, labels), layout, walls: sorted_walls }
  survey.rooms = List.filled_by(
    survey.layout.rooms.size,
    room => survey.measure(room, drawing.settings.room_recipe),
  )
  survey.takeoff = add_up(survey.rooms, survey.walls)
  prove every at in 0..survey.rooms.size {
    survey.follows_labels(at, labels, drawing.settings.room_recipe)
  }

  proof problems_show_lack(survey, labels, drawing.settings.room_recipe)
  survey
}

proof fn problems_show_lack(survey: Survey, labels: [Label], default_recipe: Name?) {
  require every label in labels { survey.layout.locate(label.at) returns _ }
  require survey.rooms.size == survey.layout.rooms.size
  require every at in 0..survey.rooms.size { survey.follows_labels(at, labels, default_recipe) }
  require every problem: Problem {
    survey.findings.problems.has(problem) == problem.is_real(survey.layout, labels)
  }

  claim survey.is_complete() == survey.lacks_nothing(labels)

  layout = survey.layout
  if survey.findings.problems.first() is some(problem) {
    prove problem.is_real(layout, labels)
    if problem is :unclosed(label, space) {
      prove labels.has(label) and layout.locate(label.at) == :within(space)
      if space is :room(at) {
        prove at < survey.rooms.size
        prove survey.follows_labels(at, labels, default_recipe)
        prove survey.rooms[at] is none
      }
    }
  } else {
    prove every end in layout.loose_ends { not Problem.loose_end(end).is_real(layout, labels) }
    prove every label in labels {
      match layout.locate(label.at) {
        :on_wall(wall) => not Problem.label_on_wall(label, wall).is_real(layout, labels)
        :within(space) => not Problem.unclosed(label, space).is_real(layout, labels)
      }
    }
  }
}

fn add_up(rooms: [MeasuredRoom?], all_walls: [Wall]) -> Takeoff {
  // Each closed room and each wall counts exactly once.
  claim every basis: Basis {
    result.total.of(basis)
      == rooms.sum(room => if room is some(measured) { measured.measures.of(basis) } else { 0 })
        + all_walls.sum(wall => wall.framing_of(basis))
  }

  // It counts under its own recipe, and under no other.
  claim every id: Name, basis: Basis {
    result.under(id, basis)
      == rooms.sum(room => if room is some(measured) and measured.recipe == id {
        measured.measures.of(basis)
      } else {
        0
      }) + all_walls.sum(wall => if wall.recipe == id { wall.framing_of(basis) } else { 0 })
  }

  var takeoff = Takeoff()
  for room in rooms {
    if room is some(measured) { takeoff.add(measured.recipe, measured.measures) }
  }

  for wall in all_walls { takeoff.add(wall.recipe, wall.framing()) }
  takeoff
}

fn Survey.measure(self, room: Size, default_recipe: Name?) -> MeasuredRoom? {
  // Rooms that are open to each other are never measured as one, and any other room is measured.
  claim (result is none) == (@findings.labels_in(:room(room)).size >= 2)

  claim if result is some(measured) {
    own = @findings.labels_in(:room(room)).first()
    measured.label == own?.id and measured.recipe == (own?.recipe else default_recipe)
  }

  // A room has the finishes of each side that it faces, and no framing.
  claim if result is some(MeasuredRoom { measures: total, .. }) {
    faced = @layout.rooms[room].sides.map(side => @layout.segments[side.segment])
    total.finish_area == faced.sum(each => @walls[each.wall].area_in(each.run.span))
      and total.baseboard == faced.sum(each => @walls[each.wall].baseboard_in(each.run.span))
      and total.framing_length == 0
      and total.framing_area == 0
  }

  labels = @findings.labels_in(:room(room))
  if not findings.is_closed(:room(room), labels.size) { return none }

  var measures = Measures { floor_area: @layout.rooms[room].area }
  for side in @layout.rooms[room].sides {
    segment = @layout.segments[side.segment]
    measures.add(@walls[segment.wall].finishes(segment.run.span))
  }

  label = labels.first()
  MeasuredRoom { label: label?.id, recipe: label?.recipe else default_recipe, measures }
}
