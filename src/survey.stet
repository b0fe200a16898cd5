// All that's worked out from one floor's drawing. It's made anew at each edit of the floor, so a
// question only has to look things up.
import sorted
import ./drawing { Drawing, Label }
import ./geometry { Point }
import ./layout { Layout, LooseEnd, Space }
import ./measures { Basis, Measures, Takeoff }
import ./names { Name }
import ./walls { Wall }

// What lies in a space, other than its walls.
pub data Contents { labels: List<Label> = [], loose_ends: List<LooseEnd> = [] }

pub data MeasuredRoom { label: Name?, recipe: Name?, measures: Measures }

// A reason to think that the floor's totals lack a room.
pub type Problem =
  | unclosed(Label, Space)  // The label is outside, or shares its space with another.
  | label_on_wall(Label, wall: Size)
  | loose_end(LooseEnd)  // It's outside, so it may belong to an unclosed room that has no label.

pub type Survey {
  pub readonly walls: List<Wall>,
  pub readonly layout: Layout,
  pub readonly rooms: List<MeasuredRoom?> = [],  // in the layout's order, and none if unclosed
  pub readonly problems: List<Problem> = [],
  pub readonly takeoff: Takeoff = Takeoff(),  // the closed rooms, and every wall's framing
  contents: Map<Space, Contents> = Map(),
}

pub fn Survey.new(drawing: Drawing) -> Survey {
  sorted_walls = walls.of(drawing)
  var survey = Survey { layout: Layout(sorted_walls.map(wall => wall.run)), walls: sorted_walls }
  survey.fill_spaces(drawing.labels())
  survey.rooms = List.filled_by(
    survey.layout.rooms.size,
    room => survey.measure(room, drawing.settings.room_recipe),
  )
  survey.takeoff = add_up(survey.rooms, survey.walls)
  survey
}

fn add_up(rooms: [MeasuredRoom?], all_walls: [Wall]) -> Takeoff {
  // Each closed room and each wall counts exactly once.
  claim every basis: Basis {
    result.total.of(basis)
      == rooms.sum(room => if room is some(measured) { measured.measures.of(basis) } else { 0 })
        + all_walls.sum(wall => wall.framing_of(basis))
  }

  // It counts under its own recipe, and under no other.
  claim every id: Name, basis: Basis {
    result.under(id, basis)
      == rooms.sum(room => if room is some(measured) and measured.recipe == id {
        measured.measures.of(basis)
      } else {
        0
      }) + all_walls.sum(wall => if wall.recipe == id { wall.framing_of(basis) } else { 0 })
  }

  var takeoff = Takeoff()
  for room in rooms {
    if room is some(measured) { takeoff.add(measured.recipe, measured.measures) }
  }

  for wall in all_walls { takeoff.add(wall.recipe, wall.framing()) }
  takeoff
}

// Finds what each space contains, and the problems that this shows.
fn Survey.fill_spaces(edit self, labels: [Label]) {
  for label in labels {
    match @layout.locate(label.at) {
      :within(space) => @contents.get_or_insert(space, Contents {}).labels.push(label)
      :on_wall(wall) => @problems.push(:label_on_wall(label, wall))
    }
  }

  for space, contents in @contents {
    if is_closed(space, contents.labels.size) { continue }
    for label in contents.labels { @problems.push(:unclosed(label, space)) }
  }

  for end in @layout.loose_ends {
    @contents.get_or_insert(end.space, Contents {}).loose_ends.push(end)
    if end.space is :outside { @problems.push(:loose_end(end)) }
  }
}

// Two labels in one space mean that the wall between two rooms has a gap.
fn is_closed(space: Space, label_count: Size) -> Bool { space is :room(_) and label_count <= 1 }

fn Survey.measure(self, room: Size, default_recipe: Name?) -> MeasuredRoom? {
  // Rooms that are open to each other are never measured as one, and any other room is measured.
  claim (result is none) == (@labels_in(:room(room)).size >= 2)

  // A room has the finishes of each side that it faces, and no framing.
  claim if result is some(MeasuredRoom { measures: total, .. }) {
    faced = @layout.rooms[room].sides.map(side => @layout.segments[side.segment])
    total.finish_area == faced.sum(each => @walls[each.wall].area_in(each.run.span))
      and total.baseboard == faced.sum(each => @walls[each.wall].baseboard_in(each.run.span))
      and total.framing_length == 0
      and total.framing_area == 0
  }

  labels = @labels_in(:room(room))
  if not is_closed(:room(room), labels.size) { return none }

  var measures = Measures { floor_area: @layout.rooms[room].area }
  for side in @layout.rooms[room].sides {
    segment = @layout.segments[side.segment]
    measures.add(@walls[segment.wall].finishes(segment.run.span))
  }

  label = labels.first()
  MeasuredRoom { label: label?.id, recipe: label?.recipe else default_recipe, measures }
}

pub fn Survey.labels_in(self, space: Space) -> [Label] {
  if @contents.get(space) is some(contents) { contents.labels } else { [] }
}

// Returns up to `count` of a space's loose ends, nearest first. A gap is likely to be at one.
pub fn Survey.loose_ends_near(self, space: Space, point: Point, count: Size) -> List<LooseEnd> {
  contents = @contents.get(space) else return []
  sorted.smallest(contents.loose_ends, count, (a, b) => {
    (a.at.distance_squared(point), a.at) < (b.at.distance_squared(point), b.at)
  })
}
