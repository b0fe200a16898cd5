import ./drawing { Drawing, DrawnWall, Edit, Settings }
import ./grid_model { Shape, Stroke }
import ./survey { Survey }

// The grid's squares are 1 m wide. The wall stops `short_by` millimeters before the stroke does.
fn drawn_wall(at: Size, stroke: Stroke, short_by: Int) -> DrawnWall {
  (line, from) = (1000 * stroke.line, 1000 * stroke.from)
  to = 1000 * stroke.to - short_by * (stroke.to - stroke.from).sign()
  if stroke.is_vertical {
    DrawnWall { id: "{at}", from: Point { x: line, y: from }, to: Point { x: line, y: to } }
  } else {
    DrawnWall { id: "{at}", from: Point { x: from, y: line }, to: Point { x: to, y: line } }
  }
}

fn measured_floors(survey: Survey) -> List<(Point, Int)> {
  var floors = List<(Point, Int)>()
  for at, room in survey.layout.rooms {
    if survey.rooms[at] is not none { floors.push((room.corner, room.area)) }
  }

  floors
}

type Slip = Int where 1 <= it < 300

test "no wall that stops a little short merges two rooms, or loses one in silence" (
  shapes: List<Shape>,
  slip: Slip,
) {
  strokes = grid_model.walls_of(shapes)
  var floor = Drawing(Settings { height: 2500 })
  for at, stroke in strokes {
    floor.apply(Edit { put: [:wall(drawn_wall(at, stroke, 0))] })
  }

  meant = measured_floors(Survey(floor))
  expect meant.size == grid_model.rooms_of(strokes).size

  for at, stroke in strokes {
    var slipped = copy floor
    slipped.apply(Edit { put: [:wall(drawn_wall(at, stroke, slip))] })
    survey = Survey(slipped)
    measured = measured_floors(survey)
    expect measured.all(room => meant.has(room))
    expect measured == meant or not survey.is_complete()
  }
}

// How far the stroke's end is past the near face of any wall across it.
fn depth_of_end(stroke: Stroke, strokes: [Stroke], thickness: Int) -> Int {
  is_on_a_wall = strokes.any(other => {
    other.is_vertical != stroke.is_vertical
      and other.line == stroke.to
      and min(other.from, other.to) <= stroke.line <= max(other.from, other.to)
  })

  if not is_on_a_wall { return 0 }
  if stroke.from < stroke.to { thickness / 2 } else { thickness - thickness / 2 }
}

// A corner that's no longer filled changes an area, so this counts the rooms.
test "no thick wall that stops a little short of a face loses a room in silence" (
  shapes: List<Shape>,
  slip: Slip,
  thickness: Slip,
) {
  strokes = grid_model.walls_of(shapes)
  var floor = Drawing(Settings { height: 2500, wall_thickness: thickness })
  for at, stroke in strokes {
    floor.apply(Edit { put: [:wall(drawn_wall(at, stroke, 0))] })
  }

  meant = grid_model.rooms_of(strokes).size
  expect measured_floors(Survey(floor)).size == meant

  for at, stroke in strokes {
    var slipped = copy floor
    short_by = depth_of_end(stroke, strokes, thickness) + slip
    slipped.apply(Edit { put: [:wall(drawn_wall(at, stroke, short_by))] })
    survey = Survey(slipped)
    expect measured_floors(survey).size == meant or not survey.is_complete()
  }
}
