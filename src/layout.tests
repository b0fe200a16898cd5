import random
import ./body_model { Patch, Spot }
import ./drawing { Item }
import ./geometry { Span }
import ./grid_model { Shape, Square, Stroke, grid_size }
import ./refusal { Refusal }
import ./sketches

// Each square is 2 mm wide, so that it has a middle, and the origin is inside the grid.
fn to_mm(line: Int) -> Int { 2 * line - 4 }

fn runs_of(walls: [Stroke]) -> List<Run> {
  walls
    .map(wall => Run {
      is_vertical: wall.is_vertical,
      line: to_mm(wall.line),
      span: Span { start: to_mm(min(wall.from, wall.to)), end: to_mm(max(wall.from, wall.to)) },
    })
    .sorted_by(run => run.order())
}

fn is_on(run: Run, point: Point) -> Bool {
  run.start().x <= point.x <= run.end().x and run.start().y <= point.y <= run.end().y
}

// The space of the square that a point is in, or on the south or west edge of.
fn space_at(rooms: [Set<Square>], point: Point) -> Space {
  square = ((point.x + 4).floor_div(2), (point.y + 4).floor_div(2))
  :room(rooms.find_where(room => room.has(square)) else return :outside)
}

fn check_against_flooding(shapes: [Shape]) -> Layout {
  walls = grid_model.walls_of(shapes)
  runs = runs_of(walls)
  rooms = grid_model.rooms_of(walls)
  layout = Layout.of_lines(runs)
  expect layout.rooms.map(room => room.area) == rooms.map(room => 4 * room.size)

  beside_walls = walls.flat_map(wall => wall.edges()).flat_map(edge => copy edge.squares()[..])
  for at, room in layout.rooms {
    expect room.sides.sum(side => layout.segments[side.segment].run.span.length())
      == 2 * beside_walls.count(square => rooms[at].has(square))
  }

  var loose_ends = List<LooseEnd>()
  for x in to_mm(-1)..=to_mm(grid_size + 1) {
    for y in to_mm(-1)..=to_mm(grid_size + 1) {
      point = Point { x, y }
      wall = runs.find_where(run => is_on(run, point)) else {
        expect layout.locate(point) == :within(space_at(rooms, point))
        continue
      }

      expect layout.locate(point) is :on_wall(found) and is_on(runs[found], point)
      is_end = point == runs[wall].start() or point == runs[wall].end()
      if is_end and runs.count(run => is_on(run, point)) == 1 {
        loose_ends.push(LooseEnd { wall, at: point, space: space_at(rooms, point) })
      }
    }
  }

  expect layout.loose_ends == loose_ends
  layout
}

test "rooms, points and loose ends are those that flooding finds" (shapes: List<Shape>) {
  _ = check_against_flooding(shapes)
}

fn areas(shapes: [Shape]) -> List<Int> {
  check_against_flooding(shapes).rooms.map(room => room.area / 4)
}

test "a room that stands inside another isn't part of its floor" {
  expect areas([:box(0, 0, 6, 6), :box(1, 1, 5, 5), :box(2, 2, 3, 3)]) == [20, 15, 1]
  expect areas([:box(0, 0, 6, 6), :box(1, 1, 2, 2), :box(3, 1, 4, 2)]) == [34, 1, 1]

  bridge = Stroke { is_vertical: false, line: 3, from: 0, to: 2 }
  expect areas([:box(0, 0, 6, 6), :box(2, 2, 4, 4), :stroke(bridge)]) == [32, 4]
}

test "rooms that touch at a corner stay apart" {
  expect areas([:box(0, 0, 2, 2), :box(2, 2, 5, 5)]) == [4, 9]
}

test "walls that cross enclose a room, and a gap doesn't" {
  across: List<Shape> =
    [1, 4].map(line => :stroke(Stroke { is_vertical: false, line, from: 0, to: 5 }))
  left = Shape.stroke(Stroke { is_vertical: true, line: 1, from: 0, to: 5 })
  right = Stroke { is_vertical: true, line: 4, from: 0, to: 5 }
  expect areas(across + [left, :stroke(right)]) == [9]
  expect areas(across + [left, :stroke(Stroke { ..right, to: 3 })]) == []
}

test "walls that cross too often are refused" {
  span = Span { start: 0, end: 300 }
  runs = List.filled_by(600, i => Run { is_vertical: i >= 300, line: i % 300, span })
  expect Layout.of_lines(runs) fails Refusal { code: :over_limit, .. }
}

// ## Thick walls

fn spot_of(point: Point) -> Spot { (point.x, point.y) }

fn patch_of(area: Rectangle) -> Patch {
  Patch { low: (area.west, area.south), high: (area.east, area.north) }
}

fn side_as_modeled(layout: Layout, side: Side) -> body_model.Side {
  Segment { wall, run, face, .. } = layout.segments[side.segment]
  facing = layout.facing(side).name
  body_model.Side {
    wall: "{wall}",
    is_end: face is not :side,
    facing,
    stretch: patch_of(run.bounds()),
  }
}

// The space of the square millimeter that's northeast of a point.
fn space_among(rooms: [body_model.Room], x: Int, y: Int) -> Space {
  square = Patch { low: (x, y), high: (x + 1, y + 1) }
  :room(
    rooms.find_where(room => room.tiles.any(tile => tile.contains(square))) else return :outside
  )
}

const site_size = 16

fn check_bodies(items: [Item]) -> Layout {
  all = bodies.of(sketches.walls_of(items))
  layout = Layout.of_bodies(all)
  modeled = all.map(body => {
    body_model.Body {
      wall: "{body.wall}",
      line: patch_of(body.run.bounds()),
      whole: patch_of(body.bounds()),
    }
  })

  rooms = body_model.rooms_between(modeled)
  expect layout.rooms.map(room => spot_of(room.corner)) == rooms.map(room => room.tiles[0].low)
  for at, room in layout.rooms {
    expect room.area
      == rooms[at].tiles.sum(tile => (tile.high.0 - tile.low.0) * (tile.high.1 - tile.low.1))
    expect Set.of(room.sides.map(side => side_as_modeled(layout, side))) == Set.of(rooms[at].sides)
    expect room.sides.size == rooms[at].sides.size
  }

  var loose_ends = List<LooseEnd>()
  for x in -4..=site_size + 4 {
    for y in -4..=site_size + 4 {
      match layout.locate(Point { x, y }) {
        :on_wall(wall) => expect modeled[wall].whole.has((x, y))
        :within(space) => {
          expect space == space_among(rooms, x, y)
            and not modeled.any(body => body.whole.has((x, y)))
        }
      }
    }
  }

  for wall, body in modeled {
    for ((x, y), back) in [(body.line.low, 1), (body.line.high, 0)] {
      if modeled.count(each => each.whole.touches(body.end_at((x, y)))) > 1 { continue }
      loose_ends.push(LooseEnd {
        wall,
        at: Point { x, y },
        space: space_among(rooms, x - back, y - back),
      })
    }
  }

  expect layout.loose_ends.sorted_by(end => end.at) == loose_ends.sorted_by(end => end.at)
  layout
}

test "among crowded bodies, rooms, sides, points and loose ends are those that flooding finds" (
  seed: u64,
) {
  var rng = random.new(seed), items = List<Item>()
  (longest, thickest) = (rng.between(2, site_size), rng.below(8))
  for id in 0..rng.between(1, 60) {
    length = rng.between(1, longest)
    (line, from) = (rng.between(0, site_size), rng.between(0, site_size - length))
    thickness = rng.between(0, thickest)
    items.push(
      if rng.chance(0.5) {
        sketches.wall("{id}", line, from, line, from + length, thickness)
      } else {
        sketches.wall("{id}", from, line, from + length, line, thickness)
      }
    )

    _ = bodies.of(sketches.walls_of(items)) catch _ { _ = items.pop() }  // It was drawn twice.
  }

  _ = check_bodies(items)
}

test "bodies that touch only at their corners enclose a room" {
  three: List<Item> = [
    sketches.wall("south", 2, 1, 8, 1, 2),
    sketches.wall("north", 2, 9, 8, 9, 2),
    sketches.wall("west", 1, 2, 1, 8, 2),
  ]
  closed = check_bodies(three + [sketches.wall("east", 9, 2, 9, 8, 2)])
  expect closed.rooms.map(room => room.area) == [36] and closed.loose_ends == []

  open = check_bodies(three + [sketches.wall("east", 9, 2, 9, 7, 2)])
  expect open.rooms == [] and open.loose_ends.size == 2
}

test "a face passes from one wall to the next where they're drawn to meet" {
  layout = check_bodies([
    sketches.wall("first", 0, 6, 6, 6, 0),
    sketches.wall("second", 6, 6, 12, 6, 0),
    sketches.wall("behind", 6, 1, 6, 6, 2),
    sketches.wall("west", 0, 6, 0, 9, 0),
    sketches.wall("east", 12, 6, 12, 9, 0),
    sketches.wall("north", 0, 9, 12, 9, 0),
  ])
  expect layout.rooms[0].sides[..4].map(
    side => (layout.segments[side.segment].wall, layout.end_of(side).x)
  ) == [(0, 5), (0, 6), (1, 7), (1, 12)]
}
