// The floor that each wall stands on.
import ./body_tree { BodyTree }
import ./drawing { Thickness }
import ./geometry { Band, Point, Rectangle, Run }
import ./refusal { Refusal }
import ./walls { Wall }

// It includes its edges. `wall` is a position among the floor's walls, and `run` is as it was
// drawn.
pub data Body { wall: Size, run: Run, along: Band, across: Band }
  where along.low <= run.span.start
    and run.span.end <= along.high
    and across.low <= run.line <= across.high

pub fn Body.xs(self) -> Band {
  if @run.is_vertical { @across } else { @along }
}

pub fn Body.ys(self) -> Band {
  if @run.is_vertical { @along } else { @across }
}

pub fn Body.bounds(self) -> Rectangle {
  Rectangle { west: @xs().low, south: @ys().low, east: @xs().high, north: @ys().high }
}

pub proof fn meets_at_a_point(body: Body, area: Rectangle) {
  claim body.bounds().meets(area)
    == any point: Point { body.bounds().has(point) and area.has(point) }

  if body.bounds().meets(area) {
    first = Point { x: max(body.xs().low, area.west), y: max(body.ys().low, area.south) }
    prove body.bounds().has(first) and area.has(first)
  }
}

// Its ends stop where they're drawn.
pub fn Body.as_drawn(wall: Size, run: Run, thickness: Thickness) -> Body {
  low = run.line - thickness / 2
  Body { wall, run, along: run.span.band(), across: Band { low, high: low + thickness } }
}

// ## The rule

// An odd millimeter goes on the east or north side.
spec fn low_face(wall: Wall) -> Int { wall.run.line - wall.thickness / 2 }

spec fn high_face(wall: Wall) -> Int { wall.run.line + (wall.thickness + 1) / 2 }

spec fn starts_on(run: Run, other: Run) -> Bool {
  other.is_vertical != run.is_vertical and other.has(run.start())
}

spec fn ends_on(run: Run, other: Run) -> Bool {
  other.is_vertical != run.is_vertical and other.has(run.end())
}

// An end that lies on the lines of walls across it runs on to the furthest of their faces.
spec fn Body.is_of(self, wall: Wall, all_walls: [Wall]) -> Bool {
  run = wall.run
  @run == run
    and @across.low == low_face(wall)
    and @across.high == high_face(wall)
    and (every other in all_walls {
      (if starts_on(run, other.run) { @along.low <= low_face(other) })
        and (if ends_on(run, other.run) { @along.high >= high_face(other) })
    })
    and (@along.low == run.span.start
      or any other in all_walls { starts_on(run, other.run) and @along.low == low_face(other) })
    and (@along.high == run.span.end
      or any other in all_walls { ends_on(run, other.run) and @along.high == high_face(other) })
}

pub spec fn are_numbered(all: [Body]) -> Bool {
  every at, body in all { body.wall == at }
}

pub spec fn are_bodies_of(all: [Body], all_walls: [Wall]) -> Bool {
  all.size == all_walls.size
    and are_numbered(all)
    and every at, body in all { body.is_of(all_walls[at], all_walls) }
}

// They're parallel, and their bodies overlap or touch along a stretch that both were drawn on.
spec fn are_one_wall(a: Wall, b: Wall) -> Bool {
  a.run.is_vertical == b.run.is_vertical
    and a.run.span.start < b.run.span.end
    and b.run.span.start < a.run.span.end
    and low_face(a) <= high_face(b)
    and low_face(b) <= high_face(a)
}

pub spec fn none_is_drawn_twice(all_walls: [Wall]) -> Bool {
  every i in 0..all_walls.size {
    every j in 0..all_walls.size { i == j or not are_one_wall(all_walls[i], all_walls[j]) }
  }
}

// ## Working them out

pub fn are_lines(all_walls: [Wall]) -> Bool { all_walls.all(wall => wall.thickness == 0) }

pub fn of(all_walls: [Wall]) -> List<Body> {
  proved require geometry.none_overlap(all_walls.map(wall => wall.run))

  claim succeeds == none_is_drawn_twice(all_walls)
  claim if succeeds { are_bodies_of(result, all_walls) }

  drawn = List.filled_by(all_walls.size, at => {
    Body.as_drawn(at, all_walls[at].run, all_walls[at].thickness)
  })

  if are_lines(all_walls) { return drawn }

  tree = BodyTree(drawn)
  drawn.map(body => {
    neighbors = tree.meeting(body.bounds())
    if neighbors.first_where(other => body.is_beside(other)) is some(other) {
      fail drawn_twice(all_walls[body.wall], all_walls[other.wall])
    }

    body.with_corners(neighbors)
  })
}

fn Body.is_beside(self, other: Body) -> Bool {
  other.wall != @wall
    and other.run.is_vertical == @run.is_vertical
    and other.run.span.overlap(@run.span) > 0
}

fn drawn_twice(a: Wall, b: Wall) -> Refusal {
  ids = [copy a.id, copy b.id].sorted()
  Refusal(:bad_drawing, "walls {ids[0]} and {ids[1]} overlap or touch side by side", ids)
}

fn Body.with_corners(self, neighbors: [Body]) -> Body {
  var along = @along
  for other in neighbors {
    if other.run.is_vertical == @run.is_vertical or not other.run.span.touches(@run.line) {
      continue
    }

    if other.run.line == @run.span.start { along.low = min(along.low, other.across.low) }
    if other.run.line == @run.span.end { along.high = max(along.high, other.across.high) }
  }

  Body { ..self, along }
}
