// The floor that each wall stands on.
import ./body_tree { BodyTree }
import ./drawing { Thickness }
import ./geometry { Band, Point, Rectangle, Run }
import ./refusal { Refusal }
import ./walls { Wall }

// It includes its edges. `wall` is a position among the floor's walls, and `run` is as it was
// drawn.
pub data Body { wall: Size, run: Run, along: Band, across: Band }
  where along.low <= run.span.start
    and run.span.end <= along.high
    and across.low <= run.line <= across.high

pub fn Body.xs(self) -> Band {
  if @run.is_vertical { @across } else { @along }
}

pub fn Body.ys(self) -> Band {
  if @run.is_vertical { @along } else { @across }
}

pub fn Body.bounds(self) -> Rectangle {
  Rectangle { west: @xs().low, south: @ys().low, east: @xs().high, north: @ys().high }
}

pub proof fn meets_at_a_point(body: Body, area: Rectangle) {
  claim body.bounds().meets(area)
    == any point: Point { body.bounds().has(point) and area.has(point) }

  if body.bounds().meets(area) {
    first = Point { x: max(body.xs().low, area.west), y: max(body.ys().low, area.south) }
    prove body.bounds().has(first) and area.has(first)
  }
}

// Its ends stop where they're drawn.
pub fn Body.as_drawn(wall: Size, run: Run, thickness: Thickness) -> Body {
  low = run.line - thickness / 2
  Body { wall, run, along: run.span.band(), across: Band { low, high: low + thickness } }
}

// ## The rule

// An odd millimeter goes on the east or north side.
spec fn low_face(wall: Wall) -> Int { wall.run.line - wall.thickness / 2 }

spec fn high_face(wall: Wall) -> Int { wall.run.line + (wall.thickness + 1) / 2 }

spec fn starts_on(run: Run, other: Run) -> Bool {
  other.is_vertical != run.is_vertical and other.has(run.start())
}

spec fn ends_on(run: Run, other: Run) -> Bool {
  other.is_vertical != run.is_vertical and other.has(run.end())
}

// An end that lies on the lines of walls across it runs on to the furthest of their faces.
spec fn Body.is_of(self, wall: Wall, all_walls: [Wall]) -> Bool {
  run = wall.run
  @run == run
    and @across.low == low_face(wall)
    and @across.high == high_face(wall)
    and (every other in all_walls {
      (if starts_on(run, other.run) { @along.low <= low_face(other) })
        and (if ends_on(run, other.run) { @along.high >= high_face(other) })
    })
    and (@along.low == run.span.start
      or any other in all_walls { starts_on(run, other.run) and @along.low == low_face(other) })
    and (@along.high == run.span.end
      or any other in all_walls { ends_on(run, other.run) and @along.high == high_face(other) })
}

pub spec fn are_numbered(all: [Body]) -> Bool {
  every at, body in all { body.wall == at }
}

pub spec fn are_bodies_of(all: [Body], all_walls: [Wall]) -> Bool {
  all.size == all_walls.size
    and are_numbered(all)
    and every at, body in all { body.is_of(all_walls[at], all_walls) }
}

// They're parallel, and their bodies overlap or touch along a stretch that both were drawn on.
spec fn are_one_wall(a: Wall, b: Wall) -> Bool {
  a.run.is_vertical == b.run.is_vertical
    and a.run.span.start < b.run.span.end
    and b.run.span.start < a.run.span.end
    and low_face(a) <= high_face(b)
    and low_face(b) <= high_face(a)
}

pub spec fn none_is_drawn_twice(all_walls: [Wall]) -> Bool {
  every i in 0..all_walls.size {
    every j in 0..all_walls.size { i == j or not are_one_wall(all_walls[i], all_walls[j]) }
  }
}

// ## Working them out

pub fn are_lines(all_walls: [Wall]) -> Bool { all_walls.all(wall => wall.thickness == 0) }

pub fn of(all_walls: [Wall]) -> List<Body> {
  proved require geometry.none_overlap(all_walls.map(wall => wall.run))

  claim succeeds == none_is_drawn_twice(all_walls)
  claim if succeeds { are_bodies_of(result, all_walls) }

  drawn = List.filled_by(all_walls.size, at => {
    Body.as_drawn(at, all_walls[at].run, all_walls[at].thickness)
  })

  if are_lines(all_walls) { return drawn }

  tree = BodyTree(drawn)
  List.filled_by(drawn.size, wall => body_of(wall, all_walls, drawn, tree))
}

spec fn are_as_drawn(drawn: [Body], all_walls: [Wall]) -> Bool {
  drawn.size == all_walls.size and every at, body in drawn {
    body.wall == at
      and body.run == all_walls[at].run
      and body.along == body.run.span.band()
      and body.across.low == low_face(all_walls[at])
      and body.across.high == high_face(all_walls[at])
  }
}

fn body_of(wall: Size, all_walls: [Wall], drawn: [Body], tree: BodyTree) -> Body {
  proved require are_as_drawn(drawn, all_walls) and wall < drawn.size
  proved require every body: Body { tree.has(body) == drawn.has(body) }

  spec own = all_walls[wall]

  claim succeeds == every at, other in all_walls { at == wall or not are_one_wall(own, other) }
  claim if succeeds { result.wall == wall and result.is_of(own, all_walls) }

  body = drawn[wall]
  neighbors = tree.meeting(body.bounds())
  prove every at, other in all_walls {
    if are_one_wall(own, other) or starts_on(own.run, other.run) or ends_on(own.run, other.run) {
      neighbors.has(drawn[at])
    }
  }

  prove every other in neighbors { drawn.get(other.wall) == other }
  if neighbors.first_where(other => body.is_beside(other)) is some(other) {
    fail drawn_twice(all_walls[wall], all_walls[other.wall])
  }

  body.with_corners(neighbors)
}

fn Body.is_beside(self, other: Body) -> Bool {
  other.wall != @wall
    and other.run.is_vertical == @run.is_vertical
    and other.run.span.overlap(@run.span) > 0
}

fn drawn_twice(a: Wall, b: Wall) -> Refusal {
  ids = [copy a.id, copy b.id].sorted()
  Refusal(:bad_drawing, "walls {ids[0]} and {ids[1]} overlap or touch side by side", ids)
}

fn Body.with_corners(self, neighbors: [Body]) -> Body {
  claim result.wall == @wall and result.run == @run and result.across == @across
  claim every other in neighbors {
    (if starts_on(@run, other.run) { result.along.low <= other.across.low })
      and (if ends_on(@run, other.run) { result.along.high >= other.across.high })
  }

  claim result.along.low == @along.low or any other in neighbors {
    starts_on(@run, other.run) and result.along.low == other.across.low
  }

  claim result.along.high == @along.high or any other in neighbors {
    ends_on(@run, other.run) and result.along.high == other.across.high
  }

  var along = @along
  for other in neighbors {
    if other.run.is_vertical == @run.is_vertical or not other.run.span.touches(@run.line) {
      continue
    }

    if other.run.line == @run.span.start { along.low = min(along.low, other.across.low) }
    if other.run.line == @run.span.end { along.high = max(along.high, other.across.high) }
  }

  Body { ..self, along }
}
