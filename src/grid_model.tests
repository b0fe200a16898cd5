// A slow, obvious way to find rooms, for tests to compare with. Walls lie on the lines of a small
// grid, and a room is a patch of squares that paint can't flow out of. It uses none of the code.

pub const grid_size = 6  // Its lines are numbered from 0 to this.

pub type GridLine = Int where 0 <= it <= grid_size
pub data Stroke { is_vertical: Bool, line: GridLine, from: GridLine, to: GridLine }

// Random strokes seldom enclose anything, so whole boxes are drawn too.
pub type Shape = stroke(Stroke) | box(GridLine, GridLine, GridLine, GridLine)

pub type Square = (Int, Int)  // its southwest corner

// One square's length of wall, which starts at `along`.
pub data Edge { is_vertical: Bool, line: Int, along: Int }

pub fn Edge.squares(self) -> [Square; 2] {
  if @is_vertical {
    [(@line - 1, @along), (@line, @along)]
  } else {
    [(@along, @line - 1), (@along, @line)]
  }
}

pub fn Stroke.edges(self) -> List<Edge> {
  low = min(@from, @to)
  List.filled_by(max(@from, @to) - low, i => Edge {
    is_vertical: @is_vertical,
    line: @line,
    along: low + i,
  })
}

// Returns the shapes' strokes, leaving out the parts that an earlier one has drawn.
pub fn walls_of(shapes: [Shape]) -> List<Stroke> {
  var walls = List<Stroke>(), drawn = Set<Edge>()
  for stroke in shapes.flat_map(shape => strokes_of(shape)) {
    for part in stroke.edges().split_where(edge => drawn.has(edge)).map(part => copy part) {
      if part.is_empty() { continue }
      drawn.extend(part)
      low = part[0].along
      high = low + part.size
      (from, to) = if stroke.from < stroke.to { (low, high) } else { (high, low) }
      walls.push(Stroke { ..stroke, from, to })
    }
  }

  walls
}

fn strokes_of(shape: Shape) -> List<Stroke> {
  match shape {
    :stroke(stroke) => [stroke]
    :box(left, bottom, right, top) => [
      Stroke { is_vertical: false, line: bottom, from: left, to: right },
      Stroke { is_vertical: true, line: right, from: bottom, to: top },
      Stroke { is_vertical: false, line: top, from: right, to: left },
      Stroke { is_vertical: true, line: left, from: top, to: bottom },
    ]
  }
}

// Returns each room's squares, with the rooms in the order of their first squares.
pub fn rooms_of(walls: [Stroke]) -> List<Set<Square>> {
  enclosed_by(Set.of(walls.flat_map(wall => wall.edges())), grid_size)
}

// The same, for a grid of any size.
pub fn enclosed_by(edges: Set<Edge>, size: Int) -> List<Set<Square>> {
  var painted = flood((-1, -1), edges, size), rooms = List<Set<Square>>()
  for x in 0..size {
    for y in 0..size {
      if painted.has((x, y)) { continue }
      room = flood((x, y), edges, size)
      painted.add_all(room)
      rooms.push(room)
    }
  }

  rooms
}

fn flood(start: Square, walls: Set<Edge>, size: Int) -> Set<Square> {
  var patch = Set<Square>(), waiting: List<Square> = [start]
  while waiting.pop() is some((x, y)) {
    if not (-1 <= x <= size and -1 <= y <= size) or not patch.add((x, y)) { continue }
    for edge in [
      Edge { is_vertical: true, line: x, along: y },
      Edge { is_vertical: true, line: x + 1, along: y },
      Edge { is_vertical: false, line: y, along: x },
      Edge { is_vertical: false, line: y + 1, along: x },
    ] {
      if not walls.has(edge) { waiting.extend(edge.squares()) }
    }
  }

  patch
}
