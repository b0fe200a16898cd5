// A slow, obvious way to find the clear floor between thick walls, and the faces around it. It
// rules the floor along every edge of every body, and floods the tiles that this makes. It uses
// none of the code.
import ./grid_model { Edge }

pub type Spot = (Int, Int)  // a point, in millimeters

// A rectangle or a line, from its southwest corner to its northeast one.
pub data Patch { low: Spot, high: Spot }

pub fn Patch.has(self, spot: Spot) -> Bool {
  @low.0 <= spot.0 <= @high.0 and @low.1 <= spot.1 <= @high.1
}

pub fn Patch.contains(self, other: Patch) -> Bool { @has(other.low) and @has(other.high) }

pub fn Patch.touches(self, other: Patch) -> Bool {
  first = (max(@low.0, other.low.0), max(@low.1, other.low.1))
  @has(first) and other.has(first)
}

pub fn Patch.is_vertical(self) -> Bool { @low.0 == @high.0 }

pub fn Patch.length(self) -> Int { @high.0 - @low.0 + @high.1 - @low.1 }

pub fn Patch.area(self) -> Int { (@high.0 - @low.0) * (@high.1 - @low.1) }

pub fn Patch.shared_with(self, other: Patch) -> Patch? {
  if not @touches(other) { return none }
  Patch {
    low: (max(@low.0, other.low.0), max(@low.1, other.low.1)),
    high: (min(@high.0, other.high.0), min(@high.1, other.high.1)),
  }
}

// Sweeps a line sideways until it's level with a parallel one.
pub fn Patch.reaching(self, other: Patch) -> Patch {
  (x, y) = if @is_vertical() { (other.low.0, @low.1) } else { (@low.0, other.low.1) }
  Patch { low: (min(@low.0, x), min(@low.1, y)), high: (max(@high.0, x), max(@high.1, y)) }
}

// ## Bodies

pub data Body { wall: Text, line: Patch, whole: Patch }

// Returns the body's end that's nearer to this end of its line.
pub fn Body.end_at(self, end: Spot) -> Patch {
  Patch { low, high } = @whole
  (x, y) = if end == @line.low { low } else { high }
  if @line.is_vertical() {
    Patch { low: (low.0, y), high: (high.0, y) }
  } else {
    Patch { low: (x, low.1), high: (x, high.1) }
  }
}

// ## Rooms

pub data Side { wall: Text, is_end: Bool, facing: Text, stretch: Patch }

// Its first tile is at its corner.
pub data Room { tiles: List<Patch> = [], sides: List<Side> = [] }

// NOTES.md says which wall a shared face belongs to.
fn owner_of(bodies: [Body], stretch: Patch) -> Body {
  sharing = bodies.filter(body => body.whole.contains(stretch))
  along = sharing.filter(body => body.line.is_vertical() == stretch.is_vertical())
  in_a_row = along.sorted_by(body => position(body.line.low, stretch))
  first_end = sharing.min_by(body => (position(body.line.low, stretch), body.line.low))
  in_a_row.first_where(body => was_drawn_along(body.line, stretch))
    else in_a_row.last_where(
      body => position(body.line.high, stretch) <= position(stretch.low, stretch)
    )
    else in_a_row.first()
    else first_end
    else panic("a face is on some body")
}

// How far the spot is in the direction of a line.
pub fn position(spot: Spot, line: Patch) -> Int {
  if line.is_vertical() { spot.1 } else { spot.0 }
}

pub fn was_drawn_along(line: Patch, stretch: Patch) -> Bool {
  line.is_vertical() == stretch.is_vertical()
    and position(line.low, line) < position(stretch.high, line)
    and position(stretch.low, line) < position(line.high, line)
}

// Joins the sides that follow one another along one wall, unless another face meets them there.
fn joined(sides: [Side], face_ends: Set<(Spot, Bool)>) -> List<Side> {
  var whole = List<Side>()
  for side in sides.sorted_by(side => side.stretch.low) {
    start = side.stretch.low
    before = whole.find_where(each => {
      each.stretch.high == start and each.wall == side.wall and each.facing == side.facing
    })

    if before is some(at) and not face_ends.has((start, not side.stretch.is_vertical())) {
      whole[at].stretch.high = side.stretch.high
    } else {
      whole.push(side)
    }
  }

  whole
}

pub fn rooms_between(bodies: [Body]) -> List<Room> {
  corners =
    bodies.flat_map(body => [body.whole.low, body.whole.high, body.line.low, body.line.high])
  xs = Set.of(corners.map(spot => spot.0)).keys().sorted()
  ys = Set.of(corners.map(spot => spot.1)).keys().sorted()
  var solid = Set<(Int, Int)>(), edges = Map<Edge, Patch>()
  for body in bodies {
    Patch { low, high } = body.whole
    for i, x in xs {
      if not low.0 <= x <= high.0 { continue }
      for j, y in ys {
        if not low.1 <= y <= high.1 { continue }
        if x < high.0 {
          edges[Edge { is_vertical: false, line: j, along: i }] = Patch {
            low: (x, y),
            high: (xs[i + 1], y),
          }
        }

        if y < high.1 {
          edges[Edge { is_vertical: true, line: i, along: j }] = Patch {
            low: (x, y),
            high: (x, ys[j + 1]),
          }
        }

        if x < high.0 and y < high.1 { solid.add((i, j)) }
      }
    }
  }

  floods = grid_model.enclosed_by(Set.of(edges.keys()), max(xs.size, ys.size))
    .filter(squares => not squares.has_any(solid))
  var rooms = floods.map(squares => Room {
    tiles: squares.keys()
      .sorted()
      .map(((i, j)) => Patch { low: (xs[i], ys[j]), high: (xs[i + 1], ys[j + 1]) }),
  })

  var face_ends = Set<(Spot, Bool)>()
  for edge, stretch in edges {
    for at, square in edge.squares() {
      if solid.has(square) { continue }
      face_ends.extend([(stretch.low, edge.is_vertical), (stretch.high, edge.is_vertical)])
      room = floods.find_where(squares => squares.has(square)) else continue
      owner = owner_of(bodies, stretch)
      facing = if edge.is_vertical { ["west", "east"][at] } else { ["south", "north"][at] }
      is_end = owner.line.is_vertical() != edge.is_vertical
      rooms[room].sides.push(Side { wall: owner.wall, is_end, facing, stretch })
    }
  }

  rooms.map(room => Room { ..room, sides: joined(room.sides, face_ends) })
}
