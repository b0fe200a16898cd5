// A slow, obvious way to measure a building, written from README.md. It adds up the squares and
// edges of a grid whose lines are unevenly spaced, and uses none of the code.
import ./grid_model { Edge, Square, Stroke }

pub type Spot = (Int, Int)  // a point, in millimeters

pub data Wall { id: Text, stroke: Stroke }
pub data Opening { id: Text, wall: Text, offset: Int, width: Int, sill: Int, height: Int }
pub data Label { id: Text, at: Spot }

pub data Floor {
  name: Text,
  height: Int,
  xs: List<Int>,  // where the grid's lines are
  ys: List<Int>,
  walls: List<Wall> = [],
  openings: List<Opening> = [],
  labels: List<Label> = [],
}

pub data Building { revision: Int = 0, floors: List<Floor> = [] }

// ## Places

pub fn Floor.spot_on(self, wall: Wall, along: Int) -> Spot {
  line = wall.stroke.line
  if wall.stroke.is_vertical { (@xs[line], @ys[along]) } else { (@xs[along], @ys[line]) }
}

// The west or south end comes first.
pub fn Floor.ends_of(self, wall: Wall) -> List<Spot> {
  [@spot_on(wall, wall.stroke.from), @spot_on(wall, wall.stroke.to)].sorted()
}

// Returns how far a line of the grid is from the point that the wall was drawn from.
pub fn Floor.offset_of(self, wall: Wall, along: Int) -> Int {
  lines = if wall.stroke.is_vertical { @ys[..] } else { @xs[..] }
  (lines[along] - lines[wall.stroke.from]).abs()
}

pub fn Floor.walls_at(self, spot: Spot) -> List<Wall> {
  @walls.filter(wall => {
    ends = @ends_of(wall)
    ends[0].0 <= spot.0 <= ends[1].0 and ends[0].1 <= spot.1 <= ends[1].1
  })
}

pub fn Floor.square_at(self, spot: Spot) -> Square {
  (@xs.count(x => x <= spot.0) - 1, @ys.count(y => y <= spot.1) - 1)
}

// ## Spaces

pub data LooseEnd { wall: Text, at: Spot }

// The outside has the number 0, and no squares.
pub data Space {
  number: Int,
  squares: Set<Square>,
  labels: List<Label> = [],
  loose_ends: List<LooseEnd> = [],
}

pub fn Space.is_measured(self) -> Bool { @number > 0 and @labels.size < 2 }

pub fn space_of(spaces: [Space], square: Square) -> Size {
  spaces.find_where(space => space.squares.has(square)) else 0
}

pub fn Floor.spaces(self) -> List<Space> {
  var spaces: List<Space> = [Space { number: 0, squares: Set() }]
  for squares in grid_model.rooms_of(@walls.map(wall => wall.stroke)) {
    spaces.push(Space { number: spaces.size, squares })
  }

  for label in @labels.sorted_by(label => label.id[..]) {
    if not @walls_at(label.at).is_empty() { continue }
    at = space_of(spaces, @square_at(label.at))
    spaces[at].labels.push(label)
  }

  for wall in @walls {
    for end in @ends_of(wall).filter(end => @walls_at(end).size == 1) {
      at = space_of(spaces, @square_at(end))
      spaces[at].loose_ends.push(LooseEnd { wall: wall.id, at: end })
    }
  }

  spaces
}

// ## Measures

// What one square or edge adds to one measure, in millionths of a meter or of a square meter.
pub data Share { of: Text, size: Int }

pub fn Floor.width_in(self, wall: Wall, edge: Edge, opening: Opening) -> Int {
  if opening.wall != wall.id { return 0 }
  (a, b) = (@offset_of(wall, edge.along), @offset_of(wall, edge.along + 1))
  (near, far) = (opening.offset, opening.offset + opening.width)
  (a.clamp(near, far) - b.clamp(near, far)).abs()
}

fn Floor.length_of(self, wall: Wall, edge: Edge) -> Int {
  (@offset_of(wall, edge.along) - @offset_of(wall, edge.along + 1)).abs()
}

fn Floor.solid_area(self, wall: Wall, edge: Edge) -> Int {
  @length_of(wall, edge) * @height
    - @openings.sum(each => @width_in(wall, edge, each) * each.height)
}

pub fn Floor.finishes(self, wall: Wall, edge: Edge) -> List<Share> {
  gaps = @openings.sum(each => if each.sill == 0 { @width_in(wall, edge, each) } else { 0 })
  [
    Share { of: "finish_area", size: @solid_area(wall, edge) },
    Share { of: "baseboard", size: 1000 * (@length_of(wall, edge) - gaps) },
  ]
}

pub fn Floor.room_shares(self, room: Space) -> List<Share> {
  var shares = room.squares.keys().map(((x, y)) => Share {
    of: "floor_area",
    size: (@xs[x + 1] - @xs[x]) * (@ys[y + 1] - @ys[y]),
  })

  for wall in @walls {
    for edge in wall.stroke.edges() {
      for square in edge.squares() {
        if room.squares.has(square) { shares.append(@finishes(wall, edge)) }
      }
    }
  }

  shares
}

pub fn Floor.wall_shares(self, wall: Wall) -> List<Share> {
  wall.stroke.edges().flat_map(edge => [
    Share { of: "framing_length", size: 1000 * @length_of(wall, edge) },
    Share { of: "framing_area", size: @solid_area(wall, edge) },
  ])
}

pub fn Floor.shares(self, spaces: [Space]) -> List<Share> {
  spaces.filter(space => space.is_measured()).flat_map(room => @room_shares(room))
    + @walls.flat_map(wall => @wall_shares(wall))
}
