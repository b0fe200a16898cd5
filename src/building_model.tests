// A slow, obvious way to measure a building, written from README.md. It adds up the squares and
// edges of a grid whose lines are unevenly spaced, and uses none of the code.
import ./grid_model { Edge, Square, Stroke }

pub type Spot = (Int, Int)  // a point, in millimeters

pub data Wall { id: Text, stroke: Stroke, recipe: Text? }
pub data Opening { id: Text, wall: Text, offset: Int, width: Int, sill: Int, height: Int }
pub data Label { id: Text, at: Spot, recipe: Text? }

pub data Floor {
  name: Text,
  height: Int,
  room_recipe: Text?,
  wall_recipe: Text?,
  min_passage: Int?,
  xs: List<Int>,  // where the grid's lines are
  ys: List<Int>,
  walls: List<Wall> = [],
  openings: List<Opening> = [],
  labels: List<Label> = [],
}

// `pack`, `amount` and `per` are in millionths.
pub data Material { id: Text, unit: Text, pack: Int }
pub data Use { material: Text, amount: Int, per: Int, of: Text }
pub data Recipe { id: Text, uses: List<Use> }
pub data Catalog { materials: List<Material> = [], recipes: List<Recipe> = [] }

pub data Building { revision: Int = 0, floors: List<Floor> = [], catalog: Catalog = Catalog {} }

pub const room_measures: List<Text> = ["floor_area", "finish_area", "baseboard"]
pub const wall_measures: List<Text> = ["framing_length", "framing_area"]

// ## Places

pub fn Floor.spot_on(self, wall: Wall, along: Int) -> Spot {
  line = wall.stroke.line
  if wall.stroke.is_vertical { (@xs[line], @ys[along]) } else { (@xs[along], @ys[line]) }
}

// The west or south end comes first.
pub fn Floor.ends_of(self, wall: Wall) -> List<Spot> {
  [@spot_on(wall, wall.stroke.from), @spot_on(wall, wall.stroke.to)].sorted()
}

// Returns how far a line of the grid is from the point that the wall was drawn from.
pub fn Floor.offset_of(self, wall: Wall, along: Int) -> Int {
  lines = if wall.stroke.is_vertical { @ys[..] } else { @xs[..] }
  (lines[along] - lines[wall.stroke.from]).abs()
}

pub fn Floor.walls_at(self, spot: Spot) -> List<Wall> {
  @walls.filter(wall => {
    ends = @ends_of(wall)
    ends[0].0 <= spot.0 <= ends[1].0 and ends[0].1 <= spot.1 <= ends[1].1
  })
}

pub fn Floor.square_at(self, spot: Spot) -> Square {
  (@xs.count(x => x <= spot.0) - 1, @ys.count(y => y <= spot.1) - 1)
}

// Returns the wall's edges, in the pieces that other walls cut it into.
pub fn Floor.pieces_of(self, wall: Wall) -> List<List<Edge>> {
  var pieces = List<List<Edge>>()
  for at, edge in wall.stroke.edges() {
    if at == 0 or @walls_at(@spot_on(wall, edge.along)).size > 1 { pieces.push([]) }
    pieces[pieces.size - 1].push(edge)
  }

  pieces
}

// ## Spaces

pub data LooseEnd { wall: Text, at: Spot, is_gap: Bool }

// Turns the floor about the end so that it points along the first axis, and looks at each other
// wall's nearest point that isn't behind it.
fn Floor.has_wall_just_ahead(self, wall: Wall, end: Spot) -> Bool {
  base = @ends_of(wall).filter(each => each != end)[0]
  (dx, dy) = ((end.0 - base.0).sign(), (end.1 - base.1).sign())
  @walls.any(other => {
    turned = @ends_of(other)
      .map(((x, y)) => (x - end.0, y - end.1))
      .map(((x, y)) => (x * dx + y * dy, y * dx - x * dy))
      .sorted()
    (low, high) = (turned[0], turned[1])
    beyond = Int(0).clamp(low.0, high.0)
    aside = Int(0).clamp(low.1, high.1)
    other.id != wall.id and beyond >= 0 and max(beyond, aside.abs()) < (@min_passage else 300)
  })
}

// The outside has the number 0, and no squares.
pub data Space {
  number: Int,
  squares: Set<Square>,
  labels: List<Label> = [],
  loose_ends: List<LooseEnd> = [],
}

pub fn Space.gaps(self) -> List<LooseEnd> { @loose_ends.filter(end => end.is_gap) }

pub fn Space.is_measured(self) -> Bool { @number > 0 and @labels.size < 2 and @gaps().is_empty() }

pub fn space_of(spaces: [Space], square: Square) -> Size {
  spaces.find_where(space => space.squares.has(square)) else 0
}

pub fn Floor.spaces(self) -> List<Space> {
  var spaces: List<Space> = [Space { number: 0, squares: Set() }]
  for squares in grid_model.rooms_of(@walls.map(wall => wall.stroke)) {
    spaces.push(Space { number: spaces.size, squares })
  }

  for label in @labels.sorted_by(label => label.id[..]) {
    if not @walls_at(label.at).is_empty() { continue }
    at = space_of(spaces, @square_at(label.at))
    spaces[at].labels.push(label)
  }

  for wall in @walls {
    for end in @ends_of(wall).filter(end => @walls_at(end).size == 1) {
      at = space_of(spaces, @square_at(end))
      is_gap = at > 0 and @has_wall_just_ahead(wall, end)
      spaces[at].loose_ends.push(LooseEnd { wall: wall.id, at: end, is_gap })
    }
  }

  spaces
}

// ## Measures

// What one square or edge adds to one measure, in millionths of a meter or of a square meter.
pub data Share { of: Text, size: Int, recipe: Text? = none }

pub fn Floor.width_in(self, wall: Wall, edge: Edge, opening: Opening) -> Int {
  if opening.wall != wall.id { return 0 }
  (a, b) = (@offset_of(wall, edge.along), @offset_of(wall, edge.along + 1))
  (near, far) = (opening.offset, opening.offset + opening.width)
  (a.clamp(near, far) - b.clamp(near, far)).abs()
}

fn Floor.length_of(self, wall: Wall, edge: Edge) -> Int {
  (@offset_of(wall, edge.along) - @offset_of(wall, edge.along + 1)).abs()
}

fn Floor.solid_area(self, wall: Wall, edge: Edge) -> Int {
  @length_of(wall, edge) * @height
    - @openings.sum(each => @width_in(wall, edge, each) * each.height)
}

pub fn Floor.finishes(self, wall: Wall, edge: Edge) -> List<Share> {
  gaps = @openings.sum(each => if each.sill == 0 { @width_in(wall, edge, each) } else { 0 })
  [
    Share { of: "finish_area", size: @solid_area(wall, edge) },
    Share { of: "baseboard", size: 1000 * (@length_of(wall, edge) - gaps) },
  ]
}

pub fn Floor.recipe_of_room(self, room: Space) -> Text? {
  room.labels.first()?.recipe else @room_recipe
}

pub fn Floor.recipe_of_wall(self, wall: Wall) -> Text? { wall.recipe else @wall_recipe }

pub fn Floor.room_shares(self, room: Space) -> List<Share> {
  var shares = room.squares.keys().map(((x, y)) => Share {
    of: "floor_area",
    size: (@xs[x + 1] - @xs[x]) * (@ys[y + 1] - @ys[y]),
  })

  for wall in @walls {
    for edge in wall.stroke.edges() {
      for square in edge.squares() {
        if room.squares.has(square) { shares.append(@finishes(wall, edge)) }
      }
    }
  }

  shares.map(share => Share { ..share, recipe: @recipe_of_room(room) })
}

pub fn Floor.wall_shares(self, wall: Wall) -> List<Share> {
  recipe = @recipe_of_wall(wall)
  wall.stroke.edges().flat_map(edge => [
    Share { of: "framing_length", size: 1000 * @length_of(wall, edge), recipe },
    Share { of: "framing_area", size: @solid_area(wall, edge), recipe },
  ])
}

pub fn Floor.shares(self, spaces: [Space]) -> List<Share> {
  spaces.filter(space => space.is_measured()).flat_map(room => @room_shares(room))
    + @walls.flat_map(wall => @wall_shares(wall))
}

// ## Materials

pub const parts_in_a_millionth = 84_000_000  // Every `per` that's tried divides this.

// Returns exactly how much of a material the shares take, in those parts.
pub fn Catalog.parts_of(self, material: Material, shares: [Share]) -> i128 {
  var parts: i128 = 0
  for recipe in @recipes {
    for use in recipe.uses.filter(use => use.material == material.id) {
      expect parts_in_a_millionth % use.per == 0
      for share in shares {
        if share.recipe == recipe.id and share.of == use.of {
          parts += i128(share.size) * use.amount * (parts_in_a_millionth / use.per)
        }
      }
    }
  }

  parts
}
