// A slow, obvious way to measure a building, written from README.md. Its walls are drawn on a grid
// whose lines are unevenly spaced, and it uses none of the code.
import ./body_model { Body, Patch, Room, Side, Spot }
import ./grid_model { Edge, Stroke }

pub data Wall { id: Text, stroke: Stroke, recipe: Text?, thickness: Int? }
pub data Opening { id: Text, wall: Text, offset: Int, width: Int, sill: Int, height: Int }
pub data Label { id: Text, at: Spot, recipe: Text? }

pub data Floor {
  name: Text,
  height: Int,
  room_recipe: Text?,
  wall_recipe: Text?,
  min_passage: Int?,
  wall_thickness: Int?,
  through_doorways: Bool?,
  xs: List<Int>,  // where the grid's lines are
  ys: List<Int>,
  walls: List<Wall> = [],
  openings: List<Opening> = [],
  labels: List<Label> = [],
}

// `pack`, `amount` and `per` are in millionths.
pub data Material { id: Text, unit: Text, pack: Int }
pub data Use { material: Text, amount: Int, per: Int, of: Text }
pub data Recipe { id: Text, uses: List<Use> }
pub data Catalog { materials: List<Material> = [], recipes: List<Recipe> = [] }

pub data Building { revision: Int = 0, floors: List<Floor> = [], catalog: Catalog = Catalog {} }

pub const room_measures: List<Text> = ["floor_area", "finish_area", "baseboard"]
pub const wall_measures: List<Text> = ["framing_length", "framing_area"]

// ## Places

pub fn Floor.spot_on(self, wall: Wall, along: Int) -> Spot {
  line = wall.stroke.line
  if wall.stroke.is_vertical { (@xs[line], @ys[along]) } else { (@xs[along], @ys[line]) }
}

// The west or south end comes first.
pub fn Floor.ends_of(self, wall: Wall) -> List<Spot> {
  [@spot_on(wall, wall.stroke.from), @spot_on(wall, wall.stroke.to)].sorted()
}

// Returns how far a line of the grid is from the point that the wall was drawn from.
pub fn Floor.offset_of(self, wall: Wall, along: Int) -> Int {
  lines = if wall.stroke.is_vertical { @ys[..] } else { @xs[..] }
  (lines[along] - lines[wall.stroke.from]).abs()
}

pub fn Floor.line_of(self, wall: Wall) -> Patch {
  (from, to) = (@spot_on(wall, wall.stroke.from), @spot_on(wall, wall.stroke.to))
  if from < to { Patch { low: from, high: to } } else { Patch { low: to, high: from } }
}

pub fn Floor.thickness_of(self, wall: Wall) -> Int { wall.thickness else @wall_thickness else 0 }

// Moves an end of the wall out to a corner of its body. `half` splits a thickness.
fn Floor.corner_at(self, wall: Wall, end: Spot, half: fn(Int) -> Int) -> Spot {
  var thickest = 0
  for other in @walls {
    if other.stroke.is_vertical != wall.stroke.is_vertical and @line_of(other).has(end) {
      thickest = max(thickest, @thickness_of(other))
    }
  }

  (onward, aside) = (half(thickest), half(@thickness_of(wall)))
  if wall.stroke.is_vertical {
    (end.0 + aside, end.1 + onward)
  } else {
    (end.0 + onward, end.1 + aside)
  }
}

pub fn Floor.body_of(self, wall: Wall) -> Body {
  line = @line_of(wall)
  low = @corner_at(wall, line.low, thickness => -(thickness / 2))
  high = @corner_at(wall, line.high, thickness => thickness - thickness / 2)
  Body { wall: wall.id, line, whole: Patch { low, high } }
}

pub fn Floor.bodies(self) -> List<Body> { @walls.map(wall => @body_of(wall)) }

pub fn Floor.walls_at(self, spot: Spot) -> List<Wall> {
  @walls.filter(wall => @body_of(wall).whole.has(spot))
}

// Returns the wall's edges, in the pieces that other walls cut it into.
pub fn Floor.pieces_of(self, wall: Wall) -> List<List<Edge>> {
  var pieces = List<List<Edge>>()
  for at, edge in wall.stroke.edges() {
    start = @spot_on(wall, edge.along)
    if at == 0 or @walls.count(each => @line_of(each).has(start)) > 1 { pieces.push([]) }
    pieces[pieces.size - 1].push(edge)
  }

  pieces
}

// ## Spaces

pub data LooseEnd { wall: Text, at: Spot, is_gap: Bool }

// Turns the floor about the end so that it points along the first axis, and looks at each other
// body's nearest point that isn't behind it.
fn Floor.has_wall_just_ahead(self, own: Body, end: Spot, others: [Body]) -> Bool {
  base = if end == own.line.low { own.line.high } else { own.line.low }
  tip = turned(own.end_at(end), base, end)
  others.any(other => {
    Patch { low, high } = turned(other.whole, base, end)
    beyond = Int(0).clamp(low.0, high.0)
    aside = max(low.1 - tip.high.1, tip.low.1 - high.1)
    beyond >= 0 and max(beyond, aside) < (@min_passage else 300)
  })
}

fn turned(patch: Patch, base: Spot, end: Spot) -> Patch {
  (dx, dy) = ((end.0 - base.0).sign(), (end.1 - base.1).sign())
  Patch { low, high } = patch
  corners = [low, high, (low.0, high.1), (high.0, low.1)]
    .map(((x, y)) => (x - end.0, y - end.1))
    .map(((x, y)) => (x * dx + y * dy, y * dx - x * dy))
    .sorted()
  Patch { low: corners[0], high: corners[3] }
}

// The outside has the number 0, and no tiles or sides.
pub data Space {
  number: Int,
  clear: Room,
  labels: List<Label> = [],
  loose_ends: List<LooseEnd> = [],
  is_narrow: Bool = false,
}

pub fn Space.gaps(self) -> List<LooseEnd> { @loose_ends.filter(end => end.is_gap) }

pub fn Space.is_sliver(self) -> Bool { @is_narrow and @labels.is_empty() and @gaps().is_empty() }

pub fn Space.is_measured(self) -> Bool {
  @number > 0 and @labels.size < 2 and @gaps().is_empty() and not @is_sliver()
}

// Returns the space of the square millimeter that's northeast of the spot.
pub fn space_of(spaces: [Space], spot: Spot) -> Size {
  square = Patch { low: spot, high: (spot.0 + 1, spot.1 + 1) }
  spaces.find_where(space => space.clear.tiles.any(tile => tile.contains(square))) else 0
}

pub fn Floor.spaces(self) -> List<Space> {
  bodies = @bodies()
  var spaces: List<Space> = [Space { number: 0, clear: Room {} }]
  for clear in body_model.rooms_between(bodies) {
    area = clear.tiles.sum(tile => tile.area())
    faces = clear.sides.sum(side => side.stretch.length())
    is_narrow = 4 * area < (@min_passage else 300) * faces
    spaces.push(Space { number: spaces.size, clear, is_narrow })
  }

  for label in @labels.sorted_by(label => label.id[..]) {
    if bodies.any(body => body.whole.has(label.at)) { continue }
    at = space_of(spaces, label.at)
    spaces[at].labels.push(label)
  }

  for body in bodies {
    others = bodies.filter(other => other.wall != body.wall)
    for end in [body.line.low, body.line.high] {
      if others.any(other => other.whole.touches(body.end_at(end))) { continue }
      at = space_of(spaces, if end == body.line.low { (end.0 - 1, end.1 - 1) } else { end })
      is_gap = at > 0 and @has_wall_just_ahead(body, end, others)
      spaces[at].loose_ends.push(LooseEnd { wall: body.wall, at: end, is_gap })
    }
  }

  spaces
}

// ## Measures

// What one tile, side or edge adds to one measure, in millionths of a meter or of a square meter.
pub data Share { of: Text, size: Int, recipe: Text? = none }

pub fn Floor.width_in(self, wall: Wall, edge: Edge, opening: Opening) -> Int {
  if opening.wall != wall.id { return 0 }
  (a, b) = (@offset_of(wall, edge.along), @offset_of(wall, edge.along + 1))
  (near, far) = (opening.offset, opening.offset + opening.width)
  (a.clamp(near, far) - b.clamp(near, far)).abs()
}

fn Floor.length_of(self, wall: Wall, edge: Edge) -> Int {
  (@offset_of(wall, edge.along) - @offset_of(wall, edge.along + 1)).abs()
}

fn Floor.solid_area(self, wall: Wall, edge: Edge) -> Int {
  @length_of(wall, edge) * @height
    - @openings.sum(each => @width_in(wall, edge, each) * each.height)
}

pub fn Floor.width_on(self, side: Side, opening: Opening) -> Int {
  if side.is_end or opening.wall != side.wall { return 0 }
  wall = @walls.first_where(each => each.id == side.wall) else panic("a side has a wall")
  (from, to) = (@spot_on(wall, wall.stroke.from), @spot_on(wall, wall.stroke.to))
  offsets = [side.stretch.low, side.stretch.high].map(((x, y)) => {
    offset = (x - from.0) * (to.0 - from.0).sign() + (y - from.1) * (to.1 - from.1).sign()
    offset.clamp(opening.offset, opening.offset + opening.width)
  })

  (offsets[0] - offsets[1]).abs()
}

pub fn Floor.finishes(self, side: Side) -> List<Share> {
  length = side.stretch.length()
  holes = @openings.sum(each => @width_on(side, each) * each.height)
  gaps = @openings.sum(each => if each.sill == 0 { @width_on(side, each) } else { 0 })
  [
    Share { of: "finish_area", size: length * @height - holes },
    Share { of: "baseboard", size: 1000 * (length - gaps) },
  ]
}

// Returns the floor in each doorway along a side, from there back to its wall's line.
pub fn Floor.thresholds(self, side: Side) -> List<Patch> {
  if @through_doorways != true { return [] }
  wall = @walls.first_where(each => each.id == side.wall) else panic("a side has a wall")
  (from, to) = (@spot_on(wall, wall.stroke.from), @spot_on(wall, wall.stroke.to))
  strip = side.stretch.reaching(@line_of(wall))
  @openings.filter(each => each.sill == 0 and @width_on(side, each) > 0).map(doorway => {
    jambs = [doorway.offset, doorway.offset + doorway.width]
      .map(offset => {
        (from.0 + offset * (to.0 - from.0).sign(), from.1 + offset * (to.1 - from.1).sign())
      })
      .sorted()
    Patch { low: jambs[0], high: jambs[1] }.reaching(side.stretch).shared_with(strip)
      else panic("the doorway is along the side")
  })
}

// Where doorways cross, the one whose wall runs along x keeps the floor that's in both.
pub fn Floor.doorway_area(self, spaces: [Space], side: Side) -> Int {
  @thresholds(side).sum(own => {
    if not side.stretch.is_vertical() { return own.area() }
    own.area()
      - spaces
        .filter(room => room.is_measured())
        .flat_map(room => room.clear.sides.filter(each => not each.stretch.is_vertical()))
        .flat_map(each => @thresholds(each))
        .sum(other => own.shared_with(other)?.area() else 0)
  })
}

pub fn Floor.recipe_of_room(self, room: Space) -> Text? {
  room.labels.first()?.recipe else @room_recipe
}

pub fn Floor.recipe_of_wall(self, wall: Wall) -> Text? { wall.recipe else @wall_recipe }

pub fn Floor.room_shares(self, spaces: [Space], room: Space) -> List<Share> {
  var shares = room.clear.tiles.map(tile => Share { of: "floor_area", size: tile.area() })
  for side in room.clear.sides {
    shares.append(@finishes(side))
    shares.push(Share { of: "floor_area", size: @doorway_area(spaces, side) })
  }

  shares.map(share => Share { ..share, recipe: @recipe_of_room(room) })
}

pub fn Floor.wall_shares(self, wall: Wall) -> List<Share> {
  recipe = @recipe_of_wall(wall)
  wall.stroke.edges().flat_map(edge => [
    Share { of: "framing_length", size: 1000 * @length_of(wall, edge), recipe },
    Share { of: "framing_area", size: @solid_area(wall, edge), recipe },
  ])
}

pub fn Floor.shares(self, spaces: [Space]) -> List<Share> {
  spaces.filter(space => space.is_measured()).flat_map(room => @room_shares(spaces, room))
    + @walls.flat_map(wall => @wall_shares(wall))
}

// ## Materials

pub const parts_in_a_millionth = 84_000_000  // Every `per` that's tried divides this.

// Returns exactly how much of a material the shares take, in those parts.
pub fn Catalog.parts_of(self, material: Material, shares: [Share]) -> i128 {
  var parts: i128 = 0
  for recipe in @recipes {
    for use in recipe.uses.filter(use => use.material == material.id) {
      expect parts_in_a_millionth % use.per == 0
      for share in shares {
        if share.recipe == recipe.id and share.of == use.of {
          parts += i128(share.size) * use.amount * (parts_in_a_millionth / use.per)
        }
      }
    }
  }

  parts
}
