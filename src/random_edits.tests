// Draws random buildings. Generated values would seldom make an opening fit or a label land on a
// wall, so these are chosen from what's already drawn.
import random { Rng }
import ./building_model {
  Catalog, Floor, Label, Material, Opening, Recipe, Spot, Use, Wall, room_measures, wall_measures,
}
import ./grid_model { Shape, Stroke, grid_size }
import ./model_edits { Edit, Item }

pub fn one_of<T: Copy>(edit rng: Rng, choices: [T]) -> T { choices[rng.below(choices.size)] }

// It's often at an end of the range, where a slip of one would show.
fn between(edit rng: Rng, low: Int, high: Int) -> Int {
  if rng.chance(0.3) { one_of(edit rng, [low, high]) } else { rng.between(low, high) }
}

// ## Recipes

const material_ids: List<Text> = ["tile", "glue", "stud", "paint"]
const room_recipes: List<Text> = ["plain", "wet", "grand"]
const wall_recipes: List<Text> = ["timber", "steel", "block"]

fn recipe(edit rng: Rng, id: Str, measures: [Text]) -> Recipe {
  uses = List.filled_by(rng.below(5), _ => Use {
    material: one_of(edit rng, material_ids),
    amount: if rng.chance(0.5) { 1_000_000 } else { between(edit rng, 1, 9_000_000) },
    per: one_of(edit rng, [350_000, 600_000, 1_000_000, 7_000_000, 12_000_000]),
    of: one_of(edit rng, measures),
  })

  Recipe { id, uses }
}

fn catalog(edit rng: Rng) -> Catalog {
  packs = [1, 1_000_000, 1_440_000, 5_000_000]
  Catalog {
    materials: material_ids.map(id => Material {
      id,
      unit: "{id}s",
      pack: one_of(edit rng, packs),
    }),
    recipes: room_recipes.map(id => recipe(edit rng, id, room_measures))
      + wall_recipes.map(id => recipe(edit rng, id, wall_measures)),
  }
}

fn maybe_one_of(edit rng: Rng, ids: [Text]) -> Text? {
  if rng.chance(0.4) { none } else { one_of(edit rng, ids) }
}

pub fn material_to_trace(edit rng: Rng) -> Text? { maybe_one_of(edit rng, material_ids) }

// ## Floors

fn grid_lines(edit rng: Rng) -> List<Int> {
  var lines: List<Int> = [one_of(edit rng, [0, -4321, -9_999_700, 9_969_700])]
  for at in 0..grid_size {
    lines.push(lines[at] + if rng.chance(0.3) { 1200 } else { between(edit rng, 1, 5000) })
  }

  lines
}

fn empty_floor(edit rng: Rng, name: Str) -> Floor {
  Floor {
    name,
    height: between(edit rng, 2000, 4000),
    room_recipe: maybe_one_of(edit rng, room_recipes),
    wall_recipe: maybe_one_of(edit rng, wall_recipes),
    xs: grid_lines(edit rng),
    ys: grid_lines(edit rng),
  }
}

fn grid_line(edit rng: Rng) -> Int { rng.between(0, grid_size) }

fn stroke(edit rng: Rng) -> Stroke {
  Stroke {
    is_vertical: rng.chance(0.5),
    line: grid_line(edit rng),
    from: grid_line(edit rng),
    to: grid_line(edit rng),
  }
}

fn shape(edit rng: Rng) -> Shape {
  if rng.chance(0.4) { return :stroke(stroke(edit rng)) }
  if rng.chance(0.2) { return :box(0, 0, grid_size, grid_size) }
  :box(grid_line(edit rng), grid_line(edit rng), grid_line(edit rng), grid_line(edit rng))
}

// Returns a point that's on a line of the grid, or close to one.
pub fn spot(edit rng: Rng, floor: Floor) -> Spot {
  nudges = [-300, -1, 0, 1, 300]
  (
    one_of(edit rng, floor.xs) + one_of(edit rng, nudges),
    one_of(edit rng, floor.ys) + one_of(edit rng, nudges),
  )
}

fn opening(edit rng: Rng, floor: Floor, id: Str) -> Item {
  wall = one_of(edit rng, floor.walls)
  length = floor.offset_of(wall, wall.stroke.to)
  width = between(edit rng, 1, length)
  height = between(edit rng, 1, floor.height)
  sill = if rng.chance(0.4) { 0 } else { between(edit rng, 0, floor.height - height) }
  :opening(Opening {
    id,
    wall: wall.id,
    offset: between(edit rng, 0, length - width),
    width,
    sill,
    height,
  })
}

fn label(edit rng: Rng, floor: Floor, id: Str) -> Item {
  :label(Label { id, at: spot(edit rng, floor), recipe: maybe_one_of(edit rng, room_recipes) })
}

// Returns items that can all be drawn on an empty floor.
fn drawing(edit rng: Rng, empty: Floor) -> List<Item> {
  var floor = copy empty, items = List<Item>()
  for at, each in grid_model.walls_of(List.filled_by(rng.between(1, 7), _ => shape(edit rng))) {
    wall = Wall { id: "wall {at}", stroke: each, recipe: maybe_one_of(edit rng, wall_recipes) }
    add_if_it_fits(edit floor, edit items, :wall(wall))
  }

  for at in 0..min(floor.walls.size, 10) {
    item = opening(edit rng, floor, "opening {at}")
    add_if_it_fits(edit floor, edit items, item)
  }

  for at in 0..one_of(edit rng, [0, 1, 2, 4, 6, 20]) {
    items.push(label(edit rng, floor, "label {at}"))
  }

  rng.shuffle(edit items)
  items
}

fn add_if_it_fits(edit floor: Floor, edit items: List<Item>, item: Item) {
  var next = copy floor
  model_edits.put(edit next, item)
  if model_edits.can_be_built(next) {
    floor = next
    items.push(item)
  }
}

// Returns the edits that draw a new building.
pub fn new_building(edit rng: Rng) -> List<Edit> {
  var edits: List<Edit> = [:set_recipes(catalog(edit rng))]
  for at in 0..rng.between(1, 3) {
    floor = empty_floor(edit rng, "floor {at}")
    edits.extend([:add_floor(floor), :draw(at, drawing(edit rng, floor))])
  }

  edits
}
