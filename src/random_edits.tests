// Draws and edits random buildings. Generated values would seldom make an opening fit or a label
// land on a wall, so these are chosen from what's already drawn.
import random { Rng }
import ./body_model { Side, Spot }
import ./building_model {
  Building, Catalog, Floor, Label, Material, Opening, Recipe, Space, Use, Wall, room_measures,
  wall_measures,
}
import ./grid_model { Shape, Stroke, grid_size }
import ./model_edits { Edit, Item, Redrawing }

pub fn one_of<T: Copy>(edit rng: Rng, choices: [T]) -> T { choices[rng.below(choices.size)] }

// It's often at an end of the range, where a slip of one would show.
fn between(edit rng: Rng, low: Int, high: Int) -> Int {
  if rng.chance(0.3) { one_of(edit rng, [low, high]) } else { rng.between(low, high) }
}

// ## Recipes

const material_ids: List<Text> = ["tile", "glue", "stud", "paint"]
const room_recipes: List<Text> = ["plain", "wet", "grand"]
const wall_recipes: List<Text> = ["timber", "steel", "block"]

fn recipe(edit rng: Rng, id: Str, measures: [Text]) -> Recipe {
  uses = List.filled_by(rng.below(5), _ => Use {
    material: one_of(edit rng, material_ids),
    amount: if rng.chance(0.5) { 1_000_000 } else { between(edit rng, 1, 9_000_000) },
    per: one_of(edit rng, [350_000, 600_000, 1_000_000, 7_000_000, 12_000_000]),
    of: one_of(edit rng, measures),
  })

  Recipe { id, uses }
}

fn catalog(edit rng: Rng) -> Catalog {
  packs = [1, 1_000_000, 1_440_000, 5_000_000]
  Catalog {
    materials: material_ids.map(id => Material {
      id,
      unit: "{id}s",
      pack: one_of(edit rng, packs),
    }),
    recipes: room_recipes.map(id => recipe(edit rng, id, room_measures))
      + wall_recipes.map(id => recipe(edit rng, id, wall_measures)),
  }
}

// Each material is named after a measure, and is bought one for one with it.
pub fn one_for_one() -> Catalog {
  taking = [("floor_area", room_recipes), ("framing_length", wall_recipes)]
  Catalog {
    materials: taking.map(((of, _)) => Material { id: of, unit: "unit", pack: 1_000_000 }),
    recipes: taking.flat_map(((of, ids)) => ids.map(id => Recipe {
      id,
      uses: [Use { material: of, amount: 1_000_000, per: 1_000_000, of }],
    })),
  }
}

fn maybe_one_of(edit rng: Rng, ids: [Text]) -> Text? {
  if rng.chance(0.4) { none } else { one_of(edit rng, ids) }
}

pub fn material_to_trace(edit rng: Rng) -> Text? { maybe_one_of(edit rng, material_ids) }

// ## Floors

// On a cramped floor, bodies often cover several lines of the grid, and their faces often line up.
fn grid_lines(edit rng: Rng, is_cramped: Bool) -> List<Int> {
  var lines: List<Int> = [one_of(edit rng, [0, -4321, -9_999_700, 9_969_700])]
  for at in 0..grid_size {
    roomy = if rng.chance(0.3) { 1200 } else { between(edit rng, 1, 5000) }
    lines.push(lines[at] + if is_cramped { one_of(edit rng, [1, 1, 2, 3, 5, 9]) } else { roomy })
  }

  lines
}

// It often brings a face to the next line of the grid, or to the face of a wall there, or nearly.
fn thickness(edit rng: Rng, floor: Floor) -> Int {
  if rng.chance(0.2) { return 0 }
  lines = one_of(edit rng, [floor.xs, floor.ys])
  at = rng.below(grid_size)
  wanted = (lines[at + 1] - lines[at]) * rng.between(1, 2) + one_of(edit rng, [-1, 0, 0, 1])
  if wanted <= 2000 { wanted } else { between(edit rng, 1, 2000) }
}

// A floor with no default is left to walls that have no thickness.
fn own_thickness(edit rng: Rng, floor: Floor) -> Int? {
  if floor.wall_thickness is none or rng.chance(0.3) { none } else { thickness(edit rng, floor) }
}

// Lines of the grid are often 1 mm or 1,200 mm apart, so it's often just that or just more. On a
// cramped floor it's often small, so that not every room there is a sliver.
fn passage(edit rng: Rng, is_cramped: Bool) -> Int? {
  if is_cramped and rng.chance(0.4) { return one_of(edit rng, [0, 1, 2, 5, 10]) }
  if rng.chance(0.2) { return none }
  if rng.chance(0.6) { one_of(edit rng, [1, 2, 1200, 1201]) } else { between(edit rng, 0, 2000) }
}

// It's mostly true, and is left out as often as it's false.
fn doorway_setting(edit rng: Rng) -> Bool? {
  if rng.chance(0.8) { return true }
  if rng.chance(0.5) { false } else { none }
}

fn empty_floor(edit rng: Rng, name: Str) -> Floor {
  is_thick = rng.chance(0.6)
  is_cramped = is_thick and rng.chance(0.6)
  floor = Floor {
    name,
    height: between(edit rng, 2000, 4000),
    room_recipe: maybe_one_of(edit rng, room_recipes),
    wall_recipe: maybe_one_of(edit rng, wall_recipes),
    min_passage: passage(edit rng, is_cramped),
    wall_thickness: none,
    through_doorways: none,
    xs: grid_lines(edit rng, is_cramped),
    ys: grid_lines(edit rng, is_cramped),
  }

  if is_thick {
    Floor { ..floor, wall_thickness: thickness(edit rng, floor) }
  } else {
    floor
  }
}

fn grid_line(edit rng: Rng) -> Int { rng.between(0, grid_size) }

fn stroke(edit rng: Rng) -> Stroke {
  Stroke {
    is_vertical: rng.chance(0.5),
    line: grid_line(edit rng),
    from: grid_line(edit rng),
    to: grid_line(edit rng),
  }
}

fn shape(edit rng: Rng) -> Shape {
  if rng.chance(0.4) { return :stroke(stroke(edit rng)) }
  if rng.chance(0.2) { return :box(0, 0, grid_size, grid_size) }
  :box(grid_line(edit rng), grid_line(edit rng), grid_line(edit rng), grid_line(edit rng))
}

// A box of short walls, whose bodies often touch where their lines don't.
fn clutter(edit rng: Rng) -> List<Shape> {
  [Shape.box(0, 0, grid_size, grid_size)] + List.filled_by(12, _ => {
    from = rng.below(grid_size)
    Shape.stroke(Stroke { ..stroke(edit rng), from, to: from + 1 })
  })
}

// Returns a point that's on a line of the grid or at a body's corner, or close to one.
pub fn spot(edit rng: Rng, floor: Floor) -> Spot {
  if floor.wall_thickness is not none and not floor.walls.is_empty() and rng.chance(0.6) {
    whole = floor.body_of(one_of(edit rng, floor.walls)).whole
    x = one_of(edit rng, [whole.low.0, whole.high.0]) + rng.between(-1, 1)
    y = one_of(edit rng, [whole.low.1, whole.high.1]) + rng.between(-1, 1)
    if max(x.abs(), y.abs()) <= 10_000_000 { return (x, y) }
  }

  nudges = [-300, -1, 0, 1, 300]
  (
    one_of(edit rng, floor.xs) + one_of(edit rng, nudges),
    one_of(edit rng, floor.ys) + one_of(edit rng, nudges),
  )
}

fn opening(edit rng: Rng, floor: Floor, id: Str) -> Item {
  wall = one_of(edit rng, floor.walls)
  length = floor.offset_of(wall, wall.stroke.to)
  width = between(edit rng, 1, length)
  height = between(edit rng, 1, floor.height)
  sill = if rng.chance(0.4) { 0 } else { between(edit rng, 0, floor.height - height) }
  :opening(Opening {
    id,
    wall: wall.id,
    offset: between(edit rng, 0, length - width),
    width,
    sill,
    height,
  })
}

fn label(edit rng: Rng, floor: Floor, id: Str) -> Item {
  (x, y) = (rng.below(grid_size), rng.below(grid_size))
  middle = ((floor.xs[x] + floor.xs[x + 1]) / 2, (floor.ys[y] + floor.ys[y + 1]) / 2)
  at = if rng.chance(0.3) { middle } else { spot(edit rng, floor) }
  :label(Label { id, at, recipe: maybe_one_of(edit rng, room_recipes) })
}

// Returns items that can all be drawn on an empty floor.
fn drawing(edit rng: Rng, empty: Floor) -> List<Item> {
  var floor = copy empty, items = List<Item>()
  shapes = if floor.wall_thickness is not none and rng.chance(0.4) {
    clutter(edit rng)
  } else {
    List.filled_by(rng.between(1, 7), _ => shape(edit rng))
  }

  for at, each in grid_model.walls_of(shapes) {
    wall = Wall {
      id: "wall {at}",
      stroke: each,
      recipe: maybe_one_of(edit rng, wall_recipes),
      thickness: own_thickness(edit rng, floor),
    }

    add_if_it_fits(edit floor, edit items, :wall(wall))
  }

  for at in 0..min(floor.walls.size, 10) {
    item = opening(edit rng, floor, "opening {at}")
    add_if_it_fits(edit floor, edit items, item)
  }

  for at in 0..one_of(edit rng, [0, 1, 2, 4, 6, 20]) {
    items.push(label(edit rng, floor, "label {at}"))
  }

  rng.shuffle(edit items)
  items
}

// Adds arches to some of the floors whose flooring would run through them.
fn maybe_with_arches(edit rng: Rng, empty: Floor, take items: List<Item>) -> List<Item> {
  if empty.through_doorways != true or not rng.chance(0.3) { return items }
  var floor = copy empty, all = items
  for item in all { model_edits.put(edit floor, item) }
  add_arches(edit floor, edit all)
  all
}

// Opens each wall from end to end, if its other openings allow, so that doorways meet at corners.
fn add_arches(edit floor: Floor, edit items: List<Item>) {
  for wall in copy floor.walls {
    width = floor.offset_of(wall, wall.stroke.to)
    arch = Opening { id: "arch in {wall.id}", wall: wall.id, offset: 0, width, sill: 0, height: 1 }
    add_if_it_fits(edit floor, edit items, :opening(arch))
  }
}

fn add_if_it_fits(edit floor: Floor, edit items: List<Item>, item: Item) {
  var next = copy floor
  model_edits.put(edit next, item)
  if model_edits.can_be_built(next) {
    floor = next
    items.push(item)
  }
}

// ## Edits

// Returns the edits that draw a new building.
pub fn new_building(edit rng: Rng) -> List<Edit> {
  var edits: List<Edit> = [:set_recipes(catalog(edit rng))]
  drawn = List.filled_by(rng.between(1, 3), at => {
    floor = empty_floor(edit rng, "floor {at}")
    (floor, drawing(edit rng, floor))
  })

  // Doorways are chosen last, so that changing how they're chosen leaves each seed's walls alone.
  for at, (plain, items) in drawn {
    floor = Floor { ..plain, through_doorways: doorway_setting(edit rng) }
    put = maybe_with_arches(edit rng, floor, items)
    edits.extend([:set_floor(floor), :draw(at, Redrawing { put })])
  }

  edits
}

const middle_line = grid_size / 2

// The lines of the grid that matter to a wall which comes from one edge, and crosses the middle.
data Approach { near_edge: Int, past_middle: Int, far_edge: Int }

const approaches: List<Approach> = [
  Approach { near_edge: 0, past_middle: middle_line + 1, far_edge: grid_size },
  Approach { near_edge: grid_size, past_middle: middle_line - 1, far_edge: 0 },
]

// Returns the edits that draw a tiny box, in which two walls run just past each other. Their
// doorways often cross, and a third wall may part the room around that corner.
pub fn crossing_doorways(edit rng: Rng) -> List<Edit> {
  var floor = Floor {
    name: "crossing",
    height: 2000,
    room_recipe: none,
    wall_recipe: none,
    min_passage: 0,
    wall_thickness: 0,
    through_doorways: true,
    xs: lines_around_zero(edit rng),
    ys: lines_around_zero(edit rng),
  }

  empty = copy floor
  (x, y) = (one_of(edit rng, approaches), one_of(edit rng, approaches))
  inner = [
    Stroke { is_vertical: false, line: middle_line, from: x.near_edge, to: x.past_middle },
    Stroke { is_vertical: true, line: middle_line, from: y.near_edge, to: y.past_middle },
    Stroke { is_vertical: true, line: x.past_middle, from: y.past_middle, to: y.far_edge },
  ]

  strokes = inner.first_items(if rng.chance(0.3) { 2 } else { 3 })
    + grid_model.walls_of([:box(0, 0, grid_size, grid_size)])

  var items = List<Item>()
  for at, each in strokes {
    own: Int? = if at < 2 { rng.between(1, 9) } else { none }  // Only the two that cross are thick.
    wall = Wall { id: "wall {at}", stroke: each, recipe: none, thickness: own }
    add_if_it_fits(edit floor, edit items, :wall(wall))
  }

  for at in 0..rng.below(4) {
    item = opening(edit rng, floor, "opening {at}")
    add_if_it_fits(edit floor, edit items, item)
  }

  add_arches(edit floor, edit items)

  // These go north of the first wall, near its start. Two or more leave that space unmeasured.
  label_x = if x.near_edge == 0 { -12 } else { 12 }
  for at in 0..rng.below(4) {
    items.push(:label(Label { id: "{at}", at: (label_x, 9 + at), recipe: none }))
  }

  [:set_floor(empty), :draw(0, Redrawing { put: items })]
}

// The middle line is at 0. Those beside it are so near that they often lie within a wall on it.
fn lines_around_zero(edit rng: Rng) -> List<Int> {
  [-20, -10, -rng.between(1, 3), 0, rng.between(1, 3), 10, 20]
}

// It may take the id of an item of any type, and needn't fit.
fn any_item(edit rng: Rng, floor: Floor) -> Item {
  id = maybe_one_of(edit rng, model_edits.ids_on(floor) + ["new"]) else "new {rng.below(100)}"
  drawn = stroke(edit rng)
  match rng.below(3) {
    0 if drawn.from != drawn.to => {
      :wall(Wall {
        id,
        stroke: drawn,
        recipe: maybe_one_of(edit rng, wall_recipes + ["wet"]),
        thickness: own_thickness(edit rng, floor),
      })
    }
    1 if not floor.walls.is_empty() => opening(edit rng, floor, id)
    else => label(edit rng, floor, id)
  }
}

// Its openings go with it.
fn dragged(edit rng: Rng, wall: Wall) -> Item {
  was = wall.stroke
  now = match rng.below(3) {
    0 => Stroke { ..was, line: grid_line(edit rng) }
    1 => Stroke { ..was, to: (was.from + rng.between(1, grid_size)) % (grid_size + 1) }
    else => Stroke { ..was, from: was.to, to: was.from }
  }

  :wall(Wall { ..wall, stroke: now })
}

fn redrawing(edit rng: Rng, floor: Floor) -> Redrawing {
  ids = model_edits.ids_on(floor)
  remove = rng.sample(ids, min(ids.size, one_of(edit rng, [0, 0, 1, 2])))
  match rng.below(9) {
    0 => {
      empty = Floor { ..floor, walls: [], openings: [], labels: [] }
      items = drawing(edit rng, empty)
      Redrawing { clear: true, put: maybe_with_arches(edit rng, empty, items) }
    }
    1 => Redrawing { remove }
    2..=4 if not floor.walls.is_empty() => Redrawing {
      put: [dragged(edit rng, one_of(edit rng, floor.walls))],
    }
    5 if not floor.walls.is_empty() => {
      wall = one_of(edit rng, floor.walls)
      Redrawing { put: [:wall(Wall { ..wall, thickness: thickness(edit rng, floor) })] }
    }
    else => Redrawing { remove, put: [any_item(edit rng, floor)] }
  }
}

// Returns an edit that may have to be refused.
pub fn next(edit rng: Rng, building: Building) -> Edit {
  if building.floors.is_empty() or rng.chance(0.05) {
    added = empty_floor(edit rng, "added {building.revision}")
    return :set_floor(Floor { ..added, through_doorways: doorway_setting(edit rng) })
  }

  at = rng.below(building.floors.size)
  floor = building.floors[at]
  match rng.below(12) {
    0 => :remove_floor(at)
    1 | 2 => {
      Floor { height, room_recipe, wall_recipe, min_passage, wall_thickness, .. } =
        empty_floor(edit rng, floor.name)

      suited: Int? = if wall_thickness is none { none } else { thickness(edit rng, floor) }
      :set_floor(Floor {
        ..floor,
        height,
        room_recipe,
        wall_recipe,
        min_passage,
        wall_thickness: suited,
        through_doorways: doorway_setting(edit rng),
      })
    }
    3 | 4 => {
      var other = catalog(edit rng)
      if rng.chance(0.3) { _ = other.recipes.remove(rng.below(other.recipes.size)) }
      :set_recipes(other)
    }
    else => :draw(at, redrawing(edit rng, floor))
  }
}

// ## What gets tried

type Fault =
  | label_on_wall
  | rooms_open_to_each_other
  | label_outside
  | loose_end_outside
  | gap
  | sliver

fn faults_in(floor: Floor, spaces: [Space]) -> List<Fault> {
  (outside, rooms) = (spaces[0], spaces[1..])
  Fault.all.filter(fault => match fault {
    :label_on_wall => floor.labels.any(each => not floor.walls_at(each.at).is_empty())
    :rooms_open_to_each_other => rooms.any(room => room.labels.size >= 2)
    :label_outside => not outside.labels.is_empty()
    :loose_end_outside => not outside.loose_ends.is_empty()
    :gap => rooms.any(room => not room.gaps().is_empty())
    :sliver => rooms.any(room => room.is_sliver())
  })
}

fn hard_cases_in(floor: Floor) -> List<(Text, Bool)> {
  spaces = floor.spaces()
  rooms = spaces[1..]
  with_gaps = rooms.filter(room => not room.gaps().is_empty())
  is_split = floor.walls.any(wall => floor.openings.any(door => {
    pieces = floor.pieces_of(wall)
    door.sill == 0
      and pieces.count(piece => piece.any(edge => floor.width_in(wall, edge, door) > 0)) > 1
  }))

  faults = faults_in(floor, spaces)
  [
    ("a window", floor.openings.any(each => each.sill > 0)),
    ("a door across a junction", is_split),
    (
      "a wall's own recipe",
      floor.walls.any(wall => floor.recipe_of_wall(wall) != floor.wall_recipe),
    ),
    (
      "a room's own recipe",
      rooms.any(room => room.is_measured() and floor.recipe_of_room(room) != floor.room_recipe),
    ),
    (
      "a complete floor with a loose end",
      faults.is_empty() and rooms.any(room => not room.loose_ends.is_empty()),
    ),
    ("only a label on a wall", faults == [:label_on_wall]),
    ("only rooms that are open to each other", faults == [:rooms_open_to_each_other]),
    ("only a label outside", faults == [:label_outside]),
    ("only a loose end outside", faults == [:loose_end_outside]),
    ("only a gap", faults == [:gap]),
    ("a sliver", faults.has(:sliver)),
    ("a narrow space with a gap", with_gaps.any(room => room.is_narrow and room.labels.is_empty())),
    ("a gap and one label", with_gaps.any(room => room.labels.size == 1)),
    ("a gap and several labels", with_gaps.any(room => room.labels.size >= 2)),
    ("a gap and another loose end", with_gaps.any(room => room.gaps() != room.loose_ends)),
  ]
}

fn hard_bodies_in(floor: Floor) -> List<(Text, Bool)> {
  bodies = floor.bodies()
  spaces = floor.spaces()
  sides = spaces.filter(space => space.is_measured()).flat_map(room => copy room.clear.sides)
  thin = floor.walls.filter(wall => floor.thickness_of(wall) == 0).map(wall => copy wall.id)
  runs_on = sides.any(side => bodies.any(body => {
    body.wall == side.wall and not side.is_end and side.stretch.length() > body.line.length()
  }))

  [
    ("only walls with no thickness", thin.size == bodies.size and not sides.is_empty()),
    (
      "walls with and without one",
      thin.size < bodies.size and sides.any(side => thin.has(side.wall)),
    ),
    ("an exposed end", sides.any(side => side.is_end)),
    ("a face that's longer than its wall", runs_on),
    ("a thick wall's gap", spaces.any(space => space.gaps().any(end => not thin.has(end.wall)))),
    (
      "bodies that touch, though their lines don't",
      bodies.any(a => bodies.any(b => a.whole.touches(b.whole) and not a.line.touches(b.line))),
    ),
    (
      "thick bodies that touch at one corner",
      bodies.any(
        a => bodies.any(
          b => a.whole.high == b.whole.low and not thin.has(a.wall) and not thin.has(b.wall)
        )
      ),
    ),
  ]
}

fn has_doorway(floor: Floor, side: Side) -> Bool {
  floor.thresholds(side).any(patch => patch.area() > 0)
}

fn hard_doorways_in(floor: Floor) -> List<(Text, Bool)> {
  spaces = floor.spaces()
  (rooms, unclosed) =
    (spaces.filter(each => each.is_measured()), spaces.filter(each => not each.is_measured()))
  gaining = rooms.flat_map(room => room.clear.sides.filter(side => has_doorway(floor, side)))
  doorways = floor.openings.filter(each => each.sill == 0)
  is_on_both_sides = rooms.any(room => doorways.any(door => {
    sides = room.clear.sides.filter(side => gaining.has(side) and floor.width_on(side, door) > 0)
    sides.any(side => side.facing != sides[0].facing)
  }))

  [
    ("a doorway with one room on both sides", is_on_both_sides),
    (
      "a doorway that a room gains only part of",
      gaining.any(side => doorways.any(door => 0 < floor.width_on(side, door) < door.width)),
    ),
    (
      "a doorway into an unclosed space",
      unclosed.any(space => space.clear.sides.any(side => has_doorway(floor, side))),
    ),
  ]
}

fn gives_way(floor: Floor, room: Space, to: [Space]) -> Bool {
  room.clear.sides.any(side => {
    floor.doorway_area(to, side) < floor.thresholds(side).sum(patch => patch.area())
  })
}

test "the crossing doorways are often of two rooms, and often of one" {
  var of_one_room = List<Bool>()
  for seed in 0..100 {
    var rng = random.new(seed), building = Building {}
    for change in crossing_doorways(edit rng) { building = model_edits.after(building, change) }
    floor = building.floors[0]
    rooms = floor.spaces().filter(space => space.is_measured())
    crossed = rooms.first_where(room => gives_way(floor, room, rooms)) else continue
    of_one_room.push(gives_way(floor, crossed, [crossed]))
  }

  expect of_one_room.count(each => each) >= 10 and of_one_room.count(each => not each) >= 10
}

// The rarest, thick bodies that touch at one corner, is in only about two buildings of a hundred.
// So a change to how walls are drawn may fail this by chance. Compare the counts over more seeds.
test "the random buildings have each of the hard cases" {
  var times = Map<Text, Int>()
  for seed in 0..100 {
    var rng = random.new(seed), building = Building {}
    for change in new_building(edit rng) { building = model_edits.after(building, change) }
    for (name, is_there) in building.floors.flat_map(
      floor => hard_cases_in(floor) + hard_bodies_in(floor) + hard_doorways_in(floor)
    ) {
      times.get_or_insert(name, 0) += Int(is_there)
    }
  }

  expect times.keys().filter(name => times[name] < 3) == []
}
