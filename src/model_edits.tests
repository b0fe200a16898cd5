// Edits of a building, as the model makes them and as they're sent to the server.
import json
import ./body_model { Body }
import ./building_model {
  Building, Catalog, Floor, Label, Material, Opening, Recipe, Wall, room_measures, wall_measures,
}
import ./client

pub type Item = wall(Wall) | opening(Opening) | label(Label)

pub type Edit =
  | set_floor(Floor)  // It has the items of any floor that it replaces.
  | draw(floor: Size, Redrawing)
  | remove_floor(Size)
  | set_recipes(Catalog)

pub data Redrawing { clear: Bool = false, remove: List<Text> = [], put: List<Item> = [] }

// ## In the model

pub fn ids_on(floor: Floor) -> List<Text> {
  floor.walls.map(each => copy each.id)
    + floor.openings.map(each => copy each.id)
    + floor.labels.map(each => copy each.id)
}

fn remove(edit floor: Floor, id: Str) {
  floor.walls.retain(each => each.id != id)
  floor.openings.retain(each => each.id != id)
  floor.labels.retain(each => each.id != id)
}

fn Item.id(self) -> Str {
  match self {
    :wall(wall) => wall.id
    :opening(opening) => opening.id
    :label(label) => label.id
  }
}

pub fn put(edit floor: Floor, item: Item) {
  remove(edit floor, item.id())
  match item {
    :wall(wall) => floor.walls.push(wall)
    :opening(opening) => floor.openings.push(opening)
    :label(label) => floor.labels.push(label)
  }
}

pub fn can_be_built(floor: Floor) -> Bool {
  edges = floor.walls.flat_map(wall => wall.stroke.edges())
  bodies = floor.bodies()
  Set.of(edges).size == edges.size
    and not bodies.any(a => bodies.any(b => are_one_wall(a, b)))
    and floor.openings.all(opening => has_room_for(floor, opening))
}

fn are_one_wall(a: Body, b: Body) -> Bool {
  body_model.was_drawn_along(a.line, b.line) and a.whole.touches(b.whole) and a.wall != b.wall
}

fn has_room_for(floor: Floor, opening: Opening) -> Bool {
  wall = floor.walls.first_where(wall => wall.id == opening.wall) else return false
  opening.offset + opening.width <= floor.offset_of(wall, wall.stroke.to)
    and opening.sill + opening.height <= floor.height
    and floor.openings.all(other => other.id == opening.id or not collide(opening, other))
}

fn collide(a: Opening, b: Opening) -> Bool {
  a.wall == b.wall
    and max(a.offset, b.offset) < min(a.offset + a.width, b.offset + b.width)
    and max(a.sill, b.sill) < min(a.sill + a.height, b.sill + b.height)
}

fn can_apply(catalog: Catalog, recipe: Text?, measures: [Text]) -> Bool {
  recipe is none
    or catalog.recipes.any(each => each.id == recipe and each.uses.all(use => measures.has(use.of)))
}

fn has_its_recipes(floor: Floor, catalog: Catalog) -> Bool {
  can_apply(catalog, floor.room_recipe, room_measures)
    and can_apply(catalog, floor.wall_recipe, wall_measures)
    and floor.labels.all(label => can_apply(catalog, label.recipe, room_measures))
    and floor.walls.all(wall => can_apply(catalog, wall.recipe, wall_measures))
}

pub type Refused = bad_drawing | bad_recipe

pub fn after(building: Building, change: Edit) -> Building {
  var next = Building { ..building, revision: building.revision + 1 }
  match change {
    :set_floor(floor) => match next.floors.find_where(each => each.name == floor.name) {
      some(at) => next.floors[at] = floor
      none => next.floors.push(floor)
    }
    :draw(at, redrawing) => {
      edit floor = next.floors[at]
      if redrawing.clear {
        floor = Floor { ..floor, walls: [], openings: [], labels: [] }
      }

      for id in redrawing.remove { remove(edit floor, id) }
      for item in redrawing.put { put(edit floor, item) }
    }
    :remove_floor(at) => _ = next.floors.remove(at)
    :set_recipes(catalog) => next.catalog = catalog
  }

  if not next.floors.all(can_be_built) { fail Refused.bad_drawing }
  if not next.floors.all(floor => has_its_recipes(floor, next.catalog)) { fail Refused.bad_recipe }
  next
}

// ## As requests

fn with_any<T: json.Json>(take members: json.Writer, name: Str, value: T?) -> json.Writer {
  if value is some(given) { members.put(name, given) } else { members }
}

fn item_json(floor: Floor, item: Item) -> Text {
  match item {
    :wall(wall) => with_any(json.object(), "thickness", wall.thickness)
      .text("type", "wall")
      .text("id", wall.id)
      .put("from", floor.spot_on(wall, wall.stroke.from))
      .put("to", floor.spot_on(wall, wall.stroke.to))
      .put("recipe", wall.recipe)
      .finish()
    :opening(Opening { id, wall, offset, width, sill, height }) => {
      placed = json.object().text("id", id).text("wall", wall).put("offset", offset)
      sized = placed.put("width", width).put("height", height)

      // A window may reach the floor too.
      is_door = sill == 0 and width % 3 != 0
      if is_door {
        sized.text("type", "door").finish()
      } else {
        sized.text("type", "window").put("sill", sill).finish()
      }
    }
    :label(Label { id, at, recipe }) => {
      json.object()
        .text("type", "label")
        .text("id", id)
        .put("at", at)
        .put("recipe", recipe)
        .finish()
    }
  }
}

fn material_json(material: Material) -> Text {
  named = json.object().text("id", material.id).text("unit", material.unit)
  named.decimal("pack", material.pack, 6).finish()
}

fn recipe_json(recipe: Recipe) -> Text {
  uses = recipe.uses.map(use => {
    named = json.object().text("material", use.material).text("of", use.of)
    named.decimal("amount", use.amount, 6).decimal("per", use.per, 6).finish()
  })

  json.object().text("id", recipe.id).raw_list("uses", uses).finish()
}

// Sends a request about the house, and returns the lines of its answer.
pub fn ask(op: Str, take members: json.Writer) -> List<Text> {
  client.send("tool", client.request(1, op, members.text("plan", "house")))
}

pub fn about(floor: Floor) -> json.Writer { json.object().text("floor", floor.name) }

pub fn send(building: Building, change: Edit) -> List<Text> {
  match change {
    :set_floor(floor) => {
      recipes =
        about(floor).put("room_recipe", floor.room_recipe).put("wall_recipe", floor.wall_recipe)
      settings = with_any(recipes.put("height", floor.height), "min_passage", floor.min_passage)
      thick = with_any(settings, "wall_thickness", floor.wall_thickness)
      ask("set_floor", with_any(thick, "through_doorways", floor.through_doorways))
    }
    :set_recipes(Catalog { materials, recipes }) => {
      listed = json.object().raw_list("materials", materials.map(material_json))
      ask("set_recipes", listed.raw_list("recipes", recipes.map(recipe_json)))
    }
    :draw(at, redrawing) => {
      floor = building.floors[at]
      removal = about(floor).put("clear", redrawing.clear).put("remove", redrawing.remove)
      ask("draw", removal.raw_list("put", redrawing.put.map(item => item_json(floor, item))))
    }
    :remove_floor(at) => ask("remove_floor", about(building.floors[at]))
  }
}
