// Edits of a building, as the model makes them and as they're sent to the server.
import json
import ./building_model { Building, Catalog, Floor, Label, Material, Opening, Recipe, Wall }
import ./client

pub type Item = wall(Wall) | opening(Opening) | label(Label)

// A floor is given by its position.
pub type Edit = add_floor(Floor) | draw(floor: Size, put: List<Item>) | set_recipes(Catalog)

// ## In the model

pub fn put(edit floor: Floor, item: Item) {
  match item {
    :wall(wall) => floor.walls.push(wall)
    :opening(opening) => floor.openings.push(opening)
    :label(label) => floor.labels.push(label)
  }
}

pub fn can_be_built(floor: Floor) -> Bool {
  edges = floor.walls.flat_map(wall => wall.stroke.edges())
  Set.of(edges).size == edges.size and floor.openings.all(opening => has_room_for(floor, opening))
}

fn has_room_for(floor: Floor, opening: Opening) -> Bool {
  wall = floor.walls.first_where(wall => wall.id == opening.wall) else return false
  opening.offset + opening.width <= floor.offset_of(wall, wall.stroke.to)
    and opening.sill + opening.height <= floor.height
    and floor.openings.all(other => other.id == opening.id or not collide(opening, other))
}

fn collide(a: Opening, b: Opening) -> Bool {
  a.wall == b.wall
    and max(a.offset, b.offset) < min(a.offset + a.width, b.offset + b.width)
    and max(a.sill, b.sill) < min(a.sill + a.height, b.sill + b.height)
}

pub fn after(building: Building, change: Edit) -> Building {
  var next = Building { ..building, revision: building.revision + 1 }
  match change {
    :add_floor(floor) => next.floors.push(floor)
    :draw(at, items) => for item in items { put(edit next.floors[at], item) }
    :set_recipes(catalog) => next.catalog = catalog
  }

  next
}

// ## As requests

fn item_json(floor: Floor, item: Item) -> Text {
  match item {
    :wall(wall) => json.object()
      .text("type", "wall")
      .text("id", wall.id)
      .put("from", floor.spot_on(wall, wall.stroke.from))
      .put("to", floor.spot_on(wall, wall.stroke.to))
      .put("recipe", wall.recipe)
      .finish()
    :opening(Opening { id, wall, offset, width, sill, height }) => {
      placed = json.object().text("id", id).text("wall", wall).put("offset", offset)
      sized = placed.put("width", width).put("height", height)

      // A window may reach the floor too.
      is_door = sill == 0 and width % 3 != 0
      if is_door {
        sized.text("type", "door").finish()
      } else {
        sized.text("type", "window").put("sill", sill).finish()
      }
    }
    :label(Label { id, at, recipe }) => {
      json.object()
        .text("type", "label")
        .text("id", id)
        .put("at", at)
        .put("recipe", recipe)
        .finish()
    }
  }
}

fn material_json(material: Material) -> Text {
  named = json.object().text("id", material.id).text("unit", material.unit)
  named.decimal("pack", material.pack, 6).finish()
}

fn recipe_json(recipe: Recipe) -> Text {
  uses = recipe.uses.map(use => {
    named = json.object().text("material", use.material).text("of", use.of)
    named.decimal("amount", use.amount, 6).decimal("per", use.per, 6).finish()
  })

  json.object().text("id", recipe.id).raw_list("uses", uses).finish()
}

// Sends a request about the house, and returns the lines of its answer.
pub fn ask(op: Str, take members: json.Writer) -> List<Text> {
  client.send("tool", members.put("id", 1).text("op", op).text("plan", "house").finish() + "\n")
}

pub fn about(floor: Floor) -> json.Writer { json.object().text("floor", floor.name) }

pub fn send(building: Building, change: Edit) -> List<Text> {
  match change {
    :add_floor(floor) => {
      recipes =
        about(floor).put("room_recipe", floor.room_recipe).put("wall_recipe", floor.wall_recipe)
      ask("set_floor", recipes.put("height", floor.height))
    }
    :set_recipes(Catalog { materials, recipes }) => {
      listed = json.object().raw_list("materials", materials.map(material_json))
      ask("set_recipes", listed.raw_list("recipes", recipes.map(recipe_json)))
    }
    :draw(at, items) => {
      floor = building.floors[at]
      ask("draw", about(floor).raw_list("put", items.map(item => item_json(floor, item))))
    }
  }
}
