// The parts of the requests that scenes send. Most are about the ground floor of a house.
import json

// Any member can be added to one, as in `settings().put("min_passage", 0)`, but none can be
// replaced.
pub type Body = json.Writer

pub fn plan(name: Str) -> Body { json.object().text("plan", name) }

pub fn house() -> Body { plan("house") }

pub fn on_floor(name: Str, plan_name: Str = "house") -> Body { plan(plan_name).text("floor", name) }

pub fn ground() -> Body { on_floor("ground") }

pub fn settings(take place: Body = ground(), height: Int = 2500) -> Body {
  place.put("height", height)
}

pub fn tiled() -> Body { settings().text("room_recipe", "tiled") }

pub fn painted_on_studs(take place: Body = ground()) -> Body {
  settings(place).text("room_recipe", "painted").text("wall_recipe", "studs")
}

pub fn putting(items: [Item], take place: Body = ground()) -> Body {
  with_list(place, "put", items)
}

pub fn removing(id: Str) -> Body { ground().texts("remove", [id]) }

pub fn pointing(x: Int = 1, y: Int = 1, take place: Body = ground()) -> Body {
  place.put("at", (x, y))
}

pub fn tracing(handle: Str) -> Body { json.object().text("handle", handle) }

pub fn canceling(id: Int) -> Body { json.object().put("request", id) }

fn with_list(take body: Body, name: Str, objects: [json.Writer]) -> Body {
  body.raw_list(name, objects.map(each => each.finish()))
}

// ## Items

pub type Item = json.Writer

fn item(type_name: Str, id: Str) -> Item { json.object().text("type", type_name).text("id", id) }

pub fn wall(id: Str, x1: Int, y1: Int, x2: Int, y2: Int) -> Item {
  item("wall", id).put("from", (x1, y1)).put("to", (x2, y2))
}

// It's a window if it's given a sill, and otherwise a door.
pub fn opening(
  id: Str,
  wall_id: Str,
  offset: Int,
  width: Int = 900,
  height: Int = 2100,
  sill: Int? = none,
) -> Item {
  begun = if sill is some(above) { item("window", id).put("sill", above) } else { item("door", id) }
  begun.text("wall", wall_id).put("offset", offset).put("width", width).put("height", height)
}

pub fn label(id: Str, x: Int, y: Int) -> Item { item("label", id).put("at", (x, y)) }

pub fn thick(take drawn: Item, thickness: Int) -> Item { drawn.put("thickness", thickness) }

pub fn with_recipe(take drawn: Item, recipe: Str) -> Item { drawn.text("recipe", recipe) }

// ## Drawings

// The outer walls of 6 m by 3 m. The southern one comes first.
pub fn box() -> List<Item> {
  [
    wall("south", 0, 0, 6000, 0),
    wall("east", 6000, 0, 6000, 3000),
    wall("north", 6000, 3000, 0, 3000),
    wall("west", 0, 3000, 0, 0),
  ]
}

pub fn shared_wall() -> Item { wall("shared", 4000, 0, 4000, 3000) }

// A room of 4 m by 3 m, and east of it one of 2 m by 3 m.
pub fn two_rooms() -> List<Item> { box() + [shared_wall()] }

// It lies across the end of the shared wall.
pub fn north_window() -> Item {
  opening("view", "north", 1500, width: 2000, height: 1000, sill: 900)
}

pub fn partition_to(y: Int) -> Item { wall("p", 2000, 0, 2000, y) }

pub fn partitions_at(west: Int, east: Int, thickness: Int = 0) -> List<Item> {
  [
    thick(wall("p", west, 0, west, 3000), thickness),
    thick(wall("q", east, 0, east, 3000), thickness),
  ]
}

pub fn corner_room() -> List<Item> {
  [thick(wall("a", 4000, 3000, 4000, 2000), 100), thick(wall("b", 4000, 2000, 6000, 2000), 100)]
}

// The walls of `size` by `size` rooms, each 1 m square.
pub fn grid(size: Int) -> List<Item> {
  List.filled_by(size + 1, i => wall("x{i}", 1000 * i, 0, 1000 * i, 1000 * size))
    + List.filled_by(size + 1, i => wall("y{i}", 0, 1000 * i, 1000 * size, 1000 * i))
}

// ## Recipes

// Their numbers are given as text, so that they're sent just as they're written.
pub fn material(id: Str, unit: Str, pack: Str) -> json.Writer {
  json.object().text("id", id).text("unit", unit).raw("pack", pack)
}

pub fn recipe(id: Str, material_id: Str, amount: Str, of: Str, per: Str? = none) -> json.Writer {
  use = json.object().text("material", material_id).raw("amount", amount).text("of", of)
  rated = if per is some(given) { use.raw("per", given) } else { use }
  with_list(json.object().text("id", id), "uses", [rated])
}

pub fn catalog_of(
  materials: [json.Writer],
  recipes: [json.Writer],
  take place: Body = house(),
) -> Body {
  with_list(with_list(place, "materials", materials), "recipes", recipes)
}

pub fn catalog(tile_amount: Str = "1", tile_pack: Str = "1.44", has_painted: Bool = true) -> Body {
  materials = [
    material("paint", "L", "5"),
    material("tile", "m2", tile_pack),
    material("carpet", "m2", "1"),
    material("stud", "piece", "10"),
  ]

  var recipes: List<json.Writer> = [
    recipe("tiled", "tile", tile_amount, "floor_area"),
    recipe("carpeted", "carpet", "1", "floor_area"),
    recipe("studs", "stud", "1", "framing_length", per: "0.6"),
    json.object().text("id", "bare").raw_list("uses", []),
  ]

  if has_painted {
    recipes.push(recipe("painted", "paint", "2", "finish_area", per: "12"))
  }

  catalog_of(materials, recipes)
}
