// The parts of the requests that scenes send. Most are about the ground floor of a house.
import json

pub const house = `"plan":"house"`

pub const ground = `"plan":"house","floor":"ground"`

pub const pointing = ground + `,"at":[1,1]`

// ## Items

pub type Item = json.Writer

fn item(type_name: Str, id: Str) -> Item { json.object().text("type", type_name).text("id", id) }

pub fn wall(id: Str, x1: Int, y1: Int, x2: Int, y2: Int) -> Item {
  item("wall", id).put("from", (x1, y1)).put("to", (x2, y2))
}

// It's a window if it's given a sill, and otherwise a door.
pub fn opening(
  id: Str,
  wall_id: Str,
  offset: Int,
  width: Int = 900,
  height: Int = 2100,
  sill: Int? = none,
) -> Item {
  begun = if sill is some(above) { item("window", id).put("sill", above) } else { item("door", id) }
  begun.text("wall", wall_id).put("offset", offset).put("width", width).put("height", height)
}

pub fn label(id: Str, x: Int, y: Int) -> Item { item("label", id).put("at", (x, y)) }

pub fn thick(take drawn: Item, thickness: Int) -> Item { drawn.put("thickness", thickness) }

pub fn with_recipe(take drawn: Item, recipe: Str) -> Item { drawn.text("recipe", recipe) }

// ## Drawings

// The outer walls of 6 m by 3 m. The southern one comes first.
pub fn box() -> List<Item> {
  [
    wall("south", 0, 0, 6000, 0),
    wall("east", 6000, 0, 6000, 3000),
    wall("north", 6000, 3000, 0, 3000),
    wall("west", 0, 3000, 0, 0),
  ]
}

pub fn shared_wall() -> Item { wall("shared", 4000, 0, 4000, 3000) }

// A room of 4 m by 3 m, and east of it one of 2 m by 3 m.
pub fn two_rooms() -> List<Item> { box() + [shared_wall()] }

// It lies across the end of the shared wall.
pub fn north_window() -> Item {
  opening("view", "north", 1500, width: 2000, height: 1000, sill: 900)
}

pub fn partition_to(y: Int) -> Item { wall("p", 2000, 0, 2000, y) }

pub fn partitions_at(west: Int, east: Int, thickness: Int = 0) -> List<Item> {
  [
    thick(wall("p", west, 0, west, 3000), thickness),
    thick(wall("q", east, 0, east, 3000), thickness),
  ]
}

pub fn corner_room() -> List<Item> {
  [thick(wall("a", 4000, 3000, 4000, 2000), 100), thick(wall("b", 4000, 2000, 6000, 2000), 100)]
}

// The walls of `size` by `size` rooms, each 1 m square.
pub fn grid(size: Int) -> List<Item> {
  List.filled_by(size + 1, i => wall("x{i}", 1000 * i, 0, 1000 * i, 1000 * size))
    + List.filled_by(size + 1, i => wall("y{i}", 0, 1000 * i, 1000 * size, 1000 * i))
}

pub fn putting(items: [Item]) -> Text {
  "{ground},\"put\":[{items.map(each => each.finish()).join(",")}]"
}

// ## Recipes

pub const catalog = `"plan":"house","materials":[{"id":"paint","unit":"L","pack":5},`
  + `{"id":"tile","unit":"m2","pack":1.44},{"id":"stud","unit":"piece","pack":10}],"recipes":[`
  + `{"id":"painted","uses":[{"material":"paint","amount":2,"per":12,"of":"finish_area"}]},`
  + `{"id":"tiled","uses":[{"material":"tile","amount":1.1,"of":"floor_area"}]},`
  + `{"id":"studs","uses":[{"material":"stud","amount":1,"per":0.6,"of":"framing_length"}]}]`

pub const tile_and_carpet = house
  + `,"materials":[{"id":"tile","unit":"m2","pack":1.44},{"id":"carpet","unit":"m2","pack":1}],`
  + `"recipes":[{"id":"tiled","uses":[{"material":"tile","amount":1,"of":"floor_area"}]},`
  + `{"id":"carpeted","uses":[{"material":"carpet","amount":1,"of":"floor_area"}]}]`

pub const tiled_and_bare = house
  + `,"materials":[{"id":"tile","unit":"m2","pack":1}],"recipes":[{"id":"bare","uses":[]},`
  + `{"id":"tiled","uses":[{"material":"tile","amount":1,"of":"floor_area"}]}]`

pub const default_recipes = `,"height":2500,"room_recipe":"painted","wall_recipe":"studs"`
