// The parts of the requests that scenes send. Most are about the ground floor of a house.
import json

pub const house = `"plan":"house"`

pub const ground = `"plan":"house","floor":"ground"`

pub const pointing = ground + `,"at":[1,1]`

// ## Items

pub fn wall(id: Str, x1: Int, y1: Int, x2: Int, y2: Int) -> Text {
  "\{\"type\":\"wall\",\"id\":\"{id}\",\"from\":[{x1},{y1}],\"to\":[{x2},{y2}]}"
}

pub fn thick(item: Str, thickness: Int) -> Text {
  "{item.trim_suffix("}")},\"thickness\":{thickness}}"
}

pub fn door(id: Str, wall_id: Str, offset: Int) -> Text {
  begun = json.object().text("type", "door").text("id", id).text("wall", wall_id)
  begun.put("offset", offset).put("width", 900).put("height", 2000).finish()
}

pub fn opening(
  id: Str,
  wall_id: Str,
  offset: Int,
  width: Int,
  height: Int,
  sill: Int? = none,
) -> Text {
  placed = json.object().text("id", id).text("wall", wall_id).put("offset", offset)
  sized = placed.put("width", width).put("height", height)
  above = sill else return sized.text("type", "door").finish()
  sized.text("type", "window").put("sill", above).finish()
}

pub fn tall_door(offset: Int) -> Text { door("d", "p", offset).replace(":2000", ":2100") }

pub fn label(id: Str, x: Int, y: Int) -> Text {
  "\{\"type\":\"label\",\"id\":\"{id}\",\"at\":[{x},{y}]}"
}

pub const window =
  `{"type":"window","id":"view","wall":"north","offset":1500,"width":2000,"height":1000,"sill":900}`

// A room of 4 m by 3 m, and east of it one of 2 m by 3 m.
pub fn two_rooms() -> List<Text> {
  [
    wall("south", 0, 0, 6000, 0),
    wall("east", 6000, 0, 6000, 3000),
    wall("north", 6000, 3000, 0, 3000),
    wall("west", 0, 3000, 0, 0),
    wall("shared", 4000, 0, 4000, 3000),
  ]
}

pub fn partition_to(y: Int) -> Text { wall("p", 2000, 0, 2000, y) }

pub fn partitions_at(west: Int, east: Int, thickness: Int = 0) -> List<Text> {
  [
    thick(wall("p", west, 0, west, 3000), thickness),
    thick(wall("q", east, 0, east, 3000), thickness),
  ]
}

pub fn corner_room() -> List<Text> {
  [thick(wall("a", 4000, 3000, 4000, 2000), 100), thick(wall("b", 4000, 2000, 6000, 2000), 100)]
}

// The walls of `size` by `size` rooms, each 1 m square.
pub fn grid(size: Int) -> List<Text> {
  List.filled_by(size + 1, i => wall("x{i}", 1000 * i, 0, 1000 * i, 1000 * size))
    + List.filled_by(size + 1, i => wall("y{i}", 0, 1000 * i, 1000 * size, 1000 * i))
}

pub fn putting(items: [Text]) -> Text { "{ground},\"put\":[{items.join(",")}]" }

// ## Recipes

pub const catalog = `"plan":"house","materials":[{"id":"paint","unit":"L","pack":5},`
  + `{"id":"tile","unit":"m2","pack":1.44},{"id":"stud","unit":"piece","pack":10}],"recipes":[`
  + `{"id":"painted","uses":[{"material":"paint","amount":2,"per":12,"of":"finish_area"}]},`
  + `{"id":"tiled","uses":[{"material":"tile","amount":1.1,"of":"floor_area"}]},`
  + `{"id":"studs","uses":[{"material":"stud","amount":1,"per":0.6,"of":"framing_length"}]}]`

pub const tile_and_carpet = house
  + `,"materials":[{"id":"tile","unit":"m2","pack":1.44},{"id":"carpet","unit":"m2","pack":1}],`
  + `"recipes":[{"id":"tiled","uses":[{"material":"tile","amount":1,"of":"floor_area"}]},`
  + `{"id":"carpeted","uses":[{"material":"carpet","amount":1,"of":"floor_area"}]}]`

pub const tiled_and_bare = house
  + `,"materials":[{"id":"tile","unit":"m2","pack":1}],"recipes":[{"id":"bare","uses":[]},`
  + `{"id":"tiled","uses":[{"material":"tile","amount":1,"of":"floor_area"}]}]`

pub const default_recipes = `,"height":2500,"room_recipe":"painted","wall_recipe":"studs"`

pub fn with_recipe(item: Str, recipe: Str) -> Text {
  "{item.trim_suffix("}")},\"recipe\":\"{recipe}\"}"
}
