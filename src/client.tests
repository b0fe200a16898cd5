// A client for scenes, which run the real main on a simulated network and clock.
import json
import server/scenarios { write_bytes }

// Sends text on the named connection, which stays open, and returns the lines that come back.
pub fn send(connection: Str, text: Str) -> List<Text> {
  write_bytes(connection, text, 1s).bytes().utf8_lossy().lines().map(line => copy line)
}

// Returns a request's line, given its members other than the id and the op.
pub fn request(id: Int, op: Str, members: Str) -> Text {
  "\{\"id\":{id},\"op\":\"{op}\",{members}}\n"
}

// Sends a request with the id 1, and returns its answer.
pub fn ask(op: Str, members: Str) -> Text { send("tool", request(1, op, members)).join("\n") }

pub fn edited(revision: Int) -> Text { "\{\"id\":1,\"type\":\"done\",\"revision\":{revision}}" }

pub fn refused(code: Str, message: Str, items: [Str] = []) -> Text {
  listed: Text = if items.is_empty() {
    ""
  } else {
    ",\"items\":{json.encode(items.map(id => copy id))}"
  }

  "\{\"id\":1,\"type\":\"error\",\"code\":\"{code}\",\"message\":{json.quote(message)}{listed}}"
}

// Returns one member of a line, as JSON.
pub fn member(line: Str, name: Str) -> Text {
  doc = json.parse(line) catch _ { panic("the server sent something other than JSON") }
  doc.at(name).json()
}

// ## Drawing on the ground floor of a house

pub const ground = `"plan":"house","floor":"ground"`

pub fn add_ground_floor() {
  expect ask("set_floor", ground + `,"height":2500`).contains("done")
}

pub fn wall(id: Str, x1: Int, y1: Int, x2: Int, y2: Int) -> Text {
  "\{\"type\":\"wall\",\"id\":\"{id}\",\"from\":[{x1},{y1}],\"to\":[{x2},{y2}]}"
}

pub fn thick(item: Str, thickness: Int) -> Text {
  "{item.trim_suffix("}")},\"thickness\":{thickness}}"
}

pub fn door(id: Str, wall_id: Str, offset: Int) -> Text {
  begun = json.object().text("type", "door").text("id", id).text("wall", wall_id)
  begun.put("offset", offset).put("width", 900).put("height", 2000).finish()
}

pub fn label(id: Str, x: Int, y: Int) -> Text {
  "\{\"type\":\"label\",\"id\":\"{id}\",\"at\":[{x},{y}]}"
}

pub const window =
  `{"type":"window","id":"view","wall":"north","offset":1500,"width":2000,"height":1000,"sill":900}`

// A room of 4 m by 3 m, and east of it one of 2 m by 3 m.
pub fn two_rooms() -> List<Text> {
  [
    wall("south", 0, 0, 6000, 0),
    wall("east", 6000, 0, 6000, 3000),
    wall("north", 6000, 3000, 0, 3000),
    wall("west", 0, 3000, 0, 0),
    wall("shared", 4000, 0, 4000, 3000),
  ]
}

// The walls of `size` by `size` rooms, each 1 m square.
pub fn grid(size: Int) -> List<Text> {
  List.filled_by(size + 1, i => wall("x{i}", 1000 * i, 0, 1000 * i, 1000 * size))
    + List.filled_by(size + 1, i => wall("y{i}", 0, 1000 * i, 1000 * size, 1000 * i))
}

pub fn putting(items: [Text]) -> Text { "{ground},\"put\":[{items.join(",")}]" }

pub fn put(items: [Text]) -> Text { ask("draw", putting(items)) }

pub fn remove(id: Str) -> Text { ask("draw", "{ground},\"remove\":[\"{id}\"]") }

pub fn point_at(x: Int, y: Int) -> Text { ask("room", "{ground},\"at\":[{x},{y}]") }

// ## Recipes

pub const catalog = `"plan":"house","materials":[{"id":"paint","unit":"L","pack":5},`
  + `{"id":"tile","unit":"m2","pack":1.44},{"id":"stud","unit":"piece","pack":10}],"recipes":[`
  + `{"id":"painted","uses":[{"material":"paint","amount":2,"per":12,"of":"finish_area"}]},`
  + `{"id":"tiled","uses":[{"material":"tile","amount":1.1,"of":"floor_area"}]},`
  + `{"id":"studs","uses":[{"material":"stud","amount":1,"per":0.6,"of":"framing_length"}]}]`

pub const default_recipes = `,"height":2500,"room_recipe":"painted","wall_recipe":"studs"`

pub fn with_recipe(item: Str, recipe: Str) -> Text {
  "{item.trim_suffix("}")},\"recipe\":\"{recipe}\"}"
}

// Returns a line's materials, each as its id, its quantity and its packs.
pub fn materials(line: Str) -> List<Text> {
  listed = json.decode<List<json.RawJson>>(member(line, "materials")) catch _ {
    panic("no materials")
  }

  listed.map(
    each => ["material", "quantity", "packs"]
      .map(name => member(each.json(), name))
      .join(" ")
      .replace("\"", "")
  )
}
