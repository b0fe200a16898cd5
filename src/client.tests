// A client for scenes, which run the real main on a simulated network and clock.
import json
import server/scenarios { write_bytes }

// Sends text on the named connection, which stays open, and returns the lines that come back.
pub fn send(connection: Str, text: Str) -> List<Text> {
  write_bytes(connection, text, 1s).bytes().utf8_lossy().lines().map(line => copy line)
}

// Returns a request's line, given its members other than the id and the op.
pub fn request(id: Int, op: Str, take body: json.Writer) -> Text {
  body.put("id", id).text("op", op).finish() + "\n"
}

// Sends a request with the id 1, and returns its answer.
pub fn ask(op: Str, take body: json.Writer) -> Text {
  send("tool", request(1, op, body)).join("\n")
}

pub fn edited(revision: Int) -> Text { "\{\"id\":1,\"type\":\"done\",\"revision\":{revision}}" }

pub fn refused(code: Str, message: Str, items: [Str] = []) -> Text {
  listed: Text = if items.is_empty() {
    ""
  } else {
    ",\"items\":{json.encode(items.map(id => copy id))}"
  }

  "\{\"id\":1,\"type\":\"error\",\"code\":\"{code}\",\"message\":{json.quote(message)}{listed}}"
}

// ## Reading lines

// Returns one member of a line, as JSON.
pub fn member(line: Str, name: Str) -> Text {
  doc = json.parse(line) catch _ { panic("the server sent something other than JSON") }
  doc.at(name).json()
}

// Returns the named members, with spaces between them and no quotes.
pub fn members(line: Str, names: Str) -> Text {
  names.words().map(name => member(line, name).replace("\"", "")).join(" ")
}

// Returns a line's materials, each as its id, its quantity and its packs.
pub fn materials(line: Str) -> List<Text> {
  listed = json.decode<List<json.RawJson>>(member(line, "materials")) catch _ {
    panic("no materials")
  }

  listed.map(
    each => ["material", "quantity", "packs"]
      .map(name => member(each.json(), name))
      .join(" ")
      .replace("\"", "")
  )
}

pub fn square_millimeters(line: Str, name: Str) -> Int {
  member(line, name).replace(".", "").to_int() else panic("an area has six decimal places")
}

pub fn of_type(lines: [Text], type_name: Str) -> List<Text> {
  lines.filter(line => members(line, "type") == type_name)
}

pub fn with_id(lines: [Text], id: Int) -> List<Text> {
  lines.filter(line => line.starts_with("\{\"id\":{id},"))
}
