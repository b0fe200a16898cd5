// A client for scenes, which run the real main on a simulated network and clock.
import json
import server/scenarios { write_bytes }

// Sends text on the named connection, which stays open, and returns the lines that come back.
pub fn send(connection: Str, text: Str) -> List<Text> {
  write_bytes(connection, text, 1s).bytes().utf8_lossy().lines().map(line => copy line)
}

// Returns a request's line, given its members other than the id and the op.
pub fn request(id: Int, op: Str, members: Str) -> Text {
  "\{\"id\":{id},\"op\":\"{op}\",{members}}\n"
}

// Sends a request with the id 1, and returns its answer.
pub fn ask(op: Str, members: Str) -> Text { send("tool", request(1, op, members)).join("\n") }

pub fn edited(revision: Int) -> Text { "\{\"id\":1,\"type\":\"done\",\"revision\":{revision}}" }

pub fn refused(code: Str, message: Str) -> Text {
  "\{\"id\":1,\"type\":\"error\",\"code\":\"{code}\",\"message\":{json.quote(message)}}"
}
