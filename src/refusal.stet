// Why a request wasn't carried out. A refused request changes nothing.

pub type Code =
  | bad_request  // It's malformed, or a value is out of range.
  | not_found    // It names something that doesn't exist.
  | over_limit   // The plan, or the server, has no room for it.

pub data Refusal { code: Code, message: Text }

pub fn Refusal.new(code: Code, take message: Text) -> Refusal { Refusal { code, message } }
