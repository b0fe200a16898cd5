// Why a request wasn't carried out. A refused request changes nothing.
import ./names { Name }

pub type Code =
  | bad_request  // It's malformed, or a value is out of range.
  | bad_drawing  // It would leave a floor that couldn't be built.
  | bad_recipe   // It would leave a recipe that can't be applied.
  | not_found    // It names something that doesn't exist.
  | expired      // The handle's revision is no longer kept.
  | over_limit   // The plan, or the server, has no room for it.
  | canceled     // The client canceled it.
  | busy         // It may work if it's sent again.

// `items` has the ids of the drawn items that are at fault, for the drawing tool to highlight.
pub data Refusal { code: Code, message: Text, items: List<Name> }

pub fn Refusal.new(code: Code, take message: Text, take items: List<Name> = []) -> Refusal {
  Refusal { code, message, items }
}
