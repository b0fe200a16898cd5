// Reads requests. Each is one line of JSON, with an `id` that every line of its answer repeats.
import format
import json { Json }
import ./drawing { Edit, Settings }
import ./geometry { Point }
import ./handles { Handle }
import ./names { Name }
import ./recipes { Material, Recipe }
import ./refusal { Refusal }

pub type Request =
  | set_floor(SetFloor)
  | draw(Draw)
  | remove_floor(RemoveFloor)
  | remove_plan(RemovePlan)
  | set_recipes(SetRecipes)
  | room(RoomAt)
  | totals(TotalsOf)
  | trace(TraceOf)
  | cancel(Cancel)

pub Request is Json { tag = :member("op") }

// A question never has to wait before its answer can begin.
pub fn Request.is_question(self) -> Bool { self is :room(_) | :totals(_) | :trace(_) | :cancel(_) }

pub data SetFloor { plan: Name, floor: Name, settings: format.Flat<Settings> }
pub data Draw { plan: Name, floor: Name, change: format.Flat<Edit> }
pub data RemoveFloor { plan: Name, floor: Name }
pub data RemovePlan { plan: Name }
pub data SetRecipes { plan: Name, materials: List<Material>, recipes: List<Recipe> }
pub data RoomAt { plan: Name, floor: Name, at: Point }
pub data TotalsOf { plan: Name }
pub data TraceOf { handle: Handle, material: Name? }
pub data Cancel { request: Int }

data Envelope is Json { id: Int }
data Message is Json { id: Int, body: format.Flat<Request> }

pub type Parsed =
  | request(id: Int, request: Request)
  | refused(id: Int, refusal: Refusal)
  | foreign  // It isn't a JSON object with an id, so the client may be speaking another protocol.

pub fn parse(line: [u8]) -> Parsed {
  // Unknown names are refused, since a misspelled one would quietly change the quantities.
  message = json.decode_strict<Message>(line) catch problem {
    return refuse(line, Refusal(:bad_request, "{problem}"))
  }

  :request(message.id, message.body.value)
}

// Reads only the line's id, which takes little memory.
pub fn refuse(line: [u8], take refusal: Refusal) -> Parsed {
  envelope = json.decode<Envelope>(line) catch _ { return :foreign }
  :refused(envelope.id, refusal)
}
