// Writes the lines that the server sends. An answer's last line has the type "done" or "error".
import big { Nat }
import json
import sorted
import ./geometry { Point }
import ./handles { Handle }
import ./layout { LooseEnd, Space }
import ./measures { Basis, Measures, Takeoff }
import ./plan { Plan }
import ./recipes { Quantity }
import ./refusal { Refusal }
import ./survey { Survey }

const max_hints = 8  // A line lists at most this many of a space's labels or loose ends.

pub fn begin(id: Int, type_name: Str) -> json.Writer {
  json.object().put("id", id).text("type", type_name)
}

pub fn on_floor(id: Int, type_name: Str, plan: Plan, floor: Size) -> json.Writer {
  begin(id, type_name).put("floor", plan.floors[floor].name)
}

pub fn line(take writer: json.Writer) -> Text { writer.finish() + "\n" }

pub fn done(id: Int) -> Text { line(begin(id, "done")) }

pub fn edited(id: Int, revision: Int) -> Text { line(begin(id, "done").put("revision", revision)) }

pub fn refused(id: Int, refusal: Refusal) -> Text {
  line(with_refusal(begin(id, "error"), refusal))
}

// The last line of a connection that the server closes, which answers no request.
pub fn goodbye(refusal: Refusal) -> Text {
  line(with_refusal(json.object().text("type", "error"), refusal))
}

fn with_refusal(take writer: json.Writer, refusal: Refusal) -> json.Writer {
  told = writer.text("code", refusal.code.name).text("message", refusal.message)
  if refusal.items.is_empty() { told } else { told.put("items", refusal.items) }
}

// ## Rooms

pub fn with_room(take writer: json.Writer, plan: Plan, floor: Size, room: Size) -> json.Writer {
  survey = plan.floors[floor].survey
  measured = survey.rooms[room] else panic("only a closed room is measured")
  corner = survey.layout.rooms[room].corner
  var out = writer.put("room", room + 1).put("label", measured.label).put("corner", corner)
  out = with_finishes(out.put("recipe", measured.recipe), measured.measures)
  out = with_materials(out, plan.catalog.quantities(Takeoff.of(measured.recipe, measured.measures)))
  with_loose_ends(out, survey, survey.findings.loose_ends_in(:room(room)), corner)
    .put("handle", Handle.to(plan, :room(floor, room)))
}

// Says why the space around a point isn't measured, and where the way through is likely to be.
pub fn with_unclosed(
  take writer: json.Writer,
  survey: Survey,
  space: Space,
  at: Point,
) -> json.Writer {
  found = survey.findings
  reason = found.why_unclosed(space, survey.layout) else panic("a closed room is measured")
  var out = writer.text("reason", reason.name)
  if space is :room(_) {
    out = out.put(
      "labels",
      found.labels_in(space).first_items(max_hints).map(label => copy label.id),
    )
  }

  ends = if reason is :gap { found.gaps_in(space) } else { found.loose_ends_in(space) }
  with_loose_ends(out, survey, ends, at)
}

data NamedEnd is json.Json { wall: Text, at: Point }

// Lists the nearest few, nearest first.
fn with_loose_ends(
  take writer: json.Writer,
  survey: Survey,
  ends: [LooseEnd],
  near: Point,
) -> json.Writer {
  nearest = sorted.smallest(ends, max_hints, (a, b) => {
    (a.at.distance_squared(near), a.at) < (b.at.distance_squared(near), b.at)
  })

  writer.put("loose_ends", nearest.map(end => NamedEnd {
    wall: survey.walls[end.wall].id,
    at: end.at,
  }))
}

// ## Quantities

pub fn with_finishes(take writer: json.Writer, measures: Measures) -> json.Writer {
  with_measures(writer, measures, [:floor_area, :finish_area, :baseboard])
}

pub fn with_measures(take writer: json.Writer, measures: Measures, bases: [Basis]) -> json.Writer {
  var out = writer
  for basis in bases {
    out = out.decimal(basis.name, measures.of(basis), basis.places)
  }

  out
}

pub fn with_materials(take writer: json.Writer, quantities: [Quantity]) -> json.Writer {
  writer.put("materials", quantities.map(quantity => {
    named = json.object().put("material", quantity.material).put("unit", quantity.unit)
    named
      .raw("quantity", with_point(quantity.millionths))
      .raw("packs", quantity.packs.decimal())
      .finish_raw()
  }))
}

fn with_point(millionths: Nat) -> Text {
  var digits = millionths.decimal().pad_start(recipes.places + 1, '0')
  digits.insert(digits.size - recipes.places, ".")
  digits
}
