// Writes the lines that the server sends. An answer's last line has the type "done" or "error".
import json
import ./measures { Basis, Measures }
import ./refusal { Refusal }

pub fn begin(id: Int, type_name: Str) -> json.Writer {
  json.object().put("id", id).text("type", type_name)
}

pub fn line(take writer: json.Writer) -> Text { writer.finish() + "\n" }

pub fn done(id: Int) -> Text { line(begin(id, "done")) }

pub fn edited(id: Int, revision: Int) -> Text { line(begin(id, "done").put("revision", revision)) }

pub fn refused(id: Int, refusal: Refusal) -> Text {
  line(with_refusal(begin(id, "error"), refusal))
}

// The last line of a connection that the server closes, which answers no request.
pub fn goodbye(refusal: Refusal) -> Text {
  line(with_refusal(json.object().text("type", "error"), refusal))
}

fn with_refusal(take writer: json.Writer, refusal: Refusal) -> json.Writer {
  told = writer.text("code", refusal.code.name).text("message", refusal.message)
  if refusal.items.is_empty() { told } else { told.put("items", refusal.items) }
}

// ## Quantities

pub fn with_finishes(take writer: json.Writer, measures: Measures) -> json.Writer {
  with_measures(writer, measures, [:floor_area, :finish_area, :baseboard])
}

pub fn with_measures(take writer: json.Writer, measures: Measures, bases: [Basis]) -> json.Writer {
  var out = writer
  for basis in bases {
    out = out.decimal(basis.name, measures.of(basis), basis.places)
  }

  out
}
