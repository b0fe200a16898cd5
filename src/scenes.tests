// What scenes share: starting the server with a house in it, editing that, and asking about it.
import server/scenarios
import ./client { ask, edited, member, members, of_type, request, send }
import ./main
import ./requests {
  Body, Item, box, catalog, house, painted_on_studs, pointing, putting, removing, settings, tiled,
  tracing, two_rooms,
}

// ## Starting a scene

pub fn with_server(scenario: fn()) {
  scenarios.run(main.main, settings: ["--listen", "127.0.0.1:8090"], scenario)
}

pub fn with_two_rooms(scenario: fn()) {
  with_server(() => {
    set_floor(settings())
    expect put(two_rooms()) == edited(2)
    scenario()
  })
}

pub fn with_recipes(scenario: fn()) {
  with_two_rooms(() => {
    expect ask("set_recipes", catalog(tile_amount: "1.1")) == edited(3)
    expect ask("set_floor", painted_on_studs()) == edited(4)
    scenario()
  })
}

// A tiled box of 6 m by 3 m.
pub fn with_box(scenario: fn()) {
  with_server(() => {
    expect ask("set_recipes", catalog()) == edited(1)
    set_floor(tiled())
    draw(box())
    scenario()
  })
}

// The tiled box, with walls of 300 mm.
pub fn with_thick_box(scenario: fn()) {
  with_box(() => {
    set_floor(tiled().put("wall_thickness", 300))
    scenario()
  })
}

// ## Editing

pub fn set_floor(take body: Body) { expect members(ask("set_floor", body), "type") == "done" }

pub fn put(items: [Item]) -> Text { ask("draw", putting(items)) }

pub fn draw(items: [Item]) { expect members(put(items), "type") == "done" }

pub fn remove(id: Str) -> Text { ask("draw", removing(id)) }

// ## Asking

pub fn point_at(x: Int, y: Int) -> Text { ask("room", pointing(x, y)) }

pub fn area_at(x: Int, y: Int) -> Text { member(point_at(x, y), "floor_area") }

pub fn totals() -> List<Text> { send("tool", request(1, "totals", house())) }

pub fn building_total() -> Text { of_type(totals(), "done")[0] }

pub fn measured_rooms(names: Str) -> List<Text> {
  of_type(totals(), "room").map(line => members(line, names))
}

pub const measures = "floor_area finish_area baseboard framing_length framing_area"
pub const figures = "corner floor_area finish_area baseboard"

pub const two_clear_rooms: List<Text> = [
  "[150,150] 4.860000 20.610000 8.100",
  "[2050,150] 10.260000 30.610000 12.100",
]

pub fn unclosed(names: Str = "reason wall at") -> List<Text> {
  of_type(totals(), "unclosed").map(line => members(line, names)).sorted()
}

// Each floor's, and then the building's.
pub fn without_recipe() -> List<Text> {
  lines = totals()
  (of_type(lines, "floor") + of_type(lines, "done")).map(
    line => members(line, "complete rooms_without_recipe walls_without_recipe")
  )
}

pub fn trace_handle(take body: Body) -> List<Text> { send("auditor", request(1, "trace", body)) }

pub fn trace_of(line: Str, material_id: Str? = none) -> List<Text> {
  body = tracing(members(line, "handle"))
  trace_handle(if material_id is some(id) { body.text("material", id) } else { body })
}

pub fn traced(total: Str, type_name: Str, names: Str) -> List<Text> {
  of_type(trace_of(total), type_name).map(line => members(line, names))
}
