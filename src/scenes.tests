// What scenes share: starting the server with a house in it, editing that, and asking about it.
import server/scenarios
import ./client { ask, edited, member, members, of_type, request, send }
import ./main
import ./requests { Item, box, catalog, default_recipes, ground, house, putting, two_rooms }

// ## Starting a scene

pub fn with_server(scenario: fn()) {
  scenarios.run(main.main, settings: ["--listen", "127.0.0.1:8090"], scenario)
}

pub fn with_two_rooms(scenario: fn()) {
  with_server(() => {
    add_ground_floor()
    expect put(two_rooms()) == edited(2)
    scenario()
  })
}

pub fn with_recipes(scenario: fn()) {
  with_two_rooms(() => {
    expect ask("set_recipes", catalog) == edited(3)
    expect ask("set_floor", ground + default_recipes) == edited(4)
    scenario()
  })
}

// A tiled box of 6 m by 3 m.
pub fn with_box(scenario: fn()) {
  with_server(() => {
    expect ask("set_recipes", catalog.replace("1.1", "1")) == edited(1)
    set_tiled_floor()
    draw(box())
    scenario()
  })
}

// The tiled box, with walls of 300 mm.
pub fn with_thick_box(scenario: fn()) {
  with_box(() => {
    set_tiled_floor(`,"wall_thickness":300`)
    scenario()
  })
}

// ## Editing

pub fn add_ground_floor() {
  expect ask("set_floor", ground + `,"height":2500`).contains("done")
}

pub fn set_tiled_floor(more: Str = "") {
  answer = ask("set_floor", ground + `,"height":2500,"room_recipe":"tiled"` + more)
  expect members(answer, "type") == "done"
}

pub fn put(items: [Item]) -> Text { ask("draw", putting(items)) }

pub fn draw(items: [Item]) { expect members(put(items), "type") == "done" }

pub fn remove(id: Str) -> Text { ask("draw", "{ground},\"remove\":[\"{id}\"]") }

// ## Asking

pub fn point_at(x: Int, y: Int) -> Text { ask("room", "{ground},\"at\":[{x},{y}]") }

pub fn area_at(x: Int, y: Int) -> Text { member(point_at(x, y), "floor_area") }

pub fn totals() -> List<Text> { send("tool", request(1, "totals", house)) }

pub fn building_total() -> Text { of_type(totals(), "done")[0] }

pub fn measured_rooms(names: Str) -> List<Text> {
  of_type(totals(), "room").map(line => members(line, names))
}

pub const figures = "corner floor_area finish_area baseboard"

pub const two_clear_rooms: List<Text> = [
  "[150,150] 4.860000 20.610000 8.100",
  "[2050,150] 10.260000 30.610000 12.100",
]

pub fn unclosed(names: Str = "reason wall at") -> List<Text> {
  of_type(totals(), "unclosed").map(line => members(line, names)).sorted()
}

// Each floor's, and then the building's.
pub fn without_recipe() -> List<Text> {
  lines = totals()
  (of_type(lines, "floor") + of_type(lines, "done")).map(
    line => members(line, "complete rooms_without_recipe walls_without_recipe")
  )
}

pub fn trace_of(line: Str, more: Str = "") -> List<Text> {
  send("auditor", request(1, "trace", "\"handle\":{member(line, "handle")}{more}"))
}

pub fn traced(total: Str, type_name: Str, names: Str) -> List<Text> {
  of_type(trace_of(total), type_name).map(line => members(line, names))
}
