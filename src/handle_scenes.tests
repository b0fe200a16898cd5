// What a handle leads to, and for how long.
import server/scenarios
import ./client { ask, edited, materials, members, of_type, refused, request, send }
import ./requests {
  ground, house, label, north_window, on_floor, opening, painted_on_studs, pointing, settings,
  tracing, two_rooms, with_recipe,
}
import ./scenes {
  area_at, building_total, point_at, put, set_floor, totals, trace_handle, trace_of, with_recipes,
  with_two_rooms,
}

with scenarios

// ## Traces

test "a room's handle leads to its walls as they were, even once they're gone" {
  with_recipes(() => {
    expect put([opening("between", "shared", 100, height: 2000), north_window()]) == edited(5)
    room = point_at(5000, 1)
    expect ask("remove_floor", ground()) == edited(6)

    lines = trace_of(room)
    expect lines.size == 7 and members(lines[6], "type revision") == "done 5"
    names = "wall facing from to openings finish_area baseboard"
    expect of_type(lines, "side").map(line => members(line, names)) == [
      "south north [4000,0] [6000,0] [] 5.000000 2.000",
      "east west [6000,0] [6000,3000] [] 7.500000 3.000",
      "north south [6000,3000] [4000,3000] [view] 4.500000 2.000",
      "shared east [4000,3000] [4000,0] [between] 5.700000 2.100",
    ]
  })
}

test "a material leads to just the rooms and walls that use it" {
  with_recipes(() => {
    expect put([with_recipe(label("bath", 5000, 1), "tiled")]) == edited(5)
    expect ask("set_floor", painted_on_studs(on_floor("empty"))) == edited(6)
    lines = totals()
    total = lines[each(3, 5)]  // the ground floor's, and the building's

    tile = trace_of(total, "tile")
    expect of_type(tile, "room") == [lines[2]]
      and of_type(tile, "side").size == 4
      and tile.size == 7

    studs = trace_of(total, "stud")
    expect studs[1..6].map(line => members(line, "wall"))
      == ["south", "north", "west", "shared", "east"]
    expect materials(studs[4]) == ["stud 5.000000 1"] and studs.size == 7

    expect trace_of(lines[4]).size == 2
    expect trace_of(total, "gold") == [refused("not_found", "there is no material gold")]
  })
}

test "a handle that leads nowhere is refused" {
  with_recipes(() => {
    building = members(building_total(), "handle")
    nowhere = building + each("/1/3", "/2/1", "/2")
    expect members(trace_handle(tracing(nowhere))[0], "code") == "not_found"
    (series, _) = building.cut_last('/')
    expect members(trace_handle(tracing("{series}/x"))[0], "code") == "bad_request"
  })
}

// ## Expiry

const expired = "that revision is no longer kept, so ask for new totals"

test "a handle never leads into a later plan of the same name" {
  with_two_rooms(() => {
    room = point_at(1, 1)
    expect ask("remove_plan", house()) == `{"id":1,"type":"done"}`
    set_floor(settings())
    expect put(two_rooms()) == edited(2)
    expect area_at(1, 1) == "12.000000"
    expect trace_of(room) == [refused("expired", expired)]
  })
}

test "a handle lasts through 31 more revisions that are asked the same question" {
  with_two_rooms(() => {
    total = totals()[4]
    edit_and_point = request(1, "draw", ground()) + request(1, "room", pointing())
    room = send("tool", edit_and_point.repeat(32))[1]
    expect members(trace_of(room)[0], "type revision") == "start 3"

    _ = send("tool", edit_and_point)
    expect trace_of(room) == [refused("expired", expired)]
    expect members(trace_of(total)[0], "type revision") == "start 2"
  })
}

test "a total's handle lasts through 31 more revisions' totals, however often they're asked for" {
  with_two_rooms(() => {
    room = point_at(1, 1)
    expect ask("draw", ground()) == edited(3)
    later = totals()[4]
    edit_and_total = request(1, "draw", ground()) + request(1, "totals", house()).repeat(2)
    _ = send("tool", edit_and_total.repeat(31))
    expect members(trace_of(later)[0], "type revision") == "start 3"

    _ = send("tool", edit_and_total)
    expect trace_of(later) == [refused("expired", expired)]
    expect members(trace_of(room)[0], "type revision") == "start 2"
  })
}
