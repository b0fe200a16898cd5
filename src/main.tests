// These tests run the real main on a simulated network and clock, so a wait takes no time and a
// race can be repeated. Each such test is a scene. Those here are about the connection itself, and
// each other subject has a file whose name ends in _scenes.
import json
import random { Rng }
import tasks
import server/scenarios { checkpoint, send_sigterm, wait, write_bytes, write_bytes_until }
import ./building_model { Building, Floor }
import ./client {
  ask, edited, materials, member, members, of_type, refused, request, send, square_millimeters,
  with_id,
}
import ./model_answers { Total, expect_same }
import ./model_edits { Edit }
import ./random_edits
import ./requests {
  Item, box, canceling, catalog, catalog_of, grid, ground, house, label, material, north_window,
  on_floor, opening, painted_on_studs, partition_to, partitions_at, plan, pointing, putting, recipe,
  removing, settings, thick, tiled, tracing, two_rooms, wall, with_recipe,
}
import ./scenes {
  area_at, building_total, draw, measured_rooms, measures, point_at, put, remove, set_floor, totals,
  trace_handle, trace_of, unclosed, with_box, with_recipes, with_server, with_thick_box,
  with_two_rooms, without_recipe,
}

with scenarios

// ## Connections

test "a bad request is refused by its id, and the connection goes on" {
  with_server(() => {
    expect ask("set_floor", settings(height: 0))
      == refused("bad_request", `"height": must be 1 to 50000`)
    expect ask("set_floor", settings().put("hieght", 1)).contains("bad_request")
    expect ask("demolish", ground()).contains("bad_request")
    expect ask("set_floor", settings()) == edited(1)
  })
}

test "a line that isn't a request closes the connection, and the lines after it aren't run" {
  with_server(() => {
    later = request(1, "set_floor", settings())
    reply = write_bytes("stranger", each("hello\n", "\{}\n", "[1]\n") + later, 1s)
    expect reply.bytes().starts_with(`{"type":"error","code":"bad_request"`)
    expect reply.is_closed()
    expect ask("remove_plan", house()) == refused("not_found", "there is no plan house")
  })
}

test "a shutdown doesn't wait for an idle client" {
  with_server(() => {
    expect ask("set_floor", settings()) == edited(1)
    since = checkpoint()
    send_sigterm()
    expect since.exit_codes() == [0]
    expect checkpoint().at - since.at < 1000
  })
}

test "a long line is answered in its turn, like a short one" {
  with_server(() => {
    long = " ".repeat(70_000) + request(1, "set_floor", settings())
    expect send("tool", long + request(1, "remove_floor", ground())) == [edited(1), edited(2)]
  })
}

// ## Labels and unclosed rooms

test "a gap of a millimeter to the outside leaves a room unmeasured, and shows where it is" {
  with_two_rooms(() => {
    expect put([wall("west", 0, 3000, 0, 1)]) == edited(3)
    expect point_at(10, 10)
      == `{"id":1,"type":"done","revision":3,"found":"unclosed","reason":"open_to_outside",`
        + `"loose_ends":[{"wall":"west","at":[0,1]},{"wall":"south","at":[0,0]}]}`
    expect area_at(5000, 10) == "6.000000"
  })
}

test "two labeled rooms with a gap between them are both unmeasured" {
  with_two_rooms(() => {
    expect put([label("hall", 5000, 10), label("den", 10, 10)]) == edited(3)
    expect member(point_at(3000, 2000), "label") == `"den"`

    expect put([wall("shared", 4000, 0, 4000, 2990)]) == edited(4)
    expect point_at(each(10, 5000), 10)
      == `{"id":1,"type":"done","revision":4,"found":"unclosed","reason":"open_to_another_room",`
        + `"labels":["den","hall"],"loose_ends":[{"wall":"shared","at":[4000,2990]}]}`
  })
}

// ## Recipes

test "a room takes its label's recipe, or else its floor's" {
  with_recipes(() => {
    expect put([label("den", 1, 1), with_recipe(label("bath", 5000, 1), "tiled")]) == edited(5)
    expect materials(point_at(1, 1)) == ["paint 5.833334 2"]
    expect materials(point_at(5000, 1)) == ["tile 6.600000 5"]

    expect ask("set_recipes", catalog(tile_amount: "0.01")) == edited(6)
    expect materials(point_at(5000, 1)) == ["tile 0.060000 1"]
    expect ask("set_floor", settings()) == edited(7)
    expect materials(point_at(1, 1)) == []
  })
}

// ## Totals

test "a shared wall is framed once and finished twice, and each total is rounded by itself" {
  with_recipes(() => {
    expect ask("set_floor", painted_on_studs(on_floor("upper"))) == edited(5)
    expect ask("draw", putting(two_rooms(), on_floor("upper"))) == edited(6)
    expect put([opening("between", "shared", 100, height: 2000)]) == edited(7)

    lines = totals()
    expect lines.map(line => members(line, "type")).join(" ")
      == "start room room floor room room floor done"
    expect members(lines[3], "floor complete {measures}")
      == "ground true 18.000000 56.400000 22.200 21.000 50.700000"
    expect (materials(lines[1]), materials(lines[2]))
      == (["paint 5.533334 2"], ["paint 3.866667 1"])
    expect materials(lines[3]) == ["paint 9.400000 2", "stud 35.000000 4"]
    expect materials(lines[6]) == ["paint 10.000000 2", "stud 35.000000 4"]
    expect members(lines[7], "revision complete {measures}")
      == "7 true 36.000000 116.400000 46.200 42.000 103.200000"
    expect materials(lines[7]) == ["paint 19.400000 4", "stud 70.000000 7"]
  })
}

test "totals report an unclosed room, leave it out, and say that they're incomplete" {
  with_recipes(() => {
    expect remove("west") == edited(5)
    unlabeled = totals()
    expect unlabeled[1]
      == `{"id":1,"type":"unclosed","floor":"ground","at":[0,0],"reason":"loose_end","wall":"south"}`
    expect members(unlabeled[5], "type complete {measures}")
      == "done false 6.000000 25.000000 10.000 18.000 45.000000"

    expect put([
      label("den", 9, 9),
      label("bath", 5000, 9),
      label("hall", 5001, 9),
      label("lost", 9, 0),
    ]) == edited(6)
    labeled = totals()
    expect labeled[1..5].map(line => members(line, "type label reason")) == [
      "unclosed lost label_on_wall",
      "unclosed bath open_to_another_room",
      "unclosed hall open_to_another_room",
      "unclosed den open_to_outside",
    ]
    expect members(labeled[7], "type complete {measures}")
      == "floor false 0.000000 0.000000 0.000 18.000 45.000000"
  })
}

test "a plan with no floors has totals of nothing" {
  with_server(() => {
    expect totals() == [refused("not_found", "there is no plan house")]
    expect ask("set_recipes", catalog()) == edited(1)
    expect members(totals()[1], "type complete floor_area materials") == "done true 0.000000 []"
  })
}

// ## Handles

test "a room's handle leads to its walls as they were, even once they're gone" {
  with_recipes(() => {
    expect put([opening("between", "shared", 100, height: 2000), north_window()]) == edited(5)
    room = point_at(5000, 1)
    expect ask("remove_floor", ground()) == edited(6)

    lines = trace_of(room)
    expect lines.size == 7 and members(lines[6], "type revision") == "done 5"
    names = "wall facing from to openings finish_area baseboard"
    expect of_type(lines, "side").map(line => members(line, names)) == [
      "south north [4000,0] [6000,0] [] 5.000000 2.000",
      "east west [6000,0] [6000,3000] [] 7.500000 3.000",
      "north south [6000,3000] [4000,3000] [view] 4.500000 2.000",
      "shared east [4000,3000] [4000,0] [between] 5.700000 2.100",
    ]
  })
}

test "a material leads to just the rooms and walls that use it" {
  with_recipes(() => {
    expect put([with_recipe(label("bath", 5000, 1), "tiled")]) == edited(5)
    expect ask("set_floor", painted_on_studs(on_floor("empty"))) == edited(6)
    lines = totals()
    total = lines[each(3, 5)]  // the ground floor's, and the building's

    tile = trace_of(total, "tile")
    expect of_type(tile, "room") == [lines[2]]
      and of_type(tile, "side").size == 4
      and tile.size == 7

    studs = trace_of(total, "stud")
    expect studs[1..6].map(line => members(line, "wall"))
      == ["south", "north", "west", "shared", "east"]
    expect materials(studs[4]) == ["stud 5.000000 1"] and studs.size == 7

    expect trace_of(lines[4]).size == 2
    expect trace_of(total, "gold") == [refused("not_found", "there is no material gold")]
  })
}

test "a handle that leads nowhere is refused" {
  with_recipes(() => {
    building = members(building_total(), "handle")
    nowhere = building + each("/1/3", "/2/1", "/2")
    expect members(trace_handle(tracing(nowhere))[0], "code") == "not_found"
    (series, _) = building.cut_last('/')
    expect members(trace_handle(tracing("{series}/x"))[0], "code") == "bad_request"
  })
}

const expired = "that revision is no longer kept, so ask for new totals"

test "a handle never leads into a later plan of the same name" {
  with_two_rooms(() => {
    room = point_at(1, 1)
    expect ask("remove_plan", house()) == `{"id":1,"type":"done"}`
    set_floor(settings())
    expect put(two_rooms()) == edited(2)
    expect area_at(1, 1) == "12.000000"
    expect trace_of(room) == [refused("expired", expired)]
  })
}

test "a handle lasts through 31 more revisions that are asked the same question" {
  with_two_rooms(() => {
    total = totals()[4]
    edit_and_point = request(1, "draw", ground()) + request(1, "room", pointing())
    room = send("tool", edit_and_point.repeat(32))[1]
    expect members(trace_of(room)[0], "type revision") == "start 3"

    _ = send("tool", edit_and_point)
    expect trace_of(room) == [refused("expired", expired)]
    expect members(trace_of(total)[0], "type revision") == "start 2"
  })
}

test "a total's handle lasts through 31 more revisions' totals, however often they're asked for" {
  with_two_rooms(() => {
    room = point_at(1, 1)
    expect ask("draw", ground()) == edited(3)
    later = totals()[4]
    edit_and_total = request(1, "draw", ground()) + request(1, "totals", house()).repeat(2)
    _ = send("tool", edit_and_total.repeat(31))
    expect members(trace_of(later)[0], "type revision") == "start 3"

    _ = send("tool", edit_and_total)
    expect trace_of(later) == [refused("expired", expired)]
    expect members(trace_of(room)[0], "type revision") == "start 2"
  })
}

// ## Gaps

test "a bath with a slit to an unlabeled hall is reported, and neither is measured" {
  with_box(() => {
    draw([partition_to(2999), label("bath", 1000, 1000)])
    expect of_type(totals(), "room") == []
    expect of_type(totals(), "unclosed")
      == [`{"id":1,"type":"unclosed","floor":"ground","at":[2000,2999],"reason":"gap","wall":"p"}`]
    expect members(building_total(), "complete floor_area framing_length materials")
      == "false 0.000000 20.999 []"
    expect point_at(4000, 1000)
      == `{"id":1,"type":"done","revision":4,"found":"unclosed","reason":"gap",`
        + `"labels":["bath"],"loose_ends":[{"wall":"p","at":[2000,2999]}]}`
  })
}

test "a gap is reported with two labels or with none" {
  with_box(() => {
    draw([partition_to(2999), label("bath", 1000, 1000), label("hall", 4000, 1000)])
    expect unclosed("reason at")
      == ["gap [2000,2999]", "open_to_another_room [1000,1000]", "open_to_another_room [4000,1000]"]
    expect members(point_at(4000, 1000), "reason") == "open_to_another_room"

    expect (remove("bath"), remove("hall")) == (edited(5), edited(6))
    expect unclosed() == ["gap p [2000,2999]"]
    expect members(point_at(4000, 1000), "reason labels") == "gap []"
  })
}

test "a way through of 299 mm is a gap, and one of 300 mm isn't" {
  with_box(() => {
    draw([partition_to(2701)])
    expect unclosed() == ["gap p [2000,2701]"]

    draw([partition_to(2700)])
    expect members(building_total(), "complete") == "true"
    expect materials(building_total()) == ["tile 18.000000 13"]
    expect measured_rooms("floor_area finish_area baseboard loose_ends")
      == [`18.000000 58.500000 23.400 [{wall:p,at:[2000,2700]}]`]
  })
}

test "gaps follow the floor's narrowest passage, while a handle keeps to its revision" {
  with_box(() => {
    draw([partition_to(2700)])
    before = building_total()
    set_floor(tiled().put("min_passage", 301))
    expect unclosed() == ["gap p [2000,2700]"]
    expect members(trace_of(before)[1], "type floor_area") == "room 18.000000"
    expect trace_of(building_total()).map(line => members(line, "type")).join(" ")
      == "start wall wall wall wall wall done"

    set_floor(tiled().put("min_passage", 0))
    draw([partition_to(2999)])
    expect members(building_total(), "complete floor_area finish_area")
      == "true 18.000000 59.995000"

    set_floor(tiled())
    expect unclosed() == ["gap p [2000,2999]"]
  })
}

test "two walls that just miss each other sideways both end in gaps" {
  with_box(() => {
    draw([partition_to(1500)])
    for x in [2001, 2299, 1701] {
      draw([wall("q", x, 1500, x, 3000)])
      expect unclosed() == ["gap p [2000,1500]", "gap q [{x},1500]"]
      expect measured_rooms("room") == []
    }

    draw([wall("q", 2300, 1500, 2300, 3000)])
    expect members(building_total(), "complete") == "true"
    expect measured_rooms("floor_area baseboard") == ["18.000000 24.000"]
  })
}

test "an overshoot or a nib isn't a gap, and a gap leaves out only its own space" {
  with_box(() => {
    draw([partition_to(3000), wall("r", 0, 1500, 2005, 1500), wall("nib", 4000, 0, 4000, 100)])
    expect members(building_total(), "complete baseboard") == "true 28.210"
    expect measured_rooms("floor_area") == ["3.000000", "3.000000", "12.000000"]

    draw([wall("r", 0, 1500, 1999, 1500)])
    expect unclosed() == ["gap r [1999,1500]"]
    expect measured_rooms("room") == ["2"]
    expect members(building_total(), "complete floor_area finish_area baseboard framing_length")
      == "false 12.000000 35.500000 14.200 23.099"
    expect materials(building_total()) == ["tile 12.000000 9"]
  })
}

test "totals have every gap, and pointing has the eight nearest and no other loose end" {
  with_box(() => {
    draw(List.filled_by(10, i => wall("{i}", 500 * (i + 1), 0, 500 * (i + 1), 2999)))
    draw([wall("nib", 5500, 3000, 5500, 2900)])
    expect unclosed("reason wall") == List.filled_by(10, i => "gap {i}")
    nearest = List.filled_by(8, i => "\{wall:{9 - i},at:[{5000 - 500 * i},2999]}")
    expect members(point_at(5600, 2900), "loose_ends") == "[{nearest.join(",")}]"
  })
}

// ## Thick walls

test "a gap is measured ahead to another wall's face, and sideways from the end's own faces" {
  with_thick_box(() => {
    draw([thick(partition_to(2551), 100)])
    expect unclosed() == ["gap p [2000,2551]"]
    draw([thick(partition_to(2849), 100)])
    expect unclosed() == ["gap p [2000,2849]"] and measured_rooms("room") == []
    draw([thick(partition_to(2550), 100)])
    expect unclosed() == []

    // This nib's west face is at 449, and then at 450.
    draw([thick(wall("p", 499, 0, 499, 400), 100)])
    expect unclosed() == ["gap p [499,400]"]
    draw([thick(wall("p", 500, 0, 500, 400), 100)])
    expect unclosed() == []
  })
}

// ## Slivers

test "the slit in a partition that was drawn twice is reported, and isn't measured" {
  with_box(() => {
    draw(partitions_at(2000, 2001))
    expect of_type(totals(), "unclosed")
      == [`{"id":1,"type":"unclosed","floor":"ground","at":[2000,0],"reason":"sliver"}`]
    expect measured_rooms("room floor_area") == ["1 6.000000", "3 11.997000"]
    expect members(building_total(), "complete finish_area framing_length")
      == "false 59.995000 24.000"

    set_floor(tiled().put("min_passage", 0))
    expect measured_rooms("room") == ["1", "2", "3"]
    expect members(building_total(), "complete finish_area") == "true 75.000000"
  })
}

type Slit = Int where 1 <= it <= 140
type PartitionThickness = Int where 0 <= it <= 1000

test "drawing a partition again beside itself never adds finishes, or goes unnoticed" (
  slit: Slit,
  thickness: PartitionThickness,
) {
  with_box(() => {
    twice = partitions_at(2000, 2000 + thickness + slit, thickness)
    draw(twice[..1])
    once = square_millimeters(building_total(), "finish_area")
    draw(twice)
    expect square_millimeters(building_total(), "finish_area") <= once
    expect members(building_total(), "complete") == "false"
  })
}

test "a slit of 157 mm across the box is a sliver, and one of 158 mm is a room" {
  with_box(() => {
    draw(partitions_at(2000, 2157))
    expect members(building_total(), "complete floor_area") == "false 17.529000"
    draw(partitions_at(2000, 2158))
    expect measured_rooms("room floor_area")[1] == "2 0.474000"
  })
}

fn shaft_to(north: Int) -> List<Item> {
  [
    wall("s", 1000, 1000, 1300, 1000),
    wall("e", 1300, 1000, 1300, north),
    wall("n", 1300, north, 1000, north),
    wall("w", 1000, north, 1000, 1000),
  ]
}

test "a shaft of 300 mm square is a room, and a smaller one is a sliver" {
  with_box(() => {
    draw(shaft_to(1300))
    expect measured_rooms("floor_area") == ["17.910000", "0.090000"]
    draw(shaft_to(1299))
    expect unclosed("reason at") == ["sliver [1000,1000]"]
    expect measured_rooms("floor_area") == ["17.910300"]
  })
}

test "a wall's cavity is a sliver unless it has a label, whatever doors it has" {
  with_box(() => {
    expect members(ask("set_recipes", catalog(tile_pack: "1")), "type") == "done"
    draw(partitions_at(2000, 2150, thickness: 100))
    expect unclosed("reason at") == ["sliver [2050,0]"]
    expect members(point_at(2075, 1000), "found reason labels loose_ends")
      == "unclosed sliver [] []"
    expect members(building_total(), "finish_area") == "58.750000"

    draw([with_recipe(label("cavity", 2075, 1000), "bare")])
    expect members(building_total(), "complete floor_area") == "true 17.400000"
    expect materials(building_total()) == ["tile 17.250000 18"]

    expect members(remove("cavity"), "type") == "done"
    set_floor(tiled().put("through_doorways", true))
    draw(["p", "q"].map(id => opening("in {id}", id, 1000)))
    expect unclosed("reason at") == ["sliver [2050,0]"]
    expect measured_rooms("room floor_area") == ["1 5.895000", "3 11.445000"]
  })
}

test "a sliver's faces include a nib's, and pointing lists its loose end unless that's a gap" {
  with_box(() => {
    // A tail of 1 mm by 9 m brings the box to 18.009 m2, within 36 m of faces.
    set_floor(tiled().put("min_passage", 2000))
    draw([
      wall("south", 0, 0, 15_000, 0),
      wall("tip", 15_000, 0, 15_000, 1),
      wall("tail", 15_000, 1, 6000, 1),
      wall("east", 6000, 1, 6000, 3000),
      wall("nib", 3000, 0, 3000, 9),
    ])
    expect measured_rooms("floor_area baseboard") == ["18.009000 36.018"]

    draw([wall("nib", 3000, 0, 3000, 10)])
    expect members(point_at(1, 1), "reason labels loose_ends")
      == `sliver [] [{wall:nib,at:[3000,10]}]`

    draw([wall("nib", 3000, 0, 3000, 1001)])
    expect unclosed() == ["gap nib [3000,1001]"]
  })
}

// Its spaces are open to each other, a sliver, a room and one with a gap, from west to east.
fn draw_every_problem() {
  set_floor(settings())
  draw([1000, 1100, 3000].map(x => wall("{x}", x, 0, x, 3000)))
  draw([wall("short", 4500, 0, 4500, 2900), wall("garden", 6000, 0, 7000, 0)])
  draw([label("a", 500, 500), label("b", 500, 2000), label("c", 7000, 500), label("d", 3000, 500)])
}

test "a floor with every kind of problem has a line for each, and only its closed room is measured" {
  with_box(() => {
    draw_every_problem()
    lines = of_type(totals(), "unclosed")
    expect lines.map(line => members(line, "reason at")) == [
      "label_on_wall [3000,500]",
      "open_to_another_room [500,500]",
      "open_to_another_room [500,2000]",
      "open_to_outside [7000,500]",
      "loose_end [7000,0]",
      "gap [4500,2900]",
      "sliver [1000,0]",
    ]
    expect lines[..4].map(line => members(line, "label")) == ["d", "a", "b", "c"]
    expect measured_rooms("room floor_area") == ["3 5.700000"]
    expect members(building_total(), "framing_length") == "30.900"
    expect without_recipe() == ["false 1 9", "false 1 9"]
  })
}

test "no handle leads to an unclosed space" {
  with_box(() => {
    draw_every_problem()
    floor = members(of_type(totals(), "floor")[0], "handle")
    whole = trace_handle(tracing(floor))
    expect whole.map(line => members(line, "type")).join(" ")
      == "start room {"side ".repeat(4)}{"wall ".repeat(9)}done"
    expect members(whole[1], "room") == "3"
    expect trace_handle(tracing("{floor}/3")) == whole[..6] + whole[15..]
    for room in [1, 2, 4] {
      expect members(ask("trace", tracing("{floor}/{room}")), "code") == "not_found"
    }
  })
}

test "a label makes a sliver a room, a gap outranks that, and several labels outrank the gap" {
  with_box(() => {
    draw(partitions_at(1000, 1100))
    expect members(point_at(1050, 2000), "reason") == "sliver"
    draw([label("a", 1050, 2000)])
    expect area_at(1050, 2000) == "0.300000"
    draw([wall("nib", 1050, 0, 1050, 100)])
    expect members(point_at(1050, 2000), "reason labels loose_ends")
      == `gap [a] [{wall:nib,at:[1050,100]}]`

    draw("B C D E F G H I J".words().map(id => label(id, 1050, 2100)))
    expect members(point_at(1050, 2000), "reason labels")
      == "open_to_another_room [B,C,D,E,F,G,H,I]"
    expect unclosed("reason") == ["gap"] + List<Text>.filled(10, "open_to_another_room")
  })
}

// ## Rooms and walls with no recipe

test "totals count the measured rooms and the walls that have no recipe" {
  with_box(() => {
    expect members(ask("set_recipes", catalog(tile_pack: "1")), "type") == "done"
    set_floor(settings())
    draw([partition_to(3000), with_recipe(label("bath", 1000, 1000), "tiled")])
    expect without_recipe() == ["true 1 5", "true 1 5"]
    expect materials(building_total()) == ["tile 6.000000 6"]

    set_floor(settings(on_floor("upper")))
    _ = ask("draw", putting(box(), on_floor("upper")))
    expect without_recipe() == ["true 1 5", "true 1 4", "true 2 9"]

    _ = ask("draw", putting([label("a", 1, 1), label("b", 2, 2)], on_floor("upper")))
    expect without_recipe() == ["true 1 5", "false 0 4", "false 1 9"]
  })
}

test "a default is a recipe, and so is one with no uses" {
  with_box(() => {
    draw(partitions_at(2000, 2150, thickness: 100))
    draw([with_recipe(label("cavity", 2075, 1000), "bare"), with_recipe(box()[0], "bare")])
    expect without_recipe() == ["true 0 5", "true 0 5"]
    set_floor(tiled().text("wall_recipe", "bare"))
    expect without_recipe() == ["true 0 0", "true 0 0"]
  })
}

// ## Many questions at once

// Its totals are several times what a connection's buffers hold.
fn with_many_rooms(scenario: fn()) {
  with_server(() => {
    set_floor(settings())
    expect put(grid(40)) == edited(2)
    scenario()
  })
}

test "edits and questions overtake totals, which keep to their own revision" {
  with_many_rooms(() => {
    lines = send(
      "tool",
      request(1, "totals", house())
        + request(2, "draw", removing("x0"))
        + request(3, "room", pointing())
        + request(4, "totals", house()),
    )
    expect members(lines[1], "id revision found") == "3 3 unclosed"
    (before, after) = (with_id(lines, 1), with_id(lines, 4))
    expect members(before[1602], "type revision floor_area") == "done 2 1600.000000"
    expect members(after[after.size - 1], "type revision floor_area") == "done 3 1560.000000"

    // The two totals take turns.
    expect lines.find(after[0]) is some(at) and at < 200
  })
}

test "a question that comes while totals are being sent is answered before they end" {
  with_many_rooms(() => {
    first = write_bytes_until("tool", request(1, "totals", house()), 0s, _ => true)
    wait(1s)  // The server sends what fits, and then has to wait for this client to read.
    expect members(send("other", request(1, "room", pointing()))[0], "found") == "room"

    rest = write_bytes("tool", request(2, "room", pointing()), 1s)
    lines = concat([first.bytes(), rest.bytes()]).utf8_lossy().lines().map(line => copy line)
    expect lines.size == 1604
    expect lines.find(with_id(lines, 2)[0]) is some(at) and at < 1200
  })
}

test "edits and questions overtake a trace, which keeps to its own revision" {
  with_many_rooms(() => {
    total = totals()[1602]
    lines = send(
      "tool",
      request(1, "trace", tracing(members(total, "handle")))
        + request(2, "room", pointing())
        + request(3, "remove_plan", house()),
    )
    expect lines[..2].map(line => members(line, "id type")) == ["2 done", "3 done"]
    traced = with_id(lines, 1)

    // Each room has four sides, and there are 82 walls.
    expect traced.size == 1 + 5 * 1600 + 82 + 1
    expect members(traced[traced.size - 1], "type revision") == "done 2"
  })
}

test "canceled totals end with an error, and a connection has only so many" {
  with_many_rooms(() => {
    starts = List.filled_by(257, id => request(id, "totals", house()))
    cancels = List.filled_by(257, id => request(1000, "cancel", canceling(id)))
    lines = send("tool", (starts + cancels).join(""))
    for id in 0..257 {
      last = with_id(lines, id).last() else panic("every request is answered")
      expect members(last, "code") == if id < 256 { "canceled" } else { "busy" }
    }

    expect with_id(lines, 1000).size == 257
  })
}

test "totals that were asked for before a blank line are sent before the connection closes" {
  with_two_rooms(() => {
    lines = send("tool", request(1, "totals", house()) + "\n")
    expect lines.map(line => members(line, "type")).join(" ") == "start room room floor done error"
  })
}

test "canceling an id that two totals share ends each with an error" {
  with_many_rooms(() => {
    lines =
      send("tool", request(1, "totals", house()).repeat(2) + request(2, "cancel", canceling(1)))
    expect of_type(lines, "error") == List.filled(2, refused("canceled", "it was canceled"))
  })
}

type SmallId = Int where 1 <= it <= 3
type Asked = totals | trace | room | draw | unknown | cancel(SmallId)

test "each request gets one last line, whatever is sent around it" (
  requests: List<(SmallId, Asked)>,
  ends_with_nonsense: Bool,
) {
  with_two_rooms(() => {
    handle = members(totals()[4], "handle")
    sent = requests.map(((id, asked)) => match asked {
      :totals => request(id, "totals", house())
      :trace => request(id, "trace", tracing(handle))
      :room => request(id, "room", pointing())
      :draw => request(id, "draw", ground())
      :unknown => request(id, "demolish", ground())
      :cancel(other) => request(id, "cancel", canceling(other))
    })

    lines = send("tool", sent.join("") + if ends_with_nonsense { "hello\n" } else { "" })
    last_lines = of_type(lines, "done") + of_type(lines, "error")
    for id in 1..=3 {
      expect with_id(last_lines, id).size == requests.count(each => each.0 == id)
    }
  })
}

test "a shutdown lets totals that are under way finish" {
  with_many_rooms(() => {
    first = write_bytes_until("tool", request(1, "totals", house()), 0s, _ => true)
    wait(1s)
    (_, rest) = tasks.all(
      () => send_sigterm(),
      () => {
        wait(500ms)
        write_bytes("tool", "", 1s)
      },
    )
    lines = concat([first.bytes(), rest.bytes()]).utf8_lossy().lines().map(line => copy line)
    expect members(lines[1602], "type floor_area") == "done 1600.000000"
  })
}

test "totals that are asked for during others' edits each describe one revision" {
  with_two_rooms(() => {
    answers = simulate(only: [], () => tasks.map_index(3, i => {
      x = 1000 * (i + 1)
      drawn = request(2, "draw", putting([wall("{i}", x, 0, x, 3000)]))
      with_id(send("client-{i}", drawn + request(1, "totals", house())), 1)
    }))

    for lines in answers {
      // Each revision has as many rooms as its number, and adds 3 m of wall.
      rooms = of_type(lines, "room").size
      total = lines[lines.size - 1]
      expect members(total, "revision framing_length") == "{rooms} {15 + 3 * rooms}.000"
      expect of_type(trace_of(total), "wall").size == 3 + rooms
    }
  })
}

// ## Long sums

// Two floors have 25 rooms each. Every room has a recipe of its own, which takes this much per m2.
fn draw_many_recipes(name: Str, amount: Int) {
  recipes = List.filled_by(25, at => recipe("{at}", "m", "{amount}", "floor_area"))
  _ = ask("set_recipes", catalog_of([material("m", "kg", "1")], recipes, plan(name)))

  labels = List.filled_by(
    25,
    at => with_recipe(label("{at}", at / 5 * 1000 + 1, at % 5 * 1000 + 1), "{at}"),
  )
  for floor in ["lower", "upper"] {
    set_floor(settings(on_floor(floor, name)))
    expect members(ask("draw", putting(grid(5) + labels, on_floor(floor, name))), "type") == "done"
  }
}

type DuringSums = totals(SmallId) | cancel(SmallId) | flood | draw

test "each long sum goes to its own totals, whatever is canceled or asked around it" (
  requests: [DuringSums; 8],
) {
  with_server(() => {
    for id in 1..=3 { draw_many_recipes("{id}", id) }
    lower = on_floor("lower", "1")

    // A flood of questions lets a batch through, so that what follows it finds a sum under way.
    flood = request(9, "room", pointing(place: lower)).repeat(64)
    sent = requests.map(asked => match asked {
      :totals(id) => request(id, "totals", plan("{id}"))
      :cancel(id) => request(9, "cancel", canceling(id))
      :flood => flood
      :draw => request(9, "draw", lower)
    })

    lines = simulate(only: [], () => send("tool", sent.join("")))
    for id in 1..=3 {
      own = with_id(lines, id)
      (floors, buildings) = (of_type(own, "floor"), of_type(own, "done"))
      expect floors.all(line => materials(line) == ["m {25 * id}.000000 {25 * id}"])
      expect buildings.all(line => materials(line) == ["m {50 * id}.000000 {50 * id}"])
      expect buildings.size + of_type(own, "error").size
        == requests.count(each => each == :totals(id))
      expect floors.size >= 2 * buildings.size
    }
  })
}

test "totals that wait for long sums are sent before the connection closes" {
  with_server(() => {
    draw_many_recipes("house", 1)
    lines = send("tool", request(1, "totals", house()).repeat(3) + "\n")
    expect of_type(with_id(lines, 1), "done").map(line => materials(line))
      == List.filled(3, ["m 50.000000 50"])
    expect members(lines[lines.size - 1], "type code") == "error bad_request"
  })
}

// The wall is 1 m long, and stands by itself.
fn lone_wall(at: Int) -> Item { wall("{at}", 0, 1000 * at, 1000, 1000 * at) }

// Each floor's, and then the building's.
fn bought() -> List<Text> {
  lines = totals()
  (of_type(lines, "floor") + of_type(lines, "done")).map(
    line => "{materials(line)[0]} {members(line, "complete walls_without_recipe")}"
  )
}

// The sum of 20 recipes is made at once, and that of 21 is a long one.
test "a sum is as exact when it's long as when it's short" {
  with_server(() => {
    recipes = List.filled_by(21, at => recipe("{at}", "m", "1", "framing_length", per: "21"))
    _ = ask("set_recipes", catalog_of([material("m", "kg", "1")], recipes))
    walls = List.filled_by(21, at => with_recipe(lone_wall(at), "{at}"))
    set_floor(settings())
    draw(walls[..20])
    set_floor(settings(on_floor("upper")))
    _ = ask("draw", putting(walls[20..], on_floor("upper")))
    expect bought() == ["m 0.952381 1 false 0", "m 0.047620 1 false 0", "m 1.000000 1 false 0"]

    draw([walls[20], lone_wall(21)])
    expect bought() == ["m 1.000000 1 false 1", "m 0.047620 1 false 0", "m 1.047620 2 false 1"]
  })
}

// ## Random buildings, against a model

fn edit_both(edit building: Building, change: Edit) {
  answer = model_edits.send(building, change)
  building = model_edits.after(building, change) catch refusal {
    expect answer.map(line => members(line, "code")) == [refusal.name]
    return
  }

  expect answer == [edited(building.revision)]
}

fn draw_building(edit rng: Rng) -> Building {
  var building = Building {}
  for change in random_edits.new_building(edit rng) { edit_both(edit building, change) }
  building
}

// A handle that the server gave, and the building as it was then.
data Given { handle: Text, total: Total, building: Frozen<Building> }

// Asks for the totals and points at a few places. Returns the handles in the answers.
fn check_answers(edit rng: Rng, building: Building) -> List<Given> {
  then = Frozen.of(building)
  lines = totals()
  expect_same(lines, model_answers.totals(building))
  var given = lines.filter(line => line.contains(`"handle"`)).map(line => {
    Given { handle: members(line, "handle"), total: json.decode<Total>(line), building: then }
  })

  for floor in building.floors {
    for _ in 0..3 {
      at = random_edits.spot(edit rng, floor)
      answer = model_edits.ask("room", model_edits.about(floor).put("at", at))
      expect_same(answer, [model_answers.pointing(building, floor, at)])
      room = json.decode<Total>(answer[0]).room else continue
      total = Total { floor: floor.name, room }
      given.push(Given { handle: members(answer[0], "handle"), total, building: then })
    }
  }

  given
}

fn check_trace(given: Given, material: Text?) {
  lines = trace_handle(tracing(given.handle).put("material", material))
  expect_same(lines, model_answers.behind(given.building, given.total, material))
}

test "every line about a random building is the model's" (seed: u64) {
  with_server(() => {
    var rng = random.new(seed)
    building = draw_building(edit rng)
    for given in check_answers(edit rng, building) {
      check_trace(given, random_edits.material_to_trace(edit rng))
    }
  })
}

test "each space turns narrow at just the passage that the model says" (seed: u64) {
  with_server(() => {
    var rng = random.new(seed)
    var building = draw_building(edit rng)
    floor = building.floors[0]
    for space in floor.spaces()[1..] {
      area = space.clear.tiles.sum(tile => tile.area())
      widest = 4 * area / space.clear.sides.sum(side => side.stretch.length())
      for min_passage in [widest, widest + 1].filter(each => each <= 2000) {
        edit_both(edit building, :set_floor(Floor { ..floor, min_passage }))
        _ = check_answers(edit rng, building)
      }
    }
  })
}

test "a total buys for all of its floor and framing exactly when nothing lacks a recipe" (
  seed: u64,
) {
  with_server(() => {
    var rng = random.new(seed)
    var building = draw_building(edit rng)
    edit_both(edit building, :set_recipes(random_edits.one_for_one()))
    lines = totals()
    for total in of_type(lines, "floor") + of_type(lines, "done") {
      for (count, measure) in [
        ("rooms_without_recipe", "floor_area"),
        ("walls_without_recipe", "framing_length"),
      ] {
        buys_all = member(total, measure).to_float() == 0.0
          or materials(total).any(each => each.starts_with("{measure} {member(total, measure)}"))
        expect (member(total, count) == "0") == buys_all
      }
    }
  })
}

test "wherever doorways cross, each square millimeter is bought once" (seed: u64) {
  with_server(() => {
    var rng = random.new(seed), building = Building {}
    for change in random_edits.crossing_doorways(edit rng) { edit_both(edit building, change) }

    floor = building.floors[0]
    var laid = Set<(Int, Int)>()
    for room in floor.spaces().filter(space => space.is_measured()) {
      for patch in room.clear.tiles + room.clear.sides.flat_map(side => floor.thresholds(side)) {
        for x in patch.low.0..patch.high.0 {
          for y in patch.low.1..patch.high.1 { laid.add((x, y)) }
        }
      }
    }

    expect square_millimeters(building_total(), "floor_area") == laid.size
    for given in check_answers(edit rng, building) { check_trace(given, none) }
  })
}

// This asks the server both ways, and doesn't use the model's answers.
test "flooring through doorways adds each side's doorway_area, and changes nothing else" (
  seed: u64,
) {
  with_server(() => {
    var rng = random.new(seed)
    var building = draw_building(edit rng)
    plain = trace_with_doorways(edit building, false)
    through = trace_with_doorways(edit building, true)
    expect through.map(line => members(line, apart_from_flooring))
      == plain.map(line => members(line, apart_from_flooring))

    for at, room in through {
      if members(room, "type") != "room" { continue }
      sides = of_type(through, "side")
        .filter(side => members(side, "floor room") == members(room, "floor room"))
      expect square_millimeters(room, "floor_area")
        == square_millimeters(plain[at], "floor_area")
          + sides.sum(side => square_millimeters(side, "doorway_area"))
    }
  })
}

const apart_from_flooring = "type floor room corner label recipe loose_ends wall from to openings "
  + "finish_area baseboard framing_length framing_area"

fn trace_with_doorways(edit building: Building, through_doorways: Bool) -> List<Text> {
  for floor in copy building.floors {
    edit_both(edit building, :set_floor(Floor { ..floor, through_doorways }))
  }

  trace_of(building_total())
}

test "answers follow each edit, while handles still lead to the walls as they were" (seed: u64) {
  with_server(() => {
    var rng = random.new(seed), given = List<Given>()
    var building = draw_building(edit rng)
    for _ in 0..10 {
      given.append(check_answers(edit rng, building))
      edit_both(edit building, random_edits.next(edit rng, building))
      check_trace(random_edits.one_of(edit rng, given), random_edits.material_to_trace(edit rng))
    }

    _ = check_answers(edit rng, building)
  })
}
