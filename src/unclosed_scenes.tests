// Which spaces aren't measured, and the reasons that are given.
import server/scenarios
import ./client { ask, edited, materials, member, members, of_type, square_millimeters }
import ./requests {
  Item, catalog, label, opening, partition_to, partitions_at, settings, thick, tiled, tracing, wall,
  with_recipe,
}
import ./scenes {
  area_at, building_total, draw, measured_rooms, measures, point_at, put, remove, set_floor, totals,
  trace_handle, trace_of, unclosed, with_box, with_recipes, with_thick_box, with_two_rooms,
  without_recipe,
}

with scenarios

// ## Open to the outside, or to another room

test "a gap of a millimeter to the outside leaves a room unmeasured, and shows where it is" {
  with_two_rooms(() => {
    expect put([wall("west", 0, 3000, 0, 1)]) == edited(3)
    expect point_at(10, 10)
      == `{"id":1,"type":"done","revision":3,"found":"unclosed","reason":"open_to_outside",`
        + `"loose_ends":[{"wall":"west","at":[0,1]},{"wall":"south","at":[0,0]}]}`
    expect area_at(5000, 10) == "6.000000"
  })
}

test "two labeled rooms with a gap between them are both unmeasured" {
  with_two_rooms(() => {
    expect put([label("hall", 5000, 10), label("den", 10, 10)]) == edited(3)
    expect member(point_at(3000, 2000), "label") == `"den"`

    expect put([wall("shared", 4000, 0, 4000, 2990)]) == edited(4)
    expect point_at(each(10, 5000), 10)
      == `{"id":1,"type":"done","revision":4,"found":"unclosed","reason":"open_to_another_room",`
        + `"labels":["den","hall"],"loose_ends":[{"wall":"shared","at":[4000,2990]}]}`
  })
}

test "totals report an unclosed room, leave it out, and say that they're incomplete" {
  with_recipes(() => {
    expect remove("west") == edited(5)
    unlabeled = totals()
    expect unlabeled[1]
      == `{"id":1,"type":"unclosed","floor":"ground","at":[0,0],"reason":"loose_end","wall":"south"}`
    expect members(unlabeled[5], "type complete {measures}")
      == "done false 6.000000 25.000000 10.000 18.000 45.000000"

    expect put([
      label("den", 9, 9),
      label("bath", 5000, 9),
      label("hall", 5001, 9),
      label("lost", 9, 0),
    ]) == edited(6)
    labeled = totals()
    expect labeled[1..5].map(line => members(line, "type label reason")) == [
      "unclosed lost label_on_wall",
      "unclosed bath open_to_another_room",
      "unclosed hall open_to_another_room",
      "unclosed den open_to_outside",
    ]
    expect members(labeled[7], "type complete {measures}")
      == "floor false 0.000000 0.000000 0.000 18.000 45.000000"
  })
}

// ## Gaps

test "a bath with a slit to an unlabeled hall is reported, and neither is measured" {
  with_box(() => {
    draw([partition_to(2999), label("bath", 1000, 1000)])
    expect of_type(totals(), "room") == []
    expect of_type(totals(), "unclosed")
      == [`{"id":1,"type":"unclosed","floor":"ground","at":[2000,2999],"reason":"gap","wall":"p"}`]
    expect members(building_total(), "complete floor_area framing_length materials")
      == "false 0.000000 20.999 []"
    expect point_at(4000, 1000)
      == `{"id":1,"type":"done","revision":4,"found":"unclosed","reason":"gap",`
        + `"labels":["bath"],"loose_ends":[{"wall":"p","at":[2000,2999]}]}`
  })
}

test "a gap is reported with two labels or with none" {
  with_box(() => {
    draw([partition_to(2999), label("bath", 1000, 1000), label("hall", 4000, 1000)])
    expect unclosed("reason at")
      == ["gap [2000,2999]", "open_to_another_room [1000,1000]", "open_to_another_room [4000,1000]"]
    expect members(point_at(4000, 1000), "reason") == "open_to_another_room"

    expect (remove("bath"), remove("hall")) == (edited(5), edited(6))
    expect unclosed() == ["gap p [2000,2999]"]
    expect members(point_at(4000, 1000), "reason labels") == "gap []"
  })
}

test "a way through of 299 mm is a gap, and one of 300 mm isn't" {
  with_box(() => {
    draw([partition_to(2701)])
    expect unclosed() == ["gap p [2000,2701]"]

    draw([partition_to(2700)])
    expect members(building_total(), "complete") == "true"
    expect materials(building_total()) == ["tile 18.000000 13"]
    expect measured_rooms("floor_area finish_area baseboard loose_ends")
      == [`18.000000 58.500000 23.400 [{wall:p,at:[2000,2700]}]`]
  })
}

test "gaps follow the floor's narrowest passage, while a handle keeps to its revision" {
  with_box(() => {
    draw([partition_to(2700)])
    before = building_total()
    set_floor(tiled().put("min_passage", 301))
    expect unclosed() == ["gap p [2000,2700]"]
    expect members(trace_of(before)[1], "type floor_area") == "room 18.000000"
    expect trace_of(building_total()).map(line => members(line, "type")).join(" ")
      == "start wall wall wall wall wall done"

    set_floor(tiled().put("min_passage", 0))
    draw([partition_to(2999)])
    expect members(building_total(), "complete floor_area finish_area")
      == "true 18.000000 59.995000"

    set_floor(tiled())
    expect unclosed() == ["gap p [2000,2999]"]
  })
}

test "two walls that just miss each other sideways both end in gaps" {
  with_box(() => {
    draw([partition_to(1500)])
    for x in [2001, 2299, 1701] {
      draw([wall("q", x, 1500, x, 3000)])
      expect unclosed() == ["gap p [2000,1500]", "gap q [{x},1500]"]
      expect measured_rooms("room") == []
    }

    draw([wall("q", 2300, 1500, 2300, 3000)])
    expect members(building_total(), "complete") == "true"
    expect measured_rooms("floor_area baseboard") == ["18.000000 24.000"]
  })
}

test "an overshoot or a nib isn't a gap, and a gap leaves out only its own space" {
  with_box(() => {
    draw([partition_to(3000), wall("r", 0, 1500, 2005, 1500), wall("nib", 4000, 0, 4000, 100)])
    expect members(building_total(), "complete baseboard") == "true 28.210"
    expect measured_rooms("floor_area") == ["3.000000", "3.000000", "12.000000"]

    draw([wall("r", 0, 1500, 1999, 1500)])
    expect unclosed() == ["gap r [1999,1500]"]
    expect measured_rooms("room") == ["2"]
    expect members(building_total(), "complete floor_area finish_area baseboard framing_length")
      == "false 12.000000 35.500000 14.200 23.099"
    expect materials(building_total()) == ["tile 12.000000 9"]
  })
}

test "totals have every gap, and pointing has the eight nearest and no other loose end" {
  with_box(() => {
    draw(List.filled_by(10, i => wall("{i}", 500 * (i + 1), 0, 500 * (i + 1), 2999)))
    draw([wall("nib", 5500, 3000, 5500, 2900)])
    expect unclosed("reason wall") == List.filled_by(10, i => "gap {i}")
    nearest = List.filled_by(8, i => "\{wall:{9 - i},at:[{5000 - 500 * i},2999]}")
    expect members(point_at(5600, 2900), "loose_ends") == "[{nearest.join(",")}]"
  })
}

test "a gap is measured ahead to another wall's face, and sideways from the end's own faces" {
  with_thick_box(() => {
    draw([thick(partition_to(2551), 100)])
    expect unclosed() == ["gap p [2000,2551]"]
    draw([thick(partition_to(2849), 100)])
    expect unclosed() == ["gap p [2000,2849]"] and measured_rooms("room") == []
    draw([thick(partition_to(2550), 100)])
    expect unclosed() == []

    // This nib's west face is at 449, and then at 450.
    draw([thick(wall("p", 499, 0, 499, 400), 100)])
    expect unclosed() == ["gap p [499,400]"]
    draw([thick(wall("p", 500, 0, 500, 400), 100)])
    expect unclosed() == []
  })
}

// ## Slivers

test "the slit in a partition that was drawn twice is reported, and isn't measured" {
  with_box(() => {
    draw(partitions_at(2000, 2001))
    expect of_type(totals(), "unclosed")
      == [`{"id":1,"type":"unclosed","floor":"ground","at":[2000,0],"reason":"sliver"}`]
    expect measured_rooms("room floor_area") == ["1 6.000000", "3 11.997000"]
    expect members(building_total(), "complete finish_area framing_length")
      == "false 59.995000 24.000"

    set_floor(tiled().put("min_passage", 0))
    expect measured_rooms("room") == ["1", "2", "3"]
    expect members(building_total(), "complete finish_area") == "true 75.000000"
  })
}

type Slit = Int where 1 <= it <= 140

type PartitionThickness = Int where 0 <= it <= 1000

test "drawing a partition again beside itself never adds finishes, or goes unnoticed" (
  slit: Slit,
  thickness: PartitionThickness,
) {
  with_box(() => {
    twice = partitions_at(2000, 2000 + thickness + slit, thickness)
    draw(twice[..1])
    once = square_millimeters(building_total(), "finish_area")
    draw(twice)
    expect square_millimeters(building_total(), "finish_area") <= once
    expect members(building_total(), "complete") == "false"
  })
}

test "a slit of 157 mm across the box is a sliver, and one of 158 mm is a room" {
  with_box(() => {
    draw(partitions_at(2000, 2157))
    expect members(building_total(), "complete floor_area") == "false 17.529000"
    draw(partitions_at(2000, 2158))
    expect measured_rooms("room floor_area")[1] == "2 0.474000"
  })
}

fn shaft_to(north: Int) -> List<Item> {
  [
    wall("s", 1000, 1000, 1300, 1000),
    wall("e", 1300, 1000, 1300, north),
    wall("n", 1300, north, 1000, north),
    wall("w", 1000, north, 1000, 1000),
  ]
}

test "a shaft of 300 mm square is a room, and a smaller one is a sliver" {
  with_box(() => {
    draw(shaft_to(1300))
    expect measured_rooms("floor_area") == ["17.910000", "0.090000"]
    draw(shaft_to(1299))
    expect unclosed("reason at") == ["sliver [1000,1000]"]
    expect measured_rooms("floor_area") == ["17.910300"]
  })
}

test "a wall's cavity is a sliver unless it has a label, whatever doors it has" {
  with_box(() => {
    expect members(ask("set_recipes", catalog(tile_pack: "1")), "type") == "done"
    draw(partitions_at(2000, 2150, thickness: 100))
    expect unclosed("reason at") == ["sliver [2050,0]"]
    expect members(point_at(2075, 1000), "found reason labels loose_ends")
      == "unclosed sliver [] []"
    expect members(building_total(), "finish_area") == "58.750000"

    draw([with_recipe(label("cavity", 2075, 1000), "bare")])
    expect members(building_total(), "complete floor_area") == "true 17.400000"
    expect materials(building_total()) == ["tile 17.250000 18"]

    expect members(remove("cavity"), "type") == "done"
    set_floor(tiled().put("through_doorways", true))
    draw(["p", "q"].map(id => opening("in {id}", id, 1000)))
    expect unclosed("reason at") == ["sliver [2050,0]"]
    expect measured_rooms("room floor_area") == ["1 5.895000", "3 11.445000"]
  })
}

test "a sliver's faces include a nib's, and pointing lists its loose end unless that's a gap" {
  with_box(() => {
    // A tail of 1 mm by 9 m brings the box to 18.009 m2, within 36 m of faces.
    set_floor(tiled().put("min_passage", 2000))
    draw([
      wall("south", 0, 0, 15_000, 0),
      wall("tip", 15_000, 0, 15_000, 1),
      wall("tail", 15_000, 1, 6000, 1),
      wall("east", 6000, 1, 6000, 3000),
      wall("nib", 3000, 0, 3000, 9),
    ])
    expect measured_rooms("floor_area baseboard") == ["18.009000 36.018"]

    draw([wall("nib", 3000, 0, 3000, 10)])
    expect members(point_at(1, 1), "reason labels loose_ends")
      == `sliver [] [{wall:nib,at:[3000,10]}]`

    draw([wall("nib", 3000, 0, 3000, 1001)])
    expect unclosed() == ["gap nib [3000,1001]"]
  })
}

// ## Several reasons at once

// Its spaces are open to each other, a sliver, a room and one with a gap, from west to east.
fn draw_every_problem() {
  set_floor(settings())
  draw([1000, 1100, 3000].map(x => wall("{x}", x, 0, x, 3000)))
  draw([wall("short", 4500, 0, 4500, 2900), wall("garden", 6000, 0, 7000, 0)])
  draw([label("a", 500, 500), label("b", 500, 2000), label("c", 7000, 500), label("d", 3000, 500)])
}

test "a floor with every kind of problem has a line for each, and only its closed room is measured" {
  with_box(() => {
    draw_every_problem()
    lines = of_type(totals(), "unclosed")
    expect lines.map(line => members(line, "reason at")) == [
      "label_on_wall [3000,500]",
      "open_to_another_room [500,500]",
      "open_to_another_room [500,2000]",
      "open_to_outside [7000,500]",
      "loose_end [7000,0]",
      "gap [4500,2900]",
      "sliver [1000,0]",
    ]
    expect lines[..4].map(line => members(line, "label")) == ["d", "a", "b", "c"]
    expect measured_rooms("room floor_area") == ["3 5.700000"]
    expect members(building_total(), "framing_length") == "30.900"
    expect without_recipe() == ["false 1 9", "false 1 9"]
  })
}

test "no handle leads to an unclosed space" {
  with_box(() => {
    draw_every_problem()
    floor = members(of_type(totals(), "floor")[0], "handle")
    whole = trace_handle(tracing(floor))
    expect whole.map(line => members(line, "type")).join(" ")
      == "start room {"side ".repeat(4)}{"wall ".repeat(9)}done"
    expect members(whole[1], "room") == "3"
    expect trace_handle(tracing("{floor}/3")) == whole[..6] + whole[15..]
    for room in [1, 2, 4] {
      expect members(ask("trace", tracing("{floor}/{room}")), "code") == "not_found"
    }
  })
}

test "a label makes a sliver a room, a gap outranks that, and several labels outrank the gap" {
  with_box(() => {
    draw(partitions_at(1000, 1100))
    expect members(point_at(1050, 2000), "reason") == "sliver"
    draw([label("a", 1050, 2000)])
    expect area_at(1050, 2000) == "0.300000"
    draw([wall("nib", 1050, 0, 1050, 100)])
    expect members(point_at(1050, 2000), "reason labels loose_ends")
      == `gap [a] [{wall:nib,at:[1050,100]}]`

    draw("B C D E F G H I J".words().map(id => label(id, 1050, 2100)))
    expect members(point_at(1050, 2000), "reason labels")
      == "open_to_another_room [B,C,D,E,F,G,H,I]"
    expect unclosed("reason") == ["gap"] + List<Text>.filled(10, "open_to_another_room")
  })
}
