// How closed rooms are found and measured.
import server/scenarios
import ./client { ask, edited, materials, member, members }
import ./requests {
  corner_room, ground, label, north_window, opening, partition_to, shared_wall, thick, tiled, wall,
}
import ./scenes {
  area_at, building_total, draw, figures, measured_rooms, point_at, put, remove, set_floor,
  trace_of, traced, two_clear_rooms, unclosed, with_thick_box, with_two_rooms,
}

with scenarios

// ## Rooms

test "pointing finds a room, a wall or the outside, as the plan changes" {
  with_two_rooms(() => {
    expect area_at(1, 1) == "12.000000"
    expect area_at(5000, 2999) == "6.000000"
    expect point_at(4000, 10)
      == `{"id":1,"type":"done","revision":2,"found":"wall","wall":"shared"}`
    expect member(point_at(-1, 10), "found") == `"unclosed"`

    expect put([wall("shared", 1000, 0, 1000, 3000)]) == edited(3)
    expect area_at(1, 1) == "3.000000"
    expect remove("shared") == edited(4)
    expect area_at(1, 1) == "18.000000"
    expect ask("draw", ground().put("clear", true)) == edited(5)
    expect member(point_at(1, 1), "found") == `"unclosed"`
  })
}

test "a wall has its own thickness, even 0, or else its floor's" {
  with_thick_box(() => {
    draw([thick(partition_to(3000), 115), thick(shared_wall(), 0)])
    expect traced(building_total(), "wall", "wall thickness")
      == ["south 300", "north 300", "west 300", "p 115", "shared 0", "east 300"]

    set_floor(tiled())
    expect traced(building_total(), "wall", "thickness") == ["0", "0", "0", "115", "0", "0"]
  })
}

test "rooms are measured to their walls' faces, and a point in a body is on that wall" {
  with_thick_box(() => {
    draw([thick(partition_to(3000), 100), opening("d", "p", 1000)])
    expect measured_rooms(figures) == two_clear_rooms
    expect members(building_total(), "complete framing_length framing_area")
      == "true 21.000 50.610000"
    expect materials(building_total()) == ["tile 15.120000 11"]
    expect members(point_at(1950, 500), "found wall") == "wall p"
    expect members(point_at(1949, 500), "found room") == "room 1"
    expect traced(point_at(1949, 500), "side", "wall facing from to openings finish_area") == [
      "south north [150,150] [1950,150] [] 4.500000",
      "p west [1950,150] [1950,2850] [d] 4.860000",
      "north south [1950,2850] [150,2850] [] 4.500000",
      "west east [150,2850] [150,150] [] 6.750000",
    ]
  })
}

test "a partition from face to face closes both rooms, and is framed as it's drawn" {
  with_thick_box(() => {
    draw([thick(wall("p", 2000, 150, 2000, 2850), 100), opening("d", "p", 1000)])
    expect measured_rooms(figures) == two_clear_rooms
    expect measured_rooms("loose_ends") == ["[]", "[]"]
    expect members(building_total(), "complete framing_length") == "true 20.700"
  })
}

test "a corner is filled, and a label in it is on a wall" {
  with_thick_box(() => {
    draw(corner_room())
    expect measured_rooms(figures)
      == ["[150,150] 13.680000 42.000000 16.800", "[4050,2050] 1.440000 13.000000 5.200"]
    draw([label("lost", 3960, 1960)])
    expect unclosed() == ["label_on_wall b [3960,1960]"]
  })
}

test "a new thickness changes the rooms, but not the framing or an earlier handle" {
  with_thick_box(() => {
    draw(corner_room())
    before = building_total()
    lines = trace_of(before)
    set_floor(tiled())
    expect measured_rooms(figures)
      == ["[0,0] 15.847500 45.000000 18.000", "[4050,2050] 1.852500 14.500000 5.800"]
    expect materials(building_total()) == ["tile 17.700000 13"]
    for total in [before, building_total()] {
      expect members(total, "framing_length framing_area") == "21.000 52.500000"
    }

    expect trace_of(before) == lines
    expect traced(before, "room", "floor_area")[0] == "13.680000"
    expect traced(before, "wall", "wall thickness")[0] == "south 300"
  })
}

// ## Finishes and openings

fn finishes_at(x: Int, y: Int) -> Text {
  line = point_at(x, y)
  "{member(line, "finish_area")} {member(line, "baseboard")}"
}

test "a door comes off both rooms, and a window across a junction is split between them" {
  with_two_rooms(() => {
    expect (finishes_at(1, 1), finishes_at(5000, 1)) == ("35.000000 14.000", "25.000000 10.000")
    expect put([opening("between", "shared", 100, height: 2000)]) == edited(3)
    expect (finishes_at(1, 1), finishes_at(5000, 1)) == ("33.200000 13.100", "23.200000 9.100")
    expect put([north_window()]) == edited(4)
    expect (finishes_at(1, 1), finishes_at(5000, 1)) == ("31.700000 13.100", "22.700000 9.100")
  })
}

test "the hidden part of a door comes off the framing, but not off the finishes" {
  with_thick_box(() => {
    draw([thick(partition_to(3000), 115), opening("d", "p", 0)])
    expect measured_rooms(figures)
      == ["[150,150] 4.841100 20.890000 8.236", "[2058,150] 10.238400 30.885000 12.234"]
    expect members(building_total(), "framing_area") == "50.610000"
  })
}

test "a wall that stops partway across one room is finished on both sides" {
  with_two_rooms(() => {
    expect put([wall("shared", 4000, 0, 4000, 2000)]) == edited(3)
    expect finishes_at(1, 1) == "55.000000 22.000"
    expect member(point_at(1, 1), "loose_ends") == `[{"wall":"shared","at":[4000,2000]}]`
  })
}

test "a wall's exposed end is finished, and has no openings" {
  with_thick_box(() => {
    draw([thick(wall("p", 2000, 150, 2000, 2550), 100), opening("d", "p", each(1000, 1500))])
    expect members(building_total(), "complete") == "true"
    expect measured_rooms("{figures} loose_ends")
      == ["[150,150] 15.150000 50.220000 19.800 " + `[{wall:p,at:[2000,2550]}]`]
    expect traced(building_total(), "side", "wall facing from to openings finish_area")
      .has("p north [1950,2550] [2050,2550] [] 0.250000")
  })
}

test "walls that butt enclose a room, and a step between two in a row is finished" {
  with_thick_box(() => {
    expect members(ask("draw", ground().put("clear", true)), "type") == "done"
    draw([
      wall("s", -150, 0, 6150, 0),
      wall("w", 0, 150, 0, 2850),
      wall("e", 6000, 150, 6000, 2850),
      wall("n", -150, 3000, 3000, 3000),
      thick(wall("m", 3000, 3000, 6150, 3000), 500),
    ])
    expect members(building_total(), "complete framing_length") == "true 18.000"
    expect measured_rooms(figures) == ["[150,150] 15.105000 42.000000 16.800"]
    sides = traced(building_total(), "side", "wall facing finish_area")
    expect sides.filter(side => side.starts_with("m")) == ["m south 7.125000", "m west 0.250000"]
  })
}
