// The floor that rooms gain on a floor with `through_doorways`.
import server/scenarios
import ./client { ask, materials, members }
import ./requests { Item, label, opening, partition_to, settings, thick, tiled, wall, with_recipe }
import ./scenes {
  area_at, building_total, draw, figures, measured_rooms, point_at, set_floor, totals, trace_of,
  traced, two_clear_rooms, with_box, with_thick_box,
}

with scenarios

fn set_through_doorways(value: Bool?) {
  body = tiled().put("wall_thickness", 300)
  set_floor(if value is some(given) { body.put("through_doorways", given) } else { body })
}

// The thick box, with a door in a partition of 100 mm, and flooring that runs through it.
fn with_doorway(scenario: fn()) {
  with_thick_box(() => {
    draw([thick(partition_to(3000), 100), opening("d", "p", 1000)])
    set_through_doorways(true)
    scenario()
  })
}

// These are all in the eastern room, and only the last doesn't reach the floor.
fn outer_openings() -> List<Item> {
  [
    opening("f", "south", 3000, width: 2000),
    opening("v", "east", 300, width: 2400, sill: 0),
    opening("u", "north", 1000, width: 1500, height: 1200, sill: 900),
  ]
}

// Lists the sides that gain anything.
fn doorway_areas(total: Str) -> List<Text> {
  traced(total, "side", "room wall doorway_area").filter(side => not side.ends_with(" 0.000000"))
}

// ## One doorway

test "each room gains its side of a doorway, and a point there is still on the wall" {
  with_doorway(() => {
    expect measured_rooms(figures)
      == ["[150,150] 4.905000 20.610000 8.100", "[2050,150] 10.305000 30.610000 12.100"]
    expect members(building_total(), "floor_area") == "15.210000"
    expect traced(point_at(1000, 1000), "side", "wall doorway_area")
      == ["south 0.000000", "p 0.045000", "north 0.000000", "west 0.000000"]
    expect members(point_at(1975, 1500), "found wall") == "wall p"
    expect area_at(1000, 1000) == "4.905000"
  })
}

test "flooring stops at the faces unless the floor says otherwise" {
  with_doorway(() => {
    set_through_doorways(each(none, some(false)))
    expect measured_rooms(figures) == two_clear_rooms
    expect not trace_of(building_total()).any(line => line.contains("doorway_area"))
  })
}

test "a doorway's odd millimeter is on the east, and a wall with no thickness adds nothing" {
  with_doorway(() => {
    draw([thick(partition_to(3000), 115)])
    expect measured_rooms("floor_area") == ["4.892400", "10.290600"]
    draw([thick(partition_to(3000), 0)])
    expect measured_rooms("floor_area") == ["4.995000", "10.395000"]
    expect traced(building_total(), "side", "doorway_area") == List.filled(8, "0.000000")
  })
}

test "a window is a doorway if it reaches the floor, and the outside gains nothing" {
  with_doorway(() => {
    draw(outer_openings())
    expect area_at(3000, 1000) == "10.965000"
    expect traced(point_at(3000, 1000), "side", "wall doorway_area")
      == ["south 0.300000", "east 0.360000", "north 0.000000", "p 0.045000"]
    expect members(building_total(), "floor_area") == "15.870000"
    expect materials(building_total()) == ["tile 15.870000 12"]
    set_through_doorways(false)
    expect materials(building_total()) == ["tile 15.120000 11"]
  })
}

test "each side of a doorway takes its room's recipe, and an unclosed space gains nothing" {
  with_doorway(() => {
    draw(outer_openings() + [with_recipe(label("a", 1000, 1000), "carpeted")])
    expect materials(building_total()) == ["carpet 4.905000 5", "tile 10.965000 8"]

    draw([label("b", 3000, 1000), label("c", 4000, 1000)])
    expect measured_rooms("room floor_area") == ["1 4.905000"]
    expect members(building_total(), "complete floor_area") == "false 4.905000"
    expect materials(building_total()) == ["carpet 4.905000 5"]
  })
}

test "a room that's on both sides of a doorway gains both parts" {
  with_doorway(() => {
    draw(outer_openings() + [thick(partition_to(2550), 100)])
    expect measured_rooms("floor_area") == ["15.900000"]
    expect doorway_areas(building_total()).sorted()
      == ["1 east 0.360000", "1 p 0.045000", "1 p 0.045000", "1 south 0.300000"]
  })
}

test "through_doorways is true or false, and a handle keeps to the setting that it had" {
  with_doorway(() => {
    draw(outer_openings())
    earlier = building_total()
    draw([thick(partition_to(2550), 100)])
    before = totals()
    for wrong in ["null", "1", `"yes"`, "0", `"true"`, "[true]"] {
      expect members(ask("set_floor", settings().raw("through_doorways", wrong)), "code")
        == "bad_request"
    }

    expect totals() == before

    set_floor(tiled().put("wall_thickness", 300))
    expect measured_rooms("floor_area") == ["15.150000"]
    expect materials(building_total()) == ["tile 15.150000 11"]
    expect traced(earlier, "room", "floor_area") == ["4.905000", "10.965000"]
    expect doorway_areas(earlier).has("2 east 0.360000")
  })
}

test "the part of a doorway that another wall stands against adds no floor" {
  with_doorway(() => {
    draw([opening("d", "p", 0), opening("across", "south", 1500)])
    expect doorway_areas(building_total())
      == ["1 south 0.067500", "1 p 0.037500", "2 south 0.052500", "2 p 0.037500"]
    expect measured_rooms("floor_area") == ["4.965000", "10.350000"]
  })
}

// ## Doorways that cross

// Two walls are drawn out to each other's far faces, and so are their doors, which share 0.0225 m².
fn crossing_doorways() -> List<Item> {
  [
    wall("a", 2000, 1500, 4150, 1500),
    wall("b", 4000, 0, 4000, 1650),
    opening("in a", "a", 1250),
    opening("in b", "b", 750),
  ]
}

test "the floor where two rooms' doorways cross is counted in just one of them" {
  with_doorway(() => {
    draw(crossing_doorways() + [opening("d", "p", 1700)])
    expect measured_rooms("corner") == ["[150,150]", "[2050,150]", "[2050,1650]"]
    expect doorway_areas(point_at(5000, 1000)).sorted()
      == ["3 a 0.135000", "3 b 0.112500", "3 p 0.045000"]

    // This wall's corner touches theirs, and parts the room that's around it.
    draw([wall("c", 4150, 1800, 6000, 1800)])
    expect doorway_areas(point_at(3000, 2000)).sorted() == ["3 a 0.135000", "3 p 0.045000"]
    expect doorway_areas(point_at(5000, 1000)) == ["4 b 0.112500"]
    expect area_at(5000, 1000) == "2.662500"

    // A space that isn't measured takes nothing from the other.
    draw([label("one", 3000, 2000), label("two", 3500, 2000)])
    expect doorway_areas(point_at(5000, 1000)) == ["4 b 0.135000"]
  })
}

test "the floor where one room's doorways cross is counted once" {
  with_box(() => {
    set_through_doorways(true)
    draw([
      wall("a", 1850, 1000, 4000, 1000),
      wall("b", 2000, 850, 2000, 2200),
      opening("in a", "a", 0),
      opening("in b", "b", 0),
    ])
    expect measured_rooms("floor_area") == ["14.857500"]
    sides = traced(point_at(1000, 1000), "side", "wall facing doorway_area")
    expect sides.filter(side => not side.ends_with(" 0.000000")).sorted()
      == ["a north 0.090000", "a south 0.135000", "b east 0.090000", "b west 0.112500"]
  })
}
