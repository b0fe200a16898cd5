// Draws and edits random buildings through the server, and compares its answers with the model's.
import json
import random { Rng }
import server/scenarios
import ./building_model { Building, Floor }
import ./client { edited, materials, member, members, of_type, square_millimeters }
import ./model_answers { Total, expect_same }
import ./model_edits { Edit }
import ./random_edits
import ./requests { tracing }
import ./scenes { building_total, totals, trace_handle, trace_of, with_server }

with scenarios

fn edit_both(edit building: Building, change: Edit) {
  answer = model_edits.send(building, change)
  building = model_edits.after(building, change) catch refusal {
    expect answer.map(line => members(line, "code")) == [refusal.name]
    return
  }

  expect answer == [edited(building.revision)]
}

fn draw_building(edit rng: Rng) -> Building {
  var building = Building {}
  for change in random_edits.new_building(edit rng) { edit_both(edit building, change) }
  building
}

// A handle that the server gave, and the building as it was then.
data Given { handle: Text, total: Total, building: Frozen<Building> }

// Asks for the totals and points at a few places. Returns the handles in the answers.
fn check_answers(edit rng: Rng, building: Building) -> List<Given> {
  then = Frozen.of(building)
  lines = totals()
  expect_same(lines, model_answers.totals(building))
  var given = lines.filter(line => line.contains(`"handle"`)).map(line => {
    Given { handle: members(line, "handle"), total: json.decode<Total>(line), building: then }
  })

  for floor in building.floors {
    for _ in 0..3 {
      at = random_edits.spot(edit rng, floor)
      answer = model_edits.ask("room", model_edits.about(floor).put("at", at))
      expect_same(answer, [model_answers.pointing(building, floor, at)])
      room = json.decode<Total>(answer[0]).room else continue
      total = Total { floor: floor.name, room }
      given.push(Given { handle: members(answer[0], "handle"), total, building: then })
    }
  }

  given
}

fn check_trace(given: Given, material: Text?) {
  lines = trace_handle(tracing(given.handle).put("material", material))
  expect_same(lines, model_answers.behind(given.building, given.total, material))
}

// ## Every answer

test "every line about a random building is the model's" (seed: u64) {
  with_server(() => {
    var rng = random.new(seed)
    building = draw_building(edit rng)
    for given in check_answers(edit rng, building) {
      check_trace(given, random_edits.material_to_trace(edit rng))
    }
  })
}

test "answers follow each edit, while handles still lead to the walls as they were" (seed: u64) {
  with_server(() => {
    var rng = random.new(seed), given = List<Given>()
    var building = draw_building(edit rng)
    for _ in 0..10 {
      given.append(check_answers(edit rng, building))
      edit_both(edit building, random_edits.next(edit rng, building))
      check_trace(random_edits.one_of(edit rng, given), random_edits.material_to_trace(edit rng))
    }

    _ = check_answers(edit rng, building)
  })
}

// ## One rule at a time

test "each space turns narrow at just the passage that the model says" (seed: u64) {
  with_server(() => {
    var rng = random.new(seed)
    var building = draw_building(edit rng)
    floor = building.floors[0]
    for space in floor.spaces()[1..] {
      area = space.clear.tiles.sum(tile => tile.area())
      widest = 4 * area / space.clear.sides.sum(side => side.stretch.length())
      for min_passage in [widest, widest + 1].filter(each => each <= 2000) {
        edit_both(edit building, :set_floor(Floor { ..floor, min_passage }))
        _ = check_answers(edit rng, building)
      }
    }
  })
}

test "a total buys for all of its floor and framing exactly when nothing lacks a recipe" (
  seed: u64,
) {
  with_server(() => {
    var rng = random.new(seed)
    var building = draw_building(edit rng)
    edit_both(edit building, :set_recipes(random_edits.one_for_one()))
    lines = totals()
    for total in of_type(lines, "floor") + of_type(lines, "done") {
      for (count, measure) in [
        ("rooms_without_recipe", "floor_area"),
        ("walls_without_recipe", "framing_length"),
      ] {
        buys_all = member(total, measure).to_float() == 0.0
          or materials(total).any(each => each.starts_with("{measure} {member(total, measure)}"))
        expect (member(total, count) == "0") == buys_all
      }
    }
  })
}

test "wherever doorways cross, each square millimeter is bought once" (seed: u64) {
  with_server(() => {
    var rng = random.new(seed), building = Building {}
    for change in random_edits.crossing_doorways(edit rng) { edit_both(edit building, change) }

    floor = building.floors[0]
    var laid = Set<(Int, Int)>()
    for room in floor.spaces().filter(space => space.is_measured()) {
      for patch in room.clear.tiles + room.clear.sides.flat_map(side => floor.thresholds(side)) {
        for x in patch.low.0..patch.high.0 {
          for y in patch.low.1..patch.high.1 { laid.add((x, y)) }
        }
      }
    }

    expect square_millimeters(building_total(), "floor_area") == laid.size
    for given in check_answers(edit rng, building) { check_trace(given, none) }
  })
}

const apart_from_flooring = "type floor room corner label recipe loose_ends wall from to openings "
  + "finish_area baseboard framing_length framing_area"

fn trace_with_doorways(edit building: Building, through_doorways: Bool) -> List<Text> {
  for floor in copy building.floors {
    edit_both(edit building, :set_floor(Floor { ..floor, through_doorways }))
  }

  trace_of(building_total())
}

// This asks the server both ways, and doesn't use the model's answers.
test "flooring through doorways adds each side's doorway_area, and changes nothing else" (
  seed: u64,
) {
  with_server(() => {
    var rng = random.new(seed)
    var building = draw_building(edit rng)
    plain = trace_with_doorways(edit building, false)
    through = trace_with_doorways(edit building, true)
    expect through.map(line => members(line, apart_from_flooring))
      == plain.map(line => members(line, apart_from_flooring))

    for at, room in through {
      if members(room, "type") != "room" { continue }
      sides = of_type(through, "side")
        .filter(side => members(side, "floor room") == members(room, "floor room"))
      expect square_millimeters(room, "floor_area")
        == square_millimeters(plain[at], "floor_area")
          + sides.sum(side => square_millimeters(side, "doorway_area"))
    }
  })
}
