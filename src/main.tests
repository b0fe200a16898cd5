// These tests run the real main on a simulated network and clock, so a wait takes no time and a
// race can be repeated. Each such test is a scene. Those here are about the connection itself, and
// each other subject has a file whose name ends in _scenes.
import json
import random { Rng }
import tasks
import server/scenarios { checkpoint, send_sigterm, wait, write_bytes, write_bytes_until }
import ./building_model { Building, Floor }
import ./client {
  ask, edited, materials, member, members, of_type, refused, request, send, square_millimeters,
  with_id,
}
import ./model_answers { Total, expect_same }
import ./model_edits { Edit }
import ./random_edits
import ./requests {
  canceling, catalog_of, grid, ground, house, label, material, on_floor, plan, pointing, putting,
  recipe, removing, settings, tracing, wall, with_recipe,
}
import ./scenes {
  building_total, put, set_floor, totals, trace_handle, trace_of, with_server, with_two_rooms,
}

with scenarios

// ## Connections

test "a bad request is refused by its id, and the connection goes on" {
  with_server(() => {
    expect ask("set_floor", settings(height: 0))
      == refused("bad_request", `"height": must be 1 to 50000`)
    expect ask("set_floor", settings().put("hieght", 1)).contains("bad_request")
    expect ask("demolish", ground()).contains("bad_request")
    expect ask("set_floor", settings()) == edited(1)
  })
}

test "a line that isn't a request closes the connection, and the lines after it aren't run" {
  with_server(() => {
    later = request(1, "set_floor", settings())
    reply = write_bytes("stranger", each("hello\n", "\{}\n", "[1]\n") + later, 1s)
    expect reply.bytes().starts_with(`{"type":"error","code":"bad_request"`)
    expect reply.is_closed()
    expect ask("remove_plan", house()) == refused("not_found", "there is no plan house")
  })
}

test "a shutdown doesn't wait for an idle client" {
  with_server(() => {
    expect ask("set_floor", settings()) == edited(1)
    since = checkpoint()
    send_sigterm()
    expect since.exit_codes() == [0]
    expect checkpoint().at - since.at < 1000
  })
}

test "a long line is answered in its turn, like a short one" {
  with_server(() => {
    long = " ".repeat(70_000) + request(1, "set_floor", settings())
    expect send("tool", long + request(1, "remove_floor", ground())) == [edited(1), edited(2)]
  })
}

// ## Many questions at once

// Its totals are several times what a connection's buffers hold.
fn with_many_rooms(scenario: fn()) {
  with_server(() => {
    set_floor(settings())
    expect put(grid(40)) == edited(2)
    scenario()
  })
}

test "edits and questions overtake totals, which keep to their own revision" {
  with_many_rooms(() => {
    lines = send(
      "tool",
      request(1, "totals", house())
        + request(2, "draw", removing("x0"))
        + request(3, "room", pointing())
        + request(4, "totals", house()),
    )
    expect members(lines[1], "id revision found") == "3 3 unclosed"
    (before, after) = (with_id(lines, 1), with_id(lines, 4))
    expect members(before[1602], "type revision floor_area") == "done 2 1600.000000"
    expect members(after[after.size - 1], "type revision floor_area") == "done 3 1560.000000"

    // The two totals take turns.
    expect lines.find(after[0]) is some(at) and at < 200
  })
}

test "a question that comes while totals are being sent is answered before they end" {
  with_many_rooms(() => {
    first = write_bytes_until("tool", request(1, "totals", house()), 0s, _ => true)
    wait(1s)  // The server sends what fits, and then has to wait for this client to read.
    expect members(send("other", request(1, "room", pointing()))[0], "found") == "room"

    rest = write_bytes("tool", request(2, "room", pointing()), 1s)
    lines = concat([first.bytes(), rest.bytes()]).utf8_lossy().lines().map(line => copy line)
    expect lines.size == 1604
    expect lines.find(with_id(lines, 2)[0]) is some(at) and at < 1200
  })
}

test "edits and questions overtake a trace, which keeps to its own revision" {
  with_many_rooms(() => {
    total = totals()[1602]
    lines = send(
      "tool",
      request(1, "trace", tracing(members(total, "handle")))
        + request(2, "room", pointing())
        + request(3, "remove_plan", house()),
    )
    expect lines[..2].map(line => members(line, "id type")) == ["2 done", "3 done"]
    traced = with_id(lines, 1)

    // Each room has four sides, and there are 82 walls.
    expect traced.size == 1 + 5 * 1600 + 82 + 1
    expect members(traced[traced.size - 1], "type revision") == "done 2"
  })
}

test "canceled totals end with an error, and a connection has only so many" {
  with_many_rooms(() => {
    starts = List.filled_by(257, id => request(id, "totals", house()))
    cancels = List.filled_by(257, id => request(1000, "cancel", canceling(id)))
    lines = send("tool", (starts + cancels).join(""))
    for id in 0..257 {
      last = with_id(lines, id).last() else panic("every request is answered")
      expect members(last, "code") == if id < 256 { "canceled" } else { "busy" }
    }

    expect with_id(lines, 1000).size == 257
  })
}

test "totals that were asked for before a blank line are sent before the connection closes" {
  with_two_rooms(() => {
    lines = send("tool", request(1, "totals", house()) + "\n")
    expect lines.map(line => members(line, "type")).join(" ") == "start room room floor done error"
  })
}

test "canceling an id that two totals share ends each with an error" {
  with_many_rooms(() => {
    lines =
      send("tool", request(1, "totals", house()).repeat(2) + request(2, "cancel", canceling(1)))
    expect of_type(lines, "error") == List.filled(2, refused("canceled", "it was canceled"))
  })
}

type SmallId = Int where 1 <= it <= 3
type Asked = totals | trace | room | draw | unknown | cancel(SmallId)

test "each request gets one last line, whatever is sent around it" (
  requests: List<(SmallId, Asked)>,
  ends_with_nonsense: Bool,
) {
  with_two_rooms(() => {
    handle = members(totals()[4], "handle")
    sent = requests.map(((id, asked)) => match asked {
      :totals => request(id, "totals", house())
      :trace => request(id, "trace", tracing(handle))
      :room => request(id, "room", pointing())
      :draw => request(id, "draw", ground())
      :unknown => request(id, "demolish", ground())
      :cancel(other) => request(id, "cancel", canceling(other))
    })

    lines = send("tool", sent.join("") + if ends_with_nonsense { "hello\n" } else { "" })
    last_lines = of_type(lines, "done") + of_type(lines, "error")
    for id in 1..=3 {
      expect with_id(last_lines, id).size == requests.count(each => each.0 == id)
    }
  })
}

test "a shutdown lets totals that are under way finish" {
  with_many_rooms(() => {
    first = write_bytes_until("tool", request(1, "totals", house()), 0s, _ => true)
    wait(1s)
    (_, rest) = tasks.all(
      () => send_sigterm(),
      () => {
        wait(500ms)
        write_bytes("tool", "", 1s)
      },
    )
    lines = concat([first.bytes(), rest.bytes()]).utf8_lossy().lines().map(line => copy line)
    expect members(lines[1602], "type floor_area") == "done 1600.000000"
  })
}

test "totals that are asked for during others' edits each describe one revision" {
  with_two_rooms(() => {
    answers = simulate(only: [], () => tasks.map_index(3, i => {
      x = 1000 * (i + 1)
      drawn = request(2, "draw", putting([wall("{i}", x, 0, x, 3000)]))
      with_id(send("client-{i}", drawn + request(1, "totals", house())), 1)
    }))

    for lines in answers {
      // Each revision has as many rooms as its number, and adds 3 m of wall.
      rooms = of_type(lines, "room").size
      total = lines[lines.size - 1]
      expect members(total, "revision framing_length") == "{rooms} {15 + 3 * rooms}.000"
      expect of_type(trace_of(total), "wall").size == 3 + rooms
    }
  })
}

// ## Long sums

// Two floors have 25 rooms each. Every room has a recipe of its own, which takes this much per m2.
fn draw_many_recipes(name: Str, amount: Int) {
  recipes = List.filled_by(25, at => recipe("{at}", "m", "{amount}", "floor_area"))
  _ = ask("set_recipes", catalog_of([material("m", "kg", "1")], recipes, plan(name)))

  labels = List.filled_by(
    25,
    at => with_recipe(label("{at}", at / 5 * 1000 + 1, at % 5 * 1000 + 1), "{at}"),
  )
  for floor in ["lower", "upper"] {
    set_floor(settings(on_floor(floor, name)))
    expect members(ask("draw", putting(grid(5) + labels, on_floor(floor, name))), "type") == "done"
  }
}

type DuringSums = totals(SmallId) | cancel(SmallId) | flood | draw

test "each long sum goes to its own totals, whatever is canceled or asked around it" (
  requests: [DuringSums; 8],
) {
  with_server(() => {
    for id in 1..=3 { draw_many_recipes("{id}", id) }
    lower = on_floor("lower", "1")

    // A flood of questions lets a batch through, so that what follows it finds a sum under way.
    flood = request(9, "room", pointing(place: lower)).repeat(64)
    sent = requests.map(asked => match asked {
      :totals(id) => request(id, "totals", plan("{id}"))
      :cancel(id) => request(9, "cancel", canceling(id))
      :flood => flood
      :draw => request(9, "draw", lower)
    })

    lines = simulate(only: [], () => send("tool", sent.join("")))
    for id in 1..=3 {
      own = with_id(lines, id)
      (floors, buildings) = (of_type(own, "floor"), of_type(own, "done"))
      expect floors.all(line => materials(line) == ["m {25 * id}.000000 {25 * id}"])
      expect buildings.all(line => materials(line) == ["m {50 * id}.000000 {50 * id}"])
      expect buildings.size + of_type(own, "error").size
        == requests.count(each => each == :totals(id))
      expect floors.size >= 2 * buildings.size
    }
  })
}

test "totals that wait for long sums are sent before the connection closes" {
  with_server(() => {
    draw_many_recipes("house", 1)
    lines = send("tool", request(1, "totals", house()).repeat(3) + "\n")
    expect of_type(with_id(lines, 1), "done").map(line => materials(line))
      == List.filled(3, ["m 50.000000 50"])
    expect members(lines[lines.size - 1], "type code") == "error bad_request"
  })
}

// ## Random buildings, against a model

fn edit_both(edit building: Building, change: Edit) {
  answer = model_edits.send(building, change)
  building = model_edits.after(building, change) catch refusal {
    expect answer.map(line => members(line, "code")) == [refusal.name]
    return
  }

  expect answer == [edited(building.revision)]
}

fn draw_building(edit rng: Rng) -> Building {
  var building = Building {}
  for change in random_edits.new_building(edit rng) { edit_both(edit building, change) }
  building
}

// A handle that the server gave, and the building as it was then.
data Given { handle: Text, total: Total, building: Frozen<Building> }

// Asks for the totals and points at a few places. Returns the handles in the answers.
fn check_answers(edit rng: Rng, building: Building) -> List<Given> {
  then = Frozen.of(building)
  lines = totals()
  expect_same(lines, model_answers.totals(building))
  var given = lines.filter(line => line.contains(`"handle"`)).map(line => {
    Given { handle: members(line, "handle"), total: json.decode<Total>(line), building: then }
  })

  for floor in building.floors {
    for _ in 0..3 {
      at = random_edits.spot(edit rng, floor)
      answer = model_edits.ask("room", model_edits.about(floor).put("at", at))
      expect_same(answer, [model_answers.pointing(building, floor, at)])
      room = json.decode<Total>(answer[0]).room else continue
      total = Total { floor: floor.name, room }
      given.push(Given { handle: members(answer[0], "handle"), total, building: then })
    }
  }

  given
}

fn check_trace(given: Given, material: Text?) {
  lines = trace_handle(tracing(given.handle).put("material", material))
  expect_same(lines, model_answers.behind(given.building, given.total, material))
}

test "every line about a random building is the model's" (seed: u64) {
  with_server(() => {
    var rng = random.new(seed)
    building = draw_building(edit rng)
    for given in check_answers(edit rng, building) {
      check_trace(given, random_edits.material_to_trace(edit rng))
    }
  })
}

test "each space turns narrow at just the passage that the model says" (seed: u64) {
  with_server(() => {
    var rng = random.new(seed)
    var building = draw_building(edit rng)
    floor = building.floors[0]
    for space in floor.spaces()[1..] {
      area = space.clear.tiles.sum(tile => tile.area())
      widest = 4 * area / space.clear.sides.sum(side => side.stretch.length())
      for min_passage in [widest, widest + 1].filter(each => each <= 2000) {
        edit_both(edit building, :set_floor(Floor { ..floor, min_passage }))
        _ = check_answers(edit rng, building)
      }
    }
  })
}

test "a total buys for all of its floor and framing exactly when nothing lacks a recipe" (
  seed: u64,
) {
  with_server(() => {
    var rng = random.new(seed)
    var building = draw_building(edit rng)
    edit_both(edit building, :set_recipes(random_edits.one_for_one()))
    lines = totals()
    for total in of_type(lines, "floor") + of_type(lines, "done") {
      for (count, measure) in [
        ("rooms_without_recipe", "floor_area"),
        ("walls_without_recipe", "framing_length"),
      ] {
        buys_all = member(total, measure).to_float() == 0.0
          or materials(total).any(each => each.starts_with("{measure} {member(total, measure)}"))
        expect (member(total, count) == "0") == buys_all
      }
    }
  })
}

test "wherever doorways cross, each square millimeter is bought once" (seed: u64) {
  with_server(() => {
    var rng = random.new(seed), building = Building {}
    for change in random_edits.crossing_doorways(edit rng) { edit_both(edit building, change) }

    floor = building.floors[0]
    var laid = Set<(Int, Int)>()
    for room in floor.spaces().filter(space => space.is_measured()) {
      for patch in room.clear.tiles + room.clear.sides.flat_map(side => floor.thresholds(side)) {
        for x in patch.low.0..patch.high.0 {
          for y in patch.low.1..patch.high.1 { laid.add((x, y)) }
        }
      }
    }

    expect square_millimeters(building_total(), "floor_area") == laid.size
    for given in check_answers(edit rng, building) { check_trace(given, none) }
  })
}

// This asks the server both ways, and doesn't use the model's answers.
test "flooring through doorways adds each side's doorway_area, and changes nothing else" (
  seed: u64,
) {
  with_server(() => {
    var rng = random.new(seed)
    var building = draw_building(edit rng)
    plain = trace_with_doorways(edit building, false)
    through = trace_with_doorways(edit building, true)
    expect through.map(line => members(line, apart_from_flooring))
      == plain.map(line => members(line, apart_from_flooring))

    for at, room in through {
      if members(room, "type") != "room" { continue }
      sides = of_type(through, "side")
        .filter(side => members(side, "floor room") == members(room, "floor room"))
      expect square_millimeters(room, "floor_area")
        == square_millimeters(plain[at], "floor_area")
          + sides.sum(side => square_millimeters(side, "doorway_area"))
    }
  })
}

const apart_from_flooring = "type floor room corner label recipe loose_ends wall from to openings "
  + "finish_area baseboard framing_length framing_area"

fn trace_with_doorways(edit building: Building, through_doorways: Bool) -> List<Text> {
  for floor in copy building.floors {
    edit_both(edit building, :set_floor(Floor { ..floor, through_doorways }))
  }

  trace_of(building_total())
}

test "answers follow each edit, while handles still lead to the walls as they were" (seed: u64) {
  with_server(() => {
    var rng = random.new(seed), given = List<Given>()
    var building = draw_building(edit rng)
    for _ in 0..10 {
      given.append(check_answers(edit rng, building))
      edit_both(edit building, random_edits.next(edit rng, building))
      check_trace(random_edits.one_of(edit rng, given), random_edits.material_to_trace(edit rng))
    }

    _ = check_answers(edit rng, building)
  })
}
