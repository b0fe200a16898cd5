// These tests run the real main on a simulated network and clock, so a wait takes no time and a
// race can be repeated.
import tasks
import server/scenarios { checkpoint, send_sigterm, write_bytes }
import ./client {
  add_ground_floor, ask, catalog, default_recipes, materials, with_recipe, door, label, window,
  edited, ground, member, point_at, put, putting, refused, remove, request, send, two_rooms, wall,
}

with scenarios

fn with_server(scenario: fn()) {
  scenarios.run(main, settings: ["--listen", "127.0.0.1:8090"], scenario)
}

// ## Connections

test "a bad request is refused by its id, and the connection goes on" {
  with_server(() => {
    expect ask("set_floor", ground + `,"height":0`)
      == refused("bad_request", `"height": must be 1 to 50000`)
    expect ask("set_floor", ground + `,"height":2500,"hieght":1`).contains("bad_request")
    expect ask("demolish", ground).contains("bad_request")
    expect ask("set_floor", ground + `,"height":2500`) == edited(1)
  })
}

test "a line that isn't a request closes the connection, and the lines after it aren't run" {
  with_server(() => {
    later = request(1, "set_floor", ground + `,"height":2500`)
    reply = write_bytes("stranger", each("hello\n", "\{}\n", "[1]\n") + later, 1s)
    expect reply.bytes().starts_with(`{"type":"error","code":"bad_request"`)
    expect reply.is_closed()
    expect ask("remove_plan", `"plan":"house"`) == refused("not_found", "there is no plan house")
  })
}

test "a shutdown doesn't wait for an idle client" {
  with_server(() => {
    expect ask("set_floor", ground + `,"height":2500`) == edited(1)
    since = checkpoint()
    send_sigterm()
    expect since.exit_codes() == [0]
    expect checkpoint().at - since.at < 1000
  })
}

// ## Plans and floors

test "each edit makes a revision, and a refused one doesn't" {
  with_server(() => {
    expect ask("set_floor", ground + `,"height":2500`) == edited(1)
    expect ask("remove_floor", ground) == edited(2)
    expect ask("remove_floor", ground) == refused("not_found", "there is no floor ground")
    expect ask("set_floor", ground + `,"height":2500`) == edited(3)
    expect ask("remove_plan", `"plan":"house"`) == `{"id":1,"type":"done"}`
    expect ask("set_floor", ground + `,"height":2500`) == edited(1)
  })
}

test "clients that edit at once each get a revision of their own" {
  with_server(() => {
    replies = simulate(only: [], () => tasks.map_index(3, i => {
      send(
        "client-{i}",
        request(1, "set_floor", `"plan":"house","height":2500,"floor":` + "\"{i}\""),
      )[0]
    }))

    expect replies.sorted() == [edited(1), edited(2), edited(3)]
  })
}

// ## Walls and rooms

fn with_two_rooms(scenario: fn()) {
  with_server(() => {
    add_ground_floor()
    expect put(two_rooms()) == edited(2)
    scenario()
  })
}

fn area_at(x: Int, y: Int) -> Text { member(point_at(x, y), "floor_area") }

test "pointing finds a room, a wall or the outside, as the plan changes" {
  with_two_rooms(() => {
    expect area_at(1, 1) == "12.000000"
    expect area_at(5000, 2999) == "6.000000"
    expect point_at(4000, 10)
      == `{"id":1,"type":"done","revision":2,"found":"wall","wall":"shared"}`
    expect member(point_at(-1, 10), "found") == `"unclosed"`

    expect put([wall("shared", 1000, 0, 1000, 3000)]) == edited(3)
    expect area_at(1, 1) == "3.000000"
    expect remove("shared") == edited(4)
    expect area_at(1, 1) == "18.000000"
    expect ask("draw", ground + `,"clear":true`) == edited(5)
    expect member(point_at(1, 1), "found") == `"unclosed"`
  })
}

test "an edit with one bad item changes nothing" {
  with_two_rooms(() => {
    good = wall("good", 1000, 0, 1000, 3000)
    expect put([good, wall("again", 4000, 2999, 4000, 5000)])
      == refused("bad_drawing", "walls shared and again overlap", ["shared", "again"])
    expect put([good, each(wall("bad", 7, 7, 7, 7), wall("bad", 0, 0, 5, 5))])
      == refused("bad_drawing", "wall bad has to have a length, and run along x or y", ["bad"])
    expect put([good, good]) == refused("bad_request", "two items have the id good", ["good"])
    expect member(put([good, wall("far", 0, 0, -10_000_001, 0)]), "code") == `"bad_request"`
    expect remove("good") == refused("not_found", "there is no item good", ["good"])
    expect area_at(1, 1) == "12.000000"
    expect put([good]) == edited(3)
  })
}

test "when clients draw on one floor at once, every wall is kept" {
  with_two_rooms(() => {
    _ = simulate(only: [], () => tasks.map_index(3, i => {
      x = 1000 * (i + 1)
      send("client-{i}", request(1, "draw", putting([wall("{i}", x, 0, x, 3000)])))
    }))

    for x in [500, 1500, 2500, 3500] { expect area_at(x, 1) == "3.000000" }
  })
}

// ## Doors and windows

fn finishes_at(x: Int, y: Int) -> Text {
  line = point_at(x, y)
  "{member(line, "finish_area")} {member(line, "baseboard")}"
}

test "a door comes off both rooms, and a window across a junction is split between them" {
  with_two_rooms(() => {
    expect (finishes_at(1, 1), finishes_at(5000, 1)) == ("35.000000 14.000", "25.000000 10.000")
    expect put([door("between", "shared", 100)]) == edited(3)
    expect (finishes_at(1, 1), finishes_at(5000, 1)) == ("33.200000 13.100", "23.200000 9.100")
    expect put([window]) == edited(4)
    expect (finishes_at(1, 1), finishes_at(5000, 1)) == ("31.700000 13.100", "22.700000 9.100")
  })
}

test "no edit leaves an opening without a wall around it" {
  with_two_rooms(() => {
    expect put([door("way", "shared", 2100)]) == edited(3)
    misfit = refused("bad_drawing", "way doesn't fit in wall shared", ["way", "shared"])
    expect put([wall("shared", 4000, 0, 4000, 2999)]) == misfit
    expect ask("set_floor", ground + `,"height":1999`) == misfit
    expect remove("shared")
      == refused("bad_drawing", "way is in wall shared, which isn't there", ["way"])
    expect put([door("other", "shared", 1201)])
      == refused("bad_drawing", "openings way and other overlap", ["way", "other"])
    expect put([door("other", "shared", 1200)]) == edited(4)
  })
}

// ## Labels and unclosed rooms

test "a gap of a millimeter to the outside leaves a room unmeasured, and shows where it is" {
  with_two_rooms(() => {
    expect put([wall("west", 0, 3000, 0, 1)]) == edited(3)
    expect point_at(10, 10)
      == `{"id":1,"type":"done","revision":3,"found":"unclosed","reason":"open_to_outside",`
        + `"loose_ends":[{"wall":"west","at":[0,1]},{"wall":"south","at":[0,0]}]}`
    expect area_at(5000, 10) == "6.000000"
  })
}

test "two labeled rooms with a gap between them are both unmeasured" {
  with_two_rooms(() => {
    expect put([label("hall", 5000, 10), label("den", 10, 10)]) == edited(3)
    expect member(point_at(3000, 2000), "label") == `"den"`

    expect put([wall("shared", 4000, 0, 4000, 2990)]) == edited(4)
    expect point_at(each(10, 5000), 10)
      == `{"id":1,"type":"done","revision":4,"found":"unclosed","reason":"open_to_another_room",`
        + `"labels":["den","hall"],"loose_ends":[{"wall":"shared","at":[4000,2990]}]}`
  })
}

test "a wall that stops partway across one room is finished on both sides" {
  with_two_rooms(() => {
    expect put([wall("shared", 4000, 0, 4000, 2000)]) == edited(3)
    expect finishes_at(1, 1) == "55.000000 22.000"
    expect member(point_at(1, 1), "loose_ends") == `[{"wall":"shared","at":[4000,2000]}]`
  })
}

// ## Recipes

fn with_recipes(scenario: fn()) {
  with_two_rooms(() => {
    expect ask("set_recipes", catalog) == edited(3)
    expect ask("set_floor", ground + default_recipes) == edited(4)
    scenario()
  })
}

test "a room takes its label's recipe, or else its floor's" {
  with_recipes(() => {
    expect put([label("den", 1, 1), with_recipe(label("bath", 5000, 1), "tiled")]) == edited(5)
    expect materials(point_at(1, 1)) == ["paint 5.833334 2"]
    expect materials(point_at(5000, 1)) == ["tile 6.600000 5"]

    expect ask("set_recipes", catalog.replace("1.1", "0.01")) == edited(6)
    expect materials(point_at(5000, 1)) == ["tile 0.060000 1"]
    expect ask("set_floor", ground + `,"height":2500`) == edited(7)
    expect materials(point_at(1, 1)) == []
  })
}

test "no edit leaves a room or a wall with a recipe that can't be applied" {
  with_recipes(() => {
    expect put([with_recipe(label("shed", -5, -5), "gilded")])
      == refused("bad_recipe", "floor ground needs recipe gilded, which isn't there")
    expect put([with_recipe(label("den", 1, 1), "studs")]) == refused(
      "bad_recipe",
      "floor ground gives recipe studs to a room, which has no framing_length",
    )
    expect put([with_recipe(two_rooms()[0], "tiled")])
      == refused("bad_recipe", "floor ground gives recipe tiled to a wall, which has no floor_area")
    expect ask("set_recipes", catalog.replace("painted", "papered"))
      == refused("bad_recipe", "floor ground needs recipe painted, which isn't there")
    expect member(ask("set_recipes", catalog.replace("1.1", each("0", "-1", "1.0000001"))), "code")
      == `"bad_request"`
    expect materials(point_at(1, 1)) == ["paint 5.833334 2"]
  })
}
