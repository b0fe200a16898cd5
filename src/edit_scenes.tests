// Which edits are accepted, and the revisions that they make.
import tasks
import server/scenarios
import ./client { ask, edited, materials, member, members, refused, request, send }
import ./requests {
  box, catalog, corner_room, ground, house, label, on_floor, opening, partition_to, putting,
  settings, thick, tiled, wall, with_recipe,
}
import ./scenes {
  area_at, draw, figures, measured_rooms, point_at, put, remove, set_floor, totals, unclosed,
  with_box, with_recipes, with_server, with_thick_box, with_two_rooms,
}

with scenarios

// ## Revisions

test "each edit makes a revision, and a refused one doesn't" {
  with_server(() => {
    expect ask("set_floor", settings()) == edited(1)
    expect ask("remove_floor", ground()) == edited(2)
    expect ask("remove_floor", ground()) == refused("not_found", "there is no floor ground")
    expect ask("set_floor", settings()) == edited(3)
    expect ask("remove_plan", house()) == `{"id":1,"type":"done"}`
    expect ask("set_floor", settings()) == edited(1)
  })
}

test "a plan has only so many floors, and a full one can still be edited" {
  with_server(() => {
    adds = List.filled_by(201, at => { request(1, "set_floor", settings(on_floor("{at}"))) })

    expect send("tool", adds.join("") + adds[0])[199..]
      == [edited(200), refused("over_limit", "a plan may have 200 floors"), edited(201)]
  })
}

test "clients that edit at once each get a revision of their own" {
  with_server(() => {
    replies = simulate(only: [], () => tasks.map_index(3, i => {
      send("client-{i}", request(1, "set_floor", settings(on_floor("{i}"))))[0]
    }))

    expect replies.sorted() == [edited(1), edited(2), edited(3)]
  })
}

test "when clients draw on one floor at once, every wall is kept" {
  with_two_rooms(() => {
    _ = simulate(only: [], () => tasks.map_index(3, i => {
      x = 1000 * (i + 1)
      send("client-{i}", request(1, "draw", putting([wall("{i}", x, 0, x, 3000)])))
    }))

    for x in [500, 1500, 2500, 3500] { expect area_at(x, 1) == "3.000000" }
  })
}

// ## Values that are out of range

test "a floor's narrowest passage is whole millimeters from 0 to 2,000" {
  with_server(() => {
    for wrong in ["2001", "-1", "299.5", `"300"`, "null", "true"] {
      expect member(ask("set_floor", settings().raw("min_passage", wrong)), "code")
        == `"bad_request"`
    }

    expect ask("set_floor", settings().put("min_passage", 0)) == edited(1)
    expect ask("set_floor", settings().put("min_passage", 2000)) == edited(2)
  })
}

test "a thickness is whole millimeters from 0 to 2,000" {
  with_box(() => {
    for wrong in ["2001", "-1", "null", "99.5", `"100"`, "true", "[100]"] {
      own = partition_to(3000).raw("thickness", wrong)
      expect members(put([own]), "code") == "bad_request"
      expect members(ask("set_floor", settings().raw("wall_thickness", wrong)), "code")
        == "bad_request"
    }

    for right in [0, 2000] {
      draw([thick(wall("p", 3000, 0, 3000, 3000), right)])
      set_floor(tiled().put("wall_thickness", right))
    }
  })
}

test "bodies may reach beyond the site, though requests may not" {
  with_box(() => {
    set_floor(tiled().put("wall_thickness", 2000))
    (low, high) = (-10_000_000, 10_000_000)
    draw([
      wall("south", low, low, high, low),
      wall("east", high, low, high, high),
      wall("north", high, high, low, high),
      wall("west", low, high, low, low),
    ])
    expect measured_rooms("corner floor_area") == ["[-9999000,-9999000] 399920004.000000"]
    expect members(point_at(high + 1, 0), "code") == "bad_request"

    draw([wall("east", high, low, high, 0)])
    expect unclosed() == ["loose_end east [10000000,0]", "loose_end north [10000000,10000000]"]
  })
}

// ## Drawings and recipes that are refused

test "an edit with one bad item changes nothing" {
  with_two_rooms(() => {
    good = wall("good", 1000, 0, 1000, 3000)
    expect put([good, wall("again", 4000, 2999, 4000, 5000)])
      == refused("bad_drawing", "walls shared and again overlap", ["shared", "again"])
    expect put([good, each(wall("bad", 7, 7, 7, 7), wall("bad", 0, 0, 5, 5))])
      == refused("bad_drawing", "wall bad has to have a length, and run along x or y", ["bad"])
    expect put([good, good]) == refused("bad_request", "two items have the id good", ["good"])
    expect member(put([good, wall("far", 0, 0, -10_000_001, 0)]), "code") == `"bad_request"`
    misspelled = good.text("recipie", "studs")
    expect member(put([misspelled]), "code") == `"bad_request"`
    expect remove("good") == refused("not_found", "there is no item good", ["good"])
    expect area_at(1, 1) == "12.000000"
    expect put([good]) == edited(3)
  })
}

test "no edit leaves an opening without a wall around it" {
  with_two_rooms(() => {
    expect put([opening("way", "shared", 2100, height: 2000)]) == edited(3)
    misfit = refused("bad_drawing", "way doesn't fit in wall shared", ["way", "shared"])
    expect put([wall("shared", 4000, 0, 4000, 2999)]) == misfit
    expect ask("set_floor", settings(height: 1999)) == misfit
    expect remove("shared")
      == refused("bad_drawing", "way is in wall shared, which isn't there", ["way"])
    expect put([opening("other", "shared", 1201, height: 2000)])
      == refused("bad_drawing", "openings way and other overlap", ["way", "other"])
    expect put([opening("other", "shared", 1200, height: 2000)]) == edited(4)
  })
}

test "no edit leaves a wall along the face of another" {
  with_thick_box(() => {
    twice =
      refused("bad_drawing", "walls q and south overlap or touch side by side", ["q", "south"])
    expect put([thick(wall("q", 1000, 200, 3000, 200), 100)]) == twice

    draw(corner_room() + [thick(wall("q", 1000, 700, 3000, 700), 100)])
    expect measured_rooms(figures)[0] == "[150,150] 13.480000 52.500000 21.000"
    before = totals()
    expect ask("set_floor", settings().put("wall_thickness", 1300)) == twice
    expect totals() == before
  })
}

test "no edit leaves a room or a wall with a recipe that can't be applied" {
  with_recipes(() => {
    expect put([with_recipe(label("shed", -5, -5), "gilded")])
      == refused("bad_recipe", "floor ground needs recipe gilded, which isn't there")
    expect put([with_recipe(label("den", 1, 1), "studs")]) == refused(
      "bad_recipe",
      "floor ground gives recipe studs to a room, which has no framing_length",
    )
    expect put([with_recipe(box()[0], "tiled")])
      == refused("bad_recipe", "floor ground gives recipe tiled to a wall, which has no floor_area")
    expect ask("set_recipes", catalog(has_painted: false))
      == refused("bad_recipe", "floor ground needs recipe painted, which isn't there")
    expect member(ask("set_recipes", catalog(tile_amount: each("0", "-1", "1.0000001"))), "code")
      == `"bad_request"`
    expect materials(point_at(1, 1)) == ["paint 5.833334 2"]
  })
}
