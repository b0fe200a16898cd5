// From measures to packs, in rooms, floors and buildings.
import server/scenarios
import ./client { ask, edited, materials, members, of_type, refused }
import ./requests {
  Item, box, catalog, catalog_of, label, material, on_floor, opening, painted_on_studs,
  partition_to, partitions_at, putting, recipe, settings, tiled, two_rooms, wall, with_recipe,
}
import ./scenes {
  building_total, draw, measures, point_at, put, set_floor, totals, with_box, with_recipes,
  with_server, without_recipe,
}

with scenarios

// ## Recipes

test "a room takes its label's recipe, or else its floor's" {
  with_recipes(() => {
    expect put([label("den", 1, 1), with_recipe(label("bath", 5000, 1), "tiled")]) == edited(5)
    expect materials(point_at(1, 1)) == ["paint 5.833334 2"]
    expect materials(point_at(5000, 1)) == ["tile 6.600000 5"]

    expect ask("set_recipes", catalog(tile_amount: "0.01")) == edited(6)
    expect materials(point_at(5000, 1)) == ["tile 0.060000 1"]
    expect ask("set_floor", settings()) == edited(7)
    expect materials(point_at(1, 1)) == []
  })
}

test "totals count the measured rooms and the walls that have no recipe" {
  with_box(() => {
    expect members(ask("set_recipes", catalog(tile_pack: "1")), "type") == "done"
    set_floor(settings())
    draw([partition_to(3000), with_recipe(label("bath", 1000, 1000), "tiled")])
    expect without_recipe() == ["true 1 5", "true 1 5"]
    expect materials(building_total()) == ["tile 6.000000 6"]

    set_floor(settings(on_floor("upper")))
    _ = ask("draw", putting(box(), on_floor("upper")))
    expect without_recipe() == ["true 1 5", "true 1 4", "true 2 9"]

    _ = ask("draw", putting([label("a", 1, 1), label("b", 2, 2)], on_floor("upper")))
    expect without_recipe() == ["true 1 5", "false 0 4", "false 1 9"]
  })
}

test "a default is a recipe, and so is one with no uses" {
  with_box(() => {
    draw(partitions_at(2000, 2150, thickness: 100))
    draw([with_recipe(label("cavity", 2075, 1000), "bare"), with_recipe(box()[0], "bare")])
    expect without_recipe() == ["true 0 5", "true 0 5"]
    set_floor(tiled().text("wall_recipe", "bare"))
    expect without_recipe() == ["true 0 0", "true 0 0"]
  })
}

// ## Totals

test "a shared wall is framed once and finished twice, and each total is rounded by itself" {
  with_recipes(() => {
    expect ask("set_floor", painted_on_studs(on_floor("upper"))) == edited(5)
    expect ask("draw", putting(two_rooms(), on_floor("upper"))) == edited(6)
    expect put([opening("between", "shared", 100, height: 2000)]) == edited(7)

    lines = totals()
    expect lines.map(line => members(line, "type")).join(" ")
      == "start room room floor room room floor done"
    expect members(lines[3], "floor complete {measures}")
      == "ground true 18.000000 56.400000 22.200 21.000 50.700000"
    expect (materials(lines[1]), materials(lines[2]))
      == (["paint 5.533334 2"], ["paint 3.866667 1"])
    expect materials(lines[3]) == ["paint 9.400000 2", "stud 35.000000 4"]
    expect materials(lines[6]) == ["paint 10.000000 2", "stud 35.000000 4"]
    expect members(lines[7], "revision complete {measures}")
      == "7 true 36.000000 116.400000 46.200 42.000 103.200000"
    expect materials(lines[7]) == ["paint 19.400000 4", "stud 70.000000 7"]
  })
}

test "a plan with no floors has totals of nothing" {
  with_server(() => {
    expect totals() == [refused("not_found", "there is no plan house")]
    expect ask("set_recipes", catalog()) == edited(1)
    expect members(totals()[1], "type complete floor_area materials") == "done true 0.000000 []"
  })
}

// The wall is 1 m long, and stands by itself.
fn lone_wall(at: Int) -> Item { wall("{at}", 0, 1000 * at, 1000, 1000 * at) }

// Each floor's, and then the building's.
fn bought() -> List<Text> {
  lines = totals()
  (of_type(lines, "floor") + of_type(lines, "done")).map(
    line => "{materials(line)[0]} {members(line, "complete walls_without_recipe")}"
  )
}

// The sum of 20 recipes is made at once, and that of 21 is a long one.
test "a sum is as exact when it's long as when it's short" {
  with_server(() => {
    recipes = List.filled_by(21, at => recipe("{at}", "m", "1", "framing_length", per: "21"))
    _ = ask("set_recipes", catalog_of([material("m", "kg", "1")], recipes))
    walls = List.filled_by(21, at => with_recipe(lone_wall(at), "{at}"))
    set_floor(settings())
    draw(walls[..20])
    set_floor(settings(on_floor("upper")))
    _ = ask("draw", putting(walls[20..], on_floor("upper")))
    expect bought() == ["m 0.952381 1 false 0", "m 0.047620 1 false 0", "m 1.000000 1 false 0"]

    draw([walls[20], lone_wall(21)])
    expect bought() == ["m 1.000000 1 false 1", "m 0.047620 1 false 0", "m 1.047620 2 false 1"]
  })
}
