// The lines that the server should send about a building of the model, apart from their handles.
import json
import ./body_model { Patch, Side, Spot }
import ./building_model {
  Building, Catalog, Floor, LooseEnd, Share, Space, Wall, parts_in_a_millionth, room_measures,
  wall_measures,
}
import ./grid_model { Edge }

fn begin(type_name: Str) -> json.Writer { json.object().put("id", 1).text("type", type_name) }

fn on_floor(type_name: Str, floor: Floor) -> json.Writer {
  begin(type_name).text("floor", floor.name)
}

fn with_measures(take line: json.Writer, shares: [Share], names: [Text]) -> json.Writer {
  var out = line
  for name in names {
    size = shares.sum(share => if share.of == name { share.size } else { 0 })
    out = if name.ends_with("area") {
      out.decimal(name, size, 6)
    } else {
      out.decimal(name, size / 1000, 3)
    }
  }

  out
}

fn with_materials(take line: json.Writer, catalog: Catalog, shares: [Share]) -> json.Writer {
  var listed = List<Text>()
  for material in catalog.materials.sorted_by(material => material.id[..]) {
    parts = catalog.parts_of(material, shares)
    if parts == 0 { continue }
    millionths = Int((parts - 1) / parts_in_a_millionth + 1)
    packs = Int((parts - 1) / (i128(material.pack) * parts_in_a_millionth) + 1)
    named = json.object().text("material", material.id).text("unit", material.unit)
    listed.push(named.decimal("quantity", millionths, 6).put("packs", packs).finish())
  }

  line.raw_list("materials", listed)
}

// ## Spaces

fn with_room(
  take line: json.Writer,
  catalog: Catalog,
  floor: Floor,
  spaces: [Space],
  room: Space,
) -> json.Writer {
  corner = room.clear.tiles[0].low
  named =
    line.put("room", room.number).put("label", copy room.labels.first()?.id).put("corner", corner)
  shares = floor.room_shares(spaces, room)
  measured = with_measures(named.put("recipe", floor.recipe_of_room(room)), shares, room_measures)
  with_loose_ends(with_materials(measured, catalog, shares), room.loose_ends, corner)
}

fn with_unclosed(take line: json.Writer, space: Space, at: Spot) -> json.Writer {
  if space.number == 0 {
    return with_loose_ends(line.text("reason", "open_to_outside"), space.loose_ends, at)
  }

  labels = space.labels.first_items(8).map(label => copy label.id)
  if space.is_sliver() {
    return with_loose_ends(
      line.text("reason", "sliver").put("labels", labels),
      space.loose_ends,
      at,
    )
  }

  if labels.size < 2 {
    return with_loose_ends(line.text("reason", "gap").put("labels", labels), space.gaps(), at)
  }

  named = line.text("reason", "open_to_another_room").put("labels", labels)
  with_loose_ends(named, space.loose_ends, at)
}

fn with_loose_ends(take line: json.Writer, ends: [LooseEnd], near: Spot) -> json.Writer {
  nearest = ends.sorted_by(end => ((end.at.0 - near.0).pow(2) + (end.at.1 - near.1).pow(2), end.at))
  line.raw_list("loose_ends", nearest.first_items(8).map(end => {
    json.object().text("wall", end.wall).put("at", end.at).finish()
  }))
}

// NOTES.md says which wall is named where several meet.
fn wall_at(floor: Floor, spot: Spot) -> Text? {
  walls = floor.walls_at(spot)
  copy walls.max_by(
    wall => (not wall.stroke.is_vertical, wall.stroke.line, floor.ends_of(wall)[0])
  )?.id
}

pub fn pointing(building: Building, floor: Floor, at: Spot) -> Text {
  line = begin("done").put("revision", building.revision)
  if wall_at(floor, at) is some(wall) {
    return line.text("found", "wall").text("wall", wall).finish()
  }

  spaces = floor.spaces()
  space = spaces[building_model.space_of(spaces, at)]
  if space.is_measured() {
    with_room(line.text("found", "room"), building.catalog, floor, spaces, space).finish()
  } else {
    with_unclosed(line.text("found", "unclosed"), space, at).finish()
  }
}

// ## Totals

fn unclosed_lines(floor: Floor, spaces: [Space]) -> List<Text> {
  var lines = (spaces[0].loose_ends + spaces.flat_map(space => space.gaps())).map(end => {
    on_floor("unclosed", floor)
      .put("at", end.at)
      .text("reason", if end.is_gap { "gap" } else { "loose_end" })
      .text("wall", end.wall)
      .finish()
  })

  for space in spaces.filter(space => space.is_sliver()) {
    placed = on_floor("unclosed", floor).put("at", space.clear.tiles[0].low)
    lines.push(placed.text("reason", "sliver").finish())
  }

  for label in floor.labels {
    line = on_floor("unclosed", floor).text("label", label.id).put("at", label.at)
    space = spaces[building_model.space_of(spaces, label.at)]
    if wall_at(floor, label.at) is some(wall) {
      lines.push(line.text("reason", "label_on_wall").text("wall", wall).finish())
    } else if space.number == 0 or space.labels.size >= 2 {
      lines.push(with_unclosed(line, space, label.at).finish())
    }
  }

  lines
}

fn total_line(take line: json.Writer, catalog: Catalog, shares: [Share]) -> Text {
  measured = with_measures(line, shares, room_measures + wall_measures)
  with_materials(measured, catalog, shares).finish()
}

fn with_missing_recipes(take line: json.Writer, floors: [Floor]) -> json.Writer {
  rooms = floors.sum(floor => {
    floor.spaces().count(space => space.is_measured() and floor.recipe_of_room(space) is none)
  })

  walls = floors.sum(floor => floor.walls.count(wall => floor.recipe_of_wall(wall) is none))
  line.put("rooms_without_recipe", rooms).put("walls_without_recipe", walls)
}

pub fn totals(building: Building) -> List<Text> {
  var lines: List<Text> = [begin("start").put("revision", building.revision).finish()]
  var all_shares = List<Share>(), is_complete = true
  for floor in building.floors {
    spaces = floor.spaces()
    unclosed = unclosed_lines(floor, spaces)
    lines.extend(unclosed)
    for room in spaces.filter(space => space.is_measured()) {
      lines.push(with_room(on_floor("room", floor), building.catalog, floor, spaces, room).finish())
    }

    shares = floor.shares(spaces)
    total = on_floor("floor", floor).put("complete", unclosed.is_empty())
    lines.push(total_line(with_missing_recipes(total, [floor]), building.catalog, shares))
    all_shares.extend(shares)
    is_complete = is_complete and unclosed.is_empty()
  }

  done = begin("done").put("revision", building.revision).put("complete", is_complete)
  lines + [total_line(with_missing_recipes(done, building.floors), building.catalog, all_shares)]
}

// ## Traces

// A building's total has neither a floor nor a room.
pub data Total is json.Json { floor: Text?, room: Int? }

fn openings_in(floor: Floor, wall: Wall, edges: [Edge]) -> List<Text> {
  within = floor.openings.filter(each => edges.any(edge => floor.width_in(wall, edge, each) > 0))
  within.map(each => copy each.id).sorted()
}

fn side_line(floor: Floor, spaces: [Space], room: Space, side: Side) -> Text {
  Patch { low, high } = side.stretch
  (from, to) = if side.facing is "west" | "north" { (low, high) } else { (high, low) }
  openings = floor.openings.filter(each => floor.width_on(side, each) > 0)
  placed = on_floor("side", floor)
    .put("room", room.number)
    .text("wall", side.wall)
    .text("facing", side.facing)
    .put("from", from)
    .put("to", to)
    .put("openings", openings.map(each => copy each.id).sorted())
  finished = with_measures(placed, floor.finishes(side), ["finish_area", "baseboard"])
  if floor.through_doorways != true { return finished.finish() }
  finished.decimal("doorway_area", floor.doorway_area(spaces, side), 6).finish()
}

fn wall_line(catalog: Catalog, floor: Floor, wall: Wall) -> Text {
  ends = floor.ends_of(wall)
  shares = floor.wall_shares(wall)
  placed = on_floor("wall", floor)
    .text("wall", wall.id)
    .put("from", ends[0])
    .put("to", ends[1])
    .put("thickness", floor.thickness_of(wall))
    .put("openings", openings_in(floor, wall, wall.stroke.edges()))
    .put("recipe", floor.recipe_of_wall(wall))
  with_materials(with_measures(placed, shares, wall_measures), catalog, shares).finish()
}

fn is_traced(catalog: Catalog, recipe: Text?, material: Text?) -> Bool {
  material is none
    or catalog.recipes.any(
      each => each.id == recipe and each.uses.any(use => use.material == material)
    )
}

pub fn behind(building: Building, total: Total, material: Text?) -> List<Text> {
  catalog = building.catalog
  var lines: List<Text> = [begin("start").put("revision", building.revision).finish()]
  for floor in building.floors.filter(floor => total.floor is none or total.floor == floor.name) {
    spaces = floor.spaces()
    for room in spaces.filter(room => total.room is none or total.room == room.number) {
      if room.is_measured() and is_traced(catalog, floor.recipe_of_room(room), material) {
        lines.push(with_room(on_floor("room", floor), catalog, floor, spaces, room).finish())
        lines.append(room.clear.sides.map(side => side_line(floor, spaces, room, side)))
      }
    }

    for wall in floor.walls {
      if total.room is none and is_traced(catalog, floor.recipe_of_wall(wall), material) {
        lines.push(wall_line(catalog, floor, wall))
      }
    }
  }

  lines + [begin("done").put("revision", building.revision).finish()]
}

// ## Comparing

// README.md gives no order among a floor's `unclosed` lines or its walls, or a room's sides.
fn in_plain_order(lines: [Text]) -> List<Text> {
  lines.chunks_by(line => copy line.split(',').get(1)).flat_map(run => {
    if run[0].contains(`"type":"room"`) { copy run } else { run.sorted() }
  })
}

fn without_handle(line: Str) -> Text {
  (before, handle) = line.cut_text(`,"handle":`)
  if handle is none { line } else { before + "}" }
}

pub fn expect_same(sent: [Text], expected: [Text]) {
  sent_lines = in_plain_order(sent.map(line => without_handle(line)))
  for at, line in in_plain_order(expected) { expect sent_lines.get(at) == line }
  expect sent.size == expected.size
}
