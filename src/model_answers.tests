// The lines that the server should send about a building of the model, apart from their handles.
import json
import ./building_model {
  Building, Catalog, Floor, Share, Space, Spot, parts_in_a_millionth, room_measures, wall_measures,
}

fn begin(type_name: Str) -> json.Writer { json.object().put("id", 1).text("type", type_name) }

fn on_floor(type_name: Str, floor: Floor) -> json.Writer {
  begin(type_name).text("floor", floor.name)
}

fn with_measures(take line: json.Writer, shares: [Share], names: [Text]) -> json.Writer {
  var out = line
  for name in names {
    size = shares.sum(share => if share.of == name { share.size } else { 0 })
    out = if name.ends_with("area") {
      out.decimal(name, size, 6)
    } else {
      out.decimal(name, size / 1000, 3)
    }
  }

  out
}

fn with_materials(take line: json.Writer, catalog: Catalog, shares: [Share]) -> json.Writer {
  var listed = List<Text>()
  for material in catalog.materials.sorted_by(material => material.id[..]) {
    parts = catalog.parts_of(material, shares)
    if parts == 0 { continue }
    millionths = Int((parts - 1) / parts_in_a_millionth + 1)
    packs = Int((parts - 1) / (i128(material.pack) * parts_in_a_millionth) + 1)
    named = json.object().text("material", material.id).text("unit", material.unit)
    listed.push(named.decimal("quantity", millionths, 6).put("packs", packs).finish())
  }

  line.raw_list("materials", listed)
}

// ## Spaces

fn with_room(take line: json.Writer, catalog: Catalog, floor: Floor, room: Space) -> json.Writer {
  (x, y) = room.squares.keys().sorted()[0]
  corner = (floor.xs[x], floor.ys[y])
  named =
    line.put("room", room.number).put("label", copy room.labels.first()?.id).put("corner", corner)
  shares = floor.room_shares(room)
  measured = with_measures(named.put("recipe", floor.recipe_of_room(room)), shares, room_measures)
  with_loose_ends(with_materials(measured, catalog, shares), room, corner)
}

fn with_unclosed(take line: json.Writer, space: Space, at: Spot) -> json.Writer {
  if space.number == 0 {
    return with_loose_ends(line.text("reason", "open_to_outside"), space, at)
  }

  labels = space.labels.first_items(8).map(label => copy label.id)
  with_loose_ends(line.text("reason", "open_to_another_room").put("labels", labels), space, at)
}

fn with_loose_ends(take line: json.Writer, space: Space, near: Spot) -> json.Writer {
  nearest = space.loose_ends.sorted_by(
    end => ((end.at.0 - near.0).pow(2) + (end.at.1 - near.1).pow(2), end.at)
  )
  line.raw_list("loose_ends", nearest.first_items(8).map(end => {
    json.object().text("wall", end.wall).put("at", end.at).finish()
  }))
}

// NOTES.md says which wall is named where several meet.
fn wall_at(floor: Floor, spot: Spot) -> Text? {
  walls = floor.walls_at(spot)
  copy walls.max_by(wall => (not wall.stroke.is_vertical, floor.ends_of(wall)[0]))?.id
}

// ## Totals

fn unclosed_lines(floor: Floor, spaces: [Space]) -> List<Text> {
  var lines = spaces[0].loose_ends.map(end => {
    on_floor("unclosed", floor)
      .put("at", end.at)
      .text("reason", "loose_end")
      .text("wall", end.wall)
      .finish()
  })

  for label in floor.labels {
    line = on_floor("unclosed", floor).text("label", label.id).put("at", label.at)
    space = spaces[building_model.space_of(spaces, floor.square_at(label.at))]
    if wall_at(floor, label.at) is some(wall) {
      lines.push(line.text("reason", "label_on_wall").text("wall", wall).finish())
    } else if not space.is_measured() {
      lines.push(with_unclosed(line, space, label.at).finish())
    }
  }

  lines
}

fn total_line(take line: json.Writer, catalog: Catalog, shares: [Share]) -> Text {
  measured = with_measures(line, shares, room_measures + wall_measures)
  with_materials(measured, catalog, shares).finish()
}

pub fn totals(building: Building) -> List<Text> {
  var lines: List<Text> = [begin("start").put("revision", building.revision).finish()]
  var all_shares = List<Share>(), is_complete = true
  for floor in building.floors {
    spaces = floor.spaces()
    unclosed = unclosed_lines(floor, spaces)
    lines.extend(unclosed)
    for room in spaces.filter(space => space.is_measured()) {
      lines.push(with_room(on_floor("room", floor), building.catalog, floor, room).finish())
    }

    shares = floor.shares(spaces)
    total = on_floor("floor", floor).put("complete", unclosed.is_empty())
    lines.push(total_line(total, building.catalog, shares))
    all_shares.extend(shares)
    is_complete = is_complete and unclosed.is_empty()
  }

  done = begin("done").put("revision", building.revision).put("complete", is_complete)
  lines + [total_line(done, building.catalog, all_shares)]
}

// ## Comparing

// README.md gives no order among a floor's `unclosed` lines.
fn in_plain_order(lines: [Text]) -> List<Text> {
  lines.chunks_by(line => copy line.split(',').get(1)).flat_map(run => {
    if run[0].contains(`"type":"room"`) { copy run } else { run.sorted() }
  })
}

fn without_handle(line: Str) -> Text {
  (before, handle) = line.cut_text(`,"handle":`)
  if handle is none { line } else { before + "}" }
}

pub fn expect_same(sent: [Text], expected: [Text]) {
  sent_lines = in_plain_order(sent.map(line => without_handle(line)))
  for at, line in in_plain_order(expected) { expect sent_lines.get(at) == line }
  expect sent.size == expected.size
}
