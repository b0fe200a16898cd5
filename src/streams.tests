// Draws random buildings, and checks the lines that are sent against counting squares and edges.
import ./drawing { Door, DrawnWall, Edit, Item, Label, Settings }
import ./exact
import ./geometry { Point }
import ./grid_model { Edge, Shape, Square, Stroke }
import ./handles { Handle }
import ./plan { Plan }
import ./recipes { Material, Recipe, Use }

with Sums = long_sums.Desk()

// A square is 1 m wide, a wall is 3 m high, and a door is 2 m high and fills one edge.
type Cell = Int where 0 <= it < grid_model.grid_size
data Sketch { shapes: List<Shape>, doors: List<Size>, labels: List<(Cell, Cell)> }

// ## The model, in meters and square meters

data Counts {
  floor: Int = 0,
  finish: Int = 0,
  baseboard: Int = 0,
  length: Int = 0,
  framed: Int = 0,
}

fn sum_of(parts: [Counts]) -> Counts {
  Counts {
    floor: parts.sum(part => part.floor),
    finish: parts.sum(part => part.finish),
    baseboard: parts.sum(part => part.baseboard),
    length: parts.sum(part => part.length),
    framed: parts.sum(part => part.framed),
  }
}

fn Sketch.walls(self) -> List<Stroke> { grid_model.walls_of(@shapes) }

fn Sketch.edges(self) -> List<Edge> { @walls().flat_map(wall => wall.edges()) }

fn Sketch.doorways(self) -> Set<Edge> {
  edges = @edges()
  if edges.is_empty() { Set() } else { Set.of(@doors.map(pick => edges[pick % edges.size])) }
}

fn Sketch.closed_rooms(self) -> List<Set<Square>> {
  grid_model.rooms_of(@walls()).filter(room => @labels.count(square => room.has(square)) < 2)
}

fn Sketch.room_counts(self) -> List<Counts> {
  edges = @edges()
  doorways = @doorways().keys()
  @closed_rooms().map(room => {
    sides = edges.sum(edge => edge.squares().count(square => room.has(square)))
    doors = doorways.sum(edge => edge.squares().count(square => room.has(square)))
    Counts { floor: room.size, finish: 3 * sides - 2 * doors, baseboard: sides - doors }
  })
}

fn Sketch.counts(self) -> Counts {
  length = @edges().size
  sum_of(@room_counts() + [Counts { length, framed: 3 * length - 2 * @doorways().size }])
}

// A pack holds 2, and it takes 1 for every 3 m2 of finish and for every 7 m of framing.
fn Counts.packs(self) -> Int { (7 * @finish + 3 * @length).ceil_div(2 * 21) }

// ## The real thing

fn Stroke.point_at(self, along: Int) -> Point {
  (x, y) = if @is_vertical { (@line, along) } else { (along, @line) }
  Point { x: 1000 * x, y: 1000 * y }
}

fn Sketch.items(self) -> List<Item> {
  var items = List<Item>()
  doorways = @doorways()
  for at, wall in @walls() {
    id = "wall {at}"
    items.push(:wall(DrawnWall { id, from: wall.point_at(wall.from), to: wall.point_at(wall.to) }))
    for edge in wall.edges().filter(edge => doorways.has(edge)) {
      offset = 1000 * min((edge.along - wall.from).abs(), (edge.along + 1 - wall.from).abs())
      items.push(:door(Door { id: "{edge}", wall: id, offset, width: 1000, height: 2000 }))
    }
  }

  for at, (x, y) in @labels {
    items.push(:label(Label { id: "{at}", at: Point { x: 1000 * x + 500, y: 1000 * y + 500 } }))
  }

  items
}

fn plan_of(sketches: [Sketch]) -> Frozen<Plan> {
  var plan = Plan("test", "0").after(
    :set_recipes(
      [Material { id: "glue", unit: "kg", pack: 2 }],
      [
        Recipe {
          id: "room",
          uses: [Use { material: "glue", amount: 1, per: 3, of: :finish_area }],
        },
        Recipe {
          id: "wall",
          uses: [Use { material: "glue", amount: 1, per: 7, of: :framing_length }],
        },
      ],
    )
  )
  settings = Settings { height: 3000, room_recipe: "room", wall_recipe: "wall" }
  for at, sketch in sketches {
    plan =
      plan.after(:set_floor("{at}", settings)).after(:draw("{at}", Edit { put: sketch.items() }))
  }

  Frozen.of(plan)
}

fn lines_of(take source: Source) -> List<json.Tree> {
  var streams = Streams(), text = ""
  streams.start(1, source)
  while not streams.is_empty() { text.add(streams.next_batch()) }
  text.lines().map(line => json.parse(line).tree())
}

fn of_type(lines: [json.Tree], type_name: Str) -> List<json.Tree> {
  lines.filter(line => line.at("type").as_text() == type_name)
}

// Returns 0 for a measure that this kind of line doesn't have.
fn whole(line: json.Tree, name: Str) -> Int {
  if line.at(name).has_value() { line.at(name).decimal(0, 1_000_000, 0) } else { 0 }
}

fn counts_in(line: json.Tree) -> Counts {
  Counts {
    floor: whole(line, "floor_area"),
    finish: whole(line, "finish_area"),
    baseboard: whole(line, "baseboard"),
    length: whole(line, "framing_length"),
    framed: whole(line, "framing_area"),
  }
}

fn check_total(plan: Frozen<Plan>, line: json.Tree, expected: Counts) {
  expect counts_in(line) == expected
  expect line.at("materials").list(f: each => each.at("packs").int()).sum() == expected.packs()

  behind = lines_of(:trace(Trace(1, plan, line.at("handle").decode<Handle>().scope, none)))
  floors = of_type(behind, "room").map(room => Counts { floor: whole(room, "floor_area") })
  walls = (of_type(behind, "side") + of_type(behind, "wall")).map(each => counts_in(each))
  expect sum_of(floors + walls) == expected
}

test "every total, and what its handle leads to, agrees with counting" (
  lower: Sketch,
  upper: Sketch,
) {
  sketches = [lower, upper]
  plan = plan_of(sketches)
  lines = lines_of(:totals(Totals(1, plan)))

  for at, sketch in sketches {
    on_floor = lines.filter(line => line.at("floor").as_text() == "{at}")
    rooms = of_type(on_floor, "room")
    expected_rooms = sketch.room_counts()
    expect rooms.size == expected_rooms.size
    for number, room in rooms { check_total(plan, room, expected_rooms[number]) }

    total = of_type(on_floor, "floor")[0]
    check_total(plan, total, sketch.counts())

    closed = sketch.closed_rooms()
    problems = of_type(on_floor, "unclosed")
    for id, square in sketch.labels {
      is_reported = problems.any(line => line.at("label").as_text() == "{id}")
      expect is_reported == not closed.any(room => room.has(square))
    }

    expect total.at("complete").bool() == problems.is_empty()
  }

  building = of_type(lines, "done")[0]
  check_total(plan, building, sum_of([lower.counts(), upper.counts()]))
  expect building.at("complete").bool() == of_type(lines, "unclosed").is_empty()
}

// A floor with just enough recipes for its sum to be a long one.
fn totals_of_many_recipes(id: Int) -> Totals {
  ids = List.filled_by(21, at => "{at}")
  recipes = ids.map(name => Recipe {
    id: name,
    uses: [Use { material: "glue", amount: 1, of: :framing_length }],
  })

  put = List.filled_by(21, y => Item.wall(DrawnWall {
    id: ids[y],
    from: Point { x: 0, y },
    to: Point { x: 1000, y },
    recipe: ids[y],
  }))

  plan = Plan("test", "0")
    .after(:set_recipes([Material { id: "glue", unit: "kg", pack: 1 }], recipes))
    .after(:set_floor("0", Settings { height: 3000 }))
    .after(:draw("0", Edit { put }))
  Totals(id, Frozen.of(plan))
}

test "totals that wait for a sum hold up no other stream, and a canceled one's sum is dropped" {
  var streams = Streams()
  for id in 1..=3 { streams.start(id, :totals(totals_of_many_recipes(id))) }
  streams.start(4, :totals(Totals(4, plan_of([]))))
  var text = ""
  while streams.has_batch() { text.add(streams.next_batch()) }
  expect text.count(`"type":"done"`) == 1 and text.count(`"type":"floor"`) == 0

  first = Sums.begin() else panic("three are waiting")
  expect (streams.cancel(1), streams.cancel(2)) == (1, 1)
  Sums.finish(long_sums.make(first, exact.no_pause))
  expect streams.next_batch() == ""

  third = Sums.begin() else panic("one is waiting")
  expect not streams.is_empty()
  Sums.finish(long_sums.make(third, exact.no_pause))
  expect streams.next_batch().starts_with(`{"id":3,"type":"floor"`)
}

test "totals that are canceled just after their sum is made send no more, and the next go on" {
  var streams = Streams()
  for id in 1..=2 { streams.start(id, :totals(totals_of_many_recipes(id))) }
  while streams.has_batch() { _ = streams.next_batch() }
  Sums.finish(long_sums.make(Sums.begin() else panic("two are waiting"), exact.no_pause))
  expect streams.has_batch() and Sums.begin() is none

  expect streams.cancel(1) == 1
  expect streams.next_batch() == "" and Sums.begin()?.id == 2
}
