// Totals and traces among the other requests of their connection.
import tasks
import server/scenarios { send_sigterm, wait, write_bytes, write_bytes_until }
import ./client { ask, edited, materials, members, of_type, refused, request, send, with_id }
import ./requests {
  canceling, catalog_of, grid, ground, house, label, material, on_floor, plan, pointing, putting,
  recipe, removing, settings, tracing, wall, with_recipe,
}
import ./scenes { put, set_floor, totals, trace_of, with_server, with_two_rooms }

with scenarios

// Its totals are several times what a connection's buffers hold.
fn with_many_rooms(scenario: fn()) {
  with_server(() => {
    set_floor(settings())
    expect put(grid(40)) == edited(2)
    scenario()
  })
}

type SmallId = Int where 1 <= it <= 3

// ## Overtaking

test "edits and questions overtake totals, which keep to their own revision" {
  with_many_rooms(() => {
    lines = send(
      "tool",
      request(1, "totals", house())
        + request(2, "draw", removing("x0"))
        + request(3, "room", pointing())
        + request(4, "totals", house()),
    )
    expect members(lines[1], "id revision found") == "3 3 unclosed"
    (before, after) = (with_id(lines, 1), with_id(lines, 4))
    expect members(before[1602], "type revision floor_area") == "done 2 1600.000000"
    expect members(after[after.size - 1], "type revision floor_area") == "done 3 1560.000000"

    // The two totals take turns.
    expect lines.find(after[0]) is some(at) and at < 200
  })
}

test "a question that comes while totals are being sent is answered before they end" {
  with_many_rooms(() => {
    first = write_bytes_until("tool", request(1, "totals", house()), 0s, _ => true)
    wait(1s)  // The server sends what fits, and then has to wait for this client to read.
    expect members(send("other", request(1, "room", pointing()))[0], "found") == "room"

    rest = write_bytes("tool", request(2, "room", pointing()), 1s)
    lines = concat([first.bytes(), rest.bytes()]).utf8_lossy().lines().map(line => copy line)
    expect lines.size == 1604
    expect lines.find(with_id(lines, 2)[0]) is some(at) and at < 1200
  })
}

test "edits and questions overtake a trace, which keeps to its own revision" {
  with_many_rooms(() => {
    total = totals()[1602]
    lines = send(
      "tool",
      request(1, "trace", tracing(members(total, "handle")))
        + request(2, "room", pointing())
        + request(3, "remove_plan", house()),
    )
    expect lines[..2].map(line => members(line, "id type")) == ["2 done", "3 done"]
    traced = with_id(lines, 1)

    // Each room has four sides, and there are 82 walls.
    expect traced.size == 1 + 5 * 1600 + 82 + 1
    expect members(traced[traced.size - 1], "type revision") == "done 2"
  })
}

test "totals that are asked for during others' edits each describe one revision" {
  with_two_rooms(() => {
    answers = simulate(only: [], () => tasks.map_index(3, i => {
      x = 1000 * (i + 1)
      drawn = request(2, "draw", putting([wall("{i}", x, 0, x, 3000)]))
      with_id(send("client-{i}", drawn + request(1, "totals", house())), 1)
    }))

    for lines in answers {
      // Each revision has as many rooms as its number, and adds 3 m of wall.
      rooms = of_type(lines, "room").size
      total = lines[lines.size - 1]
      expect members(total, "revision framing_length") == "{rooms} {15 + 3 * rooms}.000"
      expect of_type(trace_of(total), "wall").size == 3 + rooms
    }
  })
}

// ## How a stream ends

test "canceled totals end with an error, and a connection has only so many" {
  with_many_rooms(() => {
    starts = List.filled_by(257, id => request(id, "totals", house()))
    cancels = List.filled_by(257, id => request(1000, "cancel", canceling(id)))
    lines = send("tool", (starts + cancels).join(""))
    for id in 0..257 {
      last = with_id(lines, id).last() else panic("every request is answered")
      expect members(last, "code") == if id < 256 { "canceled" } else { "busy" }
    }

    expect with_id(lines, 1000).size == 257
  })
}

test "canceling an id that two totals share ends each with an error" {
  with_many_rooms(() => {
    lines =
      send("tool", request(1, "totals", house()).repeat(2) + request(2, "cancel", canceling(1)))
    expect of_type(lines, "error") == List.filled(2, refused("canceled", "it was canceled"))
  })
}

type Asked = totals | trace | room | draw | unknown | cancel(SmallId)

test "each request gets one last line, whatever is sent around it" (
  requests: List<(SmallId, Asked)>,
  ends_with_nonsense: Bool,
) {
  with_two_rooms(() => {
    handle = members(totals()[4], "handle")
    sent = requests.map(((id, asked)) => match asked {
      :totals => request(id, "totals", house())
      :trace => request(id, "trace", tracing(handle))
      :room => request(id, "room", pointing())
      :draw => request(id, "draw", ground())
      :unknown => request(id, "demolish", ground())
      :cancel(other) => request(id, "cancel", canceling(other))
    })

    lines = send("tool", sent.join("") + if ends_with_nonsense { "hello\n" } else { "" })
    last_lines = of_type(lines, "done") + of_type(lines, "error")
    for id in 1..=3 {
      expect with_id(last_lines, id).size == requests.count(each => each.0 == id)
    }
  })
}

test "totals that were asked for before a blank line are sent before the connection closes" {
  with_two_rooms(() => {
    lines = send("tool", request(1, "totals", house()) + "\n")
    expect lines.map(line => members(line, "type")).join(" ") == "start room room floor done error"
  })
}

test "a shutdown lets totals that are under way finish" {
  with_many_rooms(() => {
    first = write_bytes_until("tool", request(1, "totals", house()), 0s, _ => true)
    wait(1s)
    (_, rest) = tasks.all(
      () => send_sigterm(),
      () => {
        wait(500ms)
        write_bytes("tool", "", 1s)
      },
    )
    lines = concat([first.bytes(), rest.bytes()]).utf8_lossy().lines().map(line => copy line)
    expect members(lines[1602], "type floor_area") == "done 1600.000000"
  })
}

// ## Long sums

// Two floors have 25 rooms each. Every room has a recipe of its own, which takes this much per m2.
fn draw_many_recipes(name: Str, amount: Int) {
  recipes = List.filled_by(25, at => recipe("{at}", "m", "{amount}", "floor_area"))
  _ = ask("set_recipes", catalog_of([material("m", "kg", "1")], recipes, plan(name)))

  labels = List.filled_by(
    25,
    at => with_recipe(label("{at}", at / 5 * 1000 + 1, at % 5 * 1000 + 1), "{at}"),
  )
  for floor in ["lower", "upper"] {
    set_floor(settings(on_floor(floor, name)))
    expect members(ask("draw", putting(grid(5) + labels, on_floor(floor, name))), "type") == "done"
  }
}

type DuringSums = totals(SmallId) | cancel(SmallId) | flood | draw

test "each long sum goes to its own totals, whatever is canceled or asked around it" (
  requests: [DuringSums; 8],
) {
  with_server(() => {
    for id in 1..=3 { draw_many_recipes("{id}", id) }
    lower = on_floor("lower", "1")

    // A flood of questions lets a batch through, so that what follows it finds a sum under way.
    flood = request(9, "room", pointing(place: lower)).repeat(64)
    sent = requests.map(asked => match asked {
      :totals(id) => request(id, "totals", plan("{id}"))
      :cancel(id) => request(9, "cancel", canceling(id))
      :flood => flood
      :draw => request(9, "draw", lower)
    })

    lines = simulate(only: [], () => send("tool", sent.join("")))
    for id in 1..=3 {
      own = with_id(lines, id)
      (floors, buildings) = (of_type(own, "floor"), of_type(own, "done"))
      expect floors.all(line => materials(line) == ["m {25 * id}.000000 {25 * id}"])
      expect buildings.all(line => materials(line) == ["m {50 * id}.000000 {50 * id}"])
      expect buildings.size + of_type(own, "error").size
        == requests.count(each => each == :totals(id))
      expect floors.size >= 2 * buildings.size
    }
  })
}

test "totals that wait for long sums are sent before the connection closes" {
  with_server(() => {
    draw_many_recipes("house", 1)
    lines = send("tool", request(1, "totals", house()).repeat(3) + "\n")
    expect of_type(with_id(lines, 1), "done").map(line => materials(line))
      == List.filled(3, ["m 50.000000 50"])
    expect members(lines[lines.size - 1], "type code") == "error bad_request"
  })
}
