// These tests run the real main on a simulated network and clock, so a wait takes no time and a
// race can be repeated.
import tasks
import server/scenarios { checkpoint, send_sigterm, write_bytes }
import ./client { ask, edited, refused, request, send }

with scenarios

fn with_server(scenario: fn()) {
  scenarios.run(main, settings: ["--listen", "127.0.0.1:8090"], scenario)
}

const ground = `"plan":"house","floor":"ground"`

// ## Connections

test "a bad request is refused by its id, and the connection goes on" {
  with_server(() => {
    expect ask("set_floor", ground + `,"height":0`)
      == refused("bad_request", `"height": must be 1 to 50000`)
    expect ask("set_floor", ground + `,"height":2500,"hieght":1`).contains("bad_request")
    expect ask("demolish", ground).contains("bad_request")
    expect ask("set_floor", ground + `,"height":2500`) == edited(1)
  })
}

test "a line that isn't a request closes the connection, and the lines after it aren't run" {
  with_server(() => {
    later = request(1, "set_floor", ground + `,"height":2500`)
    reply = write_bytes("stranger", each("hello\n", "\{}\n", "[1]\n") + later, 1s)
    expect reply.bytes().starts_with(`{"type":"error","code":"bad_request"`)
    expect reply.is_closed()
    expect ask("remove_plan", `"plan":"house"`) == refused("not_found", "there is no plan house")
  })
}

test "a shutdown doesn't wait for an idle client" {
  with_server(() => {
    expect ask("set_floor", ground + `,"height":2500`) == edited(1)
    since = checkpoint()
    send_sigterm()
    expect since.exit_codes() == [0]
    expect checkpoint().at - since.at < 1000
  })
}

// ## Plans and floors

test "each edit makes a revision, and a refused one doesn't" {
  with_server(() => {
    expect ask("set_floor", ground + `,"height":2500`) == edited(1)
    expect ask("remove_floor", ground) == edited(2)
    expect ask("remove_floor", ground) == refused("not_found", "there is no floor ground")
    expect ask("set_floor", ground + `,"height":2500`) == edited(3)
    expect ask("remove_plan", `"plan":"house"`) == `{"id":1,"type":"done"}`
    expect ask("set_floor", ground + `,"height":2500`) == edited(1)
  })
}

test "clients that edit at once each get a revision of their own" {
  with_server(() => {
    replies = simulate(only: [], () => tasks.map_index(3, i => {
      send(
        "client-{i}",
        request(1, "set_floor", `"plan":"house","height":2500,"floor":` + "\"{i}\""),
      )[0]
    }))

    expect replies.sorted() == [edited(1), edited(2), edited(3)]
  })
}
