// These tests run the real main on a simulated network and clock, so a wait takes no time and a
// race can be repeated. Each such test is a scene. Those here are about the connection itself, and
// each other subject has a file whose name ends in _scenes.
import server/scenarios { checkpoint, send_sigterm, write_bytes }
import ./client { ask, edited, refused, request, send }
import ./requests { ground, house, settings }
import ./scenes { with_server }

with scenarios

test "a bad request is refused by its id, and the connection goes on" {
  with_server(() => {
    expect ask("set_floor", settings(height: 0))
      == refused("bad_request", `"height": must be 1 to 50000`)
    expect ask("set_floor", settings().put("hieght", 1)).contains("bad_request")
    expect ask("demolish", ground()).contains("bad_request")
    expect ask("set_floor", settings()) == edited(1)
  })
}

test "a line that isn't a request closes the connection, and the lines after it aren't run" {
  with_server(() => {
    later = request(1, "set_floor", settings())
    reply = write_bytes("stranger", each("hello\n", "\{}\n", "[1]\n") + later, 1s)
    expect reply.bytes().starts_with(`{"type":"error","code":"bad_request"`)
    expect reply.is_closed()
    expect ask("remove_plan", house()) == refused("not_found", "there is no plan house")
  })
}

test "a shutdown doesn't wait for an idle client" {
  with_server(() => {
    expect ask("set_floor", settings()) == edited(1)
    since = checkpoint()
    send_sigterm()
    expect since.exit_codes() == [0]
    expect checkpoint().at - since.at < 1000
  })
}

test "a long line is answered in its turn, like a short one" {
  with_server(() => {
    long = " ".repeat(70_000) + request(1, "set_floor", settings())
    expect send("tool", long + request(1, "remove_floor", ground())) == [edited(1), edited(2)]
  })
}
