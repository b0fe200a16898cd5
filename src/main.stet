// quantities --listen HOST:PORT
//
// Finds the rooms in floor plans, and measures their materials. README.md has the protocol.

import cli
import net
import tasks
import server/listener
import ./state { Plans }
import ./talk

data Options is cli.Cli {
  listen: net.Address,  // where drawing tools connect
}

// The exit code is 2 for a bad option, and 1 for any other failure.
fn main() {
  address = cli.read<Options>("quantities").listen
  with Plans = state.new() {
    has_listened = listener.serve(
      address.host,
      address.port,
      talk.options,
      port => Console.line("listening on {address.line_with_port(port)}"),
      connection => talk.handle_connection(edit connection),
      talk.send_goodbye,
    )
    if not has_listened { tasks.quit(1) }
  }
}
