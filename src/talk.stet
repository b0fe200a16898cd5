// Handles one connection: it reads each line, parses it, and sends the answer.
import net
import sockets { Sockets }
import tasks
import server/listener
import ./memory
import ./names { Name }
import ./plan { Change }
import ./pointing
import ./protocol { Parsed, Request }
import ./refusal { Refusal }
import ./replies
import ./state
import ./streams { Streams }
import ./totals { Totals }
import ./tracing { Trace }

const max_line_size = 4 << 20
const max_size_to_parse_inline = 64 << 10
const max_read_ahead = 4 * max_line_size
const max_unsent_size = 16 << 10
const max_requests_between_batches = 64  // so that a flood of questions can't starve the totals
const never_woken = tasks.Notify.new()

pub const options: listener.Options = listener.Options {
  idle_timeout: 1h,
  read_timeout: 30s,
  shutdown_timeout: 4s,
  queues_new_callers: false,  // A new client may only want to point, so it mustn't wait for totals.
  files_per_connection: 0,
  memory_per_connection: 256 << 10,
  limits: tasks.Limits { cpu: :per_slice(10s), memory: 256 << 20 },
}

pub fn handle_connection(edit connection: listener.Connection) {
  limit_unsent_output(connection)
  var streams = Streams()
  complaint = answer_requests(edit connection, edit streams)
  finish_streams(edit connection, edit streams)
  if complaint is some(refusal) { send(edit connection, replies.goodbye(refusal)) }
}

// Goes on until there are no more requests, and returns what was wrong with the rest of the input.
fn answer_requests(edit connection: listener.Connection, edit streams: Streams) -> Refusal? {
  loop {
    for _ in 0..max_requests_between_batches {
      line = next_line(edit connection, streams) catch reason {
        return match reason {
          :closed if connection.buffered().trim().is_empty() => none
          :closed => Refusal(:bad_request, "a request ends with a newline")
          :too_long => Refusal(:over_limit, "a line may have {max_line_size} bytes")
          :full | :idle | :draining | :stopped(_) | :aborted => fail reason
        }
      }

      reply = respond(line else break, edit streams)
        else return Refusal(:bad_request, "a request is a JSON object with an integer id")
      send(edit connection, reply)
    }

    send_batch(edit connection, edit streams)
  }
}

// The system would otherwise hold megabytes of totals for a slow reader, ahead of any later answer.
// If it doesn't have the option, answers are just slower.
fn limit_unsent_output(connection: listener.Connection) {
  _ = Sockets.set_option(connection.socket, :unsent_limit, :number(max_unsent_size))
}

// Waits for a line only if there's nothing else to do.
fn next_line(edit connection: listener.Connection, streams: Streams) -> List<u8>? {
  if not streams.is_empty() {
    return connection.read_line_or(max_line_size, never_woken, () => true)
  }

  connection.mark_idle()  // A shutdown doesn't wait for a connection that is between requests.
  connection.read_line(max_line_size)
}

// However its input ended, a client may still be reading what it asked for before.
fn finish_streams(edit connection: listener.Connection, edit streams: Streams) {
  while not streams.is_empty() { send_batch(edit connection, edit streams) }
}

fn send_batch(edit connection: listener.Connection, edit streams: Streams) {
  send(edit connection, streams.next_batch())
  if not tasks.yield_now() { fail listener.EndReason.aborted }
}

// A client may send a whole plan before it reads anything, so this mustn't stop reading.
fn send(edit connection: listener.Connection, text: Str) {
  if not text.is_empty() { connection.send_while_reading(text, max_read_ahead) }
}

// Returns none if the line isn't a request at all.
fn respond(line: [u8], edit streams: Streams) -> Text? {
  match parse(line) {
    :request(id, request) => answer(id, request, edit streams) catch refusal {
      replies.refused(id, refusal)
    }
    :refused(id, refusal) => replies.refused(id, refusal)
    :foreign => none
  }
}

// A whole floor takes tens of milliseconds to parse, which other clients shouldn't wait for.
fn parse(line: [u8]) -> Parsed {
  if line.size <= max_size_to_parse_inline { return protocol.parse(line) }
  parsed = memory.compute(() => protocol.parse(line)) catch refusal {
    return protocol.refuse(line, refusal)
  }

  parsed else fail listener.EndReason.aborted
}

// Returns what to send at once, which is nothing if the answer is streamed.
fn answer(id: Int, request: Request, edit streams: Streams) -> Text {
  match request {
    :set_floor(set) => change_plan(id, set.plan, :set_floor(set.floor, set.settings.value))
    :draw(draw) => change_plan(id, draw.plan, :draw(draw.floor, draw.change.value))
    :set_recipes(set) => change_plan(id, set.plan, :set_recipes(set.materials, set.recipes))
    :remove_floor(remove) => change_plan(id, remove.plan, :remove_floor(remove.floor))
    :remove_plan(remove) => {
      state.remove_plan(remove.plan)
      replies.done(id)
    }
    :room(ask) => pointing.answer(id, state.latest(ask.plan, :pointing), ask.floor, ask.at)
    :totals(ask) => {
      streams.start(id, :totals(Totals(id, state.latest(ask.plan, :totals))))
      ""
    }
    :trace(ask) => {
      plan = state.revision_of(ask.handle)
      streams.start(id, :trace(Trace(id, plan, ask.handle.scope, ask.material)))
      ""
    }
    :cancel(cancel) => {
      last_line = replies.refused(cancel.request, Refusal(:canceled, "it was canceled"))
      last_line.repeat(streams.cancel(cancel.request)) + replies.done(id)
    }
  }
}

fn change_plan(id: Int, plan: Name, change: Change) -> Text {
  replies.edited(id, state.change_plan(plan, change))
}

pub fn send_goodbye(socket: net.Conn, reason: listener.EndReason) {
  if reason is :full {
    _ = Net.write(socket, replies.goodbye(Refusal(:over_limit, "the server is full")))
  }
}
