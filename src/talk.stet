// Handles one connection: it reads each line, parses it, and sends the answer.
import net
import sockets { Sockets }
import tasks
import server/listener
import ./long_sums { Sums }
import ./memory
import ./names { Name }
import ./plan { Change }
import ./pointing
import ./protocol { Parsed, Request }
import ./refusal { Refusal }
import ./replies
import ./sending { send, send_batch, while_streaming }
import ./state
import ./streams { Source, Streams }
import ./totals { Totals }
import ./tracing { Trace }

const max_line_size = 4 << 20
const max_size_to_parse_inline = 64 << 10
const max_unsent_size = 16 << 10
const max_requests_between_batches = 64  // so that a flood of questions can't starve the totals

pub const options: listener.Options = listener.Options {
  idle_timeout: 1h,
  read_timeout: 30s,
  shutdown_timeout: 4s,
  queues_new_callers: false,  // A new client may only want to point, so it mustn't wait for totals.
  files_per_connection: 0,
  memory_per_connection: 256 << 10,
  limits: tasks.Limits { cpu: :per_slice(10s), memory: 256 << 20 },
}

pub fn handle_connection(edit connection: listener.Connection) {
  limit_unsent_output(connection)
  with Sums = long_sums.Desk() {
    tasks.cancel_when(() => converse(edit connection), () => long_sums.make_each())
  }
}

fn converse(edit connection: listener.Connection) {
  var streams = Streams()
  complaint = answer_requests(edit connection, edit streams)
  finish_streams(edit connection, edit streams)
  if complaint is some(refusal) { send(edit connection, replies.goodbye(refusal)) }
}

// Goes on until there are no more requests, and returns what was wrong with the rest of the input.
fn answer_requests(edit connection: listener.Connection, edit streams: Streams) -> Refusal? {
  loop {
    for _ in 0..max_requests_between_batches {
      line = next_line(edit connection, streams) catch reason {
        return match reason {
          :closed if connection.buffered().trim().is_empty() => none
          :closed => Refusal(:bad_request, "a request ends with a newline")
          :too_long => Refusal(:over_limit, "a line may have {max_line_size} bytes")
          :full | :idle | :draining | :stopped(_) | :aborted => fail reason
        }
      }

      reply = respond(line else break, edit connection, edit streams)
        else return Refusal(:bad_request, "a request is a JSON object with an integer id")
      send(edit connection, reply)
      if streams.is_due() { break }
    }

    send_batch(edit connection, edit streams)
  }
}

// The system would otherwise hold megabytes of totals for a slow reader, ahead of any later answer.
// If it doesn't have the option, answers are just slower.
fn limit_unsent_output(connection: listener.Connection) {
  _ = Sockets.set_option(connection.socket, :unsent_limit, :number(max_unsent_size))
}

// Waits for a line only if there's nothing else to do.
fn next_line(edit connection: listener.Connection, streams: Streams) -> List<u8>? {
  if not streams.is_empty() {
    return connection.read_line_or(max_line_size, Sums.wait_key(), () => streams.has_batch())
  }

  connection.mark_idle()  // A shutdown doesn't wait for a connection that is between requests.
  connection.read_line(max_line_size)
}

// However its input ended, a client may still be reading what it asked for before.
fn finish_streams(edit connection: listener.Connection, edit streams: Streams) {
  while not streams.is_empty() {
    _ = Sums.wait_key().wait_until(forever, () => streams.has_batch())
    send_batch(edit connection, edit streams)
  }
}

// What's left to do for a request, once any edit has been made.
type Response = reply(Text) | stream(Source) | cancel(request: Int)

// Returns what to send at once, or none if the line isn't a request at all.
fn respond(line: [u8], edit connection: listener.Connection, edit streams: Streams) -> Text? {
  match parse(line, edit connection, edit streams) {
    :request(id, request) if request.is_question() =>
      finish(id, carry_out(id, request), edit streams)
    :request(id, request) => {
      response = while_streaming(edit connection, edit streams, () => carry_out(id, request))
      finish(id, response, edit streams)
    }
    :refused(id, refusal) => replies.refused(id, refusal)
    :foreign => none
  }
}

// A whole floor takes tens of milliseconds to parse, which other clients shouldn't wait for.
fn parse(line: [u8], edit connection: listener.Connection, edit streams: Streams) -> Parsed {
  if line.size <= max_size_to_parse_inline { return protocol.parse(line) }
  parsed = while_streaming(edit connection, edit streams, () => {
    memory.compute(() => protocol.parse(line)) catch refusal { protocol.refuse(line, refusal) }
  })

  parsed else fail listener.EndReason.aborted
}

fn carry_out(id: Int, request: Request) -> Response {
  answer(id, request) catch refusal { :reply(replies.refused(id, refusal)) }
}

fn answer(id: Int, request: Request) -> Response {
  match request {
    :set_floor(set) => change_plan(id, set.plan, :set_floor(set.floor, set.settings.value))
    :draw(draw) => change_plan(id, draw.plan, :draw(draw.floor, draw.change.value))
    :set_recipes(set) => change_plan(id, set.plan, :set_recipes(set.materials, set.recipes))
    :remove_floor(remove) => change_plan(id, remove.plan, :remove_floor(remove.floor))
    :remove_plan(remove) => {
      state.remove_plan(remove.plan)
      :reply(replies.done(id))
    }
    :room(ask) => :reply(pointing.answer(id, state.latest(ask.plan, :pointing), ask.floor, ask.at))
    :totals(ask) => :stream(:totals(Totals(id, state.latest(ask.plan, :totals))))
    :trace(ask) => {
      plan = state.revision_of(ask.handle)
      :stream(:trace(Trace(id, plan, ask.handle.scope, ask.material)))
    }
    :cancel(cancel) => :cancel(cancel.request)
  }
}

fn change_plan(id: Int, plan: Name, change: Change) -> Response {
  :reply(replies.edited(id, state.change_plan(plan, change)))
}

// Returns what to send at once, which is nothing if the answer is streamed.
fn finish(id: Int, take response: Response, edit streams: Streams) -> Text {
  match take response {
    :reply(text) => text
    :stream(source) => {
      streams.start(id, source) catch refusal { return replies.refused(id, refusal) }
      ""
    }
    :cancel(request) => {
      last_line = replies.refused(request, Refusal(:canceled, "it was canceled"))
      last_line.repeat(streams.cancel(request)) + replies.done(id)
    }
  }
}

pub fn send_goodbye(socket: net.Conn, reason: listener.EndReason) {
  if reason is :full {
    _ = Net.write(socket, replies.goodbye(Refusal(:over_limit, "the server is full")))
  }
}
