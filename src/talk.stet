// Handles one connection: it reads each line, parses it, and sends the answer.
import net
import sockets { Sockets }
import tasks
import server/listener
import ./long_sums { Sums }
import ./memory
import ./names { Name }
import ./plan { Change }
import ./pointing
import ./protocol { Parsed, Request }
import ./refusal { Refusal }
import ./replies
import ./pacing { Pacer, send }
import ./state
import ./streams { Source }
import ./totals { Totals }
import ./tracing { Trace }

const max_line_size = 4 << 20
const max_size_to_parse_inline = 64 << 10
const max_unsent_size = 16 << 10

pub const options: listener.Options = listener.Options {
  idle_timeout: 1h,
  read_timeout: 30s,
  shutdown_timeout: 4s,
  queues_new_callers: false,  // A new client may only want to point, so it mustn't wait for totals.
  files_per_connection: 0,
  memory_per_connection: 256 << 10,
  limits: tasks.Limits { cpu: :per_slice(10s), memory: 256 << 20 },
}

pub fn handle_connection(edit connection: listener.Connection) {
  limit_unsent_output(connection)
  with Sums = long_sums.Desk() {
    tasks.cancel_when(() => converse(edit connection), () => long_sums.make_each())
  }
}

fn converse(edit connection: listener.Connection) {
  var pacer = Pacer()
  complaint = answer_requests(edit connection, edit pacer)
  pacer.finish_streams(edit connection)
  if complaint is some(refusal) { send(edit connection, replies.goodbye(refusal)) }
}

// Goes on until there are no more requests, and returns what was wrong with the rest of the input.
fn answer_requests(edit connection: listener.Connection, edit pacer: Pacer) -> Refusal? {
  loop {
    line = match take pacer.next_input(edit connection, max_line_size) {
      :line(line) => line
      :ended(reason) => return complaint_about(reason, connection)
    }

    reply = reply_to_line(line, edit connection, edit pacer)
      else return Refusal(:bad_request, "a request is a JSON object with an integer id")
    send(edit connection, reply)
  }
}

// It fails if the connection can't go on for long enough to finish its streams.
fn complaint_about(reason: listener.EndReason, connection: listener.Connection) -> Refusal? {
  match reason {
    :closed if connection.buffered().trim().is_empty() => none
    :closed => Refusal(:bad_request, "a request ends with a newline")
    :too_long => Refusal(:over_limit, "a line may have {max_line_size} bytes")
    :full | :idle | :draining | :stopped(_) | :aborted => fail reason
  }
}

// The system would otherwise hold megabytes of totals for a slow reader, ahead of any later answer.
// If it doesn't have the option, answers are just slower.
fn limit_unsent_output(connection: listener.Connection) {
  _ = Sockets.set_option(connection.socket, :unsent_limit, :number(max_unsent_size))
}

// What's left to do for a request, once the plans have been read or changed.
type Outcome = reply(Text) | start_stream(Source) | cancel_streams(id: Int)

// Returns what to send at once, or none if the line isn't a request at all.
fn reply_to_line(line: [u8], edit connection: listener.Connection, edit pacer: Pacer) -> Text? {
  match parse(line, edit connection, edit pacer) {
    :request(id, request) => {
      outcome = if request.is_question() {
        apply_to_plans(id, request)
      } else {
        pacer.stream_during(edit connection, () => apply_to_plans(id, request))
      }

      apply_to_streams(id, outcome, edit pacer)
    }
    :refused(id, refusal) => replies.refused(id, refusal)
    :foreign => none
  }
}

// A whole floor takes tens of milliseconds to parse, which other clients shouldn't wait for.
fn parse(line: [u8], edit connection: listener.Connection, edit pacer: Pacer) -> Parsed {
  if line.size <= max_size_to_parse_inline { return protocol.parse(line) }
  parsed = pacer.stream_during(edit connection, () => {
    memory.compute(() => protocol.parse(line)) catch refusal { protocol.refuse(line, refusal) }
  })

  parsed else fail listener.EndReason.aborted
}

fn apply_to_plans(id: Int, request: Request) -> Outcome {
  match request {
    :set_floor(set) => change_plan(id, set.plan, :set_floor(set.floor, set.settings.value))
    :draw(draw) => change_plan(id, draw.plan, :draw(draw.floor, draw.change.value))
    :set_recipes(set) => change_plan(id, set.plan, :set_recipes(set.materials, set.recipes))
    :remove_floor(remove) => change_plan(id, remove.plan, :remove_floor(remove.floor))
    :remove_plan(remove) => {
      state.remove_plan(remove.plan)
      :reply(replies.done(id))
    }
    :room(ask) => :reply(pointing.answer(id, state.latest(ask.plan, :pointing), ask.floor, ask.at))
    :totals(ask) => :start_stream(:totals(Totals(id, state.latest(ask.plan, :totals))))
    :trace(ask) => {
      plan = state.revision_of(ask.handle)
      :start_stream(:trace(Trace(id, plan, ask.handle.scope, ask.material)))
    }
    :cancel(cancel) => :cancel_streams(cancel.request)
  } catch refusal {
    :reply(replies.refused(id, refusal))
  }
}

fn change_plan(id: Int, plan: Name, change: Change) -> Outcome {
  :reply(replies.edited(id, state.change_plan(plan, change)))
}

// Returns what to send at once, which is nothing if the answer is streamed.
fn apply_to_streams(id: Int, take outcome: Outcome, edit pacer: Pacer) -> Text {
  match take outcome {
    :reply(text) => text
    :start_stream(source) => {
      pacer.start_stream(id, source) catch refusal { return replies.refused(id, refusal) }
      ""
    }
    :cancel_streams(request) => {
      last_line = replies.refused(request, Refusal(:canceled, "it was canceled"))
      last_line.repeat(pacer.cancel_streams(request)) + replies.done(id)
    }
  }
}

pub fn send_goodbye(socket: net.Conn, reason: listener.EndReason) {
  if reason is :full {
    _ = Net.write(socket, replies.goodbye(Refusal(:over_limit, "the server is full")))
  }
}
