// Handles one connection: it reads each line, parses it, and sends the answer.
import net
import tasks
import server/listener
import ./names { Name }
import ./plan { Change }
import ./pointing
import ./protocol { Request }
import ./refusal { Refusal }
import ./replies
import ./state

const max_line_size = 4 << 20

pub const options: listener.Options = listener.Options {
  idle_timeout: 1h,
  read_timeout: 30s,
  shutdown_timeout: 4s,
  files_per_connection: 0,
  memory_per_connection: 256 << 10,
  limits: tasks.Limits { cpu: :per_slice(10s), memory: 256 << 20 },
}

pub fn handle_connection(edit connection: listener.Connection) {
  loop {
    connection.mark_idle()  // A shutdown doesn't wait for a connection that is between requests.
    reply = match protocol.parse(connection.read_line(max_line_size)) {
      :request(id, request) => answer(id, request) catch refusal { replies.refused(id, refusal) }
      :refused(id, refusal) => replies.refused(id, refusal)
      :foreign => {
        refusal = Refusal(:bad_request, "a request is a JSON object with an integer id")
        return connection.send(replies.goodbye(refusal))
      }
    }

    connection.send(reply)
  }
}

fn answer(id: Int, request: Request) -> Text {
  match request {
    :set_floor(set) => change_plan(id, set.plan, :set_floor(set.floor, set.settings.value))
    :draw(draw) => change_plan(id, draw.plan, :draw(draw.floor, draw.change.value))
    :set_recipes(set) => change_plan(id, set.plan, :set_recipes(set.materials, set.recipes))
    :remove_floor(remove) => change_plan(id, remove.plan, :remove_floor(remove.floor))
    :remove_plan(remove) => {
      state.remove_plan(remove.plan)
      replies.done(id)
    }
    :room(ask) => pointing.answer(id, state.latest(ask.plan), ask.floor, ask.at)
  }
}

fn change_plan(id: Int, plan: Name, change: Change) -> Text {
  replies.edited(id, state.change_plan(plan, change))
}

pub fn send_goodbye(socket: net.Conn, reason: listener.EndReason) {
  message: Text = match reason {
    :full => "the server is full"
    :too_long => "a line may have {max_line_size} bytes"
    :draining | :idle | :stopped(_) | :closed | :aborted => return
  }

  _ = Net.write(socket, replies.goodbye(Refusal(:over_limit, message)))
}
