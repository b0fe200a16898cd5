// Handles one connection: it reads each line, parses it, and sends the answer.
import net
import tasks
import server/listener
import ./protocol { Request }
import ./refusal { Refusal }
import ./replies
import ./state

const max_line_size = 4 << 20

pub const options: listener.Options = listener.Options {
  idle_timeout: 1h,
  read_timeout: 30s,
  shutdown_timeout: 4s,
  files_per_connection: 0,
  memory_per_connection: 256 << 10,
  limits: tasks.Limits { cpu: :per_slice(10s), memory: 256 << 20 },
}

pub fn handle_connection(edit connection: listener.Connection) {
  loop {
    connection.mark_idle()  // A shutdown doesn't wait for a connection that is between requests.
    reply = match protocol.parse(connection.read_line(max_line_size)) {
      :request(id, request) => answer(id, request) catch refusal { replies.refused(id, refusal) }
      :refused(id, refusal) => replies.refused(id, refusal)
      :foreign => {
        refusal = Refusal(:bad_request, "a request is a JSON object with an integer id")
        return connection.send(replies.goodbye(refusal))
      }
    }

    connection.send(reply)
  }
}

fn answer(id: Int, request: Request) -> Text {
  match request {
    :set_floor(set) => {
      replies.edited(id, state.edit_plan(set.plan, plan => plan.set_floor(set.floor, set.height)))
    }
    :remove_floor(remove) => {
      replies.edited(id, state.edit_plan(remove.plan, plan => plan.remove_floor(remove.floor)))
    }
    :remove_plan(remove) => {
      state.remove_plan(remove.plan)
      replies.done(id)
    }
  }
}

pub fn send_goodbye(socket: net.Conn, reason: listener.EndReason) {
  message: Text = match reason {
    :full => "the server is full"
    :too_long => "a line may have {max_line_size} bytes"
    :draining | :idle | :stopped(_) | :closed | :aborted => return
  }

  _ = Net.write(socket, replies.goodbye(Refusal(:over_limit, message)))
}
