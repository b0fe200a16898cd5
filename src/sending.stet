// Writes to a connection, and keeps its streams moving while a request is being worked on.
import tasks
import server/listener
import ./streams { Streams, time_between_batches }

const max_read_ahead = 16 << 20

// A client may send a whole plan before it reads anything, so this mustn't stop reading.
pub fn send(edit connection: listener.Connection, text: Str) {
  if not text.is_empty() { connection.send_while_reading(text, max_read_ahead) }
}

pub fn send_batch(edit connection: listener.Connection, edit streams: Streams) {
  send(edit connection, streams.next_batch())
  if not tasks.yield_now() { fail listener.EndReason.aborted }
  streams.give_way()
}

shared port Work = Progress { finish, has_finished }

type Progress { finished: tasks.Notify, is_over: Bool = false }

fn Progress.finish(edit self) {
  @is_over = true
  @finished.wake_all()
}

fn Progress.has_finished(self) -> Bool { @is_over }

// Does the work, and sends batches whenever that waits. The work is finished even if they can't be
// sent, as it would be on a connection that has no streams.
pub fn while_streaming<T: Owned>(
  edit connection: listener.Connection,
  edit streams: Streams,
  work: concurrent fn() -> T,
) -> T {
  if streams.is_empty() { return work() }

  finished = tasks.Notify.new()
  with Work = Progress { finished } {
    (failure, result) = tasks.all(
      () => {
        send_batches_until(finished, edit connection, edit streams) catch reason {
          return some(reason)
        }

        none
      },
      () => {
        done = work()
        Work.finish()
        done
      },
    )

    if failure is some(reason) { fail reason }
    result
  }
}

fn send_batches_until(
  finished: tasks.Notify,
  edit connection: listener.Connection,
  edit streams: Streams,
) {
  var due = streams.due
  while not streams.is_empty() {
    if finished.wait_until(due - Clock.monotonic(), () => Work.has_finished()) { return }
    send_batch(edit connection, edit streams)
    due += time_between_batches  // If this one was late, the next makes up for it.
  }
}
