// Writes to a connection, and keeps its streams moving while a request is being worked on.
import tasks
import server/listener
import ./long_sums { Sums }
import ./streams { Streams, time_between_batches }

const max_read_ahead = 16 << 20

// A client may send a whole plan before it reads anything, so this mustn't stop reading.
pub fn send(edit connection: listener.Connection, text: Str) {
  if not text.is_empty() { connection.send_while_reading(text, max_read_ahead) }
}

// It's false while every stream waits for a long sum. `Sums.wait_key` is woken when that changes.
pub fn has_batch(streams: Streams) -> Bool { streams.has_batch() or Sums.has_answer() }

pub fn send_batch(edit connection: listener.Connection, edit streams: Streams) {
  if Sums.collect() is some(sum) { send(edit connection, streams.finish_sum(sum)) }
  batch = streams.next_batch()
  if Sums.is_free() and streams.begin_sum() is some(totals) { Sums.ask(totals) }
  send(edit connection, batch)
  if not tasks.yield_now() { fail listener.EndReason.aborted }
  streams.give_way()
}

shared port Work = Progress { finish, has_finished }

type Progress { finished: tasks.Notify, is_over: Bool = false }

fn Progress.finish(edit self) {
  @is_over = true
  @finished.wake_all()
}

fn Progress.has_finished(self) -> Bool { @is_over }

// Does the work, and sends batches whenever that waits. The work is finished even if they can't be
// sent, as it would be on a connection that has no streams.
pub fn while_streaming<T: Owned>(
  edit connection: listener.Connection,
  edit streams: Streams,
  work: concurrent fn() -> T,
) -> T {
  if streams.is_empty() { return work() }

  finished = tasks.Notify.new()
  with Work = Progress { finished } {
    (failure, result) = tasks.all(
      () => {
        send_batches_until(finished, edit connection, edit streams) catch reason {
          return some(reason)
        }

        none
      },
      () => {
        done = work()
        Work.finish()
        done
      },
    )

    if failure is some(reason) { fail reason }
    result
  }
}

fn send_batches_until(
  finished: tasks.Notify,
  edit connection: listener.Connection,
  edit streams: Streams,
) {
  var due = streams.due
  while not streams.is_empty() {
    if finished.wait_until(due - Clock.monotonic(), () => Work.has_finished()) { return }
    send_batch(edit connection, edit streams)
    due += time_between_batches  // If this one was late, the next makes up for it.
  }
}
