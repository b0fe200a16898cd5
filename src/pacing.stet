// Decides when a connection's next batch of streamed lines goes. That's:
// - whenever no request is waiting to be read (`next_input`)
// - between requests, once they've had their turn (`is_batch_due`)
// - at a steady pace, while a request is being worked on (`stream_during`)
// - one after another, once there are no more requests (`finish_streams`)
import tasks
import server/listener
import ./long_sums { Sums }
import ./streams { Source, Streams }

const max_read_ahead = 16 << 20
const max_requests_in_a_turn = 64  // so that a flood of questions can't starve the totals

// Batches keep this pace while their connection is busy with requests. Any faster, and an edit's
// answer would wait at the client, behind all the lines that it has yet to parse.
const time_between_batches = 1ms

pub type Pacer {
  streams: Streams,
  due: MonotonicTime,  // when the next batch goes ahead of any more requests
  requests_in_turn: Size = 0,
}

pub fn Pacer.new() -> Pacer { Pacer { streams: Streams(), due: Clock.monotonic() } }

pub fn Pacer.start_stream(edit self, id: Int, take source: Source) {
  if @streams.is_empty() { @give_way() }
  @streams.start(id, source)
}

// Returns how many answers it ended.
pub fn Pacer.cancel_streams(edit self, id: Int) -> Size { @streams.cancel(id) }

// A client may send a whole plan before it reads anything, so this mustn't stop reading.
pub fn send(edit connection: listener.Connection, text: Str) {
  if not text.is_empty() { connection.send_while_reading(text, max_read_ahead) }
}

fn Pacer.send_batch(edit self, edit connection: listener.Connection) {
  send(edit connection, @streams.next_batch())
  if not tasks.yield_now() { fail listener.EndReason.aborted }
  @give_way()
}

// Lets requests go first for a while.
fn Pacer.give_way(edit self) { @due = Clock.monotonic() + time_between_batches }

// ## Between requests

pub type Input = line(List<u8>) | ended(listener.EndReason)

// Sends batches until it's a request's turn and one has come. It fails if they can't be sent.
pub fn Pacer.next_input(edit self, edit connection: listener.Connection, max_size: Size) -> Input {
  loop {
    if not @is_batch_due() {
      read = @read_line(edit connection, max_size) catch reason { return :ended(reason) }
      if take read is some(line) {
        @requests_in_turn += 1
        return :line(line)
      }
    }

    @send_batch(edit connection)
    @requests_in_turn = 0
  }
}

// Each turn has room for at least one request, so that streams can't starve them.
fn Pacer.is_batch_due(self) -> Bool {
  @requests_in_turn >= max_requests_in_a_turn
    or (@requests_in_turn > 0 and not @streams.is_empty() and Clock.monotonic() >= @due)
}

// Waits for a line only while there's no batch to send.
fn Pacer.read_line(self, edit connection: listener.Connection, max_size: Size) -> List<u8>? {
  if not @streams.is_empty() {
    return connection.read_line_or(max_size, Sums.wait_key(), () => @streams.has_batch())
  }

  connection.mark_idle()  // A shutdown doesn't wait for a connection that is between requests.
  connection.read_line(max_size)
}

// ## After the last request

// However its input ended, a client may still be reading what it asked for before.
pub fn Pacer.finish_streams(edit self, edit connection: listener.Connection) {
  while not @streams.is_empty() {
    _ = Sums.wait_key().wait_until(forever, () => @streams.has_batch())
    @send_batch(edit connection)
  }
}

// ## During a request

shared port Work = Progress { finish, has_finished }

type Progress { finished: tasks.Notify, is_over: Bool = false }

fn Progress.finish(edit self) {
  @is_over = true
  @finished.wake_all()
}

fn Progress.has_finished(self) -> Bool { @is_over }

// Does the work, and sends batches whenever that waits. The work is finished even if they can't be
// sent, as it would be on a connection that has no streams.
pub fn Pacer.stream_during<T: Owned>(
  edit self,
  edit connection: listener.Connection,
  work: concurrent fn() -> T,
) -> T {
  if @streams.is_empty() { return work() }

  finished = tasks.Notify.new()
  with Work = Progress { finished } {
    (failure, result) = tasks.all(
      () => {
        @send_batches_until(finished, edit connection) catch reason { return some(reason) }

        none
      },
      () => {
        done = work()
        Work.finish()
        done
      },
    )

    if failure is some(reason) { fail reason }
    result
  }
}

fn Pacer.send_batches_until(
  edit self,
  finished: tasks.Notify,
  edit connection: listener.Connection,
) {
  var due = @due
  while not @streams.is_empty() {
    if finished.wait_until(due - Clock.monotonic(), () => Work.has_finished()) { return }
    @send_batch(edit connection)
    due += time_between_batches  // If this one was late, the next makes up for it.
  }
}
