// The long answers that one connection has under way. They take turns to send a small batch each,
// so no answer holds up another, and none is ever built whole.
import json
import ./refusal { Refusal }
import ./replies
import ./totals { Totals }
import ./tracing { Trace }

const max_streams = 256
const batch_size = 16 << 10  // in bytes. A batch ends with the line that reaches this.
const batch_time = 1ms  // A trace of one material may pass over a great deal and write nothing.

// Batches keep this pace while their connection is busy with requests. Any faster, and an edit's
// answer would wait at the client, behind all the lines that it has yet to parse.
pub const time_between_batches = 1ms

pub type Source = totals(Totals) | trace(Trace)

fn Source.has_ended(self) -> Bool {
  match self {
    :totals(totals) => totals.has_ended()
    :trace(trace) => trace.has_ended()
  }
}

fn Source.advance(edit self) -> json.Writer? {
  match edit self {
    :totals(totals) => totals.advance()
    :trace(trace) => trace.advance()
  }
}

data Stream { id: Int, source: Source }

pub type Streams {
  running: Deque<Stream> = Deque(),
  pub readonly due: MonotonicTime,  // when the next batch goes ahead of any more requests
}

pub fn Streams.new() -> Streams { Streams { due: Clock.monotonic() } }

pub fn Streams.is_empty(self) -> Bool { @running.is_empty() }

pub fn Streams.is_due(self) -> Bool { not @is_empty() and Clock.monotonic() >= @due }

// Lets requests go first for a while.
pub fn Streams.give_way(edit self) { @due = Clock.monotonic() + time_between_batches }

pub fn Streams.start(edit self, id: Int, take source: Source) {
  if @running.size >= max_streams {
    fail Refusal(:busy, "a connection may have {max_streams} answers under way")
  }

  if @is_empty() { @give_way() }
  @running.push_back(Stream { id, source })
}

// Returns how many answers it ended, since a client may give several requests one id.
pub fn Streams.cancel(edit self, id: Int) -> Size {
  size_before = @running.size
  @running.retain(stream => stream.id != id)
  size_before - @running.size
}

pub fn Streams.next_batch(edit self) -> Text {
  // Its connection answers nothing meanwhile, so it never waits, for another thread or otherwise.
  claim never uses tasks

  var stream = @running.pop_front() else return ""
  var batch = ""
  deadline = Clock.monotonic() + batch_time
  while not stream.source.has_ended() {
    if stream.source.advance() is some(line) { batch.add(replies.line(line)) }
    if batch.size >= batch_size or Clock.monotonic() >= deadline { break }
  }

  if not stream.source.has_ended() { @running.push_back(stream) }
  batch
}
