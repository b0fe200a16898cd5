// The long answers that one connection has under way. They take turns to send a small batch each,
// so no answer holds up another, and none is ever built whole.
import json
import ./recipes { Quantity }
import ./refusal { Refusal }
import ./replies
import ./totals { Totals }
import ./tracing { Trace }

const max_streams = 256
const batch_size = 16 << 10  // in bytes. A batch ends with the line that reaches this.
const batch_time = 1ms  // A trace of one material may pass over a great deal and write nothing.

// Batches keep this pace while their connection is busy with requests. Any faster, and an edit's
// answer would wait at the client, behind all the lines that it has yet to parse.
pub const time_between_batches = 1ms

pub type Source = totals(Totals) | trace(Trace)

fn Source.has_ended(self) -> Bool {
  match self {
    :totals(totals) => totals.has_ended()
    :trace(trace) => trace.has_ended()
  }
}

fn Source.advance(edit self) -> json.Writer? {
  match edit self {
    :totals(totals) => totals.advance()
    :trace(trace) => trace.advance()
  }
}

data Stream { id: Int, source: Source }

pub type Streams {
  running: Deque<Stream> = Deque(),
  waiting: Deque<Totals> = Deque(),  // for their turn to have a long sum made
  summing: Totals? = none,           // whose long sum is being made
  pub readonly due: MonotonicTime,   // when the next batch goes ahead of any more requests
}

pub fn Streams.new() -> Streams { Streams { due: Clock.monotonic() } }

fn Streams.size(self) -> Size { @running.size + @waiting.size + Int(@summing is not none) }

pub fn Streams.is_empty(self) -> Bool { @size() == 0 }

pub fn Streams.has_batch(self) -> Bool { not @running.is_empty() }

pub fn Streams.is_due(self) -> Bool { not @is_empty() and Clock.monotonic() >= @due }

// Lets requests go first for a while.
pub fn Streams.give_way(edit self) { @due = Clock.monotonic() + time_between_batches }

pub fn Streams.start(edit self, id: Int, take source: Source) {
  if @size() >= max_streams {
    fail Refusal(:busy, "a connection may have {max_streams} answers under way")
  }

  if @is_empty() { @give_way() }
  @running.push_back(Stream { id, source })
}

// Returns how many answers it ended, since a client may give several requests one id.
pub fn Streams.cancel(edit self, id: Int) -> Size {
  size_before = @size()
  @running.retain(stream => stream.id != id)
  @waiting.retain(totals => totals.id != id)
  if @summing?.id == id { @summing = none }
  size_before - @size()
}

pub fn Streams.next_batch(edit self) -> Text {
  // Its connection answers nothing meanwhile, so it never waits, for another thread or otherwise.
  claim never uses tasks

  var stream = @running.pop_front() else return ""
  var batch = ""
  deadline = Clock.monotonic() + batch_time
  while not stream.source.has_ended() {
    if stream.source is :totals(totals) and totals.needs_long_sum() {
      @waiting.push_back(totals)
      return batch
    }

    if stream.source.advance() is some(line) { batch.add(replies.line(line)) }
    if batch.size >= batch_size or Clock.monotonic() >= deadline { break }
  }

  if not stream.source.has_ended() { @running.push_back(stream) }
  batch
}

// Returns the totals whose long sum should be made next. Any earlier sum has to have been finished.
pub fn Streams.begin_sum(edit self) -> Totals? {
  require @summing is none

  @summing = @waiting.pop_front()
  @summing
}

// Returns the line that the sum was for, or nothing if those totals have been canceled.
pub fn Streams.finish_sum(edit self, take sum: List<Quantity>) -> Text {
  var totals = @summing.take() else return ""
  line = totals.advance(sum) else panic("a sum is for a line")
  if not totals.has_ended() {
    @running.push_back(Stream { id: totals.id, source: :totals(totals) })
  }

  replies.line(line)
}
