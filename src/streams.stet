// The long answers that one connection has under way. They take turns to send a small batch each,
// so no answer holds up another, and none is ever built whole. pacing.stet says when.
import json
import tasks
import ./long_sums { Summed, Sums }
import ./refusal { Refusal }
import ./replies
import ./totals { Totals }
import ./tracing { Trace }

const max_streams = 256
const batch_size = 16 << 10  // in bytes. A batch ends with the line that reaches this.
const batch_time = 1ms  // A trace of one material may pass over a great deal and write nothing.

pub type Source = totals(Totals) | trace(Trace)

fn Source.has_ended(self) -> Bool {
  match self {
    :totals(totals) => totals.has_ended()
    :trace(trace) => trace.has_ended()
  }
}

fn Source.advance(edit self) -> json.Writer? {
  match edit self {
    :totals(totals) => totals.advance()
    :trace(trace) => trace.advance()
  }
}

fn Source.needs_long_sum(self) -> Bool { self is :totals(totals) and totals.needs_long_sum() }

// It stops short at a long sum.
fn Source.next_lines(edit self) -> Text {
  claim never uses tasks

  var lines = ""
  deadline = Clock.monotonic() + batch_time
  while not @has_ended() and not @needs_long_sum() {
    if @advance() is some(line) { lines.add(replies.line(line)) }
    if lines.size >= batch_size or Clock.monotonic() >= deadline { break }
  }

  lines
}

data Stream { id: Int, source: Source }

// Totals that wait for a long sum aren't `running`. They're at `Sums`, and count as streams too.
pub type Streams { running: Deque<Stream> = Deque() }

pub fn Streams.new() -> Streams { Streams {} }

fn Streams.size(self) -> Size { @running.size + Sums.size() }

pub fn Streams.is_empty(self) -> Bool { @size() == 0 }

// It's false while every stream waits for a long sum. `Sums.wait_key` is woken when that changes.
pub fn Streams.has_batch(self) -> Bool { not @running.is_empty() or Sums.has_finished() }

pub fn Streams.start(edit self, id: Int, take source: Source) {
  if @size() >= max_streams {
    fail Refusal(:busy, "a connection may have {max_streams} answers under way")
  }

  @running.push_back(Stream { id, source })
}

// Returns how many answers it ended, since a client may give several requests one id.
pub fn Streams.cancel(edit self, id: Int) -> Size {
  size_before = @size()
  @running.retain(stream => stream.id != id)
  Sums.cancel(id)
  size_before - @size()
}

// Returns the line of any long sum that has been made, and then some of the next stream's.
pub fn Streams.next_batch(edit self) -> Text {
  // Its connection answers nothing meanwhile, so it never waits, for another thread or otherwise.
  claim never uses tasks except [tasks.Notify.wake_all]

  Summed { line, rest } = Sums.collect() else return @take_turn()
  @put_back(Stream { id: rest.id, source: :totals(rest) })
  line + @take_turn()
}

fn Streams.take_turn(edit self) -> Text {
  var stream = @running.pop_front() else return ""
  lines = stream.source.next_lines()
  @put_back(stream)
  lines
}

fn Streams.put_back(edit self, take stream: Stream) {
  if stream.source is :totals(totals) and totals.needs_long_sum() {
    Sums.add(totals)
  } else if not stream.source.has_ended() {
    @running.push_back(stream)
  }
}
