// Thousands of rates take tens of milliseconds to add exactly, which no request should wait for. So
// totals whose next line needs such a sum leave their connection's streams, and wait at its desk. A
// second task makes those lines, one at a time, and each goes back with its totals.
import cores
import tasks
import server/slots
import ./exact
import ./replies
import ./totals { Totals }

const head_start = 100ms  // of a helper thread, which is enough unless they're all busy

pub shared port Sums = Desk { size, add, cancel, begin, finish, has_finished, collect, wait_key }

// The line that needed a long sum, and the totals as they go on after it.
pub data Summed { line: Text, rest: Totals }

type Stage = idle | summing(id: Int) | finished(Summed)

pub type Desk { changed: tasks.Notify, waiting: Deque<Totals> = Deque(), stage: Stage = :idle }

pub fn Desk.new() -> Desk { Desk { changed: tasks.Notify.new() } }

// It's woken whenever a sum can be begun or collected.
pub fn Desk.wait_key(self) -> tasks.Notify { @changed }

pub fn Desk.size(self) -> Size { @waiting.size + Int(@stage is not :idle) }

pub fn Desk.add(edit self, take totals: Totals) {
  @waiting.push_back(totals)
  @changed.wake_all()
}

pub fn Desk.cancel(edit self, id: Int) {
  @waiting.retain(totals => totals.id != id)
  is_its_turn = match @stage {
    :idle => false
    :summing(current) => current == id
    :finished(summed) => summed.rest.id == id
  }

  if is_its_turn { @move_on() }
}

// Returns the totals whose turn it is, once the last sum has been collected or canceled.
pub fn Desk.begin(edit self) -> Totals? {
  if @stage is not :idle { return none }
  totals = try @waiting.pop_front()
  @stage = :summing(totals.id)
  totals
}

// The sum is dropped if its totals were canceled while it was being made.
pub fn Desk.finish(edit self, take summed: Summed) {
  if @stage is not :summing(_) { return }
  @stage = :finished(summed)
  @changed.wake_all()
}

pub fn Desk.has_finished(self) -> Bool { @stage is :finished(_) }

pub fn Desk.collect(edit self) -> Summed? {
  :finished(summed) = copy @stage else return none
  @move_on()
  summed
}

fn Desk.move_on(edit self) {
  @stage = :idle
  @changed.wake_all()
}

// Goes on until it's canceled.
pub fn make_each() {
  while Sums.wait_key().wait_for_item(() => Sums.begin()) is :ok(totals) {
    Sums.finish(make_anywhere(totals) else return)
  }
}

// Slow edits can keep every helper thread busy for minutes, so this thread joins in, for one
// connection at a time. Returns none if it's canceled.
fn make_anywhere(totals: Totals) -> Summed? {
  (there, here) = tasks.race(
    () => cores.compute(() => make(totals, exact.no_pause)),
    () => slots.run_when_free("long sums", () => 1, forever, () => make_here(totals)) else none,
  )

  there else here
}

// It works in turns of a millisecond, so that pointing stays quick.
fn make_here(totals: Totals) -> Summed? {
  if tasks.sleep(head_start) is not :woke { return none }
  tasks.uncanceled(forever, () => make(totals, () => { _ = tasks.yield_now() }))
}

pub fn make(totals: Totals, pause: fn()) -> Summed {
  var rest = totals
  line = rest.advance(pause) else panic("a sum is for a line")
  Summed { line: replies.line(line), rest }
}
