// Thousands of rates take tens of milliseconds to add exactly, which no request should wait for. So
// each connection has a second task that makes such sums, one at a time.
import cores
import tasks
import server/slots
import ./exact
import ./recipes { Quantity }
import ./totals { Totals }

const head_start = 100ms  // of a helper thread, which is enough unless they're all busy

pub shared port Sums = Desk { is_free, ask, next_asked, answer, has_answer, collect, wait_key }

type Stage = free | asked(Totals) | working | answered(List<Quantity>)

pub type Desk { changed: tasks.Notify, stage: Stage = :free }

pub fn Desk.new() -> Desk { Desk { changed: tasks.Notify.new() } }

// It's woken when a sum is asked for or answered.
pub fn Desk.wait_key(self) -> tasks.Notify { @changed }

pub fn Desk.is_free(self) -> Bool { @stage is :free }

pub fn Desk.ask(edit self, take totals: Totals) {
  @stage = :asked(totals)
  @changed.wake_all()
}

pub fn Desk.next_asked(edit self) -> Totals? {
  :asked(totals) = copy @stage else return none
  @stage = :working
  totals
}

pub fn Desk.answer(edit self, take quantities: List<Quantity>) {
  @stage = :answered(quantities)
  @changed.wake_all()
}

pub fn Desk.has_answer(self) -> Bool { @stage is :answered(_) }

pub fn Desk.collect(edit self) -> List<Quantity>? {
  :answered(quantities) = copy @stage else return none
  @stage = :free
  quantities
}

// Goes on until it's canceled.
pub fn make_each() {
  while Sums.wait_key().wait_for_item(() => Sums.next_asked()) is :ok(totals) {
    Sums.answer(make(totals) else return)
  }
}

// Slow edits can keep every helper thread busy for minutes, so this thread joins in, for one
// connection at a time. Returns none if it's canceled.
fn make(totals: Totals) -> List<Quantity>? {
  (there, here) = tasks.race(
    () => cores.compute(() => totals.next_sum(exact.no_pause)),
    () => slots.run_when_free("long sums", () => 1, forever, () => make_here(totals)) else none,
  )

  there else here
}

// It works in turns of a millisecond, so that pointing stays quick.
fn make_here(totals: Totals) -> List<Quantity>? {
  if tasks.sleep(head_start) is not :woke { return none }
  tasks.uncanceled(forever, () => totals.next_sum(() => { _ = tasks.yield_now() }))
}
