// What doesn't fit in memory is refused, where the runtime would otherwise end the connection.
import cores
import tasks
import server/config
import ./refusal { Refusal }

const spare_size = 16 << 20  // so that a full server can still read a long line, and refuse it

fn shortage() -> Refusal { Refusal(:over_limit, "the server is short of memory") }

pub fn refuse_if_short() {
  if not config.has_memory_for_growth(spare_size) { fail shortage() }
}

// Does large work on another thread, and returns none if it's canceled.
pub fn compute<T: Copy + Owned>(work: pure fn() -> T fails Refusal) -> T? {
  tasks.isolated(() => cores.compute(() => work())) catch tasks.StopReport(report) {
    match report.reason {
      :memory => fail shortage()
      :canceled | :shutdown => none
      :panic | :cpu => panic("no request makes its work panic or run away")
    }
  }
}
