// The plans, which all connections share. A revision never changes, so a question takes the latest
// one and needs no lock.
import codec
import shared_state { SharedState, Table, Visitor }
import server/slots
import ./handles { Handle }
import ./history { History, Question }
import ./memory
import ./names { Name }
import ./plan { Change, Plan }
import ./refusal { Refusal }

const max_plans = 10_000
const max_wait_to_edit = 60s

pub shared port Plans = SharedState<State>

pub type State { plans: Table<Name, History> = Table() }

fn State.visit_tables(edit self, edit visitor: Visitor) { @plans.visit(edit visitor) }

pub fn new() -> SharedState<State> { shared_state.new(State {}, State.visit_tables) }

fn no_such_plan(name: Str) -> Refusal { Refusal(:not_found, "there is no plan {name}") }

// Returns the latest revision, for an answer that gives out handles to it.
pub fn latest(name: Name, question: Question) -> Frozen<Plan> {
  shared_state.change(Plans, (state, _) => {
    edit history = state.plans.get_to_edit(name) else fail no_such_plan(name)
    history.keep_latest(question)
    copy history.latest
  })
}

pub fn revision_of(handle: Handle) -> Frozen<Plan> {
  found = shared_state.read(Plans, state => {
    (try state.plans.get(handle.plan)).find(handle.series, handle.revision)
  })

  found else fail Refusal(:expired, "that revision is no longer kept, so ask for new totals")
}

// Changes a plan, which starts empty if it's new, and returns its revision. Finding a floor's rooms
// can take a while, so that's done on another thread.
pub fn change_plan(name: Name, change: Change) -> Int {
  in_turn(name, () => {
    before = shared_state.read(Plans, state => copy state.plans.get(name)?.latest)
      else Frozen.of(Plan(name, codec.hex(Random.bytes(8))))
    after = memory.compute(() => Frozen.of(before.after(change))) else fail busy()
    if change is not :remove_floor(_) { memory.refuse_if_short() }  // `after` counts by now.
    shared_state.change(Plans, (state, _) => state.put(after))
    after.revision
  })
}

fn State.put(edit self, plan: Frozen<Plan>) {
  if @plans.size() >= max_plans and not @plans.has(plan.name) {
    fail Refusal(:over_limit, "the server may have {max_plans} plans")
  }

  @plans.get_or_insert(plan.name, History(plan)).latest = plan
}

pub fn remove_plan(name: Name) {
  in_turn(name, () => shared_state.change(Plans, (state, _) => {
    if not state.plans.has(name) { fail no_such_plan(name) }
    state.plans.remove(name)
  }))
}

// Edits of one plan take turns, or two could start from the same revision and one would be lost.
fn in_turn<T: Owned>(name: Name, make_edit: fn() -> T fails Refusal) -> T {
  slots.run_when_free("plan {name}", () => 1, max_wait_to_edit, () => make_edit()) else fail busy()
}

fn busy() -> Refusal { Refusal(:busy, "the edit wasn't made, so send it again") }
