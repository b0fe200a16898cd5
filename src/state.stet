// The plans, which all connections share.
import shared_state { SharedState, Table, Visitor }
import ./names { Name }
import ./plan { Plan }
import ./refusal { Refusal }

const max_plans = 10_000

pub shared port Plans = SharedState<State>

pub type State { plans: Table<Name, Plan> = Table() }

fn State.visit_tables(edit self, edit visitor: Visitor) { @plans.visit(edit visitor) }

pub fn new() -> SharedState<State> { shared_state.new(State {}, State.visit_tables) }

// Changes a plan, which starts empty if it's new, and returns its revision.
pub fn edit_plan(name: Name, change: pure fn(edit Plan) fails Refusal uses nothing) -> Int {
  shared_state.change(Plans, (state, _) => {
    if state.plans.size() >= max_plans and not state.plans.has(name) {
      fail Refusal(:over_limit, "the server may have {max_plans} plans")
    }

    edit plan = state.plans.get_or_insert(name, Plan())
    change(edit plan)
    plan.revision
  })
}

pub fn remove_plan(name: Name) {
  shared_state.change(Plans, (state, _) => {
    if not state.plans.has(name) { fail Refusal(:not_found, "there is no plan {name}") }
    state.plans.remove(name)
  })
}
