// A plan's latest revision, and the earlier ones that handles may still lead to.
import ./plan { Plan }

const max_kept = 32  // for each kind of question

// These are kept apart, so that pointing at rooms during a drag can't expire an estimate's handles.
pub type Question = totals | pointing

pub type History {
  pub latest: Frozen<Plan>,
  totaled: List<Frozen<Plan>> = [],  // oldest first
  pointed: List<Frozen<Plan>> = [],
}

pub fn History.new(latest: Frozen<Plan>) -> History { History { latest } }

// Keeps the latest revision, since an answer is about to give out handles to it.
pub fn History.keep_latest(edit self, question: Question) {
  claim (@totaled + @pointed).any(plan => plan.revision == @latest.revision)
  claim if question is :pointing { identical(@totaled, old @totaled) }

  edit kept = match question {
    :totals => @totaled
    :pointing => @pointed
  }

  if kept.last()?.revision == @latest.revision { return }
  if kept.size >= max_kept { _ = kept.remove(0) }
  kept.push(@latest)
}

pub fn History.find(self, series: Str, revision: Int) -> Frozen<Plan>? {
  // A handle leads to its own revision or to none, and to its own if that's kept.
  claim if result is some(found) { found.series == series and found.revision == revision }
  claim every plan in @totaled + @pointed {
    if plan.series == series and plan.revision == revision { result is not none }
  }

  (@totaled + @pointed).first_where(plan => plan.series == series and plan.revision == revision)
}
