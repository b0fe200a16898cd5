// What lies in each of a floor's spaces, and the signs that this gives of unclosed rooms.
import ./drawing { Label }
import ./layout { Layout, LooseEnd, Space }

// A reason to think that the floor's totals lack a room.
pub type Problem =
  | unclosed(Label, Space)  // The label is outside, or shares its space with another.
  | label_on_wall(Label, wall: Size)
  | loose_end(LooseEnd)  // It's outside, so it may belong to an unclosed room that has no label.
  | gap(LooseEnd)        // It's inside, and too close to another wall for that to be meant.

pub type Findings {
  pub readonly problems: List<Problem> = [],
  labels: Map<Space, List<Label>> = Map(),
  loose_ends: Map<Space, List<LooseEnd>> = Map(),
  gaps: Map<Space, List<LooseEnd>> = Map(),
}

pub spec fn labels_within(space: Space, layout: Layout, labels: [Label]) -> [Label] {
  labels.filter(label => layout.locate(label.at) == :within(space))
}

pub spec fn Problem.is_real(self, layout: Layout, labels: [Label], gaps: [LooseEnd]) -> Bool {
  match self {
    :unclosed(label, space) => is_unclosed(label, space, labels_within(space, layout, labels))
    :label_on_wall(label, wall) => labels.has(label) and layout.locate(label.at) == :on_wall(wall)
    :loose_end(end) => layout.loose_ends.has(end) and end.space is :outside
    :gap(end) => gaps.has(end)
  }
}

spec fn is_unclosed(label: Label, space: Space, within: [Label]) -> Bool {
  within.has(label) and (space is :outside or within.size >= 2)
}

pub fn Findings.new(layout: Layout, labels: [Label], gaps: [LooseEnd]) -> Findings {
  claim every label in labels { layout.locate(label.at) returns _ }
  claim every space: Space {
    result.labels_in(space) == labels_within(space, layout, labels)
  }

  claim every space: Space {
    result.gaps_in(space) == gaps.filter(end => end.space == space)
  }

  // Every sign of an unclosed room is reported, and nothing else is.
  claim every problem: Problem {
    result.problems.has(problem) == problem.is_real(layout, labels, gaps)
  }

  var findings = Findings.of_labels(layout, labels)
  findings.report_unclosed()
  findings.add_loose_ends(layout.loose_ends)
  findings.add_gaps(gaps)
  findings
}

fn Findings.of_labels(layout: Layout, labels: [Label]) -> Findings {
  claim every label in labels { layout.locate(label.at) returns _ }
  claim every space: Space {
    result.labels_in(space) == labels_within(space, layout, labels)
  }

  claim every problem: Problem {
    result.problems.has(problem)
      == (problem is :label_on_wall(_, _) and problem.is_real(layout, labels, []))
  }

  claim result.gaps.is_empty()

  var findings = Findings {}
  for label in labels {
    match layout.locate(label.at) {
      :within(space) => findings.labels.get_or_insert(space, []).push(label)
      :on_wall(wall) => findings.problems.push(:label_on_wall(label, wall))
    }
  }

  findings
}

fn Findings.report_unclosed(edit self) {
  claim identical(@labels, old @labels)
  claim every problem: Problem {
    @problems.has(problem)
      == ((old @problems).has(problem)
        or (problem is :unclosed(label, space) and is_unclosed(label, space, @labels_in(space))))
  }

  for space, labels in @labels {
    invariant every problem: Problem {
      @problems.has(problem)
        == ((old @problems).has(problem)
          or (problem is :unclosed(label, done)
            and not _rest.has(done)
            and is_unclosed(label, done, @labels_in(done))))
    }

    if suits_labels(space, labels.size) { continue }
    for label in labels { @problems.push(:unclosed(label, space)) }
  }
}

fn Findings.add_loose_ends(edit self, ends: [LooseEnd]) {
  claim identical(@labels, old @labels)
  claim every problem: Problem {
    @problems.has(problem)
      == ((old @problems).has(problem)
        or (problem is :loose_end(end) and ends.has(end) and end.space is :outside))
  }

  for end in ends {
    @loose_ends.get_or_insert(end.space, []).push(end)
    if end.space is :outside { @problems.push(:loose_end(end)) }
  }
}

fn Findings.add_gaps(edit self, gaps: [LooseEnd]) {
  claim identical(@labels, old @labels)
  claim every space: Space {
    @gaps_in(space) == (old self).gaps_in(space) + gaps.filter(end => end.space == space)
  }

  claim every problem: Problem {
    @problems.has(problem)
      == ((old @problems).has(problem) or (problem is :gap(end) and gaps.has(end)))
  }

  for end in gaps {
    @gaps.get_or_insert(end.space, []).push(end)
    @problems.push(:gap(end))
  }
}

// Two labels in one space mean that two rooms are open to each other.
fn suits_labels(space: Space, label_count: Size) -> Bool { space is :room(_) and label_count <= 1 }

pub fn Findings.is_closed(self, space: Space) -> Bool {
  suits_labels(space, @labels_in(space).size) and @gaps_in(space).is_empty()
}

pub fn Findings.labels_in(self, space: Space) -> [Label] {
  if @labels.get(space) is some(labels) { labels } else { [] }
}

pub fn Findings.loose_ends_in(self, space: Space) -> [LooseEnd] {
  if @loose_ends.get(space) is some(ends) { ends } else { [] }
}

pub fn Findings.gaps_in(self, space: Space) -> [LooseEnd] {
  if @gaps.get(space) is some(gaps) { gaps } else { [] }
}
