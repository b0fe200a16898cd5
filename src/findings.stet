// What lies in each of a floor's spaces, and the signs that this gives of unclosed rooms.
import ./drawing { Label, Passage }
import ./layout { Layout, LooseEnd, Space }

// A reason to think that the floor's totals lack a room.
pub type Problem =
  | unclosed(Label, Space)  // The label is outside, or shares its space with another.
  | label_on_wall(Label, wall: Size)
  | loose_end(LooseEnd)  // It's outside, so it may belong to an unclosed room that has no label.
  | gap(LooseEnd)        // It's inside, and too close to another wall for that to be meant.
  | sliver(room: Size)   // It has no label or gap, and is too narrow to be meant as a room.

pub type Findings {
  pub readonly problems: List<Problem> = [],
  labels: Map<Space, List<Label>> = Map(),
  loose_ends: Map<Space, List<LooseEnd>> = Map(),
  gaps: Map<Space, List<LooseEnd>> = Map(),
  slivers: Set<Size> = Set(),
}

pub spec fn labels_within(space: Space, layout: Layout, labels: [Label]) -> [Label] {
  labels.filter(label => layout.locate(label.at) == :within(space))
}

pub spec fn Problem.is_real(
  self,
  layout: Layout,
  labels: [Label],
  gaps: [LooseEnd],
  min_passage: Int,
) -> Bool {
  match self {
    :unclosed(label, space) => is_unclosed(label, space, labels_within(space, layout, labels))
    :label_on_wall(label, wall) => labels.has(label) and layout.locate(label.at) == :on_wall(wall)
    :loose_end(end) => layout.loose_ends.has(end) and end.space is :outside
    :gap(end) => gaps.has(end)
    :sliver(room) => labels_within(:room(room), layout, labels).size == 0
      and not gaps.any(end => end.space == :room(room))
      and layout.is_narrow(room, min_passage)
  }
}

spec fn is_unclosed(label: Label, space: Space, within: [Label]) -> Bool {
  within.has(label) and (space is :outside or within.size >= 2)
}

pub fn Findings.new(
  layout: Layout,
  labels: [Label],
  gaps: [LooseEnd],
  min_passage: Passage,
) -> Findings {
  claim every label in labels { layout.locate(label.at) returns _ }
  claim every space: Space {
    result.labels_in(space) == labels_within(space, layout, labels)
  }

  claim every space: Space {
    result.gaps_in(space) == gaps.filter(end => end.space == space)
  }

  // Every sign of an unclosed room is reported, and nothing else is.
  claim every problem: Problem {
    result.problems.has(problem) == problem.is_real(layout, labels, gaps, min_passage)
  }

  claim every room: Size {
    result.is_sliver(:room(room)) == result.problems.has(:sliver(room))
  }

  var findings = Findings.of_labels(layout, labels)
  findings.report_unclosed()
  findings.add_loose_ends(layout.loose_ends)
  findings.add_gaps(gaps)
  findings.add_slivers(layout, min_passage)
  findings
}

fn Findings.of_labels(layout: Layout, labels: [Label]) -> Findings {
  claim every label in labels { layout.locate(label.at) returns _ }
  claim every space: Space {
    result.labels_in(space) == labels_within(space, layout, labels)
  }

  claim every problem: Problem {
    result.problems.has(problem)
      == (problem is :label_on_wall(_, _) and problem.is_real(layout, labels, [], 0))
  }

  claim result.gaps.is_empty() and result.slivers.is_empty()

  var findings = Findings {}
  for label in labels {
    match layout.locate(label.at) {
      :within(space) => findings.labels.get_or_insert(space, []).push(label)
      :on_wall(wall) => findings.problems.push(:label_on_wall(label, wall))
    }
  }

  findings
}

fn Findings.report_unclosed(edit self) {
  claim identical(@labels, old @labels)
  claim every problem: Problem {
    @problems.has(problem)
      == ((old @problems).has(problem)
        or (problem is :unclosed(label, space) and is_unclosed(label, space, @labels_in(space))))
  }

  for space, labels in @labels {
    invariant every problem: Problem {
      @problems.has(problem)
        == ((old @problems).has(problem)
          or (problem is :unclosed(label, done)
            and not _rest.has(done)
            and is_unclosed(label, done, @labels_in(done))))
    }

    if suits_labels(space, labels.size) { continue }
    for label in labels { @problems.push(:unclosed(label, space)) }
  }
}

fn Findings.add_loose_ends(edit self, ends: [LooseEnd]) {
  claim identical(@labels, old @labels)
  claim every problem: Problem {
    @problems.has(problem)
      == ((old @problems).has(problem)
        or (problem is :loose_end(end) and ends.has(end) and end.space is :outside))
  }

  for end in ends {
    @loose_ends.get_or_insert(end.space, []).push(end)
    if end.space is :outside { @problems.push(:loose_end(end)) }
  }
}

fn Findings.add_gaps(edit self, gaps: [LooseEnd]) {
  claim identical(@labels, old @labels)
  claim every space: Space {
    @gaps_in(space) == (old self).gaps_in(space) + gaps.filter(end => end.space == space)
  }

  claim every problem: Problem {
    @problems.has(problem)
      == ((old @problems).has(problem) or (problem is :gap(end) and gaps.has(end)))
  }

  for end in gaps {
    @gaps.get_or_insert(end.space, []).push(end)
    @problems.push(:gap(end))
  }
}

fn Findings.add_slivers(edit self, layout: Layout, min_passage: Passage) {
  claim identical(@labels, old @labels) and identical(@gaps, old @gaps)
  claim every room: Size {
    @slivers.has(room)
      == ((old @slivers).has(room)
        or (@is_bare(:room(room)) and layout.is_narrow(room, min_passage)))
  }

  claim every problem: Problem {
    @problems.has(problem)
      == ((old @problems).has(problem)
        or (problem is :sliver(room)
          and @is_bare(:room(room))
          and layout.is_narrow(room, min_passage)))
  }

  for at, room in layout.rooms {
    faces = room.sides.sum(side => layout.segments[side.segment].run.span.length())
    if 4 * room.area < min_passage * faces and @is_bare(:room(at)) {
      @slivers.add(at)
      @problems.push(:sliver(at))
    }
  }
}

fn Findings.is_bare(self, space: Space) -> Bool {
  @labels_in(space).is_empty() and @gaps_in(space).is_empty()
}

// Two labels in one space mean that two rooms are open to each other.
fn suits_labels(space: Space, label_count: Size) -> Bool { space is :room(_) and label_count <= 1 }

pub fn Findings.is_closed(self, space: Space) -> Bool {
  suits_labels(space, @labels_in(space).size)
    and @gaps_in(space).is_empty()
    and not @is_sliver(space)
}

pub fn Findings.is_sliver(self, space: Space) -> Bool {
  space is :room(room) and @slivers.has(room)
}

pub fn Findings.labels_in(self, space: Space) -> [Label] {
  if @labels.get(space) is some(labels) { labels } else { [] }
}

pub fn Findings.loose_ends_in(self, space: Space) -> [LooseEnd] {
  if @loose_ends.get(space) is some(ends) { ends } else { [] }
}

pub fn Findings.gaps_in(self, space: Space) -> [LooseEnd] {
  if @gaps.get(space) is some(gaps) { gaps } else { [] }
}
