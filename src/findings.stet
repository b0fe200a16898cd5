// What lies in each of a floor's spaces, and the signs that this gives of unclosed rooms.
import ./drawing { Label, Passage }
import ./layout { Layout, LooseEnd, Space }

// Why a space isn't measured. Answers give these names, and the first that applies.
pub type Reason = open_to_outside | open_to_another_room | gap | sliver

// A sign that the floor's totals lack a room. Each has an `unclosed` line.
pub type Problem =
  | label_in_open_space(Label, Space)  // The label is outside, or shares its space with another.
  | label_on_wall(Label, wall: Size)
  | loose_end(LooseEnd)  // It's outside, so it may belong to an unclosed room that has no label.
  | gap(LooseEnd)        // It's inside, and too close to another wall for that to be meant.
  | sliver(room: Size)   // It has no label or gap, and is too narrow to be meant as a room.

pub type Findings {
  pub readonly problems: List<Problem> = [],
  labels: Map<Space, List<Label>> = Map(),
  loose_ends: Map<Space, List<LooseEnd>> = Map(),
  gaps: Map<Space, List<LooseEnd>> = Map(),
  min_passage: Passage,
}

// ## The rule

pub spec fn labels_within(space: Space, layout: Layout, labels: [Label]) -> [Label] {
  labels.filter(label => layout.locate(label.at) == :within(space))
}

pub spec fn Problem.is_real(
  self,
  layout: Layout,
  labels: [Label],
  gaps: [LooseEnd],
  min_passage: Int,
) -> Bool {
  match self {
    :label_in_open_space(label, space) =>
      is_in_open_space(label, space, labels_within(space, layout, labels))
    :label_on_wall(label, wall) => is_on_wall(label, wall, layout, labels)
    :loose_end(end) => layout.loose_ends.has(end) and end.space is :outside
    :gap(end) => gaps.has(end)
    :sliver(room) => labels_within(:room(room), layout, labels).size == 0
      and not gaps.any(end => end.space == :room(room))
      and layout.is_narrow(room, min_passage)
  }
}

spec fn is_in_open_space(label: Label, space: Space, within: [Label]) -> Bool {
  within.has(label) and (space is :outside or within.size >= 2)
}

spec fn is_on_wall(label: Label, wall: Size, layout: Layout, labels: [Label]) -> Bool {
  labels.has(label) and layout.locate(label.at) == :on_wall(wall)
}

pub spec fn Findings.is_sliver(self, space: Space, layout: Layout) -> Bool {
  space is :room(room)
    and @labels_in(space).is_empty()
    and @gaps_in(space).is_empty()
    and layout.is_narrow(room, @min_passage)
}

pub spec fn Findings.is_closed(self, space: Space, layout: Layout) -> Bool {
  space is :room(_)
    and @labels_in(space).size <= 1
    and @gaps_in(space).is_empty()
    and not @is_sliver(space, layout)
}

// ## Judging a space

// Returns none for a room that's measured.
pub fn Findings.why_unclosed(self, space: Space, layout: Layout) -> Reason? {
  claim (result is none) == @is_closed(space, layout)
  claim (result == :sliver) == @is_sliver(space, layout)

  :room(room) = space else return :open_to_outside
  label_count = @labels_in(space).size
  if label_count >= 2 { return :open_to_another_room }
  if not @gaps_in(space).is_empty() { return :gap }
  if label_count == 0 and is_too_narrow(room, layout, @min_passage) { :sliver } else { none }
}

fn is_too_narrow(at: Size, layout: Layout, min_passage: Passage) -> Bool {
  claim result == layout.is_narrow(at, min_passage)

  room = layout.rooms[at]
  4 * room.area < min_passage * room.face_length
}

// ## Gathering them

pub fn Findings.new(
  layout: Layout,
  labels: [Label],
  gaps: [LooseEnd],
  min_passage: Passage,
) -> Findings {
  claim every label in labels { layout.locate(label.at) returns _ }
  claim every space: Space {
    result.labels_in(space) == labels_within(space, layout, labels)
  }

  claim every space: Space {
    result.gaps_in(space) == gaps.filter(end => end.space == space)
  }

  // Every sign of an unclosed room is reported, and nothing else is.
  claim every problem: Problem {
    result.problems.has(problem) == problem.is_real(layout, labels, gaps, min_passage)
  }

  claim every room: Size {
    result.is_sliver(:room(room), layout) == result.problems.has(:sliver(room))
  }

  var findings = Findings.of_labels(layout, labels, min_passage)
  findings.report_open_labels(layout)
  findings.add_loose_ends(layout.loose_ends)
  findings.add_gaps(gaps)
  findings.report_slivers(layout)
  findings
}

fn Findings.of_labels(layout: Layout, labels: [Label], min_passage: Passage) -> Findings {
  claim every label in labels { layout.locate(label.at) returns _ }
  claim every space: Space {
    result.labels_in(space) == labels_within(space, layout, labels)
  }

  claim every problem: Problem {
    result.problems.has(problem)
      == (problem is :label_on_wall(label, wall) and is_on_wall(label, wall, layout, labels))
  }

  claim result.gaps.is_empty() and result.min_passage == min_passage

  var findings = Findings { min_passage }
  for label in labels {
    match layout.locate(label.at) {
      :within(space) => findings.labels.get_or_insert(space, []).push(label)
      :on_wall(wall) => findings.problems.push(:label_on_wall(label, wall))
    }
  }

  findings
}

fn Findings.report_open_labels(edit self, layout: Layout) {
  claim identical(@labels, old @labels)
  claim every problem: Problem {
    @problems.has(problem)
      == ((old @problems).has(problem)
        or (problem is :label_in_open_space(label, space)
          and is_in_open_space(label, space, @labels_in(space))))
  }

  for space, labels in @labels {
    invariant every problem: Problem {
      @problems.has(problem)
        == ((old @problems).has(problem)
          or (problem is :label_in_open_space(label, done)
            and not _rest.has(done)
            and is_in_open_space(label, done, @labels_in(done))))
    }

    if @why_unclosed(space, layout) is not some(:open_to_outside | :open_to_another_room) {
      continue
    }

    for label in labels { @problems.push(:label_in_open_space(label, space)) }
  }
}

fn Findings.add_loose_ends(edit self, ends: [LooseEnd]) {
  claim identical(@labels, old @labels)
  claim every problem: Problem {
    @problems.has(problem)
      == ((old @problems).has(problem)
        or (problem is :loose_end(end) and ends.has(end) and end.space is :outside))
  }

  for end in ends {
    @loose_ends.get_or_insert(end.space, []).push(end)
    if end.space is :outside { @problems.push(:loose_end(end)) }
  }
}

fn Findings.add_gaps(edit self, gaps: [LooseEnd]) {
  claim identical(@labels, old @labels)
  claim every space: Space {
    @gaps_in(space) == (old self).gaps_in(space) + gaps.filter(end => end.space == space)
  }

  claim every problem: Problem {
    @problems.has(problem)
      == ((old @problems).has(problem) or (problem is :gap(end) and gaps.has(end)))
  }

  for end in gaps {
    @gaps.get_or_insert(end.space, []).push(end)
    @problems.push(:gap(end))
  }
}

// The labels and the gaps have to be known by now.
fn Findings.report_slivers(edit self, layout: Layout) {
  claim identical(@labels, old @labels) and identical(@gaps, old @gaps)
  claim every problem: Problem {
    @problems.has(problem)
      == ((old @problems).has(problem)
        or (problem is :sliver(room) and @is_sliver(:room(room), layout)))
  }

  for room in 0..layout.rooms.size {
    invariant every problem: Problem {
      @problems.has(problem)
        == ((old @problems).has(problem)
          or (problem is :sliver(done) and done < room and @is_sliver(:room(done), layout)))
    }

    if @why_unclosed(:room(room), layout) == :sliver { @problems.push(:sliver(room)) }
  }
}

// ## What's in a space

pub fn Findings.labels_in(self, space: Space) -> [Label] {
  if @labels.get(space) is some(labels) { labels } else { [] }
}

pub fn Findings.loose_ends_in(self, space: Space) -> [LooseEnd] {
  if @loose_ends.get(space) is some(ends) { ends } else { [] }
}

pub fn Findings.gaps_in(self, space: Space) -> [LooseEnd] {
  if @gaps.get(space) is some(gaps) { gaps } else { [] }
}
