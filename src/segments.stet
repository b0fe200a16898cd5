// Cuts walls wherever others meet or cross them, so that each side of a piece faces just one space.
import ./geometry { Run, Span, none_overlap }
import ./refusal { Refusal }

// A few thousand long walls can cross millions of times.
const max_segments = 100_000

// Which part of a wall's body a segment is on.
pub type Face = side | end | loose_end

// Which of a segment's sides no body hides. The low one is to the west or the south.
pub type Exposure = both | low | high

// What README.md calls a piece: a stretch of a wall's line, or of one of its faces if the floor has
// any thick wall. `wall` is a position among the floor's walls.
pub data Segment { wall: Size, run: Run, face: Face = :side, exposure: Exposure = :both }

pub spec fn spans_of(segments: [Segment], wall: Int) -> [Span] {
  segments.filter(segment => segment.wall == wall).map(segment => segment.run.span)
}

// Each segment lies on its wall, and each wall's segments cover it with no gap and no overlap.
pub spec fn make_up(segments: [Segment], walls: [Run]) -> Bool {
  (every each in segments {
    each.wall < walls.size and each.run.is_part_of(walls[each.wall]) and each.face is :side
  }) and every wall, run in walls { run.span.is_tiled_by(spans_of(segments, wall)) }
}

pub spec fn are_apart(segments: [Segment]) -> Bool {
  every j in 0..segments.size {
    every i in 0..j { not segments[i].run.overlaps(segments[j].run) }
  }
}

// `walls` are sorted by `Run.order` and don't overlap, and the same is then true of the segments.
pub fn cut(walls: [Run]) -> List<Segment> {
  claim if succeeds { make_up(result, walls) }
  claim if succeeds and none_overlap(walls) { are_apart(result) }

  first_vertical = walls.partition_point(run => not run.is_vertical)
  var segments = List<Segment>()
  for wall, run in walls {
    invariant make_up(segments, walls[..wall])
    invariant if none_overlap(walls) { are_apart(segments) }

    across = if run.is_vertical { walls[..first_vertical] } else { walls[first_vertical..] }
    add_pieces(edit segments, wall, run, cut_one(run, across))
    if segments.size > max_segments {
      fail Refusal(:over_limit, "junctions may cut a floor's walls into {max_segments} pieces")
    }
  }

  segments
}

fn add_pieces(edit segments: List<Segment>, wall: Size, run: Run, spans: [Span]) {
  claim segments == old segments + spans.map(span => Segment { wall, run: Run { ..run, span } })
  claim every each: Size {
    spans_of(segments, each) == spans_of(old segments, each) + if each == wall { spans } else { [] }
  }

  for span in spans { segments.push(Segment { wall, run: Run { ..run, span } }) }
}

// `across` has the walls of the other direction, sorted by their lines.
fn cut_one(run: Run, across: [Run]) -> List<Span> {
  claim run.span.is_tiled_by(result)
  claim every span in result { run.span.start <= span.start and span.end <= run.span.end }
  claim every j in 0..result.size {
    every i in 0..j { result[i].end <= result[j].start }
  }

  var spans = List<Span>(), rest = run.span
  for other in across[across.partition_point(other => other.line <= run.span.start)..] {
    if other.line >= rest.end { break }
    if other.line > rest.start and other.span.touches(run.line) {
      spans.push(Span { start: rest.start, end: other.line })
      rest = Span { start: other.line, end: rest.end }
    }
  }

  spans.push(rest)
  spans
}
