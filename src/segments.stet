// Cuts walls wherever others meet or cross them, so that each side of a piece faces just one space.
import ./geometry { Run, Span }
import ./refusal { Refusal }

// A few thousand long walls can cross millions of times.
const max_segments = 100_000

pub data Segment { wall: Size, run: Run }  // `wall` is a position in the list that was cut.

// `walls` are sorted by `Run.order` and don't overlap, and the same is then true of the segments.
pub fn cut(walls: [Run]) -> List<Segment> {
  first_vertical = walls.partition_point(run => not run.is_vertical)
  var segments = List<Segment>()
  for wall, run in walls {
    across = if run.is_vertical { walls[..first_vertical] } else { walls[first_vertical..] }
    for span in cut_one(run, across) { segments.push(Segment { wall, run: Run { ..run, span } }) }
    if segments.size > max_segments {
      fail Refusal(:over_limit, "junctions may cut a floor's walls into {max_segments} pieces")
    }
  }

  segments
}

// `across` has the walls of the other direction, sorted by their lines.
fn cut_one(run: Run, across: [Run]) -> List<Span> {
  claim run.span.is_tiled_by(result)

  var spans = List<Span>(), rest = run.span
  for other in across[across.partition_point(other => other.line <= run.span.start)..] {
    if other.line >= rest.end { break }
    if other.line > rest.start and other.span.touches(run.line) {
      spans.push(Span { start: rest.start, end: other.line })
      rest = Span { start: other.line, end: rest.end }
    }
  }

  spans.push(rest)
  spans
}
