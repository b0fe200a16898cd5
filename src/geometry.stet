// Points and straight runs on a floor, in whole millimeters. East is +x, and north is +y.

// Walls are drawn on the site, and their bodies may reach a meter beyond it.
type SiteCoordinate = Int where -10_000_000 <= it <= 10_000_000
pub type Coordinate = Int where -10_001_000 <= it <= 10_001_000
pub type Distance = Int where 0 <= it <= 20_000_000
pub type Length = Int where 1 <= it <= 20_000_000

pub data Point { x: Coordinate, y: Coordinate }

pub Point is Ordered

// A point is written as [x, y]. No answer has one that's off the site, since no room can reach
// there.
pub Point is StandIn {
  fn stand_in(self) -> (SiteCoordinate, SiteCoordinate) { (@x, @y) }

  fn from_stand_in(take pair: (SiteCoordinate, SiteCoordinate)) -> Point? {
    Point { x: pair.0, y: pair.1 }
  }
}

pub fn Point.distance_squared(self, other: Point) -> Int {
  (@x - other.x) * (@x - other.x) + (@y - other.y) * (@y - other.y)
}

// A stretch along one axis.
pub data Span { start: Coordinate, end: Coordinate } where start < end

pub fn Span.length(self) -> Int { @end - @start }

// It has the millimeter that starts there.
pub spec fn Span.includes(self, at: Int) -> Bool { @start <= at < @end }

pub fn Span.touches(self, at: Int) -> Bool { @start <= at <= @end }

// Returns the length that the two have in common.
pub fn Span.overlap(self, other: Span) -> Int {
  max(min(@end, other.end) - max(@start, other.start), 0)
}

// Returns the stretch that the two have in common.
pub fn Span.within(self, other: Span) -> Span? {
  (start, end) = (max(@start, other.start), min(@end, other.end))
  if start < end { Span { start, end } } else { none }
}

// The pieces follow one another from its start to its end, with no gap and no overlap.
pub spec fn Span.is_tiled_by(self, pieces: [Span]) -> Bool {
  pieces.size > 0
    and pieces[0].start == @start
    and pieces[pieces.size - 1].end == @end
    and every i in 1..pieces.size { pieces[i - 1].end == pieces[i].start }
}

// Like a Span, but it may be a single point.
pub data Band { low: Coordinate, high: Coordinate } where low <= high

pub fn Span.band(self) -> Band { Band { low: @start, high: @end } }

pub spec fn Band.includes(self, at: Int) -> Bool { @low <= at < @high }

pub fn Band.span(self) -> Span { Span { start: @low, end: @high } }

// Returns what's left between the holes. A hole that's a single point just makes a cut.
pub fn Span.without(self, take holes: List<Band>) -> List<Span> {
  claim every at: Int {
    result.count(span => span.includes(at))
      == Int(@includes(at) and not any hole in holes { hole.includes(at) })
  }

  holes.sort_by(hole => hole.low)
  var left = List<Span>(), start = @start
  for done, hole in holes {
    invariant start >= @start and every each in holes[..done] { each.high <= start }
    invariant every at: Int {
      left.count(span => span.includes(at))
        == Int(@includes(at) and at < start and not any each in holes { each.includes(at) })
    }

    end = min(hole.low, @end)
    if start < end { left.push(Span { start, end }) }
    start = max(start, hole.high)
  }

  if start < @end { left.push(Span { start, end: @end }) }
  left
}

// A straight stretch of wall. `line` is its x if it's vertical, and otherwise its y.
pub data Run { is_vertical: Bool, line: Coordinate, span: Span }

// Returns none unless the points differ in exactly one coordinate.
pub fn Run.between(a: Point, b: Point) -> Run? {
  claim (result is none) == ((a.x == b.x) == (a.y == b.y))
  claim if result is some(run) {
    (run.start(), run.end()) == if a < b { (a, b) } else { (b, a) }
  }

  if a.x == b.x and a.y != b.y {
    Run { is_vertical: true, line: a.x, span: Span { start: min(a.y, b.y), end: max(a.y, b.y) } }
  } else if a.y == b.y and a.x != b.x {
    Run { is_vertical: false, line: a.y, span: Span { start: min(a.x, b.x), end: max(a.x, b.x) } }
  } else {
    none
  }
}

fn Run.point_at(self, along: Coordinate) -> Point {
  if @is_vertical { Point { x: @line, y: along } } else { Point { x: along, y: @line } }
}

pub fn Run.start(self) -> Point { @point_at(@span.start) }

pub fn Run.end(self) -> Point { @point_at(@span.end) }

// It's rounded to the west or the south.
pub fn Run.middle(self) -> Point { @point_at(@span.start + @span.length() / 2) }

pub spec fn Run.has(self, point: Point) -> Bool {
  (line, along) = if @is_vertical { (point.x, point.y) } else { (point.y, point.x) }
  @line == line and @span.start <= along <= @span.end
}

// Sorting by this puts the horizontal runs first, and the runs on each line in a row.
pub fn Run.order(self) -> (Bool, Int, Int) { (@is_vertical, @line, @span.start) }

// It has the millimeter of wall that runs east or north from the point.
spec fn Run.covers(self, point: Point, is_vertical: Bool) -> Bool {
  (line, along) = if is_vertical { (point.x, point.y) } else { (point.y, point.x) }
  @is_vertical == is_vertical and @line == line and @span.start <= along < @span.end
}

// One millimeter of a line, which runs east or north from `start`.
pub data Millimeter { is_vertical: Bool, line: Int, start: Int }

pub spec fn Run.includes(self, mm: Millimeter) -> Bool {
  @is_vertical == mm.is_vertical and @line == mm.line and @span.includes(mm.start)
}

pub fn Run.overlaps(self, other: Run) -> Bool {
  claim result == any point: Point {
    @covers(point, @is_vertical) and other.covers(point, @is_vertical)
  }

  // If they share any of their length, that begins at the later start.
  spec first = @point_at(max(@span.start, other.span.start))
  prove if @span.overlap(other.span) > 0 { @covers(first, @is_vertical) }

  @is_vertical == other.is_vertical and @line == other.line and @span.overlap(other.span) > 0
}

pub spec fn none_overlap(runs: [Run]) -> Bool {
  every j in 0..runs.size {
    every i in 0..j { not runs[i].overlaps(runs[j]) }
  }
}

pub spec fn Run.is_part_of(self, whole: Run) -> Bool {
  @is_vertical == whole.is_vertical
    and @line == whole.line
    and whole.span.start <= @span.start
    and @span.end <= whole.span.end
}

// It includes its edges, which may lie beyond the last coordinate.
pub data Rectangle { west: Int, south: Int, east: Int, north: Int }

pub fn Run.bounds(self) -> Rectangle {
  Rectangle { west: @start().x, south: @start().y, east: @end().x, north: @end().y }
}

pub spec fn Rectangle.has(self, point: Point) -> Bool {
  @west <= point.x <= @east and @south <= point.y <= @north
}

pub spec fn Rectangle.is_within(self, other: Rectangle) -> Bool {
  other.west <= @west and @east <= other.east and other.south <= @south and @north <= other.north
}

pub fn Rectangle.meets(self, other: Rectangle) -> Bool {
  max(@west, other.west) <= min(@east, other.east)
    and max(@south, other.south) <= min(@north, other.north)
}

pub fn Rectangle.joined_with(self, other: Rectangle) -> Rectangle {
  Rectangle {
    west: min(@west, other.west),
    south: min(@south, other.south),
    east: max(@east, other.east),
    north: max(@north, other.north),
  }
}
