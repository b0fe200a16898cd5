// What a wall's measures add up to. All of this is for proofs, and none of it runs.
part of walls

spec fn Opening.area(self) -> Int { @span.length() * @rise.length() }

// The wall counts once, and each opening comes off it once.
pub spec fn Wall.framing_of(self, basis: Basis) -> Int {
  match basis {
    :framing_length => @run.span.length()
    :framing_area => @run.span.length() * @height - @openings.sum(each => each.area())
    :floor_area | :finish_area | :baseboard => 0
  }
}

// The same, straight from the drawing. It reads no thickness.
pub spec fn framing_as_drawn(drawing: Drawing, basis: Basis) -> Int {
  drawing.walls()
    .sum(drawn => framing_of_line(drawn, drawing.openings(), drawing.settings.height, basis))
}

spec fn framing_of_line(
  drawn: DrawnWall,
  openings: [DrawnOpening],
  height: Int,
  basis: Basis,
) -> Int {
  length = (drawn.to.x - drawn.from.x).abs() + (drawn.to.y - drawn.from.y).abs()
  own = openings.filter(each => each.wall == drawn.id)
  match basis {
    :framing_length => length
    :framing_area => length * height - own.sum(each => each.width * each.height)
    :floor_area | :finish_area | :baseboard => 0
  }
}

pub spec fn are_framed_as_drawn(walls: [Wall], drawing: Drawing) -> Bool {
  every basis: Basis {
    walls.sum(wall => wall.framing_of(basis)) == framing_as_drawn(drawing, basis)
  }
}

proof fn all_are_framed_as_drawn(walls: [Wall], unsorted: [Wall], drawing: Drawing) {
  require drawing.walls() returns _ and drawing.openings() returns _

  spec drawn = drawing.walls()
  spec openings = drawing.openings()

  require is_permutation(walls, unsorted) and unsorted.size == drawn.size
  require every at, wall in unsorted { wall.is_as_drawn(drawn[at], openings, drawing.settings) }

  claim are_framed_as_drawn(walls, drawing)

  prove every basis: Basis {
    walls.sum(wall => wall.framing_of(basis)) == framing_as_drawn(drawing, basis)
  } by {
    prove every at, wall in unsorted {
      wall.framing_of(basis) == framing_of_line(drawn[at], openings, drawing.settings.height, basis)
    } by {
      is_framed_as_drawn(wall, drawn[at], openings, drawing.settings)
    }
  }
}

proof fn is_framed_as_drawn(
  wall: Wall,
  drawn: DrawnWall,
  openings: [DrawnOpening],
  settings: Settings,
) {
  require wall.is_as_drawn(drawn, openings, settings)

  claim every basis: Basis {
    wall.framing_of(basis) == framing_of_line(drawn, openings, settings.height, basis)
  }
}

// The length of a stretch that the opening takes up.
spec fn Opening.width_in(self, start: Int, end: Int) -> Int {
  max(min(@span.end, end) - max(@span.start, start), 0)
}

// The area of the openings between two points along the wall, and up to some height.
spec fn cut_out(openings: [Opening], start: Int, end: Int, top: Int) -> Int {
  openings.sum(each => each.width_in(start, end) * each.height_below(top))
}

spec fn Opening.height_below(self, top: Int) -> Int { max(min(@rise.end, top) - @rise.start, 0) }

pub spec fn Wall.area_in(self, span: Span) -> Int {
  span.length() * @height - cut_out(@openings, span.start, span.end, @height)
}

// A baseboard runs wherever the lowest millimeter of the wall is solid.
pub spec fn Wall.baseboard_in(self, span: Span) -> Int {
  span.length() - cut_out(@openings, span.start, span.end, 1)
}

// The width of the openings that reach the floor, times the way from the face to the wall's line.
pub spec fn Wall.floor_behind(self, segment: Segment) -> Int {
  Run { line, span, .. } = segment.run
  depth = if line < @run.line { @run.line - line } else { line - @run.line }
  if segment.face is :side { cut_out(@openings, span.start, span.end, 1) * depth } else { 0 }
}

pub spec fn Wall.has_doorway_at(self, along: Int) -> Bool {
  any each in @openings { each.covers(along, 0) }
}

// However junctions cut a wall, the pieces of one side add up to the wall less each opening once.
pub proof fn sides_add_up(wall: Wall, pieces: [Span]) {
  require wall.run.span.is_tiled_by(pieces)

  spec length = wall.run.span.length()

  claim pieces.sum(piece => wall.area_in(piece))
    == length * wall.height - wall.openings.sum(each => each.area())
  claim pieces.sum(piece => wall.baseboard_in(piece))
    == length - wall.openings.sum(each => if each.rise.start == 0 { each.span.length() } else { 0 })

  pieces_add_up(wall, wall.run.span, pieces)
}

proof fn pieces_add_up(wall: Wall, whole: Span, pieces: [Span]) {
  require whole.is_tiled_by(pieces)

  claim pieces.sum(piece => wall.area_in(piece)) == wall.area_in(whole)
  claim pieces.sum(piece => wall.baseboard_in(piece)) == wall.baseboard_in(whole)

  if pieces.size > 1 {
    cut = pieces[0].end
    pieces_add_up(wall, Span { start: cut, end: whole.end }, pieces[1..])
    cut_out_splits(wall.openings, whole.start, cut, whole.end, wall.height)
    cut_out_splits(wall.openings, whole.start, cut, whole.end, 1)
  }
}

proof fn cut_out_splits(openings: [Opening], start: Int, middle: Int, end: Int, top: Int) {
  require start <= middle <= end

  claim cut_out(openings, start, end, top)
    == cut_out(openings, start, middle, top) + cut_out(openings, middle, end, top)
}

// Openings never take more than the stretch has, so no measure goes below zero.
pub proof fn nothing_is_negative(wall: Wall, span: Span) {
  claim wall.area_in(span) >= 0 and wall.baseboard_in(span) >= 0

  stretch_has_room(wall.openings, span.start, span.end, wall.height)
  stretch_has_room(wall.openings, span.start, span.end, 1)  // the strip that a baseboard covers
}

// This goes a column of 1 mm at a time, and `column_has_room` goes up each column.
proof fn stretch_has_room(openings: [Opening], start: Int, end: Int, top: Int) {
  require are_apart(openings), openings.all(each => each.rise.start >= 0), start <= end, top >= 0
  decreases end - start

  claim cut_out(openings, start, end, top) <= (end - start) * top

  if start < end {
    stretch_has_room(openings, start, end - 1, top)
    column_has_room(openings, end - 1, top)
    cut_out_splits(openings, start, end - 1, end, top)
  }
}

proof fn column_has_room(openings: [Opening], at: Int, top: Int) {
  require are_apart(openings), openings.all(each => each.rise.start >= 0), top >= 0
  decreases top

  claim cut_out(openings, at, at + 1, top) <= top

  if top > 0 {
    column_has_room(openings, at, top - 1)
    covered_once(openings, at, top - 1)
    prove cut_out(openings, at, at + 1, top)
      == cut_out(openings, at, at + 1, top - 1) + openings.count(each => each.covers(at, top - 1))
  }
}

spec fn Opening.covers(self, along: Int, up: Int) -> Bool {
  @span.start <= along < @span.end and @rise.start <= up < @rise.end
}

proof fn covered_once(openings: [Opening], along: Int, up: Int) {
  require are_apart(openings)

  claim openings.count(each => each.covers(along, up)) <= 1

  if openings.size > 0 { covered_once(openings[..openings.size - 1], along, up) }
}
