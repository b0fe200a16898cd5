// Walls with their doors and windows. A Wall exists only if it could be built.
part wall_sums

import ./drawing { Drawing, DrawnOpening, DrawnWall, Height, Settings, Thickness }
import ./geometry { Run, Span }
import ./measures { Basis, Measures }
import ./names { Name }
import ./refusal { Refusal }
import ./segments { Segment }

const max_openings_in_a_wall = 1_000

// `span` is along the wall, in the floor's coordinates, and `rise` is up from the floor.
pub data Opening { id: Name, span: Span, rise: Span }

pub type Wall {
  pub readonly id: Name,
  pub readonly run: Run,
  pub readonly height: Height,
  pub readonly thickness: Thickness,
  pub readonly recipe: Name?,
  pub readonly openings: List<Opening> = [],
}
  claim every each in @openings { each.fits(@run.span, @height) }
  claim are_apart(@openings)

spec fn Opening.fits(self, span: Span, height: Int) -> Bool {
  span.start <= @span.start and @span.end <= span.end and 0 <= @rise.start and @rise.end <= height
}

spec fn Opening.is_apart_from(self, other: Opening) -> Bool {
  @span.end <= other.span.start
    or other.span.end <= @span.start
    or @rise.end <= other.rise.start
    or other.rise.end <= @rise.start
}

spec fn are_apart(openings: [Opening]) -> Bool {
  every j in 0..openings.size {
    every i in 0..j { openings[i].is_apart_from(openings[j]) }
  }
}

// ## Measuring

pub fn Wall.framing(self) -> Measures {
  claim every basis: Basis { result.of(basis) == @framing_of(basis) }

  Measures { framing_length: @run.span.length(), framing_area: @solid_area(@run.span) }
}

// Measures one side of a stretch of the wall. An opening may lie only partly in that stretch.
pub fn Wall.finishes_along_side(self, span: Span) -> Measures {
  claim result.finish_area == @area_in(span) and result.baseboard == @baseboard_in(span)
  claim result.floor_area == 0 and result.framing_length == 0 and result.framing_area == 0

  Measures { finish_area: @solid_area(span), baseboard: span.length() - @doorway_width(span) }
}

// The segment may be on a side of the wall, or on an end, which has no openings.
pub fn Wall.finishes_of_segment(self, segment: Segment) -> Measures {
  span = segment.run.span
  if segment.face is :side { return @finishes_along_side(span) }
  Measures { finish_area: span.length() * @height, baseboard: span.length() }
}

// Measures the floor in the doorways along a stretch of face, from there back to the wall's line.
pub fn Wall.doorway_area(self, segment: Segment) -> Int {
  claim result == @floor_behind(segment)

  if segment.face is not :side { return 0 }
  @doorway_width(segment.run.span) * (segment.run.line - @run.line).abs()
}

// Returns the part of each doorway that lies in the stretch.
pub fn Wall.doorways_in(self, span: Span) -> List<Span> {
  claim every part in result {
    every along: Int {
      if part.includes(along) { span.includes(along) and @has_doorway_at(along) }
    }
  }

  @openings.filter_map(each => if each.is_doorway() { each.span.within(span) } else { none })
}

fn Wall.doorway_width(self, span: Span) -> Int {
  claim result == cut_out(@openings, span.start, span.end, 1)

  @openings.sum(each => if each.is_doorway() { each.span.overlap(span) } else { 0 })
}

fn Opening.is_doorway(self) -> Bool { @rise.start == 0 }

fn Wall.solid_area(self, span: Span) -> Int {
  span.length() * @height - @openings.sum(each => each.span.overlap(span) * each.rise.length())
}

// ## Checking a drawing

// It has each opening that was drawn in it, once, and no other.
spec fn Wall.is_as_drawn(
  self,
  drawn: DrawnWall,
  openings: [DrawnOpening],
  settings: Settings,
) -> Bool {
  own = openings.filter(each => each.wall == drawn.id)
  @id == drawn.id
    and Run.between(drawn.from, drawn.to) == @run
    and @height == settings.height
    and @thickness
      == (if drawn.thickness is some(some(given)) { given } else { settings.wall_thickness })
    and @recipe == (drawn.recipe else settings.wall_recipe)
    and are_as_drawn(@openings, own, drawn)
}

spec fn are_as_drawn(openings: [Opening], drawn: [DrawnOpening], wall: DrawnWall) -> Bool {
  openings.size == drawn.size and every at, each in openings { each.is_as_drawn(drawn[at], wall) }
}

spec fn Opening.is_as_drawn(self, drawn: DrawnOpening, wall: DrawnWall) -> Bool {
  from = if wall.from.x == wall.to.x { wall.from.y } else { wall.from.x }
  @id == drawn.id
    and min((@span.start - from).abs(), (@span.end - from).abs()) == drawn.offset
    and @span.length() == drawn.width
    and @rise.start == drawn.sill
    and @rise.length() == drawn.height
}

// No wall or opening is lost, added or moved.
pub spec fn are_walls_of(walls: [Wall], drawing: Drawing) -> Bool {
  walls.size == drawing.walls().size and every drawn in drawing.walls() {
    any wall in walls {
      wall.is_as_drawn(drawn, drawing.openings(), drawing.settings)
    }
  }
}

// Returns the drawing's walls, sorted by `Run.order`.
pub fn of(drawing: Drawing) -> List<Wall> {
  // No stretch of wall is there twice.
  claim if succeeds {
    every j in 0..result.size {
      every i in 0..j { not result[i].run.overlaps(result[j].run) }
    }
  }

  claim if succeeds { are_walls_of(result, drawing) }
  claim if succeeds { are_framed_as_drawn(result, drawing) }

  openings = openings_by_wall(drawing)
  var walls = drawing.walls().map(drawn => {
    var wall = Wall(drawn, drawing.settings)
    if openings.get(drawn.id) is some(own) { wall.add_openings(own, drawn) }

    // This spares a long search.
    prove wall.is_as_drawn(drawn, drawing.openings(), drawing.settings)
    wall
  })

  prove are_walls_of(walls, drawing)  // Sorting keeps this true.
  spec unsorted = walls
  walls.sort_by(wall => wall.run.order())
  proof all_are_framed_as_drawn(walls, unsorted, drawing)
  refuse_overlaps(walls)
  walls
}

spec fn are_grouped(by_wall: Map<Name, List<DrawnOpening>>, openings: [DrawnOpening]) -> Bool {
  every id: Name {
    (by_wall.get(id) else []) == openings.filter(each => each.wall == id)
  }
}

fn openings_by_wall(drawing: Drawing) -> Map<Name, List<DrawnOpening>> {
  claim if succeeds { are_grouped(result, drawing.openings()) }
  claim succeeds == drawing.openings().all(each => drawing.has_wall(each.wall))

  var by_wall = Map<Name, List<DrawnOpening>>()
  openings = drawing.openings()
  for at, opening in openings {
    invariant are_grouped(by_wall, openings[..at])

    if not drawing.has_wall(opening.wall) {
      fail bad_drawing("{opening.id} is in wall {opening.wall}, which isn't there", [opening.id])
    }

    by_wall.get_or_insert(opening.wall, []).push(opening)
  }

  by_wall
}

fn Wall.new(drawn: DrawnWall, settings: Settings) -> Wall {
  run = Run.between(drawn.from, drawn.to)
    else fail bad_drawing("wall {drawn.id} has to have a length, and run along x or y", [drawn.id])
  Wall {
    id: drawn.id,
    run,
    height: settings.height,
    thickness: (drawn.thickness else none) else settings.wall_thickness,
    recipe: drawn.recipe else settings.wall_recipe,
  }
}

fn Wall.add_openings(edit self, openings: [DrawnOpening], drawn: DrawnWall) {
  proved require @openings.is_empty() and Run.between(drawn.from, drawn.to) == @run

  claim if succeeds { are_as_drawn(@openings, openings, drawn) }

  for opening in openings { @add_opening(place(opening, drawn, self)) }
}

// An opening's offset is from the point that its wall was drawn from, which may be either end.
fn place(opening: DrawnOpening, drawn: DrawnWall, wall: Wall) -> Opening {
  whole = wall.run.span
  top = opening.sill + opening.height
  if opening.offset + opening.width > whole.length() or top > wall.height {
    fail bad_drawing("{opening.id} doesn't fit in wall {wall.id}", [opening.id, wall.id])
  }

  start = if drawn.from == wall.run.start() {
    whole.start + opening.offset
  } else {
    whole.end - opening.offset - opening.width
  }

  Opening {
    id: opening.id,
    span: Span { start, end: start + opening.width },
    rise: Span { start: opening.sill, end: top },
  }
}

fn Opening.overlaps(self, other: Opening) -> Bool {
  @span.overlap(other.span) > 0 and @rise.overlap(other.rise) > 0
}

fn Wall.add_opening(edit self, take opening: Opening) {
  proved require opening.fits(@run.span, @height)

  if @openings.size >= max_openings_in_a_wall {
    fail Refusal(:over_limit, "a wall may have {max_openings_in_a_wall} openings", [@id])
  }

  if @openings.first_where(other => other.overlaps(opening)) is some(other) {
    fail bad_drawing("openings {other.id} and {opening.id} overlap", [other.id, opening.id])
  }

  @openings.push(opening)
}

// A stretch of wall that was drawn twice would be framed twice.
fn refuse_overlaps(walls: [Wall]) {
  for at in 1..walls.size {
    first = walls[at - 1]
    second = walls[at]
    if first.run.overlaps(second.run) {
      fail bad_drawing("walls {first.id} and {second.id} overlap", [first.id, second.id])
    }
  }
}

fn bad_drawing(take message: Text, take items: List<Name>) -> Refusal {
  Refusal(:bad_drawing, message, items)
}
