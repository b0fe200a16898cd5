// Finds the rooms that walls enclose.
//
// Each segment of wall has two sides. Walking along a side with the wall on your right, and turning
// as far left as you can at each junction, brings you back to where you began. A walk that goes
// counterclockwise is a room's outline. Any other goes around the outside of a group of walls,
// which stands either in a room or in the open.
import ./geometry { Point, Run }
import ./segments { Segment }

pub type Space = outside | room(Size)
pub type Location = on_wall(Size) | within(Space)

// One side of a segment. It's walked from the segment's end to its start if `is_backward` is set.
pub data Side { segment: Size, is_backward: Bool }

pub data Room {
  corner: Point,      // the southernmost of its westernmost corners
  area: Int,          // in square millimeters, without the rooms that stand inside it
  sides: List<Side>,  // its outline, and then the walls that stand inside it
}

// An end of a wall that touches no other wall.
pub data LooseEnd { wall: Size, at: Point, space: Space }

pub type Layout {
  pub readonly segments: List<Segment>,
  pub readonly rooms: List<Room> = [],  // in the order of their corners
  pub readonly loose_ends: List<LooseEnd> = [],
  spaces: List<Space?>,  // what each side faces, by `Side.index`, or none until it's been walked
}

fn Side.index(self) -> Size {
  2 * @segment + if @is_backward { 1 } else { 0 }
}

pub fn Layout.start_of(self, side: Side) -> Point {
  run = @segments[side.segment].run
  if side.is_backward { run.end() } else { run.start() }
}

pub fn Layout.end_of(self, side: Side) -> Point {
  @start_of(Side { ..side, is_backward: not side.is_backward })
}

// ## Finding the rooms

// These go counterclockwise, so adding 1 to a heading's position turns left.
pub type Heading = east | north | west | south

fn Layout.heading_of(self, side: Side) -> Heading {
  if @segments[side.segment].run.is_vertical {
    if side.is_backward { :south } else { :north }
  } else {
    if side.is_backward { :west } else { :east }
  }
}

// The direction from a side into its space.
pub fn Layout.facing(self, side: Side) -> Heading { Heading.all[(Int(@heading_of(side)) + 1) % 4] }

// The sides that start at one point, by their headings.
type Exits = [Side?; 4]

// `walls` are sorted by `Run.order`, and don't overlap.
pub fn Layout.new(walls: [Run]) -> Layout {
  pieces = segments.cut(walls)
  var layout = Layout { spaces: List.filled(2 * pieces.size, none), segments: pieces }
  junctions = layout.junctions()

  // Going from west to east meets each walk at its corner, and after all that lie west of that.
  for point in junctions.keys().sorted() {
    exits = junctions[point].filter_map(exit => exit)
    for side in exits {
      if layout.spaces[side.index()] is none {
        layout.add_walk(point, layout.walk(side, junctions))
      }
    }

    if exits is [only] {
      wall = layout.segments[only.segment].wall
      layout.loose_ends.push(LooseEnd { wall, at: point, space: layout.space_of(only) })
    }
  }

  layout
}

fn Layout.junctions(self) -> Map<Point, Exits> {
  var junctions = Map<Point, Exits>()
  for segment in 0..@segments.size {
    for is_backward in [false, true] {
      side = Side { segment, is_backward }
      edit exits = junctions.get_or_insert(@start_of(side), [none; 4])
      exits[Int(@heading_of(side))] = side
    }
  }

  junctions
}

fn Layout.walk(self, first: Side, junctions: Map<Point, Exits>) -> List<Side> {
  var sides = List<Side>(), side = first
  loop {
    sides.push(side)
    exits = junctions[@end_of(side)]
    ahead = Int(@heading_of(side))
    side = exits[(ahead + 1) % 4]
      else exits[ahead]
      else exits[(ahead + 3) % 4]
      else exits[(ahead + 2) % 4]
      else panic("a walk can always turn back along the other side of its wall")
    if side == first { return sides }
  }
}

fn Layout.add_walk(edit self, corner: Point, sides: [Side]) {
  // This is the shoelace formula, so it's negative for a walk that goes clockwise.
  area = sides.sum(side => @start_of(side).x * (@end_of(side).y - @start_of(side).y))
  if area > 0 { @rooms.push(Room { corner, area: 0, sides: [] }) }
  space: Space = if area > 0 { :room(@rooms.size - 1) } else { @space_west_of(corner) }

  for side in sides { @spaces[side.index()] = space }
  if space is :room(room) {
    @rooms[room].area += area
    @rooms[room].sides.extend(sides)
  }
}

// ## Finding a point

pub fn Layout.locate(self, point: Point) -> Location {
  segment = @segment_at(false, point.y, point.x) else @segment_at(true, point.x, point.y)
  if segment is some(found) { :on_wall(found.wall) } else { :within(@space_west_of(point)) }
}

fn Layout.segment_at(self, is_vertical: Bool, line: Int, along: Int) -> Segment? {
  after = @segments.partition_point(segment => segment.run.order() <= (is_vertical, line, along))
  segment = try @segments[..after].last()
  run = segment.run
  if run.is_vertical == is_vertical and run.line == line and run.span.touches(along) {
    segment
  } else {
    none
  }
}

// Looks west for the nearest wall. It looks from a hair north of the point, so that it can't graze
// a corner or run along a wall.
fn Layout.space_west_of(self, point: Point) -> Space {
  west = @segments.partition_point(each => not each.run.is_vertical or each.run.line < point.x)
  for segment in reverse 0..west {
    run = @segments[segment].run
    if not run.is_vertical { break }
    if run.span.start <= point.y < run.span.end {
      return @space_of(Side { segment, is_backward: true })
    }
  }

  :outside
}

fn Layout.space_of(self, side: Side) -> Space {
  @spaces[side.index()] else panic("the side has been walked")
}
