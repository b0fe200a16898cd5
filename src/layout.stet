// Finds the rooms that walls enclose.
//
// Each segment of wall has two sides. Walking along a side with the wall on your right, and turning
// as far left as you can at each junction, brings you back to where you began. A walk that goes
// counterclockwise is a room's outline. Any other goes around the outside of a group of walls,
// which stands either in a room or in the open.
//
// Where walls are thick, the segments are their faces, and a walk along hidden sides is inside
// them.
part layout_walks

import ./bodies { Body }
import ./body_tree { BodyTree }
import ./faces
import ./geometry { Point, Rectangle, Run, none_overlap }
import ./segments { Segment }

pub type Space = outside | room(Size)  // A hidden side is in no room, so it counts as outside.
pub type Location = on_wall(Size) | within(Space)

// One side of a segment. It's walked from the segment's end to its start if `is_backward` is set.
pub data Side { segment: Size, is_backward: Bool }

pub data Room {
  corner: Point,      // the southernmost of its westernmost corners
  area: Int,          // in square millimeters, without the rooms that stand inside it
  sides: List<Side>,  // its outline, and then the walls that stand inside it
  face_length: Int,   // of all those sides
}

// An end of a wall that touches no other wall.
pub data LooseEnd { wall: Size, at: Point, space: Space }

pub type Layout {
  pub readonly segments: List<Segment>,
  pub readonly rooms: List<Room> = [],  // in the order of their corners
  pub readonly loose_ends: List<LooseEnd> = [],
  spaces: List<Space?>,  // what each side faces, by `Side.index`, or none until it's been walked
  bodies: BodyTree?,     // none if no wall is thick, since the segments are then the bodies
}
  claim @spaces.size == 2 * @segments.size
  claim every space in @spaces {
    if space is some(:room(room)) { room < @rooms.size }
  }
  claim every end in @loose_ends {
    if end.space is :room(room) { room < @rooms.size }
  }
  claim every room in @rooms { room.sides.size > 0 }
  claim every room in @rooms { room.face_length == length_of(room.sides, @segments) }
  claim every room in @rooms {
    every side in room.sides {
      @segments.get(side.segment) is some(segment) and side.is_exposed(segment)
    }
  }
  // A room lists each side that faces it once, and no other side.
  claim every at, room in @rooms {
    every side: Side {
      room.sides.count_of(side) == Int(faced(@spaces, side) == :room(at))
    }
  }

pub spec fn Layout.faced_by(self, side: Side) -> Space? { faced(@spaces, side) }

pub spec fn Layout.has_bodies(self, all: [Body]) -> Bool {
  @bodies is some(tree) and every body: Body { tree.has(body) == all.has(body) }
}

// With Layout's own claims, this says that each side of each segment goes to exactly one space.
pub spec fn Layout.has_every_side(self) -> Bool {
  every side: Side {
    if side.segment < @segments.size { @faced_by(side) is not none }
  }
}

// There's no gap around a room: where one of its sides ends, another begins.
pub spec fn Layout.has_closed_rooms(self) -> Bool {
  every room in @rooms {
    every side in room.sides {
      any next in room.sides { leads_to(side, next, @segments) }
    }
  }
}

// Four times the room's clear floor is less than the passage times the length of its faces.
pub spec fn Layout.is_narrow(self, at: Size, min_passage: Int) -> Bool {
  @rooms.get(at) is some(room) and 4 * room.area < min_passage * length_of(room.sides, @segments)
}

spec fn length_of(sides: [Side], pieces: [Segment]) -> Int {
  sides.sum(side => pieces.get(side.segment)?.run.span.length() else 0)
}

fn Side.is_exposed(self, segment: Segment) -> Bool {
  match segment.exposure {
    :both => true
    :low => @is_backward != segment.run.is_vertical
    :high => @is_backward == segment.run.is_vertical
  }
}

fn Side.index(self) -> Size {
  2 * @segment + if @is_backward { 1 } else { 0 }
}

// `run` is that of the side's segment.
fn Side.start(self, run: Run) -> Point {
  if @is_backward { run.end() } else { run.start() }
}

fn Side.end(self, run: Run) -> Point {
  if @is_backward { run.start() } else { run.end() }
}

pub fn Layout.start_of(self, side: Side) -> Point { side.start(@segments[side.segment].run) }

pub fn Layout.end_of(self, side: Side) -> Point { side.end(@segments[side.segment].run) }

// ## Finding the rooms

// These go counterclockwise, so adding 1 to a heading's position turns left.
pub type Heading = east | north | west | south

fn Side.heading(self, run: Run) -> Heading {
  if run.is_vertical {
    if @is_backward { :south } else { :north }
  } else {
    if @is_backward { :west } else { :east }
  }
}

// The direction from a side into its space.
pub fn Layout.facing(self, side: Side) -> Heading {
  Heading.all[(Int(side.heading(@segments[side.segment].run)) + 1) % 4]
}

// The sides that start at one point, by their headings.
type Exits = [Side?; 4]
type Junctions = Map<Point, Exits>

// For a floor with no thick wall. `walls` are sorted by `Run.order`, and don't overlap.
pub fn Layout.of_lines(walls: [Run]) -> Layout {
  proved require none_overlap(walls)

  claim if succeeds {
    segments.make_up(result.segments, walls)
      and result.has_every_side()
      and result.has_closed_rooms()
  }

  Layout.around(segments.cut(walls), none)
}

// For a floor with any thick wall.
pub fn Layout.of_bodies(all: [Body]) -> Layout {
  proved require bodies.are_numbered(all)

  claim faces.are_faces_of(result.segments, all)
    and result.has_bodies(all)
    and result.has_every_side()
    and result.has_closed_rooms()

  tree = BodyTree(all)
  pieces = faces.exposed(all, tree)
  proof faces.faces_are_apart(pieces, all)
  Layout.around(pieces, tree)
}

fn Layout.around(take pieces: List<Segment>, take tree: BodyTree?) -> Layout {
  proved require segments.are_apart(pieces)

  claim result.segments == old pieces and result.has_every_side() and result.has_closed_rooms()
  claim identical(result.bodies, old tree)

  junctions = junctions_of(pieces)
  spec cut = pieces
  var layout = Layout { spaces: List.filled(2 * pieces.size, none), segments: pieces, bodies: tree }

  // Going from west to east meets each walk at its corner, and after all that lie west of that.
  points = junctions.keys().sorted()
  for at, point in points {
    // No walk is left half made, and each side that starts at an earlier point has been walked.
    invariant layout.segments == cut and has_whole_walks(layout.spaces, cut, junctions)
    invariant every side: Side {
      if side.segment < cut.size and points[..at].has(side.start(cut[side.segment].run)) {
        layout.faced_by(side) is not none
      }
    }

    exits = junctions[point].filter_map(exit => exit)
    layout.walk_from(point, exits, junctions)
    layout.add_loose_ends(point, exits)
  }

  proof rooms_are_closed(layout, junctions)
  layout
}

fn junctions_of(pieces: [Segment]) -> Junctions {
  proved require segments.are_apart(pieces)

  claim are_junctions_of(result, pieces)

  var junctions = Junctions()
  for segment, piece in pieces {
    invariant are_junctions_of(junctions, pieces[..segment])

    add_exit(edit junctions, Side { segment, is_backward: false }, piece.run)
    add_exit(edit junctions, Side { segment, is_backward: true }, piece.run)
  }

  junctions
}

fn add_exit(edit junctions: Junctions, side: Side, run: Run) {
  claim every point: Point, heading: Heading {
    exit_at(junctions, point, heading)
      == if point == side.start(run) and heading == side.heading(run) {
        some(side)
      } else {
        exit_at(old junctions, point, heading)
      }
  }

  edit exits = junctions.get_or_insert(side.start(run), [none; 4])
  exits[Int(side.heading(run))] = side
}

// Makes each walk through the point that hasn't been made yet. `exits` are the sides that start
// there.
fn Layout.walk_from(edit self, point: Point, exits: [Side], junctions: Junctions) {
  proved require are_junctions_of(junctions, @segments)
  proved require has_whole_walks(@spaces, @segments, junctions)

  claim @segments == old @segments and has_whole_walks(@spaces, @segments, junctions)
  claim every side: Side {
    if exits.has(side) or (old self).faced_by(side) is not none { @faced_by(side) is not none }
  }

  for first in exits {
    // Each walk is finished before the next begins.
    invariant @segments == old @segments and has_whole_walks(@spaces, @segments, junctions)

    if @spaces[first.index()] is none {
      sides = walk(first, @segments, junctions)
      spec before = @spaces
      proof walk_is_new(sides, @spaces, @segments, junctions)
      @add_walk(point, sides)
      proof walk_is_whole(sides, before, @spaces, @segments, junctions)
    }
  }
}

// The exits have to have been walked, since that's what finds the space of an end.
fn Layout.add_loose_ends(edit self, point: Point, exits: [Side]) {
  for side in exits {
    segment = @segments[side.segment]
    at = loose_end_at(point, side, segment, exits.size) else continue
    @loose_ends.push(LooseEnd { wall: segment.wall, at, space: @space_of(side) })
  }
}

// If the side leaves the point at a loose end, returns where that end was drawn.
fn loose_end_at(point: Point, side: Side, segment: Segment, exit_count: Size) -> Point? {
  // A thick wall's end is a face, which faces.stet has marked if nothing touches it.
  if segment.face is :loose_end and side.is_exposed(segment) { return segment.run.middle() }

  // A wall with no thickness ends in a point, which is loose if no other segment meets it there.
  if exit_count == 1 { point } else { none }
}

fn walk(first: Side, pieces: [Segment], junctions: Junctions) -> List<Side> {
  proved require are_junctions_of(junctions, pieces)

  claim terminates
  claim is_walk(result, pieces, junctions) and result[0] == first

  var sides: List<Side> = [first], side = first
  loop {
    invariant is_path(sides, pieces, junctions) and sides[0] == first and sides.last() == side
    decreases 2 * pieces.size + 1 - sides.size

    proof path_is_short(sides, pieces, junctions)
    side = side.next(pieces, junctions)
      else panic("a walk can always turn back along the other side of its wall")
    if side == first { return sides }
    sides.push(side)
  }
}

// Turns as far left as it can at the side's end.
fn Side.next(self, pieces: [Segment], junctions: Junctions) -> Side? {
  run = (try pieces.get(@segment)).run
  exits = try junctions.get(@end(run))
  ahead = Int(@heading(run))
  exits[(ahead + 1) % 4] else exits[ahead] else exits[(ahead + 3) % 4] else exits[(ahead + 2) % 4]
}

fn Layout.add_walk(edit self, corner: Point, sides: [Side]) {
  proved require sides.size > 0 and are_new(sides, @spaces)

  claim @segments == old @segments and is_given_a_space(sides, old @spaces, @spaces)

  // This is the shoelace formula, so it's negative for a walk that goes clockwise.
  area = sides.sum(side => @start_of(side).x * (@end_of(side).y - @start_of(side).y))
  space: Space = if not sides.all(side => side.is_exposed(@segments[side.segment])) {
    :outside
  } else if area > 0 {
    @rooms.push(Room { corner, area: 0, sides: [], face_length: 0 })
    :room(@rooms.size - 1)
  } else {
    @space_west_of(corner)
  }

  give_space(edit @spaces, sides, space)
  if space is :room(room) {
    @rooms[room].area += area
    @rooms[room].face_length += sides.sum(side => @segments[side.segment].run.span.length())
    @rooms[room].sides.extend(sides)
  }
}

fn give_space(edit spaces: [Space?], sides: [Side], space: Space) {
  claim every side: Side {
    faced(spaces, side) == if sides.has(side) { some(space) } else { faced(old spaces, side) }
  }

  claim every at, each in spaces { each == space or each == (old spaces)[at] }

  for side in sides { spaces[side.index()] = space }
}

// ## Finding a point

pub fn Layout.locate(self, point: Point) -> Location {
  claim if result is :within(:room(room)) { room < @rooms.size }
  claim if @bodies is some(tree) {
    match result {
      :on_wall(wall) => any body: Body {
        tree.has(body) and body.wall == wall and body.bounds().has(point)
      }
      :within(_) => not any body: Body { tree.has(body) and body.bounds().has(point) }
    }
  }

  if @wall_at(point) is some(wall) { :on_wall(wall) } else { :within(@space_west_of(point)) }
}

fn Layout.wall_at(self, point: Point) -> Size? {
  tree = @bodies
    else return (@segment_at(false, point.y, point.x)
      else @segment_at(true, point.x, point.y))?.wall

  found = tree.meeting(Rectangle { west: point.x, south: point.y, east: point.x, north: point.y })
  found.max_by(body => (not body.run.is_vertical, body.wall))?.wall
}

fn Layout.segment_at(self, is_vertical: Bool, line: Int, along: Int) -> Segment? {
  after = @segments.partition_point(segment => segment.run.order() <= (is_vertical, line, along))
  segment = try @segments[..after].last()
  run = segment.run
  if run.is_vertical == is_vertical and run.line == line and run.span.touches(along) {
    segment
  } else {
    none
  }
}

// Looks west for the nearest wall. It looks from a hair north of the point, so that it can't graze
// a corner or run along a wall.
fn Layout.space_west_of(self, point: Point) -> Space {
  // Bodies can have far more faces than the limit on pieces, so the tree says where to begin.
  line = if @bodies is some(tree) { tree.face_west_of(point) } else { point.x - 1 }
  west = @segments.partition_point(each => each.run.order() <= (true, line, point.y))
  for segment in reverse 0..west {
    run = @segments[segment].run
    if not run.is_vertical { break }
    if run.span.start <= point.y < run.span.end {
      return @space_of(Side { segment, is_backward: true })
    }
  }

  :outside
}

fn Layout.space_of(self, side: Side) -> Space {
  @spaces[side.index()] else panic("the side has been walked")
}
