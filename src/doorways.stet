// The floor that rooms gain in their doorways, on a floor whose flooring runs through them.
import ./bodies { Body }
import ./body_tree { BodyTree }
import ./findings { Findings }
import ./geometry { Band, Point, Run }
import ./layout { Layout, Side }
import ./segments { Segment }
import ./walls { Wall }

// Doorways can cross at an outer corner that both of their walls were drawn out to. No floor may be
// counted twice, so there the doorway whose wall runs along y gives way.
pub type Doorways { given_up: Map<Side, Int> = Map() }

// ## The rule

pub spec fn whole_gain(side: Side, all_walls: [Wall], layout: Layout) -> Int {
  segment = layout.segments.get(side.segment) else return 0
  if all_walls.get(segment.wall) is some(wall) { wall.floor_behind(segment) } else { 0 }
}

pub spec fn Doorways.gain(self, side: Side, all_walls: [Wall], layout: Layout) -> Int {
  whole_gain(side, all_walls, layout) - (@given_up.get(side) else 0)
}

// The square millimeter that's northeast of the point is in a doorway, behind this side.
spec fn is_behind(point: Point, side: Side, all_walls: [Wall], layout: Layout) -> Bool {
  layout.segments.get(side.segment) is some(segment)
    and all_walls.get(segment.wall) is some(wall)
    and is_in_doorway(point, segment, wall)
}

spec fn is_in_doorway(point: Point, segment: Segment, wall: Wall) -> Bool {
  (along, across) = if wall.run.is_vertical { (point.y, point.x) } else { (point.x, point.y) }
  segment.face is :side
    and segment.run.span.includes(along)
    and wall.has_doorway_at(along)
    and min(segment.run.line, wall.run.line) <= across < max(segment.run.line, wall.run.line)
}

spec fn is_of_closed_room(side: Side, layout: Layout, found: Findings) -> Bool {
  layout.faced_by(side) is some(space) and found.is_closed(space, layout)
}

spec fn is_along_y(side: Side, all_walls: [Wall], layout: Layout) -> Bool {
  layout.segments.get(side.segment) is some(segment)
    and all_walls.get(segment.wall) is some(wall)
    and wall.run.is_vertical
}

// Its wall runs along y, and some of the floor in its doorways is also in a measured room's doorway
// along x. That may be its own room.
pub spec fn is_crossed(side: Side, all_walls: [Wall], layout: Layout, found: Findings) -> Bool {
  is_along_y(side, all_walls, layout) and any other: Side, point: Point {
    is_of_closed_room(other, layout, found)
      and not is_along_y(other, all_walls, layout)
      and is_behind(point, side, all_walls, layout)
      and is_behind(point, other, all_walls, layout)
  }
}

// No side gains more than the whole of its doorways, and only one that's crossed gains less.
pub spec fn Doorways.are_of(self, all_walls: [Wall], layout: Layout, found: Findings) -> Bool {
  every side: Side {
    if @given_up.get(side) is some(area) { area > 0 and is_crossed(side, all_walls, layout, found) }
  }
}

// ## Working it out

// Returns what a measured room gains along one of its sides.
pub fn Doorways.area_along(self, side: Side, all_walls: [Wall], layout: Layout) -> Int {
  claim result == @gain(side, all_walls, layout)

  segment = layout.segments[side.segment]
  all_walls[segment.wall].doorway_area(segment) - (@given_up.get(side) else 0)
}

// A rectangle of floor. It's kept as a Body so that a BodyTree can find those that cross, since a
// floor may have tens of thousands. It is part of its wall's body, and its `run` is the doorway's
// stretch of the wall's line.
type Patch = Body

// The floor in one doorway, between the wall's line and one side of a room.
data Threshold { side: Side, patch: Patch }

spec fn Threshold.is_real(self, all_walls: [Wall], layout: Layout, found: Findings) -> Bool {
  @patch.run.is_vertical == is_along_y(@side, all_walls, layout)
    and is_of_closed_room(@side, layout, found)
    and every point: Point {
      if covers(@patch, point) { is_behind(point, @side, all_walls, layout) }
    }
}

spec fn covers(patch: Patch, point: Point) -> Bool {
  patch.xs().includes(point.x) and patch.ys().includes(point.y)
}

pub fn Doorways.new(all_walls: [Wall], layout: Layout, found: Findings) -> Doorways {
  claim result.are_of(all_walls, layout, found)

  all = thresholds(all_walls, layout, found)
  along_x = all.map(each => each.patch).filter(patch => not patch.run.is_vertical)
  var doorways = Doorways {}
  if along_x.is_empty() { return doorways }

  tree = BodyTree(along_x)
  for own in all {
    invariant doorways.are_of(all_walls, layout, found)

    if not own.patch.run.is_vertical { continue }
    for other in tree.meeting(own.patch.bounds()) {
      area = shared_area(own.patch, other)
      if area > 0 { doorways.given_up.get_or_insert(own.side, 0) += area }
    }
  }

  doorways
}

fn thresholds(all_walls: [Wall], layout: Layout, found: Findings) -> List<Threshold> {
  claim every each in result { each.is_real(all_walls, layout, found) }

  var all = List<Threshold>()
  for at, room in layout.rooms {
    if found.why_unclosed(:room(at), layout) is not none { continue }
    for side in room.sides {
      segment = layout.segments[side.segment]
      for patch in behind(segment, all_walls[segment.wall]) { all.push(Threshold { side, patch }) }
    }
  }

  all
}

fn behind(segment: Segment, wall: Wall) -> List<Patch> {
  claim every patch in result {
    patch.run.is_vertical == wall.run.is_vertical and every point: Point {
      if covers(patch, point) { is_in_doorway(point, segment, wall) }
    }
  }

  (face, line) = (segment.run.line, wall.run.line)
  if segment.face is not :side or face == line { return [] }

  across = Band { low: min(face, line), high: max(face, line) }
  wall.doorways_in(segment.run.span).map(span => {
    Patch { wall: segment.wall, run: Run { ..wall.run, span }, along: span.band(), across }
  })
}

fn shared_area(a: Patch, b: Patch) -> Int {
  claim if result > 0 {
    any point: Point { covers(a, point) and covers(b, point) }
  }

  spec corner = Point { x: max(a.xs().low, b.xs().low), y: max(a.ys().low, b.ys().low) }
  area = a.xs().span().overlap(b.xs().span()) * a.ys().span().overlap(b.ys().span())
  prove if area > 0 { covers(a, corner) and covers(b, corner) }
  area
}
