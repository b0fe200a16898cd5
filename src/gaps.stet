// Tells a slip of the pen from a partition that stops short on purpose.
import ./bodies { Body }
import ./body_tree { BodyTree }
import ./drawing { Passage }
import ./geometry { Point, Rectangle, Run }
import ./layout { LooseEnd }

// A loose end in an enclosed space is a gap if another wall's body has a point just ahead of it.
pub spec fn is_gap(end: LooseEnd, walls: [Body], min_passage: Int) -> Bool {
  end.space is :room(_) and walls.get(end.wall) is some(own) and any other in walls {
    other != own and any point: Point {
      other.bounds().has(point) and is_just_ahead(point, end.at, own, min_passage)
    }
  }
}

// `end` is one of the wall's ends.
spec fn is_just_ahead(point: Point, end: Point, wall: Body, min_passage: Int) -> Bool {
  (east, north) = (point.x - end.x, point.y - end.y)
  (along, across) = if wall.run.is_vertical { (north, point.x) } else { (east, point.y) }
  beyond = if end == wall.run.end() { along } else { -along }
  0 <= beyond < min_passage
    and wall.across.low - min_passage < across < wall.across.high + min_passage
}

// A partition that lacks only a short piece to reach another wall never passes for one that was
// meant.
pub proof fn stopping_short_is_a_gap(end: LooseEnd, walls: [Body], meant: Point, min_passage: Int) {
  require end.space is :room(_) and end.wall < walls.size

  spec own = walls[end.wall].run

  require end.at == own.start() or end.at == own.end()
  require any other in walls { other.run != own and other.bounds().has(meant) }
  require Run.between(end.at, meant) is some(missing)
    and missing.is_vertical == own.is_vertical
    and missing.span.overlap(own.span) == 0
    and missing.span.length() < min_passage

  claim is_gap(end, walls, min_passage)
}

pub fn among(ends: [LooseEnd], walls: [Body], min_passage: Passage) -> List<LooseEnd> {
  claim every end: LooseEnd {
    result.has(end) == (ends.has(end) and is_gap(end, walls, min_passage))
  }

  inside = ends.filter(end => end.space is :room(_))
  if inside.is_empty() { return [] }  // Most floors don't need the tree.

  tree = BodyTree(walls)
  inside.filter(end => has_wall_just_ahead(end, walls, tree, min_passage))
}

fn has_wall_just_ahead(end: LooseEnd, walls: [Body], tree: BodyTree, min_passage: Passage) -> Bool {
  proved require every body: Body { tree.has(body) == walls.has(body) }

  claim if end.space is :room(_) { result == is_gap(end, walls, min_passage) }

  own = walls[end.wall]
  area = area_just_ahead(end.at, own, min_passage)
  prove every other in walls {
    other.bounds().meets(area) == any point: Point { other.bounds().has(point) and area.has(point) }
  } by {
    bodies.meets_at_a_point(other, area)
  }

  tree.reaches(area, ignored: own)
}

// It has no points if `min_passage` is 0.
fn area_just_ahead(end: Point, wall: Body, min_passage: Passage) -> Rectangle {
  claim every point: Point {
    result.has(point) == is_just_ahead(point, end, wall, min_passage)
  }

  reach = min_passage - 1
  (low, high) = (wall.across.low - reach, wall.across.high + reach)
  match (wall.run.is_vertical, end == wall.run.end()) {
    (true, true) => Rectangle { west: low, south: end.y, east: high, north: end.y + reach }
    (true, false) => Rectangle { west: low, south: end.y - reach, east: high, north: end.y }
    (false, true) => Rectangle { west: end.x, south: low, east: end.x + reach, north: high }
    (false, false) => Rectangle { west: end.x - reach, south: low, east: end.x, north: high }
  }
}
