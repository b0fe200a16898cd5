// Tells a slip of the pen from a partition that stops short on purpose.
import ./geometry { Point, Run }
import ./layout { LooseEnd }

// A loose end in an enclosed space is a gap if another wall has a point just ahead of it.
pub spec fn is_gap(end: LooseEnd, walls: [Run], min_passage: Int) -> Bool {
  end.space is :room(_) and walls.get(end.wall) is some(own) and any other in walls {
    other != own and any point: Point {
      other.has(point) and is_just_ahead(point, end.at, own, min_passage)
    }
  }
}

// `end` is one of the wall's ends.
spec fn is_just_ahead(point: Point, end: Point, wall: Run, min_passage: Int) -> Bool {
  (east, north) = (point.x - end.x, point.y - end.y)
  (along, aside) = if wall.is_vertical { (north, east) } else { (east, north) }
  beyond = if end == wall.end() { along } else { -along }
  0 <= beyond < min_passage and aside.abs() < min_passage
}
