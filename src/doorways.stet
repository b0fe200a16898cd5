// The floor that rooms gain in their doorways, on a floor whose flooring runs through them.
import ./bodies { Body }
import ./body_tree { BodyTree }
import ./findings { Findings }
import ./geometry { Band, Run }
import ./layout { Layout, Side }
import ./segments { Segment }
import ./walls { Wall }

// Doorways can cross at an outer corner that both of their walls were drawn out to. No floor may be
// counted in two rooms, so there the doorway whose wall runs along y gives way.
pub type Doorways { given_up: Map<Side, Int> = Map() }

// Returns what a measured room gains along one of its sides.
pub fn Doorways.area_along(self, side: Side, all_walls: [Wall], layout: Layout) -> Int {
  segment = layout.segments[side.segment]
  all_walls[segment.wall].doorway_area(segment) - (@given_up.get(side) else 0)
}

// The part of a wall's body that's in one doorway, between the wall's line and one side of a room.
data Threshold { room: Size, side: Side, body: Body }

pub fn Doorways.new(all_walls: [Wall], layout: Layout, found: Findings) -> Doorways {
  all = thresholds(all_walls, layout, found)
  along_x = all.filter(each => not each.body.run.is_vertical)
  var doorways = Doorways {}
  if along_x.is_empty() { return doorways }

  room_of = Map.of(along_x, each => (each.body, each.room))
  tree = BodyTree(room_of.keys())
  for own in all {
    if not own.body.run.is_vertical { continue }
    for other in tree.meeting(own.body.bounds()) {
      area = shared_area(own.body, other)
      if area > 0 and room_of[other] != own.room {
        doorways.given_up.get_or_insert(own.side, 0) += area
      }
    }
  }

  doorways
}

fn thresholds(all_walls: [Wall], layout: Layout, found: Findings) -> List<Threshold> {
  var all = List<Threshold>()
  for at, room in layout.rooms {
    if not found.is_closed(:room(at)) { continue }
    for side in room.sides {
      segment = layout.segments[side.segment]
      for body in behind(segment, all_walls[segment.wall]) {
        all.push(Threshold { room: at, side, body })
      }
    }
  }

  all
}

fn behind(segment: Segment, wall: Wall) -> List<Body> {
  (face, line) = (segment.run.line, wall.run.line)
  if segment.face is not :side or face == line { return [] }

  across = Band { low: min(face, line), high: max(face, line) }
  wall.doorways_in(segment.run.span).map(span => {
    Body { wall: segment.wall, run: Run { ..wall.run, span }, along: span.band(), across }
  })
}

fn shared_area(a: Body, b: Body) -> Int {
  a.xs().span().overlap(b.xs().span()) * a.ys().span().overlap(b.ys().span())
}
