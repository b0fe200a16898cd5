// All that's worked out from one floor's drawing. It's made anew at each edit of the floor, so a
// question only has to look things up.
import ./drawing { Drawing }
import ./layout { Layout, Room }
import ./measures { Measures }
import ./walls { Wall }

pub type Survey {
  pub readonly walls: List<Wall>,
  pub readonly layout: Layout,
  pub readonly rooms: List<Measures>,  // one for each of the layout's rooms
}

pub fn Survey.new(drawing: Drawing) -> Survey {
  sorted_walls = walls.of(drawing)
  layout = Layout(sorted_walls.map(wall => wall.run))
  rooms = layout.rooms.map(room => measure(room, layout, sorted_walls))
  Survey { walls: sorted_walls, layout, rooms }
}

fn measure(room: Room, layout: Layout, sorted_walls: [Wall]) -> Measures {
  var total = Measures { floor_area: room.area }
  for side in room.sides {
    segment = layout.segments[side.segment]
    total.add(sorted_walls[segment.wall].finishes(segment.run.span))
  }

  total
}
