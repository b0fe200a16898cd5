// All that's worked out from one floor's drawing. It's made anew at each edit of the floor, so a
// question only has to look things up.
import ./drawing { Drawing }
import ./layout { Layout }
import ./walls { Wall }

pub type Survey { pub readonly walls: List<Wall>, pub readonly layout: Layout }

pub fn Survey.new(drawing: Drawing) -> Survey {
  sorted_walls = walls.of(drawing)
  layout = Layout(sorted_walls.map(wall => wall.run))
  Survey { walls: sorted_walls, layout }
}
