// Draws a few walls without a server.
import ./drawing { Drawing, DrawnWall, Edit, Item, Settings, Thickness }
import ./geometry { Point }
import ./walls { Wall }

pub fn wall(id: Str, x1: Int, y1: Int, x2: Int, y2: Int, thickness: Thickness) -> Item {
  (from, to) = (Point { x: x1, y: y1 }, Point { x: x2, y: y2 })
  :wall(DrawnWall { id, from, to, thickness: some(some(thickness)) })
}

pub fn walls_of(put: [Item]) -> List<Wall> {
  var floor = Drawing(Settings { height: 2500 })
  floor.apply(Edit { put })
  walls.of(floor)
}
