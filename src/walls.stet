// Checks that a drawing's walls could be built, and sorts them.
import ./drawing { Drawing, DrawnWall }
import ./geometry { Run }
import ./names { Name }
import ./refusal { Refusal }

pub type Wall { pub readonly id: Name, pub readonly run: Run }

fn Wall.new(drawn: DrawnWall) -> Wall {
  run = Run.between(drawn.from, drawn.to)
    else fail Refusal(:bad_drawing, "wall {drawn.id} has to have a length, and run along x or y", [
      drawn.id,
    ])
  Wall { id: drawn.id, run }
}

// Returns the drawing's walls, sorted by `Run.order`.
pub fn of(drawing: Drawing) -> List<Wall> {
  var walls = drawing.walls().map(drawn => Wall(drawn))
  walls.sort_by(wall => wall.run.order())
  refuse_overlaps(walls)
  walls
}

// A stretch of wall that was drawn twice would be framed twice.
fn refuse_overlaps(walls: [Wall]) {
  for at in 1..walls.size {
    if walls[at - 1].run.overlaps(walls[at].run) {
      ids: List<Name> = [walls[at - 1].id, walls[at].id]
      fail Refusal(:bad_drawing, "walls {ids[0]} and {ids[1]} overlap", ids)
    }
  }
}
