import ./drawing { Door, Edit, Item, Window }
import ./geometry { Point }

// These are small, so that openings often touch, overlap or stick out.
type Small = Int where 0 <= it <= 6
type Extent = Int where 1 <= it <= 4
data Hole { offset: Small, sill: Small, width: Extent, height: Extent }

const length = 8
const height = 6

fn wall_with(holes: [Hole], is_reversed: Bool) -> Wall {
  ends = [Point { x: 5, y: -3 }, Point { x: 5, y: length - 3 }]
  (from, to) = if is_reversed { (ends[1], ends[0]) } else { (ends[0], ends[1]) }
  var put: List<Item> = [:wall(DrawnWall { id: "wall", from, to })]
  for at, hole in holes {
    Hole { offset, sill, width, .. } = hole
    put.push(
      if sill == 0 {
        :door(Door { id: "{at}", wall: "wall", offset, width, height: hole.height })
      } else {
        :window(Window { id: "{at}", wall: "wall", offset, width, height: hole.height, sill })
      }
    )
  }

  var floor = Drawing(Settings { height })
  floor.apply(Edit { put })
  of(floor)[0]
}

test "a wall measures as many squares as are left once its openings are cut out" (
  holes: List<Hole>,
  is_reversed: Bool,
) {
  var kept = List<Hole>(), solid = Set<(Int, Int)>()
  for y in -3..length - 3 {
    for up in 0..height { solid.add((y, up)) }
  }

  for hole in holes {
    squares = Set.of(List.filled_by(hole.width * hole.height, i => {
      along = hole.offset + i % hole.width
      (if is_reversed { length - 4 - along } else { along - 3 }, hole.sill + i / hole.width)
    }))

    if solid.has_all(squares) {
      kept.push(hole)
      solid = solid.difference(squares)
    } else {
      expect wall_with(kept + [hole], is_reversed) fails Refusal { code: :bad_drawing, .. }
    }
  }

  wall = wall_with(kept, is_reversed)
  expect wall.framing() == Measures { framing_length: length, framing_area: solid.size }
  for start in -3..length - 3 {
    for end in start + 1..=length - 3 {
      expect wall.finishes_along_side(Span { start, end }) == Measures {
        finish_area: solid.count(((y, _)) => start <= y < end),
        baseboard: solid.count(((y, up)) => start <= y < end and up == 0),
      }
    }
  }
}
