import ./drawing { Item }
import ./sketches { wall }

// Returns each wall's id, and then the west, south, east and north edges of its body.
fn bodies_of(put: [Item]) -> List<Text> {
  all_walls = sketches.walls_of(put)
  of(all_walls).map(body => {
    Rectangle { west, south, east, north } = body.bounds()
    "{all_walls[body.wall].id} {west} {south} {east} {north}"
  })
}

test "an odd millimeter goes on the east or north side, whichever way a wall is drawn" {
  expect bodies_of([wall("a", -10, -50, -90, -50, 5), wall("b", 50, 0, 50, 90, 1)])
    == ["a -90 -52 -10 -47", "b 50 0 51 90"]
}

test "an end on other walls' lines runs on to the far face of the thickest" {
  expect bodies_of([
    wall("a", 0, 0, 100, 0, 0),
    wall("b", 0, 0, 0, 50, 7),
    wall("c", 100, -50, 100, 0, 31),
    wall("d", 100, 0, 100, 50, 10),
  ]) == ["a -3 0 116 0", "b -3 0 4 50", "c 85 -50 116 0", "d 95 0 105 50"]
}

test "parallel walls may touch end to end, but not along even a millimeter that both were drawn on" {
  first = wall("a", 0, 0, 100, 0, 11)
  (y, thickness) = each((6, 0), (-5, 0), (8, 5), (-8, 5))
  expect bodies_of([first, wall("b", 99, y, 200, y, thickness)]) fails Refusal {
    code: :bad_drawing,
    ..,
  }

  expect bodies_of([first, wall("b", 100, y, 200, y, thickness)]).size == 2

  further = y + y.sign()
  expect bodies_of([first, wall("b", 0, further, 100, further, thickness)]).size == 2
}

test "an end that's only in another's body, or meets the next in a row, stops where it's drawn" {
  expect bodies_of([
    wall("a", 0, 0, 99, 0, 10),
    wall("b", -50, 0, 0, 0, 20),
    wall("c", 100, -50, 100, 50, 30),
  ]) == ["b -50 -10 0 10", "a 0 -5 99 5", "c 85 -50 115 50"]
}
