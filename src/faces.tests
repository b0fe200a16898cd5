import ./drawing { Item }
import ./sketches { wall }

// Returns each segment on the line at `y`, as its wall, its face, its exposure and its two x.
fn faces_at(y: Int, items: [Item]) -> List<Text> {
  all_walls = sketches.walls_of(items)
  all = bodies.of(all_walls)
  on_line =
    exposed(all, BodyTree(all)).filter(each => not each.run.is_vertical and each.run.line == y)
  on_line.map(each => {
    "{all_walls[each.wall].id} {each.face} {each.exposure} {each.run.span.start} {each.run.span.end}"
  })
}

test "a partition hides part of the near face, and leaves the far one whole" {
  tee = [wall("a", 0, 0, 100, 0, 20), wall("p", 50, each(0, 3, 10), 50, 70, 10)]
  expect faces_at(10, tee) == ["a side high 0 45", "a side high 55 100"]
  expect faces_at(-10, tee) == ["a side low 0 100"]
  expect faces_at(70, tee) == ["p loose_end high 45 55"]
}

test "a wall with no thickness cuts a face, and may have just one side hidden" {
  thick = wall("a", 0, 0, 100, 0, 20)
  expect faces_at(10, [thick, wall("p", 50, 0, 50, 70, 0)])
    == ["a side high 0 50", "a side high 50 100"]
  expect faces_at(0, [
    wall("a", 0, 0, 100, 0, 0),
    wall("p", 50, 0, 50, 70, 10),
    wall("q", 55, 0, 55, -70, 10),
  ]) == ["a side both 0 45", "a side low 45 50", "a side high 55 60", "a side both 60 100"]
}

test "a shared face belongs to the wall that was drawn along it" {
  row = [wall("a", 0, 0, 50, 0, 20), wall("b", 50, 0, 100, 0, 20), wall("p", 50, 0, 50, 70, 10)]
  expect faces_at(-10, row) == ["a side low 0 50", "b side low 50 100"]
}

test "where no wall was drawn, it belongs to one that runs on, or else to the first that ends" {
  expect faces_at(-10, [wall("a", 0, 0, 50, 0, 20), wall("p", 50, 0, 50, 70, 10)])
    == ["a side low 0 55"]

  short_row: List<Item> = [
    wall("a", 48, 0, 50, 0, 20),
    wall("b", 50, 0, 52, 0, 20),
    wall("p", 50, 0, 50, 70, 10),
  ]
  expect faces_at(-10, short_row + [wall("q", 48, -1, 48, 0, 10)])
    == ["a side low 43 50", "b side low 50 52", "a side low 52 55"]
  expect faces_at(-10, short_row + [wall("q", 52, -1, 52, 0, 10)])
    == ["b side low 45 48", "a side low 48 50", "b side low 50 57"]

  two_ends = [
    wall("a", 0, 0, 50, 0, 20),
    wall("p", 50, -70, 50, 0, 10),
    wall("q", 50, 0, 50, 10, 14),
  ]
  expect faces_at(10, two_ends) == ["a side high 0 57"]
  past = [wall("a", 0, 0, 51, 0, 20), two_ends[1], two_ends[2]]
  expect faces_at(10, past) == ["a side high 0 51", "p end high 51 55", "q end high 55 57"]
}

test "an end that's touched at one corner isn't loose" {
  first = wall("p", 0, 0, 0, 50, 10)
  expect faces_at(50, [first, wall("q", 10, 50, 10, 90, 10)])
    == ["p end high -5 5", "q end low 5 15"]
  expect faces_at(50, [first, wall("q", 11, 50, 11, 90, 10)])
    == ["p loose_end high -5 5", "q loose_end low 6 16"]
}

test "an end isn't cut by a wall with no thickness that only comes up to it from inside" {
  expect faces_at(10, [
    wall("a", 49, 0, 100, 0, 20),
    wall("p", 50, -70, 50, 0, 20),
    wall("buried", 45, 5, 45, 10, 0),
  ]) == ["p end high 40 49", "a side high 49 100"]
}
