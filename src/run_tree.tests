import ./geometry { Span }

test "a run is found from any point on it, unless it's the one to ignore" {
  runs = List.filled_by(each(1, 2, 9), i => {
    Run { is_vertical: i % 2 == 0, line: i, span: Span { start: i % 3, end: 3 + i % 5 } }
  })

  tree = RunTree(runs)
  for x in -1..10 {
    for y in -1..10 {
      expected = runs[1..].any(run => {
        (line, along) = if run.is_vertical { (x, y) } else { (y, x) }
        run.line == line and run.span.touches(along)
      })

      expect tree.reaches(Rectangle { west: x, south: y, east: x, north: y }, runs[0]) == expected
    }
  }
}
