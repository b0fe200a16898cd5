import ./geometry { Run, Span }

test "a body is found from any point in it, unless it's the one to ignore" {
  thickness = each(0, 2)
  all = List.filled_by(each(1, 2, 9), i => {
    run = Run { is_vertical: i % 2 == 0, line: i, span: Span { start: i % 3, end: 3 + i % 5 } }
    Body.as_drawn(i, run, thickness)
  })

  tree = BodyTree(all)
  for x in -2..11 {
    for y in -2..11 {
      expected = all.filter(body => {
        (line, along) = if body.run.is_vertical { (x, y) } else { (y, x) }
        2 * (body.run.line - line).abs() <= thickness and body.run.span.touches(along)
      })

      point = Rectangle { west: x, south: y, east: x, north: y }
      expect tree.reaches(point, all[0]) == expected.any(body => body.wall > 0)
      expect tree.meeting(point).sorted_by(body => body.wall) == expected
    }
  }
}
