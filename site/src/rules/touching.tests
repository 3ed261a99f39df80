import ./geometry { Coordinate }

fn outline(points: [(Coordinate, Coordinate)]) -> List<Point> {
  points.map(((x, y)) => Point { x, y })
}

const field = outline([(0, 0), (9000, 0), (0, 9000)])

test "a corner joins an earlier one that's within 2 mm, measured in a straight line" {
  rest = outline([(9500, -500), (9500, 500)])
  expect welded([field, outline([(9002, 0)]) + rest])[1] == outline([(9000, 0)]) + rest
  expect welded([field, outline([(9002, 1)]) + rest])[1] == outline([(9002, 1)]) + rest
}

test "a side is bent through the corners that touch it, in order" {
  yard = outline([(6000, -2), (3000, 1), (3000, -500)])
  expect welded([field, yard])
    == [outline([(0, 0), (3000, 1), (6000, -2), (9000, 0), (0, 9000)]), yard]
}

test "the distance to a slanting side is measured square to it" {
  expect welded([field, outline([(4502, 4500), (9000, 9000), (4503, 4503)])])[0].size == 4
  expect welded([field, outline([(4503, 4500), (9000, 9000), (4503, 4503)])])[0] == field
}

test "outlines that already touch exactly are left as they are" {
  yard = outline([(3000, 0), (6000, 0), (3000, -500)])
  expect welded([field, yard]) == [field, yard]
}
