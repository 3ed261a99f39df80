import ./sites { at, box, polder }

const reach = 2000.0

test "a culvert is picked first, then the top shape, then one that's near, and last an area" {
  shapes = polder([
    box(:culvert, 30, 45, 60, 45), box(:pond, 20, 40, 40, 60), box(:paving, 30, 40, 50, 60),
  ]).shapes
  expect shape_at(shapes, at(35, 46), reach)?.id == 4
  expect shape_at(shapes, at(35, 55), reach)?.id == 6
  expect shape_at(shapes, at(29, 55), reach)?.id == 5
  expect shape_at(shapes, at(19, 55), reach)?.id == 5
  expect shape_at(shapes, at(10, 55), reach)?.id == 0
  expect shape_at(shapes, at(10, 155), reach) is none
}

test "only a long side has a handle" {
  path = polder([box(:paving, 20, 40, 60, 44)]).shapes[4]
  expect handle_at(path, at(41, 44), reach) == Handle { at: at(40, 44), side: 2 }
  expect handle_at(path, Point.in_meters(20.0, 41.9), reach) == Handle { at: at(20, 40) }
}

test "a point snaps to a corner, or else to a grid that suits the zoom" {
  expect snap(polder([]), Point.in_meters(95.2, 14.9), reach) == at(96, 14)
  expect snap(polder([]), Point.in_meters(95.2, 14.9), reach, moving: at(96, 14)) == at(95, 15)
  expect snap(polder([]), Point.in_meters(-5.27, 50.14), 400.0) == Point.in_meters(-5.3, 50.1)
}

test "a proposed building is picked through what's drawn over it" {
  shapes = polder([box(:building, 30, 40, 40, 50), box(:paving, 20, 30, 50, 60)]).shapes
  expect shape_at(shapes, at(35, 45), reach)?.id == 4
  expect shape_at(shapes, at(29, 45), reach)?.id == 5
}

test "a click in a hole goes to what's beneath, however near it is to the hole's side" {
  shapes = polder([box(:pond, 20, 30, 50, 60).with_hole(30.0, 40.0, 2.0, 2.0)]).shapes
  expect shape_at(shapes, at(31, 41), reach)?.id == 0
  expect shape_at(shapes, Point.in_meters(29.9, 41.0), reach)?.id == 4
}
