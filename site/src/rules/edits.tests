import ./sites { at, box, polder, site }

fn shed() -> Shape { site([box(:building, 10, 20, 30, 30)]).shapes[0] }

test "a new shape gets an id and a name of its own" {
  first = new_shape(polder([]), :pond, shed().corners) else panic("a rectangle can be drawn")
  second = new_shape(with_shape(polder([]), first), :pond, shed().corners)
  expect (first.id, first.name) == (4, "Pond 1")
  expect second?.id == 5 and second?.name == "Pond 2"
}

test "nothing without a size can be drawn" {
  expect new_shape(polder([]), :pond, [at(0, 0), at(5, 5), at(9, 9)]) is none
  expect new_shape(polder([]), :culvert, [at(1, 1), at(1, 1)]) is none
  expect resized(shed(), 0, 5000) == shed()

  triangle = without_corners_at(shed(), at(10, 20))
  expect triangle.corners.size == 3 and without_corners_at(triangle, at(30, 20)) == triangle
}

test "a shape keeps its size at the edge of the site" {
  expect moved(shed(), 9_000_000, -1000).corners == geometry.rectangle(at(1980, 19), at(2000, 29))
}

test "a shape turns about its middle, and stretches from its northwest" {
  expect turned(shed(), 90.0).corners == [at(25, 15), at(25, 35), at(15, 35), at(15, 15)]
  expect resized(shed(), 5000, 40_000).corners == geometry.rectangle(at(10, 20), at(15, 60))
}

test "neighboring areas keep their shared corner, which a building there doesn't follow" {
  drawn = polder([box(:building, 100, 100, 110, 110)])
  changed = with_corner_moved(drawn, drawn.shapes[0], at(100, 100), at(120, 100))
  expect changed.shapes.map(shape => shape.corners.has(at(120, 100)))
    == [true, true, false, false, false]
}

test "a new corner goes between the ends of its side" {
  expect with_corner_added(shed(), 1, at(40, 25)).corners
    == [at(10, 20), at(30, 20), at(40, 25), at(30, 30), at(10, 30)]
}

test "a corner can't be dropped on the opposite one, which would leave only two lines" {
  drawn = site([box(:building, 10, 20, 30, 30)])
  expect with_corner_moved(drawn, shed(), at(30, 30), at(10, 20)) == drawn
}

// With only nine places for them, corners often repeat and sides often run back along each other.
type Step = Int where 0 <= it <= 2

test "an outline is taken just if there's some ground inside it" (steps: [(Step, Step); 5]) {
  corners = steps.map(((x, y)) => at(x, y))
  spots = List.filled_by(400, i => Point { x: i % 20 * 100 + 37, y: i / 20 * 100 + 51 })
  has_ground = spots.any(spot => geometry.encloses(corners, spot))
  expect (new_shape(polder([]), :building, corners) is not none) == has_ground
  expect reshaped(shed(), corners, [])
    == if has_ground { some(Shape { ..shed(), corners }) } else { none }
}

test "corners that lie on one line make no shape, even if some repeat" {
  expect not is_drawable(:pond, [at(1, 1), at(1, 1), at(2, 3), at(3, 5)])
  expect not is_drawable(:pond, geometry.rectangle(at(0, 0), at(0, 5)))
  expect is_drawable(:pond, [at(1, 1), at(1, 1), at(2, 3), at(3, 4)])
}

test "a shape that's turned or stretched at the edge of the site slides in, and keeps its form" {
  at_the_edge = moved(shed(), 9_000_000, 9_000_000)
  expect turned(at_the_edge, 90.0).corners
    == [at(1995, 1980), at(1995, 2000), at(1985, 2000), at(1985, 1980)]
  expect resized(at_the_edge, 50_000, 10_000).corners
    == geometry.rectangle(at(1950, 1990), at(2000, 2000))
}

type Meters = Int where 1 <= it <= 2800
type Degrees = Int where -180 <= it <= 180

test "anywhere on the site, a shape takes the size it's given, and keeps it when it's turned" (
  place: Point,
  width: Meters,
  depth: Meters,
  degrees: Degrees,
) {
  sized = resized(moved(shed(), place.x, place.y), width * 1000, depth * 1000)
  for i, side in geometry.sides(turned(sized, F64(degrees)).corners) {
    expect (side.millimeters() - [width, depth][i % 2] * 1000).abs() <= 1
  }
}

fn cloister() -> Shape {
  site([box(:building, 10, 20, 40, 40).with_hole(15.0, 25.0, 10.0, 5.0)]).shapes[0]
}

test "a hole is moved, turned and stretched with its shape" {
  expect moved(cloister(), 1000, -2000).holes[0] == geometry.rectangle(at(16, 23), at(26, 28))
  expect turned(cloister(), 90.0).holes[0] == [at(30, 20), at(30, 30), at(25, 30), at(25, 20)]
  expect resized(cloister(), 60_000, 80_000).holes[0] == geometry.rectangle(at(20, 40), at(40, 60))
}

test "a hole that sticks out of its shape stays on the site too" {
  notched = site([box(:building, 10, 20, 40, 40).with_hole(30.0, 25.0, 20.0, 5.0)]).shapes[0]
  at_the_edge = moved(notched, 9_000_000, 0)
  expect at_the_edge.corners == geometry.rectangle(at(1960, 20), at(1990, 40))
  expect resized(at_the_edge, 60_000, 20_000).holes[0]
    == geometry.rectangle(at(1960, 25), at(2000, 30))
}

test "an outline can't be drawn back into its own hole" {
  expect reshaped(cloister(), [at(16, 26), at(20, 26), at(20, 29)], cloister().holes) is none

  // Taking the one corner that's outside the hole would do that too.
  spiked = Shape { ..cloister(), corners: [at(16, 26), at(20, 26), at(20, 29), at(12, 35)] }
  expect without_nth_corner(spiked, 3) == spiked
    and without_corners_at(spiked, at(12, 35)) == spiked
}

test "an area's hole keeps the corner that it shares with the area that fills it" {
  drawn =
    site([box(:area, 0, 0, 100, 100).with_hole(40.0, 40.0, 20.0, 20.0), box(:area, 40, 40, 60, 60)])
  changed = with_corner_moved(drawn, drawn.shapes[1], at(60, 60), at(70, 65))
  expect changed.shapes[0].holes[0] == [at(40, 40), at(60, 40), at(70, 65), at(40, 60)]
}

test "a full circle puts a shape back exactly, anywhere on the site" (place: Point, is_left: Bool) {
  original = moved(cloister(), place.x, place.y)
  var shape = original, earlier: Turning? = none
  for _ in 0..72 {
    turning = Turning.of(shape, if is_left { -5 } else { 5 }, earlier)
    (shape, earlier) = (turning.shape(), turning)
  }

  expect shape == original
}

test "presses start afresh on a shape that isn't as they left it" {
  earlier = Turning.of(shed(), 5, none)
  nudged = moved(earlier.shape(), 1, 0)
  expect Turning.of(nudged, -5, earlier) == Turning { original: nudged, degrees: 355 }
}
