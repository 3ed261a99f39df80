type Step = Int where -6 <= it <= 6

// Few positions are used, so that corners and sides often coincide.
data Triangle { a: (Step, Step), b: (Step, Step), c: (Step, Step) }

fn Triangle.corners(self) -> List<Point> {
  [@a, @b, @c].map(((x, y)) => Point.in_meters(F64(x) * 3.5, F64(y) * 2.5))
}

fn outline(points: [(Int, Int)]) -> List<Point> {
  points.map(((x, y)) => Point.in_meters(F64(x), F64(y)))
}

fn bands_of(outlines: [List<Point>]) -> List<Band> {
  cut = cut_up(outlines)
  List.filled_by(cut.count(), i => cut.at(i))
}

fn square_meters(bands: [Band], is_counted: fn([Size]) -> Bool) -> F64 {
  size = bands.sum(band => {
    band.slices.sum(slice => if is_counted(slice.inside) { band.size_of(slice) } else { 0 })
  })

  F64(size) / 1e6
}

// The surveyor's formula, which shares nothing with the bands.
fn shoelace(corners: [Point]) -> F64 {
  twice = geometry.sides(corners).sum(side => side.from.x * side.to.y - side.to.x * side.from.y)
  F64(twice.abs()) / 2e6
}

test "a slanting boundary splits a square into its two true parts" {
  west = outline([(-10, -10), (0, -10), (15, 20), (-10, 20)])
  square = outline([(0, 0), (10, 0), (10, 10), (0, 10)])
  bands = bands_of([west, square])
  expect square_meters(bands, inside => inside.has(1) and inside.has(0)) == 75.0
  expect square_meters(bands, inside => inside.has(1) and not inside.has(0)) == 25.0
}

test "an outline that crosses itself counts both of its loops" {
  bow_tie = outline([(0, 0), (10, 10), (10, 0), (0, 10)])
  expect square_meters(bands_of([bow_tie]), inside => inside.has(0)) == 50.0
}

test "outlines that share a slanting side leave no sliver between them" {
  long = outline([(0, 0), (21, 9), (0, 9)])
  short = outline([(7, 3), (14, 3), (14, 6)])
  for band in bands_of([long, short]) { expect band.slices.all(slice => slice.inside.size == 1) }
}

expect bands_of([]).is_empty()

test "each outline keeps its size, whatever else cuts through it" (triangles: [Triangle; 5]) {
  outlines = triangles.map(triangle => triangle.corners())
  bands = bands_of(outlines)
  for i, corners in outlines {
    expect (square_meters(bands, inside => inside.has(i)) - shoelace(corners)).abs() < 0.04
  }
}

test "a slice is in the outlines that enclose its middle" (triangles: [Triangle; 4]) {
  outlines = triangles.map(triangle => triangle.corners())
  for band in bands_of(outlines) {
    for slice in band.slices {
      // The middle of a thinner slice may round to a point outside it.
      (left, right) =
        (F64(slice.left.x) / grains_per_millimeter, F64(slice.right.x) / grains_per_millimeter)
      if band.bottom - band.top < 10.0 or right - left < 100.0 { continue }
      middle = Point.nearest((left + right) / 2.0, (band.top + band.bottom) / 2.0)
      is_inside = List.filled_by(outlines.size, i => slice.inside.has(i))
      expect is_inside == outlines.map(corners => geometry.encloses(corners, middle))
    }
  }
}
