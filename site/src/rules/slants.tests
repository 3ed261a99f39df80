// Checks the brief's three rules on shapes with slanting sides, against plain geometry.
import ./geometry { Point }
import ./plan { Kind }
import ./review { Review }
import ./sites { Sketch, box, site }
import ./split

type Step = Int where 0 <= it <= 12
data Triangle { a: (Step, Step), b: (Step, Step), c: (Step, Step) }

fn Triangle.meters(self) -> List<(F64, F64)> {
  [@a, @b, @c].map(((x, y)) => (F64(x) * 7.0 + 1.0, F64(y) * 3.0 + 1.0))
}

fn Triangle.as_a(self, kind: Kind) -> Sketch { sites.polygon(kind, @meters()) }

fn size_of(corners: [(F64, F64)]) -> F64 {
  var twice = 0.0
  for i, (x, y) in corners {
    (next_x, next_y) = corners[(i + 1) % corners.size]
    twice += x * next_y - next_x * y
  }

  twice.abs() / 2.0
}

// The part of an outline that's west of the line x = 20 + y.
fn west_part(corners: [(F64, F64)]) -> List<(F64, F64)> {
  var kept = List<(F64, F64)>()
  for i, (x, y) in corners {
    (next_x, next_y) = corners[(i + 1) % corners.size]
    (here, next) = (x - y - 20.0, next_x - next_y - 20.0)
    if here <= 0.0 { kept.push((x, y)) }
    if here * next < 0.0 {
      along = here / (here - next)
      kept.push((x + along * (next_x - x), y + along * (next_y - y)))
    }
  }

  kept
}

test "a building is split where the boundary cuts it" (roof: Triangle, beneath: [Triangle; 2]) {
  review = Review.of(site([
    sites.polygon(:area, [(0.0, 0.0), (20.0, 0.0), (60.0, 40.0), (0.0, 40.0)]),
    sites.polygon(:area, [(20.0, 0.0), (90.0, 0.0), (90.0, 40.0), (60.0, 40.0)]),
    beneath[0].as_a(:pond),
    beneath[1].as_a(:paving),
    roof.as_a(:building),
  ]))

  // The figures are rounded to 0.1 m², and the sides are placed to a millimeter.
  (whole, west) = (size_of(roof.meters()), size_of(west_part(roof.meters())))
  expect (F64(review.accounts[0].measured.new_roof) - west).abs() < 0.09
  expect (F64(review.accounts[1].measured.new_roof) - (whole - west)).abs() < 0.09
  expect (F64(split.shares(review.survey.patches, 4).sum(share => share.size)) - whole).abs() < 0.09
}

test "paving that's laid again owes nothing" (yards: [Triangle; 3]) {
  existing = yards.map(yard => yard.as_a(:existing_paving))
  again = yards.map(yard => yard.as_a(:paving))
  review = Review.of(site([box(:area, 0, 0, 90, 40)] + existing[..] + again[..]))
  expect review.accounts[0].balance.required() == 0
}

fn reaches(a: [Point], b: [Point]) -> Bool {
  a.any(
    corner => geometry.encloses(b, corner)
      or geometry.sides(b).any(side => side.point_nearest(corner).distance_to(corner) < 2.0)
  )
}

test "a pond is credited if it overlaps a ditch, and not if it's apart or the ditch is small" (
  ditch: Triangle,
  pond: Triangle,
  yard: Triangle,
) {
  (old_water, new_water) = (ditch.as_a(:existing_ditch), pond.as_a(:pond))
  measured = Review.of(site([
    box(:area, 0, 0, 90, 40),
    yard.as_a(:existing_paving),
    old_water,
    new_water,
  ])).accounts[0].measured

  (a, b) = (old_water.corners, new_water.corners)
  cross = geometry.sides(a)
    .any(side => geometry.sides(b).any(other => side.crossing_y(other) is not none))
  is_small = size_of(ditch.meters()) < 25.0
  if cross and not is_small { expect measured.isolated == 0 }
  if is_small or not (cross or reaches(a, b) or reaches(b, a)) { expect measured.dug == 0 }
  expect measured.cut_off == 0
}
