import ./assessment { Assessment }
import ./edits
import ./example
import ./plan { Kind, Levels }
import ./sites { Sketch, box }

const somewhere = Origin { x: 120_000, y: 450_000 }

fn read_back(plan: Plan) -> Plan {
  features = geojson.features_in(as_geojson(plan, somewhere)) else panic("it's a FeatureCollection")
  importing.imported(plan, features, Choice { way: :new_plan })
}

// All that's drawn, with its corners in RD.
fn contents(plan: Plan) -> List<(Text, Kind, Bool, Levels, List<List<rd.Position>>)> {
  origin = plan.origin else somewhere
  plan.shapes.map(shape => {
    (
      shape.name,
      shape.kind,
      shape.is_ticked,
      shape.levels,
      shape.rings().map(ring => ring.map(it => origin.position_of(it))),
    )
  })
}

fn expect_the_same_figures(plan: Plan) {
  again = read_back(plan)
  expect contents(again) == contents(plan)

  (before, after) = (Assessment.of(plan), Assessment.of(again))
  expect after.verdict == before.verdict
  expect after.review.accounts.map(it => (it.measured, it.balance))
    == before.review.accounts.map(it => (it.measured, it.balance))
  expect clear_widths(after) == clear_widths(before)

  // A square millimeter or a micrometer could tip a figure that's just halfway.
  expect after.review.plots.map(plot => plot.size) == before.review.plots.map(plot => plot.size)
  expect after.review.survey.contacts == before.review.survey.contacts
}

fn clear_widths(assessed: Assessment) -> List<Int> {
  assessed.found.filter_map(finding => match finding {
    :strip_blocked(it) | :strip_cut(it) => some(it.clear_width)
    else => none
  })
}

test "the example reads back with the same shapes and figures" {
  expect_the_same_figures(example.business_park())
}

test "so do a green roof and permeable paving, beside plain ones" {
  (hall, yard) = (box(:building, 20, 40, 40, 70), box(:paving, 30, 50, 60, 80))
  drawn = sites.polder([
    hall.ticked(), yard.ticked(), box(:building, 35, 60, 45, 65), box(:paving, 50, 70, 70, 90),
  ])
  expect_the_same_figures(drawn)

  exported = as_geojson(drawn, somewhere)
  for properties in [
    `{"kind":"Building","name":"Building 4","green_roof":true}`,
    `{"kind":"Paving","name":"Paving 5","permeable":true}`,
    `{"kind":"Building","name":"Building 6"}`,
  ] {
    expect exported.contains(properties)
  }
}

test "so does an outline that crosses itself, or ends on its first corner" {
  bow_tie =
    sites.polygon(:pond, [(10.0, 20.0), (30.0, 40.0), (30.0, 20.0), (10.0, 40.0), (10.0, 20.0)])
  expect_the_same_figures(sites.polder([bow_tie]))
}

test "so does a plan that all but fills the site" {
  expect_the_same_figures(sites.site([sites.placed(:area, -2000.0, -1999.5, 3999.5, 3999.5)]))
  expect_the_same_figures(sites.site([sites.placed(:area, -1999.5, -2000.0, 3999.5, 3999.5)]))
}

test "so does a gap that's measured from halfway between two millimeters" {
  hall = sites.polygon(:building, [(0.0, 24.087), (6.216, 10.101), (0.0, 23.31)])
  ditch = sites.polygon(:existing_ditch, [(1.554, 10.878), (13.209, 7.77), (0.0, 17.871)])
  expect_the_same_figures(sites.site([
    box(:area, 0, 0, 50, 50),
    box(:existing_ditch, 0, 10, 50, 13),
    hall,
    ditch,
  ]))
}

type Step = Int where 0 <= it <= 60
type Shift = Int where -1800 <= it <= 1800
type Corner = (Step, Step)
data Triangle { kind: Kind, corners: [Corner; 3], hole: [Corner; 3]?, is_ticked: Bool }

test "any plan reads back with the same figures, though its origin has moved" (
  triangles: [Triangle; 5],
  shift: (Shift, Shift),
  is_coarse: Bool,
) {
  step = if is_coarse { 500 } else { 777 }
  sketches = triangles.map(it => {
    corners = it.corners.map(((x, y)) => Point { x: x * step, y: y * step })
    if it.kind.is_culvert() { return Sketch { kind: it.kind, corners: corners[..2] } }

    is_ticked = it.is_ticked and it.kind.can_be_ticked()
    hole = it.hole else return Sketch { kind: it.kind, corners, is_ticked }
    Sketch {
      kind: it.kind,
      corners,
      holes: [hole.map(((x, y)) => Point { x: x * step, y: y * step })],
      is_ticked,
    }
  })

  drawable = sketches.filter(it => edits.is_drawable(it.kind, it.corners, holes: it.holes))
  drawn = sites.site([box(:area, 0, 0, 50, 50), box(:existing_ditch, 0, 10, 50, 13)] + drawable)
  expect_the_same_figures(
    sites.redrawn(drawn, (x, y) => (x + 1000.0 * F64(shift.0), y + 1000.0 * F64(shift.1)))
  )
}

test "an export that couldn't be imported again is noticed" {
  drawn = sites.polder([])
  expect refusal_of(as_geojson(drawn, somewhere)) is none
  expect refusal_of(as_geojson(drawn, Origin { x: 299_900, y: 450_000 })) is some(:outside_rd(_))
}
