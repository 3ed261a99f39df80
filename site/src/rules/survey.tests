import ./flow
import ./sites { box, polygon, site }

// The length in micrometers along which water meets land.
fn shore(plan: Plan) -> Int {
  survey = Survey.of(plan)
  wet = survey.patches.map(patch => patch.ground.after.is_water())
  survey.contacts.sum(contact => if wet[contact.a] != wet[contact.b] { contact.length } else { 0 })
}

test "a slanting shore is measured along its slant" {
  triangle = polygon(:pond, [(10.0, 10.0), (50.0, 10.0), (10.0, 40.0)])
  expect shore(site([box(:area, 0, 0, 100, 100), triangle])) == 120_000_000
}

test "ponds that overlap or share a side have one shore" {
  area = box(:area, 0, 0, 100, 100)
  expect shore(site([area, box(:pond, 10, 10, 30, 20), box(:pond, 20, 15, 40, 30)])) == 100_000_000
  expect shore(site([area, box(:pond, 10, 10, 30, 20), box(:pond, 10, 20, 30, 30)])) == 80_000_000
}

test "ponds that meet at a corner aren't in contact" {
  survey = Survey.of(site([box(:pond, 0, 0, 10, 10), box(:pond, 10, 10, 20, 20)]))
  expect survey.contacts.is_empty()
}

test "a culvert covers no ground" {
  expect Survey.of(site([box(:culvert, 0, 0, 10, 10)])).patches.is_empty()
}

test "a patch holds the points on its sides, and none beyond" {
  [patch] = Survey.of(site([polygon(:pond, [(0.0, 0.0), (9.0, 3.0), (0.0, 3.0)])])).patches
    else panic("a triangle on its base is one patch")
  expect patch.holds(Point.in_meters(3.0, 1.0)) and patch.holds(Point.in_meters(0.0, 3.0))
  expect not patch.holds(Point.in_meters(3.1, 1.0)) and not patch.holds(Point.in_meters(1.0, 3.1))
}

test "a patch isn't divided by the corners of shapes that lie beside it" {
  survey = Survey.of(site([box(:pond, 0, 0, 10, 50), box(:building, 20, 10, 30, 20)]))
  expect survey.patches.filter(patch => patch.is_under(0)).map(patch => patch.size) == [500_000_000]
}

type Reach = Int where 1000 <= it <= 1_900_000
type Rise = Int where 5 <= it <= 50

test "the loops of an outline that crosses itself aren't in contact, however flat it is" (
  west: Reach,
  east: Reach,
  south: Reach,
  rises: (Rise, Rise),
) {
  bow_tie = [
    Point { x: -west, y: south },
    Point { x: east, y: south + rises.0 },
    Point { x: east, y: south },
    Point { x: -west, y: south + rises.1 },
  ]
  drawn = site([sites.Sketch { kind: :pond, corners: bow_tie }])
  survey = Survey.of(each(drawn, sites.redrawn(drawn, (x, y) => (y, x))))
  wet = survey.patches.map(patch => patch.is_under(0))
  links =
    survey.contacts.filter(it => wet[it.a] and wet[it.b]).map(it => flow.Link { a: it.a, b: it.b })
  places = List.filled_by(wet.size, i => Size(i)).filter(i => wet[i])
  expect flow.groups(places, wet.size, links).size == 2
}

test "an island has a shore, and a hole takes its ground from no other shape" {
  pond = box(:pond, 10, 10, 40, 40).with_hole(20.0, 20.0, 10.0, 10.0)
  drawn = site([box(:area, 0, 0, 100, 100), pond])
  expect shore(drawn) == 160_000_000
  expect sizes(drawn) == [10_000, 800]
}

test "holes that overlap, or stick out of their shape, add no ground" {
  yard = box(:paving, 0, 0, 20, 10).with_hole(5.0, 2.0, 10.0, 4.0).with_hole(10.0, 2.0, 30.0, 4.0)
  expect sizes(site([yard])) == [140]
}

// Each shape's square meters.
fn sizes(plan: Plan) -> List<Int> {
  patches = Survey.of(plan).patches
  plan.shapes.map(
    shape => patches.sum(it => if it.is_under(shape.id) { it.size } else { 0 }) / 1_000_000
  )
}
