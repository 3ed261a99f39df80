import ./example
import ./files { block, collection, drawing, line, rectangle, survey }
import ./geometry { Point }
import ./plan { Rules }

fn read(features: [Text]) -> List<Feature> {
  geojson.features_in(collection(features)) else panic("it's a FeatureCollection")
}

fn into(plan: Plan, features: [Text], way: Way = :add) -> Plan {
  imported(plan, read(features), Choice { way })
}

fn surveyed() -> Plan { into(example.blank_site(), survey(), way: :new_plan) }

test "a new plan has the same rules, only the file's shapes, and an origin of its own" {
  before = Plan {
    ..example.business_park(),
    rules: Rules { roof_ratio: 20 },
    origin: Origin { x: 0, y: 300_000 },
  }

  after = into(before, survey(), way: :new_plan)
  expect after.rules == before.rules and after.origin == Origin { x: 120_100, y: 450_050 }
  expect after.shapes.map(shape => shape.name) == ["West", "East", "Existing ditch 1"]
  expect after.shapes[2].corners
    == geometry.rectangle(Point.in_meters(-100.0, -36.0), Point.in_meters(-5.0, -40.0))
}

test "a first import is placed by the shapes that are taken, and leaves drawn ones where they are" {
  before = example.business_park()
  after = into(before, survey() + drawing(), way: :replace)
  expect after.origin == Origin { x: 120_065, y: 450_054 }
  expect after.shapes[..13] == before.shapes[..13] and after.shapes.size == 16
}

fn comes_in_ticked(kind: Str, properties: Str) -> Bool {
  features = read([block(kind, 0.0, 0.0, 5.0, 5.0, more: properties)])
  imported(surveyed(), features, Choice { way: :new_plan, other_kind: :paving }).shapes[0].is_ticked
}

test "only `true` ticks a shape, under the name that its kind has for it" {
  expect comes_in_ticked("Building", `"green_roof":true`)
  expect comes_in_ticked(each("Paving", "Hedge"), `"permeable":true`)
  expect not comes_in_ticked("Building", `"permeable":true`)
  expect not comes_in_ticked("Paving", `"green_roof":true`)
  for value in ["false", "null", "1", `"no"`] {
    expect not comes_in_ticked("Building", `"green_roof":` + value)
  }

  for kind in ["Pond", "Existing building", "Existing paving"] {
    expect not comes_in_ticked(kind, `"green_roof":true,"permeable":true`)
  }
}

test "a shape with no name takes none that the plan or the file has" {
  ponds = [
    block("Pond", 0.0, 0.0, 5.0, 5.0),
    block("Pond", 0.0, 0.0, 5.0, 5.0, more: `"name":"Pond 2"`),
  ]
  expect into(into(surveyed(), drawing()), ponds).proposals().map(shape => shape.name)
    == ["Building 1", "Pond 1", "Culvert 1", "Pond 3", "Pond 2"]
}

fn area(levels: Str) -> List<Text> {
  [block("Water level area", 0.0, 0.0, 9.0, 9.0, more: levels)]
}

test "levels are rounded to centimeters, and each that's missing is the blank site's" {
  expect into(surveyed(), area(`"level":-1.005,"bank_height":null,"rise":10.004`)).shapes[3].levels
    == Levels { level: -1.01, bank_height: 0.8, rise: 10 }
}

test "a level that's out of range, or isn't a number, is refused" {
  expect into(
    surveyed(),
    area(each(`"level":-20.01`, `"level":400.01`, `"level":"1"`, `"level":1e300`, `"level":1e999`)),
  ) fails Refusal.bad_level(_, :level)
  expect into(surveyed(), area(`"bank_height":10.01`)) fails Refusal.bad_level(_, :bank_height)
  expect into(surveyed(), area(`"rise":0.004`)) fails Refusal.bad_level(_, :rise)
}

test "nothing is refused for what's left out, or for levels on what isn't an area" {
  others = [
    block("Existing pond", -500_000.0, 0.0, 5.0, 5.0),
    block("Pond", 0.0, 0.0, 5.0, 5.0, more: `"rise":0`),
  ]
  expect into(surveyed(), area(`"rise":0`) + others, way: :replace).shapes.size == 4
}

test "a hole has to be in RD and on the site too" {
  outline = rectangle(0.0, 0.0, 9.0, 9.0)
  expect into(surveyed(), [
    files.polygon("Pond", [outline, rectangle(0.0, 2050.0, 1.0, 1.0)]),
  ]) fails Refusal.beyond_site(_, _)
  expect into(surveyed(), [
    files.polygon("Pond", [outline, rectangle(0.0, 179_000.0, 1.0, 1.0)]),
  ]) fails Refusal.outside_rd(_)
}

test "the stray shape is blamed, even where it pulls the origin away from the rest" {
  expect into(
    surveyed(),
    survey() + [block("Pond", 9000.0, 0.0, 5.0, 5.0)],
    way: :new_plan,
  ) fails Refusal.beyond_site(Feature { number: 4, .. }, _)
}

test "the limit on corners counts only what the plan would have" {
  full = into(surveyed(), files.with_corners(9988))
  expect into(full, [line("Culvert", [(0.0, 0.0), (1.0, 1.0)])]) fails Refusal.too_many_corners(
    10_002
  )
  expect into(full, drawing(), way: :replace).shapes.size == 6
}

type Offset = Int where -19_000_000 <= it <= 19_000_000
type Size10 = Int where 1 <= it <= 10
data Drawn { kind: Kind?, is_line: Bool, x: Offset, y: Offset, width: Size10, has_hole: Bool }

// Positions are in tenths of a millimeter.
fn Drawn.rings(self) -> List<List<rd.Place>> {
  (x, y, width) = (F64(@x) / 10_000.0, F64(@y) / 10_000.0, F64(@width))
  if @is_line { return [[(x, y), (x + width, y)]] }

  outline = rectangle(x, y, width, 3.0)
  if @has_hole { [outline, rectangle(x + 0.25, y + 1.0, 0.5, 0.5).reversed()] } else { [outline] }
}

test "each feature lies within 1 mm of where the file puts it, or is listed as left out" (
  drawn: [Drawn; 5],
  choice: Choice,
) {
  features = read(
    drawing()[..1] + drawn.map(it => {
      label = it.kind?.label else "Hedge"
      if it.is_line { line(label, it.rings()[0]) } else { files.polygon(label, it.rings()) }
    })
  )

  listed = Sorted.of(features, choice).left_out.map(it => it.feature.number)
  after = imported(surveyed(), features, choice)
  origin = after.origin else panic("an import ties the plan")
  var rest: List<Shape> = copy after.shapes[if choice.way == :new_plan { 1 } else { 4 }..]
  for i, it in drawn {
    if listed.has(i + 2) { continue }

    shape = rest.remove(0)
    expect some(shape.kind) == (if it.kind is none { choice.other_kind } else { it.kind })
    expect shape.rings().size == it.rings().size
    for j, ring in shape.rings() {
      expect ring.size == if it.is_line { 2 } else { 4 }
      for k, corner in ring {
        (x, y) = it.rings()[j][k]
        east = F64(origin.x - 120_000) + F64(corner.x) / 1000.0
        north = F64(origin.y - 450_000) - F64(corner.y) / 1000.0
        expect (east - x).hypot(north - y) < 0.001
      }
    }
  }

  expect rest.is_empty()
}
