// The owner's own cases, read back from the balance sheet. The first area is the west one.
import test_tabs
import ./helpers { Sheet, sheet_for }
import ./rules/plan { Kind }
import ./rules/sites { Sketch, box, placed }

with test_tabs

fn pond() -> Sketch { placed(:pond, 20.0, 40.0, 20.0, 20.0) }
fn culvert() -> Sketch { box(:culvert, 30, 50, 30, 12) }

test "a building counts as a roof and in a strip, whether the paving is over it or under it" {
  (hall, yard) =
    (placed(:building, 50.0, 16.0, 20.0, 10.0), placed(:paving, 45.0, 15.0, 40.0, 20.0))
  (lower, upper, name) = each((hall, yard, "Building 5"), (yard, hall, "Building 6"))
  sheet = sheet_for([pond(), culvert(), lower, upper])
  expect sheet.lines[..2] == ["New roofs 200.0 m² × 15.0% 30.0", "New paving 600.0 m² × 10.0% 60.0"]
  expect sheet.outcomes[0] == "346.0 m² to spare"
  expect sheet.problems()
    == ["{name} leaves 0.8 m of the 5.0 m mowing strip along Existing ditch 2."]
}

test "a pond earns nothing through 24.5 m² of water, and all its credit through 25 m²" {
  small = sheet_for([placed(:existing_pond, 40.0, 50.0, 4.9, 5.0), pond()])
  expect small.lines
    == ["Banks lost 5.0 m × 1.5 × 0.30 m ÷ 2 1.2", "Isolated water 400.0 m², earns no credit 0.0"]
  expect small.outcomes[0] == "1.2 m² short"

  large = sheet_for([placed(:existing_pond, 40.0, 50.0, 5.0, 5.0), pond()])
  expect large.lines[1..]
    == ["New water 400.0 m², connected 400.0", "New banks 75.0 m × 3.0 × 0.30 m ÷ 2 33.7"]
  expect large.outcomes[0] == "432.5 m² to spare"
}

test "a pond earns nothing through a centimeter of the next area's ditch" {
  sheet = sheet_for([placed(:pond, 100.0, 10.0, 20.0, 20.0)], ditch_length: 100.01)
  expect sheet.lines
    == ["Banks lost 4.0 m × 1.5 × 0.30 m ÷ 2 0.9", "Isolated water 400.0 m², earns no credit 0.0"]
  expect sheet.problems() == [
    "Water level area 1 needs 0.9 m² more open water.",
    "Pond 3 joins two water levels, so a dam is needed.",
  ]
}

fn east_ditch() -> Sketch { placed(:existing_ditch, 105.0, 10.0, 95.0, 4.0) }
fn outside_ditch() -> Sketch { placed(:existing_ditch, -4.0, 0.0, 4.0, 100.0) }

test "a new ditch between two levels is credited, but only passes with a dam" {
  ditches = [east_ditch(), placed(:ditch, 95.0, 10.0, 10.0, 4.0)]
  open = sheet_for(ditches)
  expect open.outcomes == ["23.6 m² to spare", "23.6 m² to spare"]
  expect open.problems() == ["New ditch 4 joins two water levels, so a dam is needed."]

  dammed = sheet_for(ditches + [placed(:fill, 97.0, 9.0, 6.0, 6.0)])
  expect dammed.outcomes == ["10.7 m² to spare", "10.7 m² to spare"] and dammed.problems() == []
}

test "new water fails across a boundary, through an old culvert, and onto an outside ditch" {
  cases: List<(List<Sketch>, Str)> = [
    ([placed(:pond, 90.0, 40.0, 20.0, 20.0)], "Pond 3"),
    ([east_ditch(), pond(), culvert(), box(:existing_culvert, 35, 50, 110, 12)], "Pond 4"),
    ([outside_ditch(), placed(:ditch, 0.0, 50.0, 20.0, 4.0)], "New ditch 4"),
  ]
  (sketches, name) = cases[each(0..3)]
  expect sheet_for(sketches).problems() == ["{name} joins two water levels, so a dam is needed."]
}

test "a ditch outside every area has the bank of the building's area" {
  beside = [outside_ditch(), pond(), culvert()]
  expect sheet_for(beside + [placed(:building, 5.0, 70.0, 10.0, 10.0)]).problems()
    == ["Building 6 leaves 3.8 m of the 5.0 m mowing strip along Existing ditch 3."]

  clear = sheet_for(beside + [placed(:building, 6.2, 70.0, 10.0, 10.0)])
  expect clear.outcomes[0] == "421.0 m² to spare" and clear.problems() == []
}

test "a pond along a ditch has a strip of its own" {
  (south, left) = each((21.0, some("0.0")), (28.3, some("4.9")), (28.4, none))
  sheet =
    sheet_for([placed(:pond, 10.0, 14.0, 60.0, 7.0), placed(:building, 20.0, south, 20.0, 10.0)])
  if left is some(width) {
    expect sheet.problems()
      == ["Building 4 leaves {width} m of the 5.0 m mowing strip along Pond 3."]
  } else {
    expect sheet.outcomes[0] == "409.8 m² to spare" and sheet.problems() == []
  }
}

test "a bank earns nothing where paving leaves it too little room" {
  cramped = sheet_for([pond(), culvert(), placed(:paving, 42.3, 45.0, 10.0, 10.0)])
  expect cramped.lines[2..] == [
    "New banks 70.0 m × 3.0 × 0.30 m ÷ 2 31.5",
    "Banks without room 10.0 m, earns no credit 0.0",
  ]
  expect cramped.outcomes[0] == "421.5 m² to spare"

  roomy = sheet_for([pond(), culvert(), placed(:paving, 42.4, 45.0, 10.0, 10.0)])
  expect roomy.lines[2..] == ["New banks 80.0 m × 3.0 × 0.30 m ÷ 2 36.0"]
  expect roomy.outcomes[0] == "426.0 m² to spare"
}

test "fifty thin channels only earn the banks round their outside" {
  sheet = sheet_for(List.filled_by(50, i => placed(:pond, 10.0 + 0.2 * F64(i), 14.0, 0.1, 10.0)))
  expect sheet.lines[1..] == [
    "New water 50.0 m², connected 50.0",
    "New banks 25.0 m × 3.0 × 0.30 m ÷ 2 11.2",
    "Banks without room 980.0 m, earns no credit 0.0",
  ]
  expect sheet.outcomes[0] == "60.0 m² to spare"
}

// The west ditch runs on into the east area, which has a ditch of its own. The sketches get the ids
// from 4 on.
fn overshot_to(end: F64, sketches: [Sketch]) -> Sheet {
  sheet_for([placed(:existing_ditch, 120.0, 10.0, 80.0, 4.0)] + sketches, ditch_length: end)
}

// The same sheet, but for the one problem that this shape needs a dam.
fn with_dam_needed(sheet: Sheet, name: Str) -> Sheet {
  Sheet { ..sheet, findings: needs_a_dam(name).map(it => "Problem: {it}") + sheet.advice() }
}

fn east_pond() -> List<Sketch> {
  [placed(:pond, 120.0, 40.0, 20.0, 20.0), box(:culvert, 130, 50, 130, 12)]
}

test "12 m² of the next area's ditch is no weir for a culvert, and 25 m² is" {
  set_time_limit(120s)
  apart = overshot_to(103.0, east_pond())
  expect apart.outcomes[1] == "436.0 m² to spare" and apart.problems() == []

  (kind, name) = each((Kind.culvert, "Culvert 6"), (:existing_culvert, "Pond 4"))
  joined = east_pond() + [box(kind, 125, 45, 101, 12)]
  expect overshot_to(103.0, joined) == with_dam_needed(apart, name)

  weir = overshot_to(106.25, joined)
  expect weir.problems() == []
    and weir.advice() == [
      "Advice: Existing ditch 2 crosses a boundary. Each part counts as its own area's water, as if a weir stood there.",
    ]
}

test "a culvert from an existing ditch to that 12 m² fails by itself" {
  expect overshot_to(103.0, [box(:culvert, 125, 12, 101, 12)]).problems()
    == ["Culvert 4 joins two water levels, so a dam is needed."]
}

test "each square meter goes on the line of the building over it, or else of the top paving" {
  drawn = [
    placed(:building, 25.0, 45.0, 10.0, 10.0).ticked(),
    placed(:paving, 20.0, 40.0, 40.0, 20.0).ticked(),
    placed(:paving, 50.0, 40.0, 20.0, 20.0),
  ]
  three = sheet_for(drawn)
  expect three.outcomes[0] == "72.5 m² short"
    and three.lines == [
      "Green roofs 100.0 m² × 7.5% 7.5",
      "New paving 400.0 m² × 10.0% 40.0",
      "Permeable paving 500.0 m² × 5.0% 25.0",
    ]

  four = sheet_for(drawn + [placed(:building, 30.0, 45.0, 10.0, 10.0)])
  expect four.outcomes[0] == "81.3 m² short"
    and four.lines == [
      "New roofs 100.0 m² × 15.0% 15.0",
      "Green roofs 50.0 m² × 7.5% 3.8",
      "New paving 400.0 m² × 10.0% 40.0",
      "Permeable paving 450.0 m² × 5.0% 22.5",
    ]
}

test "permeable paving still fills a ditch, and a green building still blocks its strip" {
  paved = sheet_for([placed(:paving, 85.0, 10.0, 10.0, 4.0).ticked()])
  expect paved.outcomes[0] == "47.4 m² short"
    and paved.lines == [
      "Permeable paving 40.0 m² × 5.0% 2.0",
      "Water filled 40.0 m² × 100.0% 40.0",
      "Banks lost 24.0 m × 1.5 × 0.30 m ÷ 2 5.4",
    ]

  expect sheet_for([placed(:building, 20.0, 18.0, 10.0, 10.0).ticked()]).problems() == [
    "Water level area 0 needs 7.5 m² more open water.",
    "Building 3 leaves 2.8 m of the 5.0 m mowing strip along Existing ditch 2.",
  ]
}

// Each area has a ditch, and an existing culvert leads from the west one to a pool of this length
// in the east area. The sketches get the ids from 6 on.
fn piped_to_a_pool(length: F64, sketches: [Sketch]) -> Sheet {
  pool = placed(:existing_ditch, 102.0, 10.0, length, 4.0)
  overshot_to(95.0, [pool, box(:existing_culvert, 94, 12, 103, 12)] + sketches)
}

fn needs_a_dam(name: Str) -> List<Text> { ["{name} joins two water levels, so a dam is needed."] }

test "12 m² that an existing culvert joins to the next area is no weir, for a ditch or a culvert" {
  dug = piped_to_a_pool(3.0, [placed(:ditch, 105.0, 10.0, 15.0, 4.0)])
  expect dug.outcomes[1] == "71.7 m² to spare" and dug.problems() == needs_a_dam("New ditch 6")
  expect piped_to_a_pool(3.0, [box(:culvert, 104, 12, 125, 12)]).problems()
    == needs_a_dam("Culvert 6")
}

test "a dam in that pool parts the levels, and so does a pool of 25 m²" {
  dammed = piped_to_a_pool(3.0, [
    placed(:ditch, 105.0, 10.0, 15.0, 4.0), placed(:fill, 104.0, 10.0, 0.5, 4.0),
  ])
  expect dammed.outcomes[1] == "71.2 m² to spare" and dammed.problems() == []

  large = piped_to_a_pool(6.25, [placed(:ditch, 108.25, 10.0, 11.75, 4.0)])
  expect large.outcomes[1] == "55.7 m² to spare" and large.problems() == []
}

test "a pond needs a dam beside a puddle that an existing culvert joins to the next area" {
  sheet = overshot_to(95.0, [
    placed(:existing_pond, 110.0, 40.0, 4.0, 4.0),
    box(:existing_culvert, 112, 42, 90, 12),
    placed(:pond, 114.0, 36.0, 20.0, 20.0),
    box(:culvert, 130, 50, 130, 12),
  ])
  expect sheet.outcomes[1] == "433.3 m² to spare" and sheet.problems() == needs_a_dam("Pond 6")
}

test "a dam on the boundary parts nothing if an existing culvert leads through it" {
  drawn = [placed(:fill, 100.0, 10.0, 2.0, 4.0), placed(:ditch, 105.0, 10.0, 15.0, 4.0)]
  dammed = overshot_to(105.0, drawn)
  expect dammed.outcomes[1] == "63.7 m² to spare" and dammed.problems() == []
  expect dammed.advice().size == 1
  expect overshot_to(105.0, drawn + [box(:existing_culvert, 98, 12, 104, 12)])
    == with_dam_needed(dammed, "New ditch 5")
}

// Two ditches run out of the areas to the north, and a culvert joins them this far south.
fn piped_across(second_ditch: Int, south: Int) -> Sheet {
  sheet_for([
    box(:existing_ditch, 50, -10, 54, 30),
    box(:existing_ditch, second_ditch, -10, second_ditch + 4, 30),
    box(:culvert, 52, south, second_ditch + 2, south),
  ])
}

test "a new culvert fails outside the areas, and on their edge unless it stays by one" {
  problems: List<Text> = [
    "Culvert 5 could join two water levels, since its ends aren't both in one area's water.",
  ]
  expect piped_across(150, -5).problems() == problems
  expect piped_across(150, 0).problems() == problems
  expect piped_across(70, 0).problems() == []
}
