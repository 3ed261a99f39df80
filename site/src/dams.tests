// What joins two levels, read back from the balance sheet. The first area is the west one.
import test_tabs { open_tab }
import ./helpers { Sheet, import_as, sheet_for, sheet_of }
import ./rules/files { block }
import ./rules/plan { Kind }
import ./rules/sites { Sketch, box, piped_pond, placed }

with test_tabs

fn needs_a_dam(name: Str) -> List<Text> { ["{name} joins two water levels, so a dam is needed."] }

// The same sheet, but for the one problem that this shape needs a dam.
fn with_dam_needed(sheet: Sheet, name: Str) -> Sheet {
  Sheet { ..sheet, findings: needs_a_dam(name).map(it => "Problem: {it}") + sheet.advice() }
}

fn east_ditch() -> Sketch { placed(:existing_ditch, 105.0, 10.0, 95.0, 4.0) }

test "a new ditch between two levels is credited, but only passes with a dam" {
  ditches = [east_ditch(), placed(:ditch, 95.0, 10.0, 10.0, 4.0)]
  open = sheet_for(ditches)
  expect open.outcomes == ["23.6 m² to spare", "23.6 m² to spare"]
  expect open.problems() == needs_a_dam("New ditch 4")

  dammed = sheet_for(ditches + [placed(:fill, 97.0, 9.0, 6.0, 6.0)])
  expect dammed.outcomes == ["10.7 m² to spare", "10.7 m² to spare"] and dammed.problems() == []
}

test "new water fails across a boundary, through an old culvert, and onto an outside ditch" {
  cases: List<(List<Sketch>, Str)> = [
    ([placed(:pond, 90.0, 40.0, 20.0, 20.0)], "Pond 3"),
    ([east_ditch()] + piped_pond() + [box(:existing_culvert, 35, 50, 110, 12)], "Pond 4"),
    (
      [placed(:existing_ditch, -4.0, 0.0, 4.0, 100.0), placed(:ditch, 0.0, 50.0, 20.0, 4.0)],
      "New ditch 4",
    ),
  ]
  (sketches, name) = cases[each(0..3)]
  expect sheet_for(sketches).problems() == needs_a_dam(name)
}

// The west ditch runs on into the east area, which has a ditch of its own. The sketches get the ids
// from 4 on.
fn overshot_to(end: F64, sketches: [Sketch]) -> Sheet {
  sheet_for([placed(:existing_ditch, 120.0, 10.0, 80.0, 4.0)] + sketches, ditch_length: end)
}

fn east_pond() -> List<Sketch> {
  [placed(:pond, 120.0, 40.0, 20.0, 20.0), box(:culvert, 130, 50, 130, 12)]
}

test "12 m² of the next area's ditch is no weir for a culvert, and 25 m² is" {
  set_time_limit(120s)
  apart = overshot_to(103.0, east_pond())
  expect apart.outcomes[1] == "436.0 m² to spare" and apart.problems() == []

  (kind, name) = each((Kind.culvert, "Culvert 6"), (:existing_culvert, "Pond 4"))
  joined = east_pond() + [box(kind, 125, 45, 101, 12)]
  expect overshot_to(103.0, joined) == with_dam_needed(apart, name)

  weir = overshot_to(106.25, joined)
  expect weir.problems() == []
    and weir.advice() == [
      "Advice: Existing ditch 2 crosses a boundary. Each part counts as its own area's water, as if a weir stood there.",
    ]
}

test "a culvert from an existing ditch to that 12 m² fails by itself" {
  expect overshot_to(103.0, [box(:culvert, 125, 12, 101, 12)]).problems()
    == needs_a_dam("Culvert 4")
}

test "in an import, a centimeter of old ditch is no weir for a new one, and 25 m² only gets advice" {
  crosses = "Advice: Existing ditch 1 crosses a boundary."
  cases: List<(F64, Str, List<Text>)> = [
    (
      100.01,
      "90.8 m² to spare",
      [
        "Problem: New ditch 1 joins two water levels, so a dam is needed.",
        "{crosses} A part that's under 25.0 m² isn't its area's own water, and is no weir for new water or a culvert.",
      ],
    ),
    (
      106.25,
      "62.0 m² to spare",
      ["{crosses} Each part counts as its own area's water, as if a weir stood there."],
    ),
  ]
  (end, outcome, findings) = cases[each(0..2)]
  ditches = [
    block("Existing ditch", 0.0, 86.0, end, 4.0),
    block("Existing ditch", 120.0, 86.0, 80.0, 4.0),
    block("New ditch", 100.0, 86.0, 20.0, 4.0),
  ]
  tab = open_tab("/")
  import_as(tab, "New plan", files.areas() + ditches)
  sheet = sheet_of(tab)
  expect sheet.outcomes[1] == outcome and sheet.findings == findings
  expect tab.is_visible("The plan meets the board's rules") == sheet.problems().is_empty()
}

// Each area has a ditch, and an existing culvert leads from the west one to a pool of this length
// in the east area. The sketches get the ids from 6 on.
fn piped_to_a_pool(length: F64, sketches: [Sketch]) -> Sheet {
  pool = placed(:existing_ditch, 102.0, 10.0, length, 4.0)
  overshot_to(95.0, [pool, box(:existing_culvert, 94, 12, 103, 12)] + sketches)
}

test "12 m² that an existing culvert joins to the next area is no weir, for a ditch or a culvert" {
  dug = piped_to_a_pool(3.0, [placed(:ditch, 105.0, 10.0, 15.0, 4.0)])
  expect dug.outcomes[1] == "71.7 m² to spare" and dug.problems() == needs_a_dam("New ditch 6")
  expect piped_to_a_pool(3.0, [box(:culvert, 104, 12, 125, 12)]).problems()
    == needs_a_dam("Culvert 6")
}

test "a dam in that pool parts the levels, and so does a pool of 25 m²" {
  dammed = piped_to_a_pool(3.0, [
    placed(:ditch, 105.0, 10.0, 15.0, 4.0), placed(:fill, 104.0, 10.0, 0.5, 4.0),
  ])
  expect dammed.outcomes[1] == "71.2 m² to spare" and dammed.problems() == []

  large = piped_to_a_pool(6.25, [placed(:ditch, 108.25, 10.0, 11.75, 4.0)])
  expect large.outcomes[1] == "55.7 m² to spare" and large.problems() == []
}

test "a pond needs a dam beside a puddle that an existing culvert joins to the next area" {
  sheet = overshot_to(95.0, [
    placed(:existing_pond, 110.0, 40.0, 4.0, 4.0),
    box(:existing_culvert, 112, 42, 90, 12),
    placed(:pond, 114.0, 36.0, 20.0, 20.0),
    box(:culvert, 130, 50, 130, 12),
  ])
  expect sheet.outcomes[1] == "433.3 m² to spare" and sheet.problems() == needs_a_dam("Pond 6")
}

test "a dam on the boundary parts nothing if an existing culvert leads through it" {
  drawn = [placed(:fill, 100.0, 10.0, 2.0, 4.0), placed(:ditch, 105.0, 10.0, 15.0, 4.0)]
  dammed = overshot_to(105.0, drawn)
  expect dammed.outcomes[1] == "63.7 m² to spare" and dammed.problems() == []
  expect dammed.advice().size == 1
  expect overshot_to(105.0, drawn + [box(:existing_culvert, 98, 12, 104, 12)])
    == with_dam_needed(dammed, "New ditch 5")
}

// Two ditches run out of the areas to the north, and a culvert joins them this far south.
fn piped_across(second_ditch: Int, south: Int) -> Sheet {
  sheet_for([
    box(:existing_ditch, 50, -10, 54, 30),
    box(:existing_ditch, second_ditch, -10, second_ditch + 4, 30),
    box(:culvert, 52, south, second_ditch + 2, south),
  ])
}

test "a new culvert fails outside the areas, and on their edge unless it stays by one" {
  problems: List<Text> = [
    "Culvert 5 could join two water levels, since its ends aren't both in one area's water.",
  ]
  expect piped_across(150, -5).problems() == problems
  expect piped_across(150, 0).problems() == problems
  expect piped_across(70, 0).problems() == []
}

test "a new culvert is judged by where its two ends lie, whichever way it's drawn" {
  set_time_limit(120s)
  cases: List<((Int, Int), (Int, Int), List<Text>)> = [
    ((152, 5), (152, 0), []),
    (
      (152, 0),
      (152, -5),
      [
        "Problem: Culvert 4 could join two water levels, since its ends aren't both in one area's water.",
      ],
    ),
    (
      (152, 5),
      (152, -5),
      [
        "Problem: Culvert 4 joins an area's water to water outside that area, which has to be kept apart.",
      ],
    ),
    (
      (152, 5),
      (160, 5),
      ["Advice: Culvert 4 connects nothing, since an end of it isn't in water."],
    ),
  ]
  (a, b, expected) = cases[each(0..4)]
  culvert = each(box(:culvert, a.0, a.1, b.0, b.1), box(:culvert, b.0, b.1, a.0, a.1))
  sheet = sheet_for([placed(:existing_ditch, 150.0, -10.0, 4.0, 40.0), culvert])
  expect sheet.findings == expected
}
