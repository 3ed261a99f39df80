// What an import shows, does and refuses, read back from the page.
import json
import test_tabs { css, open_tab }
import ./helpers {
  Sheet, choose_import, choose_new, import_as, open_surveyed, outcomes, saved_plan, sheet_of,
}
import ./rules/files { block, building, collection, drawing, rectangle, survey }

with test_tabs

const origin: List<Text> = ["The origin, East 0, South 0, is at RD 120100, 450050."]

test "the survey is shown before it replaces the example, and one Undo brings that back" {
  tab = open_tab("/")
  example = outcomes(tab)
  choose_import(tab, collection(survey()))
  expect tab.texts(css(".counts div")) == ["Water level area 2", "Existing ditch 1"]
  expect tab.texts(css(".blank-levels li"))
    == ["West takes the blank site's level (NAP −2.00 m), bank height (0.80 m) and rise (0.30 m)."]
  tab.click("Cancel")
  expect outcomes(tab) == example and tab.is_disabled("Undo")

  import_as(tab, "New plan", survey())
  expect tab.texts(css(".shapes li")) == ["West", "East", "Existing ditch 1"]
  expect sheet_of(tab).origin == origin and tab.value("Plan title") == "site"
  tab.click("Existing ditch 1")
  expect ["East (m)", "South (m)", "Width (m)", "Depth (m)"].map(field => tab.value(field))
    == ["-100.0", "-40.0", "95.0", "4.0"]
  tab.type("Corner", "4")
  expect tab.texts(css(".in-rd")) == ["This corner is at RD 120000, 450090."]

  tab.click("Undo")
  expect outcomes(tab) == example and sheet_of(tab).origin == []
}

const with_the_drawing = Sheet {
  origin,
  lines: [
    "New roofs 300.0 m² × 15.0% 45.0",
    "New water 400.0 m², connected 400.0",
    "New banks 80.0 m × 3.0 × 0.30 m ÷ 2 36.0",
    "New roofs 300.0 m² × 15.0% 45.0",
  ],
  totals: ["Total 45.0 436.0", "Total 45.0 0.0"],
  outcomes: ["391.0 m² to spare", "45.0 m² short"],
  findings: ["Problem: East needs 45.0 m² more open water."],
}

test "the drawing lines up with the survey after a reload, and after Download and Open" {
  tab = open_surveyed()
  tab.reload()
  import_as(tab, "Add to this plan", drawing())
  expect sheet_of(tab) == with_the_drawing

  tab.click("Download")
  choose_new(tab, "The example")
  helpers.choose_file(tab, tab.downloads()[0].text())
  expect sheet_of(tab) == with_the_drawing
}

test "replacing the proposal lists what it leaves out, and one Undo reverses it" {
  tab = open_surveyed()
  import_as(tab, "Add to this plan", drawing())
  yard = block("Existing paving", 90.0, 20.0, 20.0, 30.0, more: `"name":"Yard"`)
  choose_import(tab, collection([
    building(),
    yard,
    files.feature("Building", "Point", "[120050,450050]"),
  ]))
  tab.click("Replace the proposal")
  expect tab.texts(css(".counts div")) == ["Building 1"]
  expect tab.texts(css(".left-out li")) == [
    "Feature 2 (“Yard”) is part of the existing site (Existing paving), and not of a proposal.",
    "Feature 3 is a Point, and not a Polygon or a culvert's LineString.",
  ]
  tab.click("Import 1 shape")
  expect tab.texts(css(".shapes li")) == ["Building 1"]
  expect outcomes(tab) == ["45.0 m² short", "45.0 m² short"]

  tab.click("Undo")
  expect sheet_of(tab) == with_the_drawing
}

test "a feature with no kind is left out, unless one is picked for it" {
  tab = open_surveyed()
  parts = [10.0, 30.0].map(
    x => [files.in_rd(rectangle(x, 10.0, 10.0, 10.0)).map(xy => xy + [1.5])].map(ring => ring)
  )
  geometry = `{"type":"MultiPolygon","coordinates":` + json.encode(parts) + "}"
  choose_import(tab, collection([
    `{"type":"Feature","properties":null,"geometry":` + geometry + "}",
  ]))
  expect tab.texts(css(".left-out li")) == [
    "Feature 1, part 1 has no kind that this page knows.",
    "Feature 1, part 2 has no kind that this page knows.",
  ]
  expect tab.texts(css(".import .alert")) == ["Nothing in the file is taken."]
  expect tab.is_disabled("Import 0 shapes")

  tab.type(css(".import select"), "Paving")
  expect tab.texts(css(".counts div")) == ["Paving 2"] and tab.count(css(".left-out li")) == 0
  tab.click("Import 2 shapes")
  sheet = sheet_of(tab)
  expect sheet.lines == ["New paving 200.0 m² × 10.0% 20.0"]
    and sheet.outcomes[0] == "20.0 m² short"
}

fn area_with(levels: Str) -> List<Text> {
  [block("Water level area", 0.0, 0.0, 9.0, 9.0, more: levels)]
}

test "each refusal gives its reason, and leaves the plan and Undo as they were" {
  set_time_limit(120s)
  tab = open_surveyed()
  tab.reload()
  before = saved_plan(tab)
  whole = collection(drawing())
  choose_import(tab, whole[..whole.size / 2])
  expect tab.is_visible("“site.geojson” isn't a GeoJSON FeatureCollection, so nothing was changed.")

  in_degrees =
    whole.replace("120", "4.900").replace("450", "52.000").replace(".0,", ",").replace(".0]", "]")
  cases: List<(Text, Text)> = [
    (
      in_degrees,
      "Feature 1 has a coordinate outside RD. In meters, x runs from -7,000 to 300,000, and y from 289,000 to 629,000.",
    ),
    (
      collection(drawing() + [block("Building", 2095.0, 0.0, 10.0, 10.0)]),
      "Feature 4 lies beyond the site, which reaches 2 km each way from RD 120100, 450050.",
    ),
    (
      collection(area_with(`"name":"Dry","rise":0`)),
      "Feature 1 (“Dry”) has a rise that isn't a number from 0.01 to 10.",
    ),
    (
      collection(area_with(`"level":"low"`)),
      "Feature 1 has a level that isn't a number from -20 to 400.",
    ),
    (
      collection(files.with_corners(9989)),
      "The plan would have 10,001 corners, and the limit is 10,000.",
    ),
  ]
  for (file, reason) in cases {
    choose_import(tab, file)
    expect tab.texts(css(".import .alert")) == [reason] and tab.is_disabled(css(".import .primary"))
    tab.press("escape")
    expect saved_plan(tab) == before and tab.is_disabled("Undo")
  }
}

test "10,000 corners are taken" {
  set_time_limit(120s)
  tab = open_surveyed()
  import_as(tab, "Add to this plan", files.with_corners(9988))
  expect saved_plan(tab).shapes.sum(shape => shape.all_corners().size) == 10_000

  // The paving is 79.832 × 20.05 m and a wedge of 1.7 m², less its hole of 25 m².
  expect outcomes(tab) == ["157.8 m² short", "In balance"]
}

test "a building at the very edge of the site is taken, and fails for lying outside every area" {
  tab = open_surveyed()
  import_as(tab, "Add to this plan", [block("Building", 2090.0, 0.0, 10.0, 10.0)])
  expect sheet_of(tab).findings
    == ["Problem: Building 1 has 100.0 m² outside every water level area, which can't be balanced."]
}

test "keys don't edit the plan behind the dialog" {
  tab = open_surveyed()
  tab.click("Existing ditch 1")
  before = saved_plan(tab)
  choose_import(tab, collection(drawing()))
  for key in ["delete", "backspace", "down", "ctrl+z", "b"] { tab.press_in("Cancel", key) }
  tab.click("Cancel")
  expect saved_plan(tab) == before and tab.value("Name") == "Existing ditch 1"
}

test "an import goes into the plan as another tab has left it" {
  tab = open_surveyed()
  choose_import(tab, collection([building()]))
  other = open_tab("/")
  import_as(other, "Add to this plan", drawing())
  tab.click("Import 1 shape")
  expect saved_plan(tab).proposals().map(shape => shape.name)
    == ["Building 1", "Pond 1", "Culvert 1", "Building 2"]
}
