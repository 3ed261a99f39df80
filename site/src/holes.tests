// Islands, courtyards and holes in an area, which come in by an import.
import test_tabs { css, open_tab }
import ./helpers { click_at, enter, import_as, open_surveyed, saved_plan, sheet_of }
import ./rules/files { block, polygon, rectangle, with_holes }

with test_tabs

test "an island has banks and a courtyard is no roof, wherever they're moved or turned" {
  tab = open_surveyed()
  import_as(tab, "Add to this plan", with_holes(10.0))
  sheet = sheet_of(tab)
  expect sheet.lines == [
    "New roofs 800.0 m² × 15.0% 120.0",
    "New water 800.0 m², connected 800.0",
    "New banks 160.0 m × 3.0 × 0.30 m ÷ 2 72.0",
  ]
  expect sheet.outcomes[0] == "752.0 m² to spare"

  click_at(tab, -65, 5)
  expect tab.count(css(".inspector")) == 0
  click_at(tab, -55, 5)
  enter(tab, "South (m)", "-5")
  expect saved_plan(tab).shapes[3].holes[0][0].y == 15_000 and sheet_of(tab) == sheet

  click_at(tab, -35, 5)
  tab.click("Turn left")
  expect tab.texts(css(".split-parts .total")) == ["Whole shape 800.0 m²"]
}

test "a small island has no room for its banks" {
  tab = open_surveyed()
  import_as(tab, "Add to this plan", with_holes(2.0))
  sheet = sheet_of(tab)
  expect sheet.lines[1..] == [
    "New water 896.0 m², connected 896.0",
    "New banks 120.0 m × 3.0 × 0.30 m ÷ 2 54.0",
    "Banks without room 8.0 m, earns no credit 0.0",
  ]
  expect sheet.outcomes[0] == "830.0 m² to spare"
}

test "an area's hole is outside that area" {
  tab = open_tab("/")
  import_as(tab, "New plan", [
    polygon("Water level area", [
      rectangle(0.0, 0.0, 100.0, 100.0), rectangle(40.0, 40.0, 20.0, 20.0),
    ]),
    block("Paving", 30.0, 45.0, 20.0, 10.0),
  ])
  expect sheet_of(tab).findings == [
    "Problem: Water level area 1 needs 10.0 m² more open water.",
    "Problem: Paving 1 has 100.0 m² outside every water level area, which can't be balanced.",
  ]
}
