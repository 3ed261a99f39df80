// What Export writes, and when it warns.
import json
import test_tabs { css, open_tab }
import ./helpers { choose_import, choose_new, import_as, open_surveyed, saved_plan, sheet_of }
import ./rules/files { block, rectangle, with_holes }

with test_tabs

test "an export has every shape in RD, and makes the same plan again" {
  tab = open_surveyed()
  import_as(tab, "Add to this plan", with_holes(10.0))
  (before, sheet) = (saved_plan(tab), sheet_of(tab))
  tab.click("Export")
  [file] = tab.downloads() else panic("one file is downloaded")
  written = json.parse(file.text())
  expect file.name == "site.geojson" and tab.count(css(".toast[data-kind=warning]")) == 0
  expect written.at("crs").at("properties").at("name").text() == "EPSG:28992"

  features = written.at("features").items().list()
  expect features.map(it => it.at("properties").at("kind").text())
    == ["Water level area", "Water level area", "Existing ditch", "Pond", "Culvert", "Building"]
  expect features[3].at("geometry").at("coordinates").items().count() == 2
  expect features[5].at("geometry").at("coordinates").decode<List<List<List<F64>>>>() == [
    files.in_rd(rectangle(60.0, 20.0, 30.0, 30.0)),
    files.in_rd(rectangle(70.0, 30.0, 10.0, 10.0).reversed()),
  ]

  choose_new(tab, "The example")
  choose_import(tab, file.text())
  tab.click("New plan")
  tab.click("Import 6 shapes")
  expect saved_plan(tab) == before and sheet_of(tab) == sheet
}

test "the example can't be exported" {
  tab = open_tab("/")
  tab.click("Export")
  expect tab.downloads().is_empty()
  expect tab.is_visible("This plan isn't tied to RD, so import something first.")
}

test "an export that's past the limits of an import comes with a warning" {
  tab = open_tab("/")
  import_as(tab, "New plan", [block("Building", 179_990.0, 0.0, 10.0, 10.0)])
  tab.click("Building 1")
  tab.press("right")
  tab.click("Export")
  expect tab.downloads().size == 1
  expect tab.has_text(
    css(".toast[data-kind=warning]"),
    "would refuse to import it. Feature 1 (“Building 1”) has a coordinate outside RD.",
  )
}
