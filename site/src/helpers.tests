// Steps that the page tests share. Positions are in meters on the site.
import json
import test_tabs { BrowserTab, css, open_blank_tab, wait }
import ./rules/files
import ./rules/plan { Plan }
import ./rules/sites { Sketch }

// Opens two areas of 100 by 100 m, "Water level area 0" and 1, with a ditch at y = 10 to 14 in
// each.
pub fn open_polder(sketches: [Sketch]) -> BrowserTab { open_plan(sites.polder(sketches)) }

pub fn open_plan(plan: Plan, language: Str = "en") -> BrowserTab {
  tab = open_blank_tab()
  tab.set_language(language)
  tab.resize(1440, 900)
  tab.store(:local, "plan", json.encode(plan))
  tab.visit("/")
  wait(100ms)
  tab
}

pub fn saved_plan(tab: BrowserTab) -> Plan {
  json.decode<Plan>(tab.stored(:local, "plan") else panic("no plan is saved"))
}

// The pixel of the map at which this point is drawn.
pub fn pixel_of(tab: BrowserTab, x: Int, y: Int) -> (F64, F64) {
  transform = tab.attribute(css("#site"), "transform") else ""
  numbers =
    transform.replace("(", " ").replace(")", " ").words().list().filter_map(word => word.to_float())
  [left, top, scale] = numbers else panic("the site isn't placed")
  (left + F64(x) * 1000.0 * scale, top + F64(y) * 1000.0 * scale)
}

pub fn point(tab: BrowserTab, x: Int, y: Int) {
  (across, down) = pixel_of(tab, x, y)
  tab.point_at(css("#map"), across, down)
}

pub fn click_at(tab: BrowserTab, x: Int, y: Int) {
  point(tab, x, y)
  tab.pointer_down()
  tab.pointer_up()
}

// The button is still down when this returns.
pub fn start_drag(tab: BrowserTab, from: (Int, Int), to: (Int, Int)) {
  point(tab, from.0, from.1)
  tab.pointer_down()
  point(tab, to.0, to.1)
}

pub fn drag(tab: BrowserTab, from: (Int, Int), to: (Int, Int)) {
  start_drag(tab, from, to)
  tab.pointer_up()
}

pub fn outcomes(tab: BrowserTab) -> List<Text> { tab.texts(css(".account .badge")) }

pub fn enter(tab: BrowserTab, field: Str, text: Str) {
  tab.type(field, text)
  tab.press("enter")
}

pub fn choose_file(tab: BrowserTab, text: Str) {
  tab.add_file("plan.json", "application/json", text.bytes)
  tab.type(css("input[accept^='.json']"), "plan.json")
  wait(1s)
}

// The dialog is open when this returns, unless the file can't be read.
pub fn choose_import(tab: BrowserTab, text: Str) {
  tab.add_file("site.geojson", "application/geo+json", text.bytes)
  tab.type(css("input[accept^='.geojson']"), "site.geojson")
  wait(1s)
}

pub fn import_as(tab: BrowserTab, way: Str, features: [Text]) {
  choose_import(tab, files.collection(features))
  tab.click(way)
  tab.click(css(".import .primary"))
}

// The owner's survey, imported as a new plan.
pub fn open_surveyed() -> BrowserTab {
  tab = open_polder([])
  import_as(tab, "New plan", files.survey())
  tab
}
