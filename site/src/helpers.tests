// Steps that the page tests share. Positions are in meters on the site.
import json
import test_tabs { BrowserTab, css, open_blank_tab, wait }
import ./rules/files
import ./rules/plan { Plan }
import ./rules/sites { Sketch, placed }

// Opens two areas of 100 by 100 m, "Water level area 0" and 1, with a ditch at y = 10 to 14 in
// each.
pub fn open_polder(sketches: [Sketch]) -> BrowserTab { open_plan(sites.polder(sketches)) }

// The same areas, with one ditch, which runs this far east from the west edge. The sketches get the
// ids from 3 on.
pub fn open_site(sketches: [Sketch], ditch_length: F64 = 95.0) -> BrowserTab {
  existing = [
    placed(:area, 0.0, 0.0, 100.0, 100.0),
    placed(:area, 100.0, 0.0, 100.0, 100.0),
    placed(:existing_ditch, 0.0, 10.0, ditch_length, 4.0),
  ]
  open_plan(sites.site(existing + sketches))
}

pub fn open_plan(plan: Plan, language: Str = "en") -> BrowserTab {
  tab = open_blank_tab()
  tab.set_language(language)
  tab.resize(1440, 900)
  tab.store(:local, "plan", json.encode(plan))
  tab.visit("/")
  wait(100ms)
  tab
}

pub fn saved_plan(tab: BrowserTab) -> Plan {
  json.decode<Plan>(tab.stored(:local, "plan") else panic("no plan is saved"))
}

// The pixel of the map at which this point is drawn.
pub fn pixel_of(tab: BrowserTab, x: Int, y: Int) -> (F64, F64) {
  transform = tab.attribute(css("#site"), "transform") else ""
  numbers =
    transform.replace("(", " ").replace(")", " ").words().list().filter_map(word => word.to_float())
  [left, top, scale] = numbers else panic("the site isn't placed")
  (left + F64(x) * 1000.0 * scale, top + F64(y) * 1000.0 * scale)
}

pub fn point(tab: BrowserTab, x: Int, y: Int) {
  (across, down) = pixel_of(tab, x, y)
  tab.point_at(css("#map"), across, down)
}

pub fn click_at(tab: BrowserTab, x: Int, y: Int) {
  point(tab, x, y)
  tab.pointer_down()
  tab.pointer_up()
}

// The button is still down when this returns.
pub fn start_drag(tab: BrowserTab, from: (Int, Int), to: (Int, Int)) {
  point(tab, from.0, from.1)
  tab.pointer_down()
  point(tab, to.0, to.1)
}

pub fn drag(tab: BrowserTab, from: (Int, Int), to: (Int, Int)) {
  start_drag(tab, from, to)
  tab.pointer_up()
}

pub fn outcomes(tab: BrowserTab) -> List<Text> { tab.texts(css(".account .badge")) }

pub fn enter(tab: BrowserTab, field: Str, text: Str) {
  tab.type(field, text)
  tab.press("enter")
}

pub fn choose_new(tab: BrowserTab, item: Str) {
  tab.click("New")
  tab.click(item)
}

pub fn choose_file(tab: BrowserTab, text: Str) {
  tab.add_file("plan.json", "application/json", text.bytes)
  tab.type(css("input[accept^='.json']"), "plan.json")
  wait(1s)
}

// The dialog is open when this returns, unless the file can't be read.
pub fn choose_import(tab: BrowserTab, text: Str) {
  tab.add_file("site.geojson", "application/geo+json", text.bytes)
  tab.type(css("input[accept^='.geojson']"), "site.geojson")
  wait(1s)
}

pub fn import_as(tab: BrowserTab, way: Str, features: [Text]) {
  choose_import(tab, files.collection(features))
  tab.click(way)
  tab.click(css(".import .primary"))
}

// A survey of two areas and a ditch, imported as a new plan.
pub fn open_surveyed() -> BrowserTab {
  tab = open_polder([])
  import_as(tab, "New plan", files.survey())
  tab
}

// What the balance sheet says, for all the areas in turn.
pub data Sheet {
  origin: List<Text>,
  lines: List<Text>,
  totals: List<Text>,
  outcomes: List<Text>,
  findings: List<Text>,
}

pub fn Sheet.problems(self) -> List<Text> {
  @findings.filter(it => it.starts_with("Problem: ")).map(it => it.replace("Problem: ", ""))
}

pub fn Sheet.advice(self) -> List<Text> { @findings.filter(it => it.starts_with("Advice: ")) }

fn read_sheet(tab: BrowserTab) -> Sheet {
  tab.click("Balance sheet")
  rows = tab.texts(css(".ledger tbody tr"))
  Sheet {
    origin: tab.texts(css(".origin")),
    lines: rows.filter(row => not row.starts_with("Total")),
    totals: rows.filter(row => row.starts_with("Total")),
    outcomes: tab.texts(css(".ledger .badge")),
    findings: tab.texts(css(".sheet-findings li")),
  }
}

// The map is showing again when this returns.
pub fn sheet_of(tab: BrowserTab) -> Sheet {
  sheet = read_sheet(tab)
  tab.click("Back to the map")
  sheet
}

// The sheet for a proposal on `open_site`'s site, whose verdict has to agree with its findings.
pub fn sheet_for(sketches: [Sketch], ditch_length: F64 = 95.0) -> Sheet {
  tab = open_site(sketches, ditch_length: ditch_length)
  sheet = read_sheet(tab)
  expect tab.is_visible("The plan meets the board's rules") == sheet.problems().is_empty()

  sheet
}
