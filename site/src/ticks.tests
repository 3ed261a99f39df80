// Green roofs and permeable paving, read back from the page.
import test_tabs { BrowserTab, css, open_blank_tab }
import ./helpers { choose_import, enter, import_as, open_site, open_surveyed, outcomes, sheet_for }
import ./rules/files
import ./rules/plan { Kind }
import ./rules/sites { box, placed }

with test_tabs

fn open_west(tab: BrowserTab) { tab.click(css(".account.short summary")) }
fn lines(tab: BrowserTab) -> List<Text> { tab.texts(css(".account[open] .working div")) }

test "a green roof is charged at its own ratio, and is undone, saved and duplicated" {
  set_time_limit(120s)
  tab = open_site([placed(:building, 20.0, 40.0, 20.0, 30.0)])
  open_west(tab)
  tab.click("Building 3")
  expect outcomes(tab)[0] == "90.0 m² short" and not tab.is_checked("Green roof")

  tab.click("Green roof")
  expect outcomes(tab)[0] == "45.0 m² short"
  expect lines(tab) == ["Green roofs 600.0 m² × 7.5% 45.0 owed"]
  expect tab.texts(css(".split-parts small")) == ["600.0 m² green roof"]

  tab.click("Undo")
  expect outcomes(tab)[0] == "90.0 m² short" and not tab.is_checked("Green roof")
  tab.click("Redo")
  expect outcomes(tab)[0] == "45.0 m² short" and tab.is_checked("Green roof")
  tab.reload()
  expect outcomes(tab)[0] == "45.0 m² short"

  open_west(tab)
  tab.click("Building 3")
  tab.click("Duplicate")
  enter(tab, "East (m)", "60")
  enter(tab, "South (m)", "40")
  expect outcomes(tab)[0] == "90.0 m² short"
  expect lines(tab) == ["Green roofs 1,200.0 m² × 7.5% 90.0 owed"]

  tab.click("Green roof")
  expect lines(tab)
    == ["New roofs 600.0 m² × 15.0% 90.0 owed", "Green roofs 600.0 m² × 7.5% 45.0 owed"]
}

test "a tick keeps the size that was just typed, and Ctrl+Z takes back just the tick" {
  tab = open_site([placed(:building, 20.0, 40.0, 20.0, 30.0)])
  tab.click("Building 3")
  tab.type("Width (m)", "40")
  tab.click("Green roof")
  expect outcomes(tab)[0] == "90.0 m² short" and tab.is_checked("Green roof")
  tab.press("ctrl+z")
  expect outcomes(tab)[0] == "180.0 m² short" and not tab.is_checked("Green roof")
}

test "permeable paving is owed at the ratio that's entered, and shows even when that's 0" {
  set_time_limit(120s)
  tab = open_site([
    placed(:paving, 20.0, 40.0, 33.0, 10.1), placed(:paving, 60.0, 40.0, 10.0, 10.0),
  ])
  open_west(tab)
  tab.click("Paving 3")
  tab.click("Permeable")
  plain = "New paving 100.0 m² × 10.0% 10.0 owed"
  expect lines(tab) == [plain, "Permeable paving 333.3 m² × 5.0% 16.7 owed"]
  expect outcomes(tab)[0] == "26.7 m² short"
  expect tab.texts(css(".split-parts small")) == ["333.3 m² permeable paving"]

  tab.click("Rules")
  enter(tab, "Permeable (%)", "2,5")
  expect outcomes(tab)[0] == "18.4 m² short"
  enter(tab, "Permeable (%)", "0")
  enter(tab, "Permeable (%)", "1001")
  expect tab.is_visible("Permeable (%) takes a number from 0 to 1000, with at most one decimal.")
  expect outcomes(tab)[0] == "10.0 m² short"
  expect lines(tab) == [plain, "Permeable paving 333.3 m² × 0.0% 0.0 owed"]
}

test "the sheet has the ratios that were entered, and says what a ticked shape counts as" {
  tab = open_site([
    box(:existing_paving, 20, 40, 30, 50),
    box(:building, 20, 40, 50, 50).ticked(),
    box(:paving, 90, 40, 120, 50).ticked(),
  ])
  tab.click("Rules")
  enter(tab, "Green roofs (%)", "12")
  enter(tab, "Permeable (%)", "3")
  tab.click("Balance sheet")
  expect tab.texts(css(".ledger tbody tr")) == [
    "Green roofs 200.0 m² × 12.0% 24.0",
    "Permeable paving 100.0 m² × 3.0% 3.0",
    "On hard ground 100.0 m², adds no demand 0.0",
    "Total 27.0 0.0",
    "Permeable paving 200.0 m² × 3.0% 6.0",
    "Total 6.0 0.0",
  ]
  expect tab.texts(css(".schedule td:nth-child(4)")) == [
    "200.0 m² green roof, 100.0 m² on hard ground",
    "100.0 m² permeable paving",
    "200.0 m² permeable paving",
  ]
  expect tab.has_text(
    css(".method"),
    "12.0% of green roofs, 10.0% of new paving, 3.0% of permeable paving",
  )
}

test "each square meter goes on the line of the building over it, or else of the top paving" {
  drawn = [
    placed(:building, 25.0, 45.0, 10.0, 10.0).ticked(),
    placed(:paving, 20.0, 40.0, 40.0, 20.0).ticked(),
    placed(:paving, 50.0, 40.0, 20.0, 20.0),
  ]
  three = sheet_for(drawn)
  expect three.outcomes[0] == "72.5 m² short"
    and three.lines == [
      "Green roofs 100.0 m² × 7.5% 7.5",
      "New paving 400.0 m² × 10.0% 40.0",
      "Permeable paving 500.0 m² × 5.0% 25.0",
    ]

  four = sheet_for(drawn + [placed(:building, 30.0, 45.0, 10.0, 10.0)])
  expect four.outcomes[0] == "81.3 m² short"
    and four.lines == [
      "New roofs 100.0 m² × 15.0% 15.0",
      "Green roofs 50.0 m² × 7.5% 3.8",
      "New paving 400.0 m² × 10.0% 40.0",
      "Permeable paving 450.0 m² × 5.0% 22.5",
    ]
}

test "permeable paving still fills a ditch, and a green building still blocks its strip" {
  paved = sheet_for([placed(:paving, 85.0, 10.0, 10.0, 4.0).ticked()])
  expect paved.outcomes[0] == "47.4 m² short"
    and paved.lines == [
      "Permeable paving 40.0 m² × 5.0% 2.0",
      "Water filled 40.0 m² × 100.0% 40.0",
      "Banks lost 24.0 m × 1.5 × 0.30 m ÷ 2 5.4",
    ]

  expect sheet_for([placed(:building, 20.0, 18.0, 10.0, 10.0).ticked()]).problems() == [
    "Water level area 0 needs 7.5 m² more open water.",
    "Building 3 leaves 2.8 m of the 5.0 m mowing strip along Existing ditch 2.",
  ]
}

test "a pond is grown to meet what a green roof owes, and no more" {
  tab = open_site([
    placed(:building, 20.0, 40.0, 40.0, 50.0).ticked(),
    placed(:pond, 70.0, 40.0, 10.0, 10.0),
    box(:culvert, 75, 45, 75, 12),
  ])
  expect outcomes(tab)[0] == "32.0 m² short"
  tab.click("Pond 4")
  tab.click("Grow to meet the shortfall")
  expect tab.is_visible("The plan meets the board's rules")

  // It's 11.39 m wide. At 11.38 m, its water and banks would come to 149.9 m² of the 150.0.
  expect tab.texts(css(".split-parts .total dd")) == ["129.7 m²"]
}

test "only a building and paving have a tick box" {
  set_time_limit(120s)
  kinds = Kind.all
  tab = open_site(kinds.map(kind => box(kind, 20, 40, 30, 50)))
  for i, kind in kinds {
    tab.click(if kind.is_proposed { "Proposal" } else { "Existing site" })
    tab.click("{kind.label} {i + 3}")
    boxes: List<Text> = match kind {
      :building => ["Green roof"]
      :paving => ["Permeable"]
      else => []
    }

    expect tab.texts(css("label:has([type=checkbox])")) == boxes
    tab.click("Deselect")
  }
}

// As the page wrote it before shapes could be ticked.
const older_plan = """
  \{"title":"Older","rules":\{"roof_ratio":20.0,"paving_ratio":10.0,"fill_ratio":100.0,
  "existing_slope":1.5,"new_slope":3.0,"strip_width":5.0},"shapes":[
  \{"id":1,"name":"West","kind":"area",
  "corners":[\{"x":0,"y":0},\{"x":100000,"y":0},\{"x":100000,"y":100000},\{"x":0,"y":100000}],
  "levels":\{"level":-2.00,"bank_height":0.80,"rise":0.30},"holes":[]},
  \{"id":2,"name":"Hall","kind":"building",
  "corners":[\{"x":20000,"y":40000},\{"x":40000,"y":40000},\{"x":40000,"y":70000},\{"x":20000,"y":70000}],
  "levels":\{"level":-2.00,"bank_height":0.80,"rise":0.30},"holes":[]}]}
  """

test "an older plan opens with nothing ticked, the starting ratios and the figures that it had" {
  tab = open_blank_tab()
  tab.store(:local, "plan", older_plan)
  tab.visit("/")
  expect outcomes(tab) == ["120.0 m² short"]
  tab.click("Hall")
  expect not tab.is_checked("Green roof")
  tab.click("Rules")
  expect [tab.value("Green roofs (%)"), tab.value("Permeable (%)")] == ["7.5", "5.0"]
}

test "a tick comes back after Export and Import" {
  set_time_limit(120s)
  tab = open_surveyed()
  import_as(tab, "Add to this plan", [files.building()])
  tab.click("Building 1")
  tab.click("Green roof")
  tab.click("Export")
  [file] = tab.downloads() else panic("one file is downloaded")
  tab.click("Undo")
  expect outcomes(tab) == ["45.0 m² short", "45.0 m² short"]

  choose_import(tab, file.text())
  tab.click("New plan")
  tab.click(css(".import .primary"))
  expect outcomes(tab) == ["22.5 m² short", "22.5 m² short"]
}
