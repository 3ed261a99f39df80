import test_tabs { BrowserTab, css, open_tab }
import ./helpers { open_plan, open_polder, sheet_for }
import ./rules/plan { Levels, Plan, Rules, Shape }
import ./rules/rd { Origin }
import ./rules/sites { box, placed }

with test_tabs

// The west ditch is dammed at x = 20 by a road, which starts on an existing yard.
fn dammed_site() -> Plan {
  sites.polder([
    box(:existing_paving, 10, 30, 30, 40),
    box(:paving, 20, 0, 25, 40),
    box(:building, 90, 50, 130, 60),
    box(:pond, 150, 14, 160, 34),
    box(:pond, 40, 70, 50, 75),
  ])
}

fn open_sheet(plan: Plan) -> BrowserTab {
  tab = open_plan(plan)
  tab.click("Balance sheet")
  tab
}

test "the sheet has each area's working, its totals and its shortfall" {
  tab = open_sheet(dammed_site())
  expect tab.texts(css(".ledger header")) == [
    "Water level area 0 NAP −2.00 m, banks 0.80 m high 141.3 m² short",
    "Water level area 1 NAP −2.00 m, banks 0.80 m high 175.2 m² to spare",
  ]
  expect tab.texts(css(".ledger tbody tr")) == [
    "New roofs 100.0 m² × 15.0% 15.0",
    "New paving 150.0 m² × 10.0% 15.0",
    "On hard ground 50.0 m², adds no demand 0.0",
    "Water filled 20.0 m² × 100.0% 20.0",
    "Water cut off 80.0 m² × 100.0% 80.0",
    "Banks lost 50.0 m × 1.5 × 0.30 m ÷ 2 11.3",
    "Isolated water 50.0 m², earns no credit 0.0",
    "Total 141.3 0.0",
    "New roofs 300.0 m² × 15.0% 45.0",
    "Banks lost 10.0 m × 1.5 × 0.30 m ÷ 2 2.3",
    "New water 200.0 m², connected 200.0",
    "New banks 50.0 m × 3.0 × 0.30 m ÷ 2 22.5",
    "Total 47.3 222.5",
  ]
  expect tab.texts(css(".ledger td:nth-child(4)"))[8..] == ["", "", "200.0", "22.5", "222.5"]
  expect tab.texts(css(".ledger > p")) == [
    "At a rise of 0.30 m, 42.39 m³ of storage is lost and 0.00 m³ gained, which is 42.39 m³ too little.",
    "At a rise of 0.30 m, 14.19 m³ of storage is lost and 66.75 m³ gained.",
  ]
}

test "an area with every kind of quantity has all twelve lines, in order" {
  sheet = sheet_for([
    placed(:building, 10.0, 60.0, 10.0, 10.0),
    placed(:building, 25.0, 60.0, 10.0, 10.0).ticked(),
    placed(:paving, 40.0, 60.0, 10.0, 10.0),
    placed(:paving, 55.0, 60.0, 10.0, 10.0).ticked(),
    placed(:existing_paving, 70.0, 60.0, 10.0, 10.0),
    placed(:paving, 70.0, 60.0, 10.0, 10.0),
    placed(:fill, 80.0, 10.0, 5.0, 4.0),
    placed(:pond, 20.0, 30.0, 20.0, 20.0),
    box(:culvert, 30, 40, 30, 12),
    placed(:existing_paving, 41.0, 35.0, 10.0, 10.0),
    placed(:pond, 10.0, 80.0, 5.0, 5.0),
  ])
  expect sheet.lines == [
    "New roofs 100.0 m² × 15.0% 15.0",
    "Green roofs 100.0 m² × 7.5% 7.5",
    "New paving 100.0 m² × 10.0% 10.0",
    "Permeable paving 100.0 m² × 5.0% 5.0",
    "On hard ground 100.0 m², adds no demand 0.0",
    "Water filled 20.0 m² × 100.0% 20.0",
    "Water cut off 40.0 m² × 100.0% 40.0",
    "Banks lost 30.0 m × 1.5 × 0.30 m ÷ 2 6.8",
    "New water 400.0 m², connected 400.0",
    "New banks 70.0 m × 3.0 × 0.30 m ÷ 2 31.5",
    "Banks without room 10.0 m, earns no credit 0.0",
    "Isolated water 25.0 m², earns no credit 0.0",
  ]
  expect sheet.totals[0] == "Total 104.3 431.5"
  expect sheet.outcomes[0] == "327.2 m² to spare" and sheet.problems() == []
}

// No two rates are the same, none is 100%, and the water may rise further than its banks go.
test "the working uses the board's own rates, and only the rise that the banks can hold" {
  var plan = dammed_site()
  plan.rules = Rules {
    roof_ratio: 20,
    paving_ratio: 5,
    fill_ratio: 150,
    existing_slope: 2,
    new_slope: 4,
  }

  shapes =
    plan.shapes.map(shape => Shape { ..shape, levels: Levels { bank_height: 0.2, rise: 0.5 } })
  tab = open_sheet(Plan { ..plan, shapes })
  expect tab.texts(css(".ledger tbody tr")) == [
    "New roofs 100.0 m² × 20.0% 20.0",
    "New paving 150.0 m² × 5.0% 7.5",
    "On hard ground 50.0 m², adds no demand 0.0",
    "Water filled 20.0 m² × 150.0% 30.0",
    "Water cut off 80.0 m² × 150.0% 120.0",
    "Banks lost 50.0 m × 2.0 × 0.20 m ÷ 2 10.0",
    "Isolated water 50.0 m², earns no credit 0.0",
    "Total 187.5 0.0",
    "New roofs 300.0 m² × 20.0% 60.0",
    "Banks lost 10.0 m × 2.0 × 0.20 m ÷ 2 2.0",
    "New water 200.0 m², connected 200.0",
    "New banks 50.0 m × 4.0 × 0.20 m ÷ 2 20.0",
    "Total 62.0 220.0",
  ]
  expect tab.texts(css(".ledger > p")) == [
    "At a rise of 0.20 m, 37.50 m³ of storage is lost and 0.00 m³ gained, which is 37.50 m³ too little.",
    "At a rise of 0.20 m, 12.40 m³ of storage is lost and 44.00 m³ gained.",
  ]
}

test "the sheet lists the findings, and each shape's part in each area" {
  tab = open_sheet(dammed_site())
  expect tab.texts(css(".verdict")) == ["1 problem to resolve"]
  expect tab.texts(css(".sheet-findings li")) == [
    "Problem: Water level area 0 needs 141.3 m² more open water.",
    "Advice: Pond 7 cuts into the mowing strip along Existing ditch 3, so the machine has to go round it.",
    "Advice: Pond 8 earns no credit for 50.0 m² that isn't connected to the water of Water level area 0. A culvert or a ditch can join it up.",
    "Advice: Water level area 0 loses 80.0 m² of existing water that the plan cuts off. A culvert can keep it connected.",
  ]
  expect tab.texts(css(".schedule tbody tr")) == [
    "Paving 5 Water level area 0 200.0 m² 150.0 m² new paving, 50.0 m² on hard ground, 20.0 m² water filled",
    "Building 6 Water level area 0 100.0 m² 100.0 m² new roof",
    "Building 6 Water level area 1 300.0 m² 300.0 m² new roof",
    "Pond 7 Water level area 1 200.0 m² 200.0 m² new water",
    "Pond 8 Water level area 0 50.0 m² 50.0 m² not connected",
  ]
}

test "a long schedule is printed whole" {
  tab = open_polder(List.filled_by(60, i => box(:paving, i, 50, i + 1, 60)))
  tab.click("Balance sheet")
  expect tab.count(css(".schedule tbody tr")) == 60
}

test "keys don't edit the plan behind the sheet" {
  tab = open_tab("/")
  tab.click("Workshop")
  tab.click("Balance sheet")
  tab.press("delete")
  tab.click("Back to the map")
  expect tab.value("Name") == "Workshop" and tab.is_disabled("Undo")
}

test "the sheet states the rules that it applied" {
  paragraphs = open_sheet(dammed_site()).texts(css(".method p"))
  expect paragraphs[0]
    == "Open water is owed for 15.0% of new roofs, 7.5% of green roofs, 10.0% of new paving, "
      + "5.0% of permeable paving, and 100.0% of water that is "
      + "filled or cut off. Existing banks slope at 1 in 1.5, and new banks at 1 in 3.0. "
      + "Each ditch needs a mowing strip of 5.0 m, from the top of either bank."
  expect paragraphs[2]
    == "New water earns credit if it is connected to 25.0 m² or more of its area's existing water, "
      + "and its banks do where there is grass for their whole width. It may not join two levels, "
      + "even through existing water under 25.0 m², and nor may a new culvert. "
      + "A new pond in a ditch's strip needs a strip of its own."
}

test "the sheet gives the origin of a plan that's tied to RD" {
  origin = each(none, some(Origin { x: 120_100, y: 450_050 }))
  expect open_sheet(Plan { ..dammed_site(), origin }).texts(css(".origin"))
    == if origin is none { [] } else { ["The origin, East 0, South 0, is at RD 120100, 450050."] }
}
