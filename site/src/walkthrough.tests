// Follows README.md's example of checking a permit, and looks for each of its figures there too.
import test_tabs { BrowserTab, css, open_tab }
import ./helpers { choose_new, click_at, enter, outcomes, sheet_of }

with test_tabs

const readme: Str = embed "../../README.md"

// The text, once it's known that README.md has it too, wherever its lines break.
fn as_in_readme(text: Str) -> Text {
  expect readme.words().list().join(" ").contains(text)
  text
}

fn place(tab: BrowserTab, tool: Str) {
  tab.click(tool)
  tab.click("Place one")
}

fn type_in(tab: BrowserTab, name: Str, numbers: [Int; 4]) {
  _ = as_in_readme("| {name} | {numbers.map(number => "{number}").join(" | ")} |")
  enter(tab, "Name", name)
  for i, field in ["East (m)", "South (m)", "Width (m)", "Depth (m)"] {
    enter(tab, field, "{numbers[i]}")
  }
}

test "the permit in README.md goes from a blank site to its sheet, with the figures given there" {
  set_time_limit(3m)
  tab = open_tab("/")
  choose_new(tab, "Blank site, same rules")
  enter(tab, "Plan title", "Sports hall")

  tab.click("Water level area 1")
  type_in(tab, "West", [0, 0, 100, 100])
  place(tab, "Water level area")
  type_in(tab, "East", [100, 0, 100, 100])
  enter(tab, "Water level (m NAP)", "-2.5")
  place(tab, "Existing ditch")
  type_in(tab, "Main ditch", [0, 10, 95, 4])

  tab.click("Rules")
  expect tab.value("Roofs (%)") == "15.0"

  tab.click("Proposal")
  place(tab, "Building")
  type_in(tab, "Hall", [70, 40, 40, 30])
  expect outcomes(tab) == [as_in_readme("135.0 m² short"), as_in_readme("45.0 m² short")]

  place(tab, "Pond")
  type_in(tab, "Hall pond", [20, 40, 20, 20])
  expect outcomes(tab) == ["135.0 m² short", "45.0 m² short"]
  expect tab.has_text(css(".findings"), as_in_readme("Hall pond earns no credit for 400.0 m²"))

  place(tab, "Culvert")
  for (corner, south) in [("1", "50"), ("2", "12")] {
    tab.type("Corner", corner)
    enter(tab, "Its east (m)", "30")
    enter(tab, "Its south (m)", south)
  }

  expect outcomes(tab) == [as_in_readme("301.0 m² to spare"), "45.0 m² short"]

  click_at(tab, 80, 55)
  enter(tab, "East (m)", "55")
  expect outcomes(tab) == [as_in_readme("256.0 m² to spare"), as_in_readme("In balance")]
  expect tab.is_visible(as_in_readme("The plan meets the board's rules"))

  sheet = sheet_of(tab)
  rows = [
    "| New roofs | 1,200.0 m² × 15.0% | 180.0 | |",
    "| New water | 400.0 m², connected | | 400.0 |",
    "| New banks | 80.0 m × 3.0 × 0.30 m ÷ 2 | | 36.0 |",
    "| Total | | 180.0 | 436.0 |",
  ]
  expect sheet.lines + sheet.totals[..1]
    == rows.map(row => as_in_readme(row).replace("|", "").words().list().join(" "))
  expect sheet.findings == []

  tab.click("Balance sheet")
  expect tab.is_visible("Print")
    and tab.is_visible(
      as_in_readme("At a rise of 0.30 m, 54.00 m³ of storage is lost and 130.80 m³ gained.")
    )
}
