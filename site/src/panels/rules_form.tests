import test_tabs { BrowserTab, css }
import ../helpers { enter, open_polder, outcomes, saved_plan }
import ../rules/sites { box }

with test_tabs

// The pond has 200 m² of water and 50 m of bank. It takes 10 m of the ditch's bank, and so does the
// fill, which shortens the ditch by 20 m².
fn open_rules() -> BrowserTab {
  tab = open_polder([
    box(:building, 40, 50, 80, 60),
    box(:paving, 40, 60, 60, 70),
    box(:pond, 20, 14, 30, 34),
    box(:fill, 91, 5, 99, 20),
  ])
  tab.click("Rules")
  tab
}

test "each of the board's numbers changes its own line" {
  tab = open_rules()
  expect outcomes(tab)[0] == "118.0 m² to spare"
  for (field, typed, expected) in [
    ("Roofs (%)", "50", "22.0 m² short"),
    ("Paving (%)", "12.5", "27.0 m² short"),
    ("Filling (%)", "150", "37.0 m² short"),
    ("Old slope", "2", "38.5 m² short"),
    ("New slope", "5", "23.5 m² short"),
  ] {
    enter(tab, field, typed)
    expect outcomes(tab)[0] == expected
  }

  enter(tab, "Strip (m)", "35")
  expect tab.texts(css(".gap")) == ["34.4 m clear", "14.8 m clear"]
}

test "an area's rise only counts up to the top of its banks" {
  tab = open_rules()
  tab.click("Existing site")
  tab.click("Water level area 0")
  enter(tab, "Allowed rise (m)", "1")
  enter(tab, "Bank height (m)", "0.6")
  enter(tab, "Water level (m NAP)", "-3.05")
  expect tab.is_visible("The water would top its banks, so only 0.60 m of the rise counts.")
  expect outcomes(tab)[0] == "136.0 m² to spare"
  expect tab.is_visible("NAP −3.05 m")

  tab.click("Rules")
  expect tab.texts(css(".cross-section [text-anchor=middle]")) == ["stores 0.60 m", "stores 0.30 m"]
}

test "an entry that isn't a ratio changes nothing" {
  tab = open_rules()
  for typed in ["-5", "lots", "", "1001"] { enter(tab, "Roofs (%)", typed) }
  expect saved_plan(tab).rules.roof_ratio == 15 and tab.is_disabled("Undo")
}
