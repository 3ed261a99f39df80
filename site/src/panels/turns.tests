// Turn left and Turn right, pressed again and again.
import test_tabs { BrowserTab, css }
import ../helpers { open_plan, outcomes }
import ../rules/sites { Sketch, placed }

with test_tabs

// The sketches get the ids from 2 on.
fn open_site(sketches: [Sketch]) -> BrowserTab {
  site = [placed(:area, 0.0, 0.0, 200.0, 140.0), placed(:existing_ditch, 30.0, 0.0, 4.0, 140.0)]
  open_plan(sites.site(site + sketches))
}

fn banks(tab: BrowserTab) -> List<Text> {
  tab.texts(css(".account[open] .working div")).filter(line => line.starts_with("Banks"))
}

test "half a turn lays a rectangular pond on the same ground" {
  set_time_limit(120s)
  tab = open_site([placed(:pond, 34.0, 40.0, 52.0, 41.0)])
  tab.click(css(".account summary"))
  before = banks(tab)
  expect before == ["Banks lost 41.0 m × 1.5 × 0.30 m ÷ 2 9.3 owed"]
  expect outcomes(tab) == ["2,187.9 m² to spare"]

  tab.click("Pond 2")
  for _ in 0..36 { tab.click("Turn left") }
  expect banks(tab) == before and outcomes(tab) == ["2,187.9 m² to spare"]
}

test "Turn left and then Turn right leave a shortfall as it was" {
  tab = open_site([
    placed(:ditch, 20.0, 40.0, 90.0, 5.0),
    placed(:building, 60.0, 70.0, 80.0, 43.0),
  ])
  expect outcomes(tab) == ["6.4 m² short"]
  tab.click("New ditch 2")
  tab.click("Turn left")
  tab.click("Turn right")
  expect outcomes(tab) == ["6.4 m² short"]
}
