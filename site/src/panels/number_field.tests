import test_tabs { BrowserTab, css }
import ../helpers { enter, open_plan, open_polder, saved_plan }
import ../rules/plan { Hundredths, Plan, Tenths }
import ../rules/sites { box }

with test_tabs

test "a refused entry is told the field's range and decimals, and changes nothing" {
  tab = open_polder([])
  tab.click("Rules")
  enter(tab, "Paving (%)", "-3")
  expect tab.is_visible("Paving (%) takes a number from 0 to 1000, with at most one decimal.")
  enter(tab, "Old slope", "1.25")
  expect tab.is_visible("Old slope takes a number from 0 to 20, with at most one decimal.")
  expect not tab.has_text(css("body"), "This isn't valid") and tab.is_disabled("Undo")
}

// A field, the ends of its range, and the entries that are just past those or a decimal too fine.
data Case { label: Str, low: Str, high: Str, decimals: Str, refused: [Str; 3] }

fn in_tenths(label: Str, low: Str, high: Str, below: Str, above: Str) -> Case {
  Case { label, low, high, decimals: "one decimal", refused: [below, above, "1.25"] }
}

fn in_hundredths(label: Str, low: Str, high: Str, below: Str, above: Str) -> Case {
  Case { label, low, high, decimals: "two decimals", refused: [below, above, "1.125"] }
}

fn check(tab: BrowserTab, case: Case) {
  Case { label, low, high, decimals, refused } = case
  message = "{label} takes a number from {low} to {high}, with at most {decimals}."
  for taken in [low, high] {
    before = tab.stored(:local, "plan")
    enter(tab, label, taken)
    expect not tab.is_visible(message) and tab.stored(:local, "plan") != before
  }

  plan = tab.stored(:local, "plan")
  for typed in refused[..] + ["lots", ""] {
    enter(tab, label, typed)
    expect tab.is_visible(message) and tab.stored(:local, "plan") == plan
    tab.click("Dismiss")
  }
}

test "each of the board's numbers takes just what its message says" {
  set_time_limit(120s)
  tab = open_polder([])
  tab.click("Rules")
  for case in [
    in_tenths("Roofs (%)", "0", "1000", "-0.1", "1000.1"),
    in_tenths("Paving (%)", "0", "1000", "-0.1", "1000.1"),
    in_tenths("Filling (%)", "0", "1000", "-0.1", "1000.1"),
    in_tenths("Green roofs (%)", "0", "1000", "-0.1", "1000.1"),
    in_tenths("Permeable (%)", "0", "1000", "-0.1", "1000.1"),
    in_tenths("Old slope", "0", "20", "-0.1", "20.1"),
    in_tenths("New slope", "0", "20", "-0.1", "20.1"),
    in_tenths("Strip (m)", "0", "50", "-0.1", "50.1"),
  ] {
    check(tab, case)
  }
}

test "each of a shape's numbers takes just what its message says" {
  set_time_limit(120s)
  tab = open_polder([])
  tab.click("Existing site")
  tab.click("Water level area 0")
  for case in [
    in_hundredths("Water level (m NAP)", "-20", "400", "-20.01", "400.01"),
    in_hundredths("Bank height (m)", "0.01", "10", "0", "10.01"),
    in_hundredths("Allowed rise (m)", "0.01", "10", "0", "10.01"),
    in_tenths("East (m)", "-2000", "2000", "-2000.1", "2000.1"),
    in_tenths("South (m)", "-2000", "2000", "-2000.1", "2000.1"),
    in_tenths("Width (m)", "0.1", "4000", "0", "4000.1"),
    in_tenths("Depth (m)", "0.1", "4000", "0", "4000.1"),
  ] {
    check(tab, case)
  }
}

test "each of a corner's numbers takes just what its message says" {
  set_time_limit(120s)
  tab = open_polder([])
  tab.click("Existing site")
  tab.click("Water level area 0")
  for label in ["Its east (m)", "Its south (m)"] {
    check(tab, in_tenths(label, "-2000", "2000", "-2000.1", "2000.1"))
  }
}

test "a comma or a point is a ratio's decimal mark, and neither marks its thousands" {
  set_time_limit(120s)
  tab = open_plan(sites.polder([]), language: each("en", "nl"))
  tab.click("Rules")
  for typed in ["12,5", "12.5"] {
    enter(tab, "Roofs (%)", "1000")
    expect saved_plan(tab).rules.roof_ratio == 1000
    enter(tab, "Roofs (%)", typed)
    expect saved_plan(tab).rules.roof_ratio == 12.5
  }

  for typed in ["1,000", "1.000"] {
    enter(tab, "Roofs (%)", typed)
    expect tab.is_visible("Roofs (%) takes a number from 0 to 1000, with at most one decimal.")
    expect saved_plan(tab).rules.roof_ratio == 12.5
    tab.click("Dismiss")
  }
}

// The plan that an entry leaves, which is then undone.
fn plan_after(tab: BrowserTab, label: Str, typed: Str) -> Plan {
  before = saved_plan(tab)
  enter(tab, label, typed)
  after = saved_plan(tab)
  if after != before { tab.click("Undo") } else { tab.click("Dismiss") }

  after
}

// The fields are found on the page, so that one which is added later is tried too.
test "every number field reads both marks alike, in any language" {
  set_time_limit(5m)
  drawn = sites.site([box(:area, 0, 0, 100, 100)])
  tab = open_plan(drawn, language: each("en", "nl", "ar"))
  var tried = Set<Text>()
  for buttons in [["Rules"][..], ["Existing site", "Water level area 0"]] {
    for button in buttons { tab.click(button) }
    for label in tab.texts(css("label:has(input:not([type]))")) {
      if tried.has(label) { continue }

      tried.add(label)
      with_point = plan_after(tab, label, "2.5")
      expect with_point != drawn and plan_after(tab, label, "2,5") == with_point
      expect ["1,000", "1.000"].all(typed => plan_after(tab, label, typed) == drawn)
    }
  }

  expect Field.all.all(field => tried.has(field.label))
}

test "a number is read however its digits, its mark and its sign are typed" {
  expect read_number<Tenths>(each(" 12,5 ", "+12.5", "012,5", "١٢٫٥", "１２．５")) == 12.5
  expect read_number<Hundredths>(each("-,05", "−0.05")) == -0.05
  expect read_number<Tenths>(each("5,", "5.", "5")) == 5
  expect read_number<Tenths>(each("1,000.5", "1.000,5", "1,0,0", "1 000", "12,50", ",", "")) is none
}
