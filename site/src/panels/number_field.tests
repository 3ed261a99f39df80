import test_tabs { BrowserTab, css }
import ../helpers { enter, open_polder }

with test_tabs

test "a refused entry is told the field's range and decimals, and changes nothing" {
  tab = open_polder([])
  tab.click("Rules")
  enter(tab, "Paving (%)", "-3")
  expect tab.is_visible("Paving (%) takes a number from 0 to 1000, with at most one decimal.")
  enter(tab, "Old slope", "1.25")
  expect tab.is_visible("Old slope takes a number from 0 to 20, with at most one decimal.")
  expect not tab.has_text(css("body"), "This isn't valid") and tab.is_disabled("Undo")
}
