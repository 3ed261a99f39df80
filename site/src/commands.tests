import test_tabs { css }
import ./helpers { click_at, open_polder, saved_plan }
import ./rules/sites { box }

with test_tabs

// The keys come from the list of commands, so that one which is added later is tried too.
test "no plain key edits the plan or an outline from behind a menu or a dialog" {
  set_time_limit(2m)
  (opener, is_sketching) = (each("New", "How it works"), each(false, true))
  tab = open_polder([box(:building, 20, 50, 60, 60)])
  if is_sketching {
    tab.click("Pond")
    for (x, y) in [(20, 70), (40, 70), (40, 90)] { click_at(tab, x, y) }
  } else {
    tab.click("Building 4")
  }

  before = (saved_plan(tab), tab.count(css(".overlay .corner")))
  tab.click(opener)
  for command in all.filter(it => not it.keys.contains("mod+") and it.id != :cancel) {
    tab.press(command.keys)
    expect tab.count(css("[role=menu], dialog")) == 1
    expect (saved_plan(tab), tab.count(css(".overlay .corner"))) == before
  }
}
