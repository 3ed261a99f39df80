// Opening a plan whose rules aren't the board's.
import json
import test_tabs { BrowserTab, css, open_tab }
import ./helpers { choose_file, enter, import_as, open_plan, outcomes, saved_plan }
import ./rules/files
import ./rules/plan { Plan, Rules }

with test_tabs

fn choose_new(tab: BrowserTab, item: Str) {
  tab.click("New")
  tab.click(item)
}

fn differences(tab: BrowserTab) -> List<Text> { tab.texts(css("dialog tbody tr")) }

test "the example and a plan file only replace the board's ratio if that's the answer" {
  set_time_limit(120s)
  tab = open_tab("/")
  choose_new(tab, "Blank site, same rules")
  tab.click("Rules")
  enter(tab, "Roofs (%)", "20")
  blank = saved_plan(tab)

  choose_new(tab, "The example")
  expect saved_plan(tab) == blank and differences(tab) == ["Roofs (%) 20.0 15.0"]
  tab.press("escape")
  expect saved_plan(tab) == blank and tab.value("Roofs (%)") == "20.0"

  choose_new(tab, "The example")
  tab.click("Keep my rules")
  expect saved_plan(tab).title == "Reigersdam business park"
  expect saved_plan(tab).rules == Rules { roof_ratio: 20 }

  import_as(tab, "New plan", files.areas() + [files.block("Building", 20.0, 30.0, 20.0, 30.0)])
  expect outcomes(tab)[0] == "120.0 m² short"

  permit = saved_plan(tab)
  lenient = json.encode(Plan { ..permit, rules: Rules { roof_ratio: 0 } })
  choose_file(tab, lenient)
  expect differences(tab) == ["Roofs (%) 20.0 0.0"]
  tab.click("Keep my rules")
  expect outcomes(tab)[0] == "120.0 m² short"

  choose_file(tab, lenient)
  tab.click("Use its rules")
  expect tab.is_visible("The plan meets the board's rules")
  tab.click("Undo")
  expect saved_plan(tab) == permit

  choose_file(tab, json.encode(Plan { ..permit, title: "Mine" }))
  expect saved_plan(tab).title == "Mine" and tab.count(css("dialog")) == 0
}
