// Opening a plan whose rules aren't the board's.
import json
import test_tabs { BrowserTab, css, open_tab }
import ./helpers { choose_file, enter, import_as, open_plan, outcomes, saved_plan }
import ./rules/files
import ./rules/plan { Plan, Rules }

with test_tabs

fn choose_new(tab: BrowserTab, item: Str) {
  tab.click("New")
  tab.click(item)
}

fn differences(tab: BrowserTab) -> List<Text> { tab.texts(css("dialog tbody tr")) }

test "the example and a plan file only replace the board's ratio if that's the answer" {
  set_time_limit(120s)
  tab = open_tab("/")
  choose_new(tab, "Blank site, same rules")
  tab.click("Rules")
  enter(tab, "Roofs (%)", "20")
  blank = saved_plan(tab)

  choose_new(tab, "The example")
  expect saved_plan(tab) == blank and differences(tab) == ["Roofs (%) 20.0 15.0"]
  tab.press("escape")
  expect saved_plan(tab) == blank and tab.value("Roofs (%)") == "20.0"

  choose_new(tab, "The example")
  tab.click("Keep my rules")
  expect saved_plan(tab).title == "Reigersdam business park"
  expect saved_plan(tab).rules == Rules { roof_ratio: 20 }

  import_as(tab, "New plan", files.areas() + [files.block("Building", 20.0, 30.0, 20.0, 30.0)])
  expect outcomes(tab)[0] == "120.0 m² short"

  permit = saved_plan(tab)
  lenient = json.encode(Plan { ..permit, rules: Rules { roof_ratio: 0 } })
  choose_file(tab, lenient)
  expect differences(tab) == ["Roofs (%) 20.0 0.0"]
  tab.click("Keep my rules")
  expect outcomes(tab)[0] == "120.0 m² short"

  choose_file(tab, lenient)
  tab.click("Use its rules")
  expect tab.is_visible("The plan meets the board's rules")
  tab.click("Undo")
  expect saved_plan(tab) == permit

  choose_file(tab, json.encode(Plan { ..permit, title: "Mine" }))
  expect saved_plan(tab).title == "Mine" and tab.count(css("dialog")) == 0
}

// The rules and the ways are found on the page, so that one which is added later is tried too.
test "no way of opening a plan changes any rule before it has asked, and it lists just that one" {
  set_time_limit(5m)
  tab = open_plan(Plan { title: "Earlier", shapes: [] })
  choose_file(tab, json.encode(Plan { title: "Mine", shapes: [] }))
  tab.click("Rules")
  labels = tab.texts(css(".toolbox label"))
  tab.click("New")
  items = tab.texts(css("[role=menuitem]")).filter(item => item != "Blank site, same rules")
  tab.press("escape")
  expect labels.size >= 8 and items.size >= 2

  for label in labels {
    usual = tab.value(label)
    enter(tab, label, "2")
    before = saved_plan(tab)
    for way in items + ["Open"] {
      if way == "Open" {
        choose_file(tab, json.encode(Plan { title: "Theirs", shapes: [] }))
      } else {
        choose_new(tab, way)
      }

      expect saved_plan(tab).rules == before.rules
      expect differences(tab) == ["{label} 2.0 {usual}"]
      tab.click("Cancel")
      expect saved_plan(tab) == before
    }

    tab.click("Undo")
  }
}
