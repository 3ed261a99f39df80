// Opening a plan whose rules aren't the board's.
import json
import test_tabs { BrowserTab, css, open_tab }
import ./helpers { choose_file, choose_new, enter, import_as, open_plan, outcomes, saved_plan }
import ./rules/files
import ./rules/plan { Levels, Plan, Rules, Shape }
import ./rules/sites

with test_tabs

fn listed(tab: BrowserTab) -> List<Text> { tab.texts(css("dialog tbody tr")) }

test "the example and a plan file only replace the board's ratio if that's the answer" {
  set_time_limit(120s)
  tab = open_tab("/")
  choose_new(tab, "Blank site, same rules")
  tab.click("Rules")
  enter(tab, "Roofs (%)", "20")
  blank = saved_plan(tab)

  choose_new(tab, "The example")
  expect saved_plan(tab) == blank and listed(tab) == ["Roofs (%) 20.0 15.0"]
  tab.press("escape")
  expect saved_plan(tab) == blank and tab.value("Roofs (%)") == "20.0"

  choose_new(tab, "The example")
  tab.click("Keep my rules")
  expect saved_plan(tab).title == "Reigersdam business park"
  expect saved_plan(tab).rules == Rules { roof_ratio: 20 }

  import_as(tab, "New plan", files.areas() + [files.block("Building", 20.0, 30.0, 20.0, 30.0)])
  expect outcomes(tab)[0] == "120.0 m² short"

  permit = saved_plan(tab)
  lenient = json.encode(Plan { ..permit, rules: Rules { roof_ratio: 0 } })
  choose_file(tab, lenient)
  expect listed(tab) == ["Roofs (%) 20.0 0.0"]
  tab.click("Keep my rules")
  expect outcomes(tab)[0] == "120.0 m² short"

  choose_file(tab, lenient)
  tab.click("Use its rules")
  expect tab.is_visible("The plan meets the board's rules")
  tab.click("Undo")
  expect saved_plan(tab) == permit

  choose_file(tab, json.encode(Plan { ..permit, title: "Mine" }))
  expect saved_plan(tab).title == "Mine" and tab.count(css("dialog")) == 0
}

test "Back to lists each rule that differs, and the plan keeps its levels with either answer" {
  drawn = sites.polder([sites.box(:building, 20, 50, 60, 60)])
  earlier = Plan {
    ..drawn,
    rules: Rules { new_slope: 2, strip_width: 0 },
    shapes: drawn.shapes.map(shape => Shape { ..shape, levels: Levels { rise: 0.1 } }),
  }

  tab = open_plan(earlier)
  choose_new(tab, "The example")
  tab.click("Use its rules")
  mine = saved_plan(tab)

  choose_new(tab, "Back to “Test”, 5 shapes")
  expect listed(tab) == ["New slope 3.0 2.0", "Strip (m) 5.0 0.0"]
  (answer, rules) = each(("Keep my rules", Rules {}), ("Use its rules", earlier.rules))
  tab.click(answer)
  expect saved_plan(tab) == Plan { ..earlier, rules }
  tab.click("Undo")
  expect saved_plan(tab) == mine
}

test "keys do nothing behind the question, and Escape keeps the selection" {
  tab = open_plan(Plan {
    ..sites.polder([sites.box(:building, 20, 50, 60, 60)]),
    rules: Rules { roof_ratio: 20 },
  })

  tab.click("Building 4")
  before = saved_plan(tab)
  choose_new(tab, "The example")
  expect tab.is_focused("Keep my rules")
  for key in ["delete", "down", "b", "escape"] { tab.press(key) }
  expect saved_plan(tab) == before and tab.value("Name") == "Building 4"
  expect tab.count(css("dialog")) == 0 and tab.is_disabled("Undo")
}

test "the question follows a rule that another tab changes meanwhile" {
  tab = open_plan(Plan { title: "Mine", rules: Rules { roof_ratio: 20 }, shapes: [] })
  choose_new(tab, "The example")
  other = open_tab("/")
  other.click("Rules")
  enter(other, "Paving (%)", "12")
  expect listed(tab) == ["Roofs (%) 20.0 15.0", "Paving (%) 12.0 10.0"]
  tab.click("Keep my rules")
  expect saved_plan(tab).rules == Rules { roof_ratio: 20, paving_ratio: 12 }
}

test "the question stays open once another tab has made the rules the same" {
  tab = open_plan(Plan { title: "Mine", rules: Rules { roof_ratio: 20 }, shapes: [] })
  choose_new(tab, "The example")
  other = open_tab("/")
  other.click("Rules")
  enter(other, "Roofs (%)", "15")
  expect tab.is_visible("No rule differs now.") and tab.is_visible("Keep my rules")
}

test "all eight rules are listed, in the order that Rules has them" {
  tab = open_tab("/")
  rules = Rules {
    roof_ratio: 1,
    paving_ratio: 2,
    fill_ratio: 3,
    green_roof_ratio: 4,
    permeable_ratio: 6,
    existing_slope: 7,
    new_slope: 8,
    strip_width: 9,
  }

  choose_file(tab, json.encode(Plan { title: "Theirs", rules, shapes: [] }))
  expect listed(tab) == [
    "Roofs (%) 15.0 1.0",
    "Paving (%) 10.0 2.0",
    "Filling (%) 100.0 3.0",
    "Green roofs (%) 7.5 4.0",
    "Permeable (%) 5.0 6.0",
    "Old slope 1.5 7.0",
    "New slope 3.0 8.0",
    "Strip (m) 5.0 9.0",
  ]
}

// The rules and the ways are found on the page, so that one which is added later is tried too.
test "no way of opening a plan changes any rule before it has asked, and it lists just that one" {
  set_time_limit(5m)
  tab = open_plan(Plan { title: "Earlier", shapes: [] })
  choose_file(tab, json.encode(Plan { title: "Mine", shapes: [] }))
  tab.click("Rules")
  labels = tab.texts(css(".toolbox label"))
  tab.click("New")
  items = tab.texts(css("[role=menuitem]")).filter(item => item != "Blank site, same rules")
  tab.press("escape")
  expect labels.size >= 8 and items.size >= 2

  for label in labels {
    usual = tab.value(label)
    enter(tab, label, "2")
    before = saved_plan(tab)
    for way in items + ["Open"] {
      if way == "Open" {
        choose_file(tab, json.encode(Plan { title: "Theirs", shapes: [] }))
      } else {
        choose_new(tab, way)
      }

      expect saved_plan(tab).rules == before.rules
      expect listed(tab) == ["{label} 2.0 {usual}"]
      tab.click("Cancel")
      expect saved_plan(tab) == before
    }

    tab.click("Undo")
  }
}
