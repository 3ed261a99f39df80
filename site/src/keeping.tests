// What's kept when the browser's storage runs out. test/old_plans.mjs has the owner's case at its
// full size.
import json
import test_tabs { BrowserTab, css, open_blank_tab }
import ./helpers { enter, saved_plan }
import ./rules/plan { Plan }

with test_tabs

// Chromium lets a site store this many characters, counting the keys.
const quota = 5_242_880
const room = 2000

// The title is what makes a plan large here.
fn plan_of(name: Str, size: Int) -> Plan { Plan { title: name.pad_end(size, '-'), shapes: [] } }

fn open_nearly_full(open: Plan, replaced: List<Plan>) -> BrowserTab {
  tab = open_blank_tab()
  tab.store(:local, "plan", json.encode(open))
  tab.store(:local, "replaced plans", json.encode(replaced))
  tab.store(:local, "ballast", "x".repeat(quota - room - "ballast".size))
  tab.visit("/")
  tab
}

fn saved_shelf(tab: BrowserTab) -> List<Plan> {
  json.decode<List<Plan>>(tab.stored(:local, "replaced plans") else "[]")
}

fn warnings(tab: BrowserTab) -> Text { tab.texts(css(".toast[data-kind=warning]")).join(" ") }

test "an edit, and then the plan that New replaces, push out the oldest plans" {
  set_time_limit(5m)
  [third, second, first] = ["third", "second", "first"].map(name => plan_of(name, 200)) else {
    panic("there are three")
  }

  tab = open_nearly_full(plan_of("newest", 200), [third, second, first])
  edited = plan_of("newest", 700)
  enter(tab, "Plan title", edited.title)
  expect saved_plan(tab) == edited and saved_shelf(tab) == [third, second]
  expect warnings(tab) == "To make room, “{first.title}” is no longer kept under New."

  tab.reload()
  tab.click("New")
  tab.click("Blank site, same rules")
  expect saved_plan(tab).title == "New plan" and saved_shelf(tab) == [edited, third]
  expect warnings(tab) == "To make room, “{second.title}” is no longer kept under New."
}
