// What's kept when the browser's storage runs out. test/old_plans.mjs tries it with ten large
// surveys.
import json
import random
import test_tabs { BrowserTab, css, open_blank_tab, open_tab, wait }
import ./helpers { choose_file, choose_new, enter, saved_plan }
import ./rules/files
import ./rules/plan { Plan }
import ./rules/sites

with test_tabs

// Chromium lets a site store this many characters, counting the keys.
const quota = 5_242_880

// There's room for eight blocks. The rest is for the keys, and for a note that Stet's slots keep,
// whose size isn't known here.
const block = 400
const room = 8 * block + 350

// A plan whose title makes it take this many blocks.
fn plan_of(name: Str, blocks: Int) -> Plan {
  bare = json.encode(Plan { title: name, shapes: [] }).utf16_size()
  Plan { title: name + "-".repeat(blocks * block - bare), shapes: [] }
}

fn open_nearly_full(open: Plan, replaced: List<Plan>) -> BrowserTab {
  tab = open_blank_tab()
  tab.store(:local, "plan", json.encode(open))
  tab.store(:local, "replaced plans", json.encode(replaced))
  tab.store(:local, "ballast", "x".repeat(quota - room - "ballast".size))
  tab.visit("/")
  tab
}

fn saved_shelf(tab: BrowserTab) -> List<Plan> {
  json.decode<List<Plan>>(tab.stored(:local, "replaced plans") else "[]")
}

fn warnings(tab: BrowserTab) -> Text {
  tab.texts(css(".toast[data-kind=warning]")).join(" ").replace(" ×", "")
}

test "an edit, and then the plan that New replaces, push out the oldest plans" {
  set_time_limit(5m)
  [third, second, first] = ["third", "second", "first"].map(name => plan_of(name, 2)) else {
    panic("there are three")
  }

  tab = open_nearly_full(plan_of("newest", 2), [third, second, first])
  edited = plan_of("newest", 4)
  enter(tab, "Plan title", edited.title)
  expect saved_plan(tab) == edited and saved_shelf(tab) == [third, second]
  expect warnings(tab) == "To make room, “{first.title}” is no longer kept under New."

  tab.reload()
  choose_new(tab, "Blank site, same rules")
  expect saved_plan(tab).title == "New plan" and saved_shelf(tab) == [edited, third]
  expect warnings(tab) == "To make room, “{second.title}” is no longer kept under New."
}

test "the eleventh old plan is named as it goes, and opening the open plan again does nothing" {
  set_time_limit(2m)
  tab = open_tab("/")
  plans = List.filled_by(12, i => Plan { title: "P{i + 1}", shapes: [] })
  for plan in plans {
    wait(30s)
    choose_file(tab, json.encode(plan))
  }

  expect tab.is_visible("Opened “P12”. Undo brings back the plan you had.")
  expect warnings(tab) == "To make room, “P1” is no longer kept under New."

  wait(30s)
  choose_file(tab, json.encode(plans[11]))
  expect tab.texts(css(".toast")) == []
  tab.click("Undo")
  expect saved_plan(tab) == plans[10]
  tab.click("New")
  expect tab.texts(css("[role=menuitem]"))[2..]
    == List.filled_by(10, i => "Back to “P{11 - i}”, 0 shapes")
}

test "plans that go together are named oldest first, and Undo doesn't bring them back" {
  set_time_limit(5m)
  [a, b, c, d] = ["A", "B", "C", "D"].map(name => plan_of(name, 2)) else panic("there are four")
  tab = open_nearly_full(d, [c, b, a])
  enter(tab, "Plan title", plan_of("D", 6).title)
  expect warnings(tab) == "To make room, “{a.title}”, “{b.title}” are no longer kept under New."

  tab.click("Undo")
  expect saved_plan(tab) == d and saved_shelf(tab) == [c]
}

const not_saved = "Your changes couldn't be saved on this device."

test "Cancel and Escape keep a plan that can't be kept, even from an import" {
  set_time_limit(5m)
  (large, older) = (plan_of("large", 7), plan_of("older", 1))
  drawing = List.filled(4, files.building())
  tab = open_nearly_full(large, [older])
  helpers.import_as(tab, "New plan", drawing)
  expect tab.texts(css("dialog h2")) == ["“{large.title}” can't be kept"]
  tab.press("escape")
  choose_file(tab, json.encode(plan_of("other", 2)))
  tab.click("Cancel")
  expect saved_plan(tab) == large and saved_shelf(tab) == [older]
  expect tab.value("Plan title") == large.title and tab.is_disabled("Undo")
  expect tab.texts(css(".toast")) == []

  helpers.import_as(tab, "New plan", drawing)
  tab.click("Replace it anyway")
  expect saved_plan(tab).title == "site" and saved_shelf(tab) == [older]
  expect tab.is_visible("Imported 4 shapes. Undo brings back the plan you had.")
  tab.click("Undo")
  expect saved_plan(tab) == large
}

test "a plan that's too large drops nothing, and the one it replaced comes first once it fits" {
  set_time_limit(5m)
  (mine, older) = (plan_of("mine", 2), plan_of("older", 5))
  tab = open_nearly_full(mine, [older])
  choose_file(tab, json.encode(plan_of("huge", 9)))
  expect tab.is_visible(not_saved) and saved_plan(tab) == mine and saved_shelf(tab) == [older]

  smaller = plan_of("smaller", 2)
  enter(tab, "Plan title", smaller.title)
  expect saved_plan(tab) == smaller and saved_shelf(tab) == [mine] and not tab.is_visible(not_saved)
}

test "a browser that refuses every save drops nothing, and asks before a plan is replaced" {
  tab = helpers.open_plan(plan_of("older", 3))
  choose_file(tab, json.encode(plan_of("mine", 1)))
  tab.set_storage_full(true)
  enter(tab, "Plan title", "mine, edited")
  choose_new(tab, "Blank site, same rules")
  expect tab.is_visible("“mine, edited” can't be kept") and warnings(tab) == ""
  expect saved_shelf(tab) == [plan_of("older", 3)]
}

test "the presses of Turn outlast a canceled opening, but give up their room to a plan" {
  set_time_limit(5m)

  // The plan takes nearly four blocks, and its presses three more.
  ring = List.filled_by(
    50,
    i => (50.0 + 20.0 * (F64(i) / 8.0).cos(), 50.0 + 20.0 * (F64(i) / 8.0).sin()),
  )
  drawn = sites.site([sites.polygon(:pond, ring)])
  tab = open_nearly_full(drawn, [])
  for button in ["Pond 0", "Turn right"] { tab.click(button) }
  presses = tab.stored(:local, "turning") else panic("the presses fit")
  expect presses.size > 3 * block

  choose_file(tab, json.encode(plan_of("large", 6)))
  tab.click("Cancel")
  expect tab.stored(:local, "turning") == presses

  (turned, other) = (saved_plan(tab), plan_of("other", 4))
  choose_file(tab, json.encode(other))
  expect saved_plan(tab) == other and saved_shelf(tab) == [turned]
  expect tab.stored(:local, "turning") == "null"
}

test "an import that's added is announced before the plans that it pushes out" {
  set_time_limit(5m)
  older = plan_of("older", 6)
  tab = open_nearly_full(plan_of("mine", 2), [older])
  helpers.import_as(tab, "Add to this plan", List.filled(2, files.building()))

  // The latest notice is listed first.
  expect tab.texts(css(".toast")).map(it => it.replace(" ×", "")) == [
    "To make room, “{older.title}” is no longer kept under New.",
    "Imported 2 shapes. Undo brings back the plan you had.",
  ]
}

fn fit(open: Plan, replaced: [Plan]) -> Bool {
  ([open] + replaced).sum(plan => json.encode(plan).utf16_size()) <= 8 * block
}

// What the browser should hold: the open plan first, and then the replaced ones, newest first.
// `open` differs from `saved` while it's too large, and until it fits no plan is dropped.
data Model { open: Plan, saved: Plan, replaced: List<Plan> = [] }

// Returns the plans that go.
fn Model.make_open(edit self, plan: Plan) -> List<Plan> {
  @open = plan
  var gone = List<Plan>()
  if not fit(plan, []) { return gone }

  @saved = plan
  while not fit(plan, @replaced) { gone.push(@replaced.remove(@replaced.size - 1)) }

  gone
}

type Step = edit_it | open_file | go_back | undo | reload

// Takes a step in both, and returns the plans that should go.
fn take_step(tab: BrowserTab, edit model: Model, step: Step, fresh: Plan) -> List<Plan> {
  before = copy model.open
  match step {
    :edit_it => {
      enter(tab, "Plan title", fresh.title)
      model.make_open(fresh)
    }
    :undo => {
      enter(tab, "Plan title", fresh.title)
      gone = model.make_open(fresh)
      tab.click("Undo")
      gone + model.make_open(before)
    }
    :reload => {
      if model.open != model.saved { return [] }
      tab.reload()
      []
    }
    :open_file => {
      choose_file(tab, json.encode(fresh))
      replace_in_model(tab, edit model, fresh)
    }
    :go_back => {
      earlier = copy model.replaced.last_where(plan => plan != before) else return []
      choose_new(tab, "Back to “{earlier.title}”, 0 shapes")
      replace_in_model(tab, edit model, earlier)
    }
  }
}

fn replace_in_model(tab: BrowserTab, edit model: Model, other: Plan) -> List<Plan> {
  current = copy model.open
  can_be_kept = fit(if fit(other, []) { other } else { model.saved }, [current])
  expect tab.is_visible("Replace it anyway") == not can_be_kept
  model.replaced.retain(plan => plan != current)
  if can_be_kept {
    model.replaced.insert(0, current)
  } else {
    expect saved_plan(tab) == model.saved
    tab.click("Replace it anyway")
  }

  model.make_open(other)
}

test "whatever is done, the newest plans that fit are kept, and each that goes is named" {
  set_time_limit(10m)

  // A run takes most of a minute, so there are only a few.
  var dice = random.new(each(1..=4))
  start = plan_of("start", 1)
  tab = open_nearly_full(start, [])
  var model = Model { open: start, saved: start }
  for i in 0..30 {
    step =
      [Step.open_file, :open_file, :open_file, :edit_it, :go_back, :undo, :reload][dice.below(7)]
    size = [1, 1, 1, 2, 2, 3, 6, 9][dice.below(8)]
    shelf = saved_shelf(tab)
    gone = take_step(tab, edit model, step, plan_of(["plan {i}", "Één € {i}"][i % 2], size))

    expect saved_plan(tab) == model.saved
    expect tab.is_visible(not_saved) == (model.open != model.saved)
    if model.open == model.saved {
      expect saved_shelf(tab) == model.replaced
    } else {
      expect shelf.all(plan => saved_shelf(tab).has(plan) or not model.replaced.has(plan))
    }

    said = warnings(tab)
    expect said.is_empty() == gone.is_empty() and gone.all(plan => said.contains("“{plan.title}”"))
    wait(30s)
  }
}
