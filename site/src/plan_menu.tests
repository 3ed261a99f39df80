import test_tabs { css, open_blank_tab, open_tab, wait }
import ./helpers { choose_file, choose_new, drag, enter, open_polder, outcomes, saved_plan }
import ./rules/sites { box }

with test_tabs

test "a blank site keeps the board's rules, and Undo brings back the plan" {
  tab = open_polder([box(:building, 20, 50, 60, 60)])
  tab.click("Rules")
  enter(tab, "Roofs (%)", "20")
  choose_new(tab, "Blank site, same rules")
  expect outcomes(tab) == ["In balance"] and saved_plan(tab).rules.roof_ratio == 20
  tab.click("Undo")
  expect outcomes(tab) == ["80.0 m² short", "In balance"]
}

test "a plan that's downloaded opens again as it was" {
  tab = open_tab("/")
  enter(tab, "Plan title", "Permit 27-014")
  before = saved_plan(tab)
  tab.click("Download")
  [file] = tab.downloads() else panic("one file is downloaded")
  expect file.name == "Permit 27-014.json"

  choose_new(tab, "Blank site, same rules")
  choose_file(tab, file.text())
  expect saved_plan(tab) == before
}

test "a file that isn't a sound plan changes nothing" {
  tab = open_polder([box(:building, 20, 50, 60, 60)])
  sound = json.encode(saved_plan(tab))
  for broken in [
    "Dear board,",
    "\{}",
    sound.replace(`"id":4`, `"id":3`),
    sound.replace(`"building"`, `"culvert"`),
    sound.replace(`"is_ticked":false`, `"is_ticked":true`),
    sound.replace(`"x":60000`, `"x":60000000`),
    sound.replace(`"roof_ratio":15`, `"roof_ratio":-15`),
  ] {
    choose_file(tab, broken)
    expect tab.is_visible("“plan.json” isn't a plan from this page, so nothing was changed.")
    expect tab.is_disabled("Undo")
    wait(10s)
  }
}

test "the page says so if the saved plan is damaged" {
  tab = open_blank_tab()
  tab.store(:local, "plan", "not a plan")
  tab.visit("/")
  expect tab.is_visible("The plan in this browser couldn't be read, so this is the example.")
}

test "work can go on, with a warning, when the browser's storage is full" {
  tab = open_polder([box(:building, 20, 50, 60, 60)])
  tab.set_storage_full(true)
  drag(tab, (40, 55), (140, 55))
  expect outcomes(tab) == ["In balance", "60.0 m² short"]
  expect tab.is_visible("Your changes couldn't be saved on this device.")
}

test "a plan that New replaced can be had back after a reload" {
  tab = open_polder([box(:building, 20, 50, 60, 60)])
  choose_new(tab, "The example")
  tab.reload()
  choose_new(tab, "Back to “Test”, 5 shapes")
  expect outcomes(tab) == ["60.0 m² short", "In balance"]
}

type Replacement = blank | example | file

test "however plans are replaced, another tab can get each of them back" {
  set_time_limit(120s)
  tab = open_tab("/")
  var made = List<Plan>()
  for i, way in [each(Replacement.blank, :example, :file), each(Replacement.blank, :file)] {
    enter(tab, "Plan title", "Permit {i}")
    made.push(saved_plan(tab))
    if way == :file {
      choose_file(tab, json.encode(sites.polder([])))
    } else {
      choose_new(tab, if way == :blank { "Blank site, same rules" } else { "The example" })
    }
  }

  other = open_tab("/")
  for wanted in made + made {
    choose_new(other, "Back to “{wanted.title}”, {wanted.shapes.size.with_noun("shape", "shapes")}")
    expect saved_plan(other) == wanted
  }
}

test "the last ten plans are kept, newest first" {
  tab = open_tab("/")
  for i in 0..12 {
    choose_file(tab, json.encode(Plan { title: "{i}", shapes: [] }))
  }

  tab.click("New")
  expect tab.texts(css("[role=menuitem]"))[2..]
    == List.filled_by(10, i => "Back to “{10 - i}”, 0 shapes")
}

test "Backspace and Delete leave the selected shape alone while the New menu is open" {
  key = each("backspace", "delete")
  tab = open_polder([box(:building, 20, 50, 60, 60)])
  tab.click("Building 4")
  tab.click("New")
  tab.press(key)
  expect saved_plan(tab).proposals().size == 1

  tab.press("escape")
  tab.press(key)
  expect saved_plan(tab).proposals().size == 0
}

test "a plan from before holes and RD still opens, untied" {
  tab = open_tab("/")
  choose_file(
    tab,
    `{"title":"Old","shapes":[{"id":1,"name":"Field","kind":"area","corners":[{"x":0,"y":0},{"x":9000,"y":0},{"x":0,"y":9000}]}]}`,
  )
  expect outcomes(tab) == ["In balance"] and saved_plan(tab).origin is none
  tab.click("Existing site")
  tab.click("Field")
  expect tab.count(css(".in-rd")) == 0
}
