import json
import test_tabs { css, open_tab, wait }
import ../helpers { click_at, drag, open_polder, outcomes, pixel_of, saved_plan, start_drag }
import ../rules/sites { box }

with test_tabs

test "a building is drawn by a drag, and a pond earns credit once a culvert joins it" {
  tab = open_polder([])
  tab.click("Building")
  start_drag(tab, (20, 50), (60, 60))
  expect tab.texts(css(".dimensions")) == ["40.0 × 10.0 m"]
  tab.pointer_up()
  expect outcomes(tab) == ["60.0 m² short", "In balance"]

  tab.click("Pond")
  drag(tab, (70, 30), (80, 40))
  expect outcomes(tab) == ["60.0 m² short", "In balance"]
  expect tab.attribute(css("path[data-paint=stranded]"), "d")
    == "M70000 30000L80000 30000L80000 40000L70000 40000Z"

  tab.click("Culvert")
  drag(tab, (75, 35), (75, 12))
  expect outcomes(tab) == ["58.0 m² to spare", "In balance"]
  expect tab.is_visible("The plan meets the board's rules")
  expect tab.count(css("path[data-paint=stranded]")) == 0
}

test "an outline is clicked out, a wrong corner is taken back, and the first one closes it" {
  tab = open_polder([])
  tab.click("Paving")
  for (x, y) in [(90, 50), (130, 50), (150, 90)] { click_at(tab, x, y) }
  tab.press("backspace")
  click_at(tab, 90, 70)
  expect saved_plan(tab).shapes.size == 4
  click_at(tab, 90, 50)
  expect outcomes(tab) == ["17.5 m² short", "22.5 m² short"]
}

test "a shape with no size is refused, and an outline can be abandoned" {
  tab = open_polder([])
  tab.click("Pond")
  drag(tab, (20, 50), (60, 50))
  expect tab.is_visible("That has no size, so it wasn't added.")
  for (x, y) in [(20, 50), (60, 50), (60, 80)] { click_at(tab, x, y) }
  tab.press("escape")
  expect tab.count(css(".sketch")) == 0 and saved_plan(tab).shapes.size == 4
}

test "the balance follows a drag, which is saved as one step when it ends" {
  tab = open_polder([box(:building, 20, 50, 60, 60)])
  start_drag(tab, (40, 55), (70, 55))
  helpers.point(tab, 110, 55)
  expect outcomes(tab) == ["15.0 m² short", "45.0 m² short"]
  expect tab.is_disabled("Undo")
  tab.pointer_up()

  tab.click("Undo")
  expect outcomes(tab) == ["60.0 m² short", "In balance"] and tab.is_disabled("Undo")
  tab.click("Redo")
  tab.reload()
  expect outcomes(tab) == ["15.0 m² short", "45.0 m² short"]
}

test "Escape puts a dragged shape back, and Delete doesn't let it return" {
  tab = open_polder([box(:building, 20, 50, 60, 60)])
  start_drag(tab, (40, 55), (140, 55))
  tab.press("escape")
  tab.pointer_up()
  expect outcomes(tab) == ["60.0 m² short", "In balance"] and tab.is_disabled("Undo")

  start_drag(tab, (40, 55), (140, 55))
  tab.press("delete")
  helpers.point(tab, 150, 55)
  tab.pointer_up()
  expect tab.is_visible("Nothing is proposed yet")
}

test "corners are moved, added and removed" {
  tab = open_polder([box(:paving, 20, 50, 60, 70)])
  click_at(tab, 30, 60)
  drag(tab, (60, 70), (80, 70))
  expect outcomes(tab)[0] == "100.0 m² short"
  drag(tab, (40, 50), (40, 40))
  expect outcomes(tab)[0] == "120.0 m² short"
  for _ in 0..2 { click_at(tab, 40, 40) }
  expect outcomes(tab)[0] == "100.0 m² short"
}

test "the existing site only moves while it's the one being edited" {
  tab = open_polder([box(:existing_paving, 20, 50, 60, 60), box(:paving, 20, 50, 40, 60)])
  drag(tab, (50, 55), (50, 80))
  expect outcomes(tab)[0] == "In balance" and tab.is_disabled("Undo")

  tab.click("Existing site")
  drag(tab, (30, 55), (40, 55))
  expect outcomes(tab)[0] == "10.0 m² short"
}

test "a change from another tab ends a drag, and can't be undone from this one" {
  tab = open_polder([box(:building, 20, 50, 60, 60)])
  drag(tab, (40, 55), (40, 75))
  start_drag(tab, (40, 75), (140, 75))
  tab.store(:local, "plan", json.encode(sites.polder([])))
  wait(100ms)
  helpers.point(tab, 150, 75)
  tab.pointer_up()
  expect tab.is_visible("Nothing is proposed yet") and tab.is_disabled("Undo")
}

test "a double click that closes an outline, or selects a shape, removes no corner" {
  tab = open_polder([])
  tab.click("Paving")
  for (x, y) in [(20, 50), (60, 50), (60, 70), (20, 70), (20, 50), (20, 50)] { click_at(tab, x, y) }
  expect outcomes(tab)[0] == "80.0 m² short"

  tab.press("escape")
  wait(1s)
  for _ in 0..2 { click_at(tab, 59, 69) }
  expect outcomes(tab)[0] == "80.0 m² short"
}

test "a narrow outline can be clicked out, and Undo takes a corner back" {
  tab = open_polder([])
  tab.click("Paving")
  for (x, y) in [(20, 50), (22, 50), (22, 90), (70, 90)] { click_at(tab, x, y) }
  tab.click("Undo")
  click_at(tab, 20, 90)
  tab.click("Finish")
  expect outcomes(tab)[0] == "8.0 m² short"
}

test "a drag that the sheet interrupts is dropped, and the next one works" {
  tab = open_polder([box(:building, 20, 50, 60, 60)])
  start_drag(tab, (40, 55), (140, 55))
  tab.press_in("Balance sheet", "enter")
  tab.pointer_up()
  expect tab.texts(css(".ledger .badge")) == ["60.0 m² short", "In balance"]

  tab.click("Back to the map")
  drag(tab, (40, 55), (140, 55))
  expect outcomes(tab) == ["In balance", "60.0 m² short"]
}
