import test_tabs { css, open_blank_tab, open_tab, wait }
import ./helpers { drag, open_polder, pixel_of }
import ./rules/sites { box }

with test_tabs

test "the page opens on the example, with its areas and its blocked strip marked" {
  tab = open_tab("/")
  expect tab.texts(css(".area-label text"))
    == ["Bovenland", "NAP −1.20 m", "Middenpolder", "NAP −1.85 m", "Lage Venen", "NAP −2.40 m"]
  expect tab.texts(css(".gap")) == ["2.5 m clear"]
}

test "the help opens and closes" {
  tab = open_tab("/")
  tab.click("How it works")
  expect tab.is_visible("Lay a culvert")
  tab.press("escape")
  expect not tab.is_visible("Lay a culvert")
}

test "the example is mended in two drags" {
  set_time_limit(120s)
  tab = open_blank_tab()
  tab.resize(1440, 900)
  tab.visit("/")
  tab.click("Culvert")
  drag(tab, (205, 70), (229, 70))
  drag(tab, (168, 38), (168, 42))
  expect tab.texts(css(".verdict")) == ["The plan meets the board's rules"]
  expect tab.count(css(".findings li")) == 0
}

test "the map zooms, and Show all brings the whole site back" {
  tab = open_polder([])
  (start, end) = (pixel_of(tab, 0, 0), pixel_of(tab, 200, 0))
  tab.click("Zoom in")
  expect (pixel_of(tab, 100, 0).0 - pixel_of(tab, 0, 0).0 - (end.0 - start.0)).abs() < 0.01
  expect tab.texts(css(".scale-bar")) == ["10 m"]
  expect (tab.bounding_box(css(".scale-bar")).width - (end.0 - start.0) / 10.0).abs() < 0.1
  tab.click("Show all")
  expect pixel_of(tab, 0, 0) == start
}

test "on a phone the page fits, and a finger draws" {
  tab = open_blank_tab()
  tab.add_touch_screen()
  tab.resize(390, 800)
  tab.visit("/")
  tab.tap("Culvert")
  (from, to) = (pixel_of(tab, 198, 70), pixel_of(tab, 229, 70))
  tab.finger_down(css("#map"), from.0, from.1)
  tab.finger_move(css("#map"), to.0, to.1)
  tab.finger_up()
  expect tab.texts(css(".verdict")) == ["1 problem to resolve"]

  for button in ["Rules", "Balance sheet"] {
    tab.tap(button)
    expect not tab.overflows_horizontally(css("html"))
  }
}

test "a plan with no shapes at all can be shown and printed" {
  tab = open_blank_tab()
  tab.store(:local, "plan", `{"title": "Empty", "shapes": []}`)
  tab.visit("/")
  expect tab.is_visible("There's no water level area. Draw one under Existing site.")
  tab.click("Balance sheet")
  expect tab.is_visible("Nothing is proposed.")
}

test "random use doesn't break the page" {
  set_time_limit(5m)
  open_tab("/").run_random_steps(120)
}

test "the browser's Print command prints with the ratio that has just been typed" {
  tab = open_polder([box(:building, 20, 50, 60, 60)])
  tab.click("Rules")
  tab.type("Roofs (%)", "20")
  tab.set_printing(true)
  expect tab.texts(css(".ledger .badge")) == ["80.0 m² short", "In balance"]
}

type Leaving = enter | tap_the_map | print | reload | hide

fn saved_after(button: Str, field: Str, leaving: Leaving) -> Text? {
  tab = open_blank_tab(browser: leaving.name)
  if leaving == :tap_the_map { tab.add_touch_screen() }
  tab.visit("/")
  tab.click(button)
  tab.type(field, "17")
  match leaving {
    :enter => tab.press("enter")
    :tap_the_map => {
      tab.finger_down(css("#map"), 5.0, 5.0)
      tab.finger_up()
    }
    :print => tab.set_printing(true)
    :reload => tab.reload()
    :hide => tab.hide()
  }

  wait(100ms)
  tab.stored(:local, "plan")
}

test "an entry is saved as Enter would save it, however its field is left" {
  set_time_limit(5m)
  (button, field) =
    each(("Rules", "Plan title"), ("Rules", "Strip (m)"), ("Lane", "Name"), ("Lane", "Width (m)"))
  entered = saved_after(button, field, :enter)
  expect entered is not none
  lost = Leaving.all.filter(way => way != :enter and saved_after(button, field, way) != entered)
  expect lost == []
}

test "with nothing selected, the arrow keys pan the map" {
  tab = open_polder([])
  (key, right, down) =
    each(("left", 80.0, 0.0), ("right", -80.0, 0.0), ("up", 0.0, 80.0), ("down", 0.0, -80.0))
  before = pixel_of(tab, 0, 0)
  tab.press_in(css("#map"), key)
  after = pixel_of(tab, 0, 0)
  expect (after.0 - before.0 - right).hypot(after.1 - before.1 - down) < 0.01
}
