// Turn left and Turn right, pressed again and again.
import random
import test_tabs { BrowserTab, css }
import ../helpers { open_plan, open_site, outcomes, saved_plan }
import ../rules/plan { Shape }
import ../rules/sites { Sketch, at, piped_pond, placed }

with test_tabs

// The sketches get the ids from 2 on.
fn open_one_area(sketches: [Sketch]) -> BrowserTab {
  site = [placed(:area, 0.0, 0.0, 200.0, 140.0), placed(:existing_ditch, 30.0, 0.0, 4.0, 140.0)]
  open_plan(sites.site(site + sketches))
}

fn banks(tab: BrowserTab) -> List<Text> {
  tab.texts(css(".account[open] .working div")).filter(line => line.starts_with("Banks"))
}

test "half a turn lays a rectangular pond on the same ground" {
  set_time_limit(120s)
  tab = open_one_area([placed(:pond, 34.0, 40.0, 52.0, 41.0)])
  tab.click(css(".account summary"))
  before = banks(tab)
  expect before == ["Banks lost 41.0 m × 1.5 × 0.30 m ÷ 2 9.3 owed"]
  expect outcomes(tab) == ["2,187.9 m² to spare"]

  tab.click("Pond 2")
  for _ in 0..36 { tab.click("Turn left") }
  expect banks(tab) == before and outcomes(tab) == ["2,187.9 m² to spare"]
}

test "Turn left and then Turn right leave a shortfall as it was" {
  tab = open_one_area([
    placed(:ditch, 20.0, 40.0, 90.0, 5.0),
    placed(:building, 60.0, 70.0, 80.0, 43.0),
  ])
  expect outcomes(tab) == ["6.4 m² short"]
  before = saved_plan(tab)
  tab.click("New ditch 2")
  tab.click("Turn left")
  tab.click("Turn right")
  expect outcomes(tab) == ["6.4 m² short"] and saved_plan(tab) == before
}

test "presses after another edit turn the shape from where that left it" {
  tab = open_one_area([placed(:pond, 34.0, 40.0, 52.0, 41.0)])
  tab.click("Pond 2")
  tab.click("Turn left")
  helpers.enter(tab, "East (m)", "100")
  moved = saved_plan(tab)
  tab.click("Turn right")
  expect error_of(saved_plan(tab).shapes[2], moved.shapes[2], 5) <= 1.0
  tab.click("Turn left")
  expect saved_plan(tab) == moved
}

test "presses add up even where a shape is too large to lie at their angle" {
  tab = open_one_area([placed(:paving, -1850.0, -1800.0, 3700.0, 3600.0)])
  before = saved_plan(tab)
  tab.click("Paving 2")
  for button in ["Turn left", "Turn right"] {
    for _ in 0..3 { tab.click(button) }
  }

  expect saved_plan(tab) == before
}

test "a culvert that's turned out of the water connects nothing" {
  set_time_limit(120s)
  tab = open_site(piped_pond())
  expect outcomes(tab)[0] == "436.0 m² to spare"
  tab.click("Culvert 4")
  for _ in 0..18 { tab.click("Turn right") }
  expect saved_plan(tab).shapes[4].corners == [at(11, 31), at(49, 31)]
  expect outcomes(tab)[0] == "In balance" and tab.count(css(".findings .problem")) == 0
  expect tab.texts(css(".findings li")) == [
    "Pond 3 earns no credit for 400.0 m² that isn't connected to the water of Water level area 0. A culvert or a ditch can join it up.",
    "Culvert 4 connects nothing, since an end of it isn't in water.",
  ]
}

test "an area that's turned leaves behind the corner that it shared" {
  tab = open_site(piped_pond())
  for button in ["Existing site", "Water level area 1", "Turn right"] { tab.click(button) }
  expect [tab.value("Its east (m)"), tab.value("Its south (m)")] == ["104.5", "-4.2"]
  expect saved_plan(tab).areas()[0].corners[1] == at(100, 0)
}

// The furthest that a corner of the outline or a hole is from where one exact turn would put it.
fn error_of(turned: Shape, original: Shape, degrees: Int) -> F64 {
  (cos, sin) = (F64(degrees).to_radians().cos(), F64(degrees).to_radians().sin())
  count = F64(original.corners.size)
  middle_x = F64(original.corners.sum(corner => Int(corner.x))) / count
  middle_y = F64(original.corners.sum(corner => Int(corner.y))) / count
  var worst = 0.0
  for i, corner in original.all_corners() {
    (x, y) = (F64(corner.x) - middle_x, F64(corner.y) - middle_y)
    (east, south) = turned.all_corners()[i].position()
    worst =
      max(worst, (middle_x + x * cos - y * sin - east).hypot(middle_y + x * sin + y * cos - south))
  }

  worst
}

// What can come between two presses, and is no edit.
type Pause = nothing | reselect | sheet | pan | reload | undo | undo_and_redo

fn pause(tab: BrowserTab, way: Pause) {
  match way {
    :nothing => {}
    :reselect => for button in ["Deselect", "Pond 2"] { tab.click(button) }
    :sheet => for button in ["Balance sheet", "Back to the map"] { tab.click(button) }
    :pan => helpers.drag(tab, (150, 20), (160, 25))
    :reload => {
      tab.reload()
      tab.click("Pond 2")
    }
    :undo => tab.click("Undo")
    :undo_and_redo => for button in ["Undo", "Redo"] { tab.click(button) }
  }
}

test "any presses put a shape where one turn by their total would, and none exactly back" {
  set_time_limit(5m)

  // A run takes some seconds, so there are only a few.
  var dice = random.new(each(1..=4))
  var points = [(60.0, 40.0), (110.0, 35.0), (120.0, 70.0), (90.0, 95.0), (55.0, 75.0)]
  for i in 0..points.size {
    points[i] = (points[i].0 + 10.0 * dice.float(), points[i].1 + 10.0 * dice.float())
  }

  tab = open_one_area([sites.polygon(:pond, points).with_hole(80.001, 60.0, 9.999, 7.3)])
  original = saved_plan(tab).shapes[2]
  tab.click("Pond 2")

  var total = 0
  for way in Pause.all {
    degrees = if dice.below(2) == 0 { -5 } else { 5 }
    presses = 1 + dice.below(6)
    for _ in 0..presses {
      tab.click(if degrees < 0 { "Turn left" } else { "Turn right" })
    }

    pause(tab, way)
    total += degrees * if way == :undo { presses - 1 } else { presses }
    expect error_of(saved_plan(tab).shapes[2], original, total) <= 1.0
  }

  for _ in 0..total.abs() / 5 {
    tab.click(if total > 0 { "Turn left" } else { "Turn right" })
  }

  expect saved_plan(tab).shapes[2] == original
}
