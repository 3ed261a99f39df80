// Editing a corner that lies on another, or comes to.
import test_tabs { BrowserTab }
import ../helpers { click_at, drag, enter, open_plan, open_site, outcomes, saved_plan }
import ../rules/geometry { Point }
import ../rules/sites { box }

with test_tabs

// The east area starts this far east, and is selected at its northwest corner.
fn open_areas(east: Int) -> BrowserTab {
  tab = open_plan(sites.site([
    box(:area, 0, 0, 100, 100),
    box(:area, east, 0, 200, 100),
    box(:existing_ditch, 0, 10, 95, 14),
    box(:building, 20, 40, 40, 70),
    box(:pond, 70, 40, 80, 50),
    box(:culvert, 75, 45, 75, 12),
  ]))
  tab.click("Existing site")
  tab.click("Water level area 1")
  tab
}

fn in_meters(corner: Point) -> (Int, Int) { (corner.x / 1000, corner.y / 1000) }

// The west area's northeast corner, and the east one's northwest.
fn northern_corners(tab: BrowserTab) -> List<(Int, Int)> {
  areas = saved_plan(tab).areas()
  [in_meters(areas[0].corners[1]), in_meters(areas[1].corners[0])]
}

test "a typed corner leaves alone the corner that it stops on, in either order" {
  east = ("Its east (m)", "100")
  south = ("Its south (m)", "50")
  tab = open_areas(120)
  for (field, typed) in each([east, south], [south, east]) { enter(tab, field, typed) }
  expect northern_corners(tab) == [(100, 0), (100, 50)]
  expect outcomes(tab)[0] == "28.0 m² to spare"
    and tab.is_visible("The plan meets the board's rules")
}

test "a typed corner takes along the one that it shared" {
  tab = open_areas(100)
  enter(tab, "Its east (m)", "110")
  enter(tab, "Its south (m)", "5")
  expect northern_corners(tab) == [(110, 5), (110, 5)]
}

test "nothing that's done between the two numbers picks up the corner that it has stopped on" {
  set_time_limit(120s)
  tab = open_areas(120)
  enter(tab, "Its east (m)", "100")
  for button in ["Balance sheet", "Back to the map", "Undo", "Redo"] { tab.click(button) }
  enter(tab, "Name", "East")
  click_at(tab, 170, 70)
  drag(tab, (160, 100), (160, 90))
  expect saved_plan(tab).areas()[1].corners.size == 5

  enter(tab, "Its south (m)", "50")
  expect northern_corners(tab) == [(100, 0), (100, 50)]
}

test "choosing the corner again takes along what's at its point by then" {
  tab = open_areas(120)
  enter(tab, "Its east (m)", "100")
  if each(true, false) {
    for corner in ["2", "1"] { tab.type("Corner", corner) }
  } else {
    for button in ["Deselect", "Water level area 1"] { tab.click(button) }
  }

  enter(tab, "Its south (m)", "5")
  expect northern_corners(tab) == [(100, 5), (100, 5)]
}

test "an area that's been moved away doesn't take along the corner that it left" {
  tab = open_areas(100)
  enter(tab, "East (m)", "120")
  enter(tab, "Its east (m)", "100")
  enter(tab, "Its south (m)", "50")
  expect northern_corners(tab) == [(100, 0), (100, 50)]
}

test "a shared corner is still shared after a drag of it or of the next, and after Undo" {
  tab = open_areas(100)
  drag(tab, (100, 0), (105, 0))
  drag(tab, (100, 100), (105, 100))
  enter(tab, "Its east (m)", "120")
  tab.click("Undo")
  enter(tab, "Its south (m)", "5")
  expect northern_corners(tab) == [(105, 5), (105, 5)]
}

test "the corner that takes a removed one's number takes along what's at its own point" {
  tab = open_areas(100)
  tab.type("Corner", "3")
  tab.click("Remove this corner")
  enter(tab, "Its east (m)", "110")
  expect saved_plan(tab).areas()[0].corners.map(in_meters)
    == [(0, 0), (100, 0), (110, 100), (0, 100)]
}

// A building whose corners 2 and 5 are both at (30, 50). It's selected, and corner 2 is chosen.
fn open_pinched() -> BrowserTab {
  corners = [(20.0, 40.0), (30.0, 50.0), (40.0, 40.0), (40.0, 60.0), (30.0, 50.0), (20.0, 60.0)]
  tab = open_site([sites.polygon(:building, corners)])
  expect outcomes(tab)[0] == "30.0 m² short"
  tab.click("Building 3")
  tab.type("Corner", "2")
  tab
}

fn building_corners(tab: BrowserTab) -> List<(Int, Int)> {
  saved_plan(tab).shapes[3].corners.map(in_meters)
}

test "of a shape's two corners at one point, typing moves one, and a drag moves both" {
  tab = open_pinched()
  enter(tab, "Its south (m)", "45")
  expect building_corners(tab) == [(20, 40), (30, 45), (40, 40), (40, 60), (30, 50), (20, 60)]
  expect outcomes(tab)[0] == "37.5 m² short"

  tab.click("Undo")
  drag(tab, (30, 50), (30, 45))
  expect building_corners(tab) == [(20, 40), (30, 45), (40, 40), (40, 60), (30, 45), (20, 60)]
  expect outcomes(tab)[0] == "30.0 m² short"
}

test "Remove takes one of them, and a double click takes both" {
  tab = open_pinched()
  tab.click("Remove this corner")
  expect building_corners(tab) == [(20, 40), (40, 40), (40, 60), (30, 50), (20, 60)]
  expect outcomes(tab)[0] == "45.0 m² short"

  tab.click("Undo")
  for _ in 0..2 { click_at(tab, 30, 50) }
  expect building_corners(tab) == [(20, 40), (40, 40), (40, 60), (20, 60)]
  expect outcomes(tab)[0] == "60.0 m² short"
}
