// Typing the corners of areas that lie near each other.
import test_tabs { BrowserTab }
import ../helpers { enter, open_plan, outcomes, saved_plan }
import ../rules/geometry { Point }
import ../rules/sites { box }

with test_tabs

// The east area starts this far east, and is selected at its northwest corner.
fn open_areas(east: Int) -> BrowserTab {
  tab = open_plan(sites.site([
    box(:area, 0, 0, 100, 100),
    box(:area, east, 0, 200, 100),
    box(:existing_ditch, 0, 10, 95, 14),
    box(:building, 20, 40, 40, 70),
    box(:pond, 70, 40, 80, 50),
    box(:culvert, 75, 45, 75, 12),
  ]))
  tab.click("Existing site")
  tab.click("Water level area 1")
  tab
}

fn in_meters(corner: Point) -> (Int, Int) { (corner.x / 1000, corner.y / 1000) }

// The west area's northeast corner, and the east one's northwest.
fn northern_corners(tab: BrowserTab) -> List<(Int, Int)> {
  areas = saved_plan(tab).areas()
  [in_meters(areas[0].corners[1]), in_meters(areas[1].corners[0])]
}

test "a typed corner leaves alone the corner that it stops on, in either order" {
  east = ("Its east (m)", "100")
  south = ("Its south (m)", "50")
  tab = open_areas(120)
  for (field, typed) in each([east, south], [south, east]) { enter(tab, field, typed) }
  expect northern_corners(tab) == [(100, 0), (100, 50)]
  expect outcomes(tab)[0] == "28.0 m² to spare"
    and tab.is_visible("The plan meets the board's rules")
}

test "a typed corner takes along the one that it shared" {
  tab = open_areas(100)
  enter(tab, "Its east (m)", "110")
  enter(tab, "Its south (m)", "5")
  expect northern_corners(tab) == [(110, 5), (110, 5)]
}
