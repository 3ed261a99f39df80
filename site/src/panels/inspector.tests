import test_tabs { BrowserTab, css, open_tab }
import ../helpers { click_at, enter, open_plan, open_polder, outcomes, saved_plan }
import ../rules/plan { Plan }
import ../rules/rd { Origin }
import ../rules/sites { box }

with test_tabs

fn split_of(tab: BrowserTab) -> List<Text> { tab.texts(css(".split-parts div")) }

test "a straddling shape shows its parts, and what each counts as" {
  tab = open_tab("/")
  tab.click("Forecourt")
  expect split_of(tab) == [
    "Bovenland 195.0 m² new paving, 192.0 m² on hard ground 387.0 m²",
    "Middenpolder 765.0 m² new paving 765.0 m²",
    "Whole shape 1,152.0 m²",
  ]
}

test "a finding leads to its shape, which the arrow keys move out of the strip" {
  tab = open_tab("/")
  tab.click(css(".findings .problem button"))
  expect tab.value("Name") == "Workshop"
  for _ in 0..4 { tab.press("down") }
  expect tab.texts(css(".gap")) == ["4.5 m clear"]
  tab.press("down")
  expect tab.count(css(".gap")) == 0 and tab.is_visible("1 problem to resolve")
}

test "a shape is placed by the keyboard alone" {
  tab = open_polder([])
  tab.press("b")
  tab.press("enter")
  for (field, typed) in [
    ("East (m)", "90"), ("South (m)", "95"), ("Width (m)", "40"), ("Depth (m)", "12.5"),
  ] {
    enter(tab, field, typed)
  }

  expect split_of(tab) == [
    "Water level area 0 50.0 m² new roof 50.0 m²",
    "Water level area 1 150.0 m² new roof 150.0 m²",
    "Outside every area 300.0 m²",
    "Whole shape 500.0 m²",
  ]
  expect tab.is_visible(
    "Building 1 has 300.0 m² outside every water level area, which can't be balanced."
  )
}

test "a blank name and a size of nothing are turned down" {
  tab = open_polder([box(:building, 20, 50, 60, 60)])
  tab.click("Building 4")
  enter(tab, "Name", "  ")
  for typed in ["0", "-3", "wide", ""] { enter(tab, "Width (m)", typed) }
  expect tab.value("Name") == "Building 4" and tab.is_disabled("Undo")
}

test "an entry that's left for another shape goes to the shape that it was typed for" {
  tab = open_polder([box(:building, 20, 50, 60, 60), box(:pond, 120, 50, 160, 60)])
  tab.click("Building 4")
  tab.type("Name", "Barn")
  click_at(tab, 130, 55)
  expect saved_plan(tab).proposals().map(shape => shape.name) == ["Barn", "Pond 5"]

  tab.type("Width (m)", "10")
  tab.click("Duplicate")
  expect split_of(tab).last() == "Whole shape 100.0 m²"
}

test "the shape on top is the one that counts" {
  tab = open_polder([box(:paving, 20, 50, 60, 60), box(:pond, 20, 50, 60, 60)])
  tab.click("Paving 4")
  expect split_of(tab)[0] == "Water level area 0 changes nothing 400.0 m²"
  expect outcomes(tab)[0] == "In balance"
  tab.click("Bring to front")
  expect outcomes(tab)[0] == "40.0 m² short"
  tab.click("Send to back")
  expect outcomes(tab)[0] == "In balance"
}

test "a building that's sent to the back still counts" {
  tab = open_polder([box(:paving, 20, 50, 60, 60), box(:building, 20, 50, 60, 60)])
  tab.click("Building 5")
  tab.click("Send to back")
  expect split_of(tab)[0] == "Water level area 0 400.0 m² new roof 400.0 m²"
  expect outcomes(tab)[0] == "60.0 m² short"
}

test "a typed change and a button pressed straight after it both take effect" {
  tab = open_polder([box(:building, 20, 50, 60, 60)])
  tab.click("Building 4")
  tab.type("Width (m)", "20")
  tab.click("Turn right")
  expect outcomes(tab)[0] == "30.0 m² short" and tab.value("Depth (m)") == "11.7"
  tab.click("Delete")
  expect tab.is_visible("Nothing yet. Pick a tool above, and draw on the map.")
}

test "a connected pond grows to meet the shortfall, if it has room" {
  tab = open_polder([
    box(:pond, 1, 40, 11, 50), box(:culvert, 9, 12, 9, 45), box(:building, 50, 50, 90, 90),
  ])
  tab.click("Pond 4")
  tab.click("Grow to meet the shortfall")
  expect tab.is_visible("There's no room for a large enough pond here. Move it, or add another.")

  enter(tab, "East (m)", "5")
  tab.click("Grow to meet the shortfall")
  expect outcomes(tab)[0] == "In balance" and not tab.is_visible("Grow to meet the shortfall")
}

test "a culvert's ends are placed by the keyboard alone" {
  tab = open_polder([box(:pond, 60, 70, 70, 80)])
  tab.press("c")
  tab.press("enter")
  for (corner, south) in [("1", "12"), ("2", "75")] {
    tab.type("Corner", corner)
    enter(tab, "Its east (m)", "65")
    enter(tab, "Its south (m)", south)
  }

  expect outcomes(tab)[0] == "118.0 m² to spare"
}

test "outlines with fewer or more corners than a rectangle can be typed" {
  set_time_limit(120s)

  // The first corner passes over the last as it's typed, and mustn't take that one along.
  wanted = [(20.0, 60.0), (20.0, 30.0), (70.5, 20.0), (90.0, 55.5), (70.0, 90.0), (40.0, 95.0)]
  count = each(3..=6)
  tab = open_polder([box(:paving, 20, 50, 60, 60)])
  tab.click("Paving 4")
  for _ in 4..count { tab.press_in("Add a corner after this one", "enter") }
  for i, (east, south) in wanted[..count] {
    tab.type("Corner", "{i + 1}")
    enter(tab, "Its east (m)", east.to_fixed(1))
    enter(tab, "Its south (m)", south.to_fixed(1))
  }

  if count == 3 {
    tab.type("Corner", "4")
    tab.press_in("Remove this corner", "enter")
  }

  expect saved_plan(tab).shapes[4].corners == sites.polygon(:paving, wanted[..count]).corners
}

test "a typed corner that would flatten its shape is refused, with the reason" {
  tab = open_polder([sites.polygon(:paving, [(20.0, 50.0), (60.0, 60.0), (20.0, 60.0)])])
  tab.click("Paving 4")
  enter(tab, "Its south (m)", "60")
  expect tab.is_visible("That would leave the shape with no size.") and tab.is_disabled("Undo")
  expect tab.value("Its south (m)") == "50.0" and tab.is_disabled("Remove this corner")
}

test "the arrows choose a corner, and don't move the shape" {
  tab = open_polder([box(:paving, 20, 50, 60, 60)])
  click_at(tab, 30, 55)
  tab.press_in("Corner", "down")
  expect tab.is_disabled("Undo") and tab.value("Its east (m)") == "60.0"
}

test "a duplicate has its own copy of the holes" {
  tab = open_polder([box(:building, 20, 50, 50, 80).with_hole(30.0, 60.0, 10.0, 10.0)])
  tab.click("Building 4")
  tab.click("Duplicate")
  expect tab.value("Name") == "Building 1" and split_of(tab).last() == "Whole shape 800.0 m²"
  expect saved_plan(tab).shapes[5].holes[0] == box(:building, 35, 65, 45, 75).corners
}

test "a plan that's tied to RD gives the chosen corner there" {
  drawn = sites.polder([sites.placed(:building, -20.125, 50.0, 30.0, 10.5)])
  tab = open_plan(Plan { ..drawn, origin: Origin { x: 120_100, y: 450_050 } })
  tab.click("Building 4")
  expect tab.texts(css(".in-rd")) == ["This corner is at RD 120079.875, 450000."]
  tab.type("Corner", "3")
  expect tab.texts(css(".in-rd")) == ["This corner is at RD 120109.875, 449989.5."]
}
