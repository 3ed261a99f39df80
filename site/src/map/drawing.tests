import test_tabs { BrowserTab, css }
import ../helpers { open_plan, open_polder }
import ../rules/edits
import ../rules/plan { Levels, Shape }
import ../rules/sites { box }

with test_tabs

fn path_of(tab: BrowserTab, paint: Str) -> Text {
  tab.attribute(css("path[data-paint={paint}]"), "d") else ""
}

fn rectangle(left: Int, top: Int, right: Int, bottom: Int) -> Text {
  (x1, y1, x2, y2) = (1000 * left, 1000 * top, 1000 * right, 1000 * bottom)
  "M{x1} {y1}L{x2} {y1}L{x2} {y2}L{x1} {y2}Z"
}

test "each piece of ground is painted as what it counts for" {
  tab = open_polder([
    box(:existing_paving, 10, 50, 40, 60),
    box(:building, 5, 50, 20, 60),
    box(:paving, 30, 50, 50, 60),
    box(:existing_roof, 60, 50, 70, 60),
    box(:fill, 90, 5, 98, 20),
    box(:pond, 120, 14, 130, 30),
  ])
  expect path_of(tab, "new_roof") == rectangle(5, 50, 10, 60)
  expect path_of(tab, "rebuilt") == rectangle(10, 50, 20, 60)
  expect path_of(tab, "paving") == rectangle(20, 50, 30, 60)
  expect path_of(tab, "repaved") == rectangle(30, 50, 40, 60)
  expect path_of(tab, "new_paving") == rectangle(40, 50, 50, 60)
  expect path_of(tab, "roof") == rectangle(60, 50, 70, 60)
  expect path_of(tab, "filled") == rectangle(90, 10, 96, 14)
  expect path_of(tab, "dug") == rectangle(120, 14, 130, 30)

  tab.click("Existing site")
  expect path_of(tab, "paving") == rectangle(10, 50, 40, 60)
  expect tab.count(css("path[data-paint=dug]")) == 0
}

// Old banks are 1.2 m wide and new ones 2.4 m, and a stroke reaches half its width each way.
test "banks and strips are drawn at their true widths, and a pond elsewhere has no strip" {
  tab = open_polder([box(:pond, 20, 40, 30, 50), box(:building, 50, 18, 60, 30)])
  expect tab.attribute(css(".bank path:first-child"), "stroke-width") == "2400"
  expect tab.attribute(css(".bank path:last-child"), "stroke-width") == "4800"
  expect tab.attribute(css(".strip path"), "stroke-width") == "12400"
  expect tab.attribute(css("#obstacles path"), "d") == rectangle(50, 18, 60, 30)
}

test "a proposed building is painted over whatever is drawn on it" {
  tab = open_polder([box(:building, 20, 50, 30, 60), box(:paving, 20, 50, 50, 60)])
  expect path_of(tab, "new_roof") == rectangle(20, 50, 30, 60)
  expect path_of(tab, "new_paving") == rectangle(30, 50, 50, 60)
}

test "a ticked shape has a pattern wherever it's on top, even on hard ground, and the key has both" {
  tab = open_polder([
    box(:building, 10, 50, 30, 60).ticked(),
    box(:paving, 10, 50, 60, 60).ticked(),
    box(:building, 20, 50, 30, 60),
    box(:paving, 50, 50, 70, 60),
    box(:existing_paving, 110, 50, 130, 60),
    box(:building, 110, 50, 120, 60).ticked(),
    box(:paving, 120, 50, 130, 60).ticked(),
  ])
  expect path_of(tab, "green_roof") == rectangle(10, 50, 20, 60) + rectangle(110, 50, 120, 60)
  expect path_of(tab, "permeable") == rectangle(30, 50, 50, 60) + rectangle(120, 50, 130, 60)
  expect path_of(tab, "rebuilt") == rectangle(110, 50, 120, 60)
  expect path_of(tab, "repaved") == rectangle(120, 50, 130, 60)
  expect tab.texts(css(".key li"))[..4]
    == ["New roof", "Green roof", "New paving", "Permeable paving"]
}

test "small water is painted as existing water, and a pond on it as not connected" {
  tab = open_polder([box(:existing_pond, 40, 50, 44, 54), box(:pond, 44, 50, 54, 54)])
  expect path_of(tab, "water").contains(rectangle(40, 50, 44, 54))
  expect path_of(tab, "stranded") == rectangle(44, 50, 54, 54)
}

test "the strip of a ditch outside the areas is drawn in each with that area's bank" {
  drawn = sites.site([
    box(:area, 0, 0, 100, 100), box(:area, 60, 0, 200, 100), box(:existing_ditch, 0, 100, 200, 104),
  ])
  steep = Shape { ..drawn.shapes[1], levels: Levels { bank_height: 2 } }
  tab = open_plan(edits.with_shape(drawn, steep))
  expect tab.attribute(css(".strip [clip-path='url(#area-0)']"), "stroke-width") == "12400"
  expect tab.attribute(css(".strip [clip-path='url(#area-1)']"), "stroke-width") == "16000"
  expect tab.attribute(css("#area-0 path"), "d") == rectangle(0, 0, 60, 100)
}

test "a pond in a ditch's strip is drawn with its own, and with the building that blocks it" {
  tab = open_polder([box(:pond, 20, 14, 30, 40), box(:building, 20, 45, 30, 55)])
  expect tab.attribute(css(".strip path[stroke-width='14800']"), "d") == rectangle(20, 14, 30, 40)
  expect tab.attribute(css("#obstacles path"), "d") == rectangle(20, 45, 30, 55)
  expect tab.texts(css(".gap")) == ["2.6 m clear"]
}

test "a hole is outlined, and is neither filled nor named" {
  tab = open_plan(sites.site([
    box(:area, 0, 0, 100, 100).with_hole(0.0, 60.0, 120.0, 60.0),
    box(:building, 10, 10, 50, 50).with_hole(20.0, 20.0, 20.0, 20.0),
  ]))
  expect tab.attribute(css(".outline[data-kind=building]"), "d")
    == rectangle(10, 10, 50, 50) + rectangle(20, 20, 40, 40)
  expect path_of(tab, "new_roof")
    == rectangle(10, 10, 50, 20)
      + rectangle(10, 20, 20, 40)
      + rectangle(40, 20, 50, 40)
      + rectangle(10, 40, 50, 50)
  expect tab.count(css(".drawing .name")) == 0

  ground = tab.attribute(css(".drawing .area"), "d") else ""
  expect ground.ends_with(rectangle(0, 50, 100, 60))
  expect tab.attribute(css("#areas path"), "d") == ground
}
