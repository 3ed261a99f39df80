// The sample survey and drawing, which are as large as a real permit's.
import test_tabs { BrowserTab, css, open_tab }
import ./helpers { choose_import, open_plan, outcomes, saved_plan }
import ./rules/sites { box }

with test_tabs

const survey: Str = embed "../../samples/survey.geojson"
const drawing: Str = embed "../../samples/drawing.geojson"

fn expect_apart(tab: BrowserTab, labels: Str) {
  boxes = tab.bounding_boxes(css(labels))
  for i, a in boxes {
    for b in boxes[..i] {
      expect a.x + a.width <= b.x
        or b.x + b.width <= a.x
        or a.y + a.height <= b.y
        or b.y + b.height <= a.y
    }
  }
}

test "the samples are taken whole, and their sheet names each area on both of its maps" {
  set_time_limit(3m)
  tab = open_plan(sites.polder([]))
  choose_import(tab, survey)
  expect tab.count(css(".left-out li, .blank-levels li")) == 0
  tab.click("Import 300 shapes")
  expect saved_plan(tab).shapes.sum(shape => shape.all_corners().size) == 5000

  choose_import(tab, drawing)
  tab.click("Import 9 shapes")
  expect outcomes(tab) == ["482.9 m² to spare", "105.3 m² short", "In balance", "In balance"]
  expect_apart(tab, ".area-label, .name")

  tab.click("Balance sheet")
  for map in ["[aria-label='Site plan']", "[aria-label='The proposal, close up']"] {
    expect tab.texts(css("{map} .area-label text:first-child"))
      == ["Zuidpolder", "Lage Weide", "Bovenkamp", "Oosterveen"]
    expect_apart(tab, "{map} :is(.area-label, .name)")
  }

  expect tab.texts(css(".sheet-scale")) == ["200 m", "50 m"]

  // README.md tells a newcomer to try this.
  for button in ["Back to the map", "Hall pond", "Grow to meet the shortfall"] { tab.click(button) }
  expect tab.is_visible("The plan meets the board's rules")
}

test "a small site's sheet has no close-up" {
  tab = open_tab("/")
  tab.click("Balance sheet")
  expect tab.count(css(".sheet figure")) == 1
}

test "of names that would collide, the one that's shown is of an area that's short" {
  areas = List.filled_by(3, i => box(:area, 0, 10 * i, 1000, 10 * i + 10))
  tab = open_plan(sites.site(areas + [box(:paving, 0, 10, 1000, 20)]))
  expect tab.texts(css(".area-label text:first-child")) == ["Water level area 1"]
}
