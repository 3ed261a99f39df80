import test_tabs { css, open_tab }
import ../helpers { open_polder, open_site }
import ../rules/sites { box }

with test_tabs

// These were worked out by hand. The boundary is at x = 100 + y / 10, so Middenpolder has
// 32 × 40 m of the warehouse, all 480 m² of the workshop, and 18 × 42.5 m of the forecourt.
test "the example's balance is shown for each area" {
  tab = open_tab("/")
  expect tab.texts(css(".verdict")) == ["2 problems to resolve"]
  expect tab.texts(css(".account.short summary"))
    == ["Middenpolder 340.5 m² short Owed 340.5 m² Provided 0.0 m²"]

  tab.click(css(".account.short summary"))
  expect tab.texts(css(".account.short .working div")) == [
    "New roofs 1,760.0 m² × 15.0% 264.0 owed",
    "New paving 765.0 m² × 10.0% 76.5 owed",
    "Isolated water 509.0 m², earns no credit 0.0 provided",
  ]
  expect tab.is_visible(
    "At a rise of 0.30 m, 102.15 m³ of storage is lost and 0.00 m³ gained, which is 102.15 m³ too little."
  )
}

test "the findings say what's wrong, with the problems first" {
  tab = open_tab("/")
  expect tab.texts(css(".findings li")) == [
    "Middenpolder needs 340.5 m² more open water.",
    "Workshop leaves 2.5 m of the 5.0 m mowing strip along Hoofdwetering.",
    "Heron pond earns no credit for 509.0 m² that isn't connected to the water of Middenpolder. A culvert or a ditch can join it up.",
  ]
  expect tab.count(css(".findings .problem")) == 2
}

test "the bars are to scale with each other" {
  tab = open_polder([
    box(:building, 10, 50, 90, 90), box(:pond, 20, 30, 30, 40), box(:culvert, 25, 12, 25, 35),
  ])
  owed = tab.bounding_box(css(".short .owed .track span")).width
  provided = tab.bounding_box(css(".short .provided .track span")).width
  expect (provided / owed - 118.0 / 480.0).abs() < 0.01
}

test "each kind of problem fails the plan by itself" {
  (shape, sentence) = each(
    (box(:paving, 10, 50, 20, 60), "Water level area 0 needs 10.0 m² more open water."),
    (
      box(:building, 20, 20, 30, 30),
      "Building 6 leaves 4.8 m of the 5.0 m mowing strip along Existing ditch 2.",
    ),
    (
      box(:paving, 10, 110, 20, 120),
      "Paving 6 has 100.0 m² outside every water level area, which can't be balanced.",
    ),
    (
      box(:culvert, 90, 12, 110, 12),
      "Culvert 6 joins an area's water to water outside that area, which has to be kept apart.",
    ),
    (box(:pond, 90, 50, 110, 60), "Pond 6 joins two water levels, so a dam is needed."),
  )

  // The building stands on an old yard, so it owes nothing. The pond is to spare, in the east.
  tab = open_polder([box(:existing_paving, 20, 20, 30, 30), box(:pond, 150, 14, 170, 40), shape])
  expect tab.texts(css(".findings .problem")) == [sentence]
  expect tab.texts(css(".verdict.fails")) == ["1 problem to resolve"]
  expect tab.count(css(".verdict.passes")) == 0
}

test "advice doesn't stop a plan from passing" {
  tab = open_polder([
    box(:pond, 20, 14, 30, 30), box(:pond, 90, 50, 100, 60), box(:culvert, 50, 12, 50, 30),
    box(:existing_pond, 90, 70, 110, 80), box(:existing_pond, 90, 85, 101, 90),
  ])
  expect (tab.count(css(".findings li")), tab.count(css(".findings .problem"))) == (5, 0)
  expect tab.texts(css(".verdict.passes")) == ["The plan meets the board's rules"]
  expect tab.count(css(".verdict.fails")) == 0
}

test "a site with no proposals neither passes nor fails" {
  tab = open_polder([])
  expect tab.texts(css(".verdict")) == ["Nothing is proposed yet"]
  expect tab.count(css(".verdict.passes, .verdict.fails")) == 0
}

test "a culvert to water outside every area isn't said to join two areas" {
  tab = open_polder([box(:existing_ditch, 0, 104, 96, 108), box(:culvert, 20, 12, 20, 106)])
  expect tab.texts(css(".findings li"))
    == ["Culvert 5 joins an area's water to water outside that area, which has to be kept apart."]
}

test "banks without room are shown in the balance, and provide nothing" {
  tab = open_polder([box(:pond, 20, 14, 30, 34), box(:existing_paving, 31, 20, 40, 26)])
  tab.click(css(".account summary", showing: "Water level area 0"))
  expect tab.texts(css(".account .working div"))[2..] == [
    "New banks 44.0 m × 3.0 × 0.30 m ÷ 2 19.8 provided",
    "Banks without room 6.0 m, earns no credit 0.0 provided",
  ]
}

test "a fill on grass passes, and is said to change nothing" {
  tab = open_site([box(:fill, 20, 40, 30, 50)])
  expect tab.texts(css(".verdict.passes")) == ["The plan meets the board's rules"]
  tab.click(css(".account summary", showing: "Water level area 0"))
  expect tab.texts(css(".account[open] > p")) == ["The plan changes nothing here."]

  tab.click("Balance sheet")
  expect tab.texts(css(".schedule tbody tr"))
    == ["Filled ditch 3 Water level area 0 100.0 m² changes nothing"]
}
