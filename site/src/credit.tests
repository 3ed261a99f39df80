// The credit that new water and its banks earn, read back from the balance sheet. The first area is
// the west one.
import test_tabs { css }
import ./helpers { open_plan, sheet_for, sheet_of }
import ./rules/edits
import ./rules/geometry
import ./rules/sites { box, piped_pond, placed }

with test_tabs

test "a pond earns nothing through 24.5 m² of water, and all its credit through 25 m²" {
  pond = placed(:pond, 20.0, 40.0, 20.0, 20.0)
  small = sheet_for([placed(:existing_pond, 40.0, 50.0, 4.9, 5.0), pond])
  expect small.lines
    == ["Banks lost 5.0 m × 1.5 × 0.30 m ÷ 2 1.2", "Isolated water 400.0 m², earns no credit 0.0"]
  expect small.outcomes[0] == "1.2 m² short"

  large = sheet_for([placed(:existing_pond, 40.0, 50.0, 5.0, 5.0), pond])
  expect large.lines[1..]
    == ["New water 400.0 m², connected 400.0", "New banks 75.0 m × 3.0 × 0.30 m ÷ 2 33.7"]
  expect large.outcomes[0] == "432.5 m² to spare"
}

test "a pond earns nothing through a centimeter of the next area's ditch" {
  sheet = sheet_for([placed(:pond, 100.0, 10.0, 20.0, 20.0)], ditch_length: 100.01)
  expect sheet.lines
    == ["Banks lost 4.0 m × 1.5 × 0.30 m ÷ 2 0.9", "Isolated water 400.0 m², earns no credit 0.0"]
  expect sheet.problems() == [
    "Water level area 1 needs 0.9 m² more open water.",
    "Pond 3 joins two water levels, so a dam is needed.",
  ]
}

test "a bank earns nothing where paving leaves it too little room" {
  cramped = sheet_for(piped_pond() + [placed(:paving, 42.3, 45.0, 10.0, 10.0)])
  expect cramped.lines[2..] == [
    "New banks 70.0 m × 3.0 × 0.30 m ÷ 2 31.5",
    "Banks without room 10.0 m, earns no credit 0.0",
  ]
  expect cramped.outcomes[0] == "421.5 m² to spare"

  roomy = sheet_for(piped_pond() + [placed(:paving, 42.4, 45.0, 10.0, 10.0)])
  expect roomy.lines[2..] == ["New banks 80.0 m × 3.0 × 0.30 m ÷ 2 36.0"]
  expect roomy.outcomes[0] == "426.0 m² to spare"
}

test "fifty thin channels only earn the banks round their outside" {
  sheet = sheet_for(List.filled_by(50, i => placed(:pond, 10.0 + 0.2 * F64(i), 14.0, 0.1, 10.0)))
  expect sheet.lines[1..] == [
    "New water 50.0 m², connected 50.0",
    "New banks 25.0 m × 3.0 × 0.30 m ÷ 2 11.2",
    "Banks without room 980.0 m, earns no credit 0.0",
  ]
  expect sheet.outcomes[0] == "60.0 m² to spare"
}

// Turn itself is exact, but an edit between two presses makes each round the corners.
test "a ditch that rounding has left 1 mm out of level doesn't make a short plan pass" {
  drawn = sites.site([
    box(:area, 0, 0, 200, 140),
    box(:existing_ditch, 30, 0, 34, 140),
    box(:ditch, 20, 40, 110, 45),
    box(:building, 60, 70, 140, 113),
  ])
  ditch = edits.turned(edits.turned(drawn.shapes[2], -5.0), 5.0)
  expect geometry.sides(ditch.corners).any(side => (side.to.y - side.from.y).abs() == 1)

  tab = open_plan(edits.with_shape(drawn, ditch))
  expect sheet_of(tab).lines.filter(line => line.contains("÷"))
    == ["Banks lost 10.0 m × 1.5 × 0.30 m ÷ 2 2.3", "New banks 182.0 m × 3.0 × 0.30 m ÷ 2 81.9"]
  expect tab.texts(css(".verdict")) == ["1 problem to resolve"]
}
