// Mowing strips, read back from the balance sheet. The first area is the west one.
import test_tabs
import ./helpers { sheet_for }
import ./rules/sites { piped_pond, placed }

with test_tabs

test "a building counts as a roof and in a strip, whether the paving is over it or under it" {
  (hall, yard) =
    (placed(:building, 50.0, 16.0, 20.0, 10.0), placed(:paving, 45.0, 15.0, 40.0, 20.0))
  (lower, upper, name) = each((hall, yard, "Building 5"), (yard, hall, "Building 6"))
  sheet = sheet_for(piped_pond() + [lower, upper])
  expect sheet.lines[..2] == ["New roofs 200.0 m² × 15.0% 30.0", "New paving 600.0 m² × 10.0% 60.0"]
  expect sheet.outcomes[0] == "346.0 m² to spare"
  expect sheet.problems()
    == ["{name} leaves 0.8 m of the 5.0 m mowing strip along Existing ditch 2."]
}

test "a ditch outside every area has the bank of the building's area" {
  beside = [placed(:existing_ditch, -4.0, 0.0, 4.0, 100.0)] + piped_pond()
  expect sheet_for(beside + [placed(:building, 5.0, 70.0, 10.0, 10.0)]).problems()
    == ["Building 6 leaves 3.8 m of the 5.0 m mowing strip along Existing ditch 3."]

  clear = sheet_for(beside + [placed(:building, 6.2, 70.0, 10.0, 10.0)])
  expect clear.outcomes[0] == "421.0 m² to spare" and clear.problems() == []
}

test "a pond along a ditch has a strip of its own" {
  (south, left) = each((21.0, some("0.0")), (28.3, some("4.9")), (28.4, none))
  sheet =
    sheet_for([placed(:pond, 10.0, 14.0, 60.0, 7.0), placed(:building, 20.0, south, 20.0, 10.0)])
  if left is some(width) {
    expect sheet.problems()
      == ["Building 4 leaves {width} m of the 5.0 m mowing strip along Pond 3."]
  } else {
    expect sheet.outcomes[0] == "409.8 m² to spare" and sheet.problems() == []
  }
}
