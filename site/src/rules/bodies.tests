import ./connection { square_meters }
import ./sites { box, placed, polder }

test "water is an area's own from 25.0 m², as that's rounded, whichever way the site faces" {
  (width, dug) = each((4.989, 0), (4.99, 100), (5.0, 100))
  sketches = [placed(:existing_pond, 40.0, 50.0, width, 5.0), box(:pond, 30, 48, 40, 58)]
  expect square_meters(:dug, sketches) == dug

  for degrees in 1..90 {
    square = polder([box(:existing_pond, 40, 50, 45, 55)])
    turned = sites.turned(square, F64(degrees))
    expect not find_small(turned, Survey.of(turned)).has(true)
  }
}

test "a body is measured with what's joined to it today, and not with what the plan joins to it" {
  halves = [box(:existing_pond, 40, 50, 44, 54), box(:existing_pond, 50, 50, 54, 54)]
  pond = box(:pond, 30, 48, 40, 58)
  expect square_meters(:dug, halves + [pond, box(:existing_culvert, 42, 52, 52, 52)]) == 100
  expect square_meters(:dug, halves + [pond, box(:culvert, 42, 52, 52, 52)]) == 0
  expect square_meters(:dug, halves + [pond, box(:pond, 44, 50, 50, 54)]) == 0
}

test "a body is measured inside its area, and as it is before any of it is filled" {
  across = box(:existing_pond, 96, 50, 130, 55)
  expect square_meters(:dug, [across, box(:pond, 86, 48, 96, 58)]) == 0

  shrunk = [box(:existing_pond, 40, 50, 50, 55), box(:fill, 41, 45, 55, 60)]
  expect square_meters(:dug, shrunk + [box(:pond, 30, 48, 40, 58)]) == 100
}
