import ./ground { Effect }
import ./sites { Sketch, box, placed, polder }

fn square_meters(effect: Effect, sketches: [Sketch]) -> Int {
  drawn = polder(sketches)
  surveyed = Survey.of(drawn)
  is_small = find_small(drawn, surveyed)
  plots = takeoff.plots_of(surveyed.patches, find_connected(drawn, surveyed, is_small), is_small)
  plots.sum(plot => if plot.has(effect) { plot.size } else { 0 }) / 1_000_000
}

test "a pond connects by sharing a side with a ditch, and not by lying near it" {
  expect square_meters(:dug, [box(:pond, 20, 14, 30, 24)]) == 100
  expect square_meters(:isolated, [box(:pond, 20, 15, 30, 25)]) == 100
}

test "a pond connects through another pond, but not through its corner" {
  first = box(:pond, 20, 14, 30, 24)
  expect square_meters(:dug, [first, box(:pond, 30, 20, 40, 30)]) == 200
  expect square_meters(:dug, [first, box(:pond, 30, 24, 40, 34)]) == 100
}

test "a pond on the boundary counts only on the side where it reaches a ditch" {
  pond = box(:pond, 97, 14, 110, 24)
  expect square_meters(:dug, [pond]) == 100
  expect square_meters(:isolated, [pond]) == 30
}

test "a way round through the next area doesn't connect" {
  ponds = [box(:pond, 90, 14, 105, 20), box(:pond, 101, 20, 105, 40), box(:pond, 90, 30, 101, 40)]
  expect square_meters(:isolated, ponds) == 100
}

test "a culvert connects if both ends are in water of the same area" {
  pond = box(:pond, 80, 30, 90, 40)
  expect square_meters(:dug, [pond, box(:culvert, 85, 12, 85, 30)]) == 100
  expect square_meters(:dug, [pond, box(:culvert, 85, 12, 85, 29)]) == 0
  expect square_meters(:dug, [pond, box(:culvert, 105, 12, 85, 35)]) == 0
}

test "a dam cuts off the shorter end of a ditch, and the ponds on that end" {
  dammed = [box(:pond, 5, 14, 15, 24), box(:paving, 20, 0, 25, 30)]
  expect square_meters(:cut_off, dammed) == 80
  expect square_meters(:isolated, dammed) == 100

  piped = [dammed[0], dammed[1], box(:culvert, 19, 12, 26, 12)]
  expect square_meters(:cut_off, piped) == 0
  expect square_meters(:dug, piped) == 100
}

test "a pond has nothing to connect to once its ditch is filled" {
  expect square_meters(:dug, [box(:pond, 20, 14, 30, 24), box(:fill, 0, 5, 99, 14)]) == 0
}

test "filling the mouth of an existing culvert cuts off the water behind it" {
  behind = [box(:existing_pond, 20, 30, 25, 40), box(:existing_culvert, 22, 13, 22, 31)]
  expect square_meters(:cut_off, behind) == 0
  expect square_meters(:cut_off, [behind[0], behind[1], box(:fill, 20, 12, 25, 15)]) == 50
}

test "water outside every area is connected to nothing" {
  expect square_meters(:dug, [box(:existing_pond, 0, 120, 9, 130), box(:pond, 9, 120, 19, 130)])
    == 0
}

test "water is an area's own from 25.0 m², as that's rounded, whichever way the site faces" {
  (width, dug) = each((4.989, 0), (4.99, 100), (5.0, 100))
  sketches = [placed(:existing_pond, 40.0, 50.0, width, 5.0), box(:pond, 30, 48, 40, 58)]
  expect square_meters(:dug, sketches) == dug

  for degrees in 1..90 {
    square = polder([box(:existing_pond, 40, 50, 45, 55)])
    turned = sites.turned(square, F64(degrees))
    expect not find_small(turned, Survey.of(turned)).has(true)
  }
}

test "a body is measured with what's joined to it today, and not with what the plan joins to it" {
  halves = [box(:existing_pond, 40, 50, 44, 54), box(:existing_pond, 50, 50, 54, 54)]
  pond = box(:pond, 30, 48, 40, 58)
  expect square_meters(:dug, halves + [pond, box(:existing_culvert, 42, 52, 52, 52)]) == 100
  expect square_meters(:dug, halves + [pond, box(:culvert, 42, 52, 52, 52)]) == 0
  expect square_meters(:dug, halves + [pond, box(:pond, 44, 50, 50, 54)]) == 0
}

test "a body is measured inside its area, and as it is before any of it is filled" {
  across = box(:existing_pond, 96, 50, 130, 55)
  expect square_meters(:dug, [across, box(:pond, 86, 48, 96, 58)]) == 0

  shrunk = [box(:existing_pond, 40, 50, 50, 55), box(:fill, 41, 45, 55, 60)]
  expect square_meters(:dug, shrunk + [box(:pond, 30, 48, 40, 58)]) == 100
}

test "small water passes a connection on, and is never cut off" {
  puddle = box(:existing_pond, 20, 24, 30, 26)
  expect square_meters(:dug, [puddle, box(:pond, 20, 14, 30, 24), box(:pond, 20, 26, 30, 36)])
    == 200
  expect square_meters(:cut_off, [puddle, box(:fill, 22, 20, 24, 30)]) == 0
}
