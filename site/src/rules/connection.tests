import ./bodies
import ./ground { Effect }
import ./sites { Sketch, box, placed, polder }
import ./takeoff

// The ground in `polder` that has this effect, once the sketches are drawn.
pub fn square_meters(effect: Effect, sketches: [Sketch]) -> Int {
  drawn = polder(sketches)
  surveyed = Survey.of(drawn)
  is_small = bodies.find_small(drawn, surveyed)
  plots = takeoff.plots_of(surveyed.patches, find_connected(drawn, surveyed, is_small), is_small)
  plots.sum(plot => if plot.has(effect) { plot.size } else { 0 }) / 1_000_000
}

test "a pond connects by sharing a side with a ditch, and not by lying near it" {
  expect square_meters(:dug, [box(:pond, 20, 14, 30, 24)]) == 100
  expect square_meters(:isolated, [box(:pond, 20, 15, 30, 25)]) == 100
}

test "a pond connects through another pond, but not through its corner" {
  first = box(:pond, 20, 14, 30, 24)
  expect square_meters(:dug, [first, box(:pond, 30, 20, 40, 30)]) == 200
  expect square_meters(:dug, [first, box(:pond, 30, 24, 40, 34)]) == 100
}

test "a pond on the boundary counts only on the side where it reaches a ditch" {
  pond = box(:pond, 97, 14, 110, 24)
  expect square_meters(:dug, [pond]) == 100
  expect square_meters(:isolated, [pond]) == 30
}

test "a way round through the next area doesn't connect" {
  ponds = [box(:pond, 90, 14, 105, 20), box(:pond, 101, 20, 105, 40), box(:pond, 90, 30, 101, 40)]
  expect square_meters(:isolated, ponds) == 100
}

test "a culvert connects if both ends are in water of the same area" {
  pond = box(:pond, 80, 30, 90, 40)
  expect square_meters(:dug, [pond, box(:culvert, 85, 12, 85, 30)]) == 100
  expect square_meters(:dug, [pond, box(:culvert, 85, 12, 85, 29)]) == 0
  expect square_meters(:dug, [pond, box(:culvert, 105, 12, 85, 35)]) == 0
}

test "a pond has nothing to connect to once its ditch is filled" {
  expect square_meters(:dug, [box(:pond, 20, 14, 30, 24), box(:fill, 0, 5, 99, 14)]) == 0
}

test "water outside every area is connected to nothing" {
  expect square_meters(:dug, [box(:existing_pond, 0, 120, 9, 130), box(:pond, 9, 120, 19, 130)])
    == 0
}

test "small water passes a connection on, and is never cut off" {
  puddle = box(:existing_pond, 20, 24, 30, 26)
  expect square_meters(:dug, [puddle, box(:pond, 20, 14, 30, 24), box(:pond, 20, 26, 30, 36)])
    == 200
  expect square_meters(:cut_off, [puddle, box(:fill, 22, 20, 24, 30)]) == 0
}
