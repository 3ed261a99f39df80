import ./ground { Effect }
import ./sites { Sketch, box, polder }

fn square_meters(effect: Effect, sketches: [Sketch]) -> Int {
  drawn = polder(sketches)
  surveyed = Survey.of(drawn)
  var size = 0
  for i, is_connected in find_connected(drawn, surveyed) {
    if surveyed.patches[i].ground.has(effect, is_connected) { size += surveyed.patches[i].size }
  }

  size / 1_000_000
}

test "a pond connects by sharing a side with a ditch, and not by lying near it" {
  expect square_meters(:dug, [box(:pond, 20, 14, 30, 24)]) == 100
  expect square_meters(:isolated, [box(:pond, 20, 15, 30, 25)]) == 100
}

test "a pond connects through another pond, but not through its corner" {
  first = box(:pond, 20, 14, 30, 24)
  expect square_meters(:dug, [first, box(:pond, 30, 20, 40, 30)]) == 200
  expect square_meters(:dug, [first, box(:pond, 30, 24, 40, 34)]) == 100
}

test "a pond on the boundary counts only on the side where it reaches a ditch" {
  pond = box(:pond, 97, 14, 110, 24)
  expect square_meters(:dug, [pond]) == 100
  expect square_meters(:isolated, [pond]) == 30
}

test "a way round through the next area doesn't connect" {
  ponds = [box(:pond, 90, 14, 105, 20), box(:pond, 101, 20, 105, 40), box(:pond, 90, 30, 101, 40)]
  expect square_meters(:isolated, ponds) == 100
}

test "a culvert connects if both ends are in water of the same area" {
  pond = box(:pond, 80, 30, 90, 40)
  expect square_meters(:dug, [pond, box(:culvert, 85, 12, 85, 30)]) == 100
  expect square_meters(:dug, [pond, box(:culvert, 85, 12, 85, 29)]) == 0
  expect square_meters(:dug, [pond, box(:culvert, 105, 12, 85, 35)]) == 0
}

test "a dam cuts off the shorter end of a ditch, and the ponds on that end" {
  dammed = [box(:pond, 5, 14, 15, 24), box(:paving, 20, 0, 25, 30)]
  expect square_meters(:cut_off, dammed) == 80
  expect square_meters(:isolated, dammed) == 100

  piped = [dammed[0], dammed[1], box(:culvert, 19, 12, 26, 12)]
  expect square_meters(:cut_off, piped) == 0
  expect square_meters(:dug, piped) == 100
}

test "a pond has nothing to connect to once its ditch is filled" {
  expect square_meters(:dug, [box(:pond, 20, 14, 30, 24), box(:fill, 0, 5, 99, 14)]) == 0
}

test "filling the mouth of an existing culvert cuts off the water behind it" {
  behind = [box(:existing_pond, 20, 30, 25, 40), box(:existing_culvert, 22, 13, 22, 31)]
  expect square_meters(:cut_off, behind) == 0
  expect square_meters(:cut_off, [behind[0], behind[1], box(:fill, 20, 12, 25, 15)]) == 50
}

test "water outside every area is connected to nothing" {
  expect square_meters(:dug, [box(:existing_pond, 0, 120, 9, 130), box(:pond, 9, 120, 19, 130)])
    == 0
}
