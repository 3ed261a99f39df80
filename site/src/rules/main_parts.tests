import ./connection { square_meters }
import ./sites { box }

test "a dam cuts off the shorter end of a ditch, and the ponds on that end" {
  dammed = [box(:pond, 5, 14, 15, 24), box(:paving, 20, 0, 25, 30)]
  expect square_meters(:cut_off, dammed) == 80
  expect square_meters(:isolated, dammed) == 100

  piped = [dammed[0], dammed[1], box(:culvert, 19, 12, 26, 12)]
  expect square_meters(:cut_off, piped) == 0
  expect square_meters(:dug, piped) == 100
}

test "filling the mouth of an existing culvert cuts off the water behind it" {
  behind = [box(:existing_pond, 20, 30, 25, 40), box(:existing_culvert, 22, 13, 22, 31)]
  expect square_meters(:cut_off, behind) == 0
  expect square_meters(:cut_off, [behind[0], behind[1], box(:fill, 20, 12, 25, 15)]) == 50
}
