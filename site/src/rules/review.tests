import ./sites { Sketch, box, east, polder, polygon, west }

fn measured(area: Int, sketches: [Sketch]) -> Takeoff {
  Review.of(polder(sketches)).accounts[area].measured
}

test "a site with no proposals owes nothing" {
  expect measured(west, [box(:existing_roof, 10, 30, 20, 40)]) == Takeoff {}
}

test "a building on the boundary is charged to both areas" {
  hall = polygon(:building, [(90.0, 50.0), (130.0, 50.0), (90.0, 70.0)])
  expect measured(west, [hall]) == Takeoff { new_roof: 175 }
  expect measured(east, [hall]) == Takeoff { new_roof: 225 }
}

test "paving is charged once, and not at all over an existing yard" {
  yard = box(:existing_paving, 0, 50, 20, 70)
  roads = [yard, box(:paving, 10, 55, 50, 60), box(:paving, 40, 50, 45, 80)]
  expect measured(west, roads) == Takeoff { new_paving: 275, already_hard: 50 }
}

test "a pond gains its own banks, and loses the stretch of the ditch's bank that it opens" {
  expect measured(west, [box(:pond, 20, 12, 30, 34)])
    == Takeoff { dug: 200, banks_dug: 50, banks_lost: 10 }
}

test "a pond has no bank against paving, and an isolated pond has none that counts" {
  quay = [box(:pond, 20, 14, 30, 34), box(:existing_paving, 30, 20, 40, 40)]
  expect measured(west, quay).banks_dug == 36
  expect measured(west, [box(:pond, 20, 20, 30, 34)]) == Takeoff { isolated: 140 }
}

test "a dam loses the water under it, the water behind it and the banks of both" {
  expect measured(west, [box(:fill, 20, 0, 25, 30)])
    == Takeoff { filled: 20, cut_off: 80, banks_lost: 46 }
}

test "an island makes more bank, but earns no credit" {
  expect measured(west, [box(:fill, 20, 11, 30, 13)]) == Takeoff { filled: 20 }
}

test "a surplus next door doesn't meet a shortfall" {
  review = Review.of(polder([box(:building, 10, 50, 50, 60), box(:pond, 100, 14, 150, 60)]))
  expect review.accounts.map(account => account.balance.shortfall()) == [60, 0]
}

test "of two parts that only differ by a little water, the larger is kept" {
  // The ditch has walls for banks. The dam leaves 20.04 m² on one side, and 20.06 m² on the other.
  left = each(20.02, 20.03)
  dam = polygon(:paving, [(left, 45.0), (left + 0.95, 45.0), (left + 0.95, 55.0), (left, 55.0)])
  yard = [box(:existing_paving, 0, 40, 50, 60), box(:existing_ditch, 10, 50, 31, 52), dam]
  expect measured(west, yard).cut_off == 20.0
}

test "small water costs nothing if it's left alone, and what any water does if it's filled" {
  puddle = box(:existing_pond, 20, 30, 24, 34)
  expect measured(west, [puddle]) == Takeoff {}
  expect measured(west, [puddle, box(:fill, 22, 20, 30, 40)])
    == Takeoff { filled: 8, banks_lost: 4 }
}
