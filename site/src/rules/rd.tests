const origin = Origin { x: 120_100, y: 450_050 }

test "north in RD is up on the site, which reaches 2 km each way" {
  expect origin.point_at(Position.nearest((120_000.0004, 450_089.9996)))
    == Point { x: -100_000, y: -40_000 }
  expect origin.point_at(Position.nearest((122_100.0, 448_050.0)))
    == Point { x: 2_000_000, y: 2_000_000 }
  expect origin.point_at(Position.nearest((122_100.001, 450_000.0))) is none
  expect origin.point_at(Position.nearest((120_000.0, 452_050.001))) is none
}

test "RD takes in its own edges" {
  expect holds((-7000.0, 289_000.0)) and holds((300_000.0, 629_000.0))
  expect not holds(
    each((-7000.001, 4e5), (300_000.001, 4e5), (0.0, 288_999.999), (0.0, 629_000.001))
  )
}

test "the origin is the middle of the bounds, rounded down, west of x = 0 too" {
  expect Origin.amid([(-11.0, 400_003.9), (2.0, 400_000.0), (1.0, 400_001.0)])
    == Origin { x: -5, y: 400_001 }
}

test "the origin is only rounded up where nothing else would fit" {
  expect Origin.amid([(0.0, 4e5), (3999.0, 4e5)]).x == 1999
  expect Origin.amid([(0.0, 4e5), (3999.5, 4e5)]).x == 2000
  expect Origin.amid([(0.0, 4e5), (4001.5, 4e5)]).x == 2000
}
