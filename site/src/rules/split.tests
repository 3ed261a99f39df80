import ./sites { Sketch, box, east, polder, polygon, site, west }
import ./survey { Survey }

fn shares_of(sketch: Sketch) -> List<Share> { shares(Survey.of(polder([sketch])).patches, 4) }

test "a shape is split between the areas and the ground beyond them" {
  expect shares_of(box(:paving, 90, 90, 130, 110)) == [
    Share { area: west, size: 100 },
    Share { area: east, size: 300 },
    Share { area: none, size: 400 },
  ]
}

test "halves that would both round up still add up to the whole" {
  shed = polygon(:building, [(99.5, 50.0), (100.5, 50.0), (100.5, 50.5), (99.5, 50.5)])
  expect shares_of(shed).map(share => share.size) == [0.3, 0.2]
}

test "ground where two areas overlap is counted once" {
  drawn = site([box(:area, 0, 0, 60, 50), box(:area, 40, 0, 100, 50), box(:pond, 30, 10, 70, 20)])
  expect shares(Survey.of(drawn).patches, 2)
    == [Share { area: 0, size: 100 }, Share { area: 1, size: 300 }]
}
