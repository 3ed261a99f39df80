import ./sites { Sketch, box, polder, west }

// The hall owes 240 m². A square pond of side s provides s² + 4 × s × 0.45, so s has to be 14.62 m.
fn short_site(more: [Sketch]) -> Plan {
  polder(
    [box(:pond, 20, 40, 30, 50), box(:culvert, 25, 12, 25, 45), box(:building, 50, 50, 90, 90)]
      + more
  )
}

test "a pond grows about its middle, by just enough" {
  drawn = short_site([])
  expect area_to_help(drawn.shapes[4], Review.of(drawn))?.area.id == west

  bounds = Bounds.around(grown_to_balance(drawn, drawn.shapes[4], west)?.corners else [])
  expect bounds == Bounds { left: 17_690, top: 37_690, right: 32_310, bottom: 52_310 }
}

test "a pond doesn't grow over a road" {
  drawn = short_site([box(:existing_paving, 31, 30, 35, 60)])
  expect grown_to_balance(drawn, drawn.shapes[4], west) is none
}

test "a pond that isn't connected can't help" {
  drawn = short_site([box(:pond, 10, 70, 20, 80)])
  expect area_to_help(drawn.shapes[7], Review.of(drawn)) is none
}
