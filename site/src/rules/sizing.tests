import ./sites { Sketch, box, polder, polygon, west }

// The hall owes 240 m². A square pond of side s provides s² + 4 × s × 0.45, so s has to be 14.62 m.
fn short_site(more: [Sketch]) -> Plan {
  polder(
    [box(:pond, 20, 40, 30, 50), box(:culvert, 25, 12, 25, 45), box(:building, 50, 50, 90, 90)]
      + more
  )
}

test "a pond grows about its middle, by just enough" {
  drawn = short_site([])
  expect area_to_help(drawn.shapes[4], Review.of(drawn))?.area.id == west

  bounds = Bounds.around(grown_to_balance(drawn, drawn.shapes[4], west)?.corners else [])
  expect bounds == Bounds { left: 17_690, top: 37_690, right: 32_310, bottom: 52_310 }
}

test "a pond doesn't grow over a road" {
  drawn = short_site([box(:existing_paving, 31, 30, 35, 60)])
  expect grown_to_balance(drawn, drawn.shapes[4], west) is none
}

test "a pond that isn't connected can't help" {
  drawn = short_site([box(:pond, 10, 70, 20, 80)])
  expect area_to_help(drawn.shapes[7], Review.of(drawn)) is none
}

test "a pond doesn't grow over a building, or out of the areas" {
  beside_a_barn = short_site([box(:existing_roof, 31, 30, 35, 60)])
  expect grown_to_balance(beside_a_barn, beside_a_barn.shapes[4], west) is none

  at_the_edge = short_site([box(:pond, 0, 70, 2, 80), box(:culvert, 1, 12, 1, 75)])
  expect grown_to_balance(at_the_edge, at_the_edge.shapes[7], west) is none
}

test "a pond that would still be too small at 16 times its width isn't grown" {
  drawn = short_site([box(:pond, 60, 30, 61, 31), box(:culvert, 60, 12, 60, 30)])
  expect grown_to_balance(drawn, drawn.shapes[7], west) is not none

  demanding = Plan { ..drawn, rules: plan.Rules { roof_ratio: 50 } }
  expect grown_to_balance(demanding, drawn.shapes[7], west) is none
}

test "a pond doesn't grow through the boundary into the next area" {
  drawn = short_site([box(:pond, 97, 30, 99, 40), box(:culvert, 95, 12, 98, 35)])
  expect grown_to_balance(drawn, drawn.shapes[7], west) is none
}

// An L with arms of 20 m, whose middle lies outside it. A culvert ends `inset` m into its north
// arm.
fn bent_pond(arm_width: F64, inset: F64, hall_depth: Int) -> Plan {
  (x, y) = (20.0 + arm_width, 30.0 + arm_width)
  polder([
    polygon(:pond, [(20.0, 30.0), (40.0, 30.0), (40.0, y), (x, y), (x, 50.0), (20.0, 50.0)]),
    polygon(:culvert, [(30.0, 12.0), (30.0, 30.0 + inset)]),
    box(:building, 55, 30, 90, 30 + hall_depth),
  ])
}

test "a bent pond grows a little, though growing a lot would take it off its culvert" {
  drawn = bent_pond(4.0, 1.0, 38)
  grown = grown_to_balance(drawn, drawn.shapes[4], west)
  expect 21_000 < Bounds.around(grown?.corners else []).width() < 21_300
}

type Offset = Int where 0 <= it <= 8
type HallDepth = Int where 35 <= it <= 65
type ArmWidth = Int where 2 <= it <= 4

test "a pond near a boundary is grown just if it can stay in its area" (gap: Offset) {
  // The hall owes 240 m², so the pond has to reach 7.31 m from its middle.
  middle = 95 - gap
  drawn = polder([
    box(:pond, middle - 5, 30, middle + 5, 40),
    box(:culvert, middle, 12, middle, 35),
    box(:building, 10, 50, 50, 90),
  ])
  expect (grown_to_balance(drawn, drawn.shapes[4], west) is not none) == (100 - middle >= 8)
}

test "a bent pond is grown no more than trying each size in turn would grow it" (
  arm_width: ArmWidth,
  inset: Offset,
  hall_depth: HallDepth,
) {
  drawn = bent_pond(F64(arm_width), F64(inset) / 5.0, hall_depth)
  sizes = List.filled_by(20, i => scaled(drawn.shapes[4], as_drawn + 25 * (i + 1)))
  if sizes.first_where(pond => is_balanced(review_with(drawn, pond), west)) is some(first) {
    grown = grown_to_balance(drawn, drawn.shapes[4], west)
    expect 20_000
      < Bounds.around(grown?.corners else []).width()
      <= Bounds.around(first.corners).width()
  }
}

test "an island grows with its pond" {
  pond = box(:pond, 20, 40, 30, 50).with_hole(24.0, 44.0, 2.0, 2.0)
  drawn = polder([pond, box(:culvert, 25, 12, 25, 41), box(:building, 50, 50, 90, 90)])
  grown = grown_to_balance(drawn, drawn.shapes[4], west) else panic("there's room")
  (outline, island) = (Bounds.around(grown.corners), Bounds.around(grown.holes[0]))
  expect outline.width() > 14_620 and (5 * island.width() - outline.width()).abs() <= 5
  expect island.center() == outline.center()
}
