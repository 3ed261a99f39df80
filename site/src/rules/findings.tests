import ./plan { Rules }
import ./sites { Sketch, box, east, polder, polygon, west }

fn found(sketches: [Sketch]) -> List<Finding> {
  drawn = polder(sketches)
  list(drawn, Review.of(drawn))
}

test "a building with enough water behind a culvert passes" {
  hall = box(:building, 10, 50, 50, 60)
  pond = box(:pond, 60, 30, 70, 40)
  expect found([hall, pond, box(:culvert, 65, 12, 65, 35)]) == []
  expect found([hall, pond]) == [:short(west, 60), :isolated(5, west, 100)]
}

test "what lies beyond every area is reported, and isn't charged to one" {
  expect found([box(:building, 10, 95, 20, 115)]) == [:short(west, 7.5), :outside_areas(4, 150)]
}

test "a culvert has to end in water, and to stay in one area" {
  expect found([box(:culvert, 50, 12, 50, 30)]) == [:dry_culvert(4)]
  expect found([box(:culvert, 90, 12, 110, 12)]) == [:culvert_between_areas(4)]
}

test "a culvert outside the areas is a problem if it's new, even within one ditch" {
  ditch = box(:existing_ditch, 0, -8, 200, -4)
  expect found([ditch, box(:culvert, 20, -6, 40, -6)]) == [:culvert_outside_areas(5)]
  expect found([ditch, box(:culvert, 20, -6, 40, -20)]) == [:dry_culvert(5)]
  expect found([ditch, box(:existing_culvert, 20, -6, 40, -6)]) == []
}

test "a culvert that ends on a boundary hasn't crossed it" {
  pond = box(:existing_pond, 90, 50, 110, 60)
  expect found([pond, box(:culvert, each(95, 105), 12, 100, 55)]) == [:shared_water(4)]
  expect found([pond, box(:culvert, 105, 12, 99, 55)])
    == [:culvert_between_areas(5), :shared_water(4)]
}

test "a culvert into a false weir is one problem, from whichever area it comes" {
  ditch = box(:existing_ditch, 0, 50, 103, 54)
  expect found([ditch, box(:culvert, 125, 12, 101, 52)])
    == [:levels_meet(5), :shared_small_water(4)]
  expect found([ditch, box(:culvert, 75, 12, 101, 52)])
    == [:culvert_between_areas(5), :shared_small_water(4)]
}

test "a pond on the boundary needs a dam" {
  expect found([box(:pond, 90, 50, 120, 60)])
    == [:levels_meet(4), :isolated(4, west, 100), :isolated(4, east, 200)]
}

test "a building in a strip is a problem, and comes before a pond there, which isn't" {
  findings = found([box(:pond, 20, 14, 40, 30), box(:building, 60, 18, 70, 28)])
  expect findings.map(finding => (finding.subject(), finding.is_problem()))
    == [(5, true), (4, false)]
}

test "a dam is charged for the water that it cuts off" {
  expect found([box(:fill, 20, 0, 25, 30)]) == [:short(west, 110.4), :cut_off(west, 80)]
}

test "an existing ditch that runs over a boundary is pointed out" {
  expect found([box(:existing_ditch, 97, 30, 101, 90)]) == [:shared_water(4)]
  expect found([box(:existing_ditch, 97, 30, 101, 50)]) == [:shared_small_water(4)]
  expect found([box(:existing_ditch, 96, 30, 100, 90)]) == []
}

test "a ditch that runs over a boundary isn't pointed out once that part is filled" {
  findings = found([box(:existing_ditch, 97, 30, 101, 90), box(:fill, 100, 20, 105, 95)])
  expect findings.map(finding => finding.subject()) == [east]
}

test "a pond that only reaches the boundary needs no dam" {
  expect found([box(:pond, 90, 50, 100, 60)]) == [:isolated(4, west, 100)]
  expect found([box(:pond, 100, 50, 110, 60)]) == [:isolated(4, east, 100)]
}

test "a new ditch over the boundary needs a dam, and the other new water doesn't" {
  expect found([box(:ditch, 90, 50, 120, 52), box(:pond, 10, 70, 20, 80)])
    == [:levels_meet(4), :isolated(4, west, 20), :isolated(4, east, 40), :isolated(5, west, 100)]
}

test "the water that's cut off is reported at its own size, whatever is owed for it" {
  drawn = Plan { ..polder([box(:fill, 20, 0, 25, 30)]), rules: Rules { fill_ratio: 150 } }
  expect list(drawn, Review.of(drawn)) == [:short(west, 160.4), :cut_off(west, 80)]
}

// A strip of paving that's a meter long, along the outside of the west area.
fn overhanging(depth: F64) -> Sketch {
  polygon(:paving, [(10.0, 100.0), (11.0, 100.0), (11.0, 100.0 + depth), (10.0, 100.0 + depth)])
}

test "a shape may have less than 0.05 m² outside the areas, and no more" {
  expect found([overhanging(0.049)]) == []
  expect found([overhanging(0.05)]) == [:outside_areas(4, 0.1)]
}
