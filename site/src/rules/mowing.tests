import ./edits
import ./plan { Levels, Rules, Shape }
import ./sites { Sketch, box, polder, polygon }

// The west ditch's water ends at y = 14. Its bank is 0.8 × 1.5 = 1.2 m wide, so its strip runs
// from 15.2 to 20.2.
fn found(drawn: Plan) -> List<(Int, Int, Int)> {
  all = Obstructions.of(drawn, Survey.of(drawn))
  (all.buildings + all.ponds).map(it => (it.obstacle, it.ditch, it.clear_width))
}

fn wedge(tip: F64) -> Sketch {
  polygon(:building, [(50.0, tip), (60.0, 40.0), (40.0, 40.0)])
}

test "a building may touch the strip, but not enter it" {
  expect found(polder([wedge(20.2)])) == []
  expect found(polder([wedge(20.19)])) == [(4, 2, 4990)]
  expect found(polder([wedge(15.0)])) == [(4, 2, 0)]
}

test "both sides of a ditch have a strip" {
  expect found(polder([box(:building, 20, 0, 30, 6)])) == [(4, 2, 2800)]
}

test "the distance is measured square to a slanting ditch" {
  ditch = polygon(:existing_ditch, [(0.0, 30.0), (80.0, 90.0), (80.0, 94.0), (0.0, 34.0)])
  expect found(polder([ditch, box(:building, 40, 45, 50, 55)])) == [(5, 4, 2800)]
}

test "paving may lie in the strip, but a pond cuts it" {
  expect found(polder([box(:paving, 20, 14, 30, 30)])) == []
  expect found(polder([box(:pond, 20, 12, 30, 30)])) == [(4, 2, 0)]
}

test "a filled stretch needs no strip" {
  expect found(polder([box(:fill, 0, 5, 60, 20), box(:building, 20, 15, 30, 30)])) == []
}

test "an existing building is only in the way of a new ditch, whose bank is wider" {
  barn = box(:existing_roof, 20, 16, 30, 30)
  expect found(polder([barn])) == []
  expect found(polder([barn, box(:ditch, 35, 14, 38, 60)])) == [(4, 5, 2600)]
}

test "the strip is as wide as the board says" {
  drawn = polder([wedge(21.0)])
  expect found(Plan { ..drawn, rules: Rules { strip_width: 6 } }) == [(4, 2, 5800)]
  expect found(Plan { ..drawn, rules: Rules { existing_slope: 3 } }) == [(4, 2, 4600)]
}

test "the corner of a ditch can be nearest to the middle of a wall" {
  ditch = polygon(:existing_ditch, [(50.0, 45.0), (54.0, 30.0), (46.0, 30.0)])
  expect found(polder([ditch, box(:building, 30, 50, 70, 60)])) == [(5, 4, 3800)]
}

test "a ditch that's covered and then dug out again as a pond keeps its strip" {
  cover = box(each(:fill, :paving), 0, 10, 60, 14)
  expect found(polder([box(:building, 20, 15, 30, 30), cover, box(:pond, 0, 10, 60, 14)]))
    == [(4, 2, 0)]
}

test "a building is in a strip whatever is drawn over it" {
  cover = box(each(:paving, :pond, :fill), 15, 16, 35, 35)
  expect found(polder([box(:building, 20, 18, 30, 30), cover]))[0] == (4, 2, 2800)
}

test "a building on a ditch stays there when the ditch is dug out again" {
  expect found(polder([box(:building, 0, 10, 60, 14), box(:pond, 0, 10, 60, 14)])) == [(4, 2, 0)]
}

test "a ditch outside every area has the bank height of the area that each obstacle is in" {
  drawn = polder([
    box(:existing_ditch, 0, 100, 250, 104),
    box(:building, 20, 85, 30, 95),
    box(:pond, 120, 85, 130, 95),
    box(:building, 20, 107, 30, 117),
  ])
  steep = Shape { ..drawn.shapes[sites.east], levels: Levels { bank_height: 2 } }
  expect found(edits.with_shape(drawn, steep)) == [(5, 4, 3800), (7, 4, 3000), (6, 4, 2000)]
}

// The buildings that are in a pond's strip. A new bank is 2.4 m wide.
fn round_ponds(sketches: [Sketch]) -> List<(Int, Int, Int)> {
  found(polder(sketches)).filter(((_, water, _)) => water >= 4)
}

test "a pond has a strip just if it lies in a ditch's, and an old building can be in its way" {
  barn = box(each(:building, :existing_roof), 35, 40, 45, 50)
  expect round_ponds([barn, sites.placed(:pond, 20.0, 20.1, 10.0, 30.0)]) == [(4, 5, 2600)]
  expect round_ponds([barn, sites.placed(:pond, 20.0, 20.2, 10.0, 30.0)]) == []
}

test "a pond's strip passes on by shared sides, and not by a corner, a culvert or being near" {
  start = [box(:building, 20, 65, 40, 75), box(:pond, 20, 14, 30, 30)]
  expect round_ponds(start + [box(:pond, 20, 30, 30, 45), box(:pond, 25, 45, 35, 60)])
    == [(4, 7, 2600)]
  expect round_ponds(start + [box(:pond, 30, 30, 40, 60)]) == []
  expect round_ponds(start + [box(:pond, 20, 31, 30, 60), box(:culvert, 25, 25, 25, 35)]) == []
  expect round_ponds(start + [box(:pond, 20, 40, 30, 60), box(:existing_pond, 20, 30, 30, 40)])
    == []
}

test "a pond that's divided has its strip all round" {
  divider = box(each(:paving, :existing_pond), 10, 30, 40, 35)
  expect round_ponds([box(:building, 20, 65, 40, 75), box(:pond, 20, 14, 30, 60), divider])
    == [(4, 5, 2600)]
}

test "a strip of 0 m turns off the ponds' strips too" {
  drawn = polder([box(:pond, 20, 14, 30, 30), box(:building, 30, 14, 40, 30)])
  expect found(drawn).size == 3 and found(Plan { ..drawn, rules: Rules { strip_width: 0 } }) == []
}
