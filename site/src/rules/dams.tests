import ./assessment { Assessment }
import ./plan { Kind }
import ./sites { Sketch, box, placed, polder, site }

// The shapes that need a dam.
fn named(drawn: Plan) -> List<Int> {
  surveyed = Survey.of(drawn)
  leaks = needed(drawn, surveyed)
  waters = leaks.openings.filter_map(link => surveyed.patches[link.a].ground.changed_by)
  (Set.of(waters).keys() + leaks.culverts.map(culvert => culvert.id)).sorted()
}

test "new water needs a dam at a side that it shares with the next area's water, and not a corner" {
  expect named(polder([box(:ditch, 96, 10, 100, 14)])) == [4]
  expect named(polder([box(:pond, 90, 50, 100, 60), box(:pond, 100, 55, 110, 65)])) == [4, 5]
  expect named(polder([box(:pond, 90, 14, 100, 24)])) == []
}

test "water that's too small to be an area's own is still at that area's level" {
  expect named(polder([box(:existing_pond, 100, 50, 101, 51), box(:pond, 90, 50, 100, 60)])) == [5]
}

test "existing water may cross a boundary, whatever is dug beside it or over it" {
  across = box(:existing_ditch, 96, 10, 100, 14)
  expect named(polder([across, box(:pond, 80, 14, 90, 24), box(:ditch, 90, 10, 110, 14)])) == []
  expect named(polder([box(:existing_culvert, 90, 12, 110, 12), box(:pond, 80, 14, 90, 24)])) == []
}

test "an existing culvert joins new water to another level, from either of its ends" {
  sketches = [box(:existing_ditch, 0, 104, 96, 108), box(:pond, 80, 50, 90, 60)]
  (x, y) = each((110, 12), (20, 106))
  pipe = each(box(:existing_culvert, 85, 55, x, y), box(:existing_culvert, x, y, 85, 55))
  expect named(polder(sketches + [pipe])) == [5]
}

test "an existing culvert that ends on a boundary hasn't crossed it" {
  sketches = [box(:existing_pond, 90, 70, 110, 80), box(:pond, 80, 50, 90, 60)]
  expect named(polder(sketches + [box(:existing_culvert, 85, 55, 100, 75)])) == []
  expect named(polder(sketches + [box(:existing_culvert, 85, 55, 101, 75)])) == [5]
}

test "a sliver of new water may lie outside the areas, so long as it leads nowhere" {
  pond = placed(:pond, -0.01, 12.0, 10.0, 4.0)
  expect named(polder([pond])) == []
  expect named(polder([placed(:existing_ditch, -4.01, 0.0, 4.0, 100.0), pond])) == [5]

  pipe = box(each(:culvert, :existing_culvert), 0, 15, -12, 15)
  expect named(polder([box(:existing_ditch, -14, 0, -10, 100), pond, pipe])) == [5]
}

test "new water doesn't get between two levels by a crack between their areas" {
  areas = [box(:area, 0, 0, 100, 100), placed(:area, 100.01, 0.0, 100.0, 100.0)]
  expect named(site(areas + [box(:ditch, 90, 50, 110, 52)])) == [2]

  // Here it runs along the crack, from one pond to the other.
  ponds = [box(:pond, 90, 50, 100, 52), placed(:pond, 100.01, 54.0, 10.0, 2.0)]
  cracks = [placed(:ditch, 100.0, 51.0, 0.01, 2.0), placed(:ditch, 100.0, 53.0, 0.01, 2.0)]
  expect named(site(areas + ponds[..] + cracks[..])) == [4, 5]
  expect named(site(areas + ponds[..] + cracks[..1])) == []
}

// The west area's ditch runs on into the east one, where a pond lies over its end.
fn overshot(meters: F64, more: [Sketch] = []) -> List<Int> {
  named(
    polder(
      [placed(:existing_ditch, 0.0, 50.0, 100.0 + meters, 4.0)]
        + more
        + [box(:pond, 104, 50, 120, 54)]
    )
  )
}

test "a body under 25 m² is no weir between new water and the next area's" {
  expect overshot(4.0) == [5] and overshot(6.23) == [5]
  expect overshot(6.24) == []
  expect overshot(3.9) == []
}

test "nor is it one between new water and existing water outside every area" {
  pond = box(:pond, 1, 50, 10, 60)
  expect named(polder([box(:existing_ditch, -20, 50, 1, 54), pond])) == [5]
  expect named(polder([box(:existing_ditch, 0, 50, 1, 54), pond])) == []
}

test "a dam in the small body or beyond it parts the levels, unless a culvert leads through it" {
  dam = box(:fill, 101, 49, 102, 55)
  expect overshot(5.0, more: [dam]) == []
  expect overshot(5.0, more: [box(:fill, 99, 49, 100, 55)]) == []
  expect overshot(5.0, more: [dam, sites.polygon(:culvert, [(100.5, 52.0), (103.0, 52.0)])]) == [7]
}

test "the small body takes in what an existing culvert joins to it, but not what a new one does" {
  puddle = box(:existing_pond, 102, 50, 104, 54)
  ends = [(100.5, 52.0), (103.0, 52.0)]
  expect overshot(1.0, more: [puddle, sites.polygon(:existing_culvert, ends)]) == [7]

  // Here the puddle is other water, so it's the culvert that needs a dam, and not the pond.
  expect overshot(1.0, more: [puddle, sites.polygon(:culvert, ends)]) == [6]
}

// The west area has a ditch that runs on 5 m into the east one, where a pond lies some way off. The
// sketches get the ids from 6 on.
fn with_false_weir(sketches: [Sketch]) -> List<Int> {
  named(polder([box(:existing_ditch, 0, 50, 105, 54), box(:pond, 120, 70, 130, 80)] + sketches))
}

fn either_way(kind: Kind, from: (Int, Int), to: (Int, Int)) -> Sketch {
  each(box(kind, from.0, from.1, to.0, to.1), box(kind, to.0, to.1, from.0, from.1))
}

test "a new culvert needs a dam if it joins a false weir to a new pond, or to an existing ditch" {
  expect with_false_weir([either_way(:culvert, (103, 52), each((125, 75), (125, 12)))]) == [6]
}

test "so does one that joins two false weirs" {
  other = box(:existing_ditch, 0, 60, 105, 64)
  expect with_false_weir([other, box(:culvert, 103, 52, 103, 62)]) == [7]
}

test "a culvert that stays in the false weir, or has a dry end, joins nothing to it" {
  kind = each(Kind.culvert, :existing_culvert)
  expect with_false_weir([either_way(kind, (103, 52), each((101, 52), (110, 52)))]) == []
}

test "new water needs a dam if an existing culvert joins it to a false weir" {
  expect with_false_weir([either_way(:existing_culvert, (103, 52), (125, 75))]) == [5]
}

test "so does a sliver of new water that's outside the areas" {
  sliver = placed(:pond, 110.0, 100.0, 4.0, 0.01)
  expect with_false_weir([sliver, either_way(:existing_culvert, (103, 52), (112, 100))]) == [6]
}

test "small water that an existing culvert joins to a ditch is part of a large body" {
  old = box(:existing_culvert, 103, 52, 125, 12)
  expect with_false_weir([old, box(each(:culvert, :existing_culvert), 103, 52, 125, 75)]) == []
}

test "a culvert may lead to small water that touches no other level" {
  puddle = box(:existing_pond, 100, 60, 104, 64)
  expect with_false_weir([puddle, box(each(:culvert, :existing_culvert), 102, 62, 125, 75)]) == []
}

test "but not to small water that an existing culvert joins to another level" {
  waters = [box(:existing_pond, 110, 60, 114, 64), box(:existing_ditch, 0, 104, 200, 108)]
  old = either_way(:existing_culvert, (112, 62), each((90, 52), (90, 106)))
  expect with_false_weir(waters + [old, box(:culvert, 112, 62, 125, 75)]) == [9]
}

test "a small part of the water outside every area is no weir for a culvert" {
  outside = box(:existing_ditch, -20, 30, 2, 34)
  expect with_false_weir([outside, box(:culvert, 1, 32, 1, 12)]) == [7]
}

test "a dam in the false weir parts the levels for a culvert that ends behind it" {
  (kind, leak) = each((Kind.culvert, 7), (:existing_culvert, 5))
  dam = box(:fill, 102, 49, 103, 55)
  behind = either_way(kind, (104, 52), (125, 75))
  expect with_false_weir([dam, behind]) == []
  expect with_false_weir([dam, box(kind, 101, 52, 125, 75)]) == [leak]

  through = box(:culvert, 101, 52, 104, 52)
  expect with_false_weir([dam, through]) == []
  expect with_false_weir([dam, behind, through]) == [leak]
}

test "a culvert that ends on the boundary only reaches a false weir from that one's own area" {
  (kind, leak) = each((Kind.culvert, 6), (:existing_culvert, 5))
  expect with_false_weir([either_way(kind, (100, 52), (125, 75))]) == [leak]
  expect with_false_weir([box(:pond, 70, 70, 80, 80), either_way(kind, (100, 52), (75, 75))]) == []
}

table Place | x: F64 | y: F64 {
  west      | 50.0   | 50.0
  east      | 150.0  | 50.0
  boundary  | 100.0  | 50.0
  outside   | 100.0  | 120.0
  west_edge | 0.0    | 50.0
  east_edge | 200.0  | 50.0
}

// A puddle, and the culvert that leads to it. It's so small that it may be dug outside the areas.
data Stop { place: Place, is_dug: Bool, is_laid: Bool }

// Whether the plan fails, when culverts lead from the west ditch to the east one by these stops.
fn is_refused(stops: [Stop], is_last_laid: Bool) -> Bool {
  var sketches = List<Sketch>(), from = (50.0, 12.0)
  for i, stop in stops {
    (x, y) = (stop.place.x, stop.place.y + 5.0 * F64(i))
    sketches.push(
      placed(if stop.is_dug { :pond } else { :existing_pond }, x - 0.1, y - 0.1, 0.2, 0.2)
    )
    sketches.push(pipe_between(from, (x, y), stop.is_laid))
    from = (x, y)
  }

  last = pipe_between(from, (150.0, 12.0), is_last_laid)
  Assessment.of(polder(sketches + [last])).verdict is :problems(_)
}

fn pipe_between(from: (F64, F64), to: (F64, F64), is_laid: Bool) -> Sketch {
  sites.polygon(if is_laid { :culvert } else { :existing_culvert }, [from, to])
}

type Route = List<Place> where it.size <= 4

// This goes by the harm, and not by the rules. One new part is the hardest to notice.
test "a way from one area's ditch to the other's fails unless it's all there today" (route: Route) {
  today = route.map(place => Stop { place, is_dug: false, is_laid: false })
  expect not is_refused(today, false) and is_refused(today, true)
  for i, stop in today {
    for changed in [Stop { ..stop, is_dug: true }, Stop { ..stop, is_laid: true }] {
      expect is_refused(today[..i] + [changed] + today[i + 1..], false)
    }
  }
}

test "so does one with any number of new parts" (stops: [Stop; 3], is_last_laid: Bool) {
  expect is_refused(stops, is_last_laid)
    == (is_last_laid or stops.any(stop => stop.is_dug or stop.is_laid))
}
