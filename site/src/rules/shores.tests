// Checks the banks against a slow model, which knows nothing of bands or patches: it walks along
// every side that's drawn, and looks at the ground to its left and to its right.
import ./geometry { Point, Segment }
import ./plan { Kind, Plan, Rules, Tenths }
import ./review { Review }
import ./sites { Sketch }
import ./takeoff { Plot, Takeoff }

type Place = (F64, F64)
data Soil { area: Int?, was_water: Bool, was_grass: Bool, is_water: Bool, is_grass: Bool }

fn place(point: Point) -> Place { (F64(point.x), F64(point.y)) }

fn part_way(side: Segment, fraction: F64) -> Place {
  ((x1, y1), (x2, y2)) = (place(side.from), place(side.to))
  (x1 + fraction * (x2 - x1), y1 + fraction * (y2 - y1))
}

fn ahead(start: Place, step: Place, count: F64) -> Place {
  (start.0 + count * step.0, start.1 + count * step.1)
}

// Twice the size of the triangle that a side makes with a point, whose sign tells left from right.
fn turn(side: Segment, point: Point) -> Int {
  (from, to) = (side.from, side.to)
  (to.x - from.x) * (point.y - from.y) - (to.y - from.y) * (point.x - from.x)
}

fn fraction_along(side: Segment, at: Place) -> F64 {
  ((x1, y1), (x2, y2)) = (place(side.from), place(side.to))
  ((at.0 - x1) * (x2 - x1) + (at.1 - y1) * (y2 - y1)) / side.length().powi(2)
}

fn is_over(sketch: Sketch, at: Place) -> Bool {
  crossed = geometry.sides(sketch.corners).count(side => {
    ((x1, y1), (x2, y2)) = (place(side.from), place(side.to))
    (x1 < at.0) != (x2 < at.0) and y1 + (at.0 - x1) * (y2 - y1) / (x2 - x1) < at.1
  })

  crossed % 2 == 1
}

fn soil_at(sketches: [Sketch], at: Place) -> Soil {
  var area: Int? = none, kinds = List<Kind>()
  for id, sketch in sketches {
    if not is_over(sketch, at) { continue }
    if sketch.kind == :area { area = id } else { kinds.push(sketch.kind) }
  }

  today = kinds.last_where(kind => not kind.is_proposed)
  (was_water, was_grass) = (today is some(:existing_ditch | :existing_pond), today is none)
  var is_water = was_water, is_grass = was_grass
  for kind in kinds {
    match kind {
      :pond | :ditch => (is_water, is_grass) = (true, false)
      :paving => (is_water, is_grass) = (false, false)
      :fill if is_water => (is_water, is_grass) = (false, true)
      else => {}
    }
  }

  if kinds.has(:building) { (is_water, is_grass) = (false, false) }

  Soil { area, was_water, was_grass, is_water, is_grass }
}

// A stretch of a side that no other side crosses, with the ground on either hand. `out` is a step
// of 1 mm toward the land.
data Stretch { from: Place, to: Place, out: Place, meters: F64, water: Soil, land: Soil }

fn stretches(sketches: [Sketch]) -> List<Stretch> {
  sides = sketches.flat_map(sketch => geometry.sides(sketch.corners))
  var found = List<Stretch>()
  for i, side in sides {
    var stops: List<F64> = [0.0, 1.0]
    for other in sides {
      (start, end) = (turn(other, side.from), turn(other, side.to))
      if start != end { stops.push((F64(start) / F64(start - end)).clamp(0.0, 1.0)) }
    }

    stops.sort_with((a, b) => a < b)
    in_line = sides[..i].filter(other => turn(side, other.from) == 0 and turn(side, other.to) == 0)
    for stop in 1..stops.size {
      meters = (stops[stop] - stops[stop - 1]) * side.length() / 1000.0
      (x, y) = part_way(side, (stops[stop - 1] + stops[stop]) / 2.0)
      was_walked = in_line.any(other => 0.0 < fraction_along(other, (x, y)) < 1.0)
      if meters == 0.0 or was_walked { continue }

      step = 1.0 / side.length()
      (east, south) = (F64(side.to.y - side.from.y) * step, F64(side.from.x - side.to.x) * step)
      left = soil_at(sketches, ahead((x, y), (east, south), 1e-8))
      right = soil_at(sketches, ahead((x, y), (east, south), -1e-8))
      (from, to) = (part_way(side, stops[stop - 1]), part_way(side, stops[stop]))
      found.push(Stretch { from, to, out: (-east, -south), meters, water: left, land: right })
      found.push(Stretch { from, to, out: (east, south), meters, water: right, land: left })
    }
  }

  found
}

// The meters of new and of lost bank in an area, if all its water is connected.
fn walked_banks(all: [Stretch], area: Int) -> (F64, F64) {
  var new = 0.0, lost = 0.0
  for stretch in all {
    Stretch { meters, water, land, .. } = stretch
    if water.area != area or land.area is none { continue }

    if water.was_water and land.was_grass { lost += meters }
    if water.is_water and land.is_grass {
      if water.was_water { lost -= meters } else { new += meters }
    }
  }

  (new, max(lost, 0.0))
}

// How many steps from the start each side is crossed, whether that's ahead or behind.
fn crossings(sketches: [Sketch], start: Place, step: Place) -> List<F64> {
  sketches.flat_map(sketch => geometry.sides(sketch.corners)).filter_map(side => {
    ((x1, y1), (x2, y2)) = (place(side.from), place(side.to))
    slant = step.0 * (y2 - y1) - step.1 * (x2 - x1)
    if slant == 0.0 {
      none
    } else {
      some(((x1 - start.0) * (y2 - y1) - (y1 - start.1) * (x2 - x1)) / slant)
    }
  })
}

// The middle and the length of each piece that these cuts make of a line.
fn pieces(cuts: [F64], length: F64) -> List<(F64, F64)> {
  var stops = cuts.filter(cut => 0.0 < cut < length) + [0.0, length]
  stops.sort_with((a, b) => a < b)
  List
    .filled_by(stops.size - 1, i => ((stops[i] + stops[i + 1]) / 2.0, stops[i + 1] - stops[i]))
    .filter(((_, size)) => size > 1e-5)
}

// The meters of a stretch from which a walk of this many millimeters stays on grass in the areas.
// There's a walk between each two places where the answer could change.
fn Stretch.with_room(self, sketches: [Sketch], all: [Stretch], width: F64) -> F64 {
  length = @meters * 1000.0
  step = ((@to.0 - @from.0) / length, (@to.1 - @from.1) / length)
  corners = all
    .flat_map(other => [other.from, other.to])
    .map(((x, y)) => (x - @from.0) * step.0 + (y - @from.1) * step.1)
  cuts = corners + crossings(sketches, ahead(@from, @out, width), step)
  pieces(cuts, length).sum(((along, size)) => {
    start = ahead(@from, step, along)
    has_room = pieces(crossings(sketches, start, @out), width).all(((distance, _)) => {
      soil = soil_at(sketches, ahead(start, @out, distance))
      soil.area is not none and soil.is_grass
    })

    if has_room { size / 1000.0 } else { 0.0 }
  })
}

// Whether a corner is within 2 mm of a side without being on it, so that it's unclear what's drawn.
pub fn is_unsettled(sketches: [Sketch]) -> Bool {
  sides = sketches.flat_map(sketch => geometry.sides(sketch.corners))
  sides.any(side => sides.any(other => {
    corner = place(other.from)
    (x, y) = part_way(side, fraction_along(side, corner).clamp(0.0, 1.0))
    1e-8 < (x - corner.0).hypot(y - corner.1) < 2.001
  }))
}

type Step = Int where 0 <= it <= 5

// Shapes in one lane share sides and corners, and cross each other at very small angles.
type Lane = Int where 0 <= it <= 2

table Tilt | millimeters: Int {
  level    | 0
  hair     | 1
  slight   | -3
  small    | 5
  finger   | -17
  hand     | 100
  pace     | -900
  steep    | 23_000
}

table Scale | millimeters: Int {
  yard      | 7000
  field     | 40_000
  polder    | 640_000
}

// A rectangle whose east end is moved south by `tilt`, and whose south end is moved east by `lean`.
data Block { kind: Kind, from: (Step, Step), to: (Step, Step), lane: Lane, tilt: Tilt, lean: Tilt }

fn Block.sketch(self, scale: Scale) -> Sketch {
  (left, right) = (min(@from.0, @to.0), max(@from.0, @to.0) + 1)
  (top, bottom) = (min(@from.1, @to.1), max(@from.1, @to.1) + 1)
  corners = [(left, top), (right, top), (right, bottom), (left, bottom)].map(((x, y)) => Point {
    x: (x - 3) * scale.millimeters + @lane * 1300 + if y == bottom { @lean.millimeters } else { 0 },
    y: (y - 3) * scale.millimeters + @lane * 2100 + if x == right { @tilt.millimeters } else { 0 },
  })

  Sketch { kind: @kind, corners }
}

data Site { scale: Scale, ditch: Block, pond: Block, others: [Block; 4] }

fn Site.sketches(self) -> List<Sketch> {
  field = Block { kind: :area, from: (0, 0), to: (5, 5), lane: 0, tilt: :level, lean: :level }
  blocks = [
    field,
    Block { ..field, from: (3, 0), lane: 1, lean: :hand },
    Block { ..@ditch, kind: :existing_ditch },
    Block { ..@pond, kind: :pond },
  ] + @others.filter(block => not block.kind.is_culvert())

  blocks.map(block => block.sketch(@scale))
}

fn Site.settled_sketches(self) -> List<Sketch> {
  var sketches = List<Sketch>()
  for sketch in @sketches() {
    if not is_unsettled(sketches + [sketch]) { sketches.push(sketch) }
  }

  sketches
}

// Each area's id, and what it would measure if all its water were connected.
fn all_connected(sketches: [Sketch], new_slope: Tenths) -> List<(Int, Takeoff)> {
  review = Review.of(Plan { ..sites.site(sketches), rules: Rules { new_slope } })
  plots = review.plots.map(plot => Plot { ..plot, is_connected: true })
  review.accounts.map(it => (it.area.id, Takeoff.of(plots, review.survey.contacts, it.area.id)))
}

test "each bank is as long as a walk along the sides finds it" (site: Site) {
  sketches = site.settled_sketches()
  walked = stretches(sketches)

  // An upright bank always has room.
  for (area, measured) in all_connected(sketches, 0) {
    (new, lost) = walked_banks(walked, area)

    // Rounding to 0.1 m takes up 0.05 m of this.
    expect (F64(measured.banks_dug) - new).abs() < 0.06
    expect (F64(measured.banks_lost) - lost).abs() < 0.06
  }
}

// A bank is 0.8 m high, so these make it from 0.8 to 16 m wide.
type Slope = Int where 1 <= it <= 20

test "a new bank has room just where a walk straight out from it stays on grass" (
  site: Site,
  slope: Slope,
) {
  sketches = site.settled_sketches()
  walked = stretches(sketches)
  for (area, measured) in all_connected(sketches, Tenths(slope)) {
    banks =
      walked.filter(it => it.water.area == area and it.water.is_water and not it.water.was_water)
    with_room = banks.sum(bank => bank.with_room(sketches, walked, F64(800 * slope - 2)))
    expect (F64(measured.banks_dug) - with_room).abs() < 0.06
    expect (F64(measured.banks_without_room) - (walked_banks(walked, area).0 - with_room)).abs()
      < 0.06
  }
}

fn check_swapped(sketches: [Sketch]) {
  plan = sites.site(sketches)
  swapped = Review.of(sites.redrawn(plan, (x, y) => (y, x)))
  for i, account in Review.of(plan).accounts {
    // A length that's halfway between two tenths may be rounded either way.
    expect (account.measured.banks_dug - swapped.accounts[i].measured.banks_dug).abs() <= 0.1
    expect (account.measured.banks_lost - swapped.accounts[i].measured.banks_lost).abs() <= 0.1
  }
}

test "swapping east and south changes no bank, however close the outlines run" (site: Site) {
  check_swapped(site.sketches())
}

fn block(kind: Kind, from: (Step, Step), to: (Step, Step), tilt: Tilt, lean: Tilt) -> Block {
  Block { kind, from, to, lane: 0, tilt, lean }
}

test "water stays connected through a neck that's far thinner than a millimeter" {
  field = block(:area, (0, 0), (5, 5), :level, :level)
  blocks: List<Block> = each(
    [
      block(:existing_ditch, (0, 1), (1, 1), :pace, :hair),
      block(:paving, (0, 0), (1, 3), :finger, :slight),
      Block { ..block(:existing_pond, (0, 1), (1, 1), :small, :hand), lane: 2 },
    ],
    [
      block(:existing_ditch, (4, 0), (4, 3), :pace, :slight),
      block(:pond, (0, 4), (5, 4), :slight, :hand),
      block(:existing_pond, (0, 4), (3, 4), :finger, :small),
      block(:area, (0, 0), (3, 3), :level, :steep),
    ],
  )
  check_swapped(([field] + blocks).map(block => block.sketch(:polder)))
}
