// Checks the review against a slow model, which shares none of its code: it goes over a small site
// one square at a time.
import ./edits
import ./findings
import ./geometry { Point }
import ./plan { Cover, Kind, Plan, Rules, Tenths }
import ./review { Review }
import ./sites { Sketch }
import ./takeoff { Takeoff }

const side = 9

// A square is 3 m wide, so it takes three of them to make an area's own water. A new bank is just
// two of them wide.
const meters = 3
const square_meters = meters * meters
const rules = Rules { new_slope: 7.5 }

type Position = Int where 0 <= it < side
type Spot = (Int, Int)

// A rectangle that takes in both of these squares, or a culvert between their middles. Its
// holes are such rectangles too, and may lie anywhere. Only a building or paving heeds its tick.
data Block {
  kind: Kind,
  from: (Position, Position),
  to: (Position, Position),
  holes: Holes = [],
  is_ticked: Bool = false,
}

data Cutout { from: (Position, Position), to: (Position, Position) }
type Holes = List<Cutout> where it.size <= 2

data Square { area: Int?, before: Cover, after: Cover }

fn Block.sketch(self) -> Sketch {
  if @kind.is_culvert() {
    ends =
      [@from, @to].map(((x, y)) => (F64(meters) * (F64(x) + 0.5), F64(meters) * (F64(y) + 0.5)))
    return sites.polygon(@kind, ends)
  }

  Sketch {
    kind: @kind,
    corners: outline(@from, @to),
    holes: @holes.map(hole => outline(hole.from, hole.to)),
    is_ticked: @is_ticked and @kind is :building | :paving,
  }
}

fn outline(from: (Position, Position), to: (Position, Position)) -> List<Point> {
  ((x1, y1), (x2, y2)) = (from, to)
  (left, top, right, bottom) = (min(x1, x2), min(y1, y2), max(x1, x2) + 1, max(y1, y2) + 1)
  sites.box(:area, meters * left, meters * top, meters * right, meters * bottom).corners
}

fn Block.covers(self, spot: Spot) -> Bool {
  is_between(spot, @from, @to) and not @holes.any(hole => is_between(spot, hole.from, hole.to))
}

fn is_between(spot: Spot, from: (Position, Position), to: (Position, Position)) -> Bool {
  min(from.0, to.0) <= spot.0 <= max(from.0, to.0)
    and min(from.1, to.1) <= spot.1 <= max(from.1, to.1)
}

fn square_at(blocks: [Block], spot: Spot) -> Square {
  var area: Int? = none, before = Cover.grass
  for id, block in blocks {
    if not block.covers(spot) { continue }
    match block.kind {
      :area => area = id
      :existing_ditch | :existing_pond => before = :pond
      :existing_roof | :existing_paving => before = :paving
      else => {}
    }
  }

  var after = before
  for block in blocks.filter(block => block.covers(spot)) {
    match block.kind {
      :building => return Square { area, before, after: :roof }
      :paving => after = :paving
      :pond | :ditch => after = :pond
      :fill if after == :pond => after = :grass
      else => {}
    }
  }

  Square { area, before, after }
}

fn is_top_one_ticked(blocks: [Block], kind: Kind, spot: Spot) -> Bool {
  blocks.last_where(block => block.kind == kind and block.covers(spot))?.is_ticked == true
}

fn beside(spot: Spot) -> List<Spot> {
  (x, y) = spot
  [(x - 1, y), (x + 1, y), (x, y - 1), (x, y + 1)]
}

// The squares that water reaches from one square, today or when the plan is built.
fn body_at(blocks: [Block], start: Spot, is_planned: Bool) -> Set<Spot> {
  pipes = blocks.filter(
    block => block.kind == :existing_culvert or (is_planned and block.kind == :culvert)
  )
  area = square_at(blocks, start).area
  var body = Set<Spot>(), waiting: List<Spot> = [start]
  while waiting.pop() is some(spot) {
    square = square_at(blocks, spot)
    cover = if is_planned { square.after } else { square.before }
    if body.has(spot) or cover != :pond or square.area != area { continue }

    body.add(spot)
    waiting.extend(beside(spot))
    for pipe in pipes {
      ends: List<Spot> = [(pipe.from.0, pipe.from.1), (pipe.to.0, pipe.to.1)]
      if ends.has(spot) { waiting.extend(ends) }
    }
  }

  body
}

fn is_small(blocks: [Block], spot: Spot) -> Bool {
  body_at(blocks, spot, false).size * square_meters < 25
}

fn connected_squares(blocks: [Block], spots: [Spot]) -> Set<Spot> {
  var connected = Set<Spot>(), seen = Set<Spot>()
  for spot in spots {
    if seen.has(spot) or is_small(blocks, spot) { continue }
    today = body_at(blocks, spot, false)
    for wet in today { seen.add(wet) }

    parts = spots.filter(wet => today.has(wet)).map(wet => body_at(blocks, wet, true))
    largest = parts.max_by(part => {
      total = count_squares(blocks, spots, part)
      all_banks = total.banks_dug + total.banks_without_room
      ties = (total.dug.units, all_banks.units, -total.banks_lost.units, -total.cut_off.units)
      (today.keys().count(wet => part.has(wet)), ties, total.banks_dug.units)
    }) else continue

    for wet in largest { connected.add(wet) }
  }

  connected
}

fn count_by_hand(blocks: [Block], area: Int) -> Takeoff {
  spots = List
    .filled_by(side * side, i => (i % side, i / side))
    .filter(spot => square_at(blocks, spot).area == area)
  count_squares(blocks, spots, connected_squares(blocks, spots))
}

fn count_squares(blocks: [Block], spots: [Spot], connected: Set<Spot>) -> Takeoff {
  size = Tenths(square_meters)
  var total = Takeoff {}, banks_lost = 0
  for spot in spots {
    Square { before, after, .. } = square_at(blocks, spot)
    neighbors =
      beside(spot).map(other => square_at(blocks, other)).filter(other => other.area is not none)
    banks = neighbors.count(other => other.after == :grass)
    if before == :pond {
      banks_lost += neighbors.count(other => other.before == :grass)
    }

    if before != :paving and after == :roof {
      if is_top_one_ticked(blocks, :building, spot) {
        total.green_roof += size
      } else {
        total.new_roof += size
      }
    }

    if before != :paving and after == :paving {
      if is_top_one_ticked(blocks, :paving, spot) {
        total.permeable_paving += size
      } else {
        total.new_paving += size
      }
    }

    match (before == :pond, after == :pond, connected.has(spot)) {
      (true, true, true) => banks_lost -= banks
      (true, true, false) if is_small(blocks, spot) => banks_lost -= banks
      (true, true, false) => total.cut_off += size
      (true, false, _) => total.filled += size
      (false, true, true) => {
        with_room = beside(spot).count(next => {
          beyond = (2 * next.0 - spot.0, 2 * next.1 - spot.1)
          [next, beyond]
            .map(it => square_at(blocks, it))
            .all(it => it.area is not none and it.after == :grass)
        })

        total.dug += size
        total.banks_dug += Tenths(meters * with_room)
        total.banks_without_room += Tenths(meters * (banks - with_room))
      }
      (false, true, false) => total.isolated += size
      (false, false, _) => {}
    }
  }

  Takeoff { ..total, banks_lost: Tenths(meters * max(0, banks_lost)) }
}

// A dam across the middle of the first area's ditch tends to leave two equal parts.
fn on_site(drawn: [Block], is_dammed: Bool) -> List<Block> {
  dams: List<Block> = if is_dammed { [Block { kind: :fill, from: (2, 1), to: (2, 3) }] } else { [] }
  [
    Block { kind: :area, from: (0, 0), to: (4, 8) },
    Block { kind: :area, from: (5, 0), to: (8, 7) },
    Block { kind: :existing_ditch, from: (0, 2), to: (8, 2) },
  ]
    + drawn
    + dams
}

fn plan_of(blocks: [Block]) -> Plan {
  Plan { ..sites.site(blocks.map(block => block.sketch())), rules }
}

test "every quantity matches a count of the squares" (drawn: [Block; 7], is_dammed: Bool) {
  blocks = on_site(drawn, is_dammed)
  for account in Review.of(plan_of(blocks)).accounts {
    expect Takeoff { ..account.measured, already_hard: 0 } == count_by_hand(blocks, account.area.id)
  }
}

test "ticks only move ground between the lines for roofs, and between those for paving" (
  drawn: [Block; 4],
  hard: [(Cutout, Bool); 4],
) {
  laid = hard.map(((it, is_roof)) => {
    Block { kind: if is_roof { :building } else { :paving }, from: it.from, to: it.to }
  })

  blocks = on_site(laid[..2].map(it => Block { ..it, is_ticked: true }) + drawn + laid[2..], false)
  (ticked, plain) = (plan_of(blocks), plan_of(blocks.map(it => Block { ..it, is_ticked: false })))
  (with_ticks, without) = (Review.of(ticked), Review.of(plain))
  for i, account in with_ticks.accounts {
    measured = account.measured
    expect without.accounts[i].measured == Takeoff {
      ..measured,
      new_roof: measured.new_roof + measured.green_roof,
      green_roof: 0,
      new_paving: measured.new_paving + measured.permeable_paving,
      permeable_paving: 0,
    }
  }

  expect findings.list(ticked, with_ticks).filter(it => it is not :short(_, _))
    == findings.list(plain, without).filter(it => it is not :short(_, _))
}

fn is_new_water(square: Square) -> Bool { square.after == :pond and square.before != :pond }

// The water that this square opens into. A new culvert is only followed from outside the areas.
fn openings(blocks: [Block], spot: Spot) -> List<Spot> {
  var next = beside(spot)
  for pipe in blocks.filter(block => block.kind.is_culvert()) {
    ends: List<Spot> = [(pipe.from.0, pipe.from.1), (pipe.to.0, pipe.to.1)]
    if ends.has(spot) and (pipe.kind == :existing_culvert or square_at(blocks, spot).area is none) {
      next.extend(ends)
    }
  }

  next.filter(other => square_at(blocks, other).after == :pond)
}

// The areas that new water outside them all leads to.
fn areas_bridged(blocks: [Block], start: Spot) -> Set<Int> {
  var areas = Set<Int>(), seen = Set<Spot>(), waiting: List<Spot> = [start]
  while waiting.pop() is some(spot) {
    square = square_at(blocks, spot)
    if square.area is some(area) {
      areas.add(area)
    } else if is_new_water(square) and not seen.has(spot) {
      seen.add(spot)
      waiting.extend(openings(blocks, spot))
    }
  }

  areas
}

// The squares beside this one, and those that an existing culvert joins to it.
fn beside_or_piped(blocks: [Block], spot: Spot) -> List<Spot> {
  beside(spot) + blocks.filter(block => block.kind == :existing_culvert).flat_map(pipe => {
    ends: List<Spot> = [(pipe.from.0, pipe.from.1), (pipe.to.0, pipe.to.1)]
    if ends.has(spot) { ends } else { [] }
  })
}

// Whether this is what's left of a small body, and that leads to water at another level. Such a
// body has two squares at most, so a dam can't leave it in parts.
fn is_false_weir(blocks: [Block], spot: Spot) -> Bool {
  own = square_at(blocks, spot)
  if own.area is none or own.before != :pond or own.after != :pond or not is_small(blocks, spot) {
    return false
  }

  left = body_at(blocks, spot, false).keys().filter(wet => square_at(blocks, wet).after == :pond)
  left
    .flat_map(wet => beside_or_piped(blocks, wet))
    .map(next => square_at(blocks, next))
    .any(other => {
      other.after == :pond
        and other.area != own.area
        and (other.area is not none or other.before == :pond)
    })
}

// Whether this is a new culvert that joins such a body to any other water of its area.
fn taps_a_false_weir(blocks: [Block], pipe: Block) -> Bool {
  (from, to): (Spot, Spot) = ((pipe.from.0, pipe.from.1), (pipe.to.0, pipe.to.1))
  pipe.kind == :culvert and [(from, to), (to, from)].any(((near, far)) => {
    other = square_at(blocks, far)
    is_false_weir(blocks, near)
      and other.after == :pond
      and other.area == square_at(blocks, near).area
      and not body_at(blocks, near, false).has(far)
  })
}

fn needs_a_dam(blocks: [Block], spot: Spot) -> Bool {
  own = square_at(blocks, spot)
  if is_new_water(own) and beside_or_piped(blocks, spot).any(next => is_false_weir(blocks, next)) {
    return true
  }

  is_new_water(own) and openings(blocks, spot).any(next => {
    other = square_at(blocks, next)
    if other.area is none { return other.before == :pond }
    if own.area is none { areas_bridged(blocks, spot).size > 1 } else { other.area != own.area }
  })
}

fn needing_dams(plan: Plan) -> List<Int> {
  named = findings.list(plan, Review.of(plan)).filter(finding => finding is :levels_meet(_))
  named.map(finding => finding.subject()).sorted()
}

test "just the shapes that join two levels are told to have a dam" (
  drawn: [Block; 7],
  is_overshot: Bool,
) {
  overshoot: List<Block> = if is_overshot {
    [Block { kind: :existing_ditch, from: (0, 5), to: (6, 5) }]
  } else {
    []
  }

  expect_the_same_dams(on_site(overshoot + drawn, false))
}

// Few culverts that are drawn at random end in the false weir, so this one always does.
test "so are the culverts into a false weir, and the new water that they lead to" (
  drawn: [Block; 3],
  far: (Position, Position),
  is_new: Bool,
  is_dammed: Bool,
) {
  pipe = Block { kind: if is_new { :culvert } else { :existing_culvert }, from: (6, 5), to: far }
  dams: List<Block> = if is_dammed { [Block { kind: :fill, from: (5, 5), to: (5, 5) }] } else { [] }
  overshoot = Block { kind: :existing_ditch, from: (0, 5), to: (6, 5) }
  pond = Block { kind: :pond, from: (5, 7), to: (8, 7) }
  expect_the_same_dams(on_site(dams + [overshoot, pond, pipe] + drawn, false))
}

test "and those at a puddle that an existing culvert leads from" (
  drawn: [Block; 3],
  far: (Position, Position),
  is_piped: Bool,
) {
  puddle = Block { kind: :existing_pond, from: (6, 5), to: (7, 5) }
  old = Block { kind: :existing_culvert, from: (6, 5), to: far }
  new = Block { kind: if is_piped { :culvert } else { :ditch }, from: (7, 5), to: (7, 2) }
  outside = Block { kind: :existing_ditch, from: (5, 8), to: (8, 8) }
  west = Block { kind: :existing_pond, from: (0, 4), to: (3, 8) }
  expect_the_same_dams(on_site([puddle, old, new, outside, west] + drawn, false))
}

fn expect_the_same_dams(blocks: [Block]) {
  spots = List.filled_by(side * side, i => (i % side, i / side))
  waters = spots.filter(spot => needs_a_dam(blocks, spot)).filter_map(spot => {
    blocks.find_last_where(block => block.kind is :pond | :ditch and block.covers(spot))
  })

  culverts = List.filled_by(blocks.size, i => i).filter(i => taps_a_false_weir(blocks, blocks[i]))
  expect needing_dams(plan_of(blocks)) == (Set.of(waters).keys() + culverts).sorted()
}

fn banks(plan: Plan) -> List<(Tenths, Tenths, Tenths)> {
  Review.of(plan).accounts
    .map(it => (it.measured.banks_dug, it.measured.banks_without_room, it.measured.banks_lost))
}

test "a site has the same banks when it's flipped over" (drawn: [Block; 5], is_dammed: Bool) {
  plan = plan_of(on_site(drawn, is_dammed))
  expect banks(sites.redrawn(plan, (x, y) => (-x, y))) == banks(plan)
  expect banks(sites.redrawn(plan, (x, y) => (x, -y))) == banks(plan)
  expect banks(sites.redrawn(plan, (x, y) => (y, x))) == banks(plan)
}

type Quarters = Int where 0 <= it < 4
type Thousandths = Int where -45_000 <= it <= 45_000

test "a site has the same banks, and needs the same dams, at any angle" (
  drawn: [Block; 6],
  is_dammed: Bool,
  quarters: Quarters,
  degrees: Thousandths,
) {
  // This moves the ends of the culverts from the middles of the squares to their corners.
  plan = sites.redrawn(plan_of(on_site(drawn, is_dammed)), (x, y) => {
    ((x / 3000.0).floor() * 3000.0, (y / 3000.0).floor() * 3000.0)
  })

  turned = sites.turned(plan, F64(90 * quarters) + F64(degrees) / 1000.0)
  expect banks(turned) == banks(plan)
  expect needing_dams(turned) == needing_dams(plan)
}

type Choice = Int where 0 <= it < 8
type Nudge = Int where -1 <= it <= 1

test "a shape whose corners are each 1 mm out leaves the banks as they were" (
  drawn: [Block; 5],
  chosen: Choice,
  nudges: [(Nudge, Nudge); 4],
) {
  plan = plan_of(on_site(drawn, false))
  var shape = copy plan.shapes[chosen]
  for i, edit corner in shape.corners {
    corner = Point { x: corner.x + nudges[i].0, y: corner.y + nudges[i].1 }
  }

  expect banks(edits.with_shape(plan, shape)) == banks(plan)
}
