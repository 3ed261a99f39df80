// Checks the mowing strips against a slow model, which knows nothing of patches: it lays a site out
// in cells, and measures from every cell of an obstacle to every cell of a ditch.
import random { Rng }
import ./findings
import ./geometry { Point }
import ./plan { Cover, Hundredths, Kind, Levels, Plan, Rules, Tenths }
import ./review { Review }
import ./sites { Sketch }

const side = 9

// A rectangle of whole cells, which doesn't take in `right` or `bottom`.
data Block { kind: Kind, left: Int, top: Int, right: Int, bottom: Int }

// `xs` and `ys` are the lines between the cells. Each block has a bank height, in case it's an
// area.
data Site { xs: List<Int>, ys: List<Int>, blocks: List<Block>, heights: List<Int>, rules: Rules }

fn random_site(edit rng: Rng) -> Site {
  var blocks: List<Block> = [
    Block { kind: :area, left: 0, top: 0, right: 5, bottom: side },
    Block { kind: :area, left: 5, top: 0, right: side, bottom: side - 1 },
  ]
  usual: List<Kind> = [:existing_ditch, :ditch, :building, :existing_roof, :pond]
  others = Kind.all.filter(kind => not kind.is_culvert())
  var kinds = usual + List.filled_by(4, _ => others[rng.below(others.size)])
  rng.shuffle(edit kinds)
  for kind in kinds {
    (left, top) = (rng.below(side), rng.below(side))
    (right, bottom) = (min(left + 1 + rng.below(4), side), min(top + 1 + rng.below(4), side))
    blocks.push(Block { kind, left, top, right, bottom })
  }

  Site {
    xs: random_lines(edit rng),
    ys: random_lines(edit rng),
    heights: blocks.map(_ => 1 + rng.below(200)),
    rules: Rules {
      existing_slope: Tenths.units(rng.below(40)),
      new_slope: Tenths.units(rng.below(40)),
      strip_width: Tenths.units(rng.below(120)),
    },
    blocks,
  }
}

// Most cells are narrower than a strip. The wide ones make long sides, far from the origin.
fn random_lines(edit rng: Rng) -> List<Int> {
  var lines: List<Int> = [-rng.below(1_300_000)]
  for i in 0..side {
    lines.push(lines[i] + 500 + rng.below(if rng.chance(0.15) { 140_000 } else { 4000 }))
  }

  lines
}

fn Site.strip(self) -> Int { @rules.strip_width.units * 100 }

fn Site.plan(self) -> Plan {
  drawn = sites.site(@blocks.map(block => Sketch {
    kind: block.kind,
    corners: geometry.rectangle(
      Point { x: @xs[block.left], y: @ys[block.top] },
      Point { x: @xs[block.right], y: @ys[block.bottom] },
    ),
  }))

  var shapes = copy drawn.shapes
  for i, edit shape in shapes {
    shape.levels = Levels { bank_height: Hundredths.units(@heights[i]) }
  }

  Plan { ..drawn, shapes, rules: @rules }
}

// A cover, and the shape that it belongs to.
data Surface { cover: Cover, shape: Int }
data Cell { x: Int, y: Int, surface: Surface, is_new: Bool, slope: Int, height: Int? }

fn Site.cell(self, x: Int, y: Int) -> Cell {
  var height: Int? = none
  var today = Surface { cover: :grass, shape: -1 }
  var proposals = List<(Int, Kind)>()
  for shape, block in @blocks {
    if not (block.left <= x < block.right and block.top <= y < block.bottom) { continue }
    match block.kind {
      :area => height = @heights[shape]
      :existing_roof => today = Surface { cover: :roof, shape }
      :existing_paving => today = Surface { cover: :paving, shape }
      :existing_ditch => today = Surface { cover: :ditch, shape }
      :existing_pond => if today.cover != :ditch { today = Surface { cover: :pond, shape } }
      else => proposals.push((shape, block.kind))
    }
  }

  var surface = today
  for (shape, kind) in proposals {
    match kind {
      :building => surface = Surface { cover: :roof, shape }
      _ if surface.cover == :roof and surface != today => {}
      :paving => surface = Surface { cover: :paving, shape }
      :ditch | :pond if today.cover == :ditch => surface = today
      :ditch => surface = Surface { cover: :ditch, shape }
      :pond if surface.cover != :ditch => surface = Surface { cover: :pond, shape }
      :fill if surface.cover is :ditch | :pond => surface = Surface { cover: :grass, shape }
      else => {}
    }
  }

  was_wet = today.cover is :ditch | :pond
  is_new = surface != today and not (surface.cover == :pond and was_wet)
  slope = if was_wet { @rules.existing_slope } else { @rules.new_slope }
  Cell { x, y, surface, is_new, slope: slope.units, height }
}

// The millimeters between two columns, or two rows.
fn between(lines: [Int], a: Int, b: Int) -> F64 {
  F64(max(0, lines[max(a, b)] - lines[min(a, b) + 1]))
}

// An obstacle, a ditch or a pond, and whether the obstacle is a building.
type Pair = (Int, Int, Bool)

// The millimeters from a cell to the top of the bank of a cell of water.
fn Site.clear(self, cell: Cell, water: Cell) -> Int {
  distance = between(@xs, cell.x, water.x).hypot(between(@ys, cell.y, water.y))
  max(0, geometry.rounded(distance) - water.slope * (water.height else (cell.height else 0)))
}

fn Cell.is_new_pond(self) -> Bool { @surface.cover == :pond and @is_new }

// The cells of the ponds that leave a ditch less than this strip, and of those joined to them.
fn Site.mown_ponds(self, cells: [Cell], strip: Int) -> List<Cell> {
  ponds = cells.filter(cell => cell.is_new_pond())
  in_strips = ponds.filter(pond => {
    cells.any(ditch => ditch.surface.cover == :ditch and @clear(pond, ditch) < strip)
  })

  var mown = ponds.filter(pond => in_strips.any(other => other.surface == pond.surface))
  while ponds.first_where(pond => {
    not mown.has(pond)
      and mown.any(other => (other.x - pond.x).abs() + (other.y - pond.y).abs() == 1)
  }) is some(next) {
    mown.push(next)
  }

  mown
}

// How much room there is between each obstacle and the top of each bank that's mown, however much.
// To be mown, a pond has to lie in a strip that's wider than the board's by `margin`.
fn Site.room(self, margin: Int = 0) -> Map<Pair, Int> {
  cells = List.filled_by(side * side, i => @cell(i % side, i / side))
  ditches = cells.filter(cell => cell.surface.cover == :ditch)
  var room = Map<Pair, Int>()
  for water in ditches + @mown_ponds(cells, @strip() + margin) {
    for cell in cells {
      is_building = cell.surface.cover == :roof
      is_in_the_way = is_building or (cell.is_new_pond() and water.surface.cover == :ditch)
      if not (is_in_the_way and (cell.is_new or water.is_new)) { continue }

      clear = @clear(cell, water)
      pair = (cell.surface.shape, water.surface.shape, is_building)
      room[pair] = min(clear, room.get(pair) else clear)
    }
  }

  room
}

fn reported(plan: Plan) -> Map<Pair, Int> {
  var room = Map<Pair, Int>()
  for finding in findings.list(plan, Review.of(plan)) {
    if finding is :strip_blocked(it) | :strip_cut(it) {
      pair = (it.obstacle, it.ditch, finding.is_problem())
      expect not room.has(pair)
      room[pair] = it.clear_width
    }
  }

  room
}

test "just what stands in a strip is reported, with the room that it leaves" (seed: Int) {
  var rng = random.new(seed)
  site = random_site(edit rng)
  var blocked = site.room()
  blocked.retain((_, clear) => clear < site.strip())
  expect reported(site.plan()) == blocked
}

test "a site has the same strips at any angle, to within 3 mm" (seed: Int) {
  var rng = random.new(seed)
  site = random_site(edit rng)

  // Half of the sites are left almost square to the map, so that their sides are almost level.
  angle = rng.float() * if rng.chance(0.5) { 360.0 } else { 0.01 }
  found = reported(sites.turned(site.plan(), angle))
  strip = site.strip()

  // A pond that's within 3 mm of a strip's edge may fall on either side of it.
  expect [0, -3, 4].any(margin => {
    room = site.room(margin: margin)
    found.all((pair, _) => room.has(pair))
      and room.all((pair, clear) => ((found.get(pair) else strip) - min(clear, strip)).abs() <= 3)
  })
}

// A change to the generator could leave the tests above passing on sites that show nothing.
test "the generated sites often have a building partway into a strip, and one that's clear of it" {
  var rng = random.new(1)
  all = List.filled_by(100, _ => random_site(edit rng))
  expect all.count(site => site.room().any((pair, clear) => pair.2 and 0 < clear < site.strip()))
    > 30
  expect all.count(site => site.room().any((pair, clear) => pair.2 and clear >= site.strip())) > 30
  expect all.count(site => site.room()
      .any((pair, clear) => { site.blocks[pair.1].kind == :pond and clear < site.strip() }))
    > 20
}
