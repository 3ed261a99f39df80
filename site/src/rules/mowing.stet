// A mowing machine drives along a strip on each side of a ditch, which starts at the top of the
// bank. A new pond that's in its way gets a strip of its own.
import ./flow { Link }
import ./geometry { Bounds, Point, Segment }
import ./ground { Ground }
import ./plan { Height, Plan, Slope }
import ./survey { Patch, Survey }

part proofs/mowing

// A building or a new pond that lies in the strip of `ditch`, which may be a pond that has one.
// `gap` is the shortest line from it to the water, and `clear_width` is how many millimeters of the
// strip are left there.
pub data Obstruction { obstacle: Int, ditch: Int, gap: Segment, clear_width: Int }

pub type Obstacle = building | new_pond

// A piece of water or of an obstacle. The bank height is its area's, if it's in one.
type Piece {
  shape: Int,
  is_new: Bool,
  sides: List<Segment>,
  bounds: Bounds,
  slope: Slope,
  bank_height: Height?,
}
  claim @sides.size == 4
  claim every side in @sides { @bounds.holds(side.from) and @bounds.holds(side.to) }

// The narrowest place between each obstacle and each ditch or pond in whose strip it lies. Paving
// can be driven on, a ditch that's filled needs no mowing, and the plan isn't blamed for what's
// already in the way.
pub data Obstructions { buildings: List<Obstruction>, ponds: List<Obstruction> }

pub fn Obstructions.of(plan: Plan, survey: Survey) -> Obstructions {
  spec patches = survey.patches

  // All that stands in a strip is reported, with no more room than it leaves anywhere, and nothing
  // else is. A pond is only in the way of a ditch.
  claim every obstacle in patches {
    every ditch in patches {
      if ditch.ground.after == :ditch and is_in_strip(plan, :new_pond, obstacle, ditch) {
        is_reported(result.ponds, plan, obstacle, ditch)
      }
    }
  }

  claim every found in result.ponds {
    any ditch in patches {
      ditch.ground.after == :ditch and is_due_to(found, plan, :new_pond, patches, ditch)
    }
  }

  claim every obstacle in patches {
    every i, water in patches {
      if has_strip(plan, survey, i) and is_in_strip(plan, :building, obstacle, water) {
        is_reported(result.buildings, plan, obstacle, water)
      }
    }
  }

  claim every found in result.buildings {
    any i, water in patches {
      has_strip(plan, survey, i) and is_due_to(found, plan, :building, patches, water)
    }
  }

  ditches = survey.patches.filter(patch => patch.ground.after == :ditch)
  ponds = beside(plan, ditches, survey.patches, :new_pond)
  prove every pond: Int? {
    ponds.any(it => pond == it.obstacle) == lies_in_a_strip(plan, survey.patches, pond)
  }

  prove every i in 0..survey.patches.size {
    is_mown(survey, ponds, i) == has_strip(plan, survey, i)
  }

  Obstructions { buildings: beside(plan, mown(survey, ponds), survey.patches, :building), ponds }
}

// Whether the patch is a ditch, or new pond water that's joined by shared sides to a pond which
// lies in a ditch's strip.
pub spec fn has_strip(plan: Plan, survey: Survey, patch: Int) -> Bool {
  survey.patches.get(patch)?.ground.after == :ditch or any source, pond in survey.patches {
    is_obstacle(pond.ground, :new_pond)
      and lies_in_a_strip(plan, survey.patches, pond.ground.changed_by)
      and flow.are_linked(patch, source, pond_links(survey))
  }
}

pub spec fn lies_in_a_strip(plan: Plan, patches: [Patch], pond: Int?) -> Bool {
  any part in patches {
    part.ground.changed_by == pond and any ditch in patches {
      ditch.ground.after == :ditch and is_in_strip(plan, :new_pond, part, ditch)
    }
  }
}

// The water that has a strip, given the ponds that lie in a ditch's. The machine has to go round
// those, and round all the new pond water that they run into.
pub fn mown(survey: Survey, ponds: [Obstruction]) -> List<Patch> {
  claim every i, patch in survey.patches {
    if is_mown(survey, ponds, i) {
      any water in result { identical(water, patch) }
    }
  }

  claim every water in result {
    any i, patch in survey.patches { identical(water, patch) and is_mown(survey, ponds, i) }
  }

  patches = survey.patches
  is_source = patches.map(patch => {
    is_obstacle(patch.ground, :new_pond) and ponds.any(it => patch.ground.changed_by == it.obstacle)
  })

  is_mown_pond = flow.reached(is_source, pond_links(survey))
  prove every i, patch in patches {
    is_mown(survey, ponds, i) == (patch.ground.after == :ditch or is_mown_pond[i])
  }

  var found = List<Patch>()
  for i, patch in patches {
    if patch.ground.after == :ditch or is_mown_pond[i] { found.push(patch) }
  }

  found
}

// The sides that one patch of new pond water shares with another.
fn pond_links(survey: Survey) -> List<Link> {
  claim every link: Link {
    result.has(link)
      == ((any contact in survey.contacts { contact.a == link.a and contact.b == link.b })
        and [link.a, link.b].all(i => {
          survey.patches.get(i)?.ground.after == :pond
            and survey.patches.get(i)?.ground.before is some(:grass | :paving | :roof)
        }))
  }

  links = survey.contacts.map(contact => Link { a: contact.a, b: contact.b })
  links.filter(link => {
    is_obstacle(survey.patches[link.a].ground, :new_pond)
      and is_obstacle(survey.patches[link.b].ground, :new_pond)
  })
}

// The obstacles of this kind that lie within a strip's width of this water.
fn beside(plan: Plan, waters: [Patch], patches: [Patch], kind: Obstacle) -> List<Obstruction> {
  claim every obstacle in patches {
    every water in waters {
      if is_in_strip(plan, kind, obstacle, water) { is_reported(result, plan, obstacle, water) }
    }
  }

  claim every found in result {
    any water in waters { is_due_to(found, plan, kind, patches, water) }
  }

  obstacles = pieces(plan, patches, ground => is_obstacle(ground, kind))
  narrowest_places(
    obstacles,
    pieces(plan, waters, ground => ground.after.is_water()),
    strip_width(plan),
  )
}

pub spec fn is_reported(all: [Obstruction], plan: Plan, obstacle: Patch, water: Patch) -> Bool {
  any found in all {
    names(found, obstacle, water) and found.clear_width <= room_between(plan, obstacle, water)
  }
}

pub spec fn is_due_to(
  found: Obstruction,
  plan: Plan,
  kind: Obstacle,
  patches: [Patch],
  water: Patch,
) -> Bool {
  any obstacle in patches {
    is_in_strip(plan, kind, obstacle, water)
      and names(found, obstacle, water)
      and found.clear_width == room_between(plan, obstacle, water)
  }
}

// Whether the first patch is such an obstacle and the second is water, the plan makes at least one
// of them, and there's less room between them than the board asks of a strip.
pub spec fn is_in_strip(plan: Plan, kind: Obstacle, obstacle: Patch, water: Patch) -> Bool {
  is_that_kind = match kind {
    :building => obstacle.ground.after == :roof
    :new_pond =>
      obstacle.ground.after == :pond and obstacle.ground.before is :grass | :paving | :roof
  }

  is_new_water = match water.ground.after {
    :ditch => water.ground.before != :ditch
    :pond => water.ground.changed_by is not none
    else => return false
  }

  is_that_kind
    and (obstacle.ground.changed_by is not none or is_new_water)
    and room_between(plan, obstacle, water) < plan.rules.strip_width.units * 100
}

// The millimeters from an obstacle to the top of a ditch's bank.
pub spec fn room_between(plan: Plan, obstacle: Patch, ditch: Patch) -> Int {
  gap = shortest_line(geometry.sides(obstacle.corners()), geometry.sides(ditch.corners()))
  max(0, gap.millimeters() - bank_width(plan, ditch.ground, obstacle.ground.area))
}

// Whether the obstruction blames shapes that lie over these two patches and give them their covers.
pub spec fn names(found: Obstruction, obstacle: Patch, ditch: Patch) -> Bool {
  gives_cover(found.obstacle, obstacle) and gives_cover(found.ditch, ditch)
}

pub spec fn gives_cover(shape: Int, patch: Patch) -> Bool {
  (any layer in patch.layers { layer.id == shape and layer.kind.cover == patch.ground.after })
    and if is_obstacle(patch.ground, :new_pond) { patch.ground.changed_by == shape }
}

fn narrowest_places(obstacles: [Piece], ditches: [Piece], strip: Int) -> List<Obstruction> {
  claim every obstacle in obstacles {
    every ditch in ditches {
      if blocks(obstacle, ditch, strip) {
        any found in result {
          found.obstacle == obstacle.shape
            and found.ditch == ditch.shape
            and found.clear_width <= room(obstacle, ditch)
        }
      }
    }
  }

  claim every found in result { is_real(found, obstacles, ditches, strip) }

  var narrowest = Map<(Int, Int), Obstruction>()
  for i, obstacle in obstacles {
    invariant every pair, found in narrowest {
      pair == (found.obstacle, found.ditch) and is_real(found, obstacles, ditches, strip)
    }

    invariant every done in obstacles[..i] {
      every ditch in ditches { is_noted(done, ditch, strip, narrowest) }
    }

    for j, ditch in ditches {
      invariant every pair, found in narrowest {
        pair == (found.obstacle, found.ditch) and is_real(found, obstacles, ditches, strip)
      }

      invariant every done in obstacles[..i] {
        every other in ditches { is_noted(done, other, strip, narrowest) }
      }

      invariant every done in ditches[..j] { is_noted(obstacle, done, strip, narrowest) }

      bank = ditch.bank_toward(obstacle)
      is_near = obstacle.bounds.is_within(bank + strip, ditch.bounds)
      prove if not is_near { room(obstacle, ditch) >= strip } by {
        far_apart(obstacle, ditch, bank + strip)
      }

      if not (is_near and (obstacle.is_new or ditch.is_new)) { continue }

      gap = shortest_line(obstacle.sides, ditch.sides)
      clear_width = max(0, gap.millimeters() - bank)
      pair = (obstacle.shape, ditch.shape)
      if clear_width < (narrowest.get(pair)?.clear_width else strip) {
        narrowest[pair] = Obstruction {
          obstacle: obstacle.shape,
          ditch: ditch.shape,
          gap,
          clear_width,
        }
      }
    }
  }

  narrowest.values()
}

fn is_obstacle(ground: Ground, kind: Obstacle) -> Bool {
  match kind {
    :building => ground.after == :roof
    :new_pond => ground.after == :pond and ground.is_new_water()
  }
}

fn pieces(plan: Plan, patches: [Patch], is_wanted: fn(Ground) -> Bool) -> List<Piece> {
  claim every patch in patches {
    if is_wanted(patch.ground) {
      any piece in result { stands_for(piece, patch, plan) }
    }
  }

  claim every piece in result {
    any patch in patches { is_wanted(patch.ground) and stands_for(piece, patch, plan) }
  }

  var found = List<Piece>()
  for patch in patches {
    if is_wanted(patch.ground) { found.push(Piece.of(patch, plan)) }
  }

  found
}

fn Piece.of(patch: Patch, plan: Plan) -> Piece {
  claim stands_for(result, patch, plan)

  ground = patch.ground
  is_new = if ground.after == :ditch {
    ground.before != :ditch
  } else {
    ground.changed_by is not none
  }

  layers = patch.layers.filter(layer => layer.kind.cover == ground.after)
  layer = layers.last_where(layer => layer.kind.is_proposed == is_new)
    else (layers.last() else panic("a cover comes from a layer"))
  corners = patch.corners()
  Piece {
    shape: layer.id,
    is_new,
    sides: geometry.sides(corners),
    bounds: Bounds.around(corners),
    slope: slope_of(plan, ground),
    bank_height: height_in(plan, ground.area),
  }
}

fn Piece.bank_toward(self, obstacle: Piece) -> Int {
  run(@slope, @bank_height, obstacle.bank_height)
}

// Pieces don't overlap, so the shortest line between two of them ends at a corner of one.
fn shortest_line(a: [Segment], b: [Segment]) -> Segment {
  require a.size == 4 and b.size == 4
  claim never panics
  claim runs_from_corner(result, a, b) or runs_from_corner(result, b, a)
  claim every own in a {
    every other in b {
      result.millimeters() <= line_to(other, own.from).millimeters()
        and result.millimeters() <= line_to(own, other.from).millimeters()
    }
  }

  lines = lines_from_corners(a, b) + lines_from_corners(b, a)
  lines.min_by(line => line.millimeters()) else panic("a piece has sides")
}

fn lines_from_corners(own: [Segment], other: [Segment]) -> List<Segment> {
  claim every line in result { runs_from_corner(line, own, other) }
  claim every start in own {
    every side in other { result.has(line_to(side, start.from)) }
  }

  own.flat_map(start => other.map(side => Segment {
    from: start.from,
    to: side.point_nearest(start.from),
  }))
}

// In millimeters.
pub fn strip_width(plan: Plan) -> Int { plan.rules.strip_width.units * 100 }

// The millimeters from this water's edge to the top of its bank, as seen from an area or from
// outside them all.
pub fn bank_width(plan: Plan, water: Ground, seen_from: Int?) -> Int {
  // The bank has the slope of a new one only where the water is new. It has the height of its own
  // area, or else of the one that it's seen from, or else none.
  spec slope = if water.before is :ditch | :pond {
    plan.rules.existing_slope
  } else {
    plan.rules.new_slope
  }

  claim if plan.shapes.first_where(shape => shape.id == water.area) is some(own) {
    result == own.levels.bank_height.units * slope.units
  } else if plan.shapes.first_where(shape => shape.id == seen_from) is some(other) {
    result == other.levels.bank_height.units * slope.units
  } else {
    result == 0
  }

  run(slope_of(plan, water), height_in(plan, water.area), height_in(plan, seen_from))
}

fn run(slope: Slope, own_height: Height?, other_height: Height?) -> Int {
  height = own_height else (other_height else return 0)
  slope.units * height.units
}

fn slope_of(plan: Plan, water: Ground) -> Slope {
  if water.before.is_water() { plan.rules.existing_slope } else { plan.rules.new_slope }
}

fn height_in(plan: Plan, area: Int?) -> Height? { plan.shape(try area)?.levels.bank_height }
