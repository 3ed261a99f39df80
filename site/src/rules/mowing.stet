// A mowing machine drives along a strip on each side of a ditch, which starts at the top of the
// bank.
import ./geometry { Bounds, Segment }
import ./ground { Ground }
import ./plan { Plan }
import ./survey { Patch }

// A building or a new pond that lies in a ditch's strip. `gap` is the shortest line from it to the
// water, and `clear_width` is how many millimeters of the strip are left there.
pub data Obstruction { obstacle: Int, ditch: Int, gap: Segment, clear_width: Int }

// A piece of a ditch or of an obstacle.
data Piece { shape: Int, is_new: Bool, sides: List<Segment>, bounds: Bounds, bank_width: Int }

// Gives the narrowest place between each obstacle and each ditch. Paving can be driven on, a ditch
// that's filled needs no mowing, and the plan isn't blamed for what's already in the way.
pub fn obstructions(plan: Plan, patches: [Patch]) -> List<Obstruction> {
  ditches =
    patches.filter(patch => patch.ground.after == :ditch).map(patch => Piece.of(patch, plan))
  obstacles = patches.filter(patch => is_obstacle(patch.ground)).map(patch => Piece.of(patch, plan))

  var narrowest = Map<(Int, Int), Obstruction>()
  for obstacle in obstacles {
    for ditch in ditches {
      is_near = obstacle.bounds.is_within(ditch.bank_width + strip_width(plan), ditch.bounds)
      if not (is_near and (obstacle.is_new or ditch.is_new)) { continue }

      gap = shortest_line(obstacle.sides, ditch.sides)
      clear_width = max(0, geometry.rounded(gap.length()) - ditch.bank_width)
      pair = (obstacle.shape, ditch.shape)
      if clear_width < (narrowest.get(pair)?.clear_width else strip_width(plan)) {
        narrowest[pair] = Obstruction {
          obstacle: obstacle.shape,
          ditch: ditch.shape,
          gap,
          clear_width,
        }
      }
    }
  }

  narrowest.values()
}

fn is_obstacle(ground: Ground) -> Bool {
  ground.after == :roof or (ground.after == :pond and ground.is_new_water())
}

fn Piece.of(patch: Patch, plan: Plan) -> Piece {
  ground = patch.ground
  is_new = if ground.after == :ditch {
    ground.before != :ditch
  } else {
    ground.changed_by is not none
  }

  layers = patch.layers.filter(layer => layer.kind.cover == ground.after)
  layer = layers.last_where(layer => layer.kind.is_proposed == is_new)
    else (layers.last() else panic("a cover comes from a layer"))
  corners = patch.corners()
  Piece {
    shape: layer.id,
    is_new,
    sides: geometry.sides(corners),
    bounds: Bounds.around(corners),
    bank_width: bank_width(plan, ground),
  }
}

// Pieces don't overlap, so the shortest line between two of them ends at a corner of one.
fn shortest_line(a: [Segment], b: [Segment]) -> Segment {
  lines = lines_from_corners(a, b) + lines_from_corners(b, a)
  lines.min_by(line => geometry.rounded(line.length())) else panic("a piece has sides")
}

fn lines_from_corners(own: [Segment], other: [Segment]) -> List<Segment> {
  own.flat_map(start => other.map(side => Segment {
    from: start.from,
    to: side.point_nearest(start.from),
  }))
}

// In millimeters.
pub fn strip_width(plan: Plan) -> Int { plan.rules.strip_width.units * 100 }

// The millimeters from this water's edge to the top of its bank. Outside the areas, no height is
// known.
pub fn bank_width(plan: Plan, water: Ground) -> Int {
  area = plan.shape(water.area else return 0) else return 0
  slope = if water.before.is_water() { plan.rules.existing_slope } else { plan.rules.new_slope }
  slope.units * area.levels.bank_height.units
}
