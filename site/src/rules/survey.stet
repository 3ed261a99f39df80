// Divides the site into patches that are the same throughout, and finds which of them touch water.
import ./bands { Band, Cut }
import ./geometry { Point }
import ./ground { Ground, Layer }
import ./plan { Plan }

// A trapezoid of ground. Its `size` is in square millimeters, and `layers` has the shapes over it.
pub data Patch {
  top: Int,
  bottom: Int,
  left: Cut,
  right: Cut,
  size: Size,
  layers: List<Layer>,
  ground: Ground,
}

// Two patches, by their positions in the survey, that share a side of this many millimeters.
// Patches that meet only at a corner aren't in contact.
pub data Contact { a: Size, b: Size, length: Size }

// Contacts are only listed if one of the two patches is water, today or in the plan.
pub data Survey { patches: List<Patch>, contacts: List<Contact> }

pub fn Survey.of(plan: Plan) -> Survey {
  surfaces = plan.shapes.filter(shape => not shape.kind.is_culvert())
  layers = surfaces.map(shape => Layer { id: shape.id, kind: shape.kind })

  var survey = Survey { patches: [], contacts: [] }, previous_start = 0
  for band in bands.cut_up(surfaces.map(shape => shape.corners)) {
    start = survey.patches.size
    survey.add_patches(band, layers)
    survey.add_contacts_along(start)
    survey.add_contacts_between(previous_start, start)
    previous_start = start
  }

  survey
}

fn Survey.add_patches(edit self, band: Band, all_layers: [Layer]) {
  for slice in band.slices {
    var layers = List<Layer>()
    for i, layer in all_layers {
      if slice.is_inside[i] { layers.push(layer) }
    }

    @patches.push(Patch {
      top: band.top,
      bottom: band.bottom,
      left: slice.left,
      right: slice.right,
      size: band.size_of(slice),
      ground: Ground.under(layers),
      layers,
    })
  }
}

// Each patch of the latest band touches the next one along the cut between them.
fn Survey.add_contacts_along(edit self, start: Size) {
  for i in start + 1..@patches.size {
    patch = @patches[i]
    (across, down) = (F64(patch.left.bottom_x - patch.left.top_x), F64(patch.bottom - patch.top))
    @add_contact(i - 1, i, geometry.rounded((across * across + down * down).sqrt()))
  }
}

// The latest band touches the one above it wherever their patches overlap from west to east.
fn Survey.add_contacts_between(edit self, previous_start: Size, start: Size) {
  var above = previous_start, below = start
  while above < start and below < @patches.size {
    (upper, lower) = (@patches[above], @patches[below])
    upper_ends_first = upper.right.bottom_x < lower.right.top_x
    overlap =
      min(upper.right.bottom_x, lower.right.top_x) - max(upper.left.bottom_x, lower.left.top_x)
    @add_contact(above, below, overlap)
    if upper_ends_first { above += 1 } else { below += 1 }
  }
}

fn Survey.add_contact(edit self, a: Size, b: Size, length: Int) {
  if length > 0 and (@patches[a].is_ever_water() or @patches[b].is_ever_water()) {
    @contacts.push(Contact { a, b, length })
  }
}

fn Patch.is_ever_water(self) -> Bool { @ground.before.is_water() or @ground.after.is_water() }

pub fn Patch.is_under(self, shape: Int) -> Bool { @layers.any(layer => layer.id == shape) }

pub fn Patch.corners(self) -> List<Point> {
  [
    Point { x: @left.top_x, y: @top },
    Point { x: @right.top_x, y: @top },
    Point { x: @right.bottom_x, y: @bottom },
    Point { x: @left.bottom_x, y: @bottom },
  ]
}

// Whether the point is in the patch, or within a millimeter of its sides.
pub fn Patch.holds(self, point: Point) -> Bool {
  if point.y < @top or point.y > @bottom { return false }

  fraction = F64(point.y - @top) / F64(@bottom - @top)
  left = F64(@left.top_x) + fraction * F64(@left.bottom_x - @left.top_x)
  right = F64(@right.top_x) + fraction * F64(@right.bottom_x - @right.top_x)
  left - 1.0 <= F64(point.x) <= right + 1.0
}
