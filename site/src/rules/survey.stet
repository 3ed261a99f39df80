// Divides the site into patches that are the same throughout, and finds which of them touch water.
import ./bands { Band, Slice }
import ./geometry { Point, Segment }
import ./ground { Ground, Layer }
import ./plan { Plan }

// A trapezoid of ground, between two sides that each run from its top to its bottom. Its `size` is
// in square millimeters, and `layers` has the shapes that lie over it.
pub data Patch { left: Segment, right: Segment, size: Size, layers: List<Layer>, ground: Ground }

// Two patches, by their positions in the survey, that share a side of this many millimeters.
// Patches that meet only at a corner aren't in contact.
pub data Contact { a: Size, b: Size, length: Size }

// Contacts are only listed if one of the two patches is water, today or in the plan.
pub data Survey { patches: List<Patch>, contacts: List<Contact> }

// The slices of a band, and the patch that each became a part of.
data Row { slices: [Slice], patches: List<Size> }

pub fn Survey.of(plan: Plan) -> Survey {
  surfaces = plan.shapes.filter(shape => not shape.kind.is_culvert())
  layers = surfaces.map(shape => Layer { id: shape.id, kind: shape.kind })
  all_bands = bands.cut_up(surfaces.map(shape => shape.corners))

  var survey = Survey { patches: [], contacts: [] }, above = Row { slices: [], patches: [] }
  for band in all_bands {
    row = Row { slices: band.slices, patches: survey.add_band(band, above, layers) }
    survey.add_contacts_along(row, band.bottom - band.top)
    survey.add_contacts_between(above, row)
    above = row
  }

  survey
}

// Most slices just carry on the one above them. Adding those to its patch keeps a large plan quick.
fn Survey.add_band(edit self, band: Band, above: Row, layers: [Layer]) -> List<Size> {
  var row = List<Size>()
  for slice in band.slices {
    if above.slices.find_where(upper => slice.carries_on(upper)) is some(i) {
      @patches[above.patches[i]].lengthen(slice, band)
      row.push(above.patches[i])
    } else {
      row.push(@patches.size)
      @patches.push(Patch.of(slice, band, layers))
    }
  }

  row
}

fn Patch.of(slice: Slice, band: Band, all_layers: [Layer]) -> Patch {
  var layers = List<Layer>()
  for i, layer in all_layers {
    if slice.is_inside[i] { layers.push(layer) }
  }

  Patch {
    left: band.line_of(slice.left),
    right: band.line_of(slice.right),
    size: band.size_of(slice),
    ground: Ground.under(layers),
    layers,
  }
}

fn Patch.lengthen(edit self, slice: Slice, band: Band) {
  @left.to = band.line_of(slice.left).to
  @right.to = band.line_of(slice.right).to
  @size += band.size_of(slice)
}

// Each slice of a band touches the next one along the cut between them.
fn Survey.add_contacts_along(edit self, row: Row, height: Int) {
  for i in 1..row.slices.size {
    cut = row.slices[i].left
    length = F64(cut.bottom_x - cut.top_x).hypot(F64(height))
    @add_contact(row.patches[i - 1], row.patches[i], geometry.rounded(length))
  }
}

// A band touches the one above it wherever their slices overlap from west to east.
fn Survey.add_contacts_between(edit self, above: Row, below: Row) {
  var i = 0, j = 0
  while above.slices.get(i) is some(upper) and below.slices.get(j) is some(lower) {
    east_end = min(upper.right.bottom_x, lower.right.top_x)
    @add_contact(
      above.patches[i],
      below.patches[j],
      east_end - max(upper.left.bottom_x, lower.left.top_x),
    )
    if upper.right.bottom_x == east_end { i += 1 } else { j += 1 }
  }
}

fn Survey.add_contact(edit self, a: Size, b: Size, length: Int) {
  if a != b and length > 0 and (@patches[a].is_ever_water() or @patches[b].is_ever_water()) {
    @contacts.push(Contact { a, b, length })
  }
}

fn Patch.is_ever_water(self) -> Bool { @ground.before.is_water() or @ground.after.is_water() }

pub fn Patch.is_under(self, shape: Int) -> Bool { @layers.any(layer => layer.id == shape) }

pub fn Patch.corners(self) -> List<Point> { [@left.from, @right.from, @right.to, @left.to] }

// Whether the point is in the patch, or within a millimeter of its sides.
pub fn Patch.holds(self, point: Point) -> Bool {
  (top, bottom) = (@left.from.y, @left.to.y)
  if point.y < top or point.y > bottom { return false }

  fraction = F64(point.y - top) / F64(bottom - top)
  @left.point_at(fraction).x - 1 <= point.x <= @right.point_at(fraction).x + 1
}
