// Divides the site into patches that are the same throughout, and finds which of them touch water.
import ./bands { Band, Slice }
import ./geometry { Point, Segment }
import ./ground { Ground, Layer }
import ./plan { Plan }

// A trapezoid of ground, between two sides that may run on past its top and its bottom. Its `size`
// is in square millimeters, and `layers` has the shapes that lie over it.
pub data Patch {
  left: Segment,
  right: Segment,
  top: F64,
  bottom: F64,
  size: Size,
  layers: List<Layer>,
  ground: Ground,
}

// Two patches, by their positions in the survey, that share a side of this many micrometers. A bank
// is the sum of many contacts. Patches that meet only at a corner aren't in contact.
pub data Contact { a: Size, b: Size, length: Size }

// In millimeters. A corner can come out as a side, through the rounding of floats, but the flattest
// sides that fit on the site only make it a tenth of this.
const shortest_contact = 0.01

// Contacts are only listed if one of the two patches is water, today or in the plan.
pub data Survey { patches: List<Patch>, contacts: List<Contact> }

// The slices of a band, and the patch that each became a part of.
data Row { slices: [Slice], patches: List<Size> }

pub fn Survey.of(plan: Plan) -> Survey {
  surfaces = plan.shapes.filter(shape => not shape.kind.is_culvert())
  layers = surfaces.map(shape => Layer { id: shape.id, kind: shape.kind })
  all_bands = bands.cut_up(surfaces.map(shape => shape.corners))

  var survey = Survey { patches: [], contacts: [] }, above = Row { slices: [], patches: [] }
  for band in all_bands {
    row = Row { slices: band.slices, patches: survey.add_band(band, above, layers) }
    survey.add_contacts_along(row, band)
    survey.add_contacts_between(above, row, band.top)
    above = row
  }

  survey
}

// Most slices just carry on the one above them. Adding those to its patch keeps a large plan quick.
fn Survey.add_band(edit self, band: Band, above: Row, layers: [Layer]) -> List<Size> {
  var row = List<Size>()
  for slice in band.slices {
    if above.slices.find_where(upper => slice.carries_on(upper)) is some(i) {
      @patches[above.patches[i]].lengthen(slice, band)
      row.push(above.patches[i])
    } else {
      row.push(@patches.size)
      @patches.push(Patch.of(slice, band, layers))
    }
  }

  row
}

fn Patch.of(slice: Slice, band: Band, all_layers: [Layer]) -> Patch {
  var layers = List<Layer>()
  for i, layer in all_layers {
    if slice.is_inside[i] { layers.push(layer) }
  }

  Patch {
    left: slice.left.line,
    right: slice.right.line,
    top: band.top,
    bottom: band.bottom,
    size: band.size_of(slice),
    ground: Ground.under(layers),
    layers,
  }
}

fn Patch.lengthen(edit self, slice: Slice, band: Band) {
  @bottom = band.bottom
  @size += band.size_of(slice)
}

// Each slice of a band touches the next one along the cut between them.
fn Survey.add_contacts_along(edit self, row: Row, band: Band) {
  for i in 1..row.slices.size {
    line = row.slices[i].left.line
    length = line.length() * (band.bottom - band.top) / F64((line.to.y - line.from.y).abs())
    @add_contact(row.patches[i - 1], row.patches[i], length)
  }
}

// A band touches the one above it wherever their slices overlap from west to east.
fn Survey.add_contacts_between(edit self, above: Row, below: Row, y: F64) {
  var i = 0, j = 0
  while above.slices.get(i) is some(upper) and below.slices.get(j) is some(lower) {
    west_end = max(upper.left.line.x_at(y), lower.left.line.x_at(y))
    (upper_end, lower_end) = (upper.right.line.x_at(y), lower.right.line.x_at(y))
    @add_contact(above.patches[i], below.patches[j], min(upper_end, lower_end) - west_end)
    if upper_end <= lower_end { i += 1 } else { j += 1 }
  }
}

fn Survey.add_contact(edit self, a: Size, b: Size, millimeters: F64) {
  if a == b or millimeters < shortest_contact { return }

  if @patches[a].is_ever_water() or @patches[b].is_ever_water() {
    @contacts.push(Contact { a, b, length: geometry.rounded(millimeters * 1000.0) })
  }
}

fn Patch.is_ever_water(self) -> Bool { @ground.before.is_water() or @ground.after.is_water() }

pub fn Patch.is_under(self, shape: Int) -> Bool { @layers.any(layer => layer.id == shape) }

// To the nearest millimeter, clockwise from the northwest.
pub fn Patch.corners(self) -> List<Point> {
  [(@left, @top), (@right, @top), (@right, @bottom), (@left, @bottom)].map(
    ((side, y)) => Point.nearest(side.x_at(y), y)
  )
}

// Whether the point is in the patch, or within a millimeter of its sides.
pub fn Patch.holds(self, point: Point) -> Bool {
  (x, y) = (F64(point.x), F64(point.y))
  @top <= y <= @bottom and @left.x_at(y) - 1.0 <= x <= @right.x_at(y) + 1.0
}
