// Divides the site into patches that are the same throughout, and finds which of them touch water.
import ./bands { Band, Slice }
import ./geometry { Point, Segment }
import ./ground { Ground, Layer }
import ./plan { Plan }
import ./touching

// A trapezoid of ground, between two sides that may run on past its top and its bottom. Its `size`
// is in square millimeters, and `layers` has the shapes that lie over it.
pub data Patch {
  left: Segment,
  right: Segment,
  top: F64,
  bottom: F64,
  size: Size,
  layers: List<Layer>,
  ground: Ground,
}

// Two patches, by their positions in the survey, that share a side of this many micrometers. A bank
// is the sum of many contacts. Patches that meet only at a corner aren't in contact.
pub data Contact { a: Size, b: Size, length: Size }

// Contacts are only listed if one of the two patches is water, today or in the plan.
pub data Survey { patches: List<Patch>, contacts: List<Contact> }

// The slices of a band, and the patch that each became a part of.
data Row { slices: [Slice], patches: List<Size> }

pub fn Survey.of(plan: Plan) -> Survey {
  surfaces = plan.shapes.filter(shape => not shape.kind.is_culvert())
  layers = surfaces.map(shape => Layer { id: shape.id, kind: shape.kind })
  all_bands = bands.cut_up(touching.welded(surfaces.map(shape => shape.corners)))

  var survey = Survey { patches: [], contacts: [] }, above = Row { slices: [], patches: [] }
  for band in all_bands {
    row = Row { slices: band.slices, patches: survey.add_band(band, above, layers) }
    survey.add_contacts_along(row, band)
    survey.add_contacts_between(above, row, band.top)
    above = row
  }

  survey
}

// Most slices just carry on the one above them. Adding those to its patch keeps a large plan quick.
fn Survey.add_band(edit self, band: Band, above: Row, layers: [Layer]) -> List<Size> {
  var row = List<Size>()
  for slice in band.slices {
    if above.slices.find_where(upper => slice.carries_on(upper)) is some(i) {
      @patches[above.patches[i]].lengthen(slice, band)
      row.push(above.patches[i])
    } else {
      row.push(@patches.size)
      @patches.push(Patch.of(slice, band, layers))
    }
  }

  row
}

fn Patch.of(slice: Slice, band: Band, all_layers: [Layer]) -> Patch {
  var layers = List<Layer>()
  for i, layer in all_layers {
    if slice.is_inside[i] { layers.push(layer) }
  }

  Patch {
    left: slice.left.line,
    right: slice.right.line,
    top: band.top,
    bottom: band.bottom,
    size: band.size_of(slice),
    ground: Ground.under(layers),
    layers,
  }
}

fn Patch.lengthen(edit self, slice: Slice, band: Band) {
  @bottom = band.bottom
  @size += band.size_of(slice)
}

// Each slice of a band touches the next one along the cut between them. If their sides aren't in
// line, they only meet at a corner, and the wedge between them was too thin to make a slice.
fn Survey.add_contacts_along(edit self, row: Row, band: Band) {
  for i in 1..row.slices.size {
    (a, b, line) = (row.patches[i - 1], row.patches[i], row.slices[i].left.line)
    if @is_wanted(a, b) and line.is_in_line_with(row.slices[i - 1].right.line) {
      share = (band.bottom - band.top) / F64((line.to.y - line.from.y).abs())
      @add_contact(a, b, share * line.length())
    }
  }
}

// The patches that end at y touch those that begin there, wherever they overlap from west to east.
fn Survey.add_contacts_between(edit self, above: Row, below: Row, y: F64) {
  ended = above.patches.filter(a => @patches[a].bottom == y)
  begun = below.patches.filter(b => @patches[b].top == y)
  for a in ended {
    for b in begun {
      if @is_wanted(a, b) and overlap(@patches[a], @patches[b], y) is some(width) {
        @add_contact(a, b, width)
      }
    }
  }
}

// Sides that cross at y leave just a corner between them, however their floats were rounded.
fn overlap(upper: Patch, lower: Patch, y: F64) -> F64? {
  (lefts, rights) = ([upper.left, lower.left], [upper.right, lower.right])
  width = min(rights[0].x_at(y), rights[1].x_at(y)) - max(lefts[0].x_at(y), lefts[1].x_at(y))
  if width <= 0.0 or lefts.any(left => rights.any(right => left.crossing_y(right) == y)) {
    return none
  }

  width
}

fn Survey.is_wanted(self, a: Size, b: Size) -> Bool {
  @patches[a].is_ever_water() or @patches[b].is_ever_water()
}

fn Survey.add_contact(edit self, a: Size, b: Size, millimeters: F64) {
  @contacts.push(Contact { a, b, length: geometry.rounded(millimeters * 1000.0) })
}

fn Patch.is_ever_water(self) -> Bool { @ground.before.is_water() or @ground.after.is_water() }

pub fn Patch.is_under(self, shape: Int) -> Bool { @layers.any(layer => layer.id == shape) }

// Clockwise from the northwest.
fn Patch.exact_corners(self) -> [(F64, F64); 4] {
  [
    (@left.x_at(@top), @top),
    (@right.x_at(@top), @top),
    (@right.x_at(@bottom), @bottom),
    (@left.x_at(@bottom), @bottom),
  ]
}

pub fn Patch.corners(self) -> List<Point> { @exact_corners().map(((x, y)) => Point.nearest(x, y)) }

// Whether the point is in the patch, or touches one of its sides.
pub fn Patch.holds(self, point: Point) -> Bool {
  (x, y) = point.position()
  if @top <= y <= @bottom and @left.x_at(y) <= x <= @right.x_at(y) { return true }

  corners = @exact_corners()
  for i, corner in corners {
    if touching.touches(point, corner, corners[(i + 1) % 4]) { return true }
  }

  false
}
