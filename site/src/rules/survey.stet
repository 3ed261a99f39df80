// Divides the site into patches that are the same throughout, and finds which of them touch water.
import ./bands { Band, Bands, Slice }
import ./geometry { Point, Segment }
import ./ground { Ground, Layer }
import ./plan { Plan, Shape }
import ./room
import ./touching

// A trapezoid of ground, between two sides that may run on past its top and its bottom. Its `size`
// is in square millimeters, and `layers` has the shapes that lie over it.
pub type Patch {
  pub readonly left: Segment,
  pub readonly right: Segment,
  pub readonly top: F64,
  pub readonly bottom: F64,
  pub readonly size: Size,
  pub readonly layers: List<Layer>,
  pub readonly ground: Ground,
}
  claim @ground == Ground.under(@layers)

// Two patches, by their positions in the survey, that share a side of this many micrometers. A bank
// is the sum of many contacts. Patches that meet only at a corner aren't in contact.
// `a` is to the west or the north of `b`. Where new water meets grass, `with_room` is as much of
// the length as has room for a bank.
pub data Contact { a: Size, b: Size, length: Size, with_room: Size = 0 } where with_room <= length

// Contacts are only listed if one of the two patches is water, today or in the plan.
pub data Survey { patches: List<Patch>, contacts: List<Contact> }

// The slices of a band, and the patch that each became a part of.
data Row { slices: List<Slice>, patches: List<Size> }

// The outline of a shape, or of one of its holes.
data Ring { layer: Layer, is_hole: Bool, corners: List<Point> }

pub fn Survey.of(plan: Plan) -> Survey {
  spec drawn = rings_of(plan)
  spec drawn_bands = bands.cut_up(touching.welded(drawn.map(ring => ring.corners)))

  // Joining slices into patches loses nothing, counts nothing twice, and moves no ground from under
  // one stack of shapes to another.
  claim every stack: List<Layer> {
    size_of_patches(result.patches, stack)
      == size_of_bands(drawn_bands, drawn_bands.count(), drawn, stack)
  }

  claim lie_under(result.patches, drawn)

  // No ground is ticked unless a shape is.
  claim plan.shapes.any(shape => shape.is_ticked)
    or every patch in result.patches { not patch.ground.is_ticked }

  rings = rings_of(plan)
  all_bands = bands.cut_up(touching.welded(rings.map(ring => ring.corners)))

  var survey = Survey { patches: [], contacts: [] }, above = Row { slices: [], patches: [] }
  for at in 0..all_bands.count() {
    invariant is_filed(above.slices, above.patches, survey.patches, rings)
    invariant lie_under(survey.patches, rings)
    invariant every stack: List<Layer> {
      size_of_patches(survey.patches, stack) == size_of_bands(all_bands, at, rings, stack)
    }

    band = all_bands.at(at)
    row = Row { slices: band.slices, patches: survey.add_band(band, above, rings) }
    survey.add_contacts_along(row, band)
    survey.add_contacts_between(above, row, band.top)
    above = row
  }

  proof ticks_come_from_shapes(plan, survey.patches)
  survey.contacts = room.measured(plan, survey.patches, joined_up(survey.contacts))
  survey
}

// From the bottom shape up.
fn rings_of(plan: Plan) -> List<Ring> {
  claim result
      .filter(ring => not ring.is_hole)
      .map(ring => (ring.layer.id, ring.layer.kind, ring.layer.is_ticked, ring.corners))
    == plan.shapes
      .filter(shape => not shape.kind.is_culvert())
      .map(shape => (shape.id, shape.kind, shape.is_ticked, shape.corners))

  claim every shape in plan.shapes {
    every hole in shape.holes { result.has(Ring.of(shape, hole, is_hole: true)) }
  }

  claim every ring in result {
    not ring.is_hole or any shape in plan.shapes {
      any hole in shape.holes { ring == Ring.of(shape, hole, is_hole: true) }
    }
  }

  claim plan.shapes.any(shape => shape.is_ticked)
    or every ring in result { not ring.layer.is_ticked }

  surfaces = plan.shapes.filter(shape => not shape.kind.is_culvert())
  outlines = surfaces.map(shape => Ring.of(shape, shape.corners, is_hole: false))
  outlines + plan.shapes.flat_map(shape => holes_of(shape))
}

fn holes_of(shape: Shape) -> List<Ring> {
  claim every hole in shape.holes { result.has(Ring.of(shape, hole, is_hole: true)) }
  claim every ring in result {
    ring.is_hole and any hole in shape.holes { ring == Ring.of(shape, hole, is_hole: true) }
  }

  shape.holes.map(hole => Ring.of(shape, hole, is_hole: true))
}

fn Ring.of(shape: Shape, corners: [Point], is_hole: Bool) -> Ring {
  Ring {
    layer: Layer { id: shape.id, kind: shape.kind, is_ticked: shape.is_ticked },
    is_hole,
    corners,
  }
}

// Two patches that lie side by side get a contact in each band, and this makes those into one.
fn joined_up(contacts: [Contact]) -> List<Contact> {
  var lengths = Map<(Size, Size), Size>()
  for contact in contacts {
    lengths.get_or_insert((contact.a, contact.b), 0) += contact.length
  }

  lengths.map((pair, length) => Contact { a: pair.0, b: pair.1, length })
}

// Whether the patches lie under these shapes and no others.
spec fn lie_under(patches: [Patch], rings: [Ring]) -> Bool {
  every patch in patches {
    every layer in patch.layers {
      any ring in rings { not ring.is_hole and ring.layer == layer }
    }
  }
}

proof fn ticks_come_from_shapes(plan: Plan, patches: [Patch]) {
  require lie_under(patches, rings_of(plan))
  claim plan.shapes.any(shape => shape.is_ticked)
    or every patch in patches { not patch.ground.is_ticked }
}

spec fn size_of_patches(patches: [Patch], stack: [Layer]) -> Int {
  patches.sum(patch => if patch.layers == stack { patch.size } else { 0 })
}

spec fn size_of_bands(all: Bands, count: Int, rings: [Ring], stack: [Layer]) -> Int {
  range_list(0, count).sum(i => size_of_slices(all.at(i).slices, all.at(i), rings, stack))
}

spec fn size_of_slices(slices: [Slice], band: Band, rings: [Ring], stack: [Layer]) -> Int {
  slices.sum(slice => if layers_over(slice.inside, rings) == stack {
    band.size_of(slice)
  } else {
    0
  })
}

// The shapes that have a slice inside their outline and in none of their holes, from the bottom up.
spec fn layers_over(inside: [Size], rings: [Ring]) -> [Layer] {
  claim every layer in result {
    any ring in rings { not ring.is_hole and ring.layer == layer }
  }

  around = inside.filter_map(i => rings.get(i))
  around
    .filter(ring => not around.any(other => other.is_hole and other.layer == ring.layer))
    .map(ring => ring.layer)
}

// Whether each slice has become part of a patch that lies under just the same shapes.
spec fn is_filed(slices: [Slice], row: [Size], patches: [Patch], rings: [Ring]) -> Bool {
  row.size == slices.size and every i in 0..row.size {
    row[i] < patches.size and patches[row[i]].layers == layers_over(slices[i].inside, rings)
  }
}

// Most slices just carry on the one above them. Adding those to its patch keeps a large plan quick.
fn Survey.add_band(edit self, band: Band, above: Row, rings: [Ring]) -> List<Size> {
  proved require is_filed(above.slices, above.patches, @patches, rings)
  claim is_filed(band.slices, result, @patches, rings)
  claim if lie_under(old @patches, rings) { lie_under(@patches, rings) }
  claim every stack: List<Layer> {
    size_of_patches(@patches, stack)
      == size_of_patches(old @patches, stack) + size_of_slices(band.slices, band, rings, stack)
  }

  // The slices that carry on keep their order, so each search starts after the last one's find.
  var row = List<Size>(), next = 0
  for at, slice in band.slices {
    // A slice only ever adds to a patch that's under the same shapes, which is why no ground moves.
    invariant is_filed(band.slices[..at], row, @patches, rings)
    invariant if lie_under(old @patches, rings) { lie_under(@patches, rings) }
    invariant every stack: List<Layer> {
      size_of_patches(@patches, stack)
        == size_of_patches(old @patches, stack)
          + size_of_slices(band.slices[..at], band, rings, stack)
    }

    if above.slices[next..].find_where(upper => slice.carries_on(upper)) is some(skipped) {
      patch = above.patches[next + skipped]
      @patches[patch].lengthen(slice, band)
      row.push(patch)
      next += skipped + 1
    } else {
      row.push(@patches.size)
      @patches.push(Patch.of(slice, band, rings))
    }
  }

  row
}

fn Patch.of(slice: Slice, band: Band, rings: [Ring]) -> Patch {
  claim result.layers == layers_over(slice.inside, rings)
  claim result.size == band.size_of(slice)

  around = slice.inside.map(i => rings[i])
  prove around == slice.inside.filter_map(i => rings.get(i))
  holes = around.filter(ring => ring.is_hole)
  solid = around.filter(ring => not holes.any(hole => hole.layer == ring.layer))
  proof filter_same(
    around,
    ring => not holes.any(hole => hole.layer == ring.layer),
    ring => not around.any(other => other.is_hole and other.layer == ring.layer),
  )
  layers = solid.map(ring => ring.layer)
  Patch {
    left: slice.left.line,
    right: slice.right.line,
    top: band.top,
    bottom: band.bottom,
    size: band.size_of(slice),
    ground: Ground.under(layers),
    layers,
  }
}

fn Patch.lengthen(edit self, slice: Slice, band: Band) {
  @bottom = band.bottom
  @size += band.size_of(slice)
}

// Each slice of a band touches the next one along the cut between them. If their sides aren't in
// line, they only meet at a corner, and the wedge between them was too thin to make a slice.
fn Survey.add_contacts_along(edit self, row: Row, band: Band) {
  for i in 1..row.slices.size {
    (a, b, line) = (row.patches[i - 1], row.patches[i], row.slices[i].left.line)
    if @is_wanted(a, b) and line.is_in_line_with(row.slices[i - 1].right.line) {
      share = (band.bottom - band.top) / F64((line.to.y - line.from.y).abs())
      @add_contact(a, b, share * line.length())
    }
  }
}

// The patches that end at y touch those that begin there, wherever they overlap from west to east.
fn Survey.add_contacts_between(edit self, above: Row, below: Row, y: F64) {
  ended = above.patches.filter(a => @patches[a].bottom == y)
  begun = below.patches.filter(b => @patches[b].top == y)
  for a in ended {
    for b in begun {
      if @is_wanted(a, b) and overlap(@patches[a], @patches[b], y) is some(width) {
        @add_contact(a, b, width)
      }
    }
  }
}

// Sides that cross at y leave just a corner between them, however their floats were rounded.
fn overlap(upper: Patch, lower: Patch, y: F64) -> F64? {
  (lefts, rights) = ([upper.left, lower.left], [upper.right, lower.right])
  width = min(rights[0].x_at(y), rights[1].x_at(y)) - max(lefts[0].x_at(y), lefts[1].x_at(y))
  if width <= 0.0 or lefts.any(left => rights.any(right => left.crossing_y(right) == y)) {
    return none
  }

  width
}

fn Survey.is_wanted(self, a: Size, b: Size) -> Bool {
  @patches[a].is_ever_water() or @patches[b].is_ever_water()
}

fn Survey.add_contact(edit self, a: Size, b: Size, millimeters: F64) {
  @contacts.push(Contact { a, b, length: geometry.rounded(millimeters * 1000.0) })
}

fn Patch.is_ever_water(self) -> Bool { @ground.before.is_water() or @ground.after.is_water() }

pub fn Patch.is_under(self, shape: Int) -> Bool { @layers.any(layer => layer.id == shape) }

// The ends of the side that this patch shares with one to its east or its south. The other patch is
// on the left, going from the first end to the second.
pub fn Patch.side_shared_with(self, other: Patch) -> ((F64, F64), (F64, F64)) {
  (top, bottom) = (max(@top, other.top), min(@bottom, other.bottom))
  if top < bottom {
    return ((@right.x_at(top), top), (@right.x_at(bottom), bottom))
  }

  west = max(@left.x_at(top), other.left.x_at(top))
  east = min(@right.x_at(top), other.right.x_at(top))
  ((east, top), (west, top))
}

// Clockwise from the northwest.
pub fn Patch.exact_corners(self) -> [(F64, F64); 4] {
  [
    (@left.x_at(@top), @top),
    (@right.x_at(@top), @top),
    (@right.x_at(@bottom), @bottom),
    (@left.x_at(@bottom), @bottom),
  ]
}

pub fn Patch.corners(self) -> List<Point> { @exact_corners().map(((x, y)) => Point.nearest(x, y)) }

// Whether the point is in the patch, or touches one of its sides.
pub fn Patch.holds(self, point: Point) -> Bool {
  (x, y) = point.position()

  // Most patches are far to the north or south, and this is the quickest way to tell.
  reach = F64(touching.limit + 1)
  if y < @top - reach or y > @bottom + reach { return false }

  if @top <= y <= @bottom and @left.x_at(y) <= x <= @right.x_at(y) { return true }

  corners = @exact_corners()
  for i, corner in corners {
    if touching.touches(point, corner, corners[(i + 1) % 4]) { return true }
  }

  false
}
