// Cuts overlapping outlines into pieces that don't overlap.
//
// A line is drawn from west to east through every corner, and through every point where two sides
// cross. In the band between two such lines the sides run straight and keep their order, so they
// cut it into trapezoids, each of which is wholly inside or wholly outside each outline.
import ./geometry { Point, Segment, grains_per_millimeter }

// Where a side of an outline crosses a band. `x` is at the band's middle, and is in grains, so
// that it tells two sides apart even in the thinnest wedge.
pub data Cut { outline: Size, side: Size, line: Segment, x: Int }

// The part of a band between two cuts. `inside` has the outlines that it's in, in order.
pub data Slice { left: Cut, right: Cut, inside: List<Size> }

pub data Band { top: F64, bottom: F64, slices: List<Slice> }

data Side { id: Size, outline: Size, line: Segment }

// The bands of a large plan wouldn't fit in memory together, so each is cut when it's asked for.
// `near` has the sides that reach into each block of bands.
pub type Bands { limits: List<F64>, near: List<List<Side>> }

const bands_per_block = 32

pub fn cut_up(outlines: [List<Point>]) -> Bands {
  var sides = List<Side>()
  for outline, corners in outlines {
    for line in geometry.sides(corners) { sides.push(Side { id: sides.size, outline, line }) }
  }

  limits = band_limits(sides)
  var near = List.filled(limits.size / bands_per_block + 1, List<Side>())
  for side in sides {
    first = limits.partition_point(y => y < F64(side.line.top()))
    last = limits.partition_point(y => y < F64(side.line.bottom()))
    for block in first / bands_per_block..=last / bands_per_block { near[block].push(side) }
  }

  Bands { limits, near }
}

pub fn Bands.count(self) -> Size { max(0, @limits.size - 1) }

// The bands run from north to south, and each begins where the one before it ends.
pub fn Bands.at(self, index: Int) -> Band {
  (top, bottom) = (@limits[index], @limits[index + 1])
  cuts = @near[index / bands_per_block].filter_map(side => side.cut(top, bottom))
  Band { top, bottom, slices: slice_band(cuts.sorted_by(cut => cut.x)) }
}

// They're in order, and none repeats.
fn band_limits(sides: [Side]) -> List<F64> {
  var found = List<F64>(), open = List<Segment>()
  for line in sides.map(side => side.line).sorted_by(line => line.top()) {
    found.push(F64(line.from.y))
    open.retain(earlier => earlier.bottom() >= line.top())
    for earlier in open {
      if line.crossing_y(earlier) is some(y) { found.push(y) }
    }

    open.push(line)
  }

  found.sort_with((a, b) => a < b)
  var limits = List<F64>()
  for y in found {
    if limits.last() != y { limits.push(y) }
  }

  limits
}

fn Side.cut(self, top: F64, bottom: F64) -> Cut? {
  if F64(@line.top()) > top or F64(@line.bottom()) < bottom { return none }

  x = geometry.rounded(@line.x_at((top + bottom) / 2.0) * grains_per_millimeter)
  Cut { outline: @outline, side: @id, line: @line, x }
}

// Walks along a band from west to east. Each cut leads into its outline, or out of it again.
fn slice_band(cuts: [Cut]) -> List<Slice> {
  proved require every i in 0..cuts.size {
    every j in 0..i { cuts[j].x <= cuts[i].x }
  }

  // The slices leave no gap and don't overlap, and they reach from the first cut to the last.
  claim every slice in result { slice.left.x < slice.right.x }
  claim every i in 1..result.size { result[i - 1].right.x == result[i].left.x }
  claim if cuts.size > 0 and cuts[0].x < cuts[cuts.size - 1].x {
    result.first()?.left.x == cuts[0].x and result.last()?.right.x == cuts[cuts.size - 1].x
  }

  // No side runs through a slice, and each slice knows just which outlines it's in.
  claim every slice in result {
    every cut in cuts { cut.x <= slice.left.x or cut.x >= slice.right.x }
  }

  claim every slice in result { knows_its_outlines(slice, cuts) }

  var slices = List<Slice>(), inside = List<Size>()
  for i, right in cuts {
    invariant if i > 0 and cuts[0].x < cuts[i - 1].x {
      slices.first()?.left.x == cuts[0].x and slices.last()?.right.x == cuts[i - 1].x
    } else {
      slices.is_empty()
    }

    invariant is_in_order(inside) and every outline: Size {
      inside.has(outline) == (cuts[..i].count(cut => cut.outline == outline) % 2 == 1)
    }

    invariant every slice in slices { knows_its_outlines(slice, cuts) }

    if i > 0 and cuts[i - 1].x < right.x {
      proof cuts_to_the_west(cuts, i)
      slices.push(Slice { left: cuts[i - 1], right, inside })
    }

    cross(right.outline, edit inside)
  }

  slices
}

fn cross(outline: Size, edit inside: List<Size>) {
  proved require is_in_order(inside)
  claim is_in_order(inside)
  claim every other: Size {
    inside.has(other) == ((old inside).has(other) != (other == outline))
  }

  at = inside.find_where(other => other >= outline) else inside.size
  if inside.get(at) == outline { _ = inside.remove(at) } else { inside.insert(at, outline) }
}

spec fn is_in_order(outlines: [Size]) -> Bool {
  every i in 0..outlines.size {
    every j in 0..i { outlines[j] < outlines[i] }
  }
}

// A point is inside an outline if an odd number of its sides lie to the west.
spec fn knows_its_outlines(slice: Slice, cuts: [Cut]) -> Bool {
  is_in_order(slice.inside) and every outline: Size {
    slice.inside.has(outline)
      == (cuts.count(cut => cut.outline == outline and cut.x <= slice.left.x) % 2 == 1)
  }
}

// The cuts that the walk has passed are just those to the west of where it is.
proof fn cuts_to_the_west(cuts: [Cut], passed: Int) {
  require 0 < passed < cuts.size
  require every i in 0..cuts.size { (cuts[i].x <= cuts[passed - 1].x) == (i < passed) }
  claim every outline: Size {
    cuts.count(cut => cut.outline == outline and cut.x <= cuts[passed - 1].x)
      == cuts[..passed].count(cut => cut.outline == outline)
  }
}

// In square millimeters.
pub fn Band.size_of(self, slice: Slice) -> Int {
  geometry.rounded(F64(slice.right.x - slice.left.x) / grains_per_millimeter * (@bottom - @top))
}

// Whether this slice lies between the same two sides, and in the same outlines, as one above it.
pub fn Slice.carries_on(self, upper: Slice) -> Bool {
  @left.side == upper.left.side and @right.side == upper.right.side and @inside == upper.inside
}
