// Cuts overlapping outlines into pieces that don't overlap.
//
// A line is drawn from west to east through every corner, and through every point where two sides
// cross. In the band between two such lines the sides run straight and keep their order, so they
// cut it into trapezoids, each of which is wholly inside or wholly outside each outline.
import ./geometry { Point, Segment }

// Where a side of an outline crosses a band. `x` is at the band's middle, and is in picometers, so
// that it tells two sides apart even in the thinnest wedge.
pub data Cut { outline: Size, side: Size, line: Segment, x: Int }

const picometers_per_millimeter = 1e9

// The part of a band between two cuts. `is_inside` has an entry for each outline.
pub data Slice { left: Cut, right: Cut, is_inside: List<Bool> }

pub data Band { top: F64, bottom: F64, slices: List<Slice> }

data Side { id: Size, outline: Size, line: Segment }

// The bands run from north to south, and each begins where the one before it ends.
pub fn cut_up(outlines: [List<Point>]) -> List<Band> {
  var sides = List<Side>()
  for outline, corners in outlines {
    for line in geometry.sides(corners) { sides.push(Side { id: sides.size, outline, line }) }
  }

  limits = band_limits(sides)
  var bands = List<Band>()
  for i in 1..limits.size {
    (top, bottom) = (limits[i - 1], limits[i])
    if top == bottom { continue }

    cuts = sides.filter_map(side => side.cut(top, bottom))
    bands.push(Band {
      top,
      bottom,
      slices: slice_band(cuts.sorted_by(cut => cut.x), outlines.size),
    })
  }

  bands
}

// They're in order, and may repeat.
fn band_limits(sides: [Side]) -> List<F64> {
  var limits = List<F64>()
  for i, side in sides {
    limits.push(F64(side.line.from.y))
    for earlier in sides[..i] {
      if side.line.crossing_y(earlier.line) is some(y) { limits.push(y) }
    }
  }

  limits.sort_with((a, b) => a < b)
  limits
}

fn Side.cut(self, top: F64, bottom: F64) -> Cut? {
  (from, to) = (@line.from, @line.to)
  if F64(min(from.y, to.y)) > top or F64(max(from.y, to.y)) < bottom { return none }

  x = geometry.rounded(@line.x_at((top + bottom) / 2.0) * picometers_per_millimeter)
  Cut { outline: @outline, side: @id, line: @line, x }
}

// Walks along a band from west to east. Each cut leads into its outline, or out of it again.
fn slice_band(cuts: [Cut], outline_count: Size) -> List<Slice> {
  proved require every i in 0..cuts.size {
    every j in 0..i { cuts[j].x <= cuts[i].x }
  }

  // The slices leave no gap and don't overlap, and they reach from the first cut to the last.
  claim every slice in result { slice.left.x < slice.right.x }
  claim every i in 1..result.size { result[i - 1].right.x == result[i].left.x }
  claim if cuts.size > 0 and cuts[0].x < cuts[cuts.size - 1].x {
    result.first()?.left.x == cuts[0].x and result.last()?.right.x == cuts[cuts.size - 1].x
  }

  // No side runs through a slice, and each slice knows just which outlines it's in.
  claim every slice in result {
    every cut in cuts { cut.x <= slice.left.x or cut.x >= slice.right.x }
  }

  claim every slice in result { knows_its_outlines(slice, cuts, outline_count) }

  var slices = List<Slice>(), is_inside = List.filled(outline_count, false)
  for i, right in cuts {
    invariant if i > 0 and cuts[0].x < cuts[i - 1].x {
      slices.first()?.left.x == cuts[0].x and slices.last()?.right.x == cuts[i - 1].x
    } else {
      slices.is_empty()
    }

    invariant is_inside.size == outline_count and every outline in 0..outline_count {
      is_inside[outline] == (cuts[..i].count(cut => cut.outline == outline) % 2 == 1)
    }

    invariant every slice in slices { knows_its_outlines(slice, cuts, outline_count) }

    if i > 0 and cuts[i - 1].x < right.x {
      proof cuts_to_the_west(cuts, i)
      slices.push(Slice { left: cuts[i - 1], right, is_inside })
    }

    is_inside[right.outline] = not is_inside[right.outline]
  }

  slices
}

// A point is inside an outline if an odd number of its sides lie to the west.
spec fn knows_its_outlines(slice: Slice, cuts: [Cut], outline_count: Int) -> Bool {
  slice.is_inside.size == outline_count and every outline in 0..outline_count {
    slice.is_inside[outline]
      == (cuts.count(cut => cut.outline == outline and cut.x <= slice.left.x) % 2 == 1)
  }
}

// The cuts that the walk has passed are just those to the west of where it is.
proof fn cuts_to_the_west(cuts: [Cut], passed: Int) {
  require 0 < passed < cuts.size
  require every i in 0..cuts.size { (cuts[i].x <= cuts[passed - 1].x) == (i < passed) }
  claim every outline: Size {
    cuts.count(cut => cut.outline == outline and cut.x <= cuts[passed - 1].x)
      == cuts[..passed].count(cut => cut.outline == outline)
  }
}

// In square millimeters.
pub fn Band.size_of(self, slice: Slice) -> Int {
  geometry.rounded(F64(slice.right.x - slice.left.x) / picometers_per_millimeter * (@bottom - @top))
}

// Whether this slice lies between the same two sides, and in the same outlines, as one above it.
pub fn Slice.carries_on(self, upper: Slice) -> Bool {
  @left.side == upper.left.side
    and @right.side == upper.right.side
    and @is_inside == upper.is_inside
}
