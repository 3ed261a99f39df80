// Points and outlines on the site. Lengths are whole millimeters, so that two shapes which share
// an edge share it exactly. x runs east, and y runs south, as it does on a screen.
import json { Json }

pub const meter = 1000

// The site reaches two kilometers each way from its origin.
pub const site_limit = 2000 * meter

pub type Coordinate = Int where -site_limit <= it <= site_limit

pub data Point { x: Coordinate, y: Coordinate }
pub Point is Json

pub data Segment { from: Point, to: Point }
pub data Bounds { left: Int, top: Int, right: Int, bottom: Int }

// The nearest whole number to a length that has been calculated.
pub fn rounded(length: F64) -> Int {
  claim if 0.0 <= length <= 1e9 { F64(result) >= length - 0.6 }

  length.round().to_int() else panic("a length is finite")
}

// A position between millimeters is a whole number of grains, which a float holds exactly anywhere
// on the site. So a plan measures the same wherever its origin is, as when it's imported again.
pub const grains_per_millimeter = 1_073_741_824.0

fn to_grain(length: F64) -> F64 {
  half_up(length * grains_per_millimeter) / grains_per_millimeter
}

// Unlike `round`, this treats a half the same on either side of the origin.
fn half_up(number: F64) -> F64 { (number + 0.5).floor() }

// The nearest point on the site to a position that has been calculated.
pub fn Point.nearest(x: F64, y: F64) -> Point {
  Point {
    x: half_up(x).to_int_clamped(-site_limit, site_limit),
    y: half_up(y).to_int_clamped(-site_limit, site_limit),
  }
}

pub fn Point.in_meters(x: F64, y: F64) -> Point { Point.nearest(x * F64(meter), y * F64(meter)) }

pub fn Point.position(self) -> (F64, F64) { (F64(@x), F64(@y)) }

pub fn Point.distance_to(self, other: Point) -> F64 {
  claim result >= F64((other.x - @x).abs()) - 0.01
  claim result >= F64((other.y - @y).abs()) - 0.01
  claim 0.0 <= result <= 1e7

  (across, down) = (F64(other.x - @x), F64(other.y - @y))
  (across * across + down * down).sqrt()
}

pub fn Segment.top(self) -> Int { min(@from.y, @to.y) }
pub fn Segment.bottom(self) -> Int { max(@from.y, @to.y) }
pub fn Segment.length(self) -> F64 { @from.distance_to(@to) }

pub fn Segment.millimeters(self) -> Int {
  claim result >= (@to.x - @from.x).abs() and result >= (@to.y - @from.y).abs()

  rounded(@length())
}

// The fraction is from 0 to 1.
pub fn Segment.point_at(self, fraction: F64) -> Point {
  claim @spans(result)

  Point { x: part_way(@from.x, @to.x, fraction), y: part_way(@from.y, @to.y, fraction) }
}

fn part_way(from: Coordinate, to: Coordinate, fraction: F64) -> Coordinate {
  (F64(from) + half_up(fraction * F64(to - from))).to_int_clamped(min(from, to), max(from, to))
}

pub fn Segment.point_nearest(self, point: Point) -> Point {
  claim @spans(result)

  if @from == @to { return @from }

  (across, down) = (@to.x - @from.x, @to.y - @from.y)
  @point_at((F64(@progress_of(point)) / F64(across * across + down * down)).clamp(0.0, 1.0))
}

// Whether the point is in the rectangle that has the segment as a diagonal.
pub spec fn Segment.spans(self, point: Point) -> Bool {
  min(@from.x, @to.x) <= point.x <= max(@from.x, @to.x)
    and min(@from.y, @to.y) <= point.y <= max(@from.y, @to.y)
}

// How far along the segment a point lies, times the segment's length.
pub fn Segment.progress_of(self, point: Point) -> Int {
  (point.x - @from.x) * (@to.x - @from.x) + (point.y - @from.y) * (@to.y - @from.y)
}

// The y at which two segments cross, or none if they're parallel or one only ends on the other. It
// is to the grain, since along a side that's almost level, a millimeter of y is many meters of x.
pub fn Segment.crossing_y(self, other: Segment) -> F64? {
  // Most pairs are far apart, and this is the quickest way to tell.
  if max(@from.x, @to.x) < min(other.from.x, other.to.x) { return none }
  if min(@from.x, @to.x) > max(other.from.x, other.to.x) { return none }

  (start, end) = (other.side_of(@from), other.side_of(@to))
  if not (are_opposite(start, end) and are_opposite(@side_of(other.from), @side_of(other.to))) {
    return none
  }

  // The whole millimeters are divided out first, so that sides which cross at one point all agree.
  (dividend, divisor) = (i128(start.abs()) * i128(@to.y - @from.y), i128((start - end).abs()))
  whole = @from.y + Int(dividend.floor_div(divisor))
  F64(whole) + to_grain(F64(Int(dividend.floor_mod(divisor))) / F64(Int(divisor)))
}

// Where the line of a segment that isn't level has this y. The sum is exact as far as the last
// whole millimeter, so that segments along the same line get the same answer and leave no sliver.
pub fn Segment.x_at(self, y: F64) -> F64 {
  (across, down, whole) = (F64(@to.x - @from.x), F64(@to.y - @from.y), y.floor())
  dividend = across * (whole - F64(@from.y))
  quotient = (dividend / down).floor()
  F64(@from.x)
    + quotient
    + to_grain((dividend - quotient * down) / down + across / down * (y - whole))
}

// This is positive on one side of the segment's line, negative on the other, and zero on it.
pub fn Segment.side_of(self, point: Point) -> Int {
  (@to.x - @from.x) * (point.y - @from.y) - (@to.y - @from.y) * (point.x - @from.x)
}

pub fn Segment.is_in_line_with(self, other: Segment) -> Bool {
  @side_of(other.from) == 0 and @side_of(other.to) == 0
}

fn are_opposite(a: Int, b: Int) -> Bool { (a < 0 and b > 0) or (a > 0 and b < 0) }

// The sides of a closed outline. Side i starts at corner i.
pub fn sides(corners: [Point]) -> List<Segment> {
  List.filled_by(corners.size, i => Segment {
    from: corners[i],
    to: corners[(i + 1) % corners.size],
  })
}

pub fn rectangle(a: Point, b: Point) -> List<Point> {
  [a, Point { x: b.x, y: a.y }, b, Point { x: a.x, y: b.y }]
}

// A point is inside an outline if a ray from it crosses an odd number of the sides.
pub fn encloses(corners: [Point], point: Point) -> Bool {
  crossed = sides(corners).count(side => {
    spans = (side.from.y <= point.y) != (side.to.y <= point.y)
    spans and (side.side_of(point) > 0) == (side.to.y > side.from.y)
  })

  crossed % 2 == 1
}

pub fn Bounds.around(points: [Point]) -> Bounds {
  claim every point in points { result.holds(point) }

  (xs, ys) = (points.map(point => point.x), points.map(point => point.y))
  Bounds {
    left: xs.min() else 0,
    top: ys.min() else 0,
    right: xs.max() else 0,
    bottom: ys.max() else 0,
  }
}

pub spec fn Bounds.holds(self, point: Point) -> Bool {
  @left <= point.x <= @right and @top <= point.y <= @bottom
}

pub fn Bounds.width(self) -> Int { @right - @left }
pub fn Bounds.height(self) -> Int { @bottom - @top }

pub fn Bounds.center(self) -> Point {
  Point.nearest(F64(@left + @right) / 2.0, F64(@top + @bottom) / 2.0)
}

pub fn Bounds.is_within(self, distance: Int, other: Bounds) -> Bool {
  @left - distance <= other.right
    and other.left - distance <= @right
    and @top - distance <= other.bottom
    and other.top - distance <= @bottom
}
