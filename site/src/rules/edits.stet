// The changes that can be made to a plan's shapes. One that would flatten a shape leaves it as it
// was.
import json { Json }
import ./bands
import ./geometry { Bounds, Point, site_limit }
import ./plan { Hole, Kind, Plan, Shape }
import ./touching

// Whether the corners make a shape of this kind that has some size, apart from its holes.
pub fn is_drawable(kind: Kind, corners: [Point], holes: [Hole] = []) -> Bool {
  if kind.is_culvert() { return corners.size == 2 and corners[0] != corners[1] }

  if corners.size < 3 { return false }

  // It's cut up as the survey will cut it, so that nothing is taken which would measure nothing.
  cut = bands.cut_up(touching.welded([corners] + holes.map(hole => hole)))
  for i in 0..cut.count() {
    if cut.at(i).slices.any(slice => slice.inside == [0]) { return true }
  }

  false
}

// A shape for this plan, with an id and a name that no other has.
pub fn new_shape(plan: Plan, kind: Kind, corners: [Point]) -> Shape? {
  if not is_drawable(kind, corners) { return none }

  var id = 1, number = 1
  while plan.shape(id) is not none { id += 1 }
  while plan.shapes.any(shape => shape.name == "{kind.label} {number}") { number += 1 }

  Shape { id, name: "{kind.label} {number}", kind, corners }
}

// The shape takes the place of the one with its id, or else goes on top.
pub fn with_shape(plan: Plan, shape: Shape) -> Plan {
  if plan.shape(shape.id) is none { return on_top(plan, shape) }
  Plan {
    ..plan,
    shapes: plan.shapes.map(other => if other.id == shape.id { shape } else { other }),
  }
}

pub fn without(plan: Plan, id: Int) -> Plan {
  Plan { ..plan, shapes: plan.shapes.filter(shape => shape.id != id) }
}

pub fn on_top(plan: Plan, shape: Shape) -> Plan {
  Plan { ..plan, shapes: without(plan, shape.id).shapes + [shape] }
}

pub fn at_bottom(plan: Plan, shape: Shape) -> Plan {
  Plan { ..plan, shapes: [shape] + without(plan, shape.id).shapes }
}

// The shape with this outline and these holes, or none if that would flatten it.
pub fn reshaped(shape: Shape, corners: [Point], holes: [Hole]) -> Shape? {
  if not is_drawable(shape.kind, corners, holes: holes) { return none }
  Shape { ..shape, corners, holes }
}

// Moves each corner of the outline and of the holes.
fn redrawn(shape: Shape, move: fn(Point) -> Point) -> Shape {
  Shape {
    ..shape,
    corners: shape.corners.map(move),
    holes: shape.holes.map(hole => hole.map(move)),
  }
}

// The shape stops at the edge of the site, and isn't squashed against it.
pub fn moved(shape: Shape, east: Int, south: Int) -> Shape {
  bounds = Bounds.around(shape.all_corners())
  across = east.clamp(-site_limit - bounds.left, site_limit - bounds.right)
  down = south.clamp(-site_limit - bounds.top, site_limit - bounds.bottom)
  redrawn(shape, corner => Point { x: corner.x + across, y: corner.y + down })
}

// Presses of Turn on one shape. It's always turned from where it lay before the first, so that
// rounding doesn't build up.
pub data Turning is Json { original: Shape, degrees: Int } where 0 <= degrees < 360

pub fn Turning.shape(self) -> Shape { turned(@original, F64(@degrees)) }

// One more press, which carries on from the earlier ones if the shape is as they left it.
pub fn Turning.of(shape: Shape, degrees: Int, earlier: Turning?) -> Turning {
  if earlier is some(so_far) and so_far.shape() == shape {
    return Turning { ..so_far, degrees: (so_far.degrees + degrees).floor_mod(360) }
  }

  Turning { original: shape, degrees: degrees.floor_mod(360) }
}

// Turns the shape clockwise about the average of its corners.
pub fn turned(shape: Shape, degrees: F64) -> Shape {
  angle = degrees.to_radians()
  count = F64(shape.corners.size)
  middle_x = F64(shape.corners.sum(corner => Int(corner.x))) / count
  middle_y = F64(shape.corners.sum(corner => Int(corner.y))) / count
  placed(shape, corner => {
    (x, y) = (F64(corner.x) - middle_x, F64(corner.y) - middle_y)
    (middle_x + x * angle.cos() - y * angle.sin(), middle_y + x * angle.sin() + y * angle.cos())
  })
}

// Stretches the shape to this many millimeters each way, keeping its northwest limits.
pub fn resized(shape: Shape, width: Int, height: Int) -> Shape {
  bounds = Bounds.around(shape.corners)
  across = F64(width) / F64(max(bounds.width(), 1))
  down = F64(height) / F64(max(bounds.height(), 1))
  placed(shape, corner => {
    (x, y) = (F64(corner.x - bounds.left), F64(corner.y - bounds.top))
    (F64(bounds.left) + x * across, F64(bounds.top) + y * down)
  })
}

// Puts the shape's corners at new positions, all slid as far as it takes to lie on the site. One
// that's too large for the site is left as it was.
fn placed(shape: Shape, position: fn(Point) -> (F64, F64)) -> Shape {
  positions = shape.all_corners().map(position)
  east = slide_onto_site(positions.map(((x, _)) => geometry.rounded(x))) else return shape
  south = slide_onto_site(positions.map(((_, y)) => geometry.rounded(y))) else return shape
  changed = redrawn(shape, corner => {
    (x, y) = position(corner)
    Point { x: geometry.rounded(x) + east, y: geometry.rounded(y) + south }
  })

  reshaped(shape, changed.corners, changed.holes) else shape
}

fn slide_onto_site(coordinates: [Int]) -> Int? {
  (low, high) = (try coordinates.min(), try coordinates.max())
  if high - low > 2 * site_limit { return none }

  max(0, -site_limit - low) + min(0, site_limit - high)
}

// A corner that several areas share moves in all of them, so that no gap opens along their
// boundary. That goes for the hole that one of them fills, too.
pub fn with_corner_moved(plan: Plan, shape: Shape, from: Point, to: Point) -> Plan {
  Plan {
    ..plan,
    shapes: plan.shapes.map(other => {
      follows = other.id == shape.id or (shape.kind == :area and other.kind == :area)
      if not (follows and other.all_corners().has(from)) { return other }

      changed = redrawn(other, corner => if corner == from { to } else { corner })
      reshaped(other, changed.corners, changed.holes) else other
    }),
  }
}

pub fn with_corner_added(shape: Shape, side: Size, corner: Point) -> Shape {
  var corners = shape.corners
  corners.insert(min(side + 1, corners.size), corner)
  reshaped(shape, corners, shape.holes) else shape
}

// An outline can pass through one point twice, and this takes every corner that's there.
pub fn without_corners_at(shape: Shape, point: Point) -> Shape {
  reshaped(shape, shape.corners.filter(corner => corner != point), shape.holes) else shape
}

// This takes just the one corner, even if another is at the same point.
pub fn without_nth_corner(shape: Shape, index: Int) -> Shape {
  reshaped(shape, shape.corners[..index] + shape.corners[index + 1..], shape.holes) else shape
}
