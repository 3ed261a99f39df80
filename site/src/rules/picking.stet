// What a pointer on the map is pointing at. `reach` is how near it has to be, in millimeters.
import ./geometry { Point }
import ./plan { Plan, Shape }

// A handle is on a corner, or in the middle of a side, where dragging it makes a new corner.
pub data Handle { at: Point, side: Size? = none }

// A short side gets no handle, so that there's room to take hold of the shape itself.
pub fn handles(shape: Shape, reach: F64) -> List<Handle> {
  var found = shape.corners.map(at => Handle { at })
  for side, line in geometry.sides(shape.corners) {
    if not shape.kind.is_culvert() and line.length() > 5.0 * reach {
      found.push(Handle { at: line.point_at(0.5), side })
    }
  }

  found
}

pub fn handle_at(shape: Shape, point: Point, reach: F64) -> Handle? {
  near = handles(shape, reach).filter(handle => handle.at.distance_to(point) <= reach)
  near.min_by(handle => geometry.rounded(handle.at.distance_to(point)))
}

// Culverts are drawn over everything and areas under it. Between those, a proposed building is
// picked, since it's always shown, or else the top shape. A click in a hole is never on its shape.
pub fn shape_at(shapes: [Shape], point: Point, reach: F64) -> Shape? {
  hits = shapes.filter(shape => {
    shape.encloses(point) or (is_near(shape, point, reach) and not shape.has_hole_at(point))
  })

  hits.reversed().max_by(shape => {
    is_inside = shape.encloses(point)
    (shape.kind.is_culvert(), shape.kind != :area, is_inside, is_inside and shape.kind == :building)
  })
}

fn is_near(shape: Shape, point: Point, reach: F64) -> Bool {
  geometry.sides(shape.corners).any(side => side.point_nearest(point).distance_to(point) <= reach)
}

// The grid gets finer as the map is zoomed in.
pub fn grid_step(reach: F64) -> Int {
  if reach < 600.0 { 100 } else if reach < 1800.0 { 500 } else { 1000 }
}

pub fn to_grid(millimeters: Int, reach: F64) -> Int {
  step = grid_step(reach)
  (millimeters + step / 2).floor_div(step) * step
}

// A point goes to a corner that's within reach, other than the one that's being moved, or else to
// the grid.
pub fn snap(plan: Plan, point: Point, reach: F64, moving: Point? = none) -> Point {
  corners = plan.shapes.flat_map(shape => shape.all_corners())
  near = corners.filter(corner => corner != moving and corner.distance_to(point) <= reach)
  near.min_by(corner => geometry.rounded(corner.distance_to(point)))
    else Point { x: to_grid(point.x, reach), y: to_grid(point.y, reach) }
}
