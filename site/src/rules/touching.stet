// Corners are rounded to whole millimeters, so the drawing can't settle whether two outlines that
// run very close were meant to touch. The rule is that a point touches whatever is within 2 mm.
import ./geometry { Bounds, Point, Segment }

// In millimeters.
pub const limit = 2

// Redraws the outlines so that those which touch do so exactly. Corners that touch become one, and
// a side is bent through each corner that touches it.
pub fn welded(outlines: [List<Point>]) -> List<List<Point>> {
  var corners = List<Point>(), merged: List<List<Point>> = outlines
  for edit outline in merged {
    for edit corner in outline { corner = merge(corner, edit corners) }
  }

  corners.sort_by(corner => corner.x)
  merged.map(
    outline => geometry.sides(outline).flat_map(side => [side.from] + bends(side, corners))
  )
}

// Gives the earlier corner that this one touches, or else adds it to them.
fn merge(corner: Point, edit earlier: List<Point>) -> Point {
  found = earlier.first_where(other => {
    -limit <= other.x - corner.x <= limit and other.distance_to(corner) <= F64(limit)
  })

  if found is some(other) { return other }

  earlier.push(corner)
  corner
}

// The corners that a side has to bend through, in order from its start.
fn bends(side: Segment, west_to_east: [Point]) -> List<Point> {
  bounds = Bounds.around([side.from, side.to])
  start = west_to_east.partition_point(corner => corner.x < bounds.left - limit)
  end = west_to_east.partition_point(corner => corner.x <= bounds.right + limit)
  near = west_to_east[start..end].filter(corner => {
    bounds.top - limit <= corner.y <= bounds.bottom + limit
      and corner != side.from
      and corner != side.to
      and touches(corner, side.from.position(), side.to.position())
  })

  // A side that's still straight is left whole, which keeps a large plan quick.
  if near.all(corner => side.side_of(corner) == 0) { return [] }

  near.sorted_by(corner => (side.progress_of(corner), side.side_of(corner)))
}

// Whether a point touches the line between two positions, which needn't be whole millimeters.
pub fn touches(point: Point, from: (F64, F64), to: (F64, F64)) -> Bool {
  (x, y) = (F64(point.x) - from.0, F64(point.y) - from.1)
  (across, down) = (to.0 - from.0, to.1 - from.1)
  along = x * across + y * down
  fraction = if along > 0.0 { min(along / (across * across + down * down), 1.0) } else { 0.0 }

  // The allowance keeps the rounding of floats from deciding a distance of just the limit.
  (x - fraction * across).hypot(y - fraction * down) < F64(limit) + 1e-6
}
