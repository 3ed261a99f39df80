// Which part of the site the map shows.
import extra/gestures { Motion, Placement }
import ../rules/geometry { Bounds, Point }
import ./document

// The limits of the zoom, in pixels to a meter.
const least_scale = 0.1
const most_scale = 80.0

// The placement's unit is a meter.
pub var placement = Placement { scale: 3.0 }
pub var size = (800.0, 600.0)

// The whole site is kept in view as the window changes, until someone pans or zooms.
var framed: Bounds? = document.saved.bounds()

// How many millimeters of the site one pixel covers.
pub live pixel = F64(geometry.meter) / @placement.scale
pub live can_zoom_in = @placement.scale < most_scale
pub live can_zoom_out = @placement.scale > least_scale

pub fn follow(motion: Motion) {
  @framed = none
  @placement.follow(motion, min_scale: least_scale, max_scale: most_scale)
}

pub fn zoom(factor: F64) {
  follow(Motion { x: @size.0 / 2.0, y: @size.1 / 2.0, scale: factor })
}

// Looks a step further east or south. A step is 80 pixels.
pub fn pan(east: F64, south: F64) {
  follow(Motion { x: 0.0, y: 0.0, dx: -80.0 * east, dy: -80.0 * south })
}

pub fn show_all() { frame(document.saved.bounds()) }

pub fn resize(width: F64, height: F64) {
  @size = (width, height)
  if @framed is some(bounds) { frame(bounds) }
}

pub fn frame(bounds: Bounds) {
  (width, height) = @size
  margin = min(width / 30.0, 32.0)
  across = (width - 2.0 * margin) / max(in_meters(bounds.width()), 20.0)
  down = (height - 2.0 * margin) / max(in_meters(bounds.height()), 20.0)
  scale = min(across, down).clamp(least_scale, most_scale)
  center = bounds.center()
  @placement = Placement {
    x: width / 2.0 - in_meters(center.x) * scale,
    y: height / 2.0 - in_meters(center.y) * scale,
    scale,
  }

  @framed = bounds
}

pub fn bring_into_view(point: Point) {
  x = @placement.x + in_meters(point.x) * @placement.scale
  y = @placement.y + in_meters(point.y) * @placement.scale
  if 0.0 <= x <= @size.0 and 0.0 <= y <= @size.1 { return }

  follow(Motion { x, y, dx: @size.0 / 2.0 - x, dy: @size.1 / 2.0 - y })
}

fn in_meters(millimeters: Int) -> F64 { F64(millimeters) / F64(geometry.meter) }

pub fn point_under(x: F64, y: F64) -> Point {
  (east, south) = @placement.point_under(x, y)
  Point.in_meters(east, south)
}
