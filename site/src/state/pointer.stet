// What a press, a drag and a tap on the map do.
import extra/gestures
import ../rules/edits
import ../rules/geometry { Point }
import ../rules/picking { Handle }
import ../rules/plan { Plan, Shape }
import ./camera
import ./document
import ./editor
import ./typing

// What a press took hold of. A shape is kept as it was then, so that rounding doesn't build up.
type Grip = map | body(Shape, from: Point) | handle(Shape, Handle) | new_shape(from: Point)

var pointers = gestures.Pointers.new()
var taps = gestures.Taps.new()
var grip = Grip.map
var plan_at_press: Plan? = none
var is_touch = false

// Where the next corner would go, while a tool is in hand.
pub var aim: Point? = none

pub live reach = camera.pixel * if @is_touch { 16.0 } else { 8.0 }
pub live drag_start: Point? = if @grip is :new_shape(from) { from } else { none }

pub fn press(event: PointerEvent) {
  typing.finish()
  @pointers.press(event)
  @is_touch = event.touch
  @aim = none
  @plan_at_press = document.saved
  let_go()

  // A second finger turns the gesture into a pinch, and the other buttons only pan.
  if @pointers.count() == 1 and event.button == 0 {
    @grip = grip_at(camera.point_under(event.x, event.y))
  }
}

fn grip_at(point: Point) -> Grip {
  if editor.tool is not none {
    return if editor.sketch.is_empty() { :new_shape(snapped(point)) } else { :map }
  }

  if editor.selected is some(shape) and picking.handle_at(shape, point, @reach) is some(handle) {
    return :handle(shape, handle)
  }

  // Areas cover the whole map, so dragging one pans.
  if shape_at(point) is some(shape) and shape.kind != :area { :body(shape, point) } else { :map }
}

pub fn move(event: PointerEvent) {
  point = camera.point_under(event.x, event.y)
  @aim = if editor.tool is none { none } else { snapped(point) }

  motion = @pointers.move(event) else return

  // Another tab may have changed or deleted the shape that's held.
  if @plan_at_press != document.saved { @grip = :map }

  match @grip {
    :map => camera.follow(motion)
    :body(shape, from) => {
      editor.select(shape)
      document.preview(with_shape_dragged(shape, from, point))
    }
    :handle(shape, handle) => document.preview(with_handle_dragged(shape, handle, point))
    :new_shape(_) => {}
  }
}

fn with_shape_dragged(shape: Shape, from: Point, to: Point) -> Plan {
  (east, south) = (picking.to_grid(to.x - from.x, @reach), picking.to_grid(to.y - from.y, @reach))
  edits.with_shape(document.saved, edits.moved(shape, east, south))
}

fn with_handle_dragged(shape: Shape, handle: Handle, point: Point) -> Plan {
  to = picking.snap(document.saved, point, @reach, moving: handle.at)
  side = handle.side else return edits.with_corner_moved(document.saved, shape, handle.at, to)
  edits.with_shape(document.saved, edits.with_corner_added(shape, side, to))
}

pub fn lift(event: PointerEvent) {
  point = camera.point_under(event.x, event.y)
  if @pointers.lift(event) {
    if event.button == 0 { tap(point, event) }
  } else if @grip is :new_shape(from) and editor.tool is some(kind) {
    editor.add_shape(editor.corners_between(kind, from, snapped(point)))
  } else {
    document.commit_preview()
  }

  let_go()
}

fn tap(point: Point, event: PointerEvent) {
  if editor.tool is not none { return tap_with_tool(point) }

  if @grip is :handle(shape, handle) {
    // Only taps on a handle are counted, so that the one which selected the shape isn't.
    if @taps.is_double(event) and handle.side is none {
      editor.change(edits.without_corners_at(shape, handle.at))
    }
  } else {
    editor.select(shape_at(point))
  }
}

// Tapping the first corner closes the outline. So does a double tap, whose second tap is on the
// last.
fn tap_with_tool(point: Point) {
  corner = snapped(point)
  ends = [editor.sketch.first(), editor.sketch.last()].filter_map(end => end)
  if editor.can_finish
      and ends.any(end => end == corner or end.distance_to(point) <= @reach * 0.6) {
    editor.finish_sketch()
  } else if not ends.has(corner) {
    editor.add_corner(corner)
  }
}

pub fn cancel(event: PointerEvent) {
  @pointers.cancel(event)
  let_go()
}

// Abandons the drag in progress. Returns whether there was one.
pub fn let_go() -> ignorable Bool {
  document.drop_preview()
  replace(edit @grip, :map) != :map
}

// Once the map is gone, it won't hear the pointers that are down being lifted.
pub fn forget() {
  @pointers = gestures.Pointers.new()
  let_go()
}

pub fn leave() { @aim = none }

fn snapped(point: Point) -> Point { picking.snap(document.saved, point, @reach) }

fn shape_at(point: Point) -> Shape? {
  editable =
    document.saved.shapes.filter(shape => shape.kind.is_proposed != (editor.stage == :existing))
  picking.shape_at(editable, point, @reach)
}
