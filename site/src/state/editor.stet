// The tool in hand, the shape that's selected, and the outline that's being clicked out.
import widgets/toasts
import ../rules/corners { ChosenCorner }
import ../rules/edits { Turning }
import ../rules/geometry { Bounds, Point }
import ../rules/plan { Kind, Shape }
import ./camera
import ./document
import ./presses

// The proposal and the existing site are edited apart, so that the site isn't moved by accident.
pub table Stage | label: Str {
  proposal      | "Proposal"
  existing      | "Existing site"
  rules         | "Rules"
}

pub fn Stage.of(kind: Kind) -> Stage {
  if kind.is_proposed { :proposal } else { :existing }
}

pub var stage = Stage.proposal

// With no tool, the pointer selects and moves.
pub var tool: Kind? = none
pub var sketch: List<Point> = []
var selected_id: Int? = none

// It's kept here, since the inspector is drawn afresh after a look at the sheet.
pub var chosen_corner: ChosenCorner? = none

pub live selected: Shape? = if @selected_id is some(id) { document.plan.shape(id) } else { none }
pub live can_finish = @tool is some(kind) and edits.is_drawable(kind, @sketch)

pub fn choose_stage(chosen: Stage) {
  choose_tool(none)
  @stage = chosen
}

pub fn choose_tool(kind: Kind?) {
  (@tool, @sketch, @selected_id) = (kind, [], none)
  if kind is some(chosen) { @stage = Stage.of(chosen) }
}

pub fn select(shape: read Shape?) {
  is_another = shape?.id != @selected_id
  choose_tool(none)
  chosen = shape else return
  (@stage, @selected_id) = (Stage.of(chosen.kind), chosen.id)
  if is_another { choose_corner(0) }
}

pub fn choose_corner(index: Int) {
  shape = @selected else return
  @chosen_corner = ChosenCorner.of(document.saved, shape, min(index, shape.corners.size - 1))
}

pub fn type_corner(to: Point) {
  shape = @selected else return
  var chosen = @chosen_corner?.renewed(document.saved, shape) else return
  changed = chosen.move_to(document.saved, shape, to) else {
    toasts.show("That would leave the shape with no size.", kind: :warning)
    return
  }

  @chosen_corner = chosen
  document.commit(changed)
}

// Selects a shape from a list, and hands the arrow keys to the map.
pub fn go_to(id: Int) {
  shape = document.saved.shape(id) else return
  select(shape)
  camera.bring_into_view(Bounds.around(shape.corners).center())
  Window.focus("map")
}

pub fn add_corner(corner: Point) {
  @sketch.push(corner)
  if @tool?.is_culvert() == true and @sketch.size == 2 { finish_sketch() }
}

pub fn finish_sketch() { add_shape(@sketch) }

// A tool stays in hand if its shape is refused, for another try.
pub fn add_shape(corners: List<Point>) {
  kind = @tool else return
  shape = edits.new_shape(document.saved, kind, corners) else {
    toasts.show("That has no size, so it wasn't added.", kind: :warning)
    return
  }

  document.commit(edits.with_shape(document.saved, shape))
  select(shape)
}

// This is how a shape is added without a pointer.
pub fn add_in_middle() {
  kind = @tool else return
  middle = camera.point_under(camera.size.0 / 2.0, camera.size.1 / 2.0)
  (x, y) = (F64(middle.x / geometry.meter), F64(middle.y / geometry.meter))
  (from, to) = (Point.in_meters(x - 10.0, y - 5.0), Point.in_meters(x + 10.0, y + 5.0))
  add_shape(corners_between(kind, from, to))
}

// What a drag from one point to another draws.
pub fn corners_between(kind: Kind, from: Point, to: Point) -> List<Point> {
  if kind.is_culvert() { [from, to] } else { geometry.rectangle(from, to) }
}

pub fn change(shape: Shape) { document.commit(edits.with_shape(document.saved, shape)) }

pub fn turn(shape: Shape, degrees: Int) {
  turning = Turning.of(shape, degrees, presses.so_far)
  document.commit(edits.with_shape(document.saved, turning.shape()), turning: turning)
}

pub fn duplicate() {
  original = @selected else return
  beside = edits.moved(original, 5 * geometry.meter, 5 * geometry.meter)
  fresh = edits.new_shape(document.saved, beside.kind, beside.corners) else return
  change(Shape { ..beside, id: fresh.id, name: fresh.name })
  select(fresh)
}

// Takes back the last corner of an outline that's being clicked out, or else deletes the selection.
pub fn delete() {
  if @sketch.pop() is not none { return }

  shape = @selected else return
  select(none)
  document.commit(edits.without(document.saved, shape.id))
}
