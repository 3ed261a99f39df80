// What's drawn over the site while it's edited: the selection, its handles, and the shape to come.
import ../rules/geometry { Bounds, Point }
import ../rules/picking
import ../rules/plan { Shape }
import ../state/camera
import ../state/editor
import ../state/pointer
import ../words
import ./paths

pub view Overlay() {
  <g class="overlay">
    if editor.selected is some(shape) { <Selection shape={shape}/> }
    if editor.tool is some(kind) {
      if pointer.drag_start is some(from) and pointer.aim is some(to) {
        <path class="sketch" d={paths.closed(editor.corners_between(kind, from, to))}/>
        <Dimensions from={from} to={to} is_line={kind.is_culvert()}/>
      } else if editor.sketch.last() is some(last) {
        <path class="sketch" d={paths.open(editor.sketch + [pointer.aim else last])}/>
        <Dimensions from={last} to={pointer.aim else last} is_line={true}/>
      }
      for i, corner in editor.sketch key i { <Dot class="corner" at={corner}/> }
      if pointer.aim is some(aim) { <Dot class="aim" at={aim}/> }
    }
  </g>
}

view Selection(shape: Shape) {
  <path class="selection" d={paths.outline(shape)}/>
  for i, handle in picking.handles(shape, pointer.reach) key i {
    <Dot class={if handle.side is none { "corner" } else { "midpoint" }} at={handle.at}/>
  }
}

view Dot(at: Point, ...circle) {<circle cx={at.x} cy={at.y} r={4.5 * camera.pixel} .../>}

view Dimensions(from: Point, to: Point, is_line: Bool) {
  if from == to { return }

  bounds = Bounds.around([from, to])

  <text
    class="dimensions"
    transform="translate({to.x} {to.y}) scale({camera.pixel})"
    x="12"
    y="-10"
  >
    if is_line {
      "{words.meters(geometry.rounded(from.distance_to(to)))} m"
    } else {
      "{words.meters(bounds.width())} × {words.meters(bounds.height())} m"
    }
  </text>
}
