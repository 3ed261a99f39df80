// The names on the map. One that wouldn't fit its shape is left out until the map is zoomed in.
import ../rules/geometry { Bounds, Point }
import ../rules/plan { Plan, Shape }
import ../rules/review { Review }
import ../rules/survey { Patch }
import ../words

// In pixels.
const letter_width = 6.0
const line_height = 12.0

pub view Labels(plan: Plan, review: Review, pixel: F64) {
  for account in review.accounts key account.area.id {
    spot = open_spot(review.survey.patches, account.area.id) else continue

    // In a small area the name shrinks, but only so far.
    scale = (F64(Bounds.around(account.area.corners).width()) / 260.0).clamp(0.65 * pixel, pixel)
    <g
      class="area-label"
      class.short={account.balance.shortfall() > 0}
      transform="translate({spot.x} {spot.y}) scale({scale})"
    >
      <text y="-2">{account.area.name}</text>
      <text y="12">{words.level(account.area.levels.level)}</text>
    </g>
  }

  for shape in plan.shapes {
    if has_room_for_name(shape, pixel) {
      center = Bounds.around(shape.corners).center()
      <text
        class="name"
        data-kind={shape.kind}
        transform="translate({center.x} {center.y}) scale({pixel})"
        y="4"
      >
        {shape.name}
      </text>
    }
  }
}

fn has_room_for_name(shape: Shape, pixel: F64) -> Bool {
  if shape.kind is :area | :fill or shape.kind.is_culvert() { return false }

  bounds = Bounds.around(shape.corners)
  center = bounds.center()
  reach = F64(shape.name.char_count()) * letter_width * pixel / 2.0
  F64(bounds.height()) >= line_height * pixel and [-reach, 0.0, reach].all(offset => {
    shape.encloses(Point.nearest(F64(center.x) + offset, F64(center.y)))
  })
}

// The middle of the area's roomiest patch, on grass if it has any.
fn open_spot(patches: [Patch], area: Int) -> Point? {
  roomiest = try patches.filter(patch => patch.ground.area == area).max_by(patch => {
    height = patch.bottom - patch.top
    (patch.ground.after == :grass, geometry.rounded(min(F64(patch.size) / height, 3.0 * height)))
  })

  y = (roomiest.top + roomiest.bottom) / 2.0
  Point.nearest((roomiest.left.x_at(y) + roomiest.right.x_at(y)) / 2.0, y)
}
