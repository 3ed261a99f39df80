// The names on the map. One that wouldn't fit its shape, or would run into another, is left out
// until the map is zoomed in.
import ../rules/geometry { Bounds, Point }
import ../rules/plan { Plan, Shape }
import ../rules/review { Account, Review }
import ../rules/survey { Patch }
import ../words

// In pixels.
const letter_width = 6.0
const capital_width = 10.0
const line_height = 12.0

// `scale` is the millimeters that one of the label's pixels covers, and `box` the ground it hides.
data Label { at: Point, scale: F64, box: Bounds }

pub view Labels(plan: Plan, review: Review, pixel: F64, frame: Bounds?) {
  live spots = open_spots(review, frame)
  live shown = placed(plan, review.accounts, @spots, pixel)

  for account in review.accounts key account.area.id {
    label = @shown.get(account.area.id) else continue
    <g
      class="area-label"
      class.short={account.balance.shortfall() > 0}
      transform="translate({label.at.x} {label.at.y}) scale({label.scale})"
    >
      <text y="-2">{account.area.name}</text>
      <text y="12">{words.level(account.area.levels.level)}</text>
    </g>
  }

  for shape in plan.shapes {
    if shape.kind != :area and @shown.get(shape.id) is some(label) {
      <text
        class="name"
        data-kind={shape.kind}
        transform="translate({label.at.x} {label.at.y}) scale({label.scale})"
        y="4"
      >
        {shape.name}
      </text>
    }
  }
}

// The labels that show, by their shapes' ids. Where two would collide, an area's comes first, and
// then one of the proposal. Among areas it's one that's short, and among other shapes the top one.
fn placed(plan: Plan, accounts: [Account], spots: [Point?], pixel: F64) -> Map<Int, Label> {
  var wanted = List<(Int, Label)>()
  for i in List
      .filled_by(accounts.size, i => i)
      .sorted_by(i => accounts[i].balance.shortfall() == 0) {
    if spots[i] is some(spot) {
      wanted.push((accounts[i].area.id, area_label(accounts[i].area, spot, pixel)))
    }
  }

  for shape in plan.shapes.reversed().sorted_by(shape => not shape.kind.is_proposed) {
    if name_label(shape, pixel) is some(label) { wanted.push((shape.id, label)) }
  }

  var shown = Map<Int, Label>()
  for (id, label) in wanted {
    if not shown.any((_, other) => other.box.is_within(0, label.box)) { shown[id] = label }
  }

  shown
}

fn Label.around(at: Point, scale: F64, width: F64, height: F64) -> Label {
  (across, down) = (geometry.rounded(width * scale / 2.0), geometry.rounded(height * scale / 2.0))
  Label {
    at,
    scale,
    box: Bounds {
      left: at.x - across,
      top: at.y - down,
      right: at.x + across,
      bottom: at.y + down,
    },
  }
}

fn area_label(area: Shape, spot: Point, pixel: F64) -> Label {
  // In a small area the name shrinks, but only so far.
  scale = (F64(Bounds.around(area.corners).width()) / 260.0).clamp(0.65 * pixel, pixel)
  width = max(
    F64(area.name.char_count()) * capital_width,
    F64(words.level(area.levels.level).char_count()) * letter_width,
  )
  Label.around(spot, scale, width, 2.0 * line_height)
}

fn name_label(shape: Shape, pixel: F64) -> Label? {
  if shape.kind is :area | :fill or shape.kind.is_culvert() { return none }

  bounds = Bounds.around(shape.corners)
  center = bounds.center()
  width = F64(shape.name.char_count()) * letter_width
  has_room = F64(bounds.height()) >= line_height * pixel and [-0.5, 0.0, 0.5].all(share => {
    shape.encloses(Point.nearest(F64(center.x) + share * width * pixel, F64(center.y)))
  })

  if has_room { Label.around(center, pixel, width, line_height) } else { none }
}

fn open_spots(review: Review, frame: Bounds?) -> List<Point?> {
  bounds = frame else return review.accounts.map(it => open_spot(review.survey.patches, it.area))
  framed =
    review.survey.patches.filter(patch => bounds.is_within(0, Bounds.around([middle_of(patch)])))
  review.accounts.map(it => open_spot(framed, it.area))
}

// The middle of the area's roomiest patch, on grass if it has any. A survey leaves no patch with
// much room, so there it's one that's far from the area's edge, and so from the neighbors' names.
fn open_spot(patches: [Patch], area: Shape) -> Point? {
  own = patches.filter(patch => patch.ground.area == area.id)
  roomiest =
    try own.max_by(patch => (patch.ground.after == :grass, geometry.rounded(room_in(patch))))
  if 5.0 * room_in(roomiest) >= F64(own.sum(patch => patch.size)).sqrt() {
    return middle_of(roomiest)
  }

  edge = area.rings().flat_map(ring => geometry.sides(ring))
  open = own.filter(patch => patch.ground.after == roomiest.ground.after)
  sample = open.chunks(open.size.ceil_div(200)).map(chunk => middle_of(chunk[0]))
  sample.max_by(spot => {
    edge.map(side => geometry.rounded(side.point_nearest(spot).distance_to(spot))).min() else 0
  })
}

fn room_in(patch: Patch) -> F64 {
  height = patch.bottom - patch.top
  min(F64(patch.size) / height, 3.0 * height)
}

fn middle_of(patch: Patch) -> Point {
  y = (patch.top + patch.bottom) / 2.0
  Point.nearest((patch.left.x_at(y) + patch.right.x_at(y)) / 2.0, y)
}
