// Typing a corner. That moves it one coordinate at a time, so it may stop on other corners on its
// way, and those have to stay where they are.
import ./edits
import ./geometry { Point }
import ./plan { Plan, Shape }

// The corner that's chosen, where it was then, and the other areas that had a corner there, as they
// were then.
pub type ChosenCorner {
  index: Int,
  start: Point,
  followers: List<Shape>,
  corner_counts: List<Int>,
  last_typed: Point? = none,
}

pub fn ChosenCorner.of(plan: Plan, shape: Shape, index: Int) -> ChosenCorner {
  start = shape.corners[index]
  followers = plan.areas().filter(area => {
    shape.kind == :area and area.id != shape.id and area.all_corners().has(start)
  })

  ChosenCorner { index, start, followers, corner_counts: count_corners(plan) }
}

fn count_corners(plan: Plan) -> List<Int> { plan.areas().map(area => Int(area.corners.size)) }

// The shape may have lost corners since this one was chosen.
pub fn ChosenCorner.index_in(self, shape: Shape) -> Int { min(@index, shape.corners.size - 1) }

// The plan with the corner at this point, or none if that would flatten its shape.
pub fn ChosenCorner.move_to(edit self, plan: Plan, shape: Shape, to: Point) -> Plan? {
  index = @index_in(shape)
  from = shape.corners[index]
  var moved = copy shape
  moved.corners[index] = to
  if not edits.is_drawable(moved.kind, moved.corners, holes: moved.holes) { return none }

  // Once corners are added or removed, the number in Corner may stand for another one.
  if count_corners(plan) != @corner_counts and @last_typed != from {
    self = ChosenCorner.of(plan, shape, index)
  }

  // An area that some other edit has parted from the corner doesn't follow it again.
  start = copy @start
  @followers.retain(follower => {
    plan.shape(follower.id) is some(area) and following(area, follower, start, from) == area
  })

  @last_typed = to
  shapes = plan.shapes.map(other => {
    if other.id == shape.id { return moved }

    follower = @followers.first_where(it => it.id == other.id) else return other
    following(other, follower, start, to) else other
  })

  Plan { ..plan, shapes }
}

// The area, with the corners that were at the start put at this point. If that would flatten it,
// they go back to the start, so that the way they came makes no difference.
fn following(area: Shape, when_chosen: Shape, start: Point, point: Point) -> Shape? {
  rings = when_chosen.rings()
  if area.rings().map(ring => ring.size) != rings.map(ring => ring.size) { return none }

  for place in [point, start] {
    var changed = copy area
    for number, ring in rings {
      for i, corner in ring {
        if corner != start { continue }
        if number == 0 { changed.corners[i] = place } else { changed.holes[number - 1][i] = place }
      }
    }

    if changed == when_chosen or edits.is_drawable(:area, changed.corners, holes: changed.holes) {
      return changed
    }
  }

  area
}
