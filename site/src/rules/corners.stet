// Typing a corner. That moves it one coordinate at a time, so it may stop on other corners on its
// way, and those have to stay where they are.
import ./edits
import ./geometry { Point }
import ./plan { Plan, Shape }

// The corner that's chosen in Corner, or by selecting its shape.
pub type ChosenCorner {
  index: Int,
  // Where it was when it was chosen, and the other areas that had a corner there, as they were
  // then.
  start: Point,
  followers: List<Shape>,
  // How many corners each area had then.
  corner_counts: List<Int>,
  last_typed: Point? = none,
}

pub fn ChosenCorner.of(plan: Plan, shape: Shape, index: Int) -> ChosenCorner {
  start = shape.corners[index]
  followers = plan.areas().filter(area => {
    shape.kind == :area and area.id != shape.id and area.all_corners().has(start)
  })

  ChosenCorner { index, start, followers, corner_counts: count_corners(plan) }
}

fn count_corners(plan: Plan) -> List<Int> { plan.areas().map(area => Int(area.corners.size)) }

// The shape may have lost corners since this one was chosen.
pub fn ChosenCorner.index_in(self, shape: Shape) -> Int { min(@index, shape.corners.size - 1) }

// The choice as it stands after any other edits, Undo, or a change from another tab.
pub fn ChosenCorner.renewed(self, plan: Plan, shape: Shape) -> ChosenCorner {
  index = @index_in(shape)
  point = shape.corners[index]
  chosen = if @may_be_another(plan, point) { ChosenCorner.of(plan, shape, index) } else { self }

  // An area that some other edit has parted from the corner doesn't follow it again.
  followers = chosen.followers.filter(follower => {
    plan.shape(follower.id) is some(area) and following(area, follower, chosen.start, point) == area
  })

  ChosenCorner { ..chosen, followers }
}

// Corners have only their numbers to go by, and adding or removing one shifts those. So after that,
// the corner with this number is only known to be the same if it's still where it was typed.
fn ChosenCorner.may_be_another(self, plan: Plan, point: Point) -> Bool {
  count_corners(plan) != @corner_counts and @last_typed != point
}

// The plan with the corner and its followers at this point, or none if that would flatten the
// corner's own shape. The choice has to be renewed first.
pub fn ChosenCorner.move_to(edit self, plan: Plan, shape: Shape, to: Point) -> Plan? {
  var corners = copy shape.corners
  corners[@index_in(shape)] = to
  moved = try edits.reshaped(shape, corners, shape.holes)

  @last_typed = to
  shapes = plan.shapes.map(other => {
    if other.id == shape.id { return moved }

    follower = @followers.first_where(it => it.id == other.id) else return other
    following(other, follower, @start, to) else other
  })

  Plan { ..plan, shapes }
}

// The area, with the corners that were at the start put at this point. If that would flatten it,
// they go back to the start, so that the way they came makes no difference. It's none if the area
// has gained or lost corners.
fn following(area: Shape, when_chosen: Shape, start: Point, point: Point) -> Shape? {
  rings = when_chosen.rings()
  if area.rings().map(ring => ring.size) != rings.map(ring => ring.size) { return none }

  for place in [point, start] {
    var changed = copy area
    for number, ring in rings {
      for i, corner in ring {
        if corner != start { continue }
        if number == 0 { changed.corners[i] = place } else { changed.holes[number - 1][i] = place }
      }
    }

    // A plan file may have given it no size to begin with.
    if changed == when_chosen { return changed }
    if edits.reshaped(area, changed.corners, changed.holes) is some(kept) { return kept }
  }

  area
}
