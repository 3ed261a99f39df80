// Turns a review into SVG paths. The map is painted from the same patches that are counted, so the
// picture and the figures can't disagree.
import ../rules/geometry { Point }
import ../rules/mowing
import ../rules/plan { Cover, Plan }
import ../rules/review { Review }
import ../rules/takeoff { Plot }

pub table Paint | label: Str {
  new_roof      | "New roof"
  new_paving    | "New paving"
  repaved       | "Paving on hard ground"
  rebuilt       | "Roof on hard ground"
  dug           | "New water"
  stranded      | "Water that isn't connected"
  filled        | "Filled water"
  water         | "Existing water"
  roof          | "Existing roof"
  paving        | "Existing paving"
}

// It's none for grass that's left as it is.
fn paint_of(plot: Plot) -> Paint? {
  ground = plot.ground
  match ground.after {
    :grass => if ground.before.is_water() { :filled } else { none }
    :ditch | :pond if plot.has(:isolated) or plot.has(:cut_off) => :stranded
    :ditch | :pond => if ground.before.is_water() { :water } else { :dug }
    :roof if ground.changed_by is none => :roof
    :roof => if ground.before.is_hard() { :rebuilt } else { :new_roof }
    :paving if ground.changed_by is none => :paving
    :paving => if ground.before.is_hard() { :repaved } else { :new_paving }
  }
}

pub fn painted(review: Review) -> Map<Paint, Text> {
  var paths = Map<Paint, Text>()
  for i, plot in review.plots {
    if paint_of(plot) is some(paint) {
      paths.get_or_insert(paint, "").add(closed(review.survey.patches[i].corners()))
    }
  }

  paths
}

// The paths of the water that has these covers, by the width of its banks. A bank or a mowing strip
// is drawn as a wide stroke round such a path.
pub fn by_bank_width(plan: Plan, review: Review, covers: [Cover]) -> Map<Int, Text> {
  var paths = Map<Int, Text>()
  for patch in review.survey.patches {
    if covers.has(patch.ground.after) {
      paths.get_or_insert(mowing.bank_width(plan, patch.ground), "").add(closed(patch.corners()))
    }
  }

  paths
}

pub fn open(points: [Point]) -> Text { "M" + points.map(point => "{point.x} {point.y}").join("L") }
pub fn closed(corners: [Point]) -> Text { open(corners) + "Z" }
