// Turns a review into SVG paths. The map is painted from the same patches that are counted, so the
// picture and the figures can't disagree.
import ../rules/geometry { Point }
import ../rules/mowing
import ../rules/plan { Plan, Shape }
import ../rules/review { Review }
import ../rules/survey { Patch }
import ../rules/takeoff { Plot }

pub table Paint | label: Str {
  new_roof      | "New roof"
  green_roof    | "Green roof"
  new_paving    | "New paving"
  permeable     | "Permeable paving"
  repaved       | "Paving on hard ground"
  rebuilt       | "Roof on hard ground"
  dug           | "New water"
  stranded      | "Water that isn't connected"
  filled        | "Filled water"
  water         | "Existing water"
  roof          | "Existing roof"
  paving        | "Existing paving"
}

// It's none for grass that's left as it is.
fn paint_of(plot: Plot) -> Paint? {
  ground = plot.ground
  match ground.after {
    :grass => if ground.before.is_water() { :filled } else { none }
    :ditch | :pond if plot.has(:isolated) or plot.has(:cut_off) => :stranded
    :ditch | :pond => if ground.before.is_water() { :water } else { :dug }
    :roof if ground.changed_by is none => :roof
    :roof => if ground.before.is_hard() { :rebuilt } else { :new_roof }
    :paving if ground.changed_by is none => :paving
    :paving => if ground.before.is_hard() { :repaved } else { :new_paving }
  }
}

// This is a pattern over the plot's own paint, so that hard ground still shows beneath it.
fn tick_of(plot: Plot) -> Paint? {
  if not plot.ground.is_ticked { return none }
  if plot.ground.after == :roof { :green_roof } else { :permeable }
}

pub fn painted(review: Review) -> Map<Paint, Text> {
  var paths = Map<Paint, Text>()
  for i, plot in review.plots {
    for layer in [paint_of(plot), tick_of(plot)] {
      paint = layer else continue
      paths.get_or_insert(paint, "").add(closed(review.survey.patches[i].corners()))
    }
  }

  paths
}

// A bank of this many millimeters, which only shows in one area if it has an `area`.
pub data Bank { width: Int, area: Int? = none }

// The paths of this water, by its banks. A bank or a mowing strip is drawn as a wide stroke round
// such a path. A ditch outside every area has a different bank in each of them.
pub fn by_bank(plan: Plan, waters: [Patch]) -> Map<Bank, Text> {
  var paths = Map<Bank, Text>()
  areas = plan.areas().map(area => some(area.id))
  for patch in waters {
    is_outside = patch.ground.area is none and patch.ground.after == :ditch
    for area in [none] + if is_outside { areas[..] } else { [] } {
      bank = Bank { width: mowing.bank_width(plan, patch.ground, area), area }
      paths.get_or_insert(bank, "").add(closed(patch.corners()))
    }
  }

  paths
}

// Where another area lies on top of this one, the ground is that area's.
pub fn ground_of(area: Int, review: Review) -> Text {
  own = review.survey.patches.filter(patch => patch.ground.area == area)
  own.map(patch => closed(patch.corners())).join("")
}

// No fill rule suits holes that overlap or stick out, so a shape with holes is filled by its
// patches.
pub fn inside(shape: Shape, review: Review) -> Text {
  if shape.holes.is_empty() { return closed(shape.corners) }

  under = review.survey.patches.filter(patch => patch.is_under(shape.id))
  under.map(patch => closed(patch.corners())).join("")
}

pub fn outline(shape: Shape) -> Text { shape.rings().map(ring => closed(ring)).join("") }

pub fn open(points: [Point]) -> Text { "M" + points.map(point => "{point.x} {point.y}").join("L") }
pub fn closed(corners: [Point]) -> Text { open(corners) + "Z" }
