// Which of a file's features go into a plan, and the plan that they make.
import ./geojson { Entry, Feature }
import ./plan { Height, Hundredths, Kind, Level, Levels, Plan, Shape, most_corners }
import ./rd { Origin }

pub table Way | label: Str {
  new_plan    | "New plan"
  add         | "Add to this plan"
  replace     | "Replace the proposal"
}

// `other_kind` is for the features that have no kind of their own.
pub data Choice { way: Way, other_kind: Kind? = none }

pub type Reason = no_shape | no_kind | not_proposed(Kind) | wrong_form(Kind)

pub data Taken { feature: Feature, kind: Kind }
pub data LeftOut { feature: Feature, reason: Reason }
pub data Sorted { taken: List<Taken>, left_out: List<LeftOut> }

pub fn Sorted.of(features: [Feature], choice: Choice) -> Sorted {
  // Each feature is either taken or listed as left out, and both keep the file's order.
  claim identical(result.taken.map(it => it.feature), features.filter(it => is_taken(it, choice)))
  claim identical(
    result.left_out.map(it => it.feature),
    features.filter(it => not is_taken(it, choice)),
  )
  claim every it in result.taken {
    it.kind == (if it.feature.kind is none { choice.other_kind } else { it.feature.kind })
      and (it.kind.is_proposed or choice.way != :replace)
  }

  var taken = List<Taken>(), left_out = List<LeftOut>()
  for feature in features {
    match fate_of(feature, choice) {
      :taken(kind) => taken.push(Taken { feature, kind })
      :left_out(reason) => left_out.push(LeftOut { feature, reason })
    }
  }

  Sorted { taken, left_out }
}

spec fn is_taken(feature: Feature, choice: Choice) -> Bool {
  kind = (if feature.kind is none { choice.other_kind } else { feature.kind }) else return false
  (if kind is :culvert | :existing_culvert {
    feature.form == :line
  } else {
    feature.form == :polygon
  }) and (choice.way != :replace or kind is :building | :paving | :pond | :ditch | :fill | :culvert)
}

type Fate = taken(Kind) | left_out(Reason)

fn fate_of(feature: Feature, choice: Choice) -> Fate {
  if not feature.is_a_shape() { return :left_out(:no_shape) }

  kind = feature.kind else (choice.other_kind else return :left_out(:no_kind))
  if kind.is_culvert() != (feature.form == :line) { return :left_out(:wrong_form(kind)) }
  if choice.way == :replace and not kind.is_proposed { return :left_out(:not_proposed(kind)) }

  :taken(kind)
}

pub type LevelField = level | bank_height | rise

pub fn LevelField.entry_of(self, feature: Feature) -> Entry {
  match self {
    :level => feature.level
    :bank_height => feature.bank_height
    :rise => feature.rise
  }
}

pub type Refusal =
  | nothing_taken
  | outside_rd(Feature)
  | beyond_site(Feature, Origin)
  | bad_level(Feature, LevelField)
  | too_many_corners(Int)

// Fails with a Refusal. The last of the result's shapes are the taken ones, in order.
pub fn imported(plan: Plan, features: [Feature], choice: Choice) -> Plan {
  spec wanted = Sorted.of(features, choice).taken
  spec stays = match choice.way {
    :new_plan => plan.shapes[..0]
    :add => plan.shapes[..]
    :replace => plan.shapes.filter(shape => not shape.kind.is_proposed)[..]
  }

  // What stays is just as it was. On top of it, each feature that's taken lies within 1 mm of where
  // the file puts it, holes and all.
  claim if succeeds {
    result.rules == plan.rules
      and result.shapes.size == stays.size + wanted.size
      and result.shapes[..stays.size] == stays
      and result.origin is some(origin)
      and every i, it in wanted { stands_for(result.shapes[stays.size + i], it, origin) }
  }

  // Replacing the proposal never changes the existing site or its levels.
  claim if succeeds and choice.way == :replace {
    result.shapes.filter(shape => not shape.kind.is_proposed)
      == plan.shapes.filter(shape => not shape.kind.is_proposed)
  }

  // A plan that's tied to RD stays where it is.
  claim if succeeds and choice.way != :new_plan and plan.origin is not none {
    result.origin == plan.origin
  }

  claim if succeeds {
    not wanted.is_empty() and corner_count(result.shapes) <= 10_000
  }

  taken = Sorted.of(features, choice).taken
  if taken.is_empty() { fail Refusal.nothing_taken }

  if taken.first_where(it => not it.feature.places().all(rd.holds)) is some(stray) {
    fail Refusal.outside_rd(stray.feature)
  }

  kept: List<Shape> = match choice.way {
    :new_plan => []
    :add => plan.shapes
    :replace => plan.shapes.filter(shape => not shape.kind.is_proposed)
  }

  tied = if choice.way == :new_plan { none } else { plan.origin }
  origin = tied else Origin.amid(taken.flat_map(it => it.feature.places()))
  shapes = kept + shapes_for(taken, origin, kept)
  if corner_count(shapes) > most_corners { fail Refusal.too_many_corners(corner_count(shapes)) }

  Plan { ..plan, shapes, origin }
}

fn corner_count(shapes: [Shape]) -> Int {
  shapes.sum(shape => shape.corners.size + shape.holes.sum(hole => hole.size))
}

spec fn stands_for(shape: Shape, taken: Taken, origin: Origin) -> Bool {
  rings = taken.feature.rings
  shape.kind == taken.kind
    and (taken.feature.name is none or shape.name == taken.feature.name)
    and shape.is_ticked
      == ((taken.kind == :building and taken.feature.is_green_roof)
        or (taken.kind == :paving and taken.feature.is_permeable))
    and rings.size == 1 + shape.holes.size
    and origin.are_at(shape.corners, rings[0])
    and every i, hole in shape.holes { origin.are_at(hole, rings[i + 1]) }
}

fn shapes_for(taken: [Taken], origin: Origin, kept: [Shape]) -> List<Shape> {
  claim if succeeds {
    result.size == taken.size and every i, shape in result { stands_for(shape, taken[i], origin) }
  }

  ids = Set.of(kept.map(shape => shape.id))
  names = Set.of(kept.map(shape => shape.name) + taken.filter_map(it => it.feature.name))
  var shapes = List<Shape>(), id = 0, numbers = Map<Kind, Int>()
  for it in taken {
    id += 1
    while ids.has(id) { id += 1 }

    name = it.feature.name else next_name(it.kind, names, edit numbers.get_or_insert(it.kind, 0))
    rings = origin.rings_at(it.feature.rings)
      else fail Refusal.beyond_site(farthest_out(taken, origin), origin)
    shapes.push(Shape {
      id,
      name,
      kind: it.kind,
      corners: rings[0],
      holes: rings[1..].map(hole => hole),
      levels: if it.kind == :area { levels_of(it.feature) } else { Levels {} },
      is_ticked: it.is_ticked(),
    })
  }

  shapes
}

fn Taken.is_ticked(self) -> Bool {
  match @kind {
    :building => @feature.is_green_roof
    :paving => @feature.is_permeable
    else => false
  }
}

// The name that a drawn shape would get. `number` is the last that this kind was given.
fn next_name(kind: Kind, names: Set<Text>, edit number: Int) -> Text {
  number += 1
  while names.has("{kind.label} {number}") { number += 1 }

  "{kind.label} {number}"
}

// One stray shape can pull a new origin so far that all the others are beyond the site too. So the
// one to blame is the farthest from the median of them all.
fn farthest_out(taken: [Taken], origin: Origin) -> Feature {
  firsts = taken.map(it => rd.Position.nearest(it.feature.rings[0][0]))
  (x, y) = (
    firsts.map(it => it.x).sorted()[firsts.size / 2],
    firsts.map(it => it.y).sorted()[firsts.size / 2],
  )
  beyond = taken.filter(it => origin.rings_at(it.feature.rings) is none)
  beyond.max_by(it => {
    first = rd.Position.nearest(it.feature.rings[0][0])
    (first.x - x).abs() + (first.y - y).abs()
  })?.feature else panic("a shape is beyond the site")
}

fn levels_of(area: Feature) -> Levels {
  blank = Levels {}
  Levels {
    level: Level.of(entered(area, :level, blank.level)) else fail Refusal.bad_level(area, :level),
    bank_height: Height.of(entered(area, :bank_height, blank.bank_height))
      else fail Refusal.bad_level(area, :bank_height),
    rise: Height.of(entered(area, :rise, blank.rise)) else fail Refusal.bad_level(area, :rise),
  }
}

fn entered(area: Feature, field: LevelField, blank: Hundredths) -> Hundredths {
  match field.entry_of(area) {
    :missing => blank
    :number(meters) =>
      Hundredths.from_float(meters, :half_up) else fail Refusal.bad_level(area, field)
    :other => fail Refusal.bad_level(area, field)
  }
}
