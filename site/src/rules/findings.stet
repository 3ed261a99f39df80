// What an officer needs to be told about a plan, beyond its figures.
import ./culverts { Pipe }
import ./dams
import ./flow { Link }
import ./mowing { Obstruction, Obstructions }
import ./plan { Plan, Shape }
import ./review { Review }
import ./survey { Patch, Survey }
import ./takeoff { Amount }

// Areas and other shapes are given by their ids.
pub type Finding =
  | short(area: Int, shortfall: Amount)
  | strip_blocked(Obstruction)
  | outside_areas(shape: Int, size: Amount)
  | culvert_between_areas(culvert: Int)
  | culvert_outside_areas(culvert: Int)
  | levels_meet(shape: Int)
  | isolated(shape: Int, area: Int, size: Amount)
  | cut_off(area: Int, size: Amount)
  | strip_cut(Obstruction)
  | shared_water(shape: Int)
  | shared_small_water(shape: Int)
  | dry_culvert(culvert: Int)

// A plan can't be approved while it has a problem. Any other finding is advice.
pub fn Finding.is_problem(self) -> Bool {
  self is :short(_, _)
    | :strip_blocked(_)
    | :outside_areas(_, _)
    | :culvert_between_areas(_)
    | :culvert_outside_areas(_)
    | :levels_meet(_)
}

// The shape to look at.
pub fn Finding.subject(self) -> Int {
  match self {
    :short(id, _) | :outside_areas(id, _) | :isolated(id, _, _) | :cut_off(id, _) => id
    :culvert_between_areas(id) | :culvert_outside_areas(id) | :dry_culvert(id) => id
    :levels_meet(id) | :shared_water(id) | :shared_small_water(id) => id
    :strip_blocked(found) | :strip_cut(found) => found.obstacle
  }
}

// What stops a plan from being approved.
pub spec fn breaks_a_rule(plan: Plan, review: Review) -> Bool {
  (any account in review.accounts { account.balance.required() > account.balance.provided() })
    or has_building_in_strip(plan, review.survey)
    or (any shape in plan.proposals() { is_misplaced(shape, review) })
    or needs_a_dam(plan, review.survey)
}

pub spec fn needs_a_dam(plan: Plan, survey: Survey) -> Bool {
  (any link: Link { dams.joins_two_levels(plan, survey, link) })
    or any shape in plan.shapes { dams.taps_a_false_weir(plan, survey, shape) }
}

pub spec fn has_building_in_strip(plan: Plan, survey: Survey) -> Bool {
  any building in survey.patches {
    any i, patch in survey.patches {
      mowing.has_strip(plan, survey, i) and mowing.is_in_strip(plan, :building, building, patch)
    }
  }
}

// A culvert whose ends are in water but not in one area's, or a shape with 0.05 m² or more outside
// every area.
pub spec fn is_misplaced(shape: Shape, review: Review) -> Bool {
  if shape.kind.is_culvert() {
    return culverts.joins_no_area_to_itself(shape, review.survey.patches)
  }

  outside = review.plots.sum(plot => {
    if plot.ground.changed_by == shape.id and plot.ground.area is none { plot.size } else { 0 }
  })

  outside >= 50_000
}

// The problems come first.
pub fn list(plan: Plan, review: Review) -> List<Finding> {
  // No plan passes while one of its areas is short, whatever the others have to spare.
  claim every account in review.accounts {
    if account.balance.shortfall() > 0 {
      result.has(:short(account.area.id, account.balance.shortfall()))
    }
  }

  claim lists_the_obstructions(result, plan, review.survey)

  // There's a problem just if a rule is broken.
  claim has_problem(result) == breaks_a_rule(plan, review)

  problems_first([
    shortfalls(review),
    in_strips(plan, review),
    about_proposals(plan, review),
    missing_dams(plan, review),
    about_existing_water(plan, review),
  ])
}

fn problems_first(lists: [List<Finding>; 5]) -> List<Finding> {
  claim every finding: Finding {
    result.has(finding) == lists.any(found => found.has(finding))
  }

  claim has_problem(result) == any found in lists { has_problem(found) }

  (lists[0] + lists[1] + lists[2] + lists[3] + lists[4]).sorted_by(
    finding => not finding.is_problem()
  )
}

// Whether the findings about strips are just the buildings and the new ponds that stand in one.
pub spec fn lists_the_obstructions(found: [Finding], plan: Plan, survey: Survey) -> Bool {
  every it: Obstruction {
    found.has(:strip_blocked(it)) == Obstructions.of(plan, survey).buildings.has(it)
      and found.has(:strip_cut(it)) == Obstructions.of(plan, survey).ponds.has(it)
  }
}

spec fn is_about_no_strip(found: [Finding]) -> Bool {
  every finding in found { finding is not :strip_blocked(_) | :strip_cut(_) }
}

pub spec fn has_problem(found: [Finding]) -> Bool { found.any(finding => finding.is_problem()) }

fn shortfalls(review: Review) -> List<Finding> {
  claim has_problem(result)
    == any account in review.accounts { account.balance.required() > account.balance.provided() }
  claim is_about_no_strip(result)

  short = review.accounts.filter(account => account.balance.shortfall() > 0)
  short.map(account => Finding.short(account.area.id, account.balance.shortfall()))
}

fn about_proposals(plan: Plan, review: Review) -> List<Finding> {
  claim has_problem(result) == any shape in plan.proposals() { is_misplaced(shape, review) }
  claim is_about_no_strip(result)

  plan.proposals().flat_map(shape => about(shape, review))
}

fn missing_dams(plan: Plan, review: Review) -> List<Finding> {
  claim has_problem(result) == needs_a_dam(plan, review.survey)
  claim is_about_no_strip(result)

  leaks = dams.needed(plan, review.survey)
  prove leaks.culverts.is_empty()
    == not any shape in plan.shapes { dams.taps_a_false_weir(plan, review.survey, shape) }
  prove if not leaks.openings.is_empty() {
    dams.joins_two_levels(plan, review.survey, leaks.openings[0])
  }

  waters = leaks.openings.map(link => {
    review.survey.patches[link.a].ground.changed_by else panic("new water is dug by a proposal")
  })

  shapes = Set.of(waters).keys() + leaks.culverts.map(culvert => culvert.id)
  prove shapes.is_empty() == (leaks.openings.is_empty() and leaks.culverts.is_empty())
  shapes.map(shape => Finding.levels_meet(shape))
}

fn about_existing_water(plan: Plan, review: Review) -> List<Finding> {
  claim not has_problem(result) and is_about_no_strip(result)

  cut_off_water(review) + shared_water(plan, review)
}

fn cut_off_water(review: Review) -> List<Finding> {
  affected = review.accounts.filter(account => account.measured.cut_off > 0)
  affected.map(account => Finding.cut_off(account.area.id, account.measured.cut_off))
}

// If a ditch is drawn over a boundary by mistake, it lends its water to the wrong area, unless that
// part is a small body.
fn shared_water(plan: Plan, review: Review) -> List<Finding> {
  waters = plan.shapes.filter(shape => shape.kind is :existing_ditch | :existing_pond)
  waters.filter_map(shape => {
    var areas = Set<Int>(), has_small_part = false
    for i, patch in review.survey.patches {
      if patch.is_under(shape.id)
          and patch.ground.is_kept_water()
          and patch.ground.area is some(area) {
        areas.add(area)
        if review.plots[i].is_small { has_small_part = true }
      }
    }

    if areas.size < 2 { return none }
    some(
      if has_small_part {
        Finding.shared_small_water(shape.id)
      } else {
        Finding.shared_water(shape.id)
      }
    )
  })
}

fn in_strips(plan: Plan, review: Review) -> List<Finding> {
  claim has_problem(result) == has_building_in_strip(plan, review.survey)
  claim lists_the_obstructions(result, plan, review.survey)

  Obstructions { buildings, ponds } = Obstructions.of(plan, review.survey)
  buildings.map(found => Finding.strip_blocked(found))
    + ponds.map(found => Finding.strip_cut(found))
}

fn about(shape: Shape, review: Review) -> List<Finding> {
  claim has_problem(result) == is_misplaced(shape, review)
  claim is_about_no_strip(result)

  if shape.kind.is_culvert() { return about_culvert(shape, review.survey.patches) }

  var found = List<Finding>()
  plots = review.plots_changed_by(shape.id)
  outside =
    takeoff.square_meters(plots.sum(plot => if plot.ground.area is none { plot.size } else { 0 }))
  if outside > 0 { found.push(:outside_areas(shape.id, outside)) }

  for account in review.accounts {
    isolated = takeoff.square_meters(takeoff.measure(plots, account.area.id, :isolated))
    if isolated > 0 { found.push(:isolated(shape.id, account.area.id, isolated)) }
  }

  found
}

fn about_culvert(culvert: Shape, patches: [Patch]) -> List<Finding> {
  claim has_problem(result) == culverts.joins_no_area_to_itself(culvert, patches)

  match Pipe.of(culvert, patches).ends {
    :dry => [:dry_culvert(culvert.id)]
    :in_one_area => []
    :across_a_boundary => [:culvert_between_areas(culvert.id)]
    :outside_the_areas => [:culvert_outside_areas(culvert.id)]
  }
}
