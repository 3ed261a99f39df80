// New water and new culverts that join two levels, and so need a dam. There are four ways to do
// that. Each has a function that finds it, and a spec function that says what it is.
import ./bodies
import ./culverts
import ./false_weirs
import ./flow { Link }
import ./joining
import ./plan { Plan, Shape }
import ./survey { Patch, Survey }
import ./ways

part proofs/dams

// What joins two levels. Each of the openings leads from a patch of new water.
pub data Leaks { openings: List<Link>, culverts: List<Shape> }

pub fn needed(plan: Plan, survey: Survey) -> Leaks {
  claim every link: Link {
    result.openings.has(link) == joins_two_levels(plan, survey, link)
  }

  claim every shape in result.culverts {
    plan.shapes.has(shape) and taps_a_false_weir(plan, survey, shape)
  }

  claim every shape in plan.shapes {
    if taps_a_false_weir(plan, survey, shape) { result.culverts.has(shape) }
  }

  links = openings(plan, survey)
  in_bodies = bodies.links_in_bodies(plan, survey)
  old_ways = ways.list(plan, survey, :existing)
  is_false_weir = false_weirs.find(plan, survey, in_bodies, old_ways)
  Leaks {
    openings: onto_other_levels(plan, survey, links)
      + across_gaps(plan, survey, links)
      + onto_false_weirs(plan, survey, is_false_weir, old_ways),
    culverts: plan.shapes.filter(
      shape => is_laid_into_a_false_weir(shape, plan, survey, is_false_weir, in_bodies)
    ),
  }
}

pub spec fn joins_two_levels(plan: Plan, survey: Survey, link: Link) -> Bool {
  opens_onto_another_level(plan, survey, link)
    or bridges_a_gap(plan, survey, link)
    or opens_onto_a_false_weir(plan, survey, link)
}

fn openings(plan: Plan, survey: Survey) -> List<Link> {
  claim every link: Link { result.has(link) == is_opening(plan, survey, link) }

  patches = survey.patches
  ways.list(plan, survey, :existing_and_any_from_outside).filter(link => {
    patches[link.a].ground.is_new_water() and patches[link.b].ground.after.is_water()
  })
}

// Whether the link is a way from new water to any water.
spec fn is_opening(plan: Plan, survey: Survey, link: Link) -> Bool {
  from = survey.patches.get(link.a)?.ground else return false
  to = survey.patches.get(link.b)?.ground else return false
  from.before is :grass | :paving | :roof
    and from.after is :ditch | :pond
    and to.after is :ditch | :pond
    and ways.is_way(plan, survey, link, :existing_and_any_from_outside)
}

// 1. New water opens onto another area's water, or onto existing water outside every area.
fn onto_other_levels(plan: Plan, survey: Survey, links: [Link]) -> List<Link> {
  proved require every link: Link { links.has(link) == is_opening(plan, survey, link) }
  claim every link: Link {
    result.has(link) == opens_onto_another_level(plan, survey, link)
  }

  links.filter(link => ways.changes_level(survey.patches, link))
}

spec fn opens_onto_another_level(plan: Plan, survey: Survey, link: Link) -> Bool {
  if not is_opening(plan, survey, link) { return false }

  (own, other) = (survey.patches[link.a].ground, survey.patches[link.b].ground)
  match (own.area, other.area) {
    (_, none) => other.before is :ditch | :pond
    (some(area), some(other_area)) => area != other_area
    (none, some(_)) => false
  }
}

// 2. A sliver of new water is allowed outside the areas, but here it opens into two of them.
fn across_gaps(plan: Plan, survey: Survey, links: [Link]) -> List<Link> {
  proved require links == openings(plan, survey)
  proved require every link: Link { links.has(link) == is_opening(plan, survey, link) }
  claim every link: Link { result.has(link) == bridges_a_gap(plan, survey, link) }

  patches = survey.patches
  in_gaps = links_outside(patches, links)
  mouths = links.filter(link => is_mouth(patches, link))
  mouths.filter(mouth => {
    is_reached = flow.reached_from(mouth.a, patches.size, in_gaps)
    mouths.any(other => {
      is_reached[other.a] and patches[other.b].ground.area != patches[mouth.b].ground.area
    })
  })
}

spec fn bridges_a_gap(plan: Plan, survey: Survey, link: Link) -> Bool {
  if not is_opening(plan, survey, link) { return false }

  patches = survey.patches
  area = patches[link.b].ground.area else return false
  patches[link.a].ground.area is none and any far in openings(plan, survey) {
    is_mouth(patches, far)
      and patches[far.b].ground.area != area
      and flow.are_linked(far.a, link.a, links_outside(patches, openings(plan, survey)))
  }
}

// The openings between one patch of new water and another, outside the areas.
fn links_outside(patches: [Patch], links: [Link]) -> List<Link> {
  links.filter(link => {
    (from, to) = (patches[link.a].ground, patches[link.b].ground)
    from.area is none and to.area is none and to.is_new_water()
  })
}

// Whether the opening leads from outside the areas into one of them.
fn is_mouth(patches: [Patch], link: Link) -> Bool {
  patches[link.a].ground.area is none and patches[link.b].ground.area is not none
}

// 3. New water opens onto a false weir, by a shared side or through an existing culvert.
fn onto_false_weirs(
  plan: Plan,
  survey: Survey,
  is_false_weir: [Bool],
  old_ways: [Link],
) -> List<Link> {
  proved require false_weirs.are_marked(is_false_weir, plan, survey)
  proved require every link: Link {
    old_ways.has(link) == ways.is_way(plan, survey, link, :existing)
  }

  claim every link: Link {
    result.has(link) == opens_onto_a_false_weir(plan, survey, link)
  }

  old_ways.filter(link => survey.patches[link.a].ground.is_new_water() and is_false_weir[link.b])
}

spec fn opens_onto_a_false_weir(plan: Plan, survey: Survey, link: Link) -> Bool {
  from = survey.patches.get(link.a)?.ground else return false
  from.before is :grass | :paving | :roof
    and from.after is :ditch | :pond
    and ways.is_way(plan, survey, link, :existing)
    and false_weirs.is_in_one(plan, survey, link.b)
}

// 4. A new culvert has one end in a false weir, and the other in any water of that area that isn't
// part of the same body today. One that leaves the area is a problem of its own.
fn is_laid_into_a_false_weir(
  shape: Shape,
  plan: Plan,
  survey: Survey,
  is_false_weir: [Bool],
  in_bodies: [Link],
) -> Bool {
  proved require false_weirs.are_marked(is_false_weir, plan, survey)
  proved require bodies.holds_bodies_together(in_bodies, plan, survey)
  proved require plan.shapes.has(shape)
  claim result == taps_a_false_weir(plan, survey, shape)

  if shape.kind != :culvert { return false }

  joins = culverts.joins(shape, survey.patches, :planned)
    .filter(link => not culverts.crosses_a_boundary(survey.patches, link))
  prove every link in joins { joining.is_joined(plan, survey, link.a, link.b, :planned) }
  prove every link in joins {
    in_bodies.has(link) == bodies.is_in_one_body(plan, survey, link)
  }

  prove every link in joins {
    is_false_weir[link.a] == false_weirs.is_in_one(plan, survey, link.a)
      and is_false_weir[link.b] == false_weirs.is_in_one(plan, survey, link.b)
  }

  joins.any(link => (is_false_weir[link.a] or is_false_weir[link.b]) and not in_bodies.has(link))
}

pub spec fn taps_a_false_weir(plan: Plan, survey: Survey, culvert: Shape) -> Bool {
  culvert.kind == :culvert and any link: Link {
    culverts.is_piped(culvert, survey.patches, link, :planned)
      and survey.patches[link.a].ground.area == survey.patches[link.b].ground.area
      and (false_weirs.is_in_one(plan, survey, link.a)
        or false_weirs.is_in_one(plan, survey, link.b))
      and not bodies.is_in_one_body(plan, survey, link)
  }
}
