// New water and new culverts that join two levels, and so need a dam.
import ./bodies
import ./culverts
import ./flow { Link }
import ./joining
import ./plan { Plan, Shape }
import ./survey { Patch, Survey }
import ./ways

part proofs/dams

// What joins two levels. Each of the openings leads from a patch of new water.
pub data Leaks { openings: List<Link>, culverts: List<Shape> }

pub fn needed(plan: Plan, survey: Survey) -> Leaks {
  claim every link: Link {
    result.openings.has(link) == joins_two_levels(plan, survey, link)
  }

  claim every shape in result.culverts {
    plan.shapes.has(shape) and taps_a_scrap(plan, survey, shape)
  }

  claim every shape in plan.shapes {
    if taps_a_scrap(plan, survey, shape) { result.culverts.has(shape) }
  }

  patches = survey.patches
  links = openings(plan, survey)
  direct = links.filter(link => ways.changes_level(patches, link))

  // A sliver of new water is allowed outside the areas, but it mustn't bridge a gap between two.
  through_gaps = links_outside(patches, links)
  mouths = links.filter(link => is_mouth(patches, link))
  bridges = mouths.filter(mouth => {
    is_reached = flow.reached_from(mouth.a, patches.size, through_gaps)
    mouths.any(other => {
      is_reached[other.a] and patches[other.b].ground.area != patches[mouth.b].ground.area
    })
  })

  prove every link: Link {
    (direct + bridges).has(link) == leads_to_another_level(plan, survey, link)
  }

  in_bodies = bodies.links_in_bodies(plan, survey)
  old_ways = ways.list(plan, survey, :existing)
  is_scrap = find_scraps(plan, survey, in_bodies, old_ways)
  Leaks {
    openings: direct + bridges + onto_scraps(plan, survey, is_scrap, old_ways),
    culverts: plan.shapes.filter(
      shape => leaks_into_a_scrap(shape, plan, survey, is_scrap, in_bodies)
    ),
  }
}

pub spec fn joins_two_levels(plan: Plan, survey: Survey, link: Link) -> Bool {
  leads_to_another_level(plan, survey, link) or opens_onto_a_scrap(plan, survey, link)
}

// Whether the link leads from new water into another area's water, or into existing water outside
// every area. Or else it leads into an area, from new water outside that also opens into another.
spec fn leads_to_another_level(plan: Plan, survey: Survey, link: Link) -> Bool {
  if not is_opening(plan, survey, link) { return false }

  patches = survey.patches
  (own, other) = (patches[link.a].ground, patches[link.b].ground)
  match (own.area, other.area) {
    (_, none) => other.before is :ditch | :pond
    (some(area), some(other_area)) => area != other_area
    (none, some(area)) => any far in openings(plan, survey) {
      is_mouth(patches, far)
        and patches[far.b].ground.area != area
        and flow.are_linked(far.a, link.a, links_outside(patches, openings(plan, survey)))
    }
  }
}

// Whether the link leads from new water to a scrap, by a shared side or through an existing
// culvert.
spec fn opens_onto_a_scrap(plan: Plan, survey: Survey, link: Link) -> Bool {
  from = survey.patches.get(link.a)?.ground else return false
  from.before is :grass | :paving | :roof
    and from.after is :ditch | :pond
    and ways.is_way(plan, survey, link, :existing)
    and is_in_a_scrap(plan, survey, link.b)
}

// Whether this is a new culvert with one end in a scrap, and the other in any water of that area
// that isn't part of the same body today. One that leaves the area is a problem of its own.
pub spec fn taps_a_scrap(plan: Plan, survey: Survey, culvert: Shape) -> Bool {
  culvert.kind == :culvert and any link: Link {
    culverts.is_piped(culvert, survey.patches, link, :planned)
      and survey.patches[link.a].ground.area == survey.patches[link.b].ground.area
      and (is_in_a_scrap(plan, survey, link.a) or is_in_a_scrap(plan, survey, link.b))
      and not bodies.is_in_one_body(plan, survey, link)
  }
}

// A scrap is as much of a body under 25 m² as still leads to water at another level, by a side or
// an existing culvert.
pub spec fn is_in_a_scrap(plan: Plan, survey: Survey, patch: Int) -> Bool {
  any far: Link {
    is_overshoot(plan, survey, far)
      and flow.are_linked(patch, far.a, bodies.links_in_bodies(plan, survey))
  }
}

// Whether the link is a side or an existing culvert that leads from a body under 25 m² into another
// area's water, or into existing water outside every area.
pub spec fn is_overshoot(plan: Plan, survey: Survey, link: Link) -> Bool {
  own = survey.patches.get(link.a)?.ground else return false
  other = survey.patches.get(link.b)?.ground else return false
  ways.is_way(plan, survey, link, :existing)
    and bodies.is_in_a_small_body(plan, survey, link.a)
    and own.after is :ditch | :pond
    and other.after is :ditch | :pond
    and other.area != own.area
    and (other.area is not none or other.before is :ditch | :pond)
}

// A survey often overshoots a boundary, and the scrap of ditch beyond it is no weir.
fn find_scraps(plan: Plan, survey: Survey, in_bodies: [Link], old_ways: [Link]) -> List<Bool> {
  proved require in_bodies == bodies.links_in_bodies(plan, survey)
  proved require every link: Link {
    old_ways.has(link) == ways.is_way(plan, survey, link, :existing)
  }

  claim marks_scraps(result, plan, survey)

  patches = survey.patches
  is_small = bodies.find_small(plan, survey)
  overshoots = old_ways.filter(way => {
    (own, other) = (patches[way.a].ground, patches[way.b].ground)
    is_small[way.a]
      and own.after.is_water()
      and other.after.is_water()
      and ways.changes_level(patches, way)
  })

  prove every far: Link { overshoots.has(far) == is_overshoot(plan, survey, far) }

  ends = Set.of(overshoots.map(way => way.a))
  is_end = List.filled_by(patches.size, i => ends.has(i))
  prove every far in overshoots { is_end[far.a] }
  prove every i in 0..patches.size {
    if is_end[i] {
      any far in overshoots { far.a == i }
    }
  }

  is_reached = flow.reached(is_end, in_bodies)
  prove every i in 0..patches.size {
    is_reached[i] == any far in overshoots { flow.are_linked(i, far.a, in_bodies) }
  }

  is_reached
}

spec fn marks_scraps(is_scrap: [Bool], plan: Plan, survey: Survey) -> Bool {
  is_scrap.size == survey.patches.size
    and every i in 0..is_scrap.size { is_scrap[i] == is_in_a_scrap(plan, survey, i) }
}

fn onto_scraps(plan: Plan, survey: Survey, is_scrap: [Bool], old_ways: [Link]) -> List<Link> {
  proved require marks_scraps(is_scrap, plan, survey)
  proved require every link: Link {
    old_ways.has(link) == ways.is_way(plan, survey, link, :existing)
  }

  claim every link: Link { result.has(link) == opens_onto_a_scrap(plan, survey, link) }

  old_ways.filter(link => survey.patches[link.a].ground.is_new_water() and is_scrap[link.b])
}

fn leaks_into_a_scrap(
  shape: Shape,
  plan: Plan,
  survey: Survey,
  is_scrap: [Bool],
  in_bodies: [Link],
) -> Bool {
  proved require marks_scraps(is_scrap, plan, survey)
  proved require bodies.holds_bodies_together(in_bodies, plan, survey)
  proved require plan.shapes.has(shape)
  claim result == taps_a_scrap(plan, survey, shape)

  if shape.kind != :culvert { return false }

  joins = culverts.joins(shape, survey.patches, :planned)
    .filter(link => not culverts.crosses_a_boundary(survey.patches, link))
  prove every link in joins { joining.is_joined(plan, survey, link.a, link.b, :planned) }
  prove every link in joins {
    in_bodies.has(link) == bodies.is_in_one_body(plan, survey, link)
  }

  prove every link in joins {
    is_scrap[link.a] == is_in_a_scrap(plan, survey, link.a)
      and is_scrap[link.b] == is_in_a_scrap(plan, survey, link.b)
  }

  joins.any(link => (is_scrap[link.a] or is_scrap[link.b]) and not in_bodies.has(link))
}

fn openings(plan: Plan, survey: Survey) -> List<Link> {
  claim every link: Link { result.has(link) == is_opening(plan, survey, link) }

  patches = survey.patches
  ways.list(plan, survey, :existing_and_any_from_outside).filter(link => {
    patches[link.a].ground.is_new_water() and patches[link.b].ground.after.is_water()
  })
}

// Whether the link is a way from new water to any water.
spec fn is_opening(plan: Plan, survey: Survey, link: Link) -> Bool {
  from = survey.patches.get(link.a)?.ground else return false
  to = survey.patches.get(link.b)?.ground else return false
  from.before is :grass | :paving | :roof
    and from.after is :ditch | :pond
    and to.after is :ditch | :pond
    and ways.is_way(plan, survey, link, :existing_and_any_from_outside)
}

// The openings between one patch of new water and another, outside the areas.
fn links_outside(patches: [Patch], links: [Link]) -> List<Link> {
  links.filter(link => {
    (from, to) = (patches[link.a].ground, patches[link.b].ground)
    from.area is none and to.area is none and to.is_new_water()
  })
}

// Whether the opening leads from outside the areas into one of them.
fn is_mouth(patches: [Patch], link: Link) -> Bool {
  patches[link.a].ground.area is none and patches[link.b].ground.area is not none
}
