// A large body that crosses a boundary is taken to have a weir there. A small one isn't, since it's
// often just a ditch that was drawn too long. So a *false weir* is as much of a small body as still
// leads to water at another level in the plan, by a shared side or an existing culvert.
import ./bodies
import ./flow { Link }
import ./plan { Plan }
import ./survey { Survey }
import ./ways

// Says for each patch whether it's in a false weir.
pub fn find(plan: Plan, survey: Survey, in_bodies: [Link], old_ways: [Link]) -> List<Bool> {
  proved require in_bodies == bodies.links_in_bodies(plan, survey)
  proved require every link: Link {
    old_ways.has(link) == ways.is_way(plan, survey, link, :existing)
  }

  claim are_marked(result, plan, survey)

  patches = survey.patches
  is_small = bodies.find_small(plan, survey)
  outlets = old_ways.filter(way => {
    is_small[way.a]
      and patches[way.a].ground.after.is_water()
      and patches[way.b].ground.after.is_water()
      and ways.changes_level(patches, way)
  })

  prove every far: Link { outlets.has(far) == is_outlet(plan, survey, far) }

  starts = Set.of(outlets.map(way => way.a))
  is_start = List.filled_by(patches.size, i => starts.has(i))
  prove every far in outlets { is_start[far.a] }
  prove every i in 0..patches.size {
    if is_start[i] {
      any far in outlets { far.a == i }
    }
  }

  is_reached = flow.reached(is_start, in_bodies)
  prove every i in 0..patches.size {
    is_reached[i] == any far in outlets { flow.are_linked(i, far.a, in_bodies) }
  }

  is_reached
}

pub spec fn are_marked(is_false_weir: [Bool], plan: Plan, survey: Survey) -> Bool {
  is_false_weir.size == survey.patches.size
    and every i in 0..is_false_weir.size { is_false_weir[i] == is_in_one(plan, survey, i) }
}

pub spec fn is_in_one(plan: Plan, survey: Survey, patch: Int) -> Bool {
  any far: Link {
    is_outlet(plan, survey, far)
      and flow.are_linked(patch, far.a, bodies.links_in_bodies(plan, survey))
  }
}

// Whether the link is a side or an existing culvert that leads from a small body into another
// area's water, or into existing water outside every area.
pub spec fn is_outlet(plan: Plan, survey: Survey, link: Link) -> Bool {
  own = survey.patches.get(link.a)?.ground else return false
  other = survey.patches.get(link.b)?.ground else return false
  ways.is_way(plan, survey, link, :existing)
    and bodies.is_in_a_small_body(plan, survey, link.a)
    and own.after is :ditch | :pond
    and other.after is :ditch | :pond
    and other.area != own.area
    and (other.area is not none or other.before is :ditch | :pond)
}
