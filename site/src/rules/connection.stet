// Which water is connected to its own area's water, once the plan is built.
import ./bodies
import ./flow { Link }
import ./ground { Ground }
import ./joining
import ./main_parts
import ./plan { Plan }
import ./survey { Patch, Survey }

part proofs/connection

// Says for each patch whether it's water that will be connected.
pub fn find_connected(plan: Plan, survey: Survey, is_small: [Bool]) -> List<Bool> {
  proved require bodies.marks_small_water(is_small, plan, survey)
  claim result.size == survey.patches.size

  // Water is connected only by a chain of joins back to its area's own water, and all the water
  // that's joined to connected water is connected too.
  claim every i in 0..result.size {
    if result[i] { reaches_own_water(plan, survey, is_small, i) }
  }

  claim every a in 0..result.size {
    every b in 0..result.size {
      if can_flow(plan, survey, a, b) { result[a] == result[b] }
    }
  }

  // An area that's left with water of its own has some that's connected, and one that has had none
  // filled has none cut off.
  claim every i, patch in survey.patches {
    if is_own_water(patch.ground, is_small[i]) {
      (any j, other in survey.patches {
        result[j]
          and is_own_water(other.ground, is_small[j])
          and other.ground.area == patch.ground.area
      }) and (result[i] or has_filled_water(survey.patches, patch.ground.area))
    }
  }

  // Neither a puddle nor another area's ditch can stand in for an area's own, however the plan is
  // drawn.
  claim every i in 0..result.size {
    if result[i] {
      has_own_water(survey.patches, is_small, survey.patches[i].ground.area)
    }
  }

  planned_joins = joining.joins(plan, survey, :planned)
  old_links = bodies.links_today(plan, survey)
  new_links = joining.open_links(survey.patches, planned_joins, :planned)
  is_main = main_parts.find(survey, is_small, old_links, new_links)
  steps = spread_from(is_main, is_small, survey.patches, planned_joins)
  prove every i in 0..steps.size {
    if steps[i] is not none {
      reaches_own_water(plan, survey, is_small, i)
        and has_own_water(survey.patches, is_small, survey.patches[i].ground.area)
    }
  } by {
    leads_to_own_water(i, steps, is_small, survey.patches, planned_joins)
    chain_from(i, steps, is_small, plan, survey, planned_joins)
  }

  is_connected = steps.map(count => count is not none)

  // Water that can flow between two patches connects both or neither.
  prove every a in 0..steps.size {
    every b in 0..steps.size {
      if can_flow(plan, survey, a, b) { is_connected[a] == is_connected[b] }
    }
  }

  prove every i in 0..steps.size {
    every j in 0..steps.size {
      if flow.are_linked(i, j, old_links) {
        survey.patches[i].ground.area == survey.patches[j].ground.area
          and (is_connected[i] == is_connected[j]
            or has_filled_water(survey.patches, survey.patches[i].ground.area))
      }
    }
  } by {
    stays_one_body(i, j, is_connected, plan, survey, old_links)
  }

  // A body is small or not as a whole, so all that's left of an area's own water is its own too.
  prove every i, patch in survey.patches {
    every j, other in survey.patches {
      if is_own_water(patch.ground, is_small[i])
          and other.ground.is_kept_water()
          and flow.are_linked(i, j, old_links) {
        is_own_water(other.ground, is_small[j])
      }
    }
  } by {
    bodies.one_body_one_size(plan, survey, Link { a: j, b: i })
  }

  is_connected
}

pub spec fn has_filled_water(patches: [Patch], area: Int?) -> Bool {
  any patch in patches {
    patch.ground.area == area
      and patch.ground.before is :ditch | :pond
      and patch.ground.after is :grass | :paving | :roof
  }
}

// Patches, by their positions in the survey.
pub spec data Chain { patches: [Int] }

pub spec fn reaches_own_water(plan: Plan, survey: Survey, is_small: [Bool], patch: Int) -> Bool {
  any chain: Chain { leads_home(chain, plan, survey, is_small, patch) }
}

// The chain runs from this patch to water of an area that's there today, isn't small and stays,
// and water can flow along each of its steps.
pub spec fn leads_home(
  chain: Chain,
  plan: Plan,
  survey: Survey,
  is_small: [Bool],
  patch: Int,
) -> Bool {
  way = chain.patches
  last = way.last() else return false
  home = survey.patches.get(last)?.ground else return false
  way[0] == patch
    and home.area is not none
    and home.before is :ditch | :pond
    and home.after is :ditch | :pond
    and is_small.get(last) == false
    and every i in 1..way.size { can_flow(plan, survey, way[i - 1], way[i]) }
}

// Whether two patches will be water of one area, with a side in common or a culvert between them.
pub spec fn can_flow(plan: Plan, survey: Survey, a: Int, b: Int) -> Bool {
  from = survey.patches.get(a)?.ground else return false
  to = survey.patches.get(b)?.ground else return false
  from.after is :ditch | :pond
    and to.after is :ditch | :pond
    and from.area == to.area
    and (joining.is_joined(plan, survey, a, b, :planned)
      or joining.is_joined(plan, survey, b, a, :planned))
}

// Says for each patch how many joins lie between it and its area's main water, if it gets there.
fn spread_from(is_main: [Bool], is_small: [Bool], patches: [Patch], joins: [Link]) -> List<Int?> {
  require is_small.size == patches.size
  claim result.size == patches.size
  claim every i in 0..patches.size { is_fed(i, result, is_small, patches, joins) }

  // No patch that should be connected is left out.
  claim every i in 0..patches.size {
    if is_main[i] and is_own_water(patches[i].ground, is_small[i]) { result[i] is not none }
  }

  claim every join in joins {
    if can_pass(patches, join) { (result[join.a] is none) == (result[join.b] is none) }
  }

  is_source =
    List.filled_by(patches.size, i => is_main[i] and is_own_water(patches[i].ground, is_small[i]))
  flow.spread(is_source, joining.open_links(patches, joins, :planned))
}

fn is_own_water(ground: Ground, is_small: Bool) -> Bool {
  ground.area is not none and ground.is_kept_water() and not is_small
}

// Whether this is an area, and some water of its own is left when the plan is built.
pub spec fn has_own_water(patches: [Patch], is_small: [Bool], area: Int?) -> Bool {
  area is not none and any i, patch in patches {
    patch.ground.area == area
      and patch.ground.before.is_water()
      and patch.ground.after.is_water()
      and is_small.get(i) == false
  }
}

spec fn can_pass(patches: [Patch], join: Link) -> Bool {
  (a, b) = (patches[join.a].ground, patches[join.b].ground)
  a.after.is_water() and b.after.is_water() and a.area == b.area
}

// A connected patch is its area's own water, or is joined to water in that area that's nearer to
// it.
spec fn is_fed(i: Int, steps: [Int?], is_small: [Bool], patches: [Patch], joins: [Link]) -> Bool {
  count = steps[i] else return true
  count >= 0
    and (is_own_water(patches[i].ground, is_small[i]) or any join in joins {
      flow.is_step_back(join, i, steps) and can_pass(patches, join)
    })
}
