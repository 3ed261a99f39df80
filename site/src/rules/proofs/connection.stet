// The lemmas behind the claims on connected water.
part of connection

proof fn leads_to_own_water(
  i: Int,
  steps: [Int?],
  is_small: [Bool],
  patches: [Patch],
  joins: [Link],
) {
  require steps.size == patches.size == is_small.size and 0 <= i < steps.size
  require every other in 0..patches.size { is_fed(other, steps, is_small, patches, joins) }
  claim if steps[i] is not none { has_own_water(patches, is_small, patches[i].ground.area) }
  decreases steps[i] else 0

  if joins.first_where(join => flow.is_step_back(join, i, steps) and can_pass(patches, join))
      is some(join) {
    leads_to_own_water(if join.a == i { join.b } else { join.a }, steps, is_small, patches, joins)
  }
}

// Follows the steps back from a connected patch.
proof fn chain_from(
  i: Int,
  steps: [Int?],
  is_small: [Bool],
  plan: Plan,
  survey: Survey,
  joins: [Link],
) {
  require steps.size == survey.patches.size == is_small.size and 0 <= i < steps.size
  require every other in 0..steps.size { is_fed(other, steps, is_small, survey.patches, joins) }
  require every join in joins { joining.is_joined(plan, survey, join.a, join.b, :planned) }
  claim if steps[i] is not none { reaches_own_water(plan, survey, is_small, i) }
  decreases steps[i] else 0

  if steps[i] is none { return }
  if is_own_water(survey.patches[i].ground, is_small[i]) {
    prove leads_home(Chain { patches: [i] }, plan, survey, is_small, i)
  } else if joins.first_where(
    join => flow.is_step_back(join, i, steps) and can_pass(survey.patches, join)
  ) is some(join) {
    next = if join.a == i { join.b } else { join.a }
    chain_from(next, steps, is_small, plan, survey, joins)
    prove can_flow(plan, survey, i, next)
    prove every rest: Chain {
      if leads_home(rest, plan, survey, is_small, next) {
        reaches_own_water(plan, survey, is_small, i)
      }
    } by {
      prove leads_home(Chain { patches: [i] + rest.patches }, plan, survey, is_small, i)
    }
  }
}

// A body of today's water lies in one area, and stays in one piece if none of that area's is
// filled.
proof fn stays_one_body(
  i: Int,
  j: Int,
  is_connected: [Bool],
  plan: Plan,
  survey: Survey,
  old_links: [Link],
) {
  require is_connected.size == survey.patches.size
  require 0 <= i < is_connected.size and 0 <= j < is_connected.size
  require every link in old_links {
    link.a < is_connected.size
      and link.b < is_connected.size
      and joining.is_open(survey.patches, link, :today)
      and joining.is_joined(plan, survey, link.a, link.b, :today)
  }

  require every a in 0..is_connected.size {
    every b in 0..is_connected.size {
      if can_flow(plan, survey, a, b) { is_connected[a] == is_connected[b] }
    }
  }

  spec area = survey.patches[i].ground.area
  claim if flow.are_linked(i, j, old_links) {
    survey.patches[j].ground.area == area
      and (is_connected[i] == is_connected[j] or has_filled_water(survey.patches, area))
  }

  in_area = survey.patches.map(patch => patch.ground.area == area)
  prove flow.crosses_no_link(flow.Fence { is_inside: in_area }, old_links)
  if not has_filled_water(survey.patches, area) {
    // With nothing filled, water still flows through every link that the area has today.
    prove every link in old_links {
      if in_area[link.a] { can_flow(plan, survey, link.a, link.b) }
    }

    is_inside = range_list(0, in_area.size).map(k => in_area[k] and is_connected[k])
    prove flow.crosses_no_link(flow.Fence { is_inside }, old_links)
  }
}
