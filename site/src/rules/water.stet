// Which water is connected to its own area's water, once the plan is built.
import ./flow { Link }
import ./geometry { Point }
import ./ground { Ground }
import ./plan { Plan, Shape }
import ./survey { Patch, Survey }
import ./takeoff { Takeoff }

part proofs/water

pub type Time = today | planned

fn is_wet(ground: Ground, time: Time) -> Bool {
  match time {
    :today => ground.before.is_water()
    :planned => ground.after.is_water()
  }
}

// Says for each patch whether it's water that will be connected.
pub fn find_connected(plan: Plan, survey: Survey) -> List<Bool> {
  claim result.size == survey.patches.size

  // Water is connected only by a chain of joins back to its area's own water, and all the water
  // that's joined to connected water is connected too.
  claim every i in 0..result.size {
    if result[i] { reaches_own_water(plan, survey, i) }
  }

  claim every a in 0..result.size {
    every b in 0..result.size {
      if can_flow(plan, survey, a, b) { result[a] == result[b] }
    }
  }

  // An area that's left with water of its own has some that's connected, and one that has had none
  // filled has none cut off.
  claim every i, patch in survey.patches {
    if is_own_water(patch.ground) {
      (any j, other in survey.patches {
        result[j] and is_own_water(other.ground) and other.ground.area == patch.ground.area
      }) and (result[i] or has_filled_water(survey.patches, patch.ground.area))
    }
  }

  // Another area's ditch can't stand in for an area's own, however the plan is drawn.
  claim every i in 0..result.size {
    if result[i] { has_own_water(survey.patches, survey.patches[i].ground.area) }
  }

  planned_joins = joins(plan, survey, :planned)
  links_today = open_links(survey.patches, joins(plan, survey, :today), :today)
  is_main = main_water(survey, links_today, open_links(survey.patches, planned_joins, :planned))
  steps = spread_from(is_main, survey.patches, planned_joins)
  prove every i in 0..steps.size {
    if steps[i] is not none {
      reaches_own_water(plan, survey, i)
        and has_own_water(survey.patches, survey.patches[i].ground.area)
    }
  } by {
    leads_to_own_water(i, steps, survey.patches, planned_joins)
    chain_from(i, steps, plan, survey, planned_joins)
  }

  is_connected = steps.map(count => count is not none)
  prove every a in 0..steps.size {
    every b in 0..steps.size {
      if can_flow(plan, survey, a, b) { is_connected[a] == is_connected[b] }
    }
  }

  prove every i in 0..steps.size {
    every j in 0..steps.size {
      if flow.are_linked(i, j, links_today) {
        survey.patches[i].ground.area == survey.patches[j].ground.area
          and (is_connected[i] == is_connected[j]
            or has_filled_water(survey.patches, survey.patches[i].ground.area))
      }
    }
  } by {
    stays_one_body(i, j, is_connected, plan, survey, links_today)
  }

  is_connected
}

pub spec fn has_filled_water(patches: [Patch], area: Int?) -> Bool {
  any patch in patches {
    patch.ground.area == area
      and patch.ground.before is :ditch | :pond
      and patch.ground.after is :grass | :paving | :roof
  }
}

// Patches, by their positions in the survey.
pub spec data Chain { patches: [Int] }

pub spec fn reaches_own_water(plan: Plan, survey: Survey, patch: Int) -> Bool {
  any chain: Chain { leads_home(chain, plan, survey, patch) }
}

// The chain runs from this patch to water of an area that's there today and stays, and water can
// flow along each of its steps.
pub spec fn leads_home(chain: Chain, plan: Plan, survey: Survey, patch: Int) -> Bool {
  way = chain.patches
  last = way.last() else return false
  home = survey.patches.get(last)?.ground else return false
  way[0] == patch
    and home.area is not none
    and home.before is :ditch | :pond
    and home.after is :ditch | :pond
    and every i in 1..way.size { can_flow(plan, survey, way[i - 1], way[i]) }
}

// Whether two patches will be water of one area, with a side in common or a culvert between them.
pub spec fn can_flow(plan: Plan, survey: Survey, a: Int, b: Int) -> Bool {
  from = survey.patches.get(a)?.ground else return false
  to = survey.patches.get(b)?.ground else return false
  from.after is :ditch | :pond
    and to.after is :ditch | :pond
    and from.area == to.area
    and (is_joined(plan, survey, a, b, :planned) or is_joined(plan, survey, b, a, :planned))
}

pub spec fn is_joined(plan: Plan, survey: Survey, a: Int, b: Int, time: Time) -> Bool {
  (any contact in survey.contacts { contact.a == a and contact.b == b })
    or any shape in plan.shapes {
      (shape.kind == :existing_culvert or (shape.kind == :culvert and time == :planned))
        and opens_into(shape.corners[0], survey.patches, a, time)
        and opens_into(shape.corners[1], survey.patches, b, time)
    }
}

pub spec fn is_piped(culvert: Shape, patches: [Patch], link: Link, time: Time) -> Bool {
  opens_into(culvert.corners[0], patches, link.a, time)
    and opens_into(culvert.corners[1], patches, link.b, time)
}

// Whether this end of a culvert lies in the patch, and the patch is water.
pub spec fn opens_into(end: Point, patches: [Patch], i: Int, time: Time) -> Bool {
  patch = patches.get(i) else return false
  cover = if time == :today { patch.ground.before } else { patch.ground.after }
  cover is :ditch | :pond and patch.holds(end)
}

// Says for each patch how many joins lie between it and its area's main water, if it gets there.
fn spread_from(is_main: [Bool], patches: [Patch], joins: [Link]) -> List<Int?> {
  claim result.size == patches.size
  claim every i in 0..patches.size { is_fed(i, result, patches, joins) }

  // No patch that should be connected is left out.
  claim every i in 0..patches.size {
    if is_main[i] and is_own_water(patches[i].ground) { result[i] is not none }
  }

  claim every join in joins {
    if can_pass(patches, join) { (result[join.a] is none) == (result[join.b] is none) }
  }

  is_source = List.filled_by(patches.size, i => is_main[i] and is_own_water(patches[i].ground))
  flow.spread(is_source, open_links(patches, joins, :planned))
}

fn is_own_water(ground: Ground) -> Bool { ground.area is not none and ground.is_kept_water() }

// Whether this is an area, and some of the water that it has today is left when the plan is built.
pub spec fn has_own_water(patches: [Patch], area: Int?) -> Bool {
  area is not none and any patch in patches {
    patch.ground.area == area and patch.ground.before.is_water() and patch.ground.after.is_water()
  }
}

spec fn can_pass(patches: [Patch], join: Link) -> Bool {
  (a, b) = (patches[join.a].ground, patches[join.b].ground)
  a.after.is_water() and b.after.is_water() and a.area == b.area
}

// A connected patch is its area's own water, or is joined to water in that area that's nearer to
// it.
spec fn is_fed(i: Int, steps: [Int?], patches: [Patch], joins: [Link]) -> Bool {
  count = steps[i] else return true
  count >= 0
    and (is_own_water(patches[i].ground) or any join in joins {
      flow.is_step_back(join, i, steps) and can_pass(patches, join)
    })
}

// The pairs of patches that touch, or that have a culvert between them.
fn joins(plan: Plan, survey: Survey, time: Time) -> List<Link> {
  claim every join in result { is_joined(plan, survey, join.a, join.b, time) }
  claim every a: Size {
    every b: Size {
      if is_joined(plan, survey, a, b, time) { result.has(Link { a, b }) }
    }
  }

  culverts = plan.shapes.filter(shape => {
    shape.kind == :existing_culvert or (shape.kind == :culvert and time == :planned)
  })

  touching = survey.contacts.map(contact => Link { a: contact.a, b: contact.b })
  piped = culverts.flat_map(culvert => culvert_joins(culvert, survey.patches, time))
  prove every culvert in culverts {
    every link: Link {
      if is_piped(culvert, survey.patches, link, time) { piped.has(link) }
    }
  }

  touching + piped
}

// A culvert joins all the water at one of its ends to all the water at the other.
pub fn culvert_joins(culvert: Shape, patches: [Patch], time: Time) -> List<Link> {
  claim every link: Link { result.has(link) == is_piped(culvert, patches, link, time) }

  outlets = water_at(culvert.corners[1], patches, time)
  water_at(culvert.corners[0], patches, time).flat_map(a => outlets.map(b => Link { a, b }))
}

fn water_at(point: Point, patches: [Patch], time: Time) -> List<Size> {
  claim every i: Size { result.has(i) == opens_into(point, patches, i, time) }

  var found = List<Size>()
  for i, patch in patches {
    if is_wet(patch.ground, time) and patch.holds(point) { found.push(i) }
  }

  found
}

fn open_links(patches: [Patch], joins: [Link], time: Time) -> List<Link> {
  joins.filter(join => is_open(patches, join, time))
}

// Water never passes between areas, since they're held at different levels.
fn is_open(patches: [Patch], join: Link, time: Time) -> Bool {
  (a, b) = (patches[join.a].ground, patches[join.b].ground)
  is_wet(a, time) and is_wet(b, time) and a.area == b.area
}

// Each body of water that an area has today is its own water. If the plan cuts one in two, the part
// that keeps the most of it stays so, and the other part has to be joined up again to count.
fn main_water(survey: Survey, links_today: [Link], links_planned: [Link]) -> List<Bool> {
  claim result.size == survey.patches.size
  claim every i, patch in survey.patches {
    if patch.ground.is_kept_water() { has_main_part(i, result, survey.patches, links_today) }
  }

  patches = survey.patches
  var is_main = List.filled(patches.size, false)
  wet_today =
    List.filled_by(patches.size, i => Size(i)).filter(i => patches[i].ground.before.is_water())
  bodies = flow.groups(wet_today, patches.size, links_today)
  for at, body in bodies {
    invariant is_main.size == patches.size
    invariant every done in bodies[..at] {
      every i in done {
        if patches[i].ground.is_kept_water() { has_main_part(i, is_main, patches, links_today) }
      }
    }

    kept = body.filter(i => patches[i].ground.is_kept_water())
    parts = flow.groups(kept, patches.size, links_planned)
    main = main_part(parts, survey, links_planned) else continue
    spec before = is_main
    for marked, i in main {
      invariant is_main.size == patches.size
        and every j in 0..patches.size { is_main[j] == (before[j] or main[..marked].has(j)) }

      is_main[i] = true
    }

    prove is_main[main[0]] and body.has(main[0]) and patches[main[0]].ground.is_kept_water()
  }

  is_main
}

// Whether some of the body of water that this patch belongs to today stays, and is marked as main.
spec fn has_main_part(i: Int, is_main: [Bool], patches: [Patch], links_today: [Link]) -> Bool {
  any j, patch in patches {
    is_main.get(j) == true and patch.ground.is_kept_water() and flow.are_linked(i, j, links_today)
  }
}

// Parts that are less than 0.1 m² apart in size are told apart by the water and the banks that each
// would keep connected. Their order can't decide, since that depends on which way the site faces.
fn main_part(parts: [List<Size>], survey: Survey, links: [Link]) -> List<Size>? {
  // No part is larger than the one that's kept, by 0.1 m² or more.
  claim if result is some(main) {
    parts.has(main)
      and every part in parts { size_of(part, survey) < size_of(main, survey) + 100_000 }
  } else {
    parts.is_empty()
  }

  most = try parts.map(part => size_of(part, survey)).max()
  largest = parts.filter(part => most - size_of(part, survey) < 100_000)
  if largest is [only] { return only }

  largest.max_by(part => {
    measured = measured_from(part, survey, links)
    (
      measured.dug.units,
      measured.banks_dug.units,
      -measured.banks_lost.units,
      -measured.cut_off.units,
    )
  })
}

fn size_of(part: [Size], survey: Survey) -> Int { part.sum(i => survey.patches[i].size) }

// What the part's area would measure, if the part were all the water of its own that it had.
fn measured_from(part: [Size], survey: Survey, links: [Link]) -> Takeoff {
  require every link in links {
    link.a < survey.patches.size and link.b < survey.patches.size
  }

  area = survey.patches[part[0]].ground.area else return Takeoff {}
  steps = flow.spread(List.filled_by(survey.patches.size, i => i == part[0]), links)
  plots = takeoff.plots_of(survey.patches, steps.map(count => count is not none))
  Takeoff.of(plots, survey.contacts, area)
}
