// Which water is connected to its own area's water, once the plan is built.
import ./flow { Link }
import ./geometry { Point }
import ./ground { Ground }
import ./plan { Plan, Shape }
import ./survey { Patch, Survey }
import ./takeoff { Amount, Takeoff }

part proofs/water

pub type Time = today | planned

fn is_wet(ground: Ground, time: Time) -> Bool {
  match time {
    :today => ground.before.is_water()
    :planned => ground.after.is_water()
  }
}

// In square meters. A smaller body of water isn't an area's own.
pub const least_own_water: Amount = 25

// Says for each patch whether it's water today, in a body that's too small to be its area's own.
pub fn find_small(plan: Plan, survey: Survey) -> List<Bool> {
  claim marks_small_water(result, plan, survey)
  claim culverts_make_one_body(plan, survey)

  patches = survey.patches
  bodies = flow.groups(wet_today(patches), patches.size, links_today(plan, survey))
  small = bodies.filter(body => takeoff.square_meters(size_of(body, survey)) < least_own_water)
  prove every body in bodies {
    every i in body { size_of(body, survey) == size_of_body(plan, survey, i) }
  }

  List.filled_by(patches.size, i => {
    ground = patches[i].ground
    ground.area is not none and ground.before.is_water() and small.any(body => body.has(i))
  })
}

// A body is small if it comes to less than 25.0 m², once that's rounded to 0.1 m².
pub spec fn marks_small_water(is_small: [Bool], plan: Plan, survey: Survey) -> Bool {
  is_small.size == survey.patches.size and every i, patch in survey.patches {
    is_small[i]
      == (patch.ground.area is not none
        and patch.ground.before is :ditch | :pond
        and size_of_body(plan, survey, i) < 24_950_000)
  }
}

// The square millimeters of all the water that's joined to this patch today, inside its area.
pub spec fn size_of_body(plan: Plan, survey: Survey, patch: Int) -> Int {
  wet_today(survey.patches)
    .filter(other => flow.are_linked(other, patch, links_today(plan, survey)))
    .sum(other => survey.patches[other].size)
}

fn wet_today(patches: [Patch]) -> List<Size> {
  claim every i: Size {
    result.has(i) == (patches.get(i)?.ground.before is some(:ditch | :pond))
  }

  List.filled_by(patches.size, i => Size(i)).filter(i => patches[i].ground.before.is_water())
}

fn links_today(plan: Plan, survey: Survey) -> List<Link> {
  claim every link: Link {
    result.has(link)
      == (is_joined(plan, survey, link.a, link.b, :today)
        and survey.patches.get(link.a)?.ground.area == survey.patches.get(link.b)?.ground.area
        and [link.a, link.b].all(i => survey.patches.get(i)?.ground.before is some(:ditch | :pond)))
  }

  open_links(survey.patches, joins(plan, survey, :today), :today)
}

// Whether both ends of the link are water today, and parts of the same body.
pub spec fn is_in_one_body(plan: Plan, survey: Survey, link: Link) -> Bool {
  [link.a, link.b].all(i => survey.patches.get(i)?.ground.before is some(:ditch | :pond))
    and flow.are_linked(link.b, link.a, links_today(plan, survey))
}

// Today's water at the two ends of an existing culvert is one body, if it's in one area.
pub spec fn culverts_make_one_body(plan: Plan, survey: Survey) -> Bool {
  every culvert in plan.shapes {
    every link: Link {
      if culvert.kind == :existing_culvert
          and is_piped(culvert, survey.patches, link, :today)
          and survey.patches[link.a].ground.area == survey.patches[link.b].ground.area {
        is_in_one_body(plan, survey, link)
      }
    }
  }
}

// The joins that hold each of today's bodies together once the plan is built. A dam parts a body,
// and a new culvert may join it up again, but doesn't make two bodies into one.
pub fn links_in_bodies(plan: Plan, survey: Survey) -> List<Link> {
  claim holds_bodies_together(result, plan, survey)

  patches = survey.patches
  today = links_today(plan, survey)
  prove every link in today { flow.are_linked(link.b, link.a, today) }

  // Nearly every join is there today, and needs no search.
  known = Set.of(today)
  joins(plan, survey, :planned).filter(link => {
    is_open(patches, link, :today)
      and is_open(patches, link, :planned)
      and (known.has(link) or flow.reached_from(link.a, patches.size, today)[link.b])
  })
}

pub spec fn holds_bodies_together(links: [Link], plan: Plan, survey: Survey) -> Bool {
  every link: Link {
    links.has(link)
      == (is_joined(plan, survey, link.a, link.b, :planned)
        and flow.are_linked(link.b, link.a, links_today(plan, survey))
        and survey.patches.get(link.a)?.ground.area == survey.patches.get(link.b)?.ground.area
        and [link.a, link.b].all(i => survey.patches.get(i)?.ground.is_kept_water() == true))
  }
}

// Says for each patch whether it's water that will be connected.
pub fn find_connected(plan: Plan, survey: Survey, is_small: [Bool]) -> List<Bool> {
  proved require marks_small_water(is_small, plan, survey)
  claim result.size == survey.patches.size

  // Water is connected only by a chain of joins back to its area's own water, and all the water
  // that's joined to connected water is connected too.
  claim every i in 0..result.size {
    if result[i] { reaches_own_water(plan, survey, is_small, i) }
  }

  claim every a in 0..result.size {
    every b in 0..result.size {
      if can_flow(plan, survey, a, b) { result[a] == result[b] }
    }
  }

  // An area that's left with water of its own has some that's connected, and one that has had none
  // filled has none cut off.
  claim every i, patch in survey.patches {
    if is_own_water(patch.ground, is_small[i]) {
      (any j, other in survey.patches {
        result[j]
          and is_own_water(other.ground, is_small[j])
          and other.ground.area == patch.ground.area
      }) and (result[i] or has_filled_water(survey.patches, patch.ground.area))
    }
  }

  // Neither a puddle nor another area's ditch can stand in for an area's own, however the plan is
  // drawn.
  claim every i in 0..result.size {
    if result[i] {
      has_own_water(survey.patches, is_small, survey.patches[i].ground.area)
    }
  }

  planned_joins = joins(plan, survey, :planned)
  old_links = links_today(plan, survey)
  new_links = open_links(survey.patches, planned_joins, :planned)
  is_main = main_water(survey, is_small, old_links, new_links)
  steps = spread_from(is_main, is_small, survey.patches, planned_joins)
  prove every i in 0..steps.size {
    if steps[i] is not none {
      reaches_own_water(plan, survey, is_small, i)
        and has_own_water(survey.patches, is_small, survey.patches[i].ground.area)
    }
  } by {
    leads_to_own_water(i, steps, is_small, survey.patches, planned_joins)
    chain_from(i, steps, is_small, plan, survey, planned_joins)
  }

  is_connected = steps.map(count => count is not none)

  // Water that can flow between two patches connects both or neither.
  prove every a in 0..steps.size {
    every b in 0..steps.size {
      if can_flow(plan, survey, a, b) { is_connected[a] == is_connected[b] }
    }
  }

  prove every i in 0..steps.size {
    every j in 0..steps.size {
      if flow.are_linked(i, j, old_links) {
        survey.patches[i].ground.area == survey.patches[j].ground.area
          and (is_connected[i] == is_connected[j]
            or has_filled_water(survey.patches, survey.patches[i].ground.area))
      }
    }
  } by {
    stays_one_body(i, j, is_connected, plan, survey, old_links)
  }

  // A body is small or not as a whole, so all that's left of an area's own water is its own too.
  prove every i, patch in survey.patches {
    every j, other in survey.patches {
      if is_own_water(patch.ground, is_small[i])
          and other.ground.is_kept_water()
          and flow.are_linked(i, j, old_links) {
        is_own_water(other.ground, is_small[j])
      }
    }
  } by {
    one_body_one_size(plan, survey, Link { a: j, b: i })
  }

  is_connected
}

pub spec fn has_filled_water(patches: [Patch], area: Int?) -> Bool {
  any patch in patches {
    patch.ground.area == area
      and patch.ground.before is :ditch | :pond
      and patch.ground.after is :grass | :paving | :roof
  }
}

// Patches, by their positions in the survey.
pub spec data Chain { patches: [Int] }

pub spec fn reaches_own_water(plan: Plan, survey: Survey, is_small: [Bool], patch: Int) -> Bool {
  any chain: Chain { leads_home(chain, plan, survey, is_small, patch) }
}

// The chain runs from this patch to water of an area that's there today, isn't small and stays,
// and water can flow along each of its steps.
pub spec fn leads_home(
  chain: Chain,
  plan: Plan,
  survey: Survey,
  is_small: [Bool],
  patch: Int,
) -> Bool {
  way = chain.patches
  last = way.last() else return false
  home = survey.patches.get(last)?.ground else return false
  way[0] == patch
    and home.area is not none
    and home.before is :ditch | :pond
    and home.after is :ditch | :pond
    and is_small.get(last) == false
    and every i in 1..way.size { can_flow(plan, survey, way[i - 1], way[i]) }
}

// Whether two patches will be water of one area, with a side in common or a culvert between them.
pub spec fn can_flow(plan: Plan, survey: Survey, a: Int, b: Int) -> Bool {
  from = survey.patches.get(a)?.ground else return false
  to = survey.patches.get(b)?.ground else return false
  from.after is :ditch | :pond
    and to.after is :ditch | :pond
    and from.area == to.area
    and (is_joined(plan, survey, a, b, :planned) or is_joined(plan, survey, b, a, :planned))
}

pub spec fn is_joined(plan: Plan, survey: Survey, a: Int, b: Int, time: Time) -> Bool {
  (any contact in survey.contacts { contact.a == a and contact.b == b })
    or any shape in plan.shapes {
      (shape.kind == :existing_culvert or (shape.kind == :culvert and time == :planned))
        and opens_into(shape.corners[0], survey.patches, a, time)
        and opens_into(shape.corners[1], survey.patches, b, time)
    }
}

pub spec fn is_piped(culvert: Shape, patches: [Patch], link: Link, time: Time) -> Bool {
  opens_into(culvert.corners[0], patches, link.a, time)
    and opens_into(culvert.corners[1], patches, link.b, time)
}

// Whether this end of a culvert lies in the patch, and the patch is water.
pub spec fn opens_into(end: Point, patches: [Patch], i: Int, time: Time) -> Bool {
  patch = patches.get(i) else return false
  cover = if time == :today { patch.ground.before } else { patch.ground.after }
  cover is :ditch | :pond and patch.holds(end)
}

// Says for each patch how many joins lie between it and its area's main water, if it gets there.
fn spread_from(is_main: [Bool], is_small: [Bool], patches: [Patch], joins: [Link]) -> List<Int?> {
  require is_small.size == patches.size
  claim result.size == patches.size
  claim every i in 0..patches.size { is_fed(i, result, is_small, patches, joins) }

  // No patch that should be connected is left out.
  claim every i in 0..patches.size {
    if is_main[i] and is_own_water(patches[i].ground, is_small[i]) { result[i] is not none }
  }

  claim every join in joins {
    if can_pass(patches, join) { (result[join.a] is none) == (result[join.b] is none) }
  }

  is_source =
    List.filled_by(patches.size, i => is_main[i] and is_own_water(patches[i].ground, is_small[i]))
  flow.spread(is_source, open_links(patches, joins, :planned))
}

fn is_own_water(ground: Ground, is_small: Bool) -> Bool {
  ground.area is not none and ground.is_kept_water() and not is_small
}

// Whether this is an area, and some water of its own is left when the plan is built.
pub spec fn has_own_water(patches: [Patch], is_small: [Bool], area: Int?) -> Bool {
  area is not none and any i, patch in patches {
    patch.ground.area == area
      and patch.ground.before.is_water()
      and patch.ground.after.is_water()
      and is_small.get(i) == false
  }
}

spec fn can_pass(patches: [Patch], join: Link) -> Bool {
  (a, b) = (patches[join.a].ground, patches[join.b].ground)
  a.after.is_water() and b.after.is_water() and a.area == b.area
}

// A connected patch is its area's own water, or is joined to water in that area that's nearer to
// it.
spec fn is_fed(i: Int, steps: [Int?], is_small: [Bool], patches: [Patch], joins: [Link]) -> Bool {
  count = steps[i] else return true
  count >= 0
    and (is_own_water(patches[i].ground, is_small[i]) or any join in joins {
      flow.is_step_back(join, i, steps) and can_pass(patches, join)
    })
}

// The pairs of patches that touch, or that have a culvert between them.
fn joins(plan: Plan, survey: Survey, time: Time) -> List<Link> {
  claim every join in result { is_joined(plan, survey, join.a, join.b, time) }
  claim every a: Size {
    every b: Size {
      if is_joined(plan, survey, a, b, time) { result.has(Link { a, b }) }
    }
  }

  culverts = plan.shapes.filter(shape => {
    shape.kind == :existing_culvert or (shape.kind == :culvert and time == :planned)
  })

  touching = survey.contacts.map(contact => Link { a: contact.a, b: contact.b })
  piped = culverts.flat_map(culvert => culvert_joins(culvert, survey.patches, time))
  prove every culvert in culverts {
    every link: Link {
      if is_piped(culvert, survey.patches, link, time) { piped.has(link) }
    }
  }

  touching + piped
}

// A culvert joins all the water at one of its ends to all the water at the other.
pub fn culvert_joins(culvert: Shape, patches: [Patch], time: Time) -> List<Link> {
  claim every link: Link { result.has(link) == is_piped(culvert, patches, link, time) }

  outlets = water_at(culvert.corners[1], patches, time)
  water_at(culvert.corners[0], patches, time).flat_map(a => outlets.map(b => Link { a, b }))
}

pub spec fn joins_only_different_areas(culvert: Shape, patches: [Patch]) -> Bool {
  (any link: Link { is_piped(culvert, patches, link, :planned) }) and every link: Link {
    if is_piped(culvert, patches, link, :planned) {
      patches[link.a].ground.area != patches[link.b].ground.area
    }
  }
}

// Whether the culvert has both ends in water, and no area has water at both.
pub spec fn joins_no_area_to_itself(culvert: Shape, patches: [Patch]) -> Bool {
  (any link: Link { is_piped(culvert, patches, link, :planned) }) and every link: Link {
    if is_piped(culvert, patches, link, :planned) {
      patches[link.a].ground.area is none
        or patches[link.a].ground.area != patches[link.b].ground.area
    }
  }
}

// An end of a culvert that's on a boundary has water in both areas, and opens into the one that it
// comes from.
pub fn leaves_its_area(piped: [Link], patches: [Patch]) -> Bool {
  piped.all(join => patches[join.a].ground.area != patches[join.b].ground.area)
}

fn water_at(point: Point, patches: [Patch], time: Time) -> List<Size> {
  claim every i: Size { result.has(i) == opens_into(point, patches, i, time) }

  var found = List<Size>()
  for i, patch in patches {
    if is_wet(patch.ground, time) and patch.holds(point) { found.push(i) }
  }

  found
}

fn open_links(patches: [Patch], joins: [Link], time: Time) -> List<Link> {
  joins.filter(join => is_open(patches, join, time))
}

// Water never passes between areas, since they're held at different levels.
fn is_open(patches: [Patch], join: Link, time: Time) -> Bool {
  (a, b) = (patches[join.a].ground, patches[join.b].ground)
  is_wet(a, time) and is_wet(b, time) and a.area == b.area
}

// If the plan cuts a body of today's water in two, the part that keeps the most of it is the main
// one, and the other part has to be joined up again to count.
fn main_water(
  survey: Survey,
  is_small: [Bool],
  old_links: [Link],
  new_links: [Link],
) -> List<Bool> {
  claim result.size == survey.patches.size
  claim every i, patch in survey.patches {
    if patch.ground.is_kept_water() { has_main_part(i, result, survey.patches, old_links) }
  }

  patches = survey.patches
  var is_main = List.filled(patches.size, false)
  bodies = flow.groups(wet_today(patches), patches.size, old_links)
  for at, body in bodies {
    invariant is_main.size == patches.size
    invariant every done in bodies[..at] {
      every i in done {
        if patches[i].ground.is_kept_water() { has_main_part(i, is_main, patches, old_links) }
      }
    }

    kept = body.filter(i => patches[i].ground.is_kept_water())
    parts = flow.groups(kept, patches.size, new_links)
    main = main_part(parts, survey, is_small, new_links) else continue
    spec before = is_main
    for marked, i in main {
      invariant is_main.size == patches.size
        and every j in 0..patches.size { is_main[j] == (before[j] or main[..marked].has(j)) }

      is_main[i] = true
    }

    prove is_main[main[0]] and body.has(main[0]) and patches[main[0]].ground.is_kept_water()
  }

  is_main
}

// Whether some of the body of water that this patch belongs to today stays, and is marked as main.
spec fn has_main_part(i: Int, is_main: [Bool], patches: [Patch], old_links: [Link]) -> Bool {
  any j, patch in patches {
    is_main.get(j) == true and patch.ground.is_kept_water() and flow.are_linked(i, j, old_links)
  }
}

// Parts that are less than 0.1 m² apart in size are told apart by the water and the banks that each
// would keep connected. Their order can't decide, since that depends on which way the site faces.
fn main_part(parts: [List<Size>], survey: Survey, is_small: [Bool], links: [Link]) -> List<Size>? {
  // No part is larger than the one that's kept, by 0.1 m² or more.
  claim if result is some(main) {
    parts.has(main)
      and every part in parts { size_of(part, survey) < size_of(main, survey) + 100_000 }
  } else {
    parts.is_empty()
  }

  most = try parts.map(part => size_of(part, survey)).max()
  largest = parts.filter(part => most - size_of(part, survey) < 100_000)
  if largest is [only] { return only }

  largest.max_by(part => {
    measured = measured_from(part, survey, is_small, links)
    (
      measured.dug.units,
      measured.banks_dug.units + measured.banks_without_room.units,
      -measured.banks_lost.units,
      -measured.cut_off.units,
      measured.banks_dug.units,
    )
  })
}

fn size_of(part: [Size], survey: Survey) -> Int { part.sum(i => survey.patches[i].size) }

// What the part's area would measure, if the part were all the water of its own that it had.
fn measured_from(part: [Size], survey: Survey, is_small: [Bool], links: [Link]) -> Takeoff {
  require every link in links {
    link.a < survey.patches.size and link.b < survey.patches.size
  }

  area = survey.patches[part[0]].ground.area else return Takeoff {}
  steps = flow.spread(List.filled_by(survey.patches.size, i => i == part[0]), links)
  plots = takeoff.plots_of(survey.patches, steps.map(count => count is not none), is_small)
  Takeoff.of(plots, survey.contacts, area)
}
