// Today's bodies of water. A body is all the water that's joined together inside one area, and it's
// small if it has less than 25 m². Any other body is its area's own water.
import ./culverts
import ./flow { Link }
import ./joining
import ./plan { Plan }
import ./survey { Patch, Survey }
import ./takeoff { Amount }

part proofs/bodies

// In square meters. A smaller body of water isn't an area's own.
pub const least_own_water: Amount = 25

// Says for each patch whether it's water today, in a body that's too small to be its area's own.
pub fn find_small(plan: Plan, survey: Survey) -> List<Bool> {
  claim marks_small_water(result, plan, survey)
  claim culverts_make_one_body(plan, survey)

  patches = survey.patches
  bodies = flow.groups(wet_today(patches), patches.size, links_today(plan, survey))
  small = bodies.filter(body => takeoff.square_meters(size_of(body, survey)) < least_own_water)
  prove every body in bodies {
    every i in body { size_of(body, survey) == size_of_body(plan, survey, i) }
  }

  List.filled_by(patches.size, i => {
    ground = patches[i].ground
    ground.area is not none and ground.before.is_water() and small.any(body => body.has(i))
  })
}

pub spec fn marks_small_water(is_small: [Bool], plan: Plan, survey: Survey) -> Bool {
  is_small.size == survey.patches.size
    and every i in 0..is_small.size { is_small[i] == is_in_a_small_body(plan, survey, i) }
}

// A body is small if it comes to less than 25.0 m² once that's rounded to 0.1 m², which is under
// 24.95 m². The claims spell that out, so that they don't rely on `least_own_water`.
pub spec fn is_in_a_small_body(plan: Plan, survey: Survey, patch: Int) -> Bool {
  ground = survey.patches.get(patch)?.ground else return false
  ground.area is not none
    and ground.before is :ditch | :pond
    and size_of_body(plan, survey, patch) < 24_950_000
}

// The square millimeters of all the water that's joined to this patch today, inside its area.
pub spec fn size_of_body(plan: Plan, survey: Survey, patch: Int) -> Int {
  wet_today(survey.patches)
    .filter(other => flow.are_linked(other, patch, links_today(plan, survey)))
    .sum(other => survey.patches[other].size)
}

pub fn wet_today(patches: [Patch]) -> List<Size> {
  claim every i: Size {
    result.has(i) == (patches.get(i)?.ground.before is some(:ditch | :pond))
  }

  List.filled_by(patches.size, i => Size(i)).filter(i => patches[i].ground.before.is_water())
}

pub fn links_today(plan: Plan, survey: Survey) -> List<Link> {
  claim every link: Link {
    result.has(link)
      == (joining.is_joined(plan, survey, link.a, link.b, :today)
        and survey.patches.get(link.a)?.ground.area == survey.patches.get(link.b)?.ground.area
        and [link.a, link.b].all(i => survey.patches.get(i)?.ground.before is some(:ditch | :pond)))
  }

  joining.open_links(survey.patches, joining.joins(plan, survey, :today), :today)
}

// Whether both ends of the link are water today, and parts of the same body.
pub spec fn is_in_one_body(plan: Plan, survey: Survey, link: Link) -> Bool {
  [link.a, link.b].all(i => survey.patches.get(i)?.ground.before is some(:ditch | :pond))
    and flow.are_linked(link.b, link.a, links_today(plan, survey))
}

// Today's water at the two ends of an existing culvert is one body, if it's in one area.
pub spec fn culverts_make_one_body(plan: Plan, survey: Survey) -> Bool {
  every culvert in plan.shapes {
    every link: Link {
      if culvert.kind == :existing_culvert
          and culverts.is_piped(culvert, survey.patches, link, :today)
          and survey.patches[link.a].ground.area == survey.patches[link.b].ground.area {
        is_in_one_body(plan, survey, link)
      }
    }
  }
}

// The joins that hold each of today's bodies together once the plan is built. A dam parts a body,
// and a new culvert may join it up again, but doesn't make two bodies into one.
pub fn links_in_bodies(plan: Plan, survey: Survey) -> List<Link> {
  claim holds_bodies_together(result, plan, survey)

  patches = survey.patches
  today = links_today(plan, survey)
  prove every link in today { flow.are_linked(link.b, link.a, today) }

  // Nearly every join is there today, and needs no search.
  known = Set.of(today)
  joining.joins(plan, survey, :planned).filter(link => {
    joining.is_open(patches, link, :today)
      and joining.is_open(patches, link, :planned)
      and (known.has(link) or flow.reached_from(link.a, patches.size, today)[link.b])
  })
}

pub spec fn holds_bodies_together(links: [Link], plan: Plan, survey: Survey) -> Bool {
  every link: Link {
    links.has(link)
      == (joining.is_joined(plan, survey, link.a, link.b, :planned)
        and flow.are_linked(link.b, link.a, links_today(plan, survey))
        and survey.patches.get(link.a)?.ground.area == survey.patches.get(link.b)?.ground.area
        and [link.a, link.b].all(i => survey.patches.get(i)?.ground.is_kept_water() == true))
  }
}

pub fn size_of(part: [Size], survey: Survey) -> Int { part.sum(i => survey.patches[i].size) }
