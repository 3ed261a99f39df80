// The ways by which water could get from one level to another in the plan. A way is a shared side
// or a culvert, and is listed in both directions.
import ./culverts { Pipe }
import ./flow { Link }
import ./plan { Plan, Shape }
import ./survey { Patch, Survey }

// Which culverts are followed. A new one that leaves an area is a problem of its own, so mostly
// it's just the existing ones. From outside the areas, new water could get to a level through any.
pub type Followed = existing | existing_and_any_from_outside

pub fn list(plan: Plan, survey: Survey, followed: Followed) -> List<Link> {
  claim every link: Link { result.has(link) == is_way(plan, survey, link, followed) }

  patches = survey.patches
  pipes = plan.shapes.filter(shape => {
    shape.kind == :existing_culvert or (shape.kind == :culvert and followed != :existing)
  })

  piped = pipes.flat_map(culvert => through(culvert, patches, followed))
  prove every link: Link {
    piped.has(link) == any shape in plan.shapes {
      shape.kind is :culvert | :existing_culvert and goes_through(shape, patches, link, followed)
    }
  }

  shared_sides(survey) + piped
}

fn shared_sides(survey: Survey) -> List<Link> {
  claim every link: Link { result.has(link) == shares_a_side(survey, link) }

  flow.both_ways(survey.contacts.map(contact => Link { a: contact.a, b: contact.b }))
}

fn through(culvert: Shape, patches: [Patch], followed: Followed) -> List<Link> {
  claim every link: Link {
    result.has(link) == goes_through(culvert, patches, link, followed)
  }

  pipe = Pipe.of(culvert, patches)
  flow.both_ways(pipe.links).filter(link => {
    (culvert.kind == :existing_culvert and pipe.carries(patches, link))
      or (followed == :existing_and_any_from_outside and patches[link.a].ground.area is none)
  })
}

// Whether the water at the link's end is at another level than that at its start. New water outside
// the areas has no level of its own.
pub fn changes_level(patches: [Patch], link: Link) -> Bool {
  (own, other) = (patches[link.a].ground, patches[link.b].ground)
  if other.area is none {
    other.before.is_water()
  } else {
    own.area is not none and own.area != other.area
  }
}

pub spec fn is_way(plan: Plan, survey: Survey, link: Link, followed: Followed) -> Bool {
  shares_a_side(survey, link) or any shape in plan.shapes {
    shape.kind is :culvert | :existing_culvert
      and goes_through(shape, survey.patches, link, followed)
  }
}

pub spec fn shares_a_side(survey: Survey, link: Link) -> Bool {
  any contact in survey.contacts {
    [link, link.reversed()].has(Link { a: contact.a, b: contact.b })
  }
}

spec fn goes_through(culvert: Shape, patches: [Patch], link: Link, followed: Followed) -> Bool {
  (culvert.kind == :existing_culvert and culverts.is_carried(culvert, patches, link))
    or (followed == :existing_and_any_from_outside
      and culverts.is_piped_either_way(culvert, patches, link)
      and patches[link.a].ground.area is none)
}
