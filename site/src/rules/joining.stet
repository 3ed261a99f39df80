// Which patches are joined, by a shared side or a culvert, and whether water passes between them.
import ./culverts
import ./flow { Link }
import ./ground { Time }
import ./plan { Plan }
import ./survey { Patch, Survey }

pub spec fn is_joined(plan: Plan, survey: Survey, a: Int, b: Int, time: Time) -> Bool {
  (any contact in survey.contacts { contact.a == a and contact.b == b })
    or any shape in plan.shapes {
      (shape.kind == :existing_culvert or (shape.kind == :culvert and time == :planned))
        and culverts.opens_into(shape.corners[0], survey.patches, a, time)
        and culverts.opens_into(shape.corners[1], survey.patches, b, time)
    }
}

// The pairs of patches that touch, or that have a culvert between them.
pub fn joins(plan: Plan, survey: Survey, time: Time) -> List<Link> {
  claim every join in result { is_joined(plan, survey, join.a, join.b, time) }
  claim every a: Size {
    every b: Size {
      if is_joined(plan, survey, a, b, time) { result.has(Link { a, b }) }
    }
  }

  pipes = plan.shapes.filter(shape => {
    shape.kind == :existing_culvert or (shape.kind == :culvert and time == :planned)
  })

  touching = survey.contacts.map(contact => Link { a: contact.a, b: contact.b })
  piped = pipes.flat_map(culvert => culverts.joins(culvert, survey.patches, time))
  prove every culvert in pipes {
    every link: Link {
      if culverts.is_piped(culvert, survey.patches, link, time) { piped.has(link) }
    }
  }

  touching + piped
}

pub fn open_links(patches: [Patch], joins: [Link], time: Time) -> List<Link> {
  joins.filter(join => is_open(patches, join, time))
}

// Water never passes between areas, since they're held at different levels.
pub fn is_open(patches: [Patch], join: Link, time: Time) -> Bool {
  (a, b) = (patches[join.a].ground, patches[join.b].ground)
  a.is_wet(time) and b.is_wet(time) and a.area == b.area
}
