// What a plan that passes can be relied on for. These go by the harm that has to be prevented, and
// not by how the rules find it. They never run, and `Assessment.of` proves them.
import ./balance
import ./culverts
import ./dams
import ./false_weirs
import ./findings
import ./flow { Link }
import ./mowing
import ./plan { Plan, Shape }
import ./review { Review }
import ./survey { Contact, Patch }
import ./takeoff { Takeoff }
import ./ways

part proofs/promises

// Each area gains at least the storage that it loses, with no help from the others or from the
// rounding of the sum.
pub spec fn keeps_its_storage(plan: Plan, review: Review) -> Bool {
  every area in plan.areas() {
    balance.exact_surplus(
      Takeoff.of(review.plots, review.survey.contacts, area.id),
      plan.rules,
      min(area.levels.rise, area.levels.bank_height),
    ) >= 0
  }
}

// The machine can get past every proposed building, whatever is drawn over it.
pub spec fn leaves_the_strips_clear(plan: Plan, review: Review) -> Bool {
  every patch in review.survey.patches {
    every i, wet in review.survey.patches {
      if patch.layers.any(layer => layer.kind == :building)
          and wet.ground.after is :ditch | :pond
          and mowing.has_strip(plan, review.survey, i) {
        mowing.room_between(plan, patch, wet) >= plan.rules.strip_width.units * 100
      }
    }
  }
}

// The plan doesn't let one level drain into another: along a side, through a small body, or through
// a new culvert.
pub spec fn keeps_levels_apart(plan: Plan, review: Review) -> Bool {
  patches = review.survey.patches
  (every contact in review.survey.contacts { not drains_along_a_side(patches, contact) })
    and (every near: Link {
      every far: Link { not drains_through_a_small_body(plan, review, near, far) }
    })
    and every shape in plan.shapes { not drains_through_a_new_culvert(shape, patches) }
}

// Whether water at two levels has this side in common, and isn't all there today. New water outside
// the areas has no level of its own.
spec fn drains_along_a_side(patches: [Patch], contact: Contact) -> Bool {
  a = patches.get(contact.a)?.ground else return false
  b = patches.get(contact.b)?.ground else return false
  has_level = [a, b].all(side => {
    side.after is :ditch | :pond and (side.area is not none or side.before is :ditch | :pond)
  })

  has_level and a.area != b.area and not [a, b].all(side => side.before is :ditch | :pond)
}

// Whether `near` leads into a plot of a small body, and `far` on from there into another area's
// water. `near` is a side of new water, or any culvert from water in the same area that isn't
// small.
spec fn drains_through_a_small_body(plan: Plan, review: Review, near: Link, far: Link) -> Bool {
  source = review.plots.get(near.a) else return false
  small = review.plots.get(near.b) else return false
  is_dug_beside = ways.shares_a_side(review.survey, near)
    and source.ground.before is :grass | :paving | :roof
    and [source, small].all(plot => plot.ground.after is :ditch | :pond)
  is_piped = source.ground.area == small.ground.area
    and not source.is_small
    and any shape in plan.shapes {
      shape.kind is :culvert | :existing_culvert
        and culverts.is_piped_either_way(shape, review.survey.patches, near)
    }

  (is_dug_beside or is_piped)
    and small.is_small
    and far.a == near.b
    and leads_to_the_next_area(plan, review, far)
}

// Whether a side or an existing culvert leads from one plot into another area's water.
spec fn leads_to_the_next_area(plan: Plan, review: Review, link: Link) -> Bool {
  here = review.plots.get(link.a)?.ground else return false
  beyond = review.plots.get(link.b)?.ground else return false
  is_piped = any shape in plan.shapes {
    shape.kind == :existing_culvert and culverts.is_carried(shape, review.survey.patches, link)
  }

  (ways.shares_a_side(review.survey, link) or is_piped)
    and beyond.after is :ditch | :pond
    and beyond.area is not none
    and beyond.area != here.area
}

// Whether this is a new culvert that has both ends in water, and not both in one area's.
spec fn drains_through_a_new_culvert(shape: Shape, patches: [Patch]) -> Bool {
  shape.kind == :culvert
    and (any link: Link { culverts.is_piped(shape, patches, link, :planned) })
    and not any link: Link {
      culverts.is_piped(shape, patches, link, :planned)
        and patches[link.a].ground.area is not none
        and patches[link.a].ground.area == patches[link.b].ground.area
    }
}
