// All that follows from a plan: its review, its findings and its verdict.
import ./balance
import ./culverts
import ./dams
import ./false_weirs
import ./findings { Finding }
import ./flow { Link }
import ./mowing
import ./plan { Plan, Shape }
import ./review { Review }
import ./survey { Contact, Patch }
import ./takeoff { Takeoff }
import ./ways

pub type Verdict = problems(count: Int) | nothing_proposed | passes

pub data Assessment { review: Review, found: List<Finding>, verdict: Verdict }

pub fn Assessment.of(plan: Plan) -> Assessment {
  claim identical(result.review, Review.of(plan))
  claim result.found == findings.list(plan, result.review)

  // A plan fails just if it breaks a rule. Otherwise it passes, once it proposes something.
  spec is_broken = findings.breaks_a_rule(plan, result.review)
  claim (result.verdict is :problems(_)) == is_broken
  claim (result.verdict == :passes)
    == (not is_broken and plan.shapes.any(shape => shape.kind.is_proposed))

  // Each area of a plan that passes gains at least the storage that it loses, with no help from the
  // others or from the rounding of the sum.
  claim if result.verdict == :passes {
    every area in plan.areas() {
      balance.exact_surplus(
        Takeoff.of(result.review.plots, result.review.survey.contacts, area.id),
        plan.rules,
        min(area.levels.rise, area.levels.bank_height),
      ) >= 0
    }
  }

  // In a plan that passes, the machine can get past every proposed building, whatever is drawn over
  // it.
  claim if result.verdict == :passes {
    every patch in result.review.survey.patches {
      every i, wet in result.review.survey.patches {
        if patch.layers.any(layer => layer.kind == :building)
            and wet.ground.after is :ditch | :pond
            and mowing.has_strip(plan, result.review.survey, i) {
          mowing.room_between(plan, patch, wet) >= plan.rules.strip_width.units * 100
        }
      }
    }
  }

  // In a plan that passes, no area's water has a side in common with water at another level,
  // unless both are there today. New water outside the areas has no level of its own.
  claim if result.verdict == :passes {
    every contact in result.review.survey.contacts {
      keeps_levels_apart(result.review.survey.patches, contact)
    }
  }

  // Nor does a scrap of old ditch pass for a weir between new water and the next area's.
  claim if result.verdict == :passes {
    every near: Link {
      every far: Link { not is_only_a_scrap_between(plan, result.review, near, far) }
    }
  }

  // Nor does a culvert, new or old, lead to such a scrap from its area's own water or new water.
  claim if result.verdict == :passes {
    every culvert in plan.shapes {
      every near: Link {
        every far: Link {
          not drains_through_a_scrap(plan, result.review, culvert, near, far)
        }
      }
    }
  }

  // And no new culvert carries water anywhere but within one area.
  claim if result.verdict == :passes {
    every culvert in plan.shapes {
      if culvert.kind == :culvert { is_dry_or_in_one_area(culvert, result.review.survey.patches) }
    }
  }

  reviewed = Review.of(plan)
  found = findings.list(plan, reviewed)
  prove every contact in reviewed.survey.contacts {
    keeps_levels_apart(reviewed.survey.patches, contact)
      or dams.joins_two_levels(plan, reviewed.survey, Link { a: contact.a, b: contact.b })
      or dams.joins_two_levels(plan, reviewed.survey, Link { a: contact.b, b: contact.a })
  }

  prove every near: Link {
    every far: Link {
      if is_only_a_scrap_between(plan, reviewed, near, far) {
        false_weirs.is_outlet(plan, reviewed.survey, far)
          and dams.joins_two_levels(plan, reviewed.survey, near)
      }
    }
  }

  prove every culvert in plan.shapes {
    every near: Link {
      every far: Link {
        if drains_through_a_scrap(plan, reviewed, culvert, near, far) {
          dams.joins_two_levels(plan, reviewed.survey, near)
            or dams.taps_a_false_weir(plan, reviewed.survey, culvert)
        }
      }
    }
  } by {
    dams.culvert_leaks(plan, reviewed.survey, culvert, near, far)
  }

  prove every culvert in plan.shapes {
    if culvert.kind == :culvert and not is_dry_or_in_one_area(culvert, reviewed.survey.patches) {
      plan.proposals().has(culvert) and findings.is_misplaced(culvert, reviewed)
    }
  }

  verdict = Verdict.of(plan, found)
  prove if verdict == :passes {
    every account in reviewed.accounts { account.balance.shortfall() == 0 }
  }

  Assessment { review: reviewed, found, verdict }
}

spec fn keeps_levels_apart(patches: [Patch], contact: Contact) -> Bool {
  a = patches.get(contact.a)?.ground else return true
  b = patches.get(contact.b)?.ground else return true
  has_level = [a, b].all(side => {
    side.after is :ditch | :pond and (side.area is not none or side.before is :ditch | :pond)
  })

  not has_level or a.area == b.area or [a, b].all(side => side.before is :ditch | :pond)
}

// Whether one side leads from new water into a plot of small water, which leads on into another
// area's water.
spec fn is_only_a_scrap_between(plan: Plan, review: Review, near: Link, far: Link) -> Bool {
  dug = review.plots.get(near.a)?.ground else return false
  scrap = review.plots.get(near.b) else return false
  far.a == near.b
    and ways.shares_a_side(review.survey, near)
    and dug.before is :grass | :paving | :roof
    and [dug, scrap.ground].all(ground => ground.after is :ditch | :pond)
    and scrap.is_small
    and leads_to_the_next_area(plan, review, far)
}

// Whether the culvert leads from water that isn't small to a plot of small water in the same area,
// which leads on into another area's water.
spec fn drains_through_a_scrap(
  plan: Plan,
  review: Review,
  culvert: Shape,
  near: Link,
  far: Link,
) -> Bool {
  source = review.plots.get(near.a) else return false
  scrap = review.plots.get(near.b) else return false
  culvert.kind is :culvert | :existing_culvert
    and culverts.is_piped_either_way(culvert, review.survey.patches, near)
    and source.ground.area == scrap.ground.area
    and not source.is_small
    and scrap.is_small
    and far.a == near.b
    and leads_to_the_next_area(plan, review, far)
}

// Whether a side or an existing culvert leads from one plot into another area's water.
spec fn leads_to_the_next_area(plan: Plan, review: Review, link: Link) -> Bool {
  here = review.plots.get(link.a)?.ground else return false
  beyond = review.plots.get(link.b)?.ground else return false
  is_piped = any shape in plan.shapes {
    shape.kind == :existing_culvert and culverts.is_carried(shape, review.survey.patches, link)
  }

  (ways.shares_a_side(review.survey, link) or is_piped)
    and beyond.after is :ditch | :pond
    and beyond.area is not none
    and beyond.area != here.area
}

spec fn is_dry_or_in_one_area(culvert: Shape, patches: [Patch]) -> Bool {
  (every link: Link { not culverts.is_piped(culvert, patches, link, :planned) }) or any link: Link {
    culverts.is_piped(culvert, patches, link, :planned)
      and patches[link.a].ground.area is not none
      and patches[link.a].ground.area == patches[link.b].ground.area
  }
}

fn Verdict.of(plan: Plan, found: [Finding]) -> Verdict {
  spec problem_count = found.count(finding => {
    finding is :short(_, _)
      | :strip_blocked(_)
      | :outside_areas(_, _)
      | :culvert_between_areas(_)
      | :culvert_outside_areas(_)
      | :levels_meet(_)
  })

  claim if result is :problems(count) { count == problem_count } else { problem_count == 0 }
  claim (result is :problems(_)) == findings.has_problem(found)
  claim (result == :passes)
    == (not findings.has_problem(found) and plan.shapes.any(shape => shape.kind.is_proposed))

  problems = found.count(finding => finding.is_problem())
  if problems > 0 { return :problems(problems) }

  if plan.proposals().is_empty() { :nothing_proposed } else { :passes }
}
