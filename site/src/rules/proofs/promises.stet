// The lemma behind the promise on levels.
part of promises

// Each way of draining breaks one of the rules that the findings apply.
pub proof fn levels_only_meet_against_a_rule(plan: Plan, review: Review) {
  require identical(review, Review.of(plan))
  claim keeps_levels_apart(plan, review) or findings.breaks_a_rule(plan, review)

  survey = review.survey
  prove every contact in survey.contacts {
    if drains_along_a_side(survey.patches, contact) {
      dams.joins_two_levels(plan, survey, Link { a: contact.a, b: contact.b })
        or dams.joins_two_levels(plan, survey, Link { a: contact.a, b: contact.b }.reversed())
    }
  }

  prove every near: Link {
    every far: Link {
      if drains_through_a_small_body(plan, review, near, far) { findings.needs_a_dam(plan, survey) }
    }
  } by {
    small_body_needs_a_dam(plan, review, near, far)
  }

  prove every shape in plan.shapes {
    if drains_through_a_new_culvert(shape, survey.patches) {
      plan.proposals().has(shape) and findings.is_misplaced(shape, review)
    }
  }
}

proof fn small_body_needs_a_dam(plan: Plan, review: Review, near: Link, far: Link) {
  require identical(review, Review.of(plan))
  require drains_through_a_small_body(plan, review, near, far)
  claim findings.needs_a_dam(plan, review.survey)

  survey = review.survey
  prove false_weirs.is_outlet(plan, survey, far)
  prove false_weirs.is_in_one(plan, survey, near.b)
  if ways.shares_a_side(survey, near) and survey.patches[near.a].ground.is_new_water() {
    prove dams.joins_two_levels(plan, survey, near)
    return
  }

  prove every culvert in plan.shapes {
    if culvert.kind.is_culvert() and culverts.is_piped_either_way(culvert, survey.patches, near) {
      dams.joins_two_levels(plan, survey, near) or dams.taps_a_false_weir(plan, survey, culvert)
    }
  } by {
    dams.culvert_leaks(plan, survey, culvert, near, far)
  }
}
