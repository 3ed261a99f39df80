// The lemma behind the claim that no culvert drains an area through a false weir.
part of dams

// Water that isn't small can't be part of the false weir's body, so it's new, or the culvert is.
pub proof fn culvert_leaks(plan: Plan, survey: Survey, culvert: Shape, near: Link, far: Link) {
  require plan.shapes.has(culvert) and culvert.kind.is_culvert()
  require culverts.is_piped_either_way(culvert, survey.patches, near)
  require survey.patches[near.a].ground.area == survey.patches[near.b].ground.area
  require bodies.culverts_make_one_body(plan, survey)
  require far.a == near.b and false_weirs.is_outlet(plan, survey, far)
  require not bodies.is_in_a_small_body(plan, survey, near.a)
  claim joins_two_levels(plan, survey, near) or taps_a_false_weir(plan, survey, culvert)

  back = near.reversed()
  prove false_weirs.is_in_one(plan, survey, near.b)
  bodies.one_body_one_size(plan, survey, near)
  bodies.one_body_one_size(plan, survey, back)
  if culvert.kind == :existing_culvert {
    prove culverts.is_carried(culvert, survey.patches, near)
    prove opens_onto_a_false_weir(plan, survey, near)
  }
}
