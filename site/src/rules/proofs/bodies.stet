// The lemma behind the claims that a body is small or not as a whole.
part of bodies

pub proof fn one_body_one_size(plan: Plan, survey: Survey, link: Link) {
  claim if is_in_one_body(plan, survey, link) {
    size_of_body(plan, survey, link.a) == size_of_body(plan, survey, link.b)
  }
}
