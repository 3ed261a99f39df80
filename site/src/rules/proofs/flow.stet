// The lemma behind the claim on where water gets to.
part of flow

proof fn linked_to_a_source(place: Int, steps: [Int?], is_source: [Bool], links: [Link]) {
  require steps.size == is_source.size and 0 <= place < steps.size
  require every other in 0..steps.size { is_accounted_for(other, steps, is_source, links) }
  claim if steps[place] is not none { is_linked_to_a_source(place, is_source, links) }
  decreases steps[place] else 0

  if links.first_where(link => is_step_back(link, place, steps)) is some(link) {
    next = if link.a == place { link.b } else { link.a }
    linked_to_a_source(next, steps, is_source, links)
  }
}
