// The lemma behind the claims on groups.
part of flow

proof fn linked_to_source(
  place: Int,
  source: Int,
  steps: [Int?],
  is_source: [Bool],
  links: [Link],
) {
  require steps.size == is_source.size and 0 <= place < steps.size
  require every other in 0..steps.size {
    is_source[other] == (other == source) and is_accounted_for(other, steps, is_source, links)
  }

  claim if steps[place] is not none { are_linked(place, source, links) }
  decreases steps[place] else 0

  if links.first_where(link => is_step_back(link, place, steps)) is some(link) {
    linked_to_source(if link.a == place { link.b } else { link.a }, source, steps, is_source, links)
  }
}
