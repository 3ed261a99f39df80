// Where water can get to, in a network of numbered places.

part proofs/flow

// Water flows both ways through a link.
pub data Link { a: Size, b: Size }

pub fn Link.reversed(self) -> Link {
  claim result.a == @b and result.b == @a

  Link { a: @b, b: @a }
}

pub fn both_ways(links: [Link]) -> List<Link> {
  claim every link: Link {
    result.has(link) == (links.has(link) or links.has(link.reversed()))
  }

  links + links.map(link => link.reversed())
}

// Says for each place how many links water took to get there from a source, or none if it can't.
pub fn spread(is_source: [Bool], links: [Link]) -> List<Int?> {
  proved require every link in links { link.a < is_source.size and link.b < is_source.size }
  claim result.size == is_source.size

  // Water gets to every source, and through every link that it comes to.
  claim every place in 0..result.size {
    if is_source[place] { result[place] is not none }
  }

  claim every link in links { (result[link.a] is none) == (result[link.b] is none) }

  // It gets nowhere else. Each place is fed from one that's fewer steps away, so that following
  // those back has to end at a source.
  claim every place in 0..result.size { is_accounted_for(place, result, is_source, links) }

  var steps: List<Int?> = is_source.map(source => if source { some(0) } else { none })
  while links.any(link => (steps[link.a] is none) != (steps[link.b] is none)) {
    // The links come in order from north to south, so going both ways takes few rounds.
    for link in links { pass_through(link, edit steps) }
    for _, link in reverse links { pass_through(link, edit steps) }
  }

  steps
}

// Says for each place whether water gets there from a source.
pub fn reached(is_source: [Bool], links: [Link]) -> List<Bool> {
  require every link in links { link.a < is_source.size and link.b < is_source.size }
  claim result.size == is_source.size and every place in 0..result.size {
    result[place] == is_linked_to_a_source(place, is_source, links)
  }

  steps = spread(is_source, links)
  is_reached = steps.map(count => count is not none)
  prove crosses_no_link(Fence { is_inside: is_reached }, links)
  prove every place in 0..steps.size {
    if is_reached[place] { is_linked_to_a_source(place, is_source, links) }
  } by {
    linked_to_a_source(place, steps, is_source, links)
  }

  is_reached
}

pub spec fn is_linked_to_a_source(place: Int, is_source: [Bool], links: [Link]) -> Bool {
  any source in 0..is_source.size { is_source[source] and are_linked(place, source, links) }
}

// Says for each place whether water gets there from this one.
pub fn reached_from(source: Size, place_count: Size, links: [Link]) -> List<Bool> {
  require source < place_count
  require every link in links { link.a < place_count and link.b < place_count }
  claim result.size == place_count
    and every place in 0..result.size { result[place] == are_linked(place, source, links) }

  reached(List.filled_by(place_count, place => place == source), links)
}

fn pass_through(link: Link, edit steps: [Int?]) {
  match (steps[link.a], steps[link.b]) {
    (some(count), none) => steps[link.b] = count + 1
    (none, some(count)) => steps[link.a] = count + 1
    else => {}
  }
}

spec fn is_accounted_for(place: Int, steps: [Int?], is_source: [Bool], links: [Link]) -> Bool {
  count = steps[place] else return true
  count >= 0 and (is_source[place] or any link in links { is_step_back(link, place, steps) })
}

// Whether the link leads from this place to one that's a step nearer to a source.
pub spec fn is_step_back(link: Link, place: Int, steps: [Int?]) -> Bool {
  if link.a >= steps.size or link.b >= steps.size { return false }

  a = steps[link.a] else return false
  b = steps[link.b] else return false
  (link.a == place and b == a - 1) or (link.b == place and a == b - 1)
}

// Sorts some of the places into groups, within which water can get from each to each.
pub fn groups(places: [Size], place_count: Size, links: [Link]) -> List<List<Size>> {
  require every link in links { link.a < place_count and link.b < place_count }
  require every place in places { place < place_count }
  claim every place in places { result.any(group => group.has(place)) }
  claim every group in result { is_group(group, places, links) }
  claim every group in result {
    every member in group {
      group == places.filter(place => are_linked(place, member, links))
    }
  }

  var found = List<List<Size>>(), rest: List<Size> = places
  while rest.first() is some(first) {
    invariant every place in places { rest.has(place) or found.any(group => group.has(place)) }
    invariant every place in rest { places.has(place) }

    is_reached = reached_from(first, place_count, links)
    joined = places.filter(place => is_reached[place])
    prove every member in joined {
      joined == places.filter(place => are_linked(place, member, links))
    } by {
      filter_same(places, place => is_reached[place], place => are_linked(place, member, links))
    }

    found.push(joined)
    rest.retain(place => not is_reached[place])
  }

  found
}

pub spec fn is_group(group: [Size], places: [Size], links: [Link]) -> Bool {
  not group.is_empty() and every a in group {
    places.has(a) and every b in group { are_linked(a, b, links) }
  }
}

// Says for each place which side of a fence it's on.
pub spec data Fence { is_inside: [Bool] }

// Two places are linked if no fence can part them without crossing a link.
pub spec fn are_linked(a: Int, b: Int, links: [Link]) -> Bool {
  every fence: Fence {
    if crosses_no_link(fence, links) { fence.is_inside.get(a) == fence.is_inside.get(b) }
  }
}

pub spec fn crosses_no_link(fence: Fence, links: [Link]) -> Bool {
  every link in links { fence.is_inside.get(link.a) == fence.is_inside.get(link.b) }
}
