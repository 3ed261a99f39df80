// The water that a culvert reaches, and where its two ends lie.
import ./flow { Link }
import ./geometry { Point }
import ./ground { Time }
import ./plan { Shape }
import ./survey { Patch }

// Where a culvert's two ends lie in the plan. An end that's on a boundary has water on both sides
// of it, and counts for the side that the other end is on.
pub type Ends =
  | dry  // One of them, or both, isn't in water.
  | in_one_area
  | across_a_boundary  // They're in two areas, or one is in an area and the other outside.
  | outside_the_areas

// A culvert in the plan, with a link from each patch of water at its first end to each at its
// second.
pub data Pipe { ends: Ends, links: List<Link> }

pub fn Pipe.of(culvert: Shape, patches: [Patch]) -> Pipe {
  claim every link: Link {
    result.links.has(link) == is_piped(culvert, patches, link, :planned)
  }

  claim (result.ends == :across_a_boundary) == joins_only_different_areas(culvert, patches)
  claim (result.ends is :across_a_boundary | :outside_the_areas)
    == joins_no_area_to_itself(culvert, patches)

  links = joins(culvert, patches, :planned)
  on_one_side = links.filter(link => not crosses_a_boundary(patches, link))
  ends: Ends = if links.is_empty() {
    :dry
  } else if on_one_side.is_empty() {
    :across_a_boundary
  } else if on_one_side.any(link => patches[link.a].ground.area is not none) {
    :in_one_area
  } else {
    :outside_the_areas
  }

  Pipe { ends, links }
}

// Whether water takes this one of the pipe's links. A pipe that only ends on a boundary carries
// none over it.
pub fn Pipe.carries(self, patches: [Patch], link: Link) -> Bool {
  @ends == :across_a_boundary or not crosses_a_boundary(patches, link)
}

// All the ground outside the areas is on one side.
pub fn crosses_a_boundary(patches: [Patch], link: Link) -> Bool {
  patches[link.a].ground.area != patches[link.b].ground.area
}

// A culvert joins all the water at one of its ends to all the water at the other.
pub fn joins(culvert: Shape, patches: [Patch], time: Time) -> List<Link> {
  claim every link: Link { result.has(link) == is_piped(culvert, patches, link, time) }

  outlets = water_at(culvert.corners[1], patches, time)
  water_at(culvert.corners[0], patches, time).flat_map(a => outlets.map(b => Link { a, b }))
}

fn water_at(point: Point, patches: [Patch], time: Time) -> List<Size> {
  claim every i: Size { result.has(i) == opens_into(point, patches, i, time) }

  var found = List<Size>()
  for i, patch in patches {
    if patch.ground.is_wet(time) and patch.holds(point) { found.push(i) }
  }

  found
}

// Whether the link leads from water at the culvert's first end to water at its second.
pub spec fn is_piped(culvert: Shape, patches: [Patch], link: Link, time: Time) -> Bool {
  opens_into(culvert.corners[0], patches, link.a, time)
    and opens_into(culvert.corners[1], patches, link.b, time)
}

// Whether this end of a culvert lies in the patch, and the patch is water.
pub spec fn opens_into(end: Point, patches: [Patch], i: Int, time: Time) -> Bool {
  patch = patches.get(i) else return false
  cover = if time == :today { patch.ground.before } else { patch.ground.after }
  cover is :ditch | :pond and patch.holds(end)
}

pub spec fn is_piped_either_way(culvert: Shape, patches: [Patch], link: Link) -> Bool {
  is_piped(culvert, patches, link, :planned)
    or is_piped(culvert, patches, link.reversed(), :planned)
}

// Whether water goes through the culvert by this link. An end that's on a boundary hasn't crossed
// it.
pub spec fn is_carried(culvert: Shape, patches: [Patch], link: Link) -> Bool {
  is_piped_either_way(culvert, patches, link)
    and (patches[link.a].ground.area == patches[link.b].ground.area
      or joins_only_different_areas(culvert, patches))
}

pub spec fn joins_only_different_areas(culvert: Shape, patches: [Patch]) -> Bool {
  (any link: Link { is_piped(culvert, patches, link, :planned) }) and every link: Link {
    if is_piped(culvert, patches, link, :planned) {
      patches[link.a].ground.area != patches[link.b].ground.area
    }
  }
}

// Whether the culvert has both ends in water, and no area has water at both.
pub spec fn joins_no_area_to_itself(culvert: Shape, patches: [Patch]) -> Bool {
  (any link: Link { is_piped(culvert, patches, link, :planned) }) and every link: Link {
    if is_piped(culvert, patches, link, :planned) {
      patches[link.a].ground.area is none
        or patches[link.a].ground.area != patches[link.b].ground.area
    }
  }
}
