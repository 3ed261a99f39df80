// The water that a culvert reaches, and where its two ends lie.
import ./flow { Link }
import ./geometry { Point }
import ./ground { Time }
import ./plan { Shape }
import ./survey { Patch }

pub spec fn is_piped(culvert: Shape, patches: [Patch], link: Link, time: Time) -> Bool {
  opens_into(culvert.corners[0], patches, link.a, time)
    and opens_into(culvert.corners[1], patches, link.b, time)
}

// Whether this end of a culvert lies in the patch, and the patch is water.
pub spec fn opens_into(end: Point, patches: [Patch], i: Int, time: Time) -> Bool {
  patch = patches.get(i) else return false
  cover = if time == :today { patch.ground.before } else { patch.ground.after }
  cover is :ditch | :pond and patch.holds(end)
}

// A culvert joins all the water at one of its ends to all the water at the other.
pub fn joins(culvert: Shape, patches: [Patch], time: Time) -> List<Link> {
  claim every link: Link { result.has(link) == is_piped(culvert, patches, link, time) }

  outlets = water_at(culvert.corners[1], patches, time)
  water_at(culvert.corners[0], patches, time).flat_map(a => outlets.map(b => Link { a, b }))
}

pub spec fn joins_only_different_areas(culvert: Shape, patches: [Patch]) -> Bool {
  (any link: Link { is_piped(culvert, patches, link, :planned) }) and every link: Link {
    if is_piped(culvert, patches, link, :planned) {
      patches[link.a].ground.area != patches[link.b].ground.area
    }
  }
}

// Whether the culvert has both ends in water, and no area has water at both.
pub spec fn joins_no_area_to_itself(culvert: Shape, patches: [Patch]) -> Bool {
  (any link: Link { is_piped(culvert, patches, link, :planned) }) and every link: Link {
    if is_piped(culvert, patches, link, :planned) {
      patches[link.a].ground.area is none
        or patches[link.a].ground.area != patches[link.b].ground.area
    }
  }
}

// An end of a culvert that's on a boundary has water in both areas, and opens into the one that it
// comes from.
pub fn leaves_its_area(piped: [Link], patches: [Patch]) -> Bool {
  piped.all(join => patches[join.a].ground.area != patches[join.b].ground.area)
}

fn water_at(point: Point, patches: [Patch], time: Time) -> List<Size> {
  claim every i: Size { result.has(i) == opens_into(point, patches, i, time) }

  var found = List<Size>()
  for i, patch in patches {
    if patch.ground.is_wet(time) and patch.holds(point) { found.push(i) }
  }

  found
}
