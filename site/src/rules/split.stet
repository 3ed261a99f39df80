// How one shape is divided between the areas.
import ./survey { Patch }
import ./takeoff { Amount }

// An `area` of none stands for the ground that's outside every area.
pub data Share { area: Int?, size: Amount }

// The shares are rounded so that they add up to the whole, as a reader will check that they do.
pub fn shares(patches: [Patch], shape: Int) -> List<Share> {
  // Nothing is lost or counted twice.
  claim takeoff.is_rounded(
    result.sum(share => share.size),
    patches.sum(patch => size_under(patch, shape)),
  )
  claim every i in 0..result.size {
    every j in 0..i { result[i].area != result[j].area }
  }

  // Each area that the shape reaches gets a share, which is within 0.1 m² of the part that lies in
  // it.
  claim every patch in patches {
    if patch.layers.any(layer => layer.id == shape) {
      result.any(share => share.area == patch.ground.area)
    }
  }

  claim every share in result {
    -100_000 < share.size.units * 100_000 - size_in(patches, shape, share.area) < 100_000
  }

  sizes = sizes_by_area(patches, shape)
  (areas, parts) = (sizes.keys(), sizes.values())
  var found = List<Share>(), so_far = 0
  for i, part in parts {
    invariant so_far == parts[..i].sum() and so_far >= 0
    invariant found.map(share => share.area) == areas[..i]
    invariant found.sum(share => share.size).units == (so_far + 50_000) / 100_000

    before = takeoff.square_meters(so_far)
    so_far += part
    found.push(Share { area: areas[i], size: takeoff.square_meters(so_far) - before })
  }

  found
}

fn sizes_by_area(patches: [Patch], shape: Int) -> Map<Int?, Int> {
  claim result.values().sum() == patches.sum(patch => size_under(patch, shape))
  claim every patch in patches {
    if patch.is_under(shape) { result.has(patch.ground.area) }
  }

  claim every area, size in result { size >= 0 and size == size_in(patches, shape, area) }

  var sizes = Map<Int?, Int>()
  for i, patch in patches {
    invariant sizes.values().sum() == patches[..i].sum(done => size_under(done, shape))
    invariant every area: Int? {
      (sizes.get(area) else 0) == size_in(patches[..i], shape, area)
    }

    if patch.is_under(shape) { sizes.get_or_insert(patch.ground.area, 0) += patch.size }
  }

  sizes
}

spec fn size_under(patch: Patch, shape: Int) -> Int {
  if patch.layers.any(layer => layer.id == shape) { patch.size } else { 0 }
}

spec fn size_in(patches: [Patch], shape: Int, area: Int?) -> Int {
  patches.sum(patch => if patch.ground.area == area { size_under(patch, shape) } else { 0 })
}
