// A new bank needs room: the ground straight out from the waterline has to be grass, and inside the
// areas, for the bank's whole width. Lengths here are in millimeters, and needn't be whole.
import ./geometry { Bounds, Point }
import ./mowing
import ./plan { Plan }
import ./survey { Contact, Patch }
import ./touching

type Position = (F64, F64)

// A patch that a bank may lie on.
data Lawn { corners: [Position; 4], bounds: Bounds }

// A place as it's seen from a waterline: how far along that it is, and how far out from it.
data Offset { along: F64, out: F64 }

// Fills in `with_room` wherever new water meets grass.
pub fn measured(plan: Plan, patches: [Patch], contacts: [Contact]) -> List<Contact> {
  lawns = patches.filter(is_lawn)
    .map(patch => Lawn { corners: patch.exact_corners(), bounds: Bounds.around(patch.corners()) })

  contacts.map(contact => {
    (a, b) = (patches[contact.a], patches[contact.b])
    (start, end) = a.side_shared_with(b)
    share = if a.ground.is_new_water() and is_lawn(b) {
      share_with_room(start, end, width_needed(plan, a), lawns)
    } else if b.ground.is_new_water() and is_lawn(a) {
      share_with_room(end, start, width_needed(plan, b), lawns)
    } else {
      return contact
    }

    with_room = (share * F64(contact.length)).round().to_int_clamped(0, contact.length)
    Contact { ..contact, with_room }
  })
}

fn is_lawn(patch: Patch) -> Bool {
  patch.ground.area is not none and patch.ground.after == :grass
}

fn width_needed(plan: Plan, water: Patch) -> Int {
  mowing.bank_width(plan, water.ground, water.ground.area) - touching.limit
}

// How much of a waterline has this width of lawn on its left, from 0 to 1.
fn share_with_room(start: Position, end: Position, width: Int, lawns: [Lawn]) -> F64 {
  length = (end.0 - start.0).hypot(end.1 - start.1)
  if width <= 0 or length == 0.0 { return 1.0 }

  (east, south) = ((end.0 - start.0) / length, (end.1 - start.1) / length)
  waterline = Bounds.around([Point.nearest(start.0, start.1), Point.nearest(end.0, end.1)])

  // Bounds are rounded to whole millimeters, so they need one to spare.
  near = lawns.filter(lawn => lawn.bounds.is_within(width + 1, waterline)).map(lawn => {
    lawn.corners.map(((x, y)) => Offset {
      along: (x - start.0) * east + (y - start.1) * south,
      out: (x - start.0) * south - (y - start.1) * east,
    })
  })

  reach = F64(width)
  outlines = near.filter(corners => overlaps(corners, length, reach))
  stops = stops_along(outlines, length, reach)
  var with_room = 0.0
  for i in 1..stops.size {
    // Patches don't overlap, so their depths only add up to the whole width if they leave no gap.
    // The allowance is for the rounding of floats.
    middle = (stops[i - 1] + stops[i]) / 2.0
    if outlines.sum(corners => depth_at(corners, middle, reach)) > reach - 1e-6 {
      with_room += stops[i] - stops[i - 1]
    }
  }

  with_room / length
}

// It's false for an outline that lies wholly to one side of the bank.
fn overlaps(corners: [Offset], length: F64, width: F64) -> Bool {
  corners.any(it => it.along > 0.0)
    and corners.any(it => it.along < length)
    and corners.any(it => it.out > 0.0)
    and corners.any(it => it.out < width)
}

// Room can only begin or end across from a corner, or where a side crosses the top of the bank.
// These are those places, in order, with the two ends of the waterline.
fn stops_along(outlines: [List<Offset>], length: F64, width: F64) -> List<F64> {
  var stops = List<F64>()
  for corners in outlines {
    for i, from in corners {
      to = corners[(i + 1) % corners.size]
      stops.push(from.along)
      if (from.out < width) != (to.out < width) {
        stops.push(from.along + (to.along - from.along) * (width - from.out) / (to.out - from.out))
      }
    }
  }

  stops.retain(stop => 0.0 < stop < length)
  stops.extend([0.0, length])
  stops.sort_with((a, b) => a < b)
  stops
}

// How much of the bank's width a convex outline takes up, straight out from one place.
fn depth_at(corners: [Offset], along: F64, width: F64) -> F64 {
  var nearest = width, farthest = 0.0
  for i, from in corners {
    to = corners[(i + 1) % corners.size]
    if (from.along < along) != (to.along < along) {
      out = from.out + (to.out - from.out) * (along - from.along) / (to.along - from.along)
      (nearest, farthest) = (min(nearest, out), max(farthest, out))
    }
  }

  max(0.0, min(farthest, width) - max(nearest, 0.0))
}
