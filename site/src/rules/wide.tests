// Checks how slanting shapes are split, at every size from a shed to the whole site and to the
// millimeter, against plain clipping.
import random { Rng }
import ./geometry { Point, site_limit }
import ./plan { Tenths }
import ./review { Review }
import ./shores
import ./sites { Sketch }
import ./split

type Place = (F64, F64)

fn places(corners: [Point]) -> List<Place> { corners.map(it => (F64(it.x), F64(it.y))) }

// In square meters. Its sign says which way round the corners go.
fn signed_size(corners: [Place]) -> F64 {
  var twice = 0.0
  for i, (x, y) in corners {
    (next_x, next_y) = corners[(i + 1) % corners.size]
    twice += x * next_y - next_x * y
  }

  twice / 2e6
}

// The part of an outline that's inside a convex one.
fn clipped(outline: [Place], convex: [Point]) -> List<Place> {
  window = places(convex)
  if signed_size(window) == 0.0 { return [] }

  sign = if signed_size(window) > 0.0 { 1.0 } else { -1.0 }
  var corners: List<Place> = outline
  for i, (x1, y1) in window {
    (x2, y2) = window[(i + 1) % window.size]
    depths = corners.map(((x, y)) => sign * ((x2 - x1) * (y - y1) - (y2 - y1) * (x - x1)))
    var kept = List<Place>()
    for j, (x, y) in corners {
      next = (j + 1) % corners.size
      if depths[j] >= 0.0 { kept.push((x, y)) }
      if depths[j] * depths[next] < 0.0 {
        along = depths[j] / (depths[j] - depths[next])
        kept.push((x + along * (corners[next].0 - x), y + along * (corners[next].1 - y)))
      }
    }

    corners = kept
  }

  corners
}

fn size_of(corners: [Place]) -> F64 { signed_size(corners).abs() }

// Two areas fill the site, on either side of a slanting boundary, and a third lies on top of them.
// That one, an old yard and the shape all overlap at a point on the boundary.
data Site {
  west: List<Point>,
  east: List<Point>,
  top: List<Point>,
  yard: List<Point>,
  shape: List<Point>,
}

// Each power of ten is as likely as the next.
fn any_size(edit rng: Rng, least: F64, most: F64) -> F64 {
  least * (rng.float() * (most / least).ln()).exp()
}

// An outline that doesn't cross itself. It may be concave, or so squashed that it's a sliver.
fn outline_around(edit rng: Rng, middle: Place, radius: F64, corner_count: Int) -> List<Point> {
  limit = F64(site_limit)
  ratio = if rng.chance(0.5) { 1.0 } else { any_size(edit rng, 1e-4, 1e4) }
  (across, down) = (min(ratio, 1.0), min(1.0 / ratio, 1.0))
  start = rng.float() * 360.0
  var corners = List<Point>()
  for i in 0..corner_count {
    angle = (start + (F64(i) + 0.45 * rng.float()) * 360.0 / F64(corner_count)).to_radians()
    (x, y) = (across * angle.cos(), down * angle.sin())

    // A corner stops at the edge of the site.
    room_x = (limit - if x < 0.0 { -middle.0 } else { middle.0 }) / x.abs()
    room_y = (limit - if y < 0.0 { -middle.1 } else { middle.1 }) / y.abs()
    reach = min(radius * (0.3 + 0.7 * rng.float()), min(room_x, room_y))
    corners.push(Point.nearest(middle.0 + reach * x, middle.1 + reach * y))
  }

  corners
}

fn point(x: Int, y: Int) -> Point { Point.nearest(F64(x), F64(y)) }

fn random_site(edit rng: Rng) -> Site {
  // The boundary may lean by anything from a millimeter to the width of the site.
  limit = site_limit
  north = rng.below(2 * limit - 2000) - limit + 1000
  lean = geometry.rounded(any_size(edit rng, 1.0, 4e6)) * if rng.chance(0.5) { 1 } else { -1 }
  south = (north + lean).clamp(1000 - limit, limit - 1000)
  along = 0.001 + 0.998 * rng.float()
  middle = (F64(north) + along * F64(south - north), F64(limit) * (2.0 * along - 1.0))
  radius = any_size(edit rng, 2e3, 6e6)
  corner_count = 3 + rng.below(6)
  Site {
    west: [point(-limit, -limit), point(north, -limit), point(south, limit), point(-limit, limit)],
    east: [point(north, -limit), point(limit, -limit), point(limit, limit), point(south, limit)],
    top: outline_around(edit rng, middle, radius, 3),
    yard: outline_around(edit rng, middle, radius, 3),
    shape: outline_around(edit rng, middle, radius, corner_count),
  }
}

const shape_id = 4

fn Site.sketches(self) -> List<Sketch> {
  [
    Sketch { kind: :area, corners: @west },
    Sketch { kind: :area, corners: @east },
    Sketch { kind: :area, corners: @top },
    Sketch { kind: :existing_paving, corners: @yard },
    Sketch { kind: :paving, corners: @shape },
  ]
}

// The size of an outline's part in each of the three areas.
fn Site.parts(self, outline: [Place]) -> [F64; 3] {
  (west, east) = (clipped(outline, @west), clipped(outline, @east))
  [
    size_of(west) - size_of(clipped(west, @top)),
    size_of(east) - size_of(clipped(east, @top)),
    size_of(clipped(outline, @top)),
  ]
}

fn is_near(figure: Tenths, exact: F64, allowed: F64) -> Bool {
  (F64(figure) - exact).abs() < allowed
}

// Rounding to 0.1 m² takes up all but 0.001 m² of what's allowed here, apart from `slack`.
fn check_split(site: Site, slack: F64) {
  shape = places(site.shape)
  (parts, on_yard) = (site.parts(shape), site.parts(clipped(shape, site.yard)))
  drawn = sites.site(site.sketches())

  // The survey works from north to south, so an almost level side is its hard case.
  for plan in [drawn, sites.redrawn(drawn, (x, y) => (y, x))] {
    review = Review.of(plan)
    shares = split.shares(review.survey.patches, shape_id)
    expect is_near(shares.sum(share => share.size), size_of(shape), 0.051 + slack)
    for area, part in parts {
      share = shares.first_where(it => it.area == area)?.size else 0
      measured = review.accounts[area].measured
      expect is_near(share, part, 0.101 + slack)
      expect is_near(measured.new_paving, part - on_yard[area], 0.051 + slack)
      expect is_near(measured.already_hard, on_yard[area], 0.051 + slack)
    }

    // No crack opens between the areas.
    expect review.plots_changed_by(shape_id).all(plot => plot.ground.area is not none)
  }
}

// What the 2 mm rule can add to the shape's parts or take from them. A corner may move by 2 mm, and
// a side be bent by 2 mm more.
fn touching_slack(site: Site) -> F64 {
  var perimeter = 0.0
  for side in geometry.sides(site.shape) { perimeter += side.length() / 1000.0 }

  0.004 * perimeter
}

test "a shape of any size, anywhere on the site, is split as clipping splits it" (seed: Int) {
  var rng = random.new(seed)
  site = random_site(edit rng)
  check_split(site, if shores.is_unsettled(site.sketches()) { touching_slack(site) } else { 0.0 })
}

test "so is a shape with corners on the boundary, to within what the 2 mm rule moves" (seed: Int) {
  var rng = random.new(seed)
  site = random_site(edit rng)
  boundary = geometry.Segment { from: site.west[1], to: site.west[2] }
  on_boundary = site.shape.map(corner => boundary.point_nearest(corner))
  (first, second) = (on_boundary[0], on_boundary[1])
  nudged = point(second.x + rng.below(7) - 3, second.y + rng.below(7) - 3)
  touching = Site { ..site, shape: [first, nudged, site.shape[2]] }
  check_split(touching, touching_slack(touching))
}

test "paving of any size that's laid again owes nothing" (seed: Int) {
  var rng = random.new(seed)
  site = random_site(edit rng)
  relaid = Site { ..site, yard: site.shape }
  for account in Review.of(sites.site(relaid.sketches())).accounts {
    expect account.balance.required() == 0
  }
}

test "a pond of any size is credited just in the areas where it reaches a ditch" (seed: Int) {
  var rng = random.new(seed)
  site = random_site(edit rng)
  ditch = outline_around(edit rng, places(site.top)[0], any_size(edit rng, 2e3, 6e6), 3)
  sketches = [
    Sketch { kind: :area, corners: site.west },
    Sketch { kind: :area, corners: site.east },
    Sketch { kind: :existing_ditch, corners: ditch },
    Sketch { kind: :pond, corners: site.top },
  ]

  // Clipping can't say whether outlines that are within 2 mm of each other touch.
  if shores.is_unsettled(sketches) { return }

  for account in Review.of(sites.site(sketches)).accounts {
    pond = clipped(places(site.top), account.area.corners)
    shared = clipped(pond, ditch)
    new_water = size_of(pond) - size_of(shared)

    // If all that they share is a corner, they aren't connected.
    is_connected = shared.any(((x, y)) => (x - shared[0].0).hypot(y - shared[0].1) > 1e-3)
      and size_of(clipped(places(ditch), account.area.corners)) >= 24.95
    (dug, isolated) = if is_connected { (new_water, 0.0) } else { (0.0, new_water) }
    expect is_near(account.measured.dug, dug, 0.051)
    expect is_near(account.measured.isolated, isolated, 0.051)
    expect account.measured.cut_off == 0
  }
}

// A change to the generator could leave the tests above passing on sites that show nothing.
test "the generated shapes are mostly split, some are huge, and most get no slack" {
  var rng = random.new(1)
  all = List.filled_by(200, _ => random_site(edit rng))
  expect all.count(site => site.parts(places(site.shape)).count(part => part > 0.1) > 1) > 150
  expect all.count(site => size_of(places(site.shape)) > 1e6) > 10
  expect all.count(site => not shores.is_unsettled(site.sketches())) > 150
}
