// RD is the Dutch national grid. Its x runs east, and its y runs north.
import json { Json }
import ./geometry { Point, meter, site_limit }

// In meters.
pub const least_x = -7000
pub const most_x = 300_000
pub const least_y = 289_000
pub const most_y = 629_000

// In meters, as a file gives it. It may lie anywhere.
pub type Place = (F64, F64)

// In millimeters.
pub data Position { x: Int, y: Int }

// The whole meters in RD at which a plan has East 0, South 0.
pub data Origin is Json { x: Int, y: Int } where least_x <= x <= most_x and least_y <= y <= most_y

pub fn holds(place: Place) -> Bool {
  F64(least_x) <= place.0 <= F64(most_x) and F64(least_y) <= place.1 <= F64(most_y)
}

pub fn Position.nearest(place: Place) -> Position {
  require holds(place)
  claim result.is_at(place)

  Position { x: geometry.rounded(place.0 * 1000.0), y: geometry.rounded(place.1 * 1000.0) }
}

// Within 0.7 mm each way is within 1 mm in a straight line.
pub spec fn Position.is_at(self, place: Place) -> Bool {
  -0.7 <= F64(@x) - place.0 * 1000.0 <= 0.7 and -0.7 <= F64(@y) - place.1 * 1000.0 <= 0.7
}

// The middle of the places' bounds, rounded down. They're all in RD, and there's at least one.
pub fn Origin.amid(places: [Place]) -> Origin {
  positions = places.map(place => Position.nearest(place))
  Origin { x: middle(positions.map(it => it.x)), y: middle(positions.map(it => it.y)) }
}

fn middle(millimeters: [Int]) -> Int {
  low = millimeters.min() else panic("there's a place")
  high = millimeters.max() else panic("there's a place")
  below = (low + high).floor_div(2 * meter)

  // The export of a plan that all but fills the site may only fit again if its middle is rounded
  // up.
  if high > below * meter + site_limit and low >= (below + 1) * meter - site_limit {
    below + 1
  } else {
    below
  }
}

pub fn Origin.position_of(self, point: Point) -> Position {
  Position { x: @x * meter + point.x, y: @y * meter - point.y }
}

// It's none beyond the site.
pub fn Origin.point_at(self, position: Position) -> Point? {
  claim every point: Point { (result == point) == (@position_of(point) == position) }

  Point {
    x: try geometry.Coordinate.of(position.x - @x * meter),
    y: try geometry.Coordinate.of(@y * meter - position.y),
  }
}

// The places are all in RD. It's none if one of them is beyond the site.
pub fn Origin.rings_at(self, rings: [List<Place>]) -> List<List<Point>>? {
  claim if result is some(placed) {
    placed.size == rings.size and every i, points in placed { @are_at(points, rings[i]) }
  }

  var placed = List<List<Point>>()
  for ring in rings { placed.push(try @points_at(ring)) }

  placed
}

fn Origin.points_at(self, places: [Place]) -> List<Point>? {
  claim if result is some(points) { @are_at(points, places) }

  var points = List<Point>()
  for place in places { points.push(try @point_at(Position.nearest(place))) }

  points
}

pub spec fn Origin.are_at(self, points: [Point], places: [Place]) -> Bool {
  points.size == places.size and every i, point in points { @position_of(point).is_at(places[i]) }
}
