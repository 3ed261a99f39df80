// Small sites for the tests of the rules. Positions are in meters.
import ./geometry { Point }
import ./plan { Hole, Kind, Plan, Shape }

pub data Sketch {
  kind: Kind,
  corners: List<Point>,
  holes: List<Hole> = [],
  is_ticked: Bool = false,
}

pub fn Sketch.ticked(self) -> Sketch { Sketch { ..self, is_ticked: true } }

pub fn Sketch.with_hole(self, left: F64, top: F64, width: F64, depth: F64) -> Sketch {
  Sketch { ..self, holes: @holes + [placed(@kind, left, top, width, depth).corners] }
}

pub fn at(x: Int, y: Int) -> Point { Point.in_meters(F64(x), F64(y)) }

pub fn polygon(kind: Kind, points: [(F64, F64)]) -> Sketch {
  Sketch { kind, corners: points.map(((x, y)) => Point.in_meters(x, y)) }
}

// A rectangle between two corners, or for a culvert, a pipe between them.
pub fn box(kind: Kind, left: Int, top: Int, right: Int, bottom: Int) -> Sketch {
  (from, to) = (at(left, top), at(right, bottom))
  Sketch {
    kind,
    corners: if kind.is_culvert() { [from, to] } else { geometry.rectangle(from, to) },
  }
}

// A rectangle as the inspector gives it.
pub fn placed(kind: Kind, left: F64, top: F64, width: F64, depth: F64) -> Sketch {
  (right, bottom) = (left + width, top + depth)
  polygon(kind, [(left, top), (right, top), (right, bottom), (left, bottom)])
}

// Each shape's id is its position.
pub fn site(sketches: [Sketch]) -> Plan {
  var shapes = List<Shape>()
  for id, sketch in sketches {
    shapes.push(Shape {
      id,
      name: "{sketch.kind.label} {id}",
      kind: sketch.kind,
      corners: sketch.corners,
      holes: sketch.holes,
      is_ticked: sketch.is_ticked,
    })
  }

  Plan { title: "Test", shapes }
}

// Moves every corner of every shape. Here positions are in millimeters.
pub fn redrawn(plan: Plan, move: fn(F64, F64) -> (F64, F64)) -> Plan {
  Plan {
    ..plan,
    shapes: plan.shapes.map(shape => Shape {
      ..shape,
      corners: redrawn_ring(shape.corners, move),
      holes: shape.holes.map(hole => redrawn_ring(hole, move)),
    }),
  }
}

fn redrawn_ring(corners: [Point], move: fn(F64, F64) -> (F64, F64)) -> List<Point> {
  corners.map(corner => {
    (x, y) = move(F64(corner.x), F64(corner.y))
    Point.nearest(x, y)
  })
}

// Rounding its corners parts the sides that a turned site had in common, by a millimeter or so.
pub fn turned(plan: Plan, degrees: F64) -> Plan {
  (cos, sin) = (degrees.to_radians().cos(), degrees.to_radians().sin())
  redrawn(plan, (x, y) => (x * cos - y * sin, x * sin + y * cos))
}

pub const west = 0
pub const east = 1

// Two areas of 100 by 100 m lie side by side, and a ditch that's 4 m wide runs along the north of
// each. The sketches get the ids from 4 on.
pub fn polder(sketches: [Sketch]) -> Plan {
  site(
    [
      box(:area, 0, 0, 100, 100),
      box(:area, 100, 0, 200, 100),
      box(:existing_ditch, 0, 10, 96, 14),
      box(:existing_ditch, 100, 10, 200, 14),
    ] + sketches
  )
}

// A pond of 20 × 20 m in the west area, and the culvert that joins it to that area's ditch.
pub fn piped_pond() -> List<Sketch> {
  [placed(:pond, 20.0, 40.0, 20.0, 20.0), box(:culvert, 30, 50, 30, 12)]
}
