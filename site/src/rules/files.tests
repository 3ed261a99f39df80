// GeoJSON for the tests. Positions are in meters east and north of RD 120000, 450000.
import json
import ./rd { Place }

pub fn rectangle(x: F64, y: F64, width: F64, depth: F64) -> List<Place> {
  [(x, y), (x + width, y), (x + width, y + depth), (x, y + depth), (x, y)]
}

pub fn in_rd(places: [Place]) -> List<List<F64>> {
  places.map(((x, y)) => [120_000.0 + x, 450_000.0 + y])
}

// `more` is any other properties, as in `"name":"West"`.
pub fn feature(kind: Str, geometry_type: Str, coordinates: Str, more: Str = "") -> Text {
  properties = `"kind":` + json.quote(kind) + if more.is_empty() { "" } else { ",{more}" }
  `{"type":"Feature","properties":{`
    + properties
    + `},"geometry":{"type":"`
    + geometry_type
    + `","coordinates":`
    + coordinates
    + "}}"
}

pub fn polygon(kind: Str, rings: [List<Place>], more: Str = "") -> Text {
  feature(kind, "Polygon", json.encode(rings.map(ring => in_rd(ring))), more: more)
}

pub fn block(kind: Str, x: F64, y: F64, width: F64, depth: F64, more: Str = "") -> Text {
  polygon(kind, [rectangle(x, y, width, depth)], more: more)
}

pub fn line(kind: Str, places: [Place]) -> Text {
  feature(kind, "LineString", json.encode(in_rd(places)))
}

pub fn collection(features: [Text]) -> Text {
  `{"type":"FeatureCollection","features":[` + features.join(",") + "]}"
}

pub fn areas() -> List<Text> {
  [
    block("Water level area", 0.0, 0.0, 100.0, 100.0, more: `"name":"West"`),
    block(
      "Water level area",
      100.0,
      0.0,
      100.0,
      100.0,
      more: `"name":"East","level":-2.5,"bank_height":1,"rise":0.2`,
    ),
  ]
}

pub fn survey() -> List<Text> { areas() + [block("existing ditch", 0.0, 86.0, 95.0, 4.0)] }

pub fn building() -> Text { block("Building", 90.0, 20.0, 20.0, 30.0) }

pub fn drawing() -> List<Text> {
  [
    building(),
    block("Pond", 20.0, 40.0, 20.0, 20.0),
    line("Culvert", [(30.0, 50.0), (35.0, 70.0), (30.0, 88.0)]),
  ]
}

// Paving with this many corners in all, of which four are a hole's and two a culvert's.
pub fn with_corners(count: Int) -> List<Text> {
  teeth = List.filled_by(count - 8, i => (10.0 + 0.008 * F64(i), 30.0 + 0.1 * F64(i % 2)))
  outline = [(90.0, 10.0), (10.0, 10.0)] + teeth + [(90.0, 10.0)]
  [
    polygon("Paving", [outline, rectangle(20.0, 15.0, 5.0, 5.0)]),
    line("Culvert", [(5.0, 88.0), (9.0, 88.0)]),
  ]
}

// A pond with an island of this width, its culvert, and a building with a courtyard.
pub fn with_holes(island: F64) -> List<Text> {
  [
    polygon("Pond", [rectangle(20.0, 30.0, 30.0, 30.0), rectangle(30.0, 40.0, island, island)]),
    line("Culvert", [(25.0, 50.0), (25.0, 88.0)]),
    polygon("Building", [
      rectangle(60.0, 20.0, 30.0, 30.0),
      rectangle(70.0, 30.0, 10.0, 10.0).reversed(),
    ]),
  ]
}
