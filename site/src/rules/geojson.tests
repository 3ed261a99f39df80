fn read_one(feature: Str) -> List<Feature> {
  features_in(`{"type":"FeatureCollection","features":[` + feature + "]}")
    else panic("it's a FeatureCollection")
}

fn with_properties(properties: Str) -> Feature { read_one(`{"properties":` + properties + "}")[0] }

// Positions such as [a0,b5] stand for RD 120000, 450005.
fn with_geometry(geometry_type: Str, coordinates: Str) -> List<Feature> {
  in_rd = coordinates.replace("a", "12000").replace("b", "45000")
  read_one(`{"geometry":{"type":"` + geometry_type + `","coordinates":` + in_rd + "}}")
}

fn forms(geometry_type: Str, coordinates: Str) -> List<Form> {
  with_geometry(geometry_type, coordinates).map(feature => feature.form)
}

test "only a FeatureCollection is read" {
  expect features_in(`{"type":"FeatureCollection","features":[]}`) == some([])
  expect features_in(
    each(
      "",
      "[]",
      `{"type":"Feature","features":[]}`,
      `{"type":"FeatureCollection"}`,
      `{"type":"FeatureCollection","features":{}}`,
      `{"type":"FeatureCollection","features":[{"ty`,
    )
  ) is none
}

test "a kind is a tool's label, in any letter case" {
  kind = each(Kind.all)
  written = each(kind.label.lower_ascii(), kind.label.upper_ascii(), " {kind.label} ")
  expect with_properties(json.fill(`{"kind":?}`, written)).kind == kind
}

test "anything else is no kind" {
  properties = each("null", "7", "\{}", `{"kind":null}`, `{"kind":3}`, `{"kind":"existing_roof"}`)
  expect with_properties(properties).kind is none
}

test "a name is text or a number, and isn't blank" {
  names = [`" Hall "`, "12", `"  "`, "null", "[]"].map(
    name => with_properties(`{"name":` + name + "}").name
  )
  expect names == [some("Hall"), some("12"), none, none, none]
}

test "a level is a number, missing, or something else" {
  area = with_properties(`{"level":"-2.5","bank_height":null,"rise":2e-1}`)
  expect [area.level, area.bank_height, area.rise] == [:other, :missing, :number(0.2)]
}

test "a line keeps its ends, and a ring loses its closing repeat and its heights" {
  expect with_geometry("LineString", "[[a0,b0],[a9,b9],[a0,b5,3]]")[0].rings
    == [[(120_000.0, 450_000.0), (120_000.0, 450_005.0)]]

  ring = each("[[[a0,b0,1],[a9,b0,1],[a0,b9,1],[a0,b0,2]]]", "[[[a0,b0],[a9,b0],[a0,b9]]]")
  expect with_geometry("Polygon", ring)[0].rings
    == [[(120_000.0, 450_000.0), (120_009.0, 450_000.0), (120_000.0, 450_009.0)]]
}

test "each part of a MultiPolygon is judged by itself" {
  parts = with_geometry("MultiPolygon", "[[[[a0,b0],[a9,b0],[a0,b9]]], [], [[[a0]]]]")
  expect parts.map(it => (it.number, it.part else 0, it.form))
    == [(1, 1, :polygon), (1, 2, :no_size), (1, 3, :damaged)]
}

test "a shape with no ground or length has no size" {
  (geometry_type, coordinates) = each(
    ("Polygon", "[[[a0,b0],[a5,b5],[a9,b9],[a0,b0]]]"),
    ("Polygon", "[[[a0,b0],[a9,b0],[a9,b0.001],[a0,b0]]]"),
    ("Polygon", "[[[a0,b0],[a9,b0],[a0,b9]], [[a0,b0],[a9,b0],[a9,b9],[a0,b9]]]"),
    ("Polygon", "[[[0,0],[0,0],[1,1],[2,2],[0,0]]]"),
    ("Polygon", "[[], [[a0,b0],[a9,b0],[a0,b9]]]"),
    ("MultiPolygon", "[]"),
    ("LineString", "[[a0,b0],[a9,b9],[a0,b0.0004]]"),
    ("LineString", "[[a0,b0]]"),
  )
  expect forms(geometry_type, coordinates) == [:no_size]
}

test "a shape in degrees has a size, however small its numbers are" {
  expect forms("Polygon", "[[[4.9,52],[4.9001,52],[4.9,52.0001]]]") == [:polygon]
  expect forms("LineString", "[[4.9,52],[4.9001,52]]") == [:line]
  expect forms("Polygon", "[[[-1e308,0],[1e308,0],[0,1e308]]]") == [:polygon]
}

test "every other feature is still there to be listed" {
  expect forms("Point", "[a0,b0]") == [:other("Point")]
  expect forms("Polygon", `[[[a0,b0],[a9,"b0"],[a0,b9]]]`) == [:damaged]
  expect forms("Polygon", "[[[a0,b0],[a9,b0],[a0,b9]], null]") == [:damaged]
  expect read_one(`null, 5, {"geometry":null}`).map(it => (it.number, it.form))
    == [(1, :missing), (2, :missing), (3, :missing)]
}
