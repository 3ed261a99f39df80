// Reads the features of a GeoJSON file. Which of them go into a plan is for importing.stet to say.
import json { Node }
import unicode
import ./edits
import ./geometry { Point }
import ./plan { Kind }
import ./rd { Origin, Place }

// A line has one ring, which is its two ends. A polygon has its outline and then its holes, each
// without its closing repeat.
pub type Form = line | polygon | no_size | damaged | missing | other(Text)

// What a file gives for one of an area's levels.
pub type Entry = missing | number(F64) | other

// A feature of the file, or one part of a MultiPolygon. Both are numbered from 1.
pub data Feature {
  number: Int,
  part: Int? = none,
  name: Text? = none,
  kind: Kind? = none,
  level: Entry = :missing,
  bank_height: Entry = :missing,
  rise: Entry = :missing,
  is_green_roof: Bool = false,
  is_permeable: Bool = false,
  form: Form = :missing,
  rings: List<List<Place>> = [],
}

pub fn Feature.is_a_shape(self) -> Bool { @form is :line | :polygon }
pub fn Feature.places(self) -> List<Place> { @rings.flat_map(ring => ring) }

// It's none unless the text is a FeatureCollection.
pub fn features_in(text: Str) -> List<Feature>? {
  file = json.parse_with(text, json.Options {
    allow_duplicates: true,
    keep_deeper_raw: true,
  }) catch _ {
    return none
  }

  if file.at("type").as_text() != "FeatureCollection" { return none }

  var found = List<Feature>()
  for i, item in (try file.at("features").as_list()).list() { found.append(parts_of(item, i + 1)) }

  found
}

fn parts_of(item: Node, number: Int) -> List<Feature> {
  // Whatever a feature holds, there's something to take or to list as left out.
  claim not result.is_empty() and every part in result { part.number == number }

  properties = item.at("properties")
  feature = Feature {
    number,
    name: name_in(properties.at("name")),
    kind: kind_in(properties.at("kind")),
    level: entry_in(properties.at("level")),
    bank_height: entry_in(properties.at("bank_height")),
    rise: entry_in(properties.at("rise")),
    is_green_roof: properties.at("green_roof").as_bool() == true,
    is_permeable: properties.at("permeable").as_bool() == true,
  }

  coordinates = item.at("geometry").at("coordinates")
  geometry_type = item.at("geometry").at("type").as_text() else return [feature]
  match geometry_type {
    "LineString" => [as_line(feature, coordinates)]
    "Polygon" => [as_polygon(feature, coordinates)]
    "MultiPolygon" => {
      parts = (coordinates.as_list() else return [Feature { ..feature, form: :damaged }]).list()
      if parts.is_empty() { return [Feature { ..feature, form: :no_size }] }

      List.filled_by(parts.size, i => {
        as_polygon(
          Feature { ..copy feature, part: if parts.size > 1 { i + 1 } else { none } },
          parts[i],
        )
      })
    }
    else => [Feature { ..feature, form: :other(geometry_type) }]
  }
}

// A surveyor's number will do for a name.
fn name_in(node: Node) -> Text? {
  (:text(written) | :number(written)) = node.value() else return none
  name = unicode.trim(written)
  if name.is_empty() { none } else { name }
}

fn kind_in(node: Node) -> Kind? {
  written = unicode.lower(unicode.trim(try node.as_text()))
  Kind.all.first_where(kind => kind.label.lower_ascii() == written)
}

fn entry_in(node: Node) -> Entry {
  if not node.has_value() { return :missing }
  if node.as_float() is some(number) { :number(number) } else { :other }
}

fn as_line(feature: Feature, coordinates: Node) -> Feature {
  places = places_in(coordinates) else return Feature { ..feature, form: :damaged }
  if places.size < 2 { return Feature { ..feature, form: :no_size } }

  rings: List<List<Place>> = [[places[0], places[places.size - 1]]]
  Feature { ..feature, rings, form: if has_size(:culvert, rings) { :line } else { :no_size } }
}

fn as_polygon(feature: Feature, coordinates: Node) -> Feature {
  all = rings_in(coordinates) else return Feature { ..feature, form: :damaged }
  if all.is_empty() or all[0].size < 3 { return Feature { ..feature, form: :no_size } }

  // A hole with fewer corners has no ground in it.
  rings = all.filter(ring => ring.size >= 3)
  Feature { ..feature, rings, form: if has_size(:area, rings) { :polygon } else { :no_size } }
}

fn rings_in(node: Node) -> List<List<Place>>? {
  var rings = List<List<Place>>()
  for item in try node.as_list() {
    var ring = try places_in(item)
    if ring.size > 1 and ring.first() == ring.last() { _ = ring.pop() }
    rings.push(ring)
  }

  rings
}

fn places_in(node: Node) -> List<Place>? {
  var places = List<Place>()
  for item in try node.as_list() {
    places.push((try item.item(0).as_float(), try item.item(1).as_float()))
  }

  places
}

// A shape is judged as a drawn one is, if it could be in a plan. Any other only has to be more than
// a point or a line, so that a drawing in degrees is refused for that, and not passed over as tiny.
fn has_size(kind: Kind, rings: [List<Place>]) -> Bool {
  if on_a_site_of_its_own(rings) is some(drawn) {
    return edits.is_drawable(kind, drawn[0], holes: drawn[1..].map(hole => hole))
  }

  (x, y) = rings[0][0]
  offsets = rings[0].map(place => (place.0 - x, place.1 - y))
  (east, north) = offsets.first_where(offset => offset != (0.0, 0.0)) else return false
  kind.is_culvert() or offsets.any(offset => offset.0 * north != offset.1 * east)
}

fn on_a_site_of_its_own(rings: [List<Place>]) -> List<List<Point>>? {
  places = rings.flat_map(ring => ring)
  if places.size > plan.most_corners or not places.all(rd.holds) { return none }

  Origin.amid(places).rings_at(rings)
}
