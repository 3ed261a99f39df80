// Writes a plan's shapes in the form that an import reads.
import json { RawJson }
import ./geojson
import ./geometry { Point }
import ./importing { Choice, Refusal }
import ./plan { Plan, Shape }
import ./rd { Origin }

type Meters = Decimal(3)

// A ring is wound as it's drawn, so that it reads back with its corners in the same order.
pub fn as_geojson(plan: Plan, origin: Origin) -> Text {
  json.fill(
    `{"type":"FeatureCollection","crs":{"type":"name","properties":{"name":"EPSG:28992"}},"features":?}`,
    plan.shapes.map(shape => {
      json.fill_raw(
        `{"type":"Feature","properties":?,"geometry":?}`,
        properties_of(shape),
        geometry_of(shape, origin),
      )
    }),
  )
}

fn properties_of(shape: Shape) -> RawJson {
  if shape.is_ticked {
    label = shape.kind.label
    return if shape.kind == :building {
      json.fill_raw(`{"kind":?,"name":?,"green_roof":true}`, label, shape.name)
    } else {
      json.fill_raw(`{"kind":?,"name":?,"permeable":true}`, label, shape.name)
    }
  }

  if shape.kind != :area {
    return json.fill_raw(`{"kind":?,"name":?}`, shape.kind.label, shape.name)
  }

  json.fill_raw(
    `{"kind":?,"name":?,"level":?,"bank_height":?,"rise":?}`,
    shape.kind.label,
    shape.name,
    shape.levels.level,
    shape.levels.bank_height,
    shape.levels.rise,
  )
}

fn geometry_of(shape: Shape, origin: Origin) -> RawJson {
  if shape.kind.is_culvert() {
    return json.fill_raw(`{"type":"LineString","coordinates":?}`, in_rd(shape.corners, origin))
  }

  rings = shape.rings().map(ring => in_rd(ring + ring[..1], origin))
  json.fill_raw(`{"type":"Polygon","coordinates":?}`, rings)
}

fn in_rd(points: [Point], origin: Origin) -> List<List<Meters>> {
  points.map(point => {
    position = origin.position_of(point)
    [Meters.units(position.x), Meters.units(position.y)]
  })
}

// Drawing can take a plan past the limits of an import, such as the edge of RD.
pub fn refusal_of(exported: Str) -> Refusal? {
  features = geojson.features_in(exported) else panic("an export is a FeatureCollection")
  _ = importing.imported(Plan { title: "", shapes: [] }, features, Choice {
    way: :new_plan,
  }) catch refusal {
    return refusal
  }

  none
}
