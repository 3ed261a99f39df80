// The plans that the page offers to start from. The polder is invented.
import ./geometry { Point }
import ./plan { Kind, Levels, Plan, Shape }

// It has two problems to mend: a pond that isn't connected, and a workshop in a mowing strip.
pub fn business_park() -> Plan {
  var shapes = areas() + existing_site() + proposals()
  for i, edit shape in shapes { shape.id = i + 1 }

  Plan { title: "Reigersdam business park", shapes }
}

pub fn blank_site() -> Plan {
  Plan {
    title: "New plan",
    shapes: [Shape { ..box(:area, "Water level area 1", 0, 0, 200, 140), id: 1 }],
  }
}

fn areas() -> List<Shape> {
  [
    area("Bovenland", Levels { level: -1.2, bank_height: 0.8, rise: 0.3 }, [
      (0, 0), (100, 0), (111, 110), (118, 180), (0, 180),
    ]),
    area("Middenpolder", Levels { level: -1.85, bank_height: 1, rise: 0.3 }, [
      (100, 0), (240, 0), (240, 110), (111, 110),
    ]),
    area("Lage Venen", Levels { level: -2.4, bank_height: 0.6, rise: 0.2 }, [
      (111, 110), (240, 110), (240, 180), (118, 180),
    ]),
  ]
}

fn existing_site() -> List<Shape> {
  [
    box(:existing_ditch, "Molensloot", 0, 16, 98, 20),
    outline(:existing_ditch, "Kerksloot", [(8, 20), (12, 20), (28, 180), (24, 180)]),
    outline(:existing_ditch, "Kavelsloot", [(52, 20), (55, 20), (65, 120), (62, 120)]),
    box(:existing_ditch, "Hoofdwetering", 106, 16, 240, 22),
    outline(:existing_ditch, "Oostsloot", [(222, 22), (226, 22), (234, 102), (230, 102)]),
    box(:existing_ditch, "Veensloot", 122, 166, 240, 171),
    box(:existing_paving, "Polderweg", 0, 2, 240, 8),
    outline(:existing_paving, "Farmyard", [
      (84, 8), (90, 8), (90, 30), (100, 30), (100, 58), (70, 58), (70, 44), (84, 44),
    ]),
    outline(:existing_culvert, "Farm culvert", [(82, 18), (92, 18)]),
    box(:existing_roof, "Farmhouse", 68, 28, 81, 40),
  ]
}

fn proposals() -> List<Shape> {
  [
    outline(:fill, "Kavelsloot infill", [(55, 84), (65, 84), (69, 123), (59, 123)]),
    outline(:paving, "Forecourt", [(84, 46), (148, 46), (148, 64), (84, 64)]),
    box(:building, "Warehouse", 84, 64, 148, 96),
    outline(:paving, "Lane", [
      (76, 58), (82, 58), (82, 116), (140, 116), (140, 122), (42, 122), (42, 116), (76, 116),
    ]),
    box(:building, "Terrace", 42, 100, 73, 113),
    box(:building, "Workshop", 160, 26, 190, 42),
    box(:building, "Offices", 140, 116, 170, 136),
    outline(:pond, "Reed pond", [
      (44, 140), (53, 135), (66, 136), (73, 142), (70, 150), (59, 154), (48, 152), (42, 146),
    ]),
    outline(:culvert, "Reed culvert", [(45, 146), (23, 148)]),
    outline(:pond, "Heron pond", [
      (184, 64), (194, 59), (206, 62), (211, 71), (206, 80), (193, 83), (184, 78), (181, 71),
    ]),
    outline(:pond, "Peat pond", [
      (190, 137), (199, 131), (214, 132), (222, 139), (219, 149), (206, 154), (193, 151),
      (188, 144),
    ]),
    outline(:culvert, "Peat culvert", [(206, 151), (206, 168)]),
  ]
}

fn area(name: Str, levels: Levels, meters: [(Int, Int)]) -> Shape {
  Shape { ..outline(:area, name, meters), levels }
}

fn box(kind: Kind, name: Str, left: Int, top: Int, right: Int, bottom: Int) -> Shape {
  outline(kind, name, [(left, top), (right, top), (right, bottom), (left, bottom)])
}

fn outline(kind: Kind, name: Str, meters: [(Int, Int)]) -> Shape {
  Shape { id: 0, name, kind, corners: meters.map(((x, y)) => Point.in_meters(F64(x), F64(y))) }
}
