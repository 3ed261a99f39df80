// A plan is all that the officer enters: the site, what's proposed for it, and the board's rules.
import json { Json }
import ./geometry { Bounds, Point }
import ./rd { Origin }

pub type Tenths = Decimal(1)
pub type Hundredths = Decimal(2)

pub type Percent = Tenths where 0 <= it <= 1000, "Enter a percentage from 0 to 1000."
pub type Slope = Tenths where 0 <= it <= 20, "Enter a slope from 0 to 20."
pub type StripWidth = Tenths where 0 <= it <= 50, "Enter a width from 0 to 50 m."
pub type Level = Hundredths where -20 <= it <= 400, "Enter a level from -20 to 400 m."
pub type Height = Hundredths where 0.01 <= it <= 10, "Enter a height from 0.01 to 10 m."

// Each ratio is the open water that's owed, as a percentage of the surface that causes the debt.
// A slope of 1.5 means a bank that runs 1.5 m across for each meter that it climbs.
pub data Rules is Json {
  roof_ratio: Percent = 15,
  green_roof_ratio: Percent = 7.5,
  paving_ratio: Percent = 10,
  permeable_ratio: Percent = 5,
  fill_ratio: Percent = 100,
  existing_slope: Slope = 1.5,
  new_slope: Slope = 3,
  strip_width: StripWidth = 5,
}

// An area's water stands at `level`, in meters above NAP, which is `bank_height` below the ground.
// In a storm it may go up by `rise`.
pub data Levels is Json { level: Level = -2, bank_height: Height = 0.8, rise: Height = 0.3 }

// Water that rose above its banks would be a flood, so that part of a rise stores nothing.
pub fn Levels.usable_rise(self) -> Height { min(@rise, @bank_height) }

// What lies on a piece of ground.
pub type Cover = grass | paving | roof | ditch | pond

pub fn Cover.is_water(self) -> Bool { self is :ditch | :pond }
pub fn Cover.is_hard(self) -> Bool { self is :paving | :roof }

pub table Kind     | label: Str          | is_proposed: Bool | cover: Cover? {
  building         | "Building"          | true              | :roof
  paving           | "Paving"            | true              | :paving
  pond             | "Pond"              | true              | :pond
  ditch            | "New ditch"         | true              | :ditch
  fill             | "Filled ditch"      | true              | none
  culvert          | "Culvert"           | true              | none
  area             | "Water level area"  | false             | none
  existing_ditch   | "Existing ditch"    | false             | :ditch
  existing_pond    | "Existing pond"     | false             | :pond
  existing_roof    | "Existing building" | false             | :roof
  existing_paving  | "Existing paving"   | false             | :paving
  existing_culvert | "Existing culvert"  | false             | none
}

pub Kind is Json

pub fn Kind.is_culvert(self) -> Bool { self is :culvert | :existing_culvert }
pub fn Kind.can_be_ticked(self) -> Bool { self is :building | :paving }

// Water is outlined at its waterline. A culvert is a pipe, whose two corners are its ends.
// Only an area uses its `levels`. The ground in any of the `holes` is no part of the shape.
// A building that's ticked has a green roof, and paving that's ticked is permeable.
pub data Shape is Json {
  key id: Int,
  name: Text,
  kind: Kind,
  corners: List<Point>,
  levels: Levels = Levels {},
  holes: List<Hole> = [],
  is_ticked: Bool = false,
}
  where (kind.can_be_ticked() or not is_ticked)
    and if kind.is_culvert() { corners.size == 2 and holes.is_empty() } else { corners.size >= 3 }

pub type Hole = List<Point> where it.size >= 3

// The outline, and then the holes.
pub fn Shape.rings(self) -> List<List<Point>> { [@corners] + @holes.map(hole => hole) }
pub fn Shape.all_corners(self) -> List<Point> { @corners + @holes.flat_map(hole => hole) }

pub fn Shape.encloses(self, point: Point) -> Bool {
  geometry.encloses(@corners, point) and not @has_hole_at(point)
}

pub fn Shape.has_hole_at(self, point: Point) -> Bool {
  @holes.any(hole => geometry.encloses(hole, point))
}

// Where shapes overlap, a later one lies on top of an earlier one. A plan has no `origin` until
// an import ties it to RD.
pub data Plan is Json {
  title: Text,
  rules: Rules = Rules {},
  shapes: List<Shape>,
  origin: Origin? = none,
} where Set.of(shapes.map(shape => shape.id)).size == shapes.size, "has two shapes with the same id"

// An import may not leave a plan with more, counting those of the holes.
pub const most_corners = 10_000

pub fn Plan.shape(self, id: Int) -> Shape? { @shapes.first_where(shape => shape.id == id) }
pub fn Plan.areas(self) -> List<Shape> { @shapes.filter(shape => shape.kind == :area) }
pub fn Plan.proposals(self) -> List<Shape> { @shapes.filter(shape => shape.kind.is_proposed) }
pub fn Plan.bounds(self) -> Bounds { Bounds.around(@shapes.flat_map(shape => shape.corners)) }
