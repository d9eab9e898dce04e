// A flat part as the teacher describes it. Lengths are in millimeters, forces in newtons, and so
// stresses in megapascals.
import ./outline { Axis, Outline, Point }
import ./side { Side }

// These are typical values. The fringe value is the stress times the thickness, in N/mm, that adds
// one band in sodium light.
pub table Material | youngs_modulus: F64 | poissons_ratio: F64 | fringe_value: F64 {
  polycarbonate    | 2400.0              | 0.38                | 7.0
  epoxy            | 3300.0              | 0.37                | 11.0
  acrylic          | 3000.0              | 0.38                | 130.0
}

// Each shape adds plastic or cuts it away, on top of the shapes before it.
pub data Shape { line: Int, is_solid: Bool, outline: Outline }

pub fn sides_of(shapes: [Shape]) -> List<Side> { shapes.flat_map(shape => shape.outline.sides) }

// Where a support or a load meets the part.
pub type Place = at(Point) | along(Point, Point)

pub fn Place.as_typed(self) -> Side {
  match self {
    :at(point) => Side.straight(point, point)
    :along(from, to) => Side.straight(from, to)
  }
}

pub data Support { line: Int, place: Place, stops_x: Bool, stops_y: Bool }

// Returns the way that a roller lets the part move, or none for any other support.
pub fn Support.rolling_axis(self) -> Axis? {
  if @stops_x == @stops_y { return none }
  if @stops_x { :y } else { :x }
}

// `force` is the total, however widely it's spread.
pub data Load { line: Int, place: Place, force: Point }

pub data Part {
  title: Text? = none,
  material: Material = :polycarbonate,
  thickness: F64 = 6.0,
  shapes: List<Shape> = [],
  supports: List<Support> = [],
  loads: List<Load> = [],
}

pub spec fn Part.is_unloaded(self) -> Bool {
  every load in @loads { load.force.x == 0.0 and load.force.y == 0.0 }
}

// Why no picture can be made, and the line of the description that's at fault, if one is.
pub data Refusal { line: Int? = none, reason: Text }

pub fn Refusal.message(self) -> Text {
  if @line is some(line) { "line {line}: {@reason}" } else { @reason }
}
