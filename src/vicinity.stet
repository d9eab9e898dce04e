// All that's within some distance of a point, through air or plastic. The very limit counts.
import ./grid { Grid, Pixel }
import ./outline { Point }
import ./side { Side, hair_mm, same_place_mm }

pub type Vicinity { center: Point, reach: F64 }

pub fn Vicinity.new(center: Point, mm: F64) -> Vicinity {
  Vicinity { center, reach: mm + same_place_mm }
}

// A corner, a curve or a point bears on a hot spot that's within two cells of it.
pub fn Vicinity.of_spot(area: Grid, at: Pixel) -> Vicinity {
  Vicinity(area.corner_mm(at), 2.0 * area.cell_mm())
}

pub fn Vicinity.has(self, point: Point) -> Bool { (point - @center).length() <= @reach }

pub fn Vicinity.meets(self, edge: Side) -> Bool { edge.distance_to(@center) <= @reach }

pub fn Vicinity.nearly_meets(self, edge: Side) -> Bool {
  edge.distance_to(@center) <= @reach + hair_mm
}
