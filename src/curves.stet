// Finds the inward curves of the plastic's edge, such as round holes and fillets.
import ./boundary { Boundary, Traced, beside }
import ./grid { Grid }
import ./part { Shape }
import ./side { Side, same_place_mm }
import ./vicinity { Vicinity }

// The grid can't follow a curve with a smaller radius, and may get its stress a third too low.
pub fn tight_radius_mm(area: Grid) -> F64 { 3.0 * area.cell_mm() }

// What one circle or one rounded corner makes of the edge. `layer` is the position of its shape.
data InwardCurve { layer: Int, stretches: List<Side> = [] }

fn InwardCurve.meets(self, vicinity: Vicinity) -> Bool {
  @stretches.any(stretch => vicinity.meets(stretch))
}

// Gathers the stretches that curve inward with less than this radius, in the order of their shapes.
fn inward_curves(shapes: [Shape], edge: [Traced], radius: F64) -> List<InwardCurve> {
  var curves = Map<(Int, Int), InwardCurve>()
  for Traced { stretch, layer, side } in edge {
    // With the plastic on its left, an inward curve turns right.
    if stretch.curvature < 0.0 and stretch.radius() < radius - same_place_mm {
      // A circle's two halves are one curve.
      key = (layer, if shapes[layer].outline.is_circle { 0 } else { side })
      curves.get_or_insert(key, InwardCurve { layer }).stretches.push(stretch)
    }
  }

  curves.values()
}

pub fn has_inward_curve(shapes: [Shape], edge: Boundary, under_mm: F64) -> Bool {
  inward_curves(shapes, edge.traced, under_mm).any(curve => curve.meets(edge.vicinity))
}

// Returns the lines of the shapes with an inward curve that no vicinity meets, rising, each once.
pub fn missed_lines(shapes: [Shape], vicinities: [Vicinity], under_mm: F64) -> List<Int> {
  var lines = List<Int>()
  for curve in surviving_curves(shapes, under_mm) {
    if not vicinities.any(vicinity => curve.meets(vicinity)) {
      lines.push_unique(shapes[curve.layer].line)
    }
  }

  lines
}

// Leaves out what's undone, so that a line isn't blamed for a later shape's curve.
fn surviving_curves(shapes: [Shape], radius: F64) -> List<InwardCurve> {
  arcs = boundary.trace_edge(shapes, arc => arc.radius() < radius)
  var curves = inward_curves(shapes, arcs, radius)
  for edit curve in curves {
    layer = curve.layer
    curve.stretches.retain(stretch => not is_undone(shapes, layer, stretch))
  }

  curves.retain(curve => not curve.stretches.is_empty())
  curves
}

// Whether a shape has been cut away or filled in at a stretch, which a later one happens to share.
fn is_undone(shapes: [Shape], layer: Int, stretch: Side) -> Bool {
  own = shapes[layer]
  (plastic, air) = beside(stretch)
  inside = if own.outline.encloses(plastic) { plastic } else { air }
  shapes[layer + 1..].any(
    later => later.is_solid != own.is_solid and later.outline.encloses(inside)
  )
}
