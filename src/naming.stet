// Names a spot for what's there. README.md gives the rule.
import ./boundary { Boundary }
import ./contact
import ./corners { has_sharp_inside_corner }
import ./curves { has_inward_curve }
import ./grid { Grid, Pixel, pixels_per_cell }
import ./mask { Mask }
import ./outline { Axis }
import ./part { Part, Place, Shape }
import ./vicinity { Vicinity }

// A number is a line of the description.
pub type Site = sharp_corner | load(Int) | support(Int) | hole(Int) | edge | interior

pub fn Site.is_contact(self) -> Bool { self is :load(_) | :support(_) }

// The first name that fits wins.
pub fn site_of(part: Part, mask: Mask, at: Pixel) -> Site {
  edge = Boundary(part.shapes, Vicinity.of_spot(mask.grid, at))
  if has_sharp_inside_corner(edge) { return :sharp_corner }
  if load_or_support(part, mask, at, edge) is some(site) { return site }
  if is_a_cell_deep(mask, at) { return :interior }
  if hole_within_a_cell(part.shapes, mask.grid, at) is some(line) { return :hole(line) }
  :edge
}

// Returns the first that touches the plastic within a cell. Failing that, it returns the first at a
// point in the vicinity, since the splines can put a point's peak over a cell from its plastic.
fn load_or_support(part: Part, mask: Mask, at: Pixel, edge: Boundary) -> Site? {
  var nearby_point: Site? = none
  for (site, place) in candidates(part, edge) {
    if contact.touching(mask, place).any(touch => touch.pixel.is_within(pixels_per_cell, at)) {
      return site
    }

    if nearby_point is none and place is :at(point) and edge.vicinity.has(point) {
      nearby_point = site
    }
  }

  nearby_point
}

// Returns the loads and then the supports that may name a spot. A line of load that reaches a
// fillet or a hole is left out, so that it doesn't hide the spot that the shape makes.
fn candidates(part: Part, edge: Boundary) -> List<(Site, Place)> {
  is_on_curve = has_inward_curve(part.shapes, edge, under_mm: F64.infinity())
  loads = part.loads.filter(load => load.place is :at(_) or not is_on_curve)
  loads.map(load => (Site.load(load.line), load.place))
    + part.supports.map(support => (Site.support(support.line), support.place))
}

const within_a_cell: List<Pixel> = grid.disk(pixels_per_cell)

fn is_a_cell_deep(mask: Mask, at: Pixel) -> Bool {
  within_a_cell.all(offset => mask.is_solid(at.moved(offset.x, offset.y)))
}

// Returns the line of the last hole whose outline is within a cell, straight across or up and down.
fn hole_within_a_cell(shapes: [Shape], area: Grid, at: Pixel) -> Int? {
  hole = try shapes.last_where(
    shape => not shape.is_solid and Axis.all.any(axis => {
      point = outline.with_axis_first(area.corner_mm(at), axis)
      shape.outline.crossings(axis, point.y).any(x => (x - point.x).abs() < area.cell_mm())
    })
  )
  hole.line
}
