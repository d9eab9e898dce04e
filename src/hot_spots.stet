// Finds where the stress gathers, and what's there.
import parallel
import ./boundary { Boundary }
import ./contact
import ./elasticity { Solution }
import ./element { Stress }
import ./grid { Grid, Pixel, pixels_per_cell }
import ./mask { Mask }
import ./outline { Axis }
import ./part { Part, Place, Shape }
import ./ranking { Peak }

// A number is a line of the description.
pub type Site = sharp_corner | load(Int) | support(Int) | hole(Int) | edge | interior

pub type Kind = tension | compression | shear

pub data HotSpot { peak: Peak, bands: F64, kind: Kind, site: Site, is_on_tight_curve: Bool }

pub fn find(part: Part, solution: Solution, count: Int, apart_mm: F64) -> List<HotSpot> {
  require count >= 1, apart_mm > 0.0

  area = solution.mask.grid

  // No two pixels are as far apart as the upper bound, so a greater distance would act the same.
  apart = (apart_mm / area.pixel_mm).ceil().to_int_clamped(1, area.width + area.height)
  ranking.choose(peaks(solution), count, apart).map(peak => {
    stress = solution.stress(peak.at)
    HotSpot {
      peak,
      bands: solution.band_count(stress),
      kind: kind_of(stress),
      site: site_of(part, solution.mask, peak.at),
      is_on_tight_curve: is_on_tight_curve(part, area, peak.at),
    }
  })
}

// The answer ripples for a few cells around a sharp corner, so a peak has to beat all of those.
const peak_radius = 3 * pixels_per_cell

const least_stress = 0.01
const least_share_of_worst = 0.01

// Only true peaks can be hot spots. The slope around a bad corner is often higher than any other
// peak, and would otherwise fill the list from just beyond the required distance.
fn peaks(solution: Solution) -> List<Peak> {
  area = solution.mask.grid
  stresses =
    parallel.filled_by(area.size(), index => solution.stress(area.pixel(index)).von_mises())
  var floor = least_stress
  for stress in stresses { floor = max(floor, stress * least_share_of_worst) }

  around = disk(peak_radius)
  var found = List<Peak>()
  for index, stress in stresses {
    if stress < floor { continue }

    at = area.pixel(index)
    is_beaten = around.any(offset => {
      other = at.moved(offset.x, offset.y)
      area.has(other) and stresses[area.index(other)] > stress
    })

    if not is_beaten { found.push(Peak { at, stress }) }
  }

  found
}

// Returns the offsets that are within a radius, nearest first.
fn disk(radius: Int) -> List<Pixel> {
  center = Pixel { x: 0, y: 0 }
  side = 2 * radius + 1
  square = List.filled_by(side * side, i => Pixel { x: i % side - radius, y: i / side - radius })
  square.filter(at => at.is_within(radius, center)).sorted_by(at => at.x * at.x + at.y * at.y)
}

fn kind_of(stress: Stress) -> Kind {
  pull = stress.xx + stress.yy
  if pull.abs() < stress.principal_difference() / 3.0 { return :shear }
  if pull > 0.0 { :tension } else { :compression }
}

const near = pixels_per_cell
const nearby: List<Pixel> = disk(near)

// A corner or a curve bears on a spot that's within this many cells of it.
const reach_cells = 2.0

fn boundary_near(part: Part, area: Grid, at: Pixel) -> Boundary {
  Boundary.around(part.shapes, area.corner_mm(at), reach_cells * area.cell_mm())
}

// The grid can't follow a curve with a smaller radius, and may get its stress a third too low.
const least_radius_cells = 3.0

fn is_on_tight_curve(part: Part, area: Grid, at: Pixel) -> Bool {
  boundary_near(part, area, at).has_inward_curve_under(least_radius_cells * area.cell_mm())
}

fn site_of(part: Part, mask: Mask, at: Pixel) -> Site {
  if boundary_near(part, mask.grid, at).has_sharp_inside_corner() { return :sharp_corner }
  if part.loads.first_where(load => is_near_place(mask, load.place, at)) is some(load) {
    return :load(load.line)
  }

  if part.supports.first_where(support => is_near_place(mask, support.place, at)) is some(support) {
    return :support(support.line)
  }

  if nearby.all(offset => mask.is_solid(at.moved(offset.x, offset.y))) { return :interior }

  hole =
    part.shapes.last_where(shape => not shape.is_solid and is_near_outline(mask.grid, shape, at))
  if hole is some(shape) { :hole(shape.line) } else { :edge }
}

fn is_near_place(mask: Mask, place: Place, at: Pixel) -> Bool {
  contact.touching(mask, place).any(touch => touch.pixel.is_within(near, at))
}

fn is_near_outline(area: Grid, shape: Shape, at: Pixel) -> Bool {
  Axis.all.any(axis => {
    point = outline.with_axis_first(area.corner_mm(at), axis)
    shape.outline.crossings(axis, point.y).any(x => (x - point.x).abs() < F64(near) * area.pixel_mm)
  })
}
