// Finds where the stress gathers, and what's there.
import parallel
import ./boundary { Boundary }
import ./contact
import ./corners { has_sharp_inside_corner }
import ./curves { has_inward_curve }
import ./elasticity { Solution }
import ./element { Stress }
import ./grid { Grid, Pixel, pixels_per_cell }
import ./mask { Mask }
import ./outline { Axis }
import ./part { Part, Place, Shape }
import ./peaks
import ./ranking { Peak }
import ./vicinity { Vicinity }

// A number is a line of the description.
pub type Site = sharp_corner | load(Int) | support(Int) | hole(Int) | edge | interior

fn Site.is_contact(self) -> Bool { self is :load(_) | :support(_) }

pub type Kind = tension | compression | shear

pub data HotSpot { peak: Peak, bands: F64, kind: Kind, site: Site, is_on_tight_curve: Bool }

// `has_skipped` says that a spot which would have been listed was passed over.
pub data Listing { spots: List<HotSpot>, has_skipped: Bool = false }

pub fn find(
  part: Part,
  solution: Solution,
  count: Int,
  apart_mm: F64,
  skips_contacts: Bool = false,
) -> Listing {
  require count >= 1, apart_mm > 0.0

  spec listed = result.spots.map(spot => spot.peak)
  claim listed.size <= count and ranking.is_ranked(listed)

  // However near they're allowed to be, no two spots are within three cells.
  claim ranking.is_spread_out(listed, 3 * pixels_per_cell)

  // Each spot has its own pixel's stress.
  claim every peak in listed { peak.stress == solution.stress(peak.at).von_mises() }

  claim every peak in listed { solution.mask.grid.has(peak.at) }

  // The list never makes a part look safer than its worst pixel.
  claim every pixel: Pixel {
    if solution.mask.grid.has(pixel) and solution.stress(pixel).von_mises() >= 0.01 {
      listed.size > 0 and listed[0].stress >= solution.stress(pixel).von_mises()
    }
  }

  // Of the spots at loads and supports, only the worst of all can escape being skipped.
  claim if skips_contacts { has_no_later_contact(result.spots) } else { not result.has_skipped }

  area = solution.mask.grid
  stresses = all_stresses(solution)
  found = peaks.find(area, stresses)
  chosen = ranking.choose(
    found,
    count,
    least_gap(area, apart_mm),
    peak => not (skips_contacts and site_of(part, solution.mask, peak.at).is_contact()),
  )
  prove every peak in found {
    area.has(peak.at) and peak.stress == solution.stress(peak.at).von_mises()
  }

  spots = chosen.map(peak => describe(part, solution, peak))
  prove every spot in spots {
    area.has(spot.peak.at) and spot.peak.stress == solution.stress(spot.peak.at).von_mises()
  }

  if skips_contacts { without_contacts(spots, count) } else { Listing { spots } }
}

spec fn has_no_later_contact(spots: [HotSpot]) -> Bool {
  every i in 1..spots.size {
    spots[i].site is :sharp_corner | :hole(_) | :edge | :interior
  }
}

spec fn is_ranked_and_apart(spots: [HotSpot]) -> Bool {
  listed = spots.map(spot => spot.peak)
  ranking.is_ranked(listed) and ranking.is_spread_out(listed, 3 * pixels_per_cell)
}

// Passes over the spots at loads and supports, but never so that the worst stress goes unlisted.
fn without_contacts(spots: [HotSpot], count: Int) -> Listing {
  proved require count >= 1 and is_ranked_and_apart(spots)

  claim result.spots.size <= count and has_no_later_contact(result.spots)
  claim is_ranked_and_apart(result.spots)
  claim every spot in result.spots {
    any given in spots { identical(spot, given) }
  }

  // Skipping never makes a part look safer than it is.
  claim if spots.size > 0 {
    result.spots.size > 0 and result.spots[0].peak.stress >= spots[0].peak.stress
  }

  // The list never changes without the reader being told.
  claim result.has_skipped or identical(result.spots[..], spots.first_items(count))

  var kept = List<HotSpot>(), has_skipped = false
  for index, spot in spots {
    invariant every listed in kept {
      any i in 0..index { identical(listed, spots[i]) }
    }

    invariant if kept.size > 0 {
      kept[0].peak.stress >= spots[0].peak.stress
    } else {
      index == 0 or any later in index..spots.size {
        not spots[later].site.is_contact() and spots[later].peak.stress >= spots[0].peak.stress
      }
    }

    if kept.size == count { break }

    if not spot.site.is_contact() or (index == 0 and is_worst_only_at_contacts(spots)) {
      kept.push(spot)
    } else if index < count {
      has_skipped = true
    }
  }

  Listing { spots: kept, has_skipped }
}

fn is_worst_only_at_contacts(spots: [HotSpot]) -> Bool {
  spots.all(spot => spot.site.is_contact() or spot.peak.stress < spots[0].peak.stress)
}

// Returns how near spots may be to each other, in pixels.
pub fn least_gap(area: Grid, apart_mm: F64) -> Int {
  // No two pixels are as far apart as the upper bound, so a greater distance would act the same.
  asked = (apart_mm / area.pixel_mm).ceil().to_int_clamped(1, area.width + area.height)

  // Pixels that tie are all peaks, as they can be on both sides of a notch's tip.
  max(asked, peaks.radius)
}

fn all_stresses(solution: Solution) -> List<F64> {
  claim result.size == solution.mask.grid.width * solution.mask.grid.height
  claim every pixel: Pixel {
    if solution.mask.grid.has(pixel) {
      result.get(pixel.y * solution.mask.grid.width + pixel.x) is some(stress)
        and identical(stress, solution.stress(pixel).von_mises())
    }
  }

  area = solution.mask.grid
  parallel.filled_by(area.size(), index => solution.stress(area.pixel(index)).von_mises())
}

pub fn describe(part: Part, solution: Solution, peak: Peak) -> HotSpot {
  claim identical(result.peak, peak)

  stress = solution.stress(peak.at)
  HotSpot {
    peak,
    bands: solution.band_count(stress),
    kind: kind_of(stress),
    site: site_of(part, solution.mask, peak.at),
    is_on_tight_curve: is_on_tight_curve(part, solution.mask.grid, peak.at),
  }
}

fn kind_of(stress: Stress) -> Kind {
  pull = stress.xx + stress.yy
  if pull.abs() < stress.principal_difference() / 3.0 { return :shear }
  if pull > 0.0 { :tension } else { :compression }
}

const near = pixels_per_cell
const nearby: List<Pixel> = grid.disk(near)

fn is_on_tight_curve(part: Part, area: Grid, at: Pixel) -> Bool {
  has_inward_curve(part.shapes, Vicinity.of_spot(area, at), under_mm: curves.tight_radius_mm(area))
}

fn site_of(part: Part, mask: Mask, at: Pixel) -> Site {
  vicinity = Vicinity.of_spot(mask.grid, at)
  if has_sharp_inside_corner(Boundary(part.shapes, vicinity)) { return :sharp_corner }

  // A line of load that reaches a fillet or a hole mustn't hide the spot that the shape makes.
  is_on_curve = has_inward_curve(part.shapes, vicinity, under_mm: F64.infinity())
  for load in part.loads {
    if is_on_curve and load.place is :along(_, _) { continue }
    if is_near_place(mask, load.place, at) { return :load(load.line) }
  }

  if part.supports.first_where(support => is_near_place(mask, support.place, at)) is some(support) {
    return :support(support.line)
  }

  if point_near(part, mask.grid, at) is some(site) { return site }
  if nearby.all(offset => mask.is_solid(at.moved(offset.x, offset.y))) { return :interior }

  hole =
    part.shapes.last_where(shape => not shape.is_solid and is_near_outline(mask.grid, shape, at))
  if hole is some(shape) { :hole(shape.line) } else { :edge }
}

fn is_near_place(mask: Mask, place: Place, at: Pixel) -> Bool {
  contact.touching(mask, place).any(touch => touch.pixel.is_within(near, at))
}

// The splines can put a point's peak over a cell from the plastic that it touches.
fn point_near(part: Part, area: Grid, at: Pixel) -> Site? {
  if part.loads.first_where(load => is_point_near(area, load.place, at)) is some(load) {
    return :load(load.line)
  }

  support = try part.supports.first_where(support => is_point_near(area, support.place, at))
  :support(support.line)
}

fn is_point_near(area: Grid, place: Place, at: Pixel) -> Bool {
  place is :at(point) and Vicinity.of_spot(area, at).has(point)
}

fn is_near_outline(area: Grid, shape: Shape, at: Pixel) -> Bool {
  Axis.all.any(axis => {
    point = outline.with_axis_first(area.corner_mm(at), axis)
    shape.outline.crossings(axis, point.y).any(x => (x - point.x).abs() < F64(near) * area.pixel_mm)
  })
}
