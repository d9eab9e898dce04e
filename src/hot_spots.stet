// Chooses the spots where the stress gathers.
import parallel
import ./elasticity { Solution }
import ./grid { Grid, Pixel, pixels_per_cell }
import ./naming { site_of }
import ./part { Part }
import ./peaks
import ./ranking
import ./skipping { Listing, has_no_later_contact, without_contacts }
import ./spot { describe }

pub fn find(
  part: Part,
  solution: Solution,
  count: Int,
  apart_mm: F64,
  skips_contacts: Bool = false,
) -> Listing {
  require count >= 1, apart_mm > 0.0

  spec listed = result.spots.map(spot => spot.peak)
  claim listed.size <= count and ranking.is_ranked(listed)

  // However near they're allowed to be, no two spots are within three cells.
  claim ranking.is_spread_out(listed, 3 * pixels_per_cell)

  // Each spot has its own pixel's stress.
  claim every peak in listed { peak.stress == solution.stress(peak.at).von_mises() }

  claim every peak in listed { solution.mask.grid.has(peak.at) }

  // The list never makes a part look safer than its worst pixel.
  claim every pixel: Pixel {
    if solution.mask.grid.has(pixel) and solution.stress(pixel).von_mises() >= 0.01 {
      listed.size > 0 and listed[0].stress >= solution.stress(pixel).von_mises()
    }
  }

  // Of the spots at loads and supports, only the worst of all can escape being skipped.
  claim if skips_contacts { has_no_later_contact(result.spots) } else { not result.has_skipped }

  area = solution.mask.grid
  stresses = all_stresses(solution)
  found = peaks.find(area, stresses)
  chosen = ranking.choose(
    found,
    count,
    least_gap(area, apart_mm),
    peak => not (skips_contacts and site_of(part, solution.mask, peak.at).is_contact()),
  )
  prove every peak in found {
    area.has(peak.at) and peak.stress == solution.stress(peak.at).von_mises()
  }

  spots = chosen.map(peak => describe(part, solution, peak))
  prove every spot in spots {
    area.has(spot.peak.at) and spot.peak.stress == solution.stress(spot.peak.at).von_mises()
  }

  if skips_contacts { without_contacts(spots, count) } else { Listing { spots } }
}

// Returns how near spots may be to each other, in pixels.
pub fn least_gap(area: Grid, apart_mm: F64) -> Int {
  // No two pixels are as far apart as the upper bound, so a greater distance would act the same.
  asked = (apart_mm / area.pixel_mm).ceil().to_int_clamped(1, area.width + area.height)

  // Pixels that tie are all peaks, as they can be on both sides of a notch's tip.
  max(asked, peaks.radius)
}

fn all_stresses(solution: Solution) -> List<F64> {
  claim result.size == solution.mask.grid.width * solution.mask.grid.height
  claim every pixel: Pixel {
    if solution.mask.grid.has(pixel) {
      result.get(pixel.y * solution.mask.grid.width + pixel.x) is some(stress)
        and identical(stress, solution.stress(pixel).von_mises())
    }
  }

  area = solution.mask.grid
  parallel.filled_by(area.size(), index => solution.stress(area.pixel(index)).von_mises())
}
