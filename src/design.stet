// A solved part, and what was found in it.
import ./banding { Banding }
import ./curves
import ./elasticity { Solution }
import ./grid { Pixel }
import ./hot_spots
import ./part { Part }
import ./report { Report }
import ./spot { HotSpot }
import ./thinness
import ./vicinity { Vicinity }

pub type Design { pub readonly solution: Solution, pub readonly findings: Report }
  claim starts_at_worst(@findings.spots, @solution)

// Whether the first spot is a pixel of the plastic, and no pixel is worse.
spec fn starts_at_worst(spots: [HotSpot], solution: Solution) -> Bool {
  every pixel: Pixel {
    if solution.mask.grid.has(pixel) and solution.stress(pixel).von_mises() >= 0.01 {
      spots.size > 0
        and solution.mask.grid.has(spots[0].peak.at)
        and solution.has_plastic(spots[0].peak.at)
        and solution.stress(spots[0].peak.at).von_mises() >= solution.stress(pixel).von_mises()
    }
  }
}

pub fn Design.new(
  take part: Part,
  take solution: Solution,
  count: Int,
  apart_mm: F64,
  skips_contacts: Bool = false,
) -> Design {
  require count >= 1, apart_mm > 0.0

  claim identical(result.solution, old solution)

  listing = hot_spots.find(part, solution, count, apart_mm, skips_contacts)
  area = solution.mask.grid
  vicinities = listing.spots.map(spot => Vicinity.of_spot(area, spot.peak.at))
  findings = Report {
    part,
    grid: area,
    length_mm: solution.mask.bounds.longer_side(),
    movement_mm: solution.largest_movement_mm(),
    spots: listing.spots,
    missed_curve_lines: curves.missed_lines(part.shapes, vicinities, curves.tight_radius_mm(area)),
    is_too_thin: thinness.is_too_thin(solution.mask),
    has_crowded_bands: Banding(solution).is_hard_to_count(),
    has_skipped_contacts: listing.has_skipped,
  }

  Design { solution, findings }
}
