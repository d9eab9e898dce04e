// A peak of stress, and what's there.
import ./boundary { Boundary }
import ./curves { has_inward_curve, tight_radius_mm }
import ./elasticity { Solution }
import ./element { Stress }
import ./naming { Site, site_of }
import ./part { Part }
import ./ranking { Peak }
import ./vicinity { Vicinity }

pub type Kind = tension | compression | shear

pub data HotSpot { peak: Peak, bands: F64, kind: Kind, site: Site, is_on_tight_curve: Bool }

pub fn describe(part: Part, solution: Solution, peak: Peak) -> HotSpot {
  claim identical(result.peak, peak)

  (area, stress) = (solution.mask.grid, solution.stress(peak.at))
  edge = Boundary(part.shapes, Vicinity.of_spot(area, peak.at))
  HotSpot {
    peak,
    bands: solution.band_count(stress),
    kind: kind_of(stress),
    site: site_of(part, solution.mask, peak.at),
    is_on_tight_curve: has_inward_curve(part.shapes, edge, under_mm: tight_radius_mm(area)),
  }
}

fn kind_of(stress: Stress) -> Kind {
  pull = stress.xx + stress.yy
  if pull.abs() < stress.principal_difference() / 3.0 { return :shear }
  if pull > 0.0 { :tension } else { :compression }
}
