// Helpers that build the program's values for a test.
import ./description
import ./design { Design }
import ./elasticity { Solution }
import ./grid { Cells, Pixel }
import ./mask { Mask }
import ./naming { Site }
import ./ranking { Megapascals, Peak }
import ./spot { HotSpot, Kind }

// At 10 cells, a pixel is 1 mm on a part that's 80 mm long. The margin is always 16 pixels.
pub fn mask_of(text: Str, cells: Cells = 10) -> Mask { Mask(description.parse(text).shapes, cells) }

pub fn solved(text: Str, cells: Cells) -> Solution {
  elasticity.solve(description.parse(text), cells)
}

// Solves the designs on one grid.
pub fn designs_of(
  texts: [Text],
  cells: grid.Cells,
  count: Int,
  apart_mm: F64,
  skips_contacts: Bool = false,
) -> List<Design> {
  parts = texts.map(text => description.parse(text))
  boxes = parts.map(part => mask.bounds_of(part.shapes))
  parts.map(
    part => Design(part, elasticity.solve(part, cells, boxes), count, apart_mm, skips_contacts)
  )
}

pub fn spot_at(
  x: Int,
  y: Int,
  stress: Megapascals,
  bands: F64 = 1.0,
  kind: Kind = :tension,
  site: Site = :edge,
  is_on_tight_curve: Bool = false,
) -> HotSpot {
  HotSpot { peak: Peak { at: Pixel { x, y }, stress }, bands, kind, site, is_on_tight_curve }
}
