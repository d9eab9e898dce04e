// Matches up the hot spots of designs that share a grid, place by place.
import ./design { Design }
import ./elasticity { Solution }
import ./grid { Pixel }
import ./hot_spots { HotSpot }
import ./ranking { Peak }

// A row has a figure for each design, which is none if that design has no plastic there.
pub data Row { at: Pixel, figures: List<HotSpot?> }

// `apart` is how near spots may be to each other, in pixels.
pub fn rows(designs: [Design], apart: Int) -> List<Row> {
  require apart >= 1

  listed = designs.flat_map(design => design.findings.spots.map(spot => spot.peak))
  starts = ranking.choose(listed, Int.max_value(), apart).map(peak => peak.at)
  List.filled_by(starts.size, row => Row {
    at: starts[row],
    figures: designs.map(design => figure(design, starts, row, apart)),
  })
}

// Returns the row that covers a pixel, given where each row starts.
pub fn row_of(pixel: Pixel, starts: [Pixel], apart: Int) -> Int? {
  starts.find_where(start => start.is_within(apart, pixel))
}

fn figure(design: Design, starts: [Pixel], row: Int, apart: Int) -> HotSpot? {
  peak = try highest(design.solution, starts, row, apart)
  hot_spots.describe(design.findings.part, design.solution, peak)
}

fn highest(solution: Solution, starts: [Pixel], row: Int, apart: Int) -> Peak? {
  (area, start) = (solution.mask.grid, starts[row])
  var best: Peak? = none
  for y in max(start.y - apart, 0)..min(start.y + apart, area.height) {
    for x in max(start.x - apart, 0)..min(start.x + apart, area.width) {
      at = Pixel { x, y }
      if not solution.has_plastic(at) or not start.is_within(apart, at) { continue }

      peak = Peak { at, stress: solution.stress(at).von_mises() }
      if best is some(other) and not beats(peak, other, start) { continue }
      if row_of(at, starts, apart) == row { best = peak }
    }
  }

  best
}

// With no load every pixel ties, and the figure should still be ringed at its row's position.
fn beats(peak: Peak, other: Peak, start: Pixel) -> Bool {
  if peak.stress != other.stress { return peak.stress > other.stress }
  (peak.at.point() - start.point()).length() < (other.at.point() - start.point()).length()
}
