// Matches up the hot spots of designs that share a grid, place by place.
import ./design { Design }
import ./elasticity { Solution }
import ./grid { Pixel }
import ./ranking { Peak }
import ./spot { HotSpot, describe }

// A row has a figure for each design, which is none if that design has no plastic there.
pub data Row { at: Pixel, figures: List<HotSpot?> }

// `apart` is how near spots may be to each other, in pixels.
pub fn rows(designs: [Design], apart: Int) -> List<Row> {
  require apart >= 1

  // Each figure is the stress of a pixel in its own design.
  claim every row in result {
    row.figures.size == designs.size and every index, figure in row.figures {
      if figure is some(spot) { has_own_stress(spot.peak, designs[index].solution) }
    }
  }

  // A comparison never makes a design look safer than its worst pixel.
  claim every index, design in designs {
    every pixel: Pixel {
      stress = design.solution.stress(pixel).von_mises()
      if design.solution.mask.grid.has(pixel) and stress >= 0.01 {
        any row in result {
          row.figures[index] is some(spot) and spot.peak.stress >= stress
        }
      }
    }
  }

  listed = designs.flat_map(design => design.findings.spots.map(spot => spot.peak))
  starts = ranking.choose(listed, Int.max_value(), apart, _ => true).map(peak => peak.at)
  prove every peak in listed { first_near(peak.at, starts, apart) is not none }
  prove every design in designs {
    if design.findings.spots.size > 0 { listed.has(design.findings.spots[0].peak) }
  }

  found = List.filled_by(starts.size, row => Row {
    at: starts[row],
    figures: designs.map(design => figure(design, starts, row, apart)),
  })

  // A design's first spot is its worst, and the row that covers it has a figure that's as high.
  prove every index, design in designs {
    every pixel: Pixel {
      stress = design.solution.stress(pixel).von_mises()
      if design.solution.mask.grid.has(pixel) and stress >= 0.01 {
        first_near(design.findings.spots[0].peak.at, starts, apart) is some(row)
          and is_in_row(design.findings.spots[0].peak.at, design.solution, starts, row, apart)
          and found[row].figures[index] is some(spot)
          and spot.peak.stress >= stress
      }
    }
  }

  found
}

spec fn has_own_stress(peak: Peak, solution: Solution) -> Bool {
  solution.mask.grid.has(peak.at) and peak.stress == solution.stress(peak.at).von_mises()
}

spec fn first_near(pixel: Pixel, starts: [Pixel], apart: Int) -> Int? {
  starts.find_where(start => ranking.distance_squared(start, pixel) < apart * apart)
}

// Whether a pixel of the design's plastic is in a row.
spec fn is_in_row(pixel: Pixel, solution: Solution, starts: [Pixel], row: Int, apart: Int) -> Bool {
  solution.mask.grid.has(pixel)
    and solution.has_plastic(pixel)
    and first_near(pixel, starts, apart) == row
}

// Returns the row that covers a pixel, given where each row starts.
pub fn row_of(pixel: Pixel, starts: [Pixel], apart: Int) -> Int? {
  claim result == first_near(pixel, starts, apart)

  starts.find_where(start => start.is_within(apart, pixel))
}

fn figure(design: Design, starts: [Pixel], row: Int, apart: Int) -> HotSpot? {
  require apart >= 1

  claim if result is some(spot) { has_own_stress(spot.peak, design.solution) }
  claim every pixel: Pixel {
    if is_in_row(pixel, design.solution, starts, row, apart) {
      result is some(spot) and spot.peak.stress >= design.solution.stress(pixel).von_mises()
    }
  }

  peak = try highest(design.solution, starts, row, apart)
  describe(design.findings.part, design.solution, peak)
}

fn highest(solution: Solution, starts: [Pixel], row: Int, apart: Int) -> Peak? {
  require apart >= 1

  claim if result is some(peak) {
    has_own_stress(peak, solution) and is_in_row(peak.at, solution, starts, row, apart)
  }

  claim every pixel: Pixel {
    if is_in_row(pixel, solution, starts, row, apart) {
      result is some(peak) and peak.stress >= solution.stress(pixel).von_mises()
    }
  }

  (area, start) = (solution.mask.grid, starts[row])
  var best: Peak? = none
  for y in max(start.y - apart, 0)..min(start.y + apart, area.height) {
    invariant every pixel: Pixel {
      if pixel.y < y and is_in_row(pixel, solution, starts, row, apart) {
        best is some(peak) and peak.stress >= solution.stress(pixel).von_mises()
      }
    }

    for x in max(start.x - apart, 0)..min(start.x + apart, area.width) {
      invariant every pixel: Pixel {
        if (pixel.y, pixel.x) < (y, x) and is_in_row(pixel, solution, starts, row, apart) {
          best is some(peak) and peak.stress >= solution.stress(pixel).von_mises()
        }
      }

      at = Pixel { x, y }
      if not solution.has_plastic(at) or not start.is_within(apart, at) { continue }

      peak = Peak { at, stress: solution.stress(at).von_mises() }
      if best is some(other) and not beats(peak, other, start) { continue }
      if row_of(at, starts, apart) == row { best = peak }
    }
  }

  best
}

// With no load every pixel ties, and the figure should still be ringed at its row's position.
fn beats(peak: Peak, other: Peak, start: Pixel) -> Bool {
  if peak.stress != other.stress { return peak.stress > other.stress }
  (peak.at.point() - start.point()).length() < (other.at.point() - start.point()).length()
}
